test "an alarm outlasts its trouble until it's acknowledged" {
  var alarms = Alarms.new()
  for now, is_active in [false, true, true, false] { _ = alarms.update(:door_open, is_active, now) }
  expect alarms.raised == [Raised { alarm: :door_open, at: 1, is_active: false }]

  alarms.acknowledge(:door_open, 4)
  expect alarms.raised.is_empty()
  expect alarms.acknowledge(:door_open, 4) fails NotRaised {}
}

test "an acknowledged alarm stays listed while its trouble lasts, and rings anew the next time" {
  var alarms = Alarms.new()
  _ = alarms.update(:food_warm, true, 0)
  alarms.acknowledge_all(0)
  _ = alarms.update(:food_warm, true, 1)
  expect alarms.raised == [Raised { alarm: :food_warm, at: 0, acknowledged_at: 0 }]

  _ = alarms.update(:food_warm, false, 2)
  expect alarms.raised.is_empty()

  _ = alarms.update(:food_warm, true, 3)
  expect alarms.raised == [Raised { alarm: :food_warm, at: 3 }]
}

test "acknowledging one alarm leaves the others ringing" {
  var alarms = Alarms.new()
  _ = alarms.update(:food_warm, true, 0)
  _ = alarms.update(:door_open, true, 0)
  alarms.acknowledge(:door_open, 1)
  expect alarms.raised.map(raised => raised.acknowledged_at) == [none, some(1)]
}

type Happening = trouble(Alarm, is_active: Bool) | ack(Alarm) | ack_all

// One alarm's lamp and bell, written from the rules' words.
type Lamp { since: Int? = none, is_lit: Bool = false, is_ringing: Bool = false, last_rang: Int = 0 }

fn Lamp.see(edit self, is_active: Bool, now: Int) {
  if is_active and not @is_lit {
    if not @is_ringing { @since = now }
    @is_ringing = true
  }

  @is_lit = is_active
}

// The happenings are an hour apart.
test "each alarm rings from its trouble until its ACK, and the food's again, whatever the others do" (
  happenings: List<Happening>,
) {
  var alarms = Alarms.new(), lamps = Alarm.all.map(_ => Lamp {})
  for hour, happening in happenings {
    now = hour * 3_600
    for edit lamp in lamps {
      if lamp.is_ringing { lamp.last_rang = now }
    }

    match happening {
      :trouble(alarm, is_active) => {
        edit lamp = lamps[Int(alarm)]
        was_lit = lamp.is_lit
        lamp.see(is_active, now)
        if is_active != was_lit {
          expect alarms.update(alarm, is_active, now)
            == if is_active { :alarm_began(alarm) } else { :alarm_ended(alarm) }
        }
      }
      :ack(alarm) => {
        edit lamp = lamps[Int(alarm)]
        if lamp.is_lit or lamp.is_ringing {
          alarms.acknowledge(alarm, now)
        } else {
          expect alarms.acknowledge(alarm, now) fails NotRaised {}
        }

        lamp.is_ringing = false
      }
      :ack_all => {
        alarms.acknowledge_all(now)
        for edit lamp in lamps { lamp.is_ringing = false }
      }
    }

    var expected = List<Raised>()
    for alarm in Alarm.all {
      edit lamp = lamps[Int(alarm)]
      is_quiet = lamp.is_lit and not lamp.is_ringing
      is_due = alarm is :food_warm and is_quiet and now == lamp.last_rang + 4 * 3_600
      if is_due { lamp.is_ringing = true }
      expect alarms.update(alarm, lamp.is_lit, now)
        == if is_due { some(Event.alarm_repeated(alarm)) } else { none }

      if lamp.since is some(at) and (lamp.is_lit or lamp.is_ringing) {
        expected.push(Raised {
          alarm,
          at,
          is_active: lamp.is_lit,
          acknowledged_at: if lamp.is_ringing { none } else { lamp.last_rang },
        })
      }
    }

    expect alarms.raised == expected.sorted_by(raised => raised.at)
  }
}
