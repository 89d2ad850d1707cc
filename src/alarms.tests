test "an alarm outlasts its trouble until it's acknowledged" {
  var alarms = Alarms.new()
  for now, is_active in [false, true, true, false] { alarms.update(:door_open, is_active, now) }
  expect alarms.raised == [Raised { alarm: :door_open, at: 1, is_active: false }]

  alarms.acknowledge(:door_open)
  expect alarms.raised.is_empty()
  expect alarms.acknowledge(:door_open) fails NotRaised {}
}

test "an acknowledged alarm stays listed while its trouble lasts, and rings anew the next time" {
  var alarms = Alarms.new()
  alarms.update(:food_warm, true, 0)
  alarms.acknowledge_all()
  alarms.update(:food_warm, true, 1)
  expect alarms.raised == [Raised { alarm: :food_warm, at: 0, is_acknowledged: true }]

  alarms.update(:food_warm, false, 2)
  expect alarms.raised.is_empty()

  alarms.update(:food_warm, true, 3)
  expect alarms.raised == [Raised { alarm: :food_warm, at: 3 }]
}

test "acknowledging one alarm leaves the others ringing" {
  var alarms = Alarms.new()
  alarms.update(:food_warm, true, 0)
  alarms.update(:door_open, true, 0)
  alarms.acknowledge(:door_open)
  expect alarms.raised.map(raised => raised.is_acknowledged) == [false, true]
}

type Event = trouble(Alarm, is_active: Bool) | ack(Alarm) | ack_all

// One alarm's lamp and bell, written from NOTES.md.
type Lamp { since: Int? = none, is_lit: Bool = false, is_ringing: Bool = false }

fn Lamp.see(edit self, is_active: Bool, now: Int) {
  if is_active and not @is_lit {
    if not @is_ringing { @since = now }
    @is_ringing = true
  }

  @is_lit = is_active
}

test "each alarm rings from its trouble until its ACK, whatever the others do" (
  events: List<Event>,
) {
  var alarms = Alarms.new(), lamps = Alarm.all.map(_ => Lamp {})
  for now, event in events {
    match event {
      :trouble(alarm, is_active) => {
        alarms.update(alarm, is_active, now)
        lamps[Int(alarm)].see(is_active, now)
      }
      :ack(alarm) => {
        edit lamp = lamps[Int(alarm)]
        if lamp.is_lit or lamp.is_ringing {
          alarms.acknowledge(alarm)
        } else {
          expect alarms.acknowledge(alarm) fails NotRaised {}
        }

        lamp.is_ringing = false
      }
      :ack_all => {
        alarms.acknowledge_all()
        for edit lamp in lamps { lamp.is_ringing = false }
      }
    }

    var expected = List<Raised>()
    for alarm in Alarm.all {
      lamp = lamps[Int(alarm)]
      if lamp.since is some(at) and (lamp.is_lit or lamp.is_ringing) {
        expected.push(Raised {
          alarm,
          at,
          is_active: lamp.is_lit,
          is_acknowledged: not lamp.is_ringing,
        })
      }
    }

    expect alarms.raised == expected.sorted_by(raised => raised.at)
  }
}
