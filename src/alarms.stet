// An alarm is listed from when its trouble begins until that has ended and somebody has
// acknowledged it. So a trouble that came and went in the night is still there in the morning.

const max_food_quiet_seconds = 4 * 3_600

pub type Alarm = food_warm | door_open | high_pressure | low_pressure | defrost_timeout

pub data Raised { alarm: Alarm, at: Int, is_active: Bool = true, acknowledged_at: Int? = none }

pub data NotRaised {}

pub type Alarms { pub readonly raised: List<Raised> = [] }
  // No alarm is listed twice.
  claim every alarm: Alarm { @raised.count(raised => raised.alarm == alarm) <= 1 }

pub fn Alarms.new() -> Alarms { Alarms {} }

pub fn Alarms.is_active(self, alarm: Alarm) -> Bool {
  @raised.any(raised => raised.alarm == alarm and raised.is_active)
}

// The alarms that haven't been acknowledged, in the order in which they're listed.
pub fn Alarms.ringing(self) -> List<Alarm> {
  @raised.filter(raised => raised.acknowledged_at is none).map(raised => raised.alarm)
}

// Whether `food_warm`, if it's silent, was silenced less than four hours ago.
pub spec fn is_food_heard(listed: [Raised], now: Int) -> Bool {
  every raised in listed {
    if raised.alarm is :food_warm and raised.acknowledged_at is some(at) { now - at < 14_400 }
  }
}

// Whether each alarm that's silent in `after` has been so since the same time as in `before`.
pub spec fn has_no_new_silence(before: [Raised], after: [Raised]) -> Bool {
  every raised in after {
    raised.acknowledged_at is none
      or before.any(
        was => was.alarm == raised.alarm and was.acknowledged_at == raised.acknowledged_at
      )
  }
}

// Whether each alarm in `after` is just as it was, or was ringing and has been silenced at `now`.
pub spec fn has_only_silenced(before: [Raised], after: [Raised], now: Int) -> Bool {
  every raised in after {
    before.has(raised)
      or (raised.acknowledged_at == now and before.has(Raised { ..raised, acknowledged_at: none }))
  }
}

pub fn Alarms.update(edit self, alarm: Alarm, is_active: Bool, now: Int) {
  claim has_no_new_silence(old @raised, @raised)

  if edit @raised.first_where(raised => raised.alarm == alarm) is some(raised) {
    raised.is_active = is_active
    @drop_settled()
  } else if is_active {
    @raised.push(Raised { alarm, at: now })
  }
}

// Food that stays warm may have a new trouble behind the one that was acknowledged, so its alarm
// rings again. Returns whether `alarm` did.
pub fn Alarms.repeat_if_due(edit self, alarm: Alarm, now: Int) -> Bool {
  claim has_no_new_silence(old @raised, @raised)
  claim if alarm is :food_warm { is_food_heard(@raised, now) }

  if alarm is not :food_warm { return false }
  edit raised = @raised.first_where(each => each.alarm == alarm) else return false
  is_due = raised.acknowledged_at is some(at) and now - at >= max_food_quiet_seconds
  if is_due { raised.acknowledged_at = none }
  is_due
}

pub fn Alarms.acknowledge(edit self, alarm: Alarm, now: Int) fails NotRaised {
  claim has_only_silenced(old @raised, @raised, now)

  edit raised = @raised.first_where(each => each.alarm == alarm) else fail NotRaised {}
  raised.silence(now)
  @drop_settled()
}

pub fn Alarms.acknowledge_all(edit self, now: Int) {
  claim has_only_silenced(old @raised, @raised, now)

  for edit raised in @raised { raised.silence(now) }
  @drop_settled()
}

fn Raised.silence(edit self, now: Int) {
  if @acknowledged_at is none { @acknowledged_at = now }
}

fn Alarms.drop_settled(edit self) {
  @raised.retain(raised => raised.is_active or raised.acknowledged_at is none)
}
