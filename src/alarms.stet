// An alarm is listed from when its trouble begins until that has ended and somebody has
// acknowledged it. So a trouble that came and went in the night is still there in the morning.

const max_food_quiet_seconds = 4 * 3_600

pub type Alarm = food_warm | door_open | high_pressure | low_pressure | defrost_timeout

pub data Raised { alarm: Alarm, at: Int, is_active: Bool = true, acknowledged_at: Int? = none }

pub data NotRaised {}

pub type Alarms { pub readonly raised: List<Raised> = [] }

pub fn Alarms.new() -> Alarms { Alarms {} }

pub fn Alarms.is_active(self, alarm: Alarm) -> Bool {
  @raised.any(raised => raised.alarm == alarm and raised.is_active)
}

// The alarms that haven't been acknowledged, in the order in which they're listed.
pub fn Alarms.ringing(self) -> List<Alarm> {
  @raised.filter(raised => raised.acknowledged_at is none).map(raised => raised.alarm)
}

pub fn Alarms.update(edit self, alarm: Alarm, is_active: Bool, now: Int) {
  if edit @raised.first_where(raised => raised.alarm == alarm) is some(raised) {
    raised.is_active = is_active
    @drop_settled()
  } else if is_active {
    @raised.push(Raised { alarm, at: now })
  }
}

// Food that stays warm may have a new trouble behind the one that was acknowledged, so its alarm
// rings again. Returns whether `alarm` did.
pub fn Alarms.repeat_if_due(edit self, alarm: Alarm, now: Int) -> Bool {
  if alarm is not :food_warm { return false }
  edit raised = @raised.first_where(each => each.alarm == alarm) else return false
  is_due = raised.acknowledged_at is some(at) and now - at >= max_food_quiet_seconds
  if is_due { raised.acknowledged_at = none }
  is_due
}

pub fn Alarms.acknowledge(edit self, alarm: Alarm, now: Int) fails NotRaised {
  edit raised = @raised.first_where(each => each.alarm == alarm) else fail NotRaised {}
  raised.silence(now)
  @drop_settled()
}

pub fn Alarms.acknowledge_all(edit self, now: Int) {
  for edit raised in @raised { raised.silence(now) }
  @drop_settled()
}

fn Raised.silence(edit self, now: Int) {
  if @acknowledged_at is none { @acknowledged_at = now }
}

fn Alarms.drop_settled(edit self) {
  @raised.retain(raised => raised.is_active or raised.acknowledged_at is none)
}
