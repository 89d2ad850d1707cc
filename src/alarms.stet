// An alarm is listed from when its trouble begins until that has ended and somebody has
// acknowledged it. So a trouble that came and went in the night is still there in the morning.

pub type Alarm = food_warm | door_open | high_pressure | low_pressure | defrost_timeout

pub data Raised { alarm: Alarm, at: Int, is_active: Bool = true, is_acknowledged: Bool = false }

pub data NotRaised {}

pub type Alarms { pub readonly raised: List<Raised> = [] }

pub fn Alarms.new() -> Alarms { Alarms {} }

pub fn Alarms.is_active(self, alarm: Alarm) -> Bool {
  @raised.any(raised => raised.alarm == alarm and raised.is_active)
}

// The alarms that haven't been acknowledged, in the order in which they're listed.
pub fn Alarms.ringing(self) -> List<Alarm> {
  @raised.filter(raised => not raised.is_acknowledged).map(raised => raised.alarm)
}

pub fn Alarms.update(edit self, alarm: Alarm, is_active: Bool, now: Int) {
  if edit @raised.first_where(raised => raised.alarm == alarm) is some(raised) {
    raised.is_active = is_active
    @drop_settled()
  } else if is_active {
    @raised.push(Raised { alarm, at: now })
  }
}

pub fn Alarms.acknowledge(edit self, alarm: Alarm) fails NotRaised {
  edit raised = @raised.first_where(each => each.alarm == alarm) else fail NotRaised {}
  raised.is_acknowledged = true
  @drop_settled()
}

pub fn Alarms.acknowledge_all(edit self) {
  for edit raised in @raised { raised.is_acknowledged = true }
  @drop_settled()
}

fn Alarms.drop_settled(edit self) {
  @raised.retain(raised => raised.is_active or not raised.is_acknowledged)
}
