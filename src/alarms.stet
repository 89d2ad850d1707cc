// An alarm is listed from when its trouble begins until that has ended and somebody has
// acknowledged it. So a trouble that came and went in the night is still there in the morning.
import ./events { Event, EventLog }
import ./growth { has_only_grown }

const food_alarm_seconds = 30 * 60
const door_alarm_seconds = 10 * 60
const max_food_quiet_seconds = 4 * 3_600

// Alarms that change in the same second are logged in this order.
pub type Alarm = food_warm | door_open | high_pressure | low_pressure | defrost_timeout

// What the alarms are told of each second.
pub data Conditions {
  warm_seconds: Int,  // the food's, without a break
  is_door_open: Bool,
  is_head_high: Bool,
  is_suction_low: Bool,
  has_timed_out: Bool,  // whether the latest defrost did
}

pub data Raised { alarm: Alarm, at: Int, is_active: Bool = true, acknowledged_at: Int? = none }

pub data NotRaised {}

pub type Alarms { pub readonly raised: List<Raised> = [], door_open_seconds: Int = 0 }
  // No alarm is listed twice.
  claim every alarm: Alarm { @raised.count(raised => raised.alarm == alarm) <= 1 }

pub fn Alarms.new() -> Alarms { Alarms {} }

// The alarms that haven't been acknowledged, in the order in which they're listed.
pub fn Alarms.ringing(self) -> List<Alarm> {
  @raised.filter(raised => raised.acknowledged_at is none).map(raised => raised.alarm)
}

// Whether `food_warm`, if it's silent, was silenced less than four hours ago.
pub spec fn is_food_heard(listed: [Raised], now: Int) -> Bool {
  every raised in listed {
    if raised.alarm is :food_warm and raised.acknowledged_at is some(at) { now - at < 14_400 }
  }
}

// Whether each alarm that's silent in `after` has been so since the same time as in `before`.
pub spec fn has_no_new_silence(before: [Raised], after: [Raised]) -> Bool {
  every raised in after {
    raised.acknowledged_at is none
      or before.any(
        was => was.alarm == raised.alarm and was.acknowledged_at == raised.acknowledged_at
      )
  }
}

// Whether each alarm in `after` is just as it was, or was ringing and has been silenced at `now`.
pub spec fn has_only_silenced(before: [Raised], after: [Raised], now: Int) -> Bool {
  every raised in after {
    before.has(raised)
      or (raised.acknowledged_at == now and before.has(Raised { ..raised, acknowledged_at: none }))
  }
}

// Takes in the second that ends at `now`, and logs each alarm that changes.
pub fn Alarms.step(edit self, conditions: Conditions, now: Int, edit log: EventLog) {
  claim is_food_heard(@raised, now)
  claim has_no_new_silence(old @raised, @raised)
  claim has_only_grown(old log.all, log.all)

  @door_open_seconds = if conditions.is_door_open { @door_open_seconds + 1 } else { 0 }
  for done, alarm in Alarm.all {
    // Once the food's alarm has had its turn, wherever that comes, no other's can silence it.
    invariant if Alarm.all[..done].has(:food_warm) { is_food_heard(@raised, now) }

    is_active = @has_trouble(alarm, conditions)
    if @update(alarm, is_active, now) is some(event) { log.add(now, event) }
  }
}

fn Alarms.has_trouble(self, alarm: Alarm, conditions: Conditions) -> Bool {
  match alarm {
    :food_warm => conditions.warm_seconds >= food_alarm_seconds
    :door_open => @door_open_seconds >= door_alarm_seconds
    :high_pressure => conditions.is_head_high
    :low_pressure => conditions.is_suction_low
    :defrost_timeout => conditions.has_timed_out
  }
}

// Brings one alarm up to date, and returns what has happened to it, if anything has.
fn Alarms.update(edit self, alarm: Alarm, is_active: Bool, now: Int) -> Event? {
  claim has_no_new_silence(old @raised, @raised)
  claim if alarm is :food_warm { is_food_heard(@raised, now) }

  edit raised = @raised.first_where(each => each.alarm == alarm) else {
    if not is_active { return none }
    @raised.push(Raised { alarm, at: now })
    return :alarm_began(alarm)
  }

  was_active = replace(edit raised.is_active, is_active)
  if not is_active {
    @drop_cleared()
    return if was_active { :alarm_ended(alarm) } else { none }
  }

  if raised.is_due_to_repeat(now) {
    raised.acknowledged_at = none
    return :alarm_repeated(alarm)
  }

  if was_active { none } else { :alarm_began(alarm) }
}

// Food that stays warm may have a new trouble behind the one that was acknowledged, so its alarm
// rings again.
fn Raised.is_due_to_repeat(self, now: Int) -> Bool {
  @alarm is :food_warm and @acknowledged_at is some(at) and now - at >= max_food_quiet_seconds
}

pub fn Alarms.acknowledge(edit self, alarm: Alarm, now: Int) fails NotRaised {
  claim has_only_silenced(old @raised, @raised, now)

  edit raised = @raised.first_where(each => each.alarm == alarm) else fail NotRaised {}
  raised.silence(now)
  @drop_cleared()
}

pub fn Alarms.acknowledge_all(edit self, now: Int) {
  claim has_only_silenced(old @raised, @raised, now)

  for edit raised in @raised { raised.silence(now) }
  @drop_cleared()
}

fn Raised.silence(edit self, now: Int) {
  if @acknowledged_at is none { @acknowledged_at = now }
}

// An alarm is cleared once it's both over and acknowledged.
fn Alarms.drop_cleared(edit self) {
  @raised.retain(raised => raised.is_active or raised.acknowledged_at is none)
}
