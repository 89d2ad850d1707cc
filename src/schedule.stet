// Learns how long the compressor can run between defrosts. The time that a defrost takes says how
// much frost there was, so the interval moves until a defrost takes about fifteen minutes.
must not panic

const target_seconds = 900
const shortest = 2 * 3_600
const longest = 16 * 3_600

pub const first_interval = 4 * 3_600  // cautious, until there is a defrost to learn from

pub type Interval = Int where shortest <= it <= longest  // seconds of the compressor's running time
pub type HeaterSeconds = Int where 0 <= it <= 1_800

pub type Trigger = schedule | mechanic
pub type Ending = temperature | time_limit

// A defrost that has ended.
pub data Defrost { trigger: Trigger, seconds: HeaterSeconds, ending: Ending }

pub fn next_interval(interval: Interval, defrost: Defrost) -> Interval {
  // **Learning.** A long defrost brings the next one sooner, and a short one puts it off.
  claim if defrost.seconds > 900 { result < interval or result == 7_200 }
  claim if defrost.seconds <= 900 and defrost.ending is :temperature { result >= interval }
  claim if defrost.seconds < 900
      and defrost is Defrost { trigger: :schedule, ending: :temperature, .. } {
    result > interval or result == 57_600
  }

  // Nothing lets the coil ice up: not ice that was left, not a mechanic who defrosts a clean coil
  // over and over, and not one odd reading.
  claim if defrost.ending is :time_limit { result == 7_200 }
  claim if defrost.trigger is :mechanic { result <= interval }
  claim 7_200 <= result <= 57_600 and result <= 2 * interval

  if defrost.ending is :time_limit { return shortest }

  // A defrost that was started early is short for that reason, which says nothing about the frost.
  if defrost.trigger is :mechanic and defrost.seconds <= target_seconds { return interval }

  // This goes about halfway to the interval that would have hit the target, so one busy day doesn't
  // swing the schedule.
  (interval * 2 * target_seconds / (target_seconds + defrost.seconds)).clamp(shortest, longest)
}
