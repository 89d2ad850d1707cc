// Times a defrost: the heater, and then a pause for the water to drip off.
import ./schedule { Defrost, Ending, Interval, Trigger }
import ./units { Reading }

const end_temperature: Reading = 50.0
const max_heater_seconds = 1_800
const drip_seconds = 120

pub type Phase = waiting | heating | dripping

pub data AlreadyDefrosting {}

pub type Defroster {
  pub readonly phase: Phase = :waiting,
  pub readonly heater_seconds: Int = 0,
  pub readonly drip_seconds_left: Int = 0,

  // What started the defrost that's heating, or else what will start the next one.
  pub readonly trigger: Trigger = :schedule,

  // The compressor's running time since the last defrost, which is when frost gathers.
  pub readonly run_seconds: Int = 0,
  pub readonly interval: Interval = schedule.first_interval,
}
  claim if @phase is :heating { 1 <= @heater_seconds <= 1_800 } else { @heater_seconds == 0 }

  // A defrost that began early is never put down to the schedule.
  claim if @phase is :heating and @trigger is :schedule { @run_seconds >= @interval }

pub fn Defroster.new() -> Defroster {
  claim result.trigger is :schedule

  Defroster {}
}

// The running time that's left before the next defrost.
pub fn Defroster.due_in(self) -> Int {
  if @trigger is :mechanic { 0 } else { @interval - @run_seconds }
}

// Makes a defrost due now. It can't be used to stretch one that has begun.
pub fn Defroster.request(edit self) fails AlreadyDefrosting {
  claim self == Defroster { ..old self, trigger: @trigger }

  if @phase is not :waiting { fail AlreadyDefrosting {} }
  @trigger = :mechanic
}

pub spec fn with_request(defroster: Defroster) -> Defroster {
  Defroster { ..defroster, trigger: :mechanic }
}

// Returns the defrost whose heater has just been switched off, if there is one.
pub fn Defroster.step(edit self, coil: Reading, has_compressor_run: Bool) -> Defrost? {
  // Every defrost is learned from, by the time that it really took, and nothing else is.
  claim (result is not none) == (old @phase is :heating and @phase is not :heating)
  claim match result {
    some(defrost) => defrost.seconds == old @heater_seconds
      and @interval == schedule.next_interval(old @interval, defrost)
    none => @interval == old @interval
  }

  match @phase {
    :waiting => {
      if has_compressor_run { @run_seconds += 1 }
      if @due_in() <= 0 {
        @phase = :heating
        @heater_seconds = 1
      }
    }
    :heating => {
      if coil >= end_temperature { return @finish(:temperature) }
      if @heater_seconds >= max_heater_seconds { return @finish(:time_limit) }
      @heater_seconds += 1
    }
    :dripping => {
      @drip_seconds_left -= 1
      if @drip_seconds_left <= 0 { @phase = :waiting }
    }
  }

  none
}

fn Defroster.finish(edit self, ending: Ending) -> Defrost {
  defrost = Defrost { trigger: @trigger, seconds: @heater_seconds, ending }
  @interval = schedule.next_interval(@interval, defrost)
  @phase = :dripping
  @drip_seconds_left = drip_seconds
  @heater_seconds = 0
  @run_seconds = 0
  @trigger = :schedule
  defrost
}
