// What the instruments have shown. Gauges say little while the compressor is stopped, or just after
// a change, so this keeps the latest reading of each kind that's worth judging.
import ./controller { cut_in, cut_out }
import ./signals { Outputs, Sensors }
import ./units { Reading }

const min_steady_seconds = 240

// In a steady run, no current or liquid temperature moves this far in a second.
const jump_amps: Reading = 0.4
const jump_degrees: Reading = 0.4

// Warmer food would heat the air by itself in a warm-up.
const cold_food: Reading = 37.2

// If more than this is settling, it warms or cools the air enough to sway the timing, whatever the
// food's probe reads.
const max_harmless_pounds = 500

pub data Sample { at: Int, sensors: Sensors, outputs: Outputs }

// How long the shut box took to warm across the thermostat's band with everything off, which shows
// how much heat leaks in.
pub data WarmUp { at: Int, seconds: Int }

pub type Evidence {
  pub readonly run: Sample? = none,  // from a run that was steady, or that a pressure switch ended
  pub readonly heating: Sample? = none,  // from a defrost
  pub readonly warm_up: WarmUp? = none,
  steady_seconds: Int = 0,
  previous: Sensors? = none,
  warming_since: Int? = none,
  is_off_cycle_fanned: Bool = false,  // whether the fans have run since the compressor last did
}

pub fn Evidence.new() -> Evidence { Evidence {} }

// `sample.outputs` are those of the second that led to its readings.
pub fn Evidence.observe(edit self, sample: Sample, has_tripped: Bool) {
  // **The heater's reading** is from the latest second in which it was switched on.
  claim @heating == if sample.outputs.heater { some(sample) } else { old @heating }

  // **The gasket** is never judged from an off cycle in which the fans have run.
  claim @is_off_cycle_fanned
    == (not sample.outputs.compressor and (sample.outputs.fans or old @is_off_cycle_fanned))
  claim if @is_off_cycle_fanned { @warm_up == old @warm_up and @warming_since is none }

  // Nor from a warm-up that a large delivery was settling in, for even a second.
  claim if sample.sensors.settling_pounds > 500 {
    @warm_up == old @warm_up and @warming_since is none
  }

  // A verdict is dated by the reading that ends its warm-up, which was timed without a break.
  claim @warming_since is none
    or @warming_since == old @warming_since
    or @warming_since == sample.at
  claim if @warm_up != old @warm_up {
    @warm_up is some(timed)
      and timed.at == sample.at
      and old @warming_since == timed.at - timed.seconds
  }

  outputs = sample.outputs
  is_steady =
    outputs.compressor and @previous is some(previous) and not has_jumped(previous, sample.sensors)
  @steady_seconds = if is_steady { @steady_seconds + 1 } else { 0 }
  @previous = sample.sensors

  if @steady_seconds >= min_steady_seconds or (outputs.compressor and has_tripped) { @run = sample }
  if outputs.heater { @heating = sample }

  // The fans use up the cold that's left in the coil, so the box warms faster even after they stop.
  @is_off_cycle_fanned = not outputs.compressor and (outputs.fans or @is_off_cycle_fanned)
  @time_warm_up(sample)
}

// These move at once when a part starts, stops, breaks or is mended. The pressures take minutes to
// follow, and until then the mix of old and new looks like some other fault.
fn has_jumped(before: Sensors, after: Sensors) -> Bool {
  (after.compressor_amps - before.compressor_amps).abs() >= jump_amps
    or (after.condenser_fan_amps - before.condenser_fan_amps).abs() >= jump_amps
    or (after.evaporator_amps - before.evaporator_amps).abs() >= jump_amps
    or (after.drier_outlet - before.drier_outlet).abs() >= jump_degrees
}

fn Evidence.time_warm_up(edit self, sample: Sample) {
  sensors = sample.sensors
  is_stock_in_way = sensors.food > cold_food or sensors.settling_pounds > max_harmless_pounds
  if sensors.is_door_open or is_stock_in_way or @is_off_cycle_fanned {
    @warming_since = none
  } else if sensors.box <= cut_out {
    @warming_since = sample.at  // This is the reading that stops the compressor.
  } else if sample.outputs != Outputs {} {
    @warming_since = none
  } else if sensors.box >= cut_in and @warming_since.take() is some(since) {
    @warm_up = WarmUp { at: sample.at, seconds: sample.at - since }
  }
}
