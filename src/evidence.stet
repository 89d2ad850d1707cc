// What the instruments have shown. Gauges say little while the compressor is stopped or has only
// just started, so this keeps the latest reading of each kind that's worth judging.
import ./signals { Outputs, Sensors }
import ./units { Reading }

const settling_seconds = 240

// An off cycle is timed over the thermostat's band. Warmer food would heat the air by itself.
const warm_up_from: Reading = 35.0
const warm_up_to: Reading = 38.0
const cold_food: Reading = 37.2

pub data Sample { at: Int, sensors: Sensors, outputs: Outputs }

// How long the shut box took to warm up with everything off, which shows how much heat leaks in.
pub data WarmUp { at: Int, seconds: Int }

pub type Evidence {
  pub readonly run: Sample? = none,  // from a run that had settled, or that a pressure switch ended
  pub readonly heating: Sample? = none,  // from a defrost
  pub readonly warm_up: WarmUp? = none,
  steady_seconds: Int = 0,
  were_fans_on: Bool = false,
  warming_since: Int? = none,
}

pub fn Evidence.new() -> Evidence { Evidence {} }

// `sample.outputs` are those of the second that led to its readings.
pub fn Evidence.observe(edit self, sample: Sample, has_tripped: Bool) {
  outputs = sample.outputs
  is_steady = outputs.compressor and outputs.fans == @were_fans_on
  @steady_seconds = if is_steady { @steady_seconds + 1 } else { 0 }
  @were_fans_on = outputs.fans

  if @steady_seconds >= settling_seconds or (outputs.compressor and has_tripped) { @run = sample }
  if outputs.heater { @heating = sample }
  @time_warm_up(sample)
}

fn Evidence.time_warm_up(edit self, sample: Sample) {
  sensors = sample.sensors
  if sensors.is_door_open or sensors.food > cold_food {
    @warming_since = none
  } else if sensors.box <= warm_up_from {
    @warming_since = sample.at  // This is the reading that stops the compressor.
  } else if sample.outputs != Outputs {} {
    @warming_since = none
  } else if sensors.box >= warm_up_to and @warming_since.take() is some(since) {
    @warm_up = WarmUp { at: sample.at, seconds: sample.at - since }
  }
}
