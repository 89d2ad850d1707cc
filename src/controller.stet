// Decides, once a second and from the sensors alone, what runs.
//
// The claims spell out their numbers, so that a slip in a constant can't change them too.
import ./signals { Outputs, Sensors }
import ./units { Reading }
import ./valve { Valve }

const cut_in: Reading = 38.0
const cut_out: Reading = 35.0
const min_rest_seconds = 300

pub type Controller {
  pub readonly outputs: Outputs = Outputs {},
  pub readonly wants_cooling: Bool = false,

  // How long the compressor has been stopped. A new one has rested.
  pub readonly rest_seconds: Int = min_rest_seconds,
  valve: Valve = Valve.new(),
}
  // No refrigerant is fed to a compressor that isn't pumping it away.
  claim @outputs.compressor or @outputs.valve == 0

pub fn Controller.new() -> Controller { Controller {} }

pub fn Controller.step(edit self, sensors: Sensors) {
  // **Rest.** The compressor only starts after five minutes at rest.
  claim @rest_seconds == if @outputs.compressor { 0 } else { old @rest_seconds + 1 }
  claim if @outputs.compressor and not old @outputs.compressor { old @rest_seconds >= 300 }

  // It does run when the box is warm and nothing forbids it, and it doesn't freeze the food.
  claim if sensors.box >= 38.0 and (old @outputs.compressor or old @rest_seconds >= 300) {
    @outputs.compressor
  }

  claim if sensors.box <= 35.0 { not @outputs.compressor }

  @wants_cooling = if @wants_cooling { sensors.box > cut_out } else { sensors.box >= cut_in }
  compressor = @wants_cooling and (@outputs.compressor or @rest_seconds >= min_rest_seconds)
  @rest_seconds = if compressor { 0 } else { @rest_seconds + 1 }
  if not compressor { @valve = Valve.new() }

  @outputs = Outputs {
    compressor,
    fans: compressor,
    valve: if compressor { @valve.step(sensors.superheat()) } else { 0 },
  }
}
