// Decides, once a second and from the sensors alone, what runs.
//
// The claims spell out their numbers, so that a slip in a constant can't change them too.
import ./defrost { AlreadyDefrosting, Defroster }
import ./schedule { Defrost }
import ./signals { Outputs, Sensors }
import ./units { Reading }
import ./valve { Valve }

// The thermostat's band. The gasket is judged by how fast the box warms across it.
pub const cut_in: Reading = 38.0
pub const cut_out: Reading = 35.0

const min_rest_seconds = 300
const cold_coil: Reading = 30.0

const high_trip: Reading = 425.0
const high_reset: Reading = 300.0
const low_trip: Reading = 5.0
const low_reset: Reading = 30.0

// Whether the evaporator's fans stop with the compressor, or stay on between its runs.
pub type FanSetting = auto | on

pub type Controller {
  pub readonly outputs: Outputs = Outputs {},
  pub readonly wants_cooling: Bool = false,

  // Whether each pressure switch is open. They reset by themselves.
  pub readonly is_head_high: Bool = false,
  pub readonly is_suction_low: Bool = false,

  // How long the compressor has been stopped. A new one has rested.
  pub readonly rest_seconds: Int = min_rest_seconds,

  pub readonly fan_setting: FanSetting = :auto,

  // After a defrost, the fans would blow the coil's heat and water over the food.
  pub readonly are_fans_held: Bool = false,
  pub readonly defroster: Defroster = Defroster.new(),
  valve: Valve = Valve.new(),
}
  // **Interlock.** The heater and the compressor never run together.
  claim not (@outputs.heater and @outputs.compressor)

  // The compressor runs only when it's wanted, and nothing forbids it.
  claim if @outputs.compressor {
    @wants_cooling and not @is_head_high and not @is_suction_low and @defroster.phase is :waiting
  }

  // No refrigerant is fed to a compressor that isn't pumping it away.
  claim @outputs.compressor or @outputs.valve == 0

  claim @outputs.heater == (@defroster.phase is :heating)
  claim if @outputs.heater { @are_fans_held }
  claim if @are_fans_held { not @outputs.fans }

  // Outside the fan delay, the compressor never runs without the fans.
  claim if @outputs.compressor and not @are_fans_held { @outputs.fans }

  // Nothing runs while the coil drips.
  claim if @defroster.phase is :dripping { @are_fans_held and @outputs == Outputs {} }

pub fn Controller.new() -> Controller { Controller {} }

pub fn Controller.has_tripped(self) -> Bool { @is_head_high or @is_suction_low }

pub fn Controller.request_defrost(edit self) fails AlreadyDefrosting {
  // Asking switches nothing, and resets no timer.
  claim identical(self, Controller { ..old self, defroster: @defroster })
  claim @defroster.heater_seconds == old @defroster.heater_seconds

  // It's noted as the mechanic's, unless a defrost is under way.
  claim succeeds == (old @defroster.phase is :waiting)
  claim @defroster.trigger == if succeeds { :mechanic } else { old @defroster.trigger }

  @defroster.request()
}

// The controller with its next defrost put down to the mechanic, and nothing else changed.
pub spec fn with_request(controller: Controller) -> Controller {
  Controller { ..controller, defroster: defrost.with_request(controller.defroster) }
}

pub fn Controller.set_fans(edit self, setting: FanSetting) {
  // The fans follow in the next step. Until then nothing is switched, and no timer is reset.
  claim identical(self, with_setting(old self, setting))

  @fan_setting = setting
}

pub spec fn with_setting(controller: Controller, fan_setting: FanSetting) -> Controller {
  Controller { ..controller, fan_setting }
}

// Returns the defrost that has just ended, if there is one.
pub fn Controller.step(edit self, sensors: Sensors) -> Defrost? {
  // **Rest.** The compressor only starts after five minutes at rest.
  claim @rest_seconds == if @outputs.compressor { 0 } else { old @rest_seconds + 1 }
  claim if @outputs.compressor and not old @outputs.compressor { old @rest_seconds >= 300 }

  // It never runs at a pressure that would damage it.
  claim if @outputs.compressor { sensors.head < 425.0 and sensors.suction > 5.0 }

  // Each pressure switch goes by its own gauge alone, and stops the compressor while it's open.
  claim @is_head_high == (sensors.head >= 425.0 or (old @is_head_high and sensors.head > 300.0))
  claim @is_suction_low
    == (sensors.suction <= 5.0 or (old @is_suction_low and sensors.suction < 30.0))
  claim if @is_head_high or @is_suction_low { not @outputs.compressor }

  // It does run when the box is warm and nothing forbids it, and it doesn't freeze the food.
  spec may_run = old @outputs.compressor or old @rest_seconds >= 300
  spec is_safe = sensors.head <= 300.0 and sensors.suction >= 30.0
  claim if sensors.box >= 38.0 and may_run and is_safe and @defroster.phase is :waiting {
    @outputs.compressor
  }

  claim if sensors.box <= 35.0 { not @outputs.compressor }

  // Nothing cuts a run short but a cold box, a pressure that would do damage, or a defrost.
  spec must_stop = sensors.box <= 35.0 or sensors.head >= 425.0 or sensors.suction <= 5.0
  claim if old @outputs.compressor and not must_stop { @outputs.compressor or @outputs.heater }

  // **Defrost's end.** The heater stays on until the coil is at 50 °F, or for 30 minutes.
  claim @defroster.heater_seconds
    == if @outputs.heater { old @defroster.heater_seconds + 1 } else { 0 }
  claim if old @outputs.heater {
    @outputs.heater == (sensors.coil < 50.0 and old @defroster.heater_seconds < 1_800)
  }

  // It's reported as it happened, and only then is the mechanic's request forgotten.
  spec was = old @defroster
  claim (result is not none) == (old @outputs.heater and not @outputs.heater)
  claim if result is some(ended) {
    ended.seconds == was.heater_seconds
      and ended.trigger == was.trigger
      and ended.ending == if sensors.coil >= 50.0 { :temperature } else { :time_limit }
  }

  claim @defroster.trigger == if result is none { was.trigger } else { :schedule }

  // **Learning** goes by what happened, whatever is reported.
  claim if old @outputs.heater and not @outputs.heater {
    has_learned(was, @defroster.interval, has_timed_out: sensors.coil < 50.0)
  } else {
    @defroster.interval == was.interval
  }

  // **The schedule.** A defrost starts exactly when it's asked for, or when the compressor has run
  // for the whole interval since the last one.
  claim @defroster.run_seconds
    == if result is none {
      was.run_seconds + (if old @outputs.compressor { 1 } else { 0 })
    } else {
      0
    }

  claim if was.phase is :waiting {
    is_due = was.trigger is :mechanic or @defroster.run_seconds >= was.interval
    @defroster.phase == if is_due { :heating } else { :waiting }
  }

  // **The drip** takes two minutes with everything off, and then the defrost is over.
  claim if result is not none {
    @defroster.phase is :dripping and @defroster.drip_seconds_left == 120
  }

  claim if was.phase is :dripping {
    @defroster.drip_seconds_left == was.drip_seconds_left - 1
      and @defroster.phase == if @defroster.drip_seconds_left > 0 { :dripping } else { :waiting }
  }

  // **Fan delay.** Fans that were held start when the running coil is down to 30 °F, and no sooner.
  claim if old @are_fans_held {
    @outputs.fans == (@outputs.compressor and sensors.coil <= 30.0)
      and @are_fans_held == not @outputs.fans
  }

  // **The setting.** Outside a defrost and that delay, the fans always run on ON, and just when the
  // compressor does on AUTO.
  claim @fan_setting == old @fan_setting
  claim if not old @are_fans_held and not @outputs.heater {
    @outputs.fans == (@fan_setting is :on or @outputs.compressor) and not @are_fans_held
  }

  ended = @defroster.step(sensors.coil, @outputs.compressor)
  heater = @defroster.phase is :heating

  @wants_cooling = if @wants_cooling { sensors.box > cut_out } else { sensors.box >= cut_in }
  @is_head_high = if @is_head_high { sensors.head > high_reset } else { sensors.head >= high_trip }
  @is_suction_low = if @is_suction_low {
    sensors.suction < low_reset
  } else {
    sensors.suction <= low_trip
  }

  has_rested = @outputs.compressor or @rest_seconds >= min_rest_seconds
  is_tripped = @is_head_high or @is_suction_low
  compressor = @wants_cooling and has_rested and not is_tripped and @defroster.phase is :waiting
  @rest_seconds = if compressor { 0 } else { @rest_seconds + 1 }
  if not compressor { @valve = Valve.new() }

  if heater { @are_fans_held = true }
  if compressor and sensors.coil <= cold_coil { @are_fans_held = false }

  @outputs = Outputs {
    compressor,
    fans: (compressor or @fan_setting is :on) and not @are_fans_held,
    heater,
    valve: if compressor { @valve.step(sensors.superheat()) } else { 0 },
  }

  ended
}

// Whether `next` may be the interval after the defrost that has just ended. `was` is the defroster
// in that defrost's last second.
spec fn has_learned(was: Defroster, next: Int, has_timed_out: Bool) -> Bool {
  is_mechanics = was.trigger is :mechanic or was.run_seconds < was.interval
  if has_timed_out { return next == 7_200 }
  if was.heater_seconds > 900 { return next < was.interval or next == 7_200 }
  if was.heater_seconds == 900 or is_mechanics { return next == was.interval }
  next > was.interval or next == 57_600
}

// ## The setting is for the fans alone

// Whether two controllers agree on all but their settings, and whether their fans are on.
pub spec fn agree_but_for_fans(one: Controller, other: Controller) -> Bool {
  Outputs { ..one.outputs, fans: other.outputs.fans } == other.outputs
    and one.wants_cooling == other.wants_cooling
    and one.is_head_high == other.is_head_high
    and one.is_suction_low == other.is_suction_low
    and one.rest_seconds == other.rest_seconds
    and one.are_fans_held == other.are_fans_held
    and one.defroster == other.defroster
    and identical(one.valve, other.valve)
}

// With the same readings and any settings, they go on running the compressor, the valve and the
// defrosts alike. Nothing calls this function.
pub fn same_readings_switch_all_but_fans_alike(
  edit one: Controller,
  edit other: Controller,
  sensors: Sensors,
) -> ProofOnly<Bool> {
  proved require agree_but_for_fans(one, other)
  claim result

  _ = one.step(sensors)
  _ = other.step(sensors)
  proof_only(agree_but_for_fans(one, other))
}
