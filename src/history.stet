// What the equipment has really been given, which Plant.step states its rules in terms of. This is
// for proofs only, and knows nothing of the controller.
import ./signals { Outputs, Sensors }

// What a recorder on the equipment's wires and probes would know, after any number of seconds.
pub spec data History {
  seconds: Int = 0,
  warm_seconds: Int = 0,
  latest: Outputs = Outputs {},
  stopped_seconds: Int = 300,    // the compressor's, without a break. A new one has rested.
  heater_seconds: Int = 0,       // without a break
  is_coil_wet: Bool = false,     // from when the heater runs until the fans do
  is_head_high: Bool = false,    // from 425 psig until it's back down to 300
  is_suction_low: Bool = false,  // from 5 psig until it's back up to 30
}

// Adds a second that began with these readings.
pub spec fn after_second(history: History, sensors: Sensors, outputs: Outputs) -> History {
  History {
    seconds: history.seconds + 1,
    warm_seconds: history.warm_seconds + (if sensors.food > 41.0 { 1 } else { 0 }),
    latest: outputs,
    stopped_seconds: if outputs.compressor { 0 } else { history.stopped_seconds + 1 },
    heater_seconds: if outputs.heater { history.heater_seconds + 1 } else { 0 },
    is_coil_wet: outputs.heater or (history.is_coil_wet and not outputs.fans),
    is_head_high: sensors.head >= 425.0 or (history.is_head_high and sensors.head > 300.0),
    is_suction_low: sensors.suction <= 5.0 or (history.is_suction_low and sensors.suction < 30.0),
  }
}
