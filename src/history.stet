// What the equipment has really been given, which Plant.step states its rules in terms of. This is
// for proofs only, and knows nothing of the controller.
import ./signals { Outputs, Sensors }

// What a recorder on the equipment's wires and probes would know, after any number of seconds.
pub spec data History {
  seconds: Int = 0,
  warm_seconds: Int = 0,
  latest: Outputs = Outputs {},
  stopped_seconds: Int = 300,  // the compressor's, without a break. A new one has rested.
  heater_seconds: Int = 0,     // without a break
  is_coil_wet: Bool = false,   // from when the heater runs until the fans do
}

// Adds a second that began with these readings.
pub spec fn after_second(history: History, sensors: Sensors, outputs: Outputs) -> History {
  History {
    seconds: history.seconds + 1,
    warm_seconds: history.warm_seconds + (if sensors.food > 41.0 { 1 } else { 0 }),
    latest: outputs,
    stopped_seconds: if outputs.compressor { 0 } else { history.stopped_seconds + 1 },
    heater_seconds: if outputs.heater { history.heater_seconds + 1 } else { 0 },
    is_coil_wet: outputs.heater or (history.is_coil_wet and not outputs.fans),
  }
}
