// Everything physical. It takes the controller's outputs, and shows itself only through sensors.
import ./circuit { Circuit }
import ./coil { Coil }
import ./faults { Faults }
import ./history { History }
import ./room { Room }
import ./signals { Load, Outputs, Sensors }
import ./units { reading }

pub type Plant {
  pub room: Room = Room.new(),
  pub faults: Faults = Faults.new(),
  pub readonly coil: Coil = Coil.new(),
  circuit: Circuit = Circuit.new(),
  pub readonly history: ProofOnly<History> = proof_only(History {}),
}

pub fn Plant.new() -> Plant { Plant {} }

// The rules are stated here, on what the equipment is given, so every caller has to prove them.
pub fn Plant.step(edit self, outputs: Outputs, sensors: ProofOnly<Sensors>) {
  proved require sensors == @sensors()

  // **Interlock.**
  proved require not (outputs.heater and outputs.compressor)

  // **Fan delay.** The fans never blow over the heater, or over a coil that it has left warm.
  proved require not (outputs.heater and outputs.fans)
  proved require if @history.is_coil_wet {
    outputs.fans == (outputs.compressor and sensors.coil <= 30.0)
  }

  // **Defrost's end.** The heater stays on until the coil is at 50 °F, or for 30 minutes.
  proved require if @history.latest.heater {
    outputs.heater == (sensors.coil < 50.0 and @history.heater_seconds < 1_800)
  }

  // **Rest.** The compressor only starts after five minutes at rest.
  proved require if outputs.compressor and not @history.latest.compressor {
    @history.stopped_seconds >= 300
  }

  // It never runs at a pressure that would damage it, or in a box that's cold enough.
  proved require if outputs.compressor {
    sensors.head < 425.0 and sensors.suction > 5.0 and sensors.box > 35.0
  }

  // After such a pressure, it stays off until that has come well back.
  proved require if outputs.compressor and @history.is_head_high { sensors.head <= 300.0 }
  proved require if outputs.compressor and @history.is_suction_low { sensors.suction >= 30.0 }

  // Each part gets just what was checked here.
  claim before Circuit.step(_, given) { given == outputs }
  claim before Coil.step(_, given) { given == outputs }
  claim Circuit.step.calls.size == 1 and Coil.step.calls.size == 1
  claim @history == history.after_second(old @history, sensors, outputs)

  @history = proof_only(history.after_second(@history, sensors, outputs))
  boiling_heat = @circuit.step(outputs, @faults, @coil.temperature, @coil.outlet(@room.air))
  drawn = @coil.step(outputs, @faults, boiling_heat, @room.air, @room.humidity)
  @room.step(drawn, @faults)
}

pub fn Plant.sensors(self) -> Sensors {
  // The probes that the rules rest on read what they're named for.
  claim result.food == reading(@room.warmest_food())
  claim result.coil == reading(@coil.temperature) and result.box == reading(@room.air)
  claim result.head == reading(@circuit.head_gauge())
  claim result.suction == reading(@circuit.suction_gauge())
  claim result.settling_pounds == @room.settling_pounds()

  Sensors {
    box: reading(@room.air),
    food: reading(@room.warmest_food()),
    coil: reading(@coil.temperature),
    supply_air: reading(@coil.supply_air(@room.air)),
    condenser_air: reading(circuit.condenser_air),
    suction_line: reading(@circuit.suction_line()),
    liquid_line: reading(@circuit.liquid_line()),
    drier_outlet: reading(@circuit.drier_outlet()),
    suction: reading(@circuit.suction_gauge()),
    head: reading(@circuit.head_gauge()),
    compressor_amps: reading(@circuit.compressor_amps),
    condenser_fan_amps: reading(@circuit.fan_amps),
    evaporator_amps: reading(@coil.amps),
    is_door_open: @room.is_door_open,
    settling_pounds: @room.settling_pounds(),
  }
}

// Reading all the sensors takes half of a second's work, so this reads just the ones that it needs.
pub fn Plant.load(self) -> Load {
  claim if @sensors() returns all {
    result == Load { box: all.box, food: all.food, is_door_open: all.is_door_open }
  }

  Load {
    box: reading(@room.air),
    food: reading(@room.warmest_food()),
    is_door_open: @room.is_door_open,
  }
}
