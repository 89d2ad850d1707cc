// Everything physical. It takes the controller's outputs, and shows itself only through sensors.
import ./circuit { Circuit }
import ./coil { Coil }
import ./faults { Faults }
import ./room { Room }
import ./signals { Outputs, Sensors }
import ./units { reading }

pub type Plant {
  pub room: Room = Room.new(),
  pub faults: Faults = Faults.new(),
  pub readonly coil: Coil = Coil.new(),
  circuit: Circuit = Circuit.new(),
}

pub fn Plant.new() -> Plant { Plant {} }

pub fn Plant.step(edit self, outputs: Outputs) {
  proved require not (outputs.heater and outputs.compressor)

  boiling_heat = @circuit.step(outputs, @faults, @coil.temperature, @coil.outlet(@room.air))
  drawn = @coil.step(outputs, @faults, boiling_heat, @room.air, @room.humidity)
  @room.step(drawn, @faults)
}

pub fn Plant.sensors(self) -> Sensors {
  Sensors {
    box: reading(@room.air),
    food: reading(@room.warmest_food()),
    coil: reading(@coil.temperature),
    supply_air: reading(@coil.supply_air(@room.air)),
    condenser_air: reading(circuit.condenser_air),
    suction_line: reading(@circuit.suction_line()),
    liquid_line: reading(@circuit.liquid_line()),
    drier_outlet: reading(@circuit.drier_outlet()),
    suction: reading(@circuit.suction_gauge()),
    head: reading(@circuit.head_gauge()),
    compressor_amps: reading(@circuit.compressor_amps),
    condenser_fan_amps: reading(@circuit.fan_amps),
    evaporator_amps: reading(@coil.amps),
    is_door_open: @room.is_door_open,
  }
}
