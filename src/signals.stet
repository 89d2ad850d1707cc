// The wires between the controller and the equipment.
import ./r404a
import ./units { Reading, reading }

pub type Opening = Int where 0 <= it <= 1_000  // The expansion valve's position, in thousandths.

pub data Outputs {
  compressor: Bool = false,
  fans: Bool = false,
  heater: Bool = false,
  valve: Opening = 0,
}

// All that can be known of the equipment from outside.
pub data Sensors {
  box: Reading,  // Temperatures are in °F.
  food: Reading,
  coil: Reading,
  supply_air: Reading,
  condenser_air: Reading,
  suction_line: Reading,
  liquid_line: Reading,
  drier_outlet: Reading,
  suction: Reading,  // Pressures are in psig.
  head: Reading,
  compressor_amps: Reading,
  condenser_fan_amps: Reading,
  evaporator_amps: Reading,  // for its fans and its heater together
  is_door_open: Bool,
  settling_pounds: Int,  // of deliveries that haven't yet reached the stored food's temperature
}

// The few readings that the diagnosis takes as they stand, without waiting for a steady run.
pub data Load { box: Reading, food: Reading, is_door_open: Bool }

// These are worked out as a mechanic would, from a gauge, the chart and a clamp thermometer.
pub fn Sensors.evaporating(self) -> Reading { saturation_at(@suction) }
pub fn Sensors.condensing(self) -> Reading { saturation_at(@head) }
pub fn Sensors.superheat(self) -> Reading { @suction_line - @evaporating() }
pub fn Sensors.subcooling(self) -> Reading { @condensing() - @liquid_line }

fn saturation_at(gauge: Reading) -> Reading {
  reading(r404a.saturation_temperature(F64(gauge) + r404a.atmosphere))
}
