// The wires between the controller and the equipment.

pub type Opening = Int where 0 <= it <= 1_000  // The expansion valve's position, in thousandths.

pub data Outputs {
  compressor: Bool = false,
  fans: Bool = false,
  heater: Bool = false,
  valve: Opening = 0,
}
