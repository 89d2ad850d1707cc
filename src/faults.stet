// What the mechanic can break. Only the physical models look at these.

pub type Fault =
  | low_refrigerant
  | restricted_drier
  | weak_compressor
  | dirty_condenser
  | dead_condenser_fan
  | dead_evaporator_fan
  | dead_heater
  | torn_gasket

pub type Faults { planted: List<Fault> = [] }

pub fn Faults.new() -> Faults { Faults {} }
pub fn Faults.has(self, fault: Fault) -> Bool { @planted.has(fault) }
pub fn Faults.plant(edit self, fault: Fault) { _ = @planted.push_unique(fault) }
pub fn Faults.repair(edit self, fault: Fault) { @planted.retain(planted => planted != fault) }

// Returns the share of some ability that's left: `share` with the fault, and all of it without.
pub fn Faults.leaves(self, fault: Fault, share: F64) -> F64 {
  if @has(fault) { share } else { 1.0 }
}
