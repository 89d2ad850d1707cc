// The simulation works in floats: °F, pounds, BTU and psi, with flows given per hour. It moves one
// second at a time. Instruments report exact tenths, so the controller decides by the same numbers
// that the mechanic sees.

pub const step_hours = 1.0 / 3600.0

pub type Reading = Decimal(1)

pub fn reading(value: F64) -> Reading {
  Reading.from_float(value, :half_even) else panic("the simulation's values stay finite")
}
