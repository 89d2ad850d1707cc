// The simulation works in floats: °F, pounds, BTU and psi, with flows given per hour. It moves one
// second at a time. Instruments report exact tenths, so the controller decides by the same numbers
// that the mechanic sees.

pub const step_hours = 1.0 / 3600.0

pub type Reading = Decimal(1)

pub fn reading(value: F64) -> Reading {
  Reading.from_float(value, :half_even) else panic("the simulation's values stay finite")
}

// The claims on the probes call this too, so only these say that it gives the nearest tenth.
expect [41.04, 41.06, 29.96, -0.04, -8.66].map(reading) == [41.0, 41.1, 30.0, 0.0, -8.7]
