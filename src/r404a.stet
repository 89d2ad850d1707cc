// The refrigerant's pressure-temperature chart, as a Clausius-Clapeyron curve through one point.

pub const atmosphere = 14.7  // psi. A gauge shows the absolute pressure less this.

const absolute_zero = -459.67
const known_temperature = 20.0
const known_pressure = 70.7
const slope = 4_248.0

// The absolute pressure at which it boils or condenses.
pub fn saturation_pressure(temperature: F64) -> F64 {
  known_pressure * (slope * (inverse(known_temperature) - inverse(temperature))).exp()
}

pub fn saturation_temperature(absolute_pressure: F64) -> F64 {
  1.0 / (inverse(known_temperature) - (absolute_pressure / known_pressure).ln() / slope)
    + absolute_zero
}

fn inverse(temperature: F64) -> F64 { 1.0 / (temperature - absolute_zero) }
