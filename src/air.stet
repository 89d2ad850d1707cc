// Moist air. A humidity is in pounds of water for each pound of air.

pub const specific_heat = 0.24  // BTU/lb/°F

// What the coil takes out of the room's air in an hour. Either may be negative.
pub data Drawn { heat: F64 = 0.0, water: F64 = 0.0 }

// The most water that air can hold. It doubles about every 18 °F.
pub fn saturation_humidity(temperature: F64) -> F64 {
  0.00379 * (0.0385 * (temperature - 32.0)).exp()
}

// These are from a psychrometric chart.
expect (saturation_humidity(50.0) - 0.0077).abs() < 0.0002
expect (saturation_humidity(70.0) - 0.0158).abs() < 0.0007
