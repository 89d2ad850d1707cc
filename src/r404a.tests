test "the curve is within 3 psi of a mechanic's chart" {
  (temperature, gauge) =
    each((-20.0, 16.0), (0.0, 33.0), (40.0, 86.0), (90.0, 203.0), (130.0, 354.0))
  expect (saturation_pressure(temperature) - atmosphere - gauge).abs() < 3.0
}

test "a pressure converts back to its temperature" {
  temperature = F64(each(-6..16) * 10)
  expect (saturation_temperature(saturation_pressure(temperature)) - temperature).abs() < 1e-9
}
