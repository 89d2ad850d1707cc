const humid = 0.0040

fn seconds_to_reach_50(frost: F64) -> Int {
  var coil = Coil { frost }, seconds = 0
  while coil.temperature < 50.0 {
    _ = coil.step(Outputs { heater: true }, Faults.new(), 0.0, 36.0, 0.0)
    expect coil.frost == 0.0 or coil.temperature < 32.001
    seconds += 1
  }

  seconds
}

test "a pound of frost adds its heat of melting to a defrost" {
  expect 160 < seconds_to_reach_50(0.0) < 200
  expect 95 < seconds_to_reach_50(7.0) - seconds_to_reach_50(6.0) < 105
}

test "frost gathers on a coil below freezing, and water drains from one above it" {
  var cold = Coil { temperature: 26.0 }, mild = Coil { temperature: 33.0 }
  drawn = cold.step(Outputs { fans: true }, Faults.new(), 8_000.0, 36.0, humid)
  expect cold.frost > 0.0 and cold.frost == drawn.water * step_hours

  expect mild.step(Outputs { fans: true }, Faults.new(), 8_000.0, 42.0, 0.005).water > 0.0
  expect mild.frost == 0.0
}

test "frost blocks the air" {
  var clean = Coil { temperature: 26.0 }, iced = Coil { temperature: 26.0, frost: 30.0 }
  through_clean = clean.step(Outputs { fans: true }, Faults.new(), 8_000.0, 36.0, humid).heat
  through_iced = iced.step(Outputs { fans: true }, Faults.new(), 8_000.0, 36.0, humid).heat
  expect 0.0 < through_iced < through_clean / 3.0
}
