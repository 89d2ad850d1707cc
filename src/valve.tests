test "high superheat opens the valve, and low superheat closes it" {
  var starved = Valve.new(), flooded = Valve.new(), steady = Valve.new()
  expect flooded.step(2.0) < steady.step(8.0) < starved.step(20.0)
}

test "after hours wide open, the valve closes as soon as the coil floods" {
  var valve = Valve.new()
  for _ in 0..10_000 { _ = valve.step(45.0) }
  expect valve.step(45.0) == 1_000
  expect valve.step(0.0) < 900
}
