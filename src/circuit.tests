import ./signals { Opening }

// Runs for half an hour with the valve held still, against a coil at 28 °F in air at 36 °F.
fn run_with_valve(valve: Opening) -> (Circuit, F64) {
  var circuit = Circuit.new(), cooling = 0.0
  for _ in 0..1_800 {
    cooling = circuit.step(Outputs { compressor: true, valve }, Faults.new(), 28.0, 36.0)
  }

  (circuit, cooling)
}

test "a well fed coil reads like a one-horsepower R-404A unit" {
  (circuit, cooling) = run_with_valve(405)
  expect 55.0 < circuit.suction_gauge() < 65.0
  expect 235.0 < circuit.head_gauge() < 265.0
  expect 5.0 < circuit.compressor_amps < 6.0
  expect 7_000.0 < cooling < 9_000.0
}

test "a starved coil has low suction pressure and high superheat" {
  (circuit, cooling) = run_with_valve(200)
  expect circuit.suction_gauge() < 30.0 and circuit.superheat > 30.0 and cooling < 4_500.0
}

test "a flooded coil has no superheat" {
  (circuit, _) = run_with_valve(1_000)
  expect circuit.superheat < 0.1
}

test "after a stop, each gauge settles at the pressure for the temperature around it" {
  var circuit = run_with_valve(each(0, 405)).0
  for _ in 0..3 * 3_600 { _ = circuit.step(Outputs {}, Faults.new(), 36.0, 36.0) }
  expect (circuit.evaporating - 36.0).abs() < 0.1
  expect (circuit.condensing - condenser_air).abs() < 0.1
  expect circuit.compressor_amps == 0.0
}
