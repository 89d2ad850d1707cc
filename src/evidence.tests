import ./helpers { running }

const cooling = Outputs { compressor: true, fans: true, valve: 400 }

fn Evidence.see(edit self, at: Int, sensors: Sensors, outputs: Outputs) {
  @observe(Sample { at, sensors, outputs }, false)
}

test "gauges count after four steady minutes, and are kept through a stop and the next start" {
  var evidence = Evidence.new()
  for at in 0..240 { evidence.see(at, running, cooling) }
  expect evidence.run is none

  evidence.see(240, running, cooling)
  evidence.see(241, running, Outputs {})
  for at in 242..400 { evidence.see(at, running, cooling) }
  expect evidence.run?.at == 240
}

test "the gauges at a pressure trip count, however short the run" {
  var evidence = Evidence.new()
  evidence.observe(Sample { at: 5, sensors: running, outputs: cooling }, true)
  evidence.observe(Sample { at: 6, sensors: running, outputs: Outputs {} }, true)
  expect evidence.run?.at == 5
}

test "a warm-up is timed only if nothing but the walls and the shut door warmed the box" {
  halfway = Sensors { ..running, box: 36.5 }
  (sensors, outputs, expected): (Sensors, Outputs, Int?) = each(
    (halfway, Outputs {}, some(600)),
    (halfway, Outputs { heater: true }, none),
    (Sensors { ..halfway, is_door_open: true }, Outputs {}, none),
    (Sensors { ..halfway, food: 45.0 }, Outputs {}, none),
    (Sensors { ..halfway, settling_pounds: 500 }, Outputs {}, some(600)),
    (Sensors { ..halfway, settling_pounds: 501 }, Outputs {}, none),
  )
  var evidence = Evidence.new()
  evidence.see(0, Sensors { ..running, box: 35.0 }, cooling)
  evidence.see(300, sensors, outputs)
  evidence.see(600, Sensors { ..running, box: 38.0 }, Outputs {})
  expect evidence.warm_up?.seconds == expected
}

test "an off cycle in which the fans ran isn't timed, even from when they stopped, but the next is" {
  cold = Sensors { ..running, box: 35.0 }
  var evidence = Evidence.new()
  evidence.see(0, cold, cooling)
  evidence.see(1, cold, Outputs { fans: true })
  evidence.see(2, cold, Outputs {})
  evidence.see(600, running, Outputs {})
  expect evidence.warm_up is none

  evidence.see(1_300, cold, cooling)
  evidence.see(2_000, running, Outputs {})
  expect evidence.warm_up?.seconds == 700
}

test "a jump in a current or at the drier starts the four minutes again, and the old gauges stay" {
  changed = each(
    Sensors { ..running, compressor_amps: 5.1 },
    Sensors { ..running, condenser_fan_amps: 0.0 },
    Sensors { ..running, evaporator_amps: 0.0 },
    Sensors { ..running, drier_outlet: 94.4 },
  )
  var evidence = Evidence.new()
  for at in 0..300 { evidence.see(at, running, cooling) }
  for at in 300..540 { evidence.see(at, changed, cooling) }
  expect evidence.run?.at == 299

  evidence.see(540, changed, cooling)
  expect evidence.run?.at == 540
}
