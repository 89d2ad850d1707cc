import ./helpers { running }

fn Controller.run(edit self, seconds: Int, sensors: Sensors) {
  for _ in 0..seconds { @step(sensors) }
}

test "the thermostat starts the compressor at 38 °F, and stops it at 35 °F" {
  var controller = Controller.new()
  steps: List<(Reading, Bool)> = [
    (37.9, false),
    (38.0, true),
    (35.1, true),
    (35.0, false),
    (37.9, false),
  ]
  for (box, should_run) in steps {
    controller.run(600, Sensors { ..running, box })
    expect controller.outputs.compressor == should_run
    expect controller.outputs.fans == should_run
  }
}

test "however warm the box gets, the compressor rests for five minutes" {
  var controller = Controller.new()
  controller.run(60, running)
  controller.run(1, Sensors { ..running, box: 35.0 })
  controller.run(299, Sensors { ..running, box: 70.0 })
  expect not controller.outputs.compressor

  controller.run(1, running)
  expect controller.outputs.compressor
}
