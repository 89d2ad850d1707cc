import ./helpers { running }

fn Controller.run(edit self, seconds: Int, sensors: Sensors) {
  for _ in 0..seconds { _ = @step(sensors) }
}

test "the thermostat starts the compressor at 38 °F, and stops it at 35 °F" {
  var controller = Controller.new()
  steps: List<(Reading, Bool)> = [
    (37.9, false),
    (38.0, true),
    (35.1, true),
    (35.0, false),
    (37.9, false),
  ]
  for (box, should_run) in steps {
    controller.run(600, Sensors { ..running, box })
    expect controller.outputs.compressor == should_run
    expect controller.outputs.fans == should_run
  }
}

test "however warm the box gets, the compressor rests for five minutes" {
  var controller = Controller.new()
  controller.run(60, running)
  controller.run(1, Sensors { ..running, box: 35.0 })
  controller.run(299, Sensors { ..running, box: 70.0 })
  expect not controller.outputs.compressor

  controller.run(1, running)
  expect controller.outputs.compressor
}

test "a pressure switch stops the compressor until the pressure has come well back" {
  (tripping, not_yet, reset) = each(
    (
      Sensors { ..running, head: 425.0 },
      Sensors { ..running, head: 300.1 },
      Sensors { ..running, head: 300.0 },
    ),
    (
      Sensors { ..running, suction: 5.0 },
      Sensors { ..running, suction: 29.9 },
      Sensors { ..running, suction: 30.0 },
    ),
  )
  var controller = Controller.new()
  controller.run(60, not_yet)
  expect controller.outputs.compressor

  controller.run(1, tripping)
  controller.run(3_600, not_yet)
  expect controller.rest_seconds == 3_601

  controller.run(1, reset)
  expect controller.outputs.compressor
}

test "one pressure switch opening doesn't reset the other" {
  high = Sensors { ..running, head: 425.0 }
  low = Sensors { ..running, head: 400.0, suction: 5.0 }
  (first, second, not_yet) = each(
    (high, low, Sensors { ..running, head: 400.0 }),
    (low, Sensors { ..high, suction: 10.0 }, Sensors { ..running, suction: 10.0 }),
  )
  var controller = Controller.new()
  controller.run(1, first)
  controller.run(1, second)
  controller.run(3_600, not_yet)
  expect not controller.outputs.compressor
}

fn defrosting() -> Controller {
  var controller = Controller.new()
  controller.run(60, running)
  controller.request_defrost()
  controller.run(1, running)
  expect controller.outputs == Outputs { heater: true }
  controller
}

test "a defrost ends when the coil reaches 50 °F" {
  var controller = defrosting()
  controller.run(599, Sensors { ..running, coil: 49.9 })
  expect controller.step(Sensors { ..running, coil: 50.0 })
    == Defrost { trigger: :mechanic, seconds: 600, ending: :temperature }
}

test "a defrost that can't warm the coil ends after 30 minutes, however often it's asked for" {
  var controller = defrosting()
  for _ in 1..1_800 {
    expect controller.request_defrost() fails AlreadyDefrosting {}
    expect controller.step(running) is none
  }

  expect controller.step(running)
    == Defrost { trigger: :mechanic, seconds: 1_800, ending: :time_limit }
}

test "after a defrost the coil drips for two minutes, and the fans wait until it's cold" {
  var controller = defrosting()
  controller.run(600, running)
  controller.run(120, Sensors { ..running, coil: 50.0 })
  expect controller.outputs == Outputs {}

  controller.run(3_600, Sensors { ..running, coil: 30.1 })
  expect controller.outputs.compressor and not controller.outputs.fans

  controller.run(1, Sensors { ..running, coil: 30.0 })
  expect controller.outputs.fans
}

test "a very short defrost doesn't cut the compressor's rest short" {
  var controller = defrosting()
  controller.run(299, Sensors { ..running, coil: 60.0 })
  expect not controller.outputs.compressor
}

test "the first defrost comes after four hours of running, and idle time doesn't count" {
  var controller = Controller.new()
  controller.run(24 * 3_600, Sensors { ..running, box: 36.0 })
  controller.run(4 * 3_600, running)
  expect controller.outputs.compressor

  controller.run(1, running)
  expect controller.outputs.heater
}

// ## The fans' setting

test "on ON the fans run in a cold box, through a rest and after a trip, and on AUTO they don't" {
  stopping = each(
    Sensors { ..running, box: 35.0 },
    Sensors { ..running, head: 425.0 },
    Sensors { ..running, suction: 5.0 },
  )
  setting = each(FanSetting.all)
  var controller = Controller.new()
  controller.set_fans(setting)
  controller.run(60, running)
  for sensors in [stopping, running] {
    controller.run(60, sensors)
    expect controller.outputs == Outputs { fans: setting is :on }
  }
}

test "a new setting reaches the fans in the next second" {
  var controller = Controller.new()
  for setting in [FanSetting.on, :auto] {
    before = controller.outputs
    controller.set_fans(setting)
    expect controller.outputs == before

    controller.run(1, Sensors { ..running, box: 36.0 })
    expect controller.outputs == Outputs { fans: setting is :on }
  }
}

test "on ON the fans still stop for a defrost, and wait for a cold coil and the compressor" {
  var controller = Controller.new()
  controller.set_fans(:on)
  controller.run(60, running)
  controller.request_defrost()
  controller.run(600, running)
  expect controller.outputs == Outputs { heater: true }

  coils: List<Reading> = [50.0, 28.0]
  for coil in coils {
    controller.run(600, Sensors { ..running, box: 35.0, coil })
    expect controller.outputs == Outputs {}
  }

  for setting in [FanSetting.auto, :on] {
    controller.set_fans(setting)
    controller.run(600, Sensors { ..running, coil: 30.1 })
    expect controller.outputs.compressor and not controller.outputs.fans
  }

  controller.run(1, running)
  controller.run(1, Sensors { ..running, box: 35.0 })
  expect controller.outputs == Outputs { fans: true }
}
