import ./helpers { running }

test "each gauge is shown under its own name" {
  sensors = Sensors { ..running, suction_line: 33.0, drier_outlet: 91.0 }
  expect gauges(sensors) == [
    "suction=61.0",
    "evaporating={sensors.evaporating()}",
    "suction_line=33.0",
    "superheat={33.0 - sensors.evaporating()}",
    "head=250.0",
    "condensing={sensors.condensing()}",
    "liquid_line=94.0",
    "subcooling={sensors.condensing() - 94.0}",
    "drier_outlet=91.0",
    "return_air=38.0",
    "supply_air=32.0",
    "condenser_air=85.0",
    "compressor_amps=5.5",
    "condenser_fan_amps=0.7",
    "evaporator_amps=0.9",
  ]
}

test "a new cooler's status" {
  expect status(Cooler.new()) == [
    "time=0:00:00",
    "mode=idle",
    "box=38.0",
    "food=36.5",
    "coil=30.0",
    "frost=0.0",
    "door=closed",
    "compressor=off",
    "fans=off",
    "heater=off",
    "valve=0.0",
    "defrost_in=4:00:00",
    "warm_minutes=0",
    "ringing=0",
  ]
}

test "a row of the trend has each value under its own name, in order" {
  period = Period {
    from: 3_600,
    to: 7_200,
    box_min: 35.0,
    box_max: 44.5,
    food_max: 42.0,
    run_seconds: 1_801,
    heater_seconds: 62,
    door_seconds: 3,
    warm_seconds: 244,
    starts: 5,
    gauges: running,
    cause: :iced_coil,
  }

  expect period_line(period)
    == [
      "from=1:00:00 to=2:00:00 box_min=35.0 box_max=44.5 food_max=42.0",
      "run=0:30:01 heater=0:01:02 door=0:00:03 warm=0:04:04 starts=5",
      "suction=61.0 head=250.0 superheat={running.superheat()} subcooling={running.subcooling()}",
      "cause=iced_coil",
    ].join(" ")
}
