import ./helpers { running }

test "each gauge is shown under its own name" {
  sensors = Sensors { ..running, suction_line: 33.0, drier_outlet: 91.0 }
  expect gauges(sensors) == [
    "suction=61.0",
    "evaporating={sensors.evaporating()}",
    "suction_line=33.0",
    "superheat={33.0 - sensors.evaporating()}",
    "head=250.0",
    "condensing={sensors.condensing()}",
    "liquid_line=94.0",
    "subcooling={sensors.condensing() - 94.0}",
    "drier_outlet=91.0",
    "return_air=38.0",
    "supply_air=32.0",
    "condenser_air=85.0",
    "compressor_amps=5.5",
    "condenser_fan_amps=0.7",
    "evaporator_amps=0.9",
  ]
}

test "a new cooler's status" {
  expect status(Cooler.new()) == [
    "time=0:00:00",
    "mode=idle",
    "box=38.0",
    "food=36.5",
    "coil=30.0",
    "frost=0.0",
    "door=closed",
    "compressor=off",
    "fans=off",
    "heater=off",
    "valve=0.0",
    "defrost_in=4:00:00",
    "warm_minutes=0",
    "ringing=0",
  ]
}
