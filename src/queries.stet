// The requests that only look, and the words of their replies.
import ./cooler { Cooler }
import ./protocol { Query }
import ./signals { Sensors }
import ./units { reading }

// Returns the reply.
pub fn run(cooler: Cooler, query: Query) -> Text {
  match query {
    :status => fields(status(cooler))
    :gauges => fields(gauges(cooler.plant.sensors()))
  }
}

fn status(cooler: Cooler) -> List<Text> {
  sensors = cooler.plant.sensors()
  [
    "time={clock(cooler.seconds)}",
    "box={sensors.box}",
    "food={sensors.food}",
    "coil={sensors.coil}",
    "frost={reading(cooler.plant.coil.frost)}",
    "door={if sensors.is_door_open { "open" } else { "closed" }}",
  ]
}

fn gauges(sensors: Sensors) -> List<Text> {
  [
    "suction={sensors.suction}",
    "evaporating={sensors.evaporating()}",
    "suction_line={sensors.suction_line}",
    "superheat={sensors.superheat()}",
    "head={sensors.head}",
    "condensing={sensors.condensing()}",
    "liquid_line={sensors.liquid_line}",
    "subcooling={sensors.subcooling()}",
    "return_air={sensors.box}",
    "supply_air={sensors.supply_air}",
    "condenser_air={sensors.condenser_air}",
    "compressor_amps={sensors.compressor_amps}",
    "evaporator_amps={sensors.evaporator_amps}",
  ]
}

fn fields(pairs: [Text]) -> Text { "OK {pairs.join(" ")}" }

// Hours, minutes and seconds. The hours go on past 24.
fn clock(seconds: Int) -> Text {
  "{seconds / 3_600}:{(seconds / 60 % 60).zero_pad(2)}:{(seconds % 60).zero_pad(2)}"
}

expect clock(0) == "0:00:00"
expect clock(90_125) == "25:02:05"
