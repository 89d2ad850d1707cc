// The requests that only look, and the words of their replies.
import ./cooler { Cooler }
import ./protocol { Query }
import ./units { reading }

// Returns the reply.
pub fn run(cooler: Cooler, query: Query) -> Text {
  match query {
    :status => fields(status(cooler))
  }
}

fn status(cooler: Cooler) -> List<Text> {
  [
    "time={clock(cooler.seconds)}",
    "box={reading(cooler.room.air)}",
    "food={reading(cooler.room.warmest_food())}",
    "door={if cooler.room.is_door_open { "open" } else { "closed" }}",
  ]
}

fn fields(pairs: [Text]) -> Text { "OK {pairs.join(" ")}" }

// Hours, minutes and seconds. The hours go on past 24.
fn clock(seconds: Int) -> Text {
  "{seconds / 3_600}:{(seconds / 60 % 60).zero_pad(2)}:{(seconds % 60).zero_pad(2)}"
}

expect clock(0) == "0:00:00"
expect clock(90_125) == "25:02:05"
