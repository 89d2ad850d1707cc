// The one cooler that all connections share. A change runs on a draft, so if it fails or panics,
// the cooler stays as it was and the other connections carry on.
import shared_state { SharedState }
import tasks
import ./cooler { Cooler, after_seconds }

pub type Speed = Int where 0 <= it <= 3_600

pub shared port Shared = SharedState<Cooler>

pub fn new() -> SharedState<Cooler> { shared_state.new(Cooler.new(), Cooler.visit_tables) }

// Moves the cooler on by `speed` seconds, once a second. On a busy machine its clock runs slow, so
// there's never a backlog to catch up on.
pub fn keep_time(speed: Speed) {
  if speed == 0 { return }
  while tasks.sleep(1s) is :woke {
    tasks.isolated(() => tick(speed)) catch why {
      Log.line("the cooler couldn't be moved on: {why}")
    }
  }
}

fn tick(seconds: Speed) {
  shared_state.change(Shared, (cooler, _) => {
    claim cooler.warmth.total_seconds >= old cooler.warmth.total_seconds
    claim identical(cooler, after_seconds(old cooler, seconds))

    cooler.run(seconds)
  })
}
