// The one cooler that all connections share. A change runs on a draft, so if it fails or panics,
// the cooler stays as it was and the other connections carry on.
import shared_state { SharedState }
import ./cooler { Cooler }

pub shared port Shared = SharedState<Cooler>

pub fn new() -> SharedState<Cooler> { shared_state.new(Cooler.new()) }
