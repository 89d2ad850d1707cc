// The whole cooler, moved on one second at a time.
import ./plant { Plant }
import ./signals { Outputs }

pub type Cooler { pub readonly seconds: Int = 0, pub plant: Plant = Plant.new() }

pub fn Cooler.new() -> Cooler { Cooler {} }

pub fn Cooler.run(edit self, seconds: Size) {
  for _ in 0..seconds { @step() }
}

fn Cooler.step(edit self) {
  @plant.step(Outputs {})
  @seconds += 1
}
