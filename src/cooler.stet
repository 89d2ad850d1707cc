// The whole cooler, moved on one second at a time.
import ./controller { Controller }
import ./plant { Plant }

pub type Cooler {
  pub readonly seconds: Int = 0,
  pub plant: Plant = Plant.new(),
  pub readonly controller: Controller = Controller.new(),
}

pub fn Cooler.new() -> Cooler { Cooler {} }

pub fn Cooler.run(edit self, seconds: Size) {
  for _ in 0..seconds { @step() }
}

fn Cooler.step(edit self) {
  @controller.step(@plant.sensors())
  @plant.step(@controller.outputs)
  @seconds += 1
}
