// The whole cooler, moved on one second at a time.
import ./room { Room }

pub type Cooler { pub readonly seconds: Int = 0, pub room: Room = Room.new() }

pub fn Cooler.new() -> Cooler { Cooler {} }

pub fn Cooler.run(edit self, seconds: Size) {
  for _ in 0..seconds { @step() }
}

fn Cooler.step(edit self) {
  @room.step()
  @seconds += 1
}
