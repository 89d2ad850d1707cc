// The whole cooler, moved on one second at a time.
import ./controller { Controller }
import ./plant { Plant }
import ./schedule { Defrost, Interval }
import ./warmth { WarmRecord }

const max_logged_defrosts = 20

pub data LoggedDefrost { ended_at: Int, defrost: Defrost, next_interval: Interval }

pub type Cooler {
  pub readonly seconds: Int = 0,
  pub plant: Plant = Plant.new(),
  pub controller: Controller = Controller.new(),
  pub readonly defrosts: List<LoggedDefrost> = [],  // the latest ones, oldest first
  pub readonly warmth: WarmRecord = WarmRecord.new(),
}

pub fn Cooler.new() -> Cooler { Cooler {} }

pub fn Cooler.run(edit self, seconds: Size) {
  for _ in 0..seconds { @step() }
}

fn Cooler.step(edit self) {
  // **The record.** A second is recorded exactly when the food's probe reads above 41 °F.
  spec is_warm = (old @plant).sensors().food > 41.0
  claim @warmth.total_seconds == old @warmth.total_seconds + (if is_warm { 1 } else { 0 })

  sensors = @plant.sensors()
  @warmth.step(@seconds, sensors.food)
  if @controller.step(sensors) is some(defrost) { @log_defrost(defrost) }
  @plant.step(@controller.outputs)
  @seconds += 1
}

fn Cooler.log_defrost(edit self, defrost: Defrost) {
  if @defrosts.size == max_logged_defrosts { _ = @defrosts.remove(0) }
  @defrosts.push(LoggedDefrost {
    ended_at: @seconds,
    defrost,
    next_interval: @controller.defroster.interval,
  })
}
