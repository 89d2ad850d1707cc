// One second in the cooler's life.
//
// The cooler's own claims don't hold until the trend has caught up with the clock. So the helpers
// that come before that are given just the parts that they need.
part of cooler

const max_logged_defrosts = 20

fn Cooler.step(edit self) {
  spec probes = (old @plant).sensors()
  spec seen = Sample { at: old @seconds, sensors: probes, outputs: old @controller.outputs }

  // The controller and the evidence each get this second's true readings, once.
  claim @seconds == old @seconds + 1
  claim Controller.step.calls.size == 1 and Evidence.observe.calls.size == 1
  claim before Controller.step(_, given) { given == probes }
  claim before Evidence.observe(_, given, _) { given == seen }

  // A second is on the food's record exactly when its probe reads above 41 °F.
  claim @warmth.total_seconds
    == old @warmth.total_seconds + (if probes.food > 41.0 { 1 } else { 0 })

  claim has_logged_any_defrost(old self, self, probes)
  claim has_added_to_trend(old self, self, probes)
  claim @trend.all.last()?.clues == clues_at(@seconds, @plant, @evidence, @defrosts)

  // The gasket's verdict stands while more than 500 pounds of deliveries are settling.
  claim if (old @plant).room.settling_pounds() > 500 { @evidence.warm_up == old @evidence.warm_up }

  // The food's alarm never ends a second four hours into a silence, and time starts no silence.
  claim alarms.is_food_heard(@alarms.raised, @seconds)
  claim alarms.has_no_new_silence(old @alarms.raised, @alarms.raised)

  sample = Sample { at: @seconds, sensors: @plant.sensors(), outputs: @controller.outputs }
  ended = @controller.step(sample.sensors)
  @plant.step(@controller.outputs, proof_only(sample.sensors))
  @seconds += 1

  @warmth.step(sample.at, sample.sensors.food)
  @evidence.observe(sample, has_tripped: @controller.has_tripped())
  log_defrost(edit @defrosts, edit @events, sample, @controller, ended)

  clues = clues_at(@seconds, @plant, @evidence, @defrosts)
  @trend.record(second_of(sample, @controller.outputs, @warmth, clues))
  @alarms.step(@alarm_conditions(sample.sensors), @seconds, edit @events)
}

// Logs a defrost that has started or ended in the second that began with `sample`.
fn log_defrost(
  edit defrosts: List<LoggedDefrost>,
  edit log: EventLog,
  sample: Sample,
  controller: Controller,
  ended: Defrost?,
) {
  if controller.outputs.heater and not sample.outputs.heater {
    log.add(sample.at, :defrost_started(controller.defroster.trigger))
  }

  defrost = ended else return
  next_interval = controller.defroster.interval
  if defrosts.size == max_logged_defrosts { _ = defrosts.remove(0) }
  defrosts.push(LoggedDefrost { ended_at: sample.at, defrost, next_interval })
  log.add(sample.at, :defrost_ended(defrost.ending))
}

// The trend's entry for the second that began with `sample`, and in which `outputs` were on.
fn second_of(sample: Sample, outputs: Outputs, record: WarmRecord, clues: Clues) -> Second {
  sensors = sample.sensors
  Second {
    box: sensors.box,
    food: sensors.food,
    is_running: outputs.compressor,
    is_start: outputs.compressor and not sample.outputs.compressor,
    is_heating: outputs.heater,
    is_door_open: sensors.is_door_open,
    is_warm: record.current is not none,
    gauges: if clues.evidence.run?.at == sample.at { sensors } else { none },
    clues,
  }
}

fn Cooler.alarm_conditions(self, sensors: Sensors) -> Conditions {
  Conditions {
    warm_seconds: @warmth.current?.seconds else 0,
    is_door_open: sensors.is_door_open,
    is_head_high: @controller.is_head_high,
    is_suction_low: @controller.is_suction_low,
    has_timed_out: @defrosts.last()?.defrost.ending == :time_limit,
  }
}

// ## What the claims mean
//
// These go by what the equipment was really given, in a second that began with `probes`.

// Whenever the heater goes off, that defrost is logged as it happened, and otherwise none is.
spec fn has_logged_any_defrost(before: Cooler, after: Cooler, probes: Sensors) -> Bool {
  if before.plant.history.latest.heater and not after.plant.history.latest.heater {
    after.defrosts.last() is some(logged)
      and logged.ended_at == before.seconds
      and logged.next_interval == after.controller.defroster.interval
      and logged.defrost.seconds == before.plant.history.heater_seconds
      and logged.defrost.trigger == before.controller.defroster.trigger
      and (logged.defrost.ending is :temperature) == (probes.coil >= 50.0)
  } else {
    after.defrosts == before.defrosts
  }
}

// The trend ends with this second, as the probes read it and the equipment lived it. It has gauges
// just if the diagnosis kept them.
spec fn has_added_to_trend(before: Cooler, after: Cooler, probes: Sensors) -> Bool {
  (earlier, given) = (before.plant.history.latest, after.plant.history.latest)
  after.trend.all.last() is some(second)
    and second.box == probes.box
    and second.food == probes.food
    and second.is_door_open == probes.is_door_open
    and second.is_warm == (probes.food > 41.0)
    and second.is_running == given.compressor
    and second.is_start == (given.compressor and not earlier.compressor)
    and second.is_heating == given.heater
    and second.gauges == if after.evidence.run?.at == before.seconds { some(probes) } else { none }
}
