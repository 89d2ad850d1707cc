// The requests that change the cooler.
import ./alarms { has_only_silenced }
import ./controller { with_setting }
import ./cooler { Cooler, after_seconds }
import ./protocol { Command }
import ./queries
import ./growth { has_only_grown }

// Returns the reply.
pub fn run(edit cooler: Cooler, command: Command) -> Text {
  // **Acknowledging.** Only the passing of time changes the food's record, and it only adds to it.
  claim if command is not :wait(_) { identical(cooler.warmth, old cooler.warmth) }
  claim cooler.warmth.total_seconds >= old cooler.warmth.total_seconds

  // An ACK does nothing to the box or its food, and no other command silences an alarm.
  claim if command is :acknowledge(_) | :acknowledge_all {
    identical(cooler.plant, old cooler.plant)
  } else if command is not :wait(_) {
    cooler.alarms == old cooler.alarms
  }

  // A silence is timed from the ACK that began it, and no later one moves that.
  claim if command is not :wait(_) {
    has_only_silenced(old cooler.alarms.raised, cooler.alarms.raised, cooler.seconds)
  }

  // A wait lasts as long as was asked, and nothing else moves the clock.
  claim cooler.seconds
    == old cooler.seconds + (if command is :wait(asked) { asked * 60 } else { 0 })

  // It does nothing but let those seconds pass.
  claim if command is :wait(asked) { identical(cooler, after_seconds(old cooler, asked * 60)) }

  // No other command switches something, or resets a timer that protects the equipment.
  claim if command is not :wait(_) {
    cooler.controller.outputs == old cooler.controller.outputs
      and cooler.controller.rest_seconds == old cooler.controller.rest_seconds
      and cooler.controller.are_fans_held == old cooler.controller.are_fans_held
      and cooler.controller.defroster.heater_seconds
        == old cooler.controller.defroster.heater_seconds
  }

  // The next defrost is the mechanic's once DEFROST has been accepted. It teaches nothing by
  // itself, and the other commands but FANS leave the controller alone.
  spec was = old cooler.controller.defroster
  claim if command is :defrost {
    (result == "OK") == (was.phase is :waiting)
      and cooler.controller.defroster.trigger
        == (if result == "OK" { :mechanic } else { was.trigger })
      and cooler.controller.defroster.interval == was.interval
      and cooler.controller.defroster.run_seconds == was.run_seconds
  }

  claim if command is not :defrost { Cooler.request_defrost never called }
  claim if command is not :wait(_) | :defrost | :set_fans(_) {
    identical(cooler.controller, old cooler.controller)
  }

  // **The fans' setting** lasts until FANS changes it, and FANS changes nothing else.
  claim cooler.controller.fan_setting
    == if command is :set_fans(asked) { asked } else { old cooler.controller.fan_setting }
  claim if command is :set_fans(asked) {
    result == "OK"
      and identical(cooler.controller, with_setting(old cooler.controller, asked))
      and identical(cooler.plant, old cooler.plant)
  }

  // **Honesty.** No command tells the diagnosis anything, and planting a fault moves no needle.
  claim if command is not :wait(_) {
    cooler.evidence == old cooler.evidence and cooler.defrosts == old cooler.defrosts
  }

  claim if command is :plant(_) | :repair(_) {
    cooler.plant.sensors() == (old cooler).plant.sensors()
  }

  // **The logbook.** No command changes an event, and these five don't add one.
  claim has_only_grown(old cooler.events.all, cooler.events.all)
  claim if command is :plant(_) | :repair(_) | :stock(_, _) | :defrost | :set_fans(_) {
    identical(cooler.events, old cooler.events)
  }

  // Only the passing of time changes the trend.
  claim has_only_grown(old cooler.trend.all, cooler.trend.all)
  claim if command is not :wait(_) { identical(cooler.trend, old cooler.trend) }

  match command {
    :wait(minutes) => {
      cooler.run(minutes * 60)
      queries.run(cooler, :status)
    }
    :door(is_open) => {
      cooler.move_door(is_open)
      "OK"
    }
    :stock(pounds, temperature) => {
      cooler.add_stock(pounds, temperature) catch _ { return "ERR no_space" }
      "OK"
    }
    :defrost => {
      cooler.request_defrost() catch _ { return "ERR defrosting" }
      "OK"
    }
    :set_fans(setting) => {
      cooler.set_fans(setting)
      "OK"
    }
    :plant(fault) => {
      cooler.plant_fault(fault)
      "OK"
    }
    :repair(fault) => {
      cooler.repair_fault(fault)
      "OK"
    }
    :acknowledge(alarm) => {
      cooler.acknowledge(alarm) catch _ { return "ERR not_raised" }
      "OK"
    }
    :acknowledge_all => {
      cooler.acknowledge_all()
      "OK"
    }
  }
}
