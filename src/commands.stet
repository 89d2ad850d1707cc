// The requests that change the cooler.
import ./alarms { has_only_silenced }
import ./controller { with_request, with_setting }
import ./cooler { Cooler, after_seconds }
import ./growth { has_only_grown }
import ./protocol { Command }
import ./queries

// Returns the reply.
pub fn run(edit cooler: Cooler, command: Command) -> Text {
  spec was = old cooler

  // **What each command may change.** It leaves every other part of the cooler as it was.
  claim match command {
    :wait(minutes) => identical(cooler, after_seconds(was, minutes * 60))
    :door(_) => differ_only_in(was, cooler, [:plant, :events])
    :stock(_, _) | :plant(_) | :repair(_) => differ_only_in(was, cooler, [:plant])
    :defrost | :set_fans(_) => differ_only_in(was, cooler, [:controller])
    :acknowledge(_) | :acknowledge_all => differ_only_in(was, cooler, [:alarms, :events])
  }

  // **What it does to those parts.** Planting a fault moves no needle. DEFROST and FANS only leave
  // word for the next second, so they switch nothing and reset no timer.
  claim match command {
    :wait(minutes) => cooler.seconds == was.seconds + minutes * 60
      and cooler.controller.fan_setting == was.controller.fan_setting
    :door(_) | :stock(_, _) => true
    :plant(_) | :repair(_) => cooler.plant.sensors() == was.plant.sensors()
    :defrost => (result == "OK") == (was.controller.defroster.phase is :waiting)
      and identical(
        cooler.controller,
        if result == "OK" { with_request(was.controller) } else { was.controller },
      )
    :set_fans(setting) =>
      result == "OK" and identical(cooler.controller, with_setting(was.controller, setting))
    :acknowledge(_) | :acknowledge_all =>
      has_only_silenced(was.alarms.raised, cooler.alarms.raised, cooler.seconds)
  }

  // **Whatever the command,** the food's record and the logbook only grow, and only DEFROST asks
  // for a defrost.
  claim cooler.warmth.total_seconds >= was.warmth.total_seconds
  claim has_only_grown(was.events.all, cooler.events.all)
  claim has_only_grown(was.trend.all, cooler.trend.all)
  claim if command is not :defrost { Cooler.request_defrost never called }

  match command {
    :wait(minutes) => {
      cooler.run(minutes * 60)
      queries.run(cooler, :status)
    }
    :door(is_open) => {
      cooler.move_door(is_open)
      "OK"
    }
    :stock(pounds, temperature) => {
      cooler.add_stock(pounds, temperature) catch _ { return "ERR no_space" }
      "OK"
    }
    :defrost => {
      cooler.request_defrost() catch _ { return "ERR defrosting" }
      "OK"
    }
    :set_fans(setting) => {
      cooler.set_fans(setting)
      "OK"
    }
    :plant(fault) => {
      cooler.plant_fault(fault)
      "OK"
    }
    :repair(fault) => {
      cooler.repair_fault(fault)
      "OK"
    }
    :acknowledge(alarm) => {
      cooler.acknowledge(alarm) catch _ { return "ERR not_raised" }
      "OK"
    }
    :acknowledge_all => {
      cooler.acknowledge_all()
      "OK"
    }
  }
}

// The parts of the cooler that some command but WAIT may change.
spec type Part = plant | controller | alarms | events

spec fn differ_only_in(before: Cooler, after: Cooler, parts: [Part]) -> Bool {
  (parts.has(:plant) or identical(after.plant, before.plant))
    and (parts.has(:controller) or identical(after.controller, before.controller))
    and (parts.has(:alarms) or identical(after.alarms, before.alarms))
    and (parts.has(:events) or identical(after.events, before.events))
    and after.seconds == before.seconds
    and identical(after.warmth, before.warmth)
    and identical(after.defrosts, before.defrosts)
    and identical(after.evidence, before.evidence)
    and identical(after.trend, before.trend)
}
