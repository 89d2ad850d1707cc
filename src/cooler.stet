// The whole cooler, and all that can be done to it. step.stet moves it on by a second.
part honesty, step

import shared_state { Visitor }
import ./alarms { Alarm, Alarms, Conditions, NotRaised }
import ./commands
import ./controller { Controller, FanSetting }
import ./defrost { AlreadyDefrosting }
import ./diagnosis { Clues, Finding }
import ./events { Event, EventLog }
import ./evidence { Evidence, Sample }
import ./faults { Fault }
import ./growth { has_only_grown }
import ./plant { Plant }
import ./protocol { Command, Query }
import ./queries
import ./room { NoSpace, Pounds, StockTemperature }
import ./schedule { Defrost, Interval }
import ./signals { Outputs, Sensors }
import ./trend { Second, Trend }
import ./warmth { WarmRecord }

pub data LoggedDefrost { ended_at: Int, defrost: Defrost, next_interval: Interval }

pub type Cooler {
  pub readonly seconds: Int = 0,
  pub readonly plant: Plant = Plant.new(),
  pub readonly controller: Controller = Controller.new(),
  pub readonly defrosts: List<LoggedDefrost> = [],  // the latest ones, oldest first
  pub readonly warmth: WarmRecord = WarmRecord.new(),
  pub readonly alarms: Alarms = Alarms.new(),
  pub readonly evidence: Evidence = Evidence.new(),
  pub readonly trend: Trend = Trend.new(),
  pub readonly events: EventLog = EventLog.new(),
}
  // Nothing takes time off the food's record.
  claim every method { @warmth.total_seconds >= old @warmth.total_seconds }

  // Nothing changes a second or an event once it's in the logbook, and only time adds to the trend.
  claim every method { has_only_grown(old @trend.all, @trend.all) }
  claim every method except [run, step] { @trend.all == old @trend.all }
  claim every method { has_only_grown(old @events.all, @events.all) }

  // The equipment has been given just what the controller decided, and the controller's timers
  // say what the equipment has really been through.
  claim @plant.history.latest == @controller.outputs
  claim @plant.history.stopped_seconds == @controller.rest_seconds
  claim @plant.history.heater_seconds == @controller.defroster.heater_seconds
  claim @plant.history.is_coil_wet == @controller.are_fans_held
  claim @plant.history.is_head_high == @controller.is_head_high
  claim @plant.history.is_suction_low == @controller.is_suction_low

  // The clock and the food's record count every second that the equipment has lived through.
  claim @plant.history.seconds == @seconds
  claim @plant.history.warm_seconds == @warmth.total_seconds

  // So does the trend, and its warm time is the food's record.
  claim @trend.seconds == @seconds
  claim @trend.all.count(second => second.is_warm) == @warmth.total_seconds

  // The fans' setting lasts until it's changed.
  claim every method except [set_fans] { @controller.fan_setting == old @controller.fan_setting }

  // No defrost is put down to a mechanic who didn't ask for it.
  claim every method except [request_defrost] {
    if @controller.defroster.trigger is :mechanic { old @controller.defroster.trigger is :mechanic }
  }

pub fn Cooler.new() -> Cooler { Cooler {} }

// Without this, every change to the shared cooler would copy the whole logbook.
pub fn Cooler.visit_tables(edit self, edit visitor: Visitor) {
  @trend.visit_tables(edit visitor)
  @events.visit_tables(edit visitor)
}

pub fn Cooler.diagnose(self) -> List<Finding> {
  claim diagnosis.is_ranked(result)

  diagnosis.diagnose(clues_at(@seconds, @plant, @evidence, @defrosts))
}

fn clues_at(now: Int, plant: Plant, evidence: Evidence, defrosts: [LoggedDefrost]) -> Clues {
  Clues { now, load: plant.load(), evidence, defrost: defrosts.last()?.defrost }
}

// ## What the mechanic can do

pub fn Cooler.move_door(edit self, is_open: Bool) {
  if @plant.room.is_door_open == is_open { return }
  @plant.room.is_door_open = is_open
  @events.add(@seconds, if is_open { :door_opened } else { :door_closed })
}

pub fn Cooler.add_stock(edit self, pounds: Pounds, temperature: StockTemperature) fails NoSpace {
  @plant.room.add_stock(pounds, temperature)
}

pub fn Cooler.plant_fault(edit self, fault: Fault) { @plant.faults.plant(fault) }
pub fn Cooler.repair_fault(edit self, fault: Fault) { @plant.faults.repair(fault) }
pub fn Cooler.request_defrost(edit self) fails AlreadyDefrosting { @controller.request_defrost() }
pub fn Cooler.set_fans(edit self, setting: FanSetting) { @controller.set_fans(setting) }

pub fn Cooler.acknowledge(edit self, alarm: Alarm) fails NotRaised {
  if @alarms.ringing().has(alarm) { @events.add(@seconds, :acknowledged(alarm)) }
  @alarms.acknowledge(alarm, @seconds)
}

pub fn Cooler.acknowledge_all(edit self) {
  @events.add_all(@seconds, @alarms.ringing().map(alarm => Event.acknowledged(alarm)))
  @alarms.acknowledge_all(@seconds)
}

// ## The passing of time

pub fn Cooler.run(edit self, seconds: Size) {
  claim @seconds == old @seconds + seconds
  claim identical(self, after_seconds(old self, seconds))

  for done in 0..seconds {
    invariant identical(self, after_seconds(old self, done))

    @step()
  }
}

// The rules are proved of one step. So when time passes, there must be steps and nothing else.
pub spec fn after_seconds(cooler: Cooler, seconds: Int) -> Cooler {
  if seconds <= 0 { cooler } else { after_step(after_seconds(cooler, seconds - 1)) }
}

fn after_step(cooler: Cooler) -> Cooler {
  var next = cooler
  next.step()
  next
}
