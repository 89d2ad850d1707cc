// Watches a cooler from outside, through any commands, as a recorder clamped to its wires would.
// The watcher is written from the rules' words, and reads none of the controller's own counters.
import ./alarms { Alarm }
import ./controller { FanSetting }
import ./faults { Fault, Faults }
import ./helpers { each_mix_of_faults, is_alarm_active }
import ./signals { Outputs, Sensors }
import ./units { Reading }

type Watcher {
  previous: Outputs = Outputs {},
  seconds: Int = 0,
  compressor_stopped_at: Int? = none,
  heater_started_at: Int = 0,
  is_coil_wet: Bool = false,
  warm_seconds: Int = 0,
  was_sent_fans_on: Bool = false,  // and no FANS AUTO since
}

fn Watcher.see(edit self, sensors: Sensors, outputs: Outputs) {
  expect not (outputs.heater and outputs.compressor)

  if @previous.compressor and not outputs.compressor { @compressor_stopped_at = @seconds }
  if outputs.compressor and @compressor_stopped_at is some(at) { expect @seconds - at >= 5 * 60 }

  if outputs.heater and not @previous.heater { @heater_started_at = @seconds }
  if outputs.heater { expect @seconds - @heater_started_at < 30 * 60 }
  if outputs.heater and @previous.heater { expect sensors.coil < 50.0 }

  if outputs.heater { @is_coil_wet = true }
  if outputs.fans and @is_coil_wet {
    expect sensors.coil <= 30.0 and not outputs.heater
    @is_coil_wet = false
  }

  if not @is_coil_wet {
    expect outputs.fans == (outputs.compressor or @was_sent_fans_on)
  }

  if sensors.food > 41.0 { @warm_seconds += 1 }
  @previous = outputs
  @seconds += 1
}

// No instrument shows what a real one couldn't.
fn expect_believable(sensors: Sensors) {
  expect 0.0 < sensors.suction <= sensors.head < 440.0
  expect -45.0 < sensors.coil < 165.0 and 32.0 < sensors.box < 165.0
  expect sensors.superheat() >= -0.2 and sensors.subcooling() >= -0.2
  expect 0.0 <= sensors.compressor_amps < 15.0
}

// Heat only flows downhill, so no pipe moves past everything that could have warmed or cooled it.
fn expect_heat_flow(before: Sensors, after: Sensors) {
  expect after.suction_line <= max(before.suction_line, max(before.box, before.coil))
  expect after.liquid_line >= after.condenser_air
}

// A clamp meter shows what really runs, which has to be what the watcher was told, unless it's
// dead.
fn expect_currents(sensors: Sensors, outputs: Outputs, faults: Faults) {
  fans: Reading = if outputs.fans and not faults.has(:dead_evaporator_fan) { 0.9 } else { 0.0 }
  heater: Reading = if outputs.heater and not faults.has(:dead_heater) { 6.5 } else { 0.0 }
  expect sensors.evaporator_amps == fans + heater

  is_fan_turning = outputs.compressor and not faults.has(:dead_condenser_fan)
  expect sensors.condenser_fan_amps == if is_fan_turning { 0.7 } else { 0.0 }
  expect (sensors.compressor_amps > 0.0) == outputs.compressor
}

fn watch(commands: [Command]) {
  var cooler = Cooler.new(), watcher = Watcher {}
  for command in commands {
    if command is :wait(minutes) {
      var sensors = cooler.plant.sensors()
      for _ in 0..minutes * 60 {
        cooler.run(1)
        watcher.see(sensors, cooler.controller.outputs)
        expect_believable(sensors)

        after = cooler.plant.sensors()
        expect_heat_flow(sensors, after)
        expect_currents(after, cooler.controller.outputs, cooler.plant.faults)
        expect after.food >= sensors.food - 0.1  // Warm food cools slowly, and never just vanishes.
        sensors = after
      }
    } else {
      _ = run(edit cooler, command)
      if command is :set_fans(setting) { watcher.was_sent_fans_on = setting is :on }
    }

    expect cooler.warmth.total_seconds == watcher.warm_seconds
    _ = queries.run(cooler, :diagnose)
  }
}

type ShortWait = Int where 1 <= it <= 45

// A wait follows each command. A generated WAIT is cut to the same length, to keep the test quick.
test "the rules hold, whatever the mechanic does" (steps: [(Command, ShortWait); 12]) {
  var commands = List<Command>()
  for (command, minutes) in steps {
    if command is not :wait(_) { commands.push(command) }
    commands.push(:wait(minutes))
  }

  watch(commands)
}

test "the rules hold under the greatest load, with any mix of faults" {
  var commands: List<Command> = [:set_fans(each(FanSetting.all)), :door(true), :stock(2_000, 165)]
  for fault in each_mix_of_faults() { commands.push(:plant(fault)) }
  watch(commands + [:wait(40), :defrost, :wait(50)])
}

test "the rules hold when any two faults come in the middle of a run" {
  (first, second) = (each(Fault.all), each(Fault.all))
  setting = each(FanSetting.all)
  watch([:set_fans(setting), :wait(8), :plant(first), :wait(2), :plant(second), :wait(15)])
}

test "the rules hold through two weeks of ice and one more fault" {
  faults: List<Command> = [:plant(:dead_heater), :plant(each(Fault.all))]
  watch(faults + List.filled(14, Command.wait(1_440)))
}

// ## How long an alarm stays quiet

fn is_quiet(cooler: Cooler, alarm: Alarm) -> Bool {
  is_alarm_active(cooler.alarms, alarm) and not cooler.alarms.ringing().has(alarm)
}

type LongWait = Int where 1 <= it <= 300

// The door is open and the food is hot, so both alarms begin, and would last for hours.
test "whatever the mechanic does, warm food is quiet for just four hours, and the door until it's shut" (
  steps: [(Command, Bool, LongWait); 4],
) {
  var cooler = Cooler.new(), quiet_seconds = 0
  for command in [Command.door(true), :stock(1_000, 165), :wait(30), :acknowledge_all] {
    _ = run(edit cooler, command)
  }

  for (command, is_acknowledging, minutes) in steps {
    if command is not :wait(_) { _ = run(edit cooler, command) }
    if is_acknowledging { _ = run(edit cooler, :acknowledge_all) }
    for _ in 0..minutes * 60 {
      quiet_seconds = if is_quiet(cooler, :food_warm) { quiet_seconds + 1 } else { 0 }
      was_door_quiet = is_quiet(cooler, :door_open)
      cooler.run(1)

      should_be_quiet = 0 < quiet_seconds < 4 * 3_600 and is_alarm_active(cooler.alarms, :food_warm)
      expect is_quiet(cooler, :food_warm) == should_be_quiet
      if not should_be_quiet { quiet_seconds = 0 }
      if was_door_quiet { expect not cooler.alarms.ringing().has(:door_open) }
    }
  }
}
