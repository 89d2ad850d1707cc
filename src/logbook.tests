// Compares the logbook with the notes of a mechanic who polled every second, and forgot nothing.
// The notes are written from the rules' words, and use none of the logbook's own code.
import ./alarms { Alarm, Raised }
import ./commands
import ./cooler { Cooler }
import ./diagnosis { Cause }
import ./events { Event, LoggedEvent }
import ./protocol { Command }
import ./signals { Outputs, Sensors }
import ./trend { Period }

data Poll {
  sensors: Sensors,
  outputs: Outputs,
  is_start: Bool,
  warm_seconds: Int,
  gauges: Sensors?,
  cause: Cause?,
}

type Notes { cooler: Cooler = Cooler.new(), polls: List<Poll> = [], events: List<LoggedEvent> = [] }

fn Notes.note(edit self, at: Int, event: Event) {
  @events.push(LoggedEvent { number: @events.size + 1, at, event })
}

fn Notes.command(edit self, command: Command) {
  was_open = @cooler.plant.sensors().is_door_open
  listed = copy @cooler.alarms.raised
  _ = commands.run(edit @cooler, command)

  is_open = @cooler.plant.sensors().is_door_open
  if is_open and not was_open { @note(@polls.size, :door_opened) }
  if was_open and not is_open { @note(@polls.size, :door_closed) }
  for raised in listed {
    is_silenced = not @cooler.alarms.raised.has(raised)
    if is_silenced { @note(@polls.size, :acknowledged(raised.alarm)) }
  }
}

fn is_lit(listed: [Raised], alarm: Alarm) -> Bool {
  listed.first_where(raised => raised.alarm == alarm)?.is_active == true
}

fn Notes.pass_second(edit self) {
  now = @polls.size
  sensors = @cooler.plant.sensors()
  earlier = @polls.last()?.outputs else Outputs {}
  warm_before = @cooler.warmth.total_seconds
  listed = copy @cooler.alarms.raised
  ringing = @cooler.alarms.ringing()
  @cooler.run(1)

  outputs = @cooler.controller.outputs
  @polls.push(Poll {
    sensors,
    outputs,
    is_start: outputs.compressor and not earlier.compressor,
    warm_seconds: @cooler.warmth.total_seconds - warm_before,
    gauges: if @cooler.evidence.run is some(run) and run.at == now { run.sensors } else { none },
    cause: @cooler.diagnose().first()?.cause,
  })

  if outputs.heater and not earlier.heater {
    @note(now, :defrost_started(@cooler.controller.defroster.trigger))
  }

  if @cooler.defrosts.last() is some(logged) and logged.ended_at == now {
    @note(now, :defrost_ended(logged.defrost.ending))
  }

  for alarm in [Alarm.food_warm, :door_open, :high_pressure, :low_pressure, :defrost_timeout] {
    match (is_lit(listed, alarm), is_lit(@cooler.alarms.raised, alarm)) {
      (false, true) => @note(now + 1, :alarm_began(alarm))
      (true, false) => @note(now + 1, :alarm_ended(alarm))
      (true, true) if not ringing.has(alarm) and @cooler.alarms.ringing().has(alarm) => {
        @note(now + 1, :alarm_repeated(alarm))
      }
      else => {}
    }
  }
}

fn Notes.periods(self, minutes: Int) -> List<Period> {
  List.filled_by(@polls.size.ceil_div(60 * minutes), row => {
    from = 60 * minutes * row
    polls = @polls[from..].first_items(60 * minutes)
    Period {
      from,
      to: from + polls.size,
      box_min: polls.map(poll => poll.sensors.box).min() else panic("it has a second"),
      box_max: polls.map(poll => poll.sensors.box).max() else panic("it has a second"),
      food_max: polls.map(poll => poll.sensors.food).max() else panic("it has a second"),
      run_seconds: polls.count(poll => poll.outputs.compressor),
      heater_seconds: polls.count(poll => poll.outputs.heater),
      door_seconds: polls.count(poll => poll.sensors.is_door_open),
      warm_seconds: polls.sum(poll => poll.warm_seconds),
      starts: polls.count(poll => poll.is_start),
      gauges: polls.filter_map(poll => poll.gauges).last(),
      cause: polls[polls.size - 1].cause,
    }
  })
}

// Each step is some seconds and then a command, so most comparisons are in the middle of a minute.
fn compare(steps: [(Int, Command)]) -> Notes {
  var notes = Notes {}
  for (seconds, command) in steps {
    for _ in 0..seconds { notes.pass_second() }
    if command is not :wait(_) { notes.command(command) }

    expect notes.cooler.events.latest() == notes.events.last_items(200)
    for minutes in [1, 7, 60] {
      expect notes.cooler.trend.periods(minutes, 500) == notes.periods(minutes)
    }
  }

  notes
}

type Pause = Int where 0 <= it <= 1_500

test "the logbook agrees with polling, whatever the mechanic does" (steps: [(Pause, Command); 10]) {
  _ = compare(steps.map(((seconds, command)) => (Int(seconds), command)))
}

test "the logbook agrees with polling as every alarm begins, is acknowledged and ends" {
  notes = compare([
    (0, :plant(:dead_heater)),
    (17, :defrost),
    (1_811, :plant(:dead_condenser_fan)),
    (5, :door(true)),
    (1, :stock(1, 46)),
    (2_000, :acknowledge(:door_open)),
    (31, :door(false)),
    (0, :repair(:dead_condenser_fan)),
    (0, :repair(:dead_heater)),
    (9_000, :plant(:low_refrigerant)),
    (0, :plant(:restricted_drier)),
    (2_000, :defrost),
    (1_800, :acknowledge_all),
  ])
  happened = notes.events.map(logged => logged.event)
  for alarm in Alarm.all {
    expect happened.has(:alarm_began(alarm)) and happened.has(:alarm_ended(alarm))
    expect happened.has(:acknowledged(alarm))
  }
}

test "the logbook agrees with polling as the food's alarm repeats, just before the door's begins" {
  notes = compare([
    (0, :stock(100, 165)),
    (1_817, :acknowledge(:food_warm)),
    (13_800, :door(true)),
    (600, :door(false)),
  ])
  expect notes.events.last_items(3).map(logged => (logged.at, logged.event)) == [
    (16_217, Event.alarm_repeated(:food_warm)),
    (16_217, :alarm_began(:door_open)),
    (16_217, :door_closed),
  ]
}
