// The requests that only look, and the words of their replies.
import ./alarms { Raised }
import ./controller { Controller }
import ./cooler { Cooler, LoggedDefrost }
import ./diagnosis { Finding }
import ./events { Event, LoggedEvent }
import ./evidence { Evidence }
import ./faults { Fault, Faults }
import ./protocol { Query, Verb }
import ./signals { Sensors }
import ./trend { Period }
import ./units { Reading, reading }
import ./warmth { Spell, WarmRecord }

// Returns the reply.
pub fn run(cooler: Cooler, query: Query) -> Text {
  claim if query is :diagnose {
    result == listing(diagnosis_lines(cooler.evidence, cooler.diagnose()))
  }

  claim if query is :status { result == fields(status(cooler)) }
  claim if query is :warm { result == listing(warm_lines(cooler.warmth)) }
  claim if query is :trend(length, rows) {
    result == listing(cooler.trend.periods(length, rows).map(period_line))
  }

  claim if query is :latest_events { result == listing(cooler.events.latest().map(event_line)) }
  claim if query is :events_after(number) {
    result == listing(cooler.events.after(number).map(event_line))
  }

  match query {
    :status => fields(status(cooler))
    :gauges => fields(gauges(cooler.plant.sensors()))
    :diagnose => listing(diagnosis_lines(cooler.evidence, cooler.diagnose()))
    :fans => fields(["setting={cooler.controller.fan_setting.name}"])
    :defrosts => listing(cooler.defrosts.map(defrost_line))
    :faults => listing(Fault.all.map(fault => fault_line(cooler.plant.faults, fault)))
    :warm => listing(warm_lines(cooler.warmth))
    :alarms => listing(cooler.alarms.raised.map(alarm_line))
    :trend(length, rows) => listing(cooler.trend.periods(length, rows).map(period_line))
    :latest_events => listing(cooler.events.latest().map(event_line))
    :events_after(number) => listing(cooler.events.after(number).map(event_line))
    :help => listing(Verb.all.map(verb => "{verb.usage}"))
  }
}

fn status(cooler: Cooler) -> List<Text> {
  claim result.has(warm_total(cooler.warmth))

  sensors = cooler.plant.sensors()
  outputs = cooler.controller.outputs
  [
    "time={clock(cooler.seconds)}",
    "mode={mode(cooler.controller)}",
    "box={sensors.box}",
    "food={sensors.food}",
    "coil={sensors.coil}",
    "frost={reading(cooler.plant.coil.frost)}",
    "door={if sensors.is_door_open { "open" } else { "closed" }}",
    "compressor={on_or_off(outputs.compressor)}",
    "fans={on_or_off(outputs.fans)}",
    "heater={on_or_off(outputs.heater)}",
    "valve={Reading.units(outputs.valve)}",
    "defrost_in={clock(cooler.controller.defroster.due_in())}",
    warm_total(cooler.warmth),
    "ringing={cooler.alarms.ringing().size}",
  ]
}

fn mode(controller: Controller) -> Str {
  match controller.defroster.phase {
    :heating => "defrosting"
    :dripping => "dripping"
    :waiting if controller.outputs.compressor and controller.outputs.fans => "cooling"
    :waiting if controller.outputs.compressor => "fan_delay"
    :waiting if controller.is_head_high => "high_pressure"
    :waiting if controller.is_suction_low => "low_pressure"
    :waiting if controller.wants_cooling => "resting"
    :waiting => "idle"
  }
}

fn gauges(sensors: Sensors) -> List<Text> {
  [
    "suction={sensors.suction}",
    "evaporating={sensors.evaporating()}",
    "suction_line={sensors.suction_line}",
    "superheat={sensors.superheat()}",
    "head={sensors.head}",
    "condensing={sensors.condensing()}",
    "liquid_line={sensors.liquid_line}",
    "subcooling={sensors.subcooling()}",
    "drier_outlet={sensors.drier_outlet}",
    "return_air={sensors.box}",
    "supply_air={sensors.supply_air}",
    "condenser_air={sensors.condenser_air}",
    "compressor_amps={sensors.compressor_amps}",
    "condenser_fan_amps={sensors.condenser_fan_amps}",
    "evaporator_amps={sensors.evaporator_amps}",
  ]
}

// The first line tells a clean bill of health from a list that's empty for want of readings.
fn diagnosis_lines(evidence: Evidence, findings: [Finding]) -> List<Text> {
  claim result.first()
    == "gauges_read={clock_or_never(evidence.run?.at)} gasket_read={clock_or_never(evidence.warm_up?.at)}"

  // The rest are the causes, each once, and in the order of their ranking.
  claim result.size >= 1 and result[1..] == findings.map(finding_line)

  gauges_read = clock_or_never(evidence.run?.at)
  gasket_read = clock_or_never(evidence.warm_up?.at)
  var lines: List<Text> = ["gauges_read={gauges_read} gasket_read={gasket_read}"]
  lines + findings.map(finding_line)
}

fn finding_line(finding: Finding) -> Text {
  rank = "cause={finding.cause.name} score={finding.score}"
  "{rank} seen={clock(finding.seen_at)} why={finding.reason}"
}

fn defrost_line(logged: LoggedDefrost) -> Text {
  defrost = logged.defrost
  [
    "ended={clock(logged.ended_at)}",
    "started_by={defrost.trigger.name}",
    "took={clock(defrost.seconds)}",
    "ended_by={defrost.ending.name}",
    "next_after={clock(logged.next_interval)}",
  ].join(" ")
}

fn fault_line(faults: Faults, fault: Fault) -> Text {
  "fault={fault.name} planted={yes_or_no(faults.has(fault))}"
}

fn warm_lines(record: WarmRecord) -> List<Text> {
  claim result.first() == warm_total(record)

  var lines: List<Text> = [warm_total(record)]
  for spell in record.past { lines.push("{spell_line(spell)} ongoing=no") }
  if record.current is some(spell) { lines.push("{spell_line(spell)} ongoing=yes") }
  lines
}

fn warm_total(record: WarmRecord) -> Text {
  claim result == "warm_minutes={(record.total_seconds + 59).floor_div(60)}"

  "warm_minutes={minutes(record.total_seconds)}"
}

fn spell_line(spell: Spell) -> Text {
  "started={clock(spell.started_at)} lasted={clock(spell.seconds)} peak={spell.peak}"
}

fn alarm_line(raised: Raised) -> Text {
  [
    "alarm={raised.alarm.name}",
    "raised={clock(raised.at)}",
    "active={yes_or_no(raised.is_active)}",
    "acknowledged={yes_or_no(raised.acknowledged_at is not none)}",
  ].join(" ")
}

fn period_line(period: Period) -> Text {
  [
    "from={clock(period.from)}",
    "to={clock(period.to)}",
    "box_min={period.box_min}",
    "box_max={period.box_max}",
    "food_max={period.food_max}",
    "run={clock(period.run_seconds)}",
    "heater={clock(period.heater_seconds)}",
    "door={clock(period.door_seconds)}",
    "warm={clock(period.warm_seconds)}",
    "starts={period.starts}",
    period_gauges(period.gauges),
    "cause={period.cause?.name else "none"}",
  ].join(" ")
}

fn period_gauges(latest: Sensors?) -> Text {
  sensors = latest else return "suction=none head=none superheat=none subcooling=none"
  pressures = "suction={sensors.suction} head={sensors.head}"
  "{pressures} superheat={sensors.superheat()} subcooling={sensors.subcooling()}"
}

fn event_line(logged: LoggedEvent) -> Text {
  "number={logged.number} time={clock(logged.at)} event={event_words(logged.event)}"
}

fn event_words(event: Event) -> Text {
  match event {
    :door_opened => "door_opened"
    :door_closed => "door_closed"
    :defrost_started(trigger) => "defrost_started started_by={trigger.name}"
    :defrost_ended(ending) => "defrost_ended ended_by={ending.name}"
    :alarm_began(alarm) => "alarm_began alarm={alarm.name}"
    :alarm_repeated(alarm) => "alarm_repeated alarm={alarm.name}"
    :alarm_ended(alarm) => "alarm_ended alarm={alarm.name}"
    :acknowledged(alarm) => "acknowledged alarm={alarm.name}"
  }
}

// The count comes first, so that a client knows how many more lines to read.
fn listing(lines: [Text]) -> Text {
  var reply = "OK {lines.size}"
  for line in lines { reply.add("\n{line}") }
  reply
}

fn fields(pairs: [Text]) -> Text { "OK {pairs.join(" ")}" }

fn yes_or_no(is_so: Bool) -> Str {
  if is_so { "yes" } else { "no" }
}

fn on_or_off(is_on: Bool) -> Str {
  if is_on { "on" } else { "off" }
}

// This rounds up, so that the food never looks safer than it was.
fn minutes(seconds: Int) -> Int {
  claim seconds <= result * 60 < seconds + 60

  seconds.ceil_div(60)
}

expect [0, 1, 60, 61].map(minutes) == [0, 1, 1, 2]

// Hours, minutes and seconds. The hours go on past 24.
fn clock(seconds: Int) -> Text {
  "{seconds / 3_600}:{(seconds / 60 % 60).zero_pad(2)}:{(seconds % 60).zero_pad(2)}"
}

expect clock(0) == "0:00:00"
expect clock(90_125) == "25:02:05"

fn clock_or_never(seconds: Int?) -> Text {
  if seconds is some(at) { clock(at) } else { "never" }
}

expect clock_or_never(none) == "never" and clock_or_never(0) == "0:00:00"
