// These tests run the real main on a simulated network and clock.
import server/scenarios { checkpoint, send_sigterm, wait, write_bytes }
import ./faults { Fault }
import ./scenes/client {
  causes_through, field, first_cause, has_pairs, listed_by, listed_causes, poll, seconds_in, send,
  send_all, send_at_once,
}

with scenarios

// Its clock is stopped, so that only WAIT moves it.
fn with_server(scenario: fn()) { at_speed("0", scenario) }

fn at_speed(speed: Str, scenario: fn()) {
  scenarios.run(main, settings: ["--listen", "127.0.0.1:8090", "--speed", speed], scenario)
}

test "clients share one cooler" {
  with_server(() => {
    expect field(send("a", "STATUS"), "time") == "0:00:00"
    after_waiting = send("a", "WAIT 90")
    expect field(after_waiting, "time") == "1:30:00"
    expect send("b", "STATUS") == after_waiting
  })
}

test "the cooler runs by itself between polls, at the speed that was asked for" {
  at_speed("60", () => {
    wait(10.5s)
    expect field(send("a", "STATUS"), "time") == "0:10:00"
    expect field(send("a", "WAIT 60"), "time") == "1:10:00"
    wait(2s)
    expect field(send("a", "STATUS"), "time") == "1:12:00"
  })
}

test "clients that wait at once each move the clock" {
  with_server(() => {
    replies = send_at_once("WAIT 1, WAIT 1, WAIT 1")
    expect replies.map(reply => field(reply, "time")).sorted() == ["0:01:00", "0:02:00", "0:03:00"]
  })
}

test "long waits that overlap add up" {
  with_server(() => {
    _ = send_at_once("WAIT 60, WAIT 61, WAIT 180")
    expect field(send("a", "STATUS"), "time") == "5:01:00"
  })
}

test "at rest, the gauges show the pressures for the box's and the condenser's air" {
  with_server(() => {
    gauges = send("a", "GAUGES")
    expect field(gauges, "suction") == "82.7" and field(gauges, "evaporating") == "38.0"
    expect field(gauges, "head") == "188.7" and field(gauges, "condensing") == "85.0"
    expect field(gauges, "superheat") == "0.0" and field(gauges, "subcooling") == "0.0"
  })
}

test "the door opens and closes" {
  with_server(() => {
    expect send("a", "DOOR OPEN") == "OK"
    expect field(send("a", "STATUS"), "door") == "open"
    expect send("a", "DOOR CLOSE") == "OK"
    expect field(send("a", "STATUS"), "door") == "closed"
  })
}

test "when two clients want the last of the shelf space at once, one gets it" {
  with_server(() => {
    replies = send_at_once("STOCK 1500 70, STOCK 1500 70")
    expect replies.sorted() == ["ERR no_space", "OK"]
    expect field(send("a", "STATUS"), "food") == "70.0"
  })
}

// A status's mode, and then whether the compressor, the fans and the heater are on.
fn switches(status: Str) -> Text {
  ["mode", "compressor", "fans", "heater"].map(name => field(status, name)).join(" ")
}

test "a defrost goes through its modes, and is logged" {
  with_server(() => {
    expect send("a", "DEFROSTS") == "OK 0"
    expect field(send("a", "WAIT 5"), "mode") == "cooling"
    send_all("DEFROST")
    expect field(send("a", "WAIT 1"), "heater") == "on"
    expect send("b", "DEFROST") == "ERR defrosting"

    var stages = poll(8).map(switches)
    stages.dedup()
    expect stages == [
      "defrosting off off on",
      "dripping off off off",
      "fan_delay on off off",
      "cooling on on off",
    ]

    log = send("a", "DEFROSTS")
    expect log.starts_with("OK 1\n")
    expect field(log, "started_by") == "mechanic" and field(log, "ended_by") == "temperature"
  })
}

test "a compressor that's resting or tripped is shown as off, with the reason" {
  with_server(() => {
    while field(send("a", "WAIT 1"), "mode") == "cooling" {}
    expect switches(send("a", "STATUS")) == "idle off off off"

    send_all("STOCK 2000 165")
    expect switches(send("a", "WAIT 1")) == "resting off off off"

    send_all("PLANT dead_condenser_fan")
    var stages = poll(10).map(switches)
    stages.dedup()
    expect stages == ["resting off off off", "cooling on on off", "high_pressure off off off"]
  })
}

test "a compressor that the suction has tripped is shown so" {
  with_server(() => {
    send_all("PLANT low_refrigerant, PLANT restricted_drier")
    stages = poll(6).map(switches)
    expect stages.has("low_pressure off off off")
  })
}

test "a defrost that times out is logged so, and the next one comes after two hours of running" {
  with_server(() => {
    expect field(send("a", "STATUS"), "defrost_in") == "4:00:00"
    expect field(send("a", "WAIT 5"), "defrost_in") == "3:55:01"
    send_all("PLANT dead_heater, DEFROST")
    expect field(send("a", "WAIT 31"), "defrost_in") == "2:00:00"
    expect send("a", "DEFROSTS")
      == "OK 1\nended=0:35:00 started_by=mechanic took=0:30:00 ended_by=time_limit next_after=2:00:00"

    send_all("REPAIR dead_heater, WAIT 360")
    log = send("a", "DEFROSTS")
    next = log.lines()[2]
    expect field(next, "started_by") == "schedule" and field(next, "ended_by") == "temperature"
  })
}

test "a fault is planted, listed and repaired" {
  with_server(() => {
    send_all("PLANT low_refrigerant, PLANT low_refrigerant")
    expect send("a", "FAULTS")
      .starts_with("OK 8\nfault=low_refrigerant planted=yes\nfault=restricted_drier planted=no\n")
    expect field(send("a", "WAIT 10"), "valve") == "100.0"

    send_all("REPAIR low_refrigerant, REPAIR low_refrigerant")
    expect not send("a", "FAULTS").contains("yes")
    expect send("a", "PLANT gremlins") == "ERR usage PLANT fault (see FAULTS)"
  })
}

test "repairing one fault leaves the others" {
  with_server(() => {
    send_all("PLANT dead_heater, PLANT torn_gasket, REPAIR dead_heater")
    listed = send("a", "FAULTS")
    expect listed.lines().filter(line => line.ends_with("yes")) == ["fault=torn_gasket planted=yes"]
  })
}

test "warm stock is on the record while it cools, and afterward" {
  with_server(() => {
    expect send("a", "WARM") == "OK 1\nwarm_minutes=0"
    send_all("STOCK 100 50")
    expect field(send("a", "WAIT 45"), "warm_minutes") == "45"
    expect send("a", "WARM")
      == "OK 2\nwarm_minutes=45\nstarted=0:00:00 lasted=0:45:00 peak=50.0 ongoing=yes"

    total = field(send("a", "WAIT 300"), "warm_minutes")
    expect field(send("a", "WARM"), "ongoing") == "no"
    expect field(send("a", "WAIT 60"), "warm_minutes") == total
    expect field(send("a", "WARM"), "warm_minutes") == total and total != "0"
  })
}

test "the warm minutes outlast their alarm, and the list of spells" {
  with_server(() => {
    var warm_seconds = 0
    for _ in 0..60 {
      send_all("STOCK 1 45, WAIT 180, ACK ALL")
      spells = send("a", "WARM")
      latest = spells.lines().last() else panic("there was no reply")
      warm_seconds += seconds_in(field(latest, "lasted"))
    }

    expect send("a", "ALARMS") == "OK 0"
    record = send("a", "WARM")
    expect record.starts_with("OK 51\n")

    total = field(record, "warm_minutes")
    expect total == "{warm_seconds.ceil_div(60)}"
    expect field(send("a", "STATUS"), "warm_minutes") == total
  })
}

test "acknowledging the food's alarm leaves its warm minutes, and they go on counting" {
  with_server(() => {
    send_all("STOCK 100 70")
    expect field(send("a", "WAIT 29"), "ringing") == "0"
    expect send("a", "ACK food_warm") == "ERR not_raised"
    expect field(send("a", "WAIT 11"), "ringing") == "1"

    record = send("a", "WARM")
    send_all("ACK {each("food_warm", "ALL")}")
    expect send("a", "ALARMS") == "OK 1\nalarm=food_warm raised=0:30:00 active=yes acknowledged=yes"
    expect send("a", "WARM") == record

    status = send("a", "WAIT 20")
    expect field(status, "warm_minutes") == "60" and field(status, "ringing") == "0"
  })
}

test "acknowledging the door's alarm leaves the food's ringing" {
  with_server(() => {
    send_all("STOCK 100 70, DOOR OPEN")
    expect field(send("a", "WAIT 30"), "ringing") == "2"
    send_all("ACK door_open")
    expect send("a", "ALARMS")
      == [
        "OK 2",
        "alarm=door_open raised=0:10:00 active=yes acknowledged=yes",
        "alarm=food_warm raised=0:30:00 active=yes acknowledged=no",
      ].join("\n")
  })
}

test "no warm minute is lost when some clients acknowledge while others wait" {
  with_server(() => {
    send_all("STOCK 100 70")
    _ = send_at_once("WAIT 30, ACK ALL, WAIT 30, ACK food_warm")
    expect field(send("a", "STATUS"), "warm_minutes") == "60"
  })
}

test "the diagnosis says when it has no gauges yet, and then ranks the causes" {
  with_server(() => {
    send_all("PLANT low_refrigerant")
    expect send("a", "DIAGNOSE") == "OK 1\ngauges_read=never gasket_read=never"

    send_all("WAIT 30")
    reply = send("a", "DIAGNOSE")
    lines = reply.lines()
    expect lines[..2] == ["OK 3", "gauges_read=0:29:59 gasket_read=never"]
    expect lines[2].starts_with("cause=low_refrigerant score=100 seen=0:29:59 why=superheat ")
    expect lines[3].starts_with("cause=restricted_drier score=35 ")
  })
}

test "a cause that's judged late is listed first if it scores best" {
  with_server(() => {
    send_all("PLANT dirty_condenser, WAIT 30")
    expect listed_causes() == ["dirty_condenser", "dead_condenser_fan"]
  })
}

test "once a fault has shown, what's planted makes no difference to the diagnosis" {
  fault = each(Fault.all)
  with_server(() => {
    send_all("PLANT {fault.name}, DEFROST, WAIT 180")
    reply = send("a", "DIAGNOSE")
    expect field(reply, "cause") == fault.name

    for verb in ["REPAIR", "PLANT"] {
      for other in Fault.all {
        send_all("{verb} {other.name}")
        expect send("a", "DIAGNOSE") == reply
      }
    }
  })
}

test "HELP lists the commands, and each one is understood" {
  with_server(() => {
    reply = send("a", "HELP")
    lines = reply.lines()
    expect lines[0] == "OK 18" and lines.size == 19
    for usage in lines[1..] {
      answer = send("a", usage.cut(' ').0)
      expect answer.starts_with("OK") or answer == "ERR usage {usage}"
    }
  })
}

test "a wrong argument or a blank line leaves the connection open" {
  with_server(() => {
    expect send("a", "WAIT 0") == "ERR usage WAIT minutes (1 to 1440)"
    expect field(send("a", "\r\nSTATUS\r"), "time") == "0:00:00"
  })
}

test "a line that isn't a command closes the connection, and the lines after it aren't run" {
  with_server(() => {
    reply = write_bytes("stranger", "HELLO\nWAIT 5\n", 1s)
    expect reply.bytes().starts_with("ERR unknown")
    expect reply.is_closed()
    expect field(send("a", "STATUS"), "time") == "0:00:00"
  })
}

test "a line that's too long is refused" {
  with_server(() => { expect send("a", "STATUS".pad_end(257)) == "ERR too_long" })
}

test "a connection is closed after 15 idle minutes, and no sooner" {
  with_server(() => {
    expect send("a", "STATUS").starts_with("OK")
    wait(14m + 50s)
    expect not write_bytes("a", "", 1s).is_closed()
    wait(20s)
    expect write_bytes("a", "", 1s).is_closed()
  })
}

test "a shutdown doesn't wait for an idle client, or for the clock" {
  at_speed(each("0", "60"), () => {
    expect send("a", "STATUS").starts_with("OK")
    since = checkpoint()
    send_sigterm()
    expect since.exit_codes() == [0]
    expect checkpoint().at - since.at < 1_000
  })
}

// ## The logbook

test "only a command that really moves the door is an event" {
  with_server(() => {
    send_all("DOOR CLOSE, DOOR OPEN, DOOR OPEN, WAIT 2, DOOR CLOSE, DOOR CLOSE")
    expect listed_by("EVENTS")
      == ["number=1 time=0:00:00 event=door_opened", "number=2 time=0:02:00 event=door_closed"]
    expect listed_by("EVENTS 1") == ["number=2 time=0:02:00 event=door_closed"]
    expect send("a", "EVENTS {each("2", "99999999999999999999")}") == "OK 0"
  })
}

test "when clients open the door at once, it's logged once" {
  with_server(() => {
    _ = send_at_once("DOOR OPEN, DOOR OPEN, DOOR OPEN")
    expect listed_by("EVENTS") == ["number=1 time=0:00:00 event=door_opened"]
  })
}

test "each defrost's events agree with DEFROSTS" {
  with_server(() => {
    send_all("WAIT 5, PLANT dead_heater, DEFROST, WAIT 31, REPAIR dead_heater, WAIT 1440")
    var expected = List<Text>()
    for line in listed_by("DEFROSTS") {
      ended = seconds_in(field(line, "ended"))
      started = ended - seconds_in(field(line, "took"))
      expected.push("{started} event=defrost_started started_by={field(line, "started_by")}")
      expected.push("{ended} event=defrost_ended ended_by={field(line, "ended_by")}")
    }

    events = listed_by("EVENTS")
      .filter(line => line.contains("event=defrost_"))
      .map(line => "{seconds_in(field(line, "time"))} {line.words().list()[2..].join(" ")}")
    expect events == expected and expected.size >= 6
  })
}

test "an alarm is logged each time that it begins or ends, whether it's listed or acknowledged" {
  with_server(() => {
    send_all("DOOR OPEN, WAIT 10, DOOR CLOSE, WAIT 1, DOOR OPEN, WAIT 10")
    expect field(send("a", "ALARMS"), "raised") == "0:10:00"
    send_all("ACK door_open, ACK door_open, DOOR CLOSE, WAIT 1")
    expect listed_by("EVENTS").filter(line => line.contains("alarm=")) == [
      "number=2 time=0:10:00 event=alarm_began alarm=door_open",
      "number=4 time=0:10:01 event=alarm_ended alarm=door_open",
      "number=6 time=0:21:00 event=alarm_began alarm=door_open",
      "number=7 time=0:21:00 event=acknowledged alarm=door_open",
      "number=9 time=0:21:01 event=alarm_ended alarm=door_open",
    ]
  })
}

test "alarms that begin in the same second are logged in README.md's order" {
  with_server(() => {
    send_all("STOCK 100 70, WAIT 20, DOOR OPEN, WAIT 10")
    expect listed_by("EVENTS 1") == [
      "number=2 time=0:30:00 event=alarm_began alarm=food_warm",
      "number=3 time=0:30:00 event=alarm_began alarm=door_open",
    ]
  })
}

test "ACK ALL logs the alarms in the order of ALARMS, even one whose trouble is over" {
  with_server(() => {
    send_all("STOCK 100 70, DOOR OPEN, WAIT 10, DOOR CLOSE, WAIT 20, ACK ALL, ACK ALL")
    expect listed_by("EVENTS 5") == [
      "number=6 time=0:30:00 event=acknowledged alarm=door_open",
      "number=7 time=0:30:00 event=acknowledged alarm=food_warm",
    ]
  })
}

test "PLANT, REPAIR, STOCK and refused requests add no event" {
  with_server(() => {
    send_all("PLANT dead_heater, REPAIR dead_heater, STOCK 2000 40, DEFROST, WAIT 1")
    for request in ["DEFROST", "STOCK 1 40", "ACK door_open", "DOOR AJAR"] {
      expect send("a", request).starts_with("ERR")
    }

    expect listed_by("EVENTS")
      == ["number=1 time=0:00:00 event=defrost_started started_by=mechanic"]
  })
}

test "a pressure trip's gauges are in the trend, though the run never settled" {
  with_server(() => {
    send_all("PLANT low_refrigerant, PLANT restricted_drier, WAIT 4")
    read_at = seconds_in(field(send("a", "DIAGNOSE"), "gauges_read"))
    rows = listed_by("TREND 1 500").filter(row => field(row, "head") != "none")
    expect rows.map(row => seconds_in(field(row, "from"))) == [read_at / 60 * 60]
    expect field(rows[0], "suction").to_float() is some(suction) and suction <= 5.0
  })
}

test "a period's cause is from the end of its last second, whatever is done after that" {
  at_speed(each("20", "60"), () => {
    wait(1.1s)
    before = send("a", "TREND 10 1")
    expect field(before, "cause") == "none"

    (request, cause) = each(("DOOR OPEN", "door_open"), ("STOCK 400 70", "warm_stock"))
    send_all(request)
    expect field(send("a", "DIAGNOSE"), "cause") == cause
    expect send("a", "TREND 10 1") == before

    wait(1s)
    expect field(send("a", "TREND 10 1"), "cause") == cause
  })
}

test "the logbook is the same whether time passes by WAIT or by the clock" {
  var logbooks = List<Text>()
  for speed in ["0", "45"] {
    at_speed(speed, () => {
      send_all("PLANT low_refrigerant, DOOR OPEN, STOCK 400 70, DEFROST")
      if speed == "0" { send_all("WAIT 45") } else { wait(60.5s) }
      logbooks.push("{send("a", "TREND 1 500")}\n{send("a", "EVENTS")}")
    })
  }

  expect logbooks[0] == logbooks[1] and logbooks[0].starts_with("OK 45\n")
}

fn check_empty_logbook() {
  for request in ["TREND 60 24", "EVENTS", "EVENTS 0"] { expect send("a", request) == "OK 0" }
  for request in ["TREND", "TREND 60", "TREND 0 5", "TREND 1441 5", "TREND 60 501"] {
    expect send("a", request) == "ERR usage TREND minutes (1 to 1440) rows (1 to 500)"
  }

  for request in ["EVENTS -1", "EVENTS x"] {
    expect send("a", request) == "ERR usage EVENTS [n (0 or more)]"
  }
}

fn check_open_door() {
  send_all("DOOR OPEN, DOOR OPEN, WAIT 12, ACK ALL, ACK ALL, DOOR CLOSE, WAIT 13")
  expect listed_by("EVENTS") == [
    "number=1 time=0:00:00 event=door_opened",
    "number=2 time=0:10:00 event=alarm_began alarm=door_open",
    "number=3 time=0:12:00 event=acknowledged alarm=door_open",
    "number=4 time=0:12:00 event=door_closed",
    "number=5 time=0:12:01 event=alarm_ended alarm=door_open",
  ]

  [first, second, third] = listed_by("TREND 10 5") else panic("there weren't three rows")
  expect has_pairs(first, ["from=0:00:00 to=0:10:00", "cause=door_open"])
  expect has_pairs(first, ["run=0:10:00 heater=0:00:00 door=0:10:00 warm=0:00:00 starts=1"])
  expect has_pairs(second, ["from=0:10:00 to=0:20:00", "door=0:02:00", "starts=0", "cause=none"])
  expect has_pairs(third, ["from=0:20:00 to=0:25:00", "run=0:05:00"])
  expect listed_by("TREND 10 1") == [third]
}

fn check_defrost() {
  send_all("DEFROST, WAIT 35")
  expect listed_by("EVENTS 5") == [
    "number=6 time=0:25:00 event=defrost_started started_by=mechanic",
    "number=7 time=0:28:51 event=defrost_ended ended_by=temperature",
  ]

  [hour] = listed_by("TREND 60 5") else panic("there wasn't one row")
  expect has_pairs(hour, ["from=0:00:00 to=1:00:00", "box_min=35.0", "cause=none"])
  expect has_pairs(hour, ["run=0:44:48 heater=0:03:51 door=0:12:00 warm=0:00:00 starts=2"])

  [idle] = listed_by("TREND 5 1") else panic("there wasn't one row")
  expect has_pairs(idle, ["from=0:55:00 to=1:00:00", "run=0:00:00"])
  expect has_pairs(idle, ["suction=none head=none superheat=none subcooling=none"])
}

fn check_warm_stock() {
  before = listed_by("TREND 60 5")
  send_all("STOCK 400 70")
  expect listed_by("TREND 60 5") == before

  send_all("WAIT 60")
  [hour] = listed_by("TREND 60 1") else panic("there wasn't one row")
  expect has_pairs(hour, [
    "from=1:00:00 to=2:00:00",
    "food_max=70.0",
    "warm=1:00:00",
    "cause=warm_stock",
  ])

  send_all("ACK food_warm")
  expect listed_by("TREND 60 1") == [hour]
  expect listed_by("EVENTS 7") == [
    "number=8 time=1:30:00 event=alarm_began alarm=food_warm",
    "number=9 time=2:00:00 event=acknowledged alarm=food_warm",
  ]
}

fn check_low_refrigerant() {
  send_all("PLANT low_refrigerant")
  for request in ["EVENTS 9", "EVENTS 1000000"] { expect send("a", request) == "OK 0" }

  send_all("WAIT 1440")
  [first, second] = listed_by("TREND 1440 5") else panic("there weren't two rows")
  expect has_pairs(first, ["from=0:00:00 to=24:00:00", "warm=23:00:00"])
  expect has_pairs(second, ["from=24:00:00 to=26:00:00", "warm=2:00:00", "suction=25.6"])
  expect has_pairs(second, ["superheat=51.8 subcooling=1.0 cause=low_refrigerant"])
  expect field(send("a", "WARM"), "warm_minutes") == "1500"
}

fn check_aging_trend() {
  for _ in 0..7 { send_all("WAIT 1440") }
  hours = listed_by("TREND 60 500")
  expect hours.size == 168 and field(hours[0], "from") == "26:00:00"

  days = listed_by("TREND 1440 500")
  expect days.size == 7 and field(days[0], "from") == "48:00:00"
  expect has_pairs(days[6], ["from=192:00:00 to=194:00:00"])
  expect field(send("a", "WARM"), "warm_minutes") == "11580"
  expect field(send("a", "EVENTS 0"), "number") == "1"
}

fn numbers_listed_by(request: Str) -> List<Int> {
  listed_by(request).map(line => field(line, "number").to_int() else panic("not a number"))
}

fn check_aging_events() {
  latest = numbers_listed_by("EVENTS").last() else panic("there was no event")
  for _ in 0..2_500 { send_all("DOOR OPEN, DOOR CLOSE") }
  expect numbers_listed_by("EVENTS 0") == List.filled_by(200, i => latest + 1 + i)
  expect numbers_listed_by("EVENTS") == List.filled_by(200, i => latest + 4_801 + i)
}

test "the logbook tells the story of eight days, and then its oldest entries age out" {
  with_server(() => {
    check_empty_logbook()
    check_open_door()
    check_defrost()
    check_warm_stock()
    check_low_refrigerant()
    check_aging_trend()
    check_aging_events()
  })
}

// ## The fans' setting

// The different ways in which those statuses were switched.
fn stages_in(statuses: [Text]) -> Set<Text> { Set.of(statuses.map(switches)) }

fn check_new_setting() {
  expect send("a", "FANS") == "OK setting=auto"
  for request in ["FANS OFF", "FANS ON 5"] {
    expect send("a", request) == "ERR usage FANS [ON|AUTO]"
  }

  expect listed_by("HELP").has("FANS [ON|AUTO]")
}

fn check_fans_in_cold_box() {
  idle = send("a", "WAIT 15")
  expect has_pairs(idle, ["mode=idle", "compressor=off fans=off", "defrost_in=3:46:26"])
  expect field(send("a", "GAUGES"), "evaporator_amps") == "0.0"

  expect send("a", "fans on") == "OK"
  for client in ["a", "b"] { expect send(client, "FANS") == "OK setting=on" }
  expect send("a", "STATUS") == idle
  expect has_pairs(send("a", "WAIT 1"), [
    "time=0:16:00 mode=idle",
    "compressor=off fans=on heater=off valve=0.0",
    "defrost_in=3:46:26",
  ])
  expect has_pairs(send("a", "GAUGES"), [
    "compressor_amps=0.0 condenser_fan_amps=0.0 evaporator_amps=0.9",
  ])
  expect has_pairs(send("a", "TREND 1 1"), ["run=0:00:00", "starts=0"])
}

fn check_cycling_on() {
  send_all("FANS ON")
  statuses = List.filled_by(104, _ => {
    status = send("a", "WAIT 1")
    expect first_cause() is none
    status
  })

  expect stages_in(statuses) == Set.of(["cooling on on off", "idle off on off"])
  expect send("a", "EVENTS") == "OK 0"
}

fn check_cycling_on_auto() {
  send_all("FANS AUTO")
  expect send("a", "FANS") == "OK setting=auto"
  expect stages_in(poll(60)) == Set.of(["cooling on on off", "idle off off off"])
}

fn check_dead_fans() {
  send_all("FANS ON, PLANT dead_condenser_fan")
  statuses = poll(30)
  expect statuses.all(status => field(status, "fans") == "on")
  expect stages_in(statuses).has("high_pressure off on off")
  expect first_cause() == "dead_condenser_fan"

  send_all("REPAIR dead_condenser_fan, PLANT dead_evaporator_fan")
  expect field(send("a", "WAIT 30"), "fans") == "on"
  expect field(send("a", "GAUGES"), "evaporator_amps") == "0.0"
  expect first_cause() == "dead_evaporator_fan"
}

test "the fans keep running on ON and stop on AUTO, and dead fans are still found" {
  with_server(() => {
    check_new_setting()
    check_fans_in_cold_box()
    check_cycling_on()
    check_cycling_on_auto()
    check_dead_fans()
  })
}

test "it takes AUTO to find a torn gasket" {
  with_server(() => {
    send_all("FANS ON, PLANT torn_gasket, WAIT 120")
    expect first_cause() is none

    send_all("FANS AUTO, WAIT 120")
    expect first_cause() == "torn_gasket"
  })
}

test "on ON the fans stay off from a defrost until the next run has chilled the coil" {
  with_server(() => {
    send_all("FANS ON, WAIT 14, DEFROST")
    var stages = poll(40).map(switches)
    stages.dedup()
    expect stages == [
      "defrosting off off on",
      "dripping off off off",
      "idle off off off",
      "fan_delay on off off",
      "cooling on on off",
      "idle off on off",
      "cooling on on off",
    ]
  })
}

test "when clients set the fans at once, the fans follow the setting that they all then see" {
  with_server(() => {
    send_all("WAIT 15")
    replies = send_at_once("FANS ON, FANS AUTO, FANS ON")
    expect replies == ["OK", "OK", "OK"]

    fans = field(send("a", "WAIT 1"), "fans")
    for i in 0..3 {
      expect send("client-{i}", "FANS") == "OK setting={if fans == "on" { "on" } else { "auto" }}"
    }
  })
}

// ## What the diagnosis blames

// In each run, the coil gathers more frost than a sound heater can melt in 30 minutes.
test "a sound heater isn't blamed for a defrost that times out, which is still reported" {
  (start, hours, each_hour): (Str, Int, Str) = each(
    ("WAIT 1440, PLANT torn_gasket, STOCK 1168 136, WAIT 1440, WAIT 400", 0, ""),
    (
      "PLANT weak_compressor, WAIT 1440, WAIT 1440, REPAIR weak_compressor",
      40,
      "DOOR OPEN, WAIT 1, DOOR CLOSE, WAIT 59",
    ),
    ("DOOR OPEN, WAIT 1440, WAIT 1440", 38, "DOOR OPEN, WAIT 2, DOOR CLOSE, WAIT 58"),
  )
  with_server(() => {
    var causes = causes_through(start)
    for _ in 0..hours { causes += causes_through(each_hour) }
    expect not causes.has("dead_heater") and not listed_causes().has("dead_heater")

    expect listed_by("DEFROSTS").last() is some(line) and field(line, "ended_by") == "time_limit"
    expect listed_by("ALARMS").any(line => has_pairs(line, ["alarm=defrost_timeout", "active=yes"]))
  })
}

test "a mended heater is cleared by its next defrost, though the ice outlasts that" {
  with_server(() => {
    send_all("PLANT dead_heater, WAIT 1440, WAIT 1440, WAIT 1440")
    expect listed_by("DIAGNOSE")[1].starts_with("cause=dead_heater score=100 ")

    send_all("REPAIR dead_heater, WAIT 180")
    expect listed_causes() == ["iced_coil"]
  })
}

// ## The food's alarm rings again

fn repeats() -> List<Text> {
  listed_by("EVENTS").filter(line => line.contains("alarm_repeated"))
}

test "food that's still warm four hours after the ACK that silenced it rings again, each time" {
  with_server(() => {
    send_all("STOCK 2000 70, WAIT 30, ACK ALL, PLANT dead_evaporator_fan, WAIT 100, ACK food_warm")
    expect has_pairs(send("a", "WAIT 139"), ["time=4:29:00", "ringing=0"])
    expect field(send("a", "WAIT 1"), "ringing") == "1"
    expect listed_by("ALARMS") == ["alarm=food_warm raised=0:30:00 active=yes acknowledged=no"]
    expect listed_by("EVENTS").last()
      == "number=5 time=4:30:00 event=alarm_repeated alarm=food_warm"

    expect field(send("a", "WAIT 600"), "ringing") == "1"
    send_all("ACK ALL")
    expect field(send("a", "WAIT 239"), "ringing") == "0"
    expect has_pairs(send("a", "WAIT 1"), ["warm_minutes=1110 ringing=1"])
    expect repeats().map(line => field(line, "time")) == ["4:30:00", "18:30:00"]
  })
}

test "food that cools within the four hours doesn't ring again" {
  with_server(() => {
    send_all("STOCK 200 50, WAIT 30, ACK ALL")
    expect field(send("a", "WAIT 300"), "ringing") == "0"
    expect send("a", "ALARMS") == "OK 0" and repeats().is_empty()
  })
}

test "the door's alarm doesn't ring again" {
  with_server(() => {
    send_all("DOOR OPEN, WAIT 10, ACK door_open, WAIT 300")
    expect listed_by("ALARMS").has("alarm=door_open raised=0:10:00 active=yes acknowledged=yes")
  })
}

// ## The gasket and deliveries

test "a torn gasket stays first while a large cold delivery settles, and is cleared once it's mended" {
  delivery = each("2000 35", "2000 33", "2000 37", "1000 34")
  with_server(() => {
    send_all("PLANT torn_gasket, WAIT 120, STOCK {delivery}")
    expect causes_through("WAIT 1440") == List<Text>.filled(1_440, "torn_gasket")

    send_all("REPAIR torn_gasket, WAIT 180")
    expect listed_causes().is_empty()
  })
}

test "a sound gasket isn't blamed for the last of a large delivery's heat" {
  (fault_and_delivery, recovery) = each(
    (
      "PLANT low_refrigerant, WAIT 154, STOCK 2000 40, WAIT 448",
      "REPAIR low_refrigerant, WAIT 194, DEFROST, WAIT 77",
    ),
    (
      "FANS ON, PLANT weak_compressor, WAIT 264, STOCK 2000 40, WAIT 307",
      "REPAIR weak_compressor, WAIT 215, FANS AUTO, DEFROST, WAIT 72",
    ),
  )
  with_server(() => {
    causes = causes_through("{fault_and_delivery}, {recovery}")
    expect listed_causes().is_empty()
    expect not (causes + causes_through("WAIT 1440")).has("torn_gasket")
  })
}

test "a small delivery doesn't hold up the gasket's verdict" {
  with_server(() => {
    send_all("PLANT torn_gasket, STOCK 100 45, WAIT 720")
    expect first_cause() == "torn_gasket"
  })
}

// ## When the gasket was last judged

test "the diagnosis says when the gasket was last judged, which ON holds up until AUTO" {
  with_server(() => {
    expect send("a", "DIAGNOSE") == "OK 1\ngauges_read=never gasket_read=never"

    send_all("PLANT torn_gasket, WAIT 120")
    found = listed_by("DIAGNOSE")
    expect found[0] == "gauges_read=1:59:59 gasket_read=1:44:49"
    expect has_pairs(found[1], ["cause=torn_gasket", "seen=1:44:49"])

    send_all("FANS ON, REPAIR torn_gasket, WAIT 1440")
    expect field(send("a", "DIAGNOSE"), "gasket_read") == "1:44:49"
    expect listed_causes() == ["torn_gasket"]

    send_all("FANS AUTO, WAIT 120")
    expect seconds_in(field(send("a", "DIAGNOSE"), "gasket_read")) > 26 * 3_600
    expect listed_causes().is_empty()
  })
}

test "with a busy door, the diagnosis says that the gasket has never been judged" {
  with_server(() => {
    send_all("PLANT torn_gasket")
    for _ in 0..180 { send_all("DOOR OPEN, WAIT 1, DOOR CLOSE, WAIT 7") }
    expect field(send("a", "DIAGNOSE"), "gasket_read") == "never"
  })
}
