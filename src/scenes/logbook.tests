// What EVENTS and TREND tell a client.
import server/scenarios { wait }
import /src/main { at_speed, with_server }
import ./client {
  continue_from, field, has_pairs, listed_by, seconds_in, send, send_all, send_at_once,
}

with scenarios

// ## Events

test "only a command that really moves the door is an event" {
  with_server(() => {
    send_all("DOOR CLOSE, DOOR OPEN, DOOR OPEN, WAIT 2, DOOR CLOSE, DOOR CLOSE")
    expect listed_by("EVENTS")
      == ["number=1 time=0:00:00 event=door_opened", "number=2 time=0:02:00 event=door_closed"]
    expect listed_by("EVENTS 1") == ["number=2 time=0:02:00 event=door_closed"]
    expect send("a", "EVENTS {each("2", "99999999999999999999")}") == "OK 0"
  })
}

test "when clients open the door at once, it's logged once" {
  with_server(() => {
    _ = send_at_once("DOOR OPEN, DOOR OPEN, DOOR OPEN")
    expect listed_by("EVENTS") == ["number=1 time=0:00:00 event=door_opened"]
  })
}

test "each defrost's events agree with DEFROSTS" {
  with_server(() => {
    send_all("WAIT 5, PLANT dead_heater, DEFROST, WAIT 31, REPAIR dead_heater, WAIT 1440")
    var expected = List<Text>()
    for line in listed_by("DEFROSTS") {
      ended = seconds_in(field(line, "ended"))
      started = ended - seconds_in(field(line, "took"))
      expected.push("{started} event=defrost_started started_by={field(line, "started_by")}")
      expected.push("{ended} event=defrost_ended ended_by={field(line, "ended_by")}")
    }

    events = listed_by("EVENTS")
      .filter(line => line.contains("event=defrost_"))
      .map(line => "{seconds_in(field(line, "time"))} {line.words().list()[2..].join(" ")}")
    expect events == expected and expected.size >= 6
  })
}

test "an alarm is logged each time that it begins or ends, whether it's listed or acknowledged" {
  with_server(() => {
    send_all("DOOR OPEN, WAIT 10, DOOR CLOSE, WAIT 1, DOOR OPEN, WAIT 10")
    expect field(send("a", "ALARMS"), "raised") == "0:10:00"
    send_all("ACK door_open, ACK door_open, DOOR CLOSE, WAIT 1")
    expect listed_by("EVENTS").filter(line => line.contains("alarm=")) == [
      "number=2 time=0:10:00 event=alarm_began alarm=door_open",
      "number=4 time=0:10:01 event=alarm_ended alarm=door_open",
      "number=6 time=0:21:00 event=alarm_began alarm=door_open",
      "number=7 time=0:21:00 event=acknowledged alarm=door_open",
      "number=9 time=0:21:01 event=alarm_ended alarm=door_open",
    ]
  })
}

test "alarms that begin in the same second are logged in README.md's order" {
  with_server(() => {
    send_all("STOCK 100 70, WAIT 20, DOOR OPEN, WAIT 10")
    expect listed_by("EVENTS 1") == [
      "number=2 time=0:30:00 event=alarm_began alarm=food_warm",
      "number=3 time=0:30:00 event=alarm_began alarm=door_open",
    ]
  })
}

test "ACK ALL logs the alarms in the order of ALARMS, even one whose trouble is over" {
  with_server(() => {
    send_all("STOCK 100 70, DOOR OPEN, WAIT 10, DOOR CLOSE, WAIT 20, ACK ALL, ACK ALL")
    expect listed_by("EVENTS 5") == [
      "number=6 time=0:30:00 event=acknowledged alarm=door_open",
      "number=7 time=0:30:00 event=acknowledged alarm=food_warm",
    ]
  })
}

test "PLANT, REPAIR, STOCK and refused requests add no event" {
  with_server(() => {
    send_all("PLANT dead_heater, REPAIR dead_heater, STOCK 2000 40, DEFROST, WAIT 1")
    for request in ["DEFROST", "STOCK 1 40", "ACK door_open", "DOOR AJAR"] {
      expect send("a", request).starts_with("ERR")
    }

    expect listed_by("EVENTS")
      == ["number=1 time=0:00:00 event=defrost_started started_by=mechanic"]
  })
}

// ## The trend

test "a pressure trip's gauges are in the trend, though the run was never steady" {
  with_server(() => {
    send_all("PLANT low_refrigerant, PLANT restricted_drier, WAIT 4")
    read_at = seconds_in(field(send("a", "DIAGNOSE"), "gauges_read"))
    rows = listed_by("TREND 1 500").filter(row => field(row, "head") != "none")
    expect rows.map(row => seconds_in(field(row, "from"))) == [read_at / 60 * 60]
    expect field(rows[0], "suction").to_float() is some(suction) and suction <= 5.0
  })
}

test "a period's cause is from the end of its last second, whatever is done after that" {
  at_speed(each("20", "60"), () => {
    wait(1.1s)
    before = send("a", "TREND 10 1")
    expect field(before, "cause") == "none"

    (request, cause) = each(("DOOR OPEN", "door_open"), ("STOCK 400 70", "warm_stock"))
    send_all(request)
    expect field(send("a", "DIAGNOSE"), "cause") == cause
    expect send("a", "TREND 10 1") == before

    wait(1s)
    expect field(send("a", "TREND 10 1"), "cause") == cause
  })
}

// ## Both together

test "the logbook is the same whether time passes by WAIT or by the clock" {
  var logbooks = List<Text>()
  for speed in ["0", "45"] {
    at_speed(speed, () => {
      send_all("PLANT low_refrigerant, DOOR OPEN, STOCK 400 70, DEFROST")
      if speed == "0" { send_all("WAIT 45") } else { wait(60.5s) }
      logbooks.push("{send("a", "TREND 1 500")}\n{send("a", "EVENTS")}")
    })
  }

  expect logbooks[0] == logbooks[1] and logbooks[0].starts_with("OK 45\n")
}

// The stages share one cooler, and each needs it as the one before left it.
test "the logbook tells the story of eight days, and then its oldest entries age out" {
  with_server(() => {
    first_the_logbook_is_empty()
    then_the_door_is_left_open()
    then_the_coil_is_defrosted()
    then_warm_stock_comes()
    then_the_refrigerant_leaks()
    then_the_trend_ages_out()
    then_the_events_age_out()
  })
}

fn first_the_logbook_is_empty() {
  for request in ["TREND 60 24", "EVENTS", "EVENTS 0"] { expect send("a", request) == "OK 0" }
  for request in ["TREND", "TREND 60", "TREND 0 5", "TREND 1441 5", "TREND 60 501"] {
    expect send("a", request) == "ERR usage TREND minutes (1 to 1440) rows (1 to 500)"
  }

  for request in ["EVENTS -1", "EVENTS x"] {
    expect send("a", request) == "ERR usage EVENTS [n (0 or more)]"
  }
}

fn then_the_door_is_left_open() {
  continue_from("0:00:00")
  send_all("DOOR OPEN, DOOR OPEN, WAIT 12, ACK ALL, ACK ALL, DOOR CLOSE, WAIT 13")
  expect listed_by("EVENTS") == [
    "number=1 time=0:00:00 event=door_opened",
    "number=2 time=0:10:00 event=alarm_began alarm=door_open",
    "number=3 time=0:12:00 event=acknowledged alarm=door_open",
    "number=4 time=0:12:00 event=door_closed",
    "number=5 time=0:12:01 event=alarm_ended alarm=door_open",
  ]

  [first, second, third] = listed_by("TREND 10 5") else panic("there weren't three rows")
  expect has_pairs(first, ["from=0:00:00 to=0:10:00", "cause=door_open"])
  expect has_pairs(first, ["run=0:10:00 heater=0:00:00 door=0:10:00 warm=0:00:00 starts=1"])
  expect has_pairs(second, ["from=0:10:00 to=0:20:00", "door=0:02:00", "starts=0", "cause=none"])
  expect has_pairs(third, ["from=0:20:00 to=0:25:00", "run=0:05:00"])
  expect listed_by("TREND 10 1") == [third]
}

// The hour's row counts the door's 12 minutes too, and the events go on from the door's five.
fn then_the_coil_is_defrosted() {
  continue_from("0:25:00")
  send_all("DEFROST, WAIT 35")
  expect listed_by("EVENTS 5") == [
    "number=6 time=0:25:00 event=defrost_started started_by=mechanic",
    "number=7 time=0:28:51 event=defrost_ended ended_by=temperature",
  ]

  [hour] = listed_by("TREND 60 5") else panic("there wasn't one row")
  expect has_pairs(hour, ["from=0:00:00 to=1:00:00", "box_min=35.0", "cause=none"])
  expect has_pairs(hour, ["run=0:44:48 heater=0:03:51 door=0:12:00 warm=0:00:00 starts=2"])

  [idle] = listed_by("TREND 5 1") else panic("there wasn't one row")
  expect has_pairs(idle, ["from=0:55:00 to=1:00:00", "run=0:00:00"])
  expect has_pairs(idle, ["suction=none head=none superheat=none subcooling=none"])
}

fn then_warm_stock_comes() {
  continue_from("1:00:00")
  before = listed_by("TREND 60 5")
  send_all("STOCK 400 70")
  expect listed_by("TREND 60 5") == before

  send_all("WAIT 60")
  [hour] = listed_by("TREND 60 1") else panic("there wasn't one row")
  expect has_pairs(hour, [
    "from=1:00:00 to=2:00:00",
    "food_max=70.0",
    "warm=1:00:00",
    "cause=warm_stock",
  ])

  send_all("ACK food_warm")
  expect listed_by("TREND 60 1") == [hour]
  expect listed_by("EVENTS 7") == [
    "number=8 time=1:30:00 event=alarm_began alarm=food_warm",
    "number=9 time=2:00:00 event=acknowledged alarm=food_warm",
  ]
}

// The stock is still warm, so there's no break in the warm time, and no new alarm.
fn then_the_refrigerant_leaks() {
  continue_from("2:00:00")
  send_all("PLANT low_refrigerant")
  for request in ["EVENTS 9", "EVENTS 1000000"] { expect send("a", request) == "OK 0" }

  send_all("WAIT 1440")
  [first, second] = listed_by("TREND 1440 5") else panic("there weren't two rows")
  expect has_pairs(first, ["from=0:00:00 to=24:00:00", "warm=23:00:00"])
  expect has_pairs(second, ["from=24:00:00 to=26:00:00", "warm=2:00:00", "suction=25.6"])
  expect has_pairs(second, ["superheat=51.8 subcooling=1.0 cause=low_refrigerant"])
  expect field(send("a", "WARM"), "warm_minutes") == "1500"
}

// The leak isn't mended, so every minute of the week is warm.
fn then_the_trend_ages_out() {
  continue_from("26:00:00")
  for _ in 0..7 { send_all("WAIT 1440") }
  hours = listed_by("TREND 60 500")
  expect hours.size == 168 and field(hours[0], "from") == "26:00:00"

  days = listed_by("TREND 1440 500")
  expect days.size == 7 and field(days[0], "from") == "48:00:00"
  expect has_pairs(days[6], ["from=192:00:00 to=194:00:00"])
  expect field(send("a", "WARM"), "warm_minutes") == "11580"
  expect field(send("a", "EVENTS 0"), "number") == "1"
}

fn then_the_events_age_out() {
  continue_from("194:00:00")
  latest = numbers_listed_by("EVENTS").last() else panic("there was no event")
  for _ in 0..2_500 { send_all("DOOR OPEN, DOOR CLOSE") }
  expect numbers_listed_by("EVENTS 0") == List.filled_by(200, i => latest + 1 + i)
  expect numbers_listed_by("EVENTS") == List.filled_by(200, i => latest + 4_801 + i)
}

fn numbers_listed_by(request: Str) -> List<Int> {
  listed_by(request).map(line => field(line, "number").to_int() else panic("not a number"))
}
