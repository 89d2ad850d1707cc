// The box and its equipment, as a client sees and works them.
import server/scenarios
import /src/main { with_server }
import ./client {
  continue_from, field, first_cause, has_pairs, listed_by, poll, send, send_all, send_at_once,
}

with scenarios

// A status's mode, and then whether the compressor, the fans and the heater are on.
fn switches(status: Str) -> Text {
  ["mode", "compressor", "fans", "heater"].map(name => field(status, name)).join(" ")
}

// The different ways in which those statuses were switched.
fn stages_in(statuses: [Text]) -> Set<Text> { Set.of(statuses.map(switches)) }

// ## The box

test "at rest, the gauges show the pressures for the box's and the condenser's air" {
  with_server(() => {
    gauges = send("a", "GAUGES")
    expect field(gauges, "suction") == "82.7" and field(gauges, "evaporating") == "38.0"
    expect field(gauges, "head") == "188.7" and field(gauges, "condensing") == "85.0"
    expect field(gauges, "superheat") == "0.0" and field(gauges, "subcooling") == "0.0"
  })
}

test "the door opens and closes" {
  with_server(() => {
    expect send("a", "DOOR OPEN") == "OK"
    expect field(send("a", "STATUS"), "door") == "open"
    expect send("a", "DOOR CLOSE") == "OK"
    expect field(send("a", "STATUS"), "door") == "closed"
  })
}

test "when two clients want the last of the shelf space at once, one gets it" {
  with_server(() => {
    replies = send_at_once("STOCK 1500 70, STOCK 1500 70")
    expect replies.sorted() == ["ERR no_space", "OK"]
    expect field(send("a", "STATUS"), "food") == "70.0"
  })
}

test "a fault is planted, listed and repaired" {
  with_server(() => {
    send_all("PLANT low_refrigerant, PLANT low_refrigerant")
    expect send("a", "FAULTS")
      .starts_with("OK 8\nfault=low_refrigerant planted=yes\nfault=restricted_drier planted=no\n")
    expect field(send("a", "WAIT 10"), "valve") == "100.0"

    send_all("REPAIR low_refrigerant, REPAIR low_refrigerant")
    expect not send("a", "FAULTS").contains("yes")
    expect send("a", "PLANT gremlins") == "ERR usage PLANT fault (see FAULTS)"
  })
}

test "repairing one fault leaves the others" {
  with_server(() => {
    send_all("PLANT dead_heater, PLANT torn_gasket, REPAIR dead_heater")
    listed = send("a", "FAULTS")
    expect listed.lines().filter(line => line.ends_with("yes")) == ["fault=torn_gasket planted=yes"]
  })
}

// ## The compressor

test "a compressor that's resting or tripped is shown as off, with the reason" {
  with_server(() => {
    while field(send("a", "WAIT 1"), "mode") == "cooling" {}
    expect switches(send("a", "STATUS")) == "idle off off off"

    send_all("STOCK 2000 165")
    expect switches(send("a", "WAIT 1")) == "resting off off off"

    send_all("PLANT dead_condenser_fan")
    var stages = poll(10).map(switches)
    stages.dedup()
    expect stages == ["resting off off off", "cooling on on off", "high_pressure off off off"]
  })
}

test "a compressor that the suction has tripped is shown so" {
  with_server(() => {
    send_all("PLANT low_refrigerant, PLANT restricted_drier")
    stages = poll(6).map(switches)
    expect stages.has("low_pressure off off off")
  })
}

// ## Defrosts

test "a defrost goes through its modes, and is logged" {
  with_server(() => {
    expect send("a", "DEFROSTS") == "OK 0"
    expect field(send("a", "WAIT 5"), "mode") == "cooling"
    send_all("DEFROST")
    expect field(send("a", "WAIT 1"), "heater") == "on"
    expect send("b", "DEFROST") == "ERR defrosting"

    var stages = poll(8).map(switches)
    stages.dedup()
    expect stages == [
      "defrosting off off on",
      "dripping off off off",
      "fan_delay on off off",
      "cooling on on off",
    ]

    log = send("a", "DEFROSTS")
    expect log.starts_with("OK 1\n")
    expect field(log, "started_by") == "mechanic" and field(log, "ended_by") == "temperature"
  })
}

test "asking twice before the clock moves gives one defrost" {
  with_server(() => {
    send_all("DEFROST, DEFROST")
    expect has_pairs(send("a", "STATUS"), ["mode=idle", "heater=off", "defrost_in=0:00:00"])

    send_all("WAIT 60")
    expect listed_by("DEFROSTS")
      == ["ended=0:03:08 started_by=mechanic took=0:03:08 ended_by=temperature next_after=4:00:00"]
  })
}

test "a defrost that times out is logged so, and the next one comes after two hours of running" {
  with_server(() => {
    expect field(send("a", "STATUS"), "defrost_in") == "4:00:00"
    expect field(send("a", "WAIT 5"), "defrost_in") == "3:55:01"
    send_all("PLANT dead_heater, DEFROST")
    expect field(send("a", "WAIT 31"), "defrost_in") == "2:00:00"
    expect send("a", "DEFROSTS")
      == "OK 1\nended=0:35:00 started_by=mechanic took=0:30:00 ended_by=time_limit next_after=2:00:00"

    send_all("REPAIR dead_heater, WAIT 360")
    log = send("a", "DEFROSTS")
    next = log.lines()[2]
    expect field(next, "started_by") == "schedule" and field(next, "ended_by") == "temperature"
  })
}

// ## The fans' setting

test "on ON the fans stay off from a defrost until the next run has chilled the coil" {
  with_server(() => {
    send_all("FANS ON, WAIT 14, DEFROST")
    var stages = poll(40).map(switches)
    stages.dedup()
    expect stages == [
      "defrosting off off on",
      "dripping off off off",
      "idle off off off",
      "fan_delay on off off",
      "cooling on on off",
      "idle off on off",
      "cooling on on off",
    ]
  })
}

test "when clients set the fans at once, the fans follow the setting that they all then see" {
  with_server(() => {
    send_all("WAIT 15")
    replies = send_at_once("FANS ON, FANS AUTO, FANS ON")
    expect replies == ["OK", "OK", "OK"]

    fans = field(send("a", "WAIT 1"), "fans")
    for i in 0..3 {
      expect send("client-{i}", "FANS") == "OK setting={if fans == "on" { "on" } else { "auto" }}"
    }
  })
}

// The stages share one cooler, and each needs it as the one before left it.
test "the fans keep running on ON and stop on AUTO, and dead fans are still found" {
  with_server(() => {
    first_the_setting_is_auto()
    then_on_starts_the_fans_in_a_cold_box()
    then_they_run_through_every_cycle()
    then_auto_stops_them_with_the_compressor()
    then_dead_fans_are_still_found()
  })
}

fn first_the_setting_is_auto() {
  expect send("a", "FANS") == "OK setting=auto"
  for request in ["FANS OFF", "FANS ON 5"] {
    expect send("a", request) == "ERR usage FANS [ON|AUTO]"
  }

  expect listed_by("HELP").has("FANS [ON|AUTO]")
}

fn then_on_starts_the_fans_in_a_cold_box() {
  continue_from("0:00:00")
  idle = send("a", "WAIT 15")
  expect has_pairs(idle, ["mode=idle", "compressor=off fans=off", "defrost_in=3:46:26"])
  expect field(send("a", "GAUGES"), "evaporator_amps") == "0.0"

  expect send("a", "fans on") == "OK"
  for client in ["a", "b"] { expect send(client, "FANS") == "OK setting=on" }
  expect send("a", "STATUS") == idle
  expect has_pairs(send("a", "WAIT 1"), [
    "time=0:16:00 mode=idle",
    "compressor=off fans=on heater=off valve=0.0",
    "defrost_in=3:46:26",
  ])
  expect has_pairs(send("a", "GAUGES"), [
    "compressor_amps=0.0 condenser_fan_amps=0.0 evaporator_amps=0.9",
  ])
  expect has_pairs(send("a", "TREND 1 1"), ["run=0:00:00", "starts=0"])
}

// The setting is ON already, and sending it again changes nothing.
fn then_they_run_through_every_cycle() {
  continue_from("0:16:00")
  send_all("FANS ON")
  statuses = List.filled_by(104, _ => {
    status = send("a", "WAIT 1")
    expect first_cause() is none
    status
  })

  expect stages_in(statuses) == Set.of(["cooling on on off", "idle off on off"])
  expect send("a", "EVENTS") == "OK 0"
}

fn then_auto_stops_them_with_the_compressor() {
  continue_from("2:00:00")
  send_all("FANS AUTO")
  expect send("a", "FANS") == "OK setting=auto"
  expect stages_in(poll(60)) == Set.of(["cooling on on off", "idle off off off"])
}

fn then_dead_fans_are_still_found() {
  continue_from("3:00:00")
  send_all("FANS ON, PLANT dead_condenser_fan")
  statuses = poll(30)
  expect statuses.all(status => field(status, "fans") == "on")
  expect stages_in(statuses).has("high_pressure off on off")
  expect first_cause() == "dead_condenser_fan"

  send_all("REPAIR dead_condenser_fan, PLANT dead_evaporator_fan")
  expect field(send("a", "WAIT 30"), "fans") == "on"
  expect field(send("a", "GAUGES"), "evaporator_amps") == "0.0"
  expect first_cause() == "dead_evaporator_fan"
}
