// What DIAGNOSE tells a client.
import server/scenarios
import /src/faults { Fault }
import /src/main { with_server }
import ./client {
  causes_through, field, first_cause, has_pairs, listed_by, listed_causes, seconds_in, send,
  send_all,
}

with scenarios

// ## The ranking

test "the diagnosis says when it has no gauges yet, and then ranks the causes" {
  with_server(() => {
    send_all("PLANT low_refrigerant")
    expect send("a", "DIAGNOSE") == "OK 1\ngauges_read=never gasket_read=never"

    send_all("WAIT 30")
    reply = send("a", "DIAGNOSE")
    lines = reply.lines()
    expect lines[..2] == ["OK 3", "gauges_read=0:29:59 gasket_read=never"]
    expect lines[2].starts_with("cause=low_refrigerant score=100 seen=0:29:59 why=superheat ")
    expect lines[3].starts_with("cause=restricted_drier score=35 ")
  })
}

test "a cause that's judged late is listed first if it scores best" {
  with_server(() => {
    send_all("PLANT dirty_condenser, WAIT 30")
    expect listed_causes() == ["dirty_condenser", "dead_condenser_fan"]
  })
}

test "once a fault has shown, what's planted makes no difference to the diagnosis" {
  fault = each(Fault.all)
  with_server(() => {
    send_all("PLANT {fault.name}, DEFROST, WAIT 180")
    reply = send("a", "DIAGNOSE")
    expect field(reply, "cause") == fault.name

    for verb in ["REPAIR", "PLANT"] {
      for other in Fault.all {
        send_all("{verb} {other.name}")
        expect send("a", "DIAGNOSE") == reply
      }
    }
  })
}

// ## The heater

test "a dead heater scores 65 as soon as it's switched on, and 100 once its defrost has timed out" {
  with_server(() => {
    send_all("PLANT dead_heater, DEFROST, WAIT 1")
    expect listed_by("DIAGNOSE")[1..]
      == ["cause=dead_heater score=65 seen=0:00:59 why=heater at 0.0 A"]

    send_all("WAIT 30")
    expect listed_by("DIAGNOSE")[1..] == [
      "cause=dead_heater score=100 seen=0:30:00 why=heater at 0.0 A, last defrost ran out of time",
    ]
  })
}

// In each run, the coil gathers more frost than a sound heater can melt in 30 minutes.
test "a sound heater isn't blamed for a defrost that times out, which is still reported" {
  (start, hours, each_hour): (Str, Int, Str) = each(
    ("WAIT 1440, PLANT torn_gasket, STOCK 1168 136, WAIT 1440, WAIT 400", 0, ""),
    (
      "PLANT weak_compressor, WAIT 1440, WAIT 1440, REPAIR weak_compressor",
      40,
      "DOOR OPEN, WAIT 1, DOOR CLOSE, WAIT 59",
    ),
    ("DOOR OPEN, WAIT 1440, WAIT 1440", 38, "DOOR OPEN, WAIT 2, DOOR CLOSE, WAIT 58"),
  )
  with_server(() => {
    var causes = causes_through(start)
    for _ in 0..hours { causes += causes_through(each_hour) }
    expect not causes.has("dead_heater") and not listed_causes().has("dead_heater")

    expect listed_by("DEFROSTS").last() is some(line) and field(line, "ended_by") == "time_limit"
    expect listed_by("ALARMS").any(line => has_pairs(line, ["alarm=defrost_timeout", "active=yes"]))
  })
}

test "a mended heater is cleared by its next defrost, though the ice outlasts that" {
  with_server(() => {
    send_all("PLANT dead_heater, WAIT 1440, WAIT 1440, WAIT 1440")
    expect listed_by("DIAGNOSE")[1].starts_with("cause=dead_heater score=100 ")

    send_all("REPAIR dead_heater, WAIT 180")
    expect listed_causes() == ["iced_coil"]
  })
}

// ## The gasket

test "it takes AUTO to find a torn gasket" {
  with_server(() => {
    send_all("FANS ON, PLANT torn_gasket, WAIT 120")
    expect first_cause() is none

    send_all("FANS AUTO, WAIT 120")
    expect first_cause() == "torn_gasket"
  })
}

test "the diagnosis says when the gasket was last judged, which ON holds up until AUTO" {
  with_server(() => {
    expect send("a", "DIAGNOSE") == "OK 1\ngauges_read=never gasket_read=never"

    send_all("PLANT torn_gasket, WAIT 120")
    found = listed_by("DIAGNOSE")
    expect found[0] == "gauges_read=1:59:59 gasket_read=1:44:49"
    expect has_pairs(found[1], ["cause=torn_gasket", "seen=1:44:49"])

    send_all("FANS ON, REPAIR torn_gasket, WAIT 1440")
    expect field(send("a", "DIAGNOSE"), "gasket_read") == "1:44:49"
    expect listed_causes() == ["torn_gasket"]

    send_all("FANS AUTO, WAIT 120")
    expect seconds_in(field(send("a", "DIAGNOSE"), "gasket_read")) > 26 * 3_600
    expect listed_causes().is_empty()
  })
}

test "with a busy door, the diagnosis says that the gasket has never been judged" {
  with_server(() => {
    send_all("PLANT torn_gasket")
    for _ in 0..180 { send_all("DOOR OPEN, WAIT 1, DOOR CLOSE, WAIT 7") }
    expect field(send("a", "DIAGNOSE"), "gasket_read") == "never"
  })
}

test "a torn gasket stays first while a large cold delivery settles, and is cleared once it's mended" {
  delivery = each("2000 35", "2000 33", "2000 37", "1000 34")
  with_server(() => {
    send_all("PLANT torn_gasket, WAIT 120, STOCK {delivery}")
    expect causes_through("WAIT 1440") == List<Text>.filled(1_440, "torn_gasket")

    send_all("REPAIR torn_gasket, WAIT 180")
    expect listed_causes().is_empty()
  })
}

test "a sound gasket isn't blamed for the last of a large delivery's heat" {
  (fault_and_delivery, recovery) = each(
    (
      "PLANT low_refrigerant, WAIT 154, STOCK 2000 40, WAIT 448",
      "REPAIR low_refrigerant, WAIT 194, DEFROST, WAIT 77",
    ),
    (
      "FANS ON, PLANT weak_compressor, WAIT 264, STOCK 2000 40, WAIT 307",
      "REPAIR weak_compressor, WAIT 215, FANS AUTO, DEFROST, WAIT 72",
    ),
  )
  with_server(() => {
    causes = causes_through("{fault_and_delivery}, {recovery}")
    expect listed_causes().is_empty()
    expect not (causes + causes_through("WAIT 1440")).has("torn_gasket")
  })
}

test "a small delivery doesn't hold up the gasket's verdict" {
  with_server(() => {
    send_all("PLANT torn_gasket, STOCK 100 45, WAIT 720")
    expect first_cause() == "torn_gasket"
  })
}

// README.md gives this as a limit of the diagnosis.
test "a very cold delivery of 500 pounds can hide a torn gasket for a while" {
  with_server(() => {
    send_all("PLANT torn_gasket, WAIT 253, STOCK 500 33, WAIT 60")
    expect listed_by("DIAGNOSE") == ["gauges_read=5:12:59 gasket_read=4:26:10"]

    send_all("WAIT 120")
    [_, only] = listed_by("DIAGNOSE") else panic("there wasn't one cause")
    expect has_pairs(only, ["cause=torn_gasket score=62"])
  })
}

test "with one pound more, that delivery never hides it" {
  with_server(() => {
    send_all("PLANT torn_gasket, WAIT 253, STOCK 501 33")
    expect causes_through("WAIT 180") == List<Text>.filled(180, "torn_gasket")
  })
}
