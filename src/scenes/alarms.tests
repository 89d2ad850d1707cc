// The food's record and the alarms, as a client sees and acknowledges them.
import server/scenarios
import /src/main { with_server }
import ./client { field, has_pairs, listed_by, seconds_in, send, send_all, send_at_once }

with scenarios

// ## The food's record

test "warm stock is on the record while it cools, and afterward" {
  with_server(() => {
    expect send("a", "WARM") == "OK 1\nwarm_minutes=0"
    send_all("STOCK 100 50")
    expect field(send("a", "WAIT 45"), "warm_minutes") == "45"
    expect send("a", "WARM")
      == "OK 2\nwarm_minutes=45\nstarted=0:00:00 lasted=0:45:00 peak=50.0 ongoing=yes"

    total = field(send("a", "WAIT 300"), "warm_minutes")
    expect field(send("a", "WARM"), "ongoing") == "no"
    expect field(send("a", "WAIT 60"), "warm_minutes") == total
    expect field(send("a", "WARM"), "warm_minutes") == total and total != "0"
  })
}

test "the warm minutes outlast their alarm, and the list of spells" {
  with_server(() => {
    var warm_seconds = 0
    for _ in 0..60 {
      send_all("STOCK 1 45, WAIT 180, ACK ALL")
      spells = send("a", "WARM")
      latest = spells.lines().last() else panic("there was no reply")
      warm_seconds += seconds_in(field(latest, "lasted"))
    }

    expect send("a", "ALARMS") == "OK 0"
    record = send("a", "WARM")
    expect record.starts_with("OK 51\n")

    total = field(record, "warm_minutes")
    expect total == "{warm_seconds.ceil_div(60)}"
    expect field(send("a", "STATUS"), "warm_minutes") == total
  })
}

test "no warm minute is lost when some clients acknowledge while others wait" {
  with_server(() => {
    send_all("STOCK 100 70")
    _ = send_at_once("WAIT 30, ACK ALL, WAIT 30, ACK food_warm")
    expect field(send("a", "STATUS"), "warm_minutes") == "60"
  })
}

// ## Acknowledging

test "acknowledging the food's alarm leaves its warm minutes, and they go on counting" {
  with_server(() => {
    send_all("STOCK 100 70")
    expect field(send("a", "WAIT 29"), "ringing") == "0"
    expect send("a", "ACK food_warm") == "ERR not_raised"
    expect field(send("a", "WAIT 11"), "ringing") == "1"

    record = send("a", "WARM")
    send_all("ACK {each("food_warm", "ALL")}")
    expect send("a", "ALARMS") == "OK 1\nalarm=food_warm raised=0:30:00 active=yes acknowledged=yes"
    expect send("a", "WARM") == record

    status = send("a", "WAIT 20")
    expect field(status, "warm_minutes") == "60" and field(status, "ringing") == "0"
  })
}

test "acknowledging the door's alarm leaves the food's ringing" {
  with_server(() => {
    send_all("STOCK 100 70, DOOR OPEN")
    expect field(send("a", "WAIT 30"), "ringing") == "2"
    send_all("ACK door_open")
    expect send("a", "ALARMS")
      == [
        "OK 2",
        "alarm=door_open raised=0:10:00 active=yes acknowledged=yes",
        "alarm=food_warm raised=0:30:00 active=yes acknowledged=no",
      ].join("\n")
  })
}

test "an alarm whose trouble is over is listed until its ACK, and is raised anew the next time" {
  with_server(() => {
    send_all("PLANT dead_condenser_fan, WAIT 15")
    expect listed_by("ALARMS") == ["alarm=high_pressure raised=0:06:17 active=no acknowledged=no"]

    send_all("ACK high_pressure")
    expect send("a", "ALARMS") == "OK 0"

    send_all("WAIT 10")
    expect listed_by("ALARMS") == ["alarm=high_pressure raised=0:17:37 active=yes acknowledged=no"]
  })
}

// ## Ringing again

fn repeats() -> List<Text> {
  listed_by("EVENTS").filter(line => line.contains("alarm_repeated"))
}

test "food that's still warm four hours after the ACK that silenced it rings again, each time" {
  with_server(() => {
    send_all("STOCK 2000 70, WAIT 30, ACK ALL, PLANT dead_evaporator_fan, WAIT 100, ACK food_warm")
    expect has_pairs(send("a", "WAIT 139"), ["time=4:29:00", "ringing=0"])
    expect field(send("a", "WAIT 1"), "ringing") == "1"
    expect listed_by("ALARMS") == ["alarm=food_warm raised=0:30:00 active=yes acknowledged=no"]
    expect listed_by("EVENTS").last()
      == "number=5 time=4:30:00 event=alarm_repeated alarm=food_warm"

    expect field(send("a", "WAIT 600"), "ringing") == "1"
    send_all("ACK ALL")
    expect field(send("a", "WAIT 239"), "ringing") == "0"
    expect has_pairs(send("a", "WAIT 1"), ["warm_minutes=1110 ringing=1"])
    expect repeats().map(line => field(line, "time")) == ["4:30:00", "18:30:00"]
  })
}

test "food that cools within the four hours doesn't ring again" {
  with_server(() => {
    send_all("STOCK 200 50, WAIT 30, ACK ALL")
    expect field(send("a", "WAIT 300"), "ringing") == "0"
    expect send("a", "ALARMS") == "OK 0" and repeats().is_empty()
  })
}

test "food that rang again and then cooled needs one more ACK, and its record stays" {
  with_server(() => {
    send_all("STOCK 100 70, WAIT 30, ACK ALL, WAIT 600")
    expect listed_by("ALARMS") == ["alarm=food_warm raised=0:30:00 active=no acknowledged=no"]

    send_all("ACK food_warm")
    expect send("a", "ACK food_warm") == "ERR not_raised"
    expect listed_by("WARM")
      == ["warm_minutes=358", "started=0:00:00 lasted=5:57:32 peak=70.0 ongoing=no"]
  })
}

test "the door's alarm doesn't ring again" {
  with_server(() => {
    send_all("DOOR OPEN, WAIT 10, ACK door_open, WAIT 300")
    expect listed_by("ALARMS").has("alarm=door_open raised=0:10:00 active=yes acknowledged=yes")
  })
}
