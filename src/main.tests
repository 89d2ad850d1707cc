// These tests are scenes, which run the real main on a simulated network and clock. The ones here
// are about the server itself. Those about the cooler are in scenes/, with a file for each subject.
import server/scenarios { checkpoint, send_sigterm, wait, write_bytes }
import ./scenes/client { field, send, send_at_once }

with scenarios

// Its clock is stopped, so that only WAIT moves it.
pub fn with_server(scenario: fn()) { at_speed("0", scenario) }

pub fn at_speed(speed: Str, scenario: fn()) {
  scenarios.run(main, settings: ["--listen", "127.0.0.1:8090", "--speed", speed], scenario)
}

// ## The clock

test "clients share one cooler" {
  with_server(() => {
    expect field(send("a", "STATUS"), "time") == "0:00:00"
    after_waiting = send("a", "WAIT 90")
    expect field(after_waiting, "time") == "1:30:00"
    expect send("b", "STATUS") == after_waiting
  })
}

test "the cooler runs by itself between polls, at the speed that was asked for" {
  at_speed("60", () => {
    wait(10.5s)
    expect field(send("a", "STATUS"), "time") == "0:10:00"
    expect field(send("a", "WAIT 60"), "time") == "1:10:00"
    wait(2s)
    expect field(send("a", "STATUS"), "time") == "1:12:00"
  })
}

test "clients that wait at once each move the clock" {
  with_server(() => {
    replies = send_at_once("WAIT 1, WAIT 1, WAIT 1")
    expect replies.map(reply => field(reply, "time")).sorted() == ["0:01:00", "0:02:00", "0:03:00"]
  })
}

test "long waits that overlap add up" {
  with_server(() => {
    _ = send_at_once("WAIT 60, WAIT 61, WAIT 180")
    expect field(send("a", "STATUS"), "time") == "5:01:00"
  })
}

// ## Requests

test "HELP lists the commands, and each one is understood" {
  with_server(() => {
    reply = send("a", "HELP")
    lines = reply.lines()
    expect lines[0] == "OK 18" and lines.size == 19
    for usage in lines[1..] {
      answer = send("a", usage.cut(' ').0)
      expect answer.starts_with("OK") or answer == "ERR usage {usage}"
    }
  })
}

test "a wrong argument or a blank line leaves the connection open" {
  with_server(() => {
    expect send("a", "WAIT 0") == "ERR usage WAIT minutes (1 to 1440)"
    expect field(send("a", "\r\nSTATUS\r"), "time") == "0:00:00"
  })
}

test "a word too many is refused, and a number may have a plus sign or leading zeros" {
  with_server(() => {
    expect send("a", "STATUS now") == "ERR usage STATUS"
    expect field(send("a", "WAIT +5"), "time") == "0:05:00"
    expect field(send("a", "WAIT 005"), "time") == "0:10:00"
  })
}

test "a line that isn't a command closes the connection, and the lines after it aren't run" {
  with_server(() => {
    reply = write_bytes("stranger", "HELLO\nWAIT 5\n", 1s)
    expect reply.bytes().starts_with("ERR unknown")
    expect reply.is_closed()
    expect field(send("a", "STATUS"), "time") == "0:00:00"
  })
}

test "a line that's too long is refused" {
  with_server(() => { expect send("a", "STATUS".pad_end(257)) == "ERR too_long" })
}

// ## Connections

test "a connection is closed after 15 idle minutes, and no sooner" {
  with_server(() => {
    expect send("a", "STATUS").starts_with("OK")
    wait(14m + 50s)
    expect not write_bytes("a", "", 1s).is_closed()
    wait(20s)
    expect write_bytes("a", "", 1s).is_closed()
  })
}

test "a shutdown doesn't wait for an idle client, or for the clock" {
  at_speed(each("0", "60"), () => {
    expect send("a", "STATUS").starts_with("OK")
    since = checkpoint()
    send_sigterm()
    expect since.exit_codes() == [0]
    expect checkpoint().at - since.at < 1_000
  })
}
