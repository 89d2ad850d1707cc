// Tries the built server, for what a simulation can't show: real sockets, speed and memory.
// It runs with the program's path in PROGRAM and a free port in PORT.
import exec
import net
import settings

fn main() {
  program = Env.get("PROGRAM") else panic("PROGRAM isn't set")
  port = settings.port("PORT") else panic("PORT isn't set")
  command = exec.any_program(program, ["--listen", "127.0.0.1:{port}", "--speed", "0"])
  :started(server) = exec.start(command, exec.Start { output: :pipe, error: :inherit })
    else panic("the server didn't start")
  if Exec.stream(server, :output)?.next() is none { panic("the server didn't start") }

  // A hundred clients each wait a day at once.
  var clients = List<net.Conn>()
  for _ in 0..100 { clients.push(net.connect("127.0.0.1", port)) }
  for client in clients { client.add("WAIT 1440\n".bytes) }
  for client in clients { check_reply(client, "OK time=") }

  mechanic = net.connect("127.0.0.1", port)
  ask(mechanic, "STATUS", "OK time=2400:00:00")

  // A fault is found, and its warm minutes outlast the alarm.
  ask(mechanic, "PLANT dead_evaporator_fan", "OK")
  ask(mechanic, "WAIT 1440", "ringing=1")
  ask(mechanic, "DIAGNOSE", "cause=dead_evaporator_fan score=100")
  ask(mechanic, "ACK food_warm", "OK")
  ask(mechanic, "WARM", "ongoing=yes")

  // The most stock that fits, as hot as it can be, for the longest wait.
  for _ in 0..20 { ask(mechanic, "STOCK 100 165", "OK") }
  ask(mechanic, "STOCK 1 33", "ERR no_space")
  ask(mechanic, "WAIT 1440", "OK time=2448:00:00")
  ask(mechanic, "STATUS".pad_end(256), "OK time=2448:00:00")

  // The longest listings, from a logbook that's full.
  for _ in 0..2_500 {
    for request in ["DOOR OPEN", "DOOR CLOSE"] { ask(mechanic, request, "OK") }
  }

  ask_for_lines(mechanic, "TREND 20 500", 500)
  ask_for_lines(mechanic, "TREND 1440 500", 7)
  ask_for_lines(mechanic, "EVENTS", 200)
  ask_for_lines(mechanic, "EVENTS 0", 200)

  // A script sends all of its requests at once, and is answered as it goes. They take seconds.
  script = net.connect("127.0.0.1", port)
  ask(script, "STATUS{"\nWAIT 1440".repeat(100)}", "OK time=2448:00:00")
  mechanic.add("STATUS\n".bytes)
  if next_reply(mechanic).starts_with("OK time=4848:") { panic("a reply was held to the end") }

  // A shutdown doesn't wait for 400 days to be worked through.
  for _ in 0..300 { clients.push(net.connect("127.0.0.1", port)) }
  for client in clients { ask(client, "STATUS", "OK time=") }
  for client in clients { client.add("WAIT 1440\n".bytes) }
  ask(mechanic, "STATUS", "OK time=")  // By now they're under way.
  if exec.stop(server, :term, 8s) is not :exited(0) { panic("the server didn't stop cleanly") }
}

fn ask(client: net.Conn, request: Str, expected: Str) {
  client.add("{request}\n".bytes)
  check_reply(client, expected)
}

// A long reply can arrive in pieces.
fn ask_for_lines(client: net.Conn, request: Str, count: Int) {
  client.add("{request}\n".bytes)
  var reply = next_reply(client)
  while not reply.contains("\n") { reply.add(next_reply(client)) }
  if not reply.starts_with("OK {count}\n") { panic("expected {count} lines, but got {reply}") }
  while reply.count("\n") <= count { reply.add(next_reply(client)) }
}

fn check_reply(client: net.Conn, expected: Str) {
  reply = next_reply(client)
  if not reply.contains(expected) { panic("expected {expected}, but got {reply}") }
}

fn next_reply(client: net.Conn) -> Text {
  (client.next() else panic("the server closed the connection")).utf8_lossy()
}
