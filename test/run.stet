// Tries the built server, for what a simulation can't show: real sockets, speed and memory.
// It runs with the program's path in PROGRAM and a free port in PORT.
import exec
import net
import settings

fn main() {
  program = Env.get("PROGRAM") else panic("PROGRAM isn't set")
  port = settings.port("PORT") else panic("PORT isn't set")
  command = exec.any_program(program, ["--listen", "127.0.0.1:{port}"])
  :started(server) = exec.start(command, exec.Start { output: :pipe, error: :inherit })
    else panic("the server didn't start")
  if Exec.stream(server, :output)?.next() is none { panic("the server didn't start") }

  // A hundred clients each wait an hour at once.
  var clients = List<net.Conn>()
  for _ in 0..100 { clients.push(net.connect("127.0.0.1", port)) }
  for client in clients { client.add("WAIT 60\n".bytes) }
  for client in clients { check_reply(client, "OK time=") }

  mechanic = net.connect("127.0.0.1", port)
  ask(mechanic, "STATUS", "OK time=100:00:00")

  if exec.stop(server, :term, 10s) is not :exited(0) { panic("the server didn't stop cleanly") }
}

fn ask(client: net.Conn, request: Str, expected: Str) {
  client.add("{request}\n".bytes)
  check_reply(client, expected)
}

fn check_reply(client: net.Conn, expected: Str) {
  reply = (client.next() else panic("the server closed the connection")).utf8_lossy()
  if not reply.contains(expected) { panic("expected {expected}, but got {reply}") }
}
