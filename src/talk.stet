// Handles one connection: it reads each line, parses it, and sends the reply.
import net
import shared_state
import tasks
import server/listener
import ./commands
import ./cooler { after_seconds }
import ./protocol { Command, Request, WaitMinutes }
import ./queries
import ./state { Shared }

const max_line_size = 256

// A person may be typing, so a connection can be idle for longer than usual.
pub const options: listener.Options = listener.Options {
  idle_timeout: 15m,
  request_read_timeout: 60s,
  shutdown_timeout: 4s,
}

pub fn handle_connection(edit connection: listener.Connection) {
  loop {
    connection.mark_idle()  // A shutdown doesn't wait for a connection that is between requests.
    line = connection.read_line(max_line_size)
    if line.trim().is_empty() { continue }

    reply = respond(protocol.parse(line)) catch protocol.ParseError(e) {
      match e {
        // The client may be speaking another protocol, so its later lines mustn't run as commands.
        :unknown => return connection.send("ERR unknown (connect again, and try HELP)\n")
        :usage(verb) => "ERR usage {verb.usage}"
      }
    }

    connection.send("{reply}\n")
    connection.flush()  // Otherwise it's held for the replies after it, which may be long WAITs.
  }
}

fn respond(request: Request) -> Text {
  claim if succeeds and request is :command(:wait(asked)) {
    wait(asked) returned _ and change.calls.size == asked.ceil_div(60)
  }

  match request {
    :query(query) => shared_state.read(Shared, cooler => queries.run(cooler, query))
    :command(:wait(minutes)) => wait(minutes)
    :command(command) => change(command)
  }
}

// A long wait goes an hour at a time, so that other clients are served meanwhile. When a shutdown
// runs out of time, the wait is given up, since nothing of the cooler is saved.
fn wait(minutes: WaitMinutes) -> Text {
  // The parts add up to what was asked for.
  claim before change(part) {
    part is :wait(length) and length == min(60, minutes - 60 * change.calls.size)
  }

  claim if succeeds { change.calls.size == minutes.ceil_div(60) }

  var minutes_left = minutes
  while minutes_left > 60 {
    invariant minutes_left == minutes - 60 * change.calls.size

    _ = change(:wait(60))
    minutes_left -= 60
    if not tasks.yield_now() { fail listener.EndReason.draining }
  }

  change(:wait(minutes_left))
}

fn change(command: Command) -> Text {
  shared_state.change(Shared, (cooler, _) => {
    claim cooler.warmth.total_seconds >= old cooler.warmth.total_seconds
    claim if command is :wait(asked) { identical(cooler, after_seconds(old cooler, asked * 60)) }

    commands.run(edit cooler, command)
  })
}

// The listener calls this whenever a connection ends, unless handle_connection returned normally.
pub fn send_goodbye(socket: net.Conn, reason: listener.EndReason) {
  match reason {
    :full => _ = Net.write(socket, "ERR busy\n")
    :too_long => _ = Net.write(socket, "ERR too_long\n")
    :draining | :idle | :stopped(_) | :closed | :aborted => {}
  }
}
