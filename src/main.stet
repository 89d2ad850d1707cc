// cooler --listen HOST:PORT [--speed N]
//
// A simulated walk-in cooler and its controller, behind a line protocol. README.md lists the
// commands.

import cli
import net
import shared_state
import tasks
import server/listener
import ./circuit { Circuit }
import ./coil { Coil }
import ./commands
import ./cooler { Cooler }
import ./faults { Faults }
import ./plant { Plant }
import ./queries
import ./state { Shared, Speed }
import ./talk

// Plant.step holds the rules for the equipment, and nothing goes around it.
claim never uses Circuit.step except [Plant.step]
claim never uses Coil.step except [Plant.step]

// Only a command asks for a defrost in the mechanic's name.
claim never uses Cooler.request_defrost except [commands.run]

// Only the physics, and the reply to FAULTS, may ask what's planted.
claim never uses Faults.has except [Plant.step, queries.fault_line]

// No second cooler is made, with a clean record. Only a command or the clock changes the first, and
// each of those claims that the record doesn't shrink.
claim never uses Cooler.new except [state.new]
claim never uses shared_state.change except [talk.change, state.tick]

data Options is cli.Cli {
  listen: net.Address,  // where clients connect
  // simulated seconds in each real one
  speed: Speed = 1,
}

// The exit code is 2 for a bad option, and 1 for any other failure.
fn main() {
  // No connection or request gets a cooler of its own.
  claim state.new.calls.size <= 1

  Options { listen: address, speed } = cli.read<Options>("cooler")
  with Shared = state.new() {
    has_listened = listener.serve(
      address.host,
      address.port,
      talk.options,
      port => Console.line("listening on {address.line_with_port(port)}"),
      connection => talk.handle_connection(edit connection),
      talk.send_goodbye,
      background: () => state.keep_time(speed),
    )
    if not has_listened { tasks.quit(1) }
  }
}
