// How a scene talks to the server, and reads its replies. A helper that isn't given a connection
// uses "a". Wherever a scene sends several requests, they're one string, with commas between them.
import tasks
import server/scenarios { write_bytes }

with scenarios

// ## Sending

// Sends a request on the named connection, which stays open, and returns the reply.
pub fn send(connection: Str, request: Str) -> Text {
  write_bytes(connection, "{request}\n", 1s).bytes().utf8_lossy().trim_end()
}

// Sends commands in turn, and expects each to be accepted.
pub fn send_all(commands: Str) {
  for command in commands.split_text(", ") {
    reply = send("a", command)
    expect if command.starts_with("WAIT ") { reply.starts_with("OK time=") } else { reply == "OK" }
  }
}

// Sends each request on a connection of its own, all at once, and returns the replies.
pub fn send_at_once(requests: Str) -> List<Text> {
  parts = requests.split_text(", ").list()
  simulate(only: [], () => tasks.map_index(parts.size, i => send("client-{i}", parts[i])))
}

// The lines of a listing, after its count.
pub fn listed_by(request: Str) -> List<Text> {
  reply = send("a", request)
  lines = reply.lines()
  expect lines[0] == "OK {lines.size - 1}"
  lines[1..].map(line => "{line}")
}

// The statuses after each of that many minutes.
pub fn poll(minutes: Size) -> List<Text> { List.filled_by(minutes, _ => send("a", "WAIT 1")) }

// A long scene is told in stages, and each needs the cooler as the one before it left it. So each
// begins with this, which fails at once if a stage has been moved, dropped or made longer.
pub fn continue_from(time: Str) { expect field(send("a", "STATUS"), "time") == time }

// ## Reading a reply

// The value of `name=value` in a reply.
pub fn field(reply: Str, name: Str) -> Text {
  for word in reply.words() {
    if word.strip_prefix("{name}=") is some(value) { return value }
  }

  panic("the reply has no {name}: {reply}")
}

// Whether the line has each of these runs of `name=value` pairs.
pub fn has_pairs(line: Str, runs: [Str]) -> Bool {
  runs.all(pairs => " {line} ".contains(" {pairs} "))
}

// Reads `h:mm:ss`.
pub fn seconds_in(time: Str) -> Int {
  var seconds = 0
  for part in time.split(':') {
    seconds = seconds * 60 + (part.to_int() else panic("not a time"))
  }

  seconds
}

// ## Causes

// The causes that DIAGNOSE lists now, best first.
pub fn listed_causes() -> List<Text> {
  listed_by("DIAGNOSE")[1..].map(line => field(line, "cause"))
}

pub fn first_cause() -> Text? { listed_causes().first() }

// Does what `send_all` does, and returns TREND's cause for each minute that passes.
pub fn causes_through(commands: Str) -> List<Text> {
  var causes = List<Text>()
  for command in commands.split_text(", ") {
    if command.strip_prefix("WAIT ")?.to_int() is some(minutes) {
      for done in 0..minutes by 500 {
        rows = min(minutes - done, 500)
        send_all("WAIT {rows}")
        causes += listed_by("TREND 1 {rows}").map(row => field(row, "cause"))
      }
    } else {
      send_all(command)
    }
  }

  causes
}
