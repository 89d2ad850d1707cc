// The logbook's events, numbered from 1 as they happen. An event can be added, and can age out.
import shared_state { Table, Visitor }
import ./alarms { Alarm }
import ./schedule { Ending, Trigger }

const max_kept = 5_000
const max_listed = 200

pub type Event =
  | door_opened
  | door_closed
  | defrost_started(Trigger)
  | defrost_ended(Ending)
  | alarm_began(Alarm)
  | alarm_repeated(Alarm)
  | alarm_ended(Alarm)
  | acknowledged(Alarm)

pub data LoggedEvent { number: Int, at: Int, event: Event }

pub type EventLog {
  pub readonly count: Int = 0,  // This includes the ones that have aged out.
  kept: Table<Int, LoggedEvent> = Table(),  // by number
  pub readonly all: ProofOnly<List<LoggedEvent>> = proof_only([]),  // as if none ever aged out
}
  // Events are numbered from 1, with no number skipped or used twice.
  claim @count == @all.size
  claim every i in 0..@all.size { @all[i].number == i + 1 }

  // Just the latest 5,000 are kept, each as it was logged.
  claim every number: Int {
    @kept.has(number) == (max(@count - 5_000, 0) < number <= @count)
  }
  claim every number in max(@count - 5_000, 0) + 1..=@count {
    @kept.get(number) == @all[number - 1]
  }

pub fn EventLog.new() -> EventLog { EventLog {} }

pub fn EventLog.visit_tables(edit self, edit visitor: Visitor) { @kept.visit(edit visitor) }

pub fn EventLog.add(edit self, at: Int, event: Event) {
  claim @all == old @all + [LoggedEvent { number: @count, at, event }]

  @count += 1
  logged = LoggedEvent { number: @count, at, event }
  @all = proof_only(@all + [logged])
  @kept.put(@count, logged)
  @kept.remove(@count - max_kept)
}

pub fn EventLog.add_all(edit self, at: Int, events: [Event]) {
  for event in events { @add(at, event) }
}

pub fn EventLog.latest(self) -> List<LoggedEvent> {
  claim result == @all[max(@all.size - 200, 0)..]

  @after(max(@count - max_listed, 0))
}

// The oldest events that are kept and numbered above `number`.
pub fn EventLog.after(self, number: Int) -> List<LoggedEvent> {
  spec first = max(min(number, @all.size), max(@all.size - 5_000, 0))
  claim result == @all[first..min(first + 200, @all.size)]

  if number >= @count { return [] }
  skipped = max(number, max(@count - max_kept, 0))
  List.filled_by(min(@count - skipped, max_listed), i => @kept.at(skipped + 1 + i))
}
