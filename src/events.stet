// The logbook's events, numbered from 1 as they happen. An event can be added, and can age out.
import shared_state { Table, Visitor }
import ./alarms { Alarm }
import ./schedule { Ending, Trigger }

const max_kept = 5_000
const max_listed = 200

pub type Event =
  | door_opened
  | door_closed
  | defrost_started(Trigger)
  | defrost_ended(Ending)
  | alarm_began(Alarm)
  | alarm_ended(Alarm)
  | acknowledged(Alarm)

pub data LoggedEvent { number: Int, at: Int, event: Event }

pub type EventLog {
  pub readonly count: Int = 0,              // This includes the ones that have aged out.
  kept: Table<Int, LoggedEvent> = Table(),  // by number
}

pub fn EventLog.new() -> EventLog { EventLog {} }

pub fn EventLog.visit_tables(edit self, edit visitor: Visitor) { @kept.visit(edit visitor) }

pub fn EventLog.add(edit self, at: Int, event: Event) {
  @count += 1
  @kept.put(@count, LoggedEvent { number: @count, at, event })
  @kept.remove(@count - max_kept)
}

pub fn EventLog.latest(self) -> List<LoggedEvent> { @after(max(@count - max_listed, 0)) }

// The oldest events that are kept and numbered above `number`.
pub fn EventLog.after(self, number: Int) -> List<LoggedEvent> {
  if number >= @count { return [] }
  skipped = max(number, max(@count - max_kept, 0))
  List.filled_by(min(@count - skipped, max_listed), i => @kept.at(skipped + 1 + i))
}
