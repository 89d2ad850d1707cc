// Parses a line into a request. Upper and lower case are the same.
import ./alarms { Alarm }
import ./controller { FanSetting }
import ./faults { Fault }
import ./room { Pounds, StockTemperature }
import ./trend { PeriodMinutes, RowCount }

pub type WaitMinutes = Int where 1 <= it <= 1_440
pub type EventNumber = Int where it >= 0

pub type Request = query(Query) | command(Command)

pub type Query =
  | status
  | gauges
  | defrosts
  | faults
  | warm
  | alarms
  | diagnose
  | fans
  | trend(PeriodMinutes, RowCount)
  | latest_events
  | events_after(EventNumber)
  | help

pub type Command =
  | wait(WaitMinutes)
  | door(is_open: Bool)
  | stock(Pounds, StockTemperature)
  | defrost
  | set_fans(FanSetting)
  | plant(Fault)
  | repair(Fault)
  | acknowledge(Alarm)
  | acknowledge_all

pub table Verb | usage: Str {
  status       | "STATUS"
  gauges       | "GAUGES"
  diagnose     | "DIAGNOSE"
  defrosts     | "DEFROSTS"
  faults       | "FAULTS"
  warm         | "WARM"
  alarms       | "ALARMS"
  trend        | "TREND minutes (1 to 1440) rows (1 to 500)"
  events       | "EVENTS [n (0 or more)]"
  ack          | "ACK alarm|ALL (see ALARMS)"
  wait         | "WAIT minutes (1 to 1440)"
  door         | "DOOR OPEN|CLOSE"
  stock        | "STOCK pounds (1 to 2000) degrees (33 to 165)"
  defrost      | "DEFROST"
  fans         | "FANS [ON|AUTO]"
  plant        | "PLANT fault (see FAULTS)"
  repair       | "REPAIR fault (see FAULTS)"
  help         | "HELP"
}

pub type ParseError = unknown | usage(Verb)

pub fn parse(line: [u8]) -> Request fails ParseError {
  text = (line.utf8() else fail ParseError.unknown).lower_ascii()
  words = text.words().list()
  verb = Verb.from_name(words.first() else fail ParseError.unknown) else fail ParseError.unknown
  parse_arguments(verb, words[1..]) else fail ParseError.usage(verb)
}

fn parse_arguments(verb: Verb, arguments: [Str]) -> Request? {
  match (verb, arguments) {
    (:status, []) => :query(:status)
    (:gauges, []) => :query(:gauges)
    (:diagnose, []) => :query(:diagnose)
    (:help, []) => :query(:help)
    (:defrosts, []) => :query(:defrosts)
    (:faults, []) => :query(:faults)
    (:warm, []) => :query(:warm)
    (:alarms, []) => :query(:alarms)
    (:trend, [minutes, rows]) =>
      :query(:trend(try PeriodMinutes.of(try minutes.to_int()), try RowCount.of(try rows.to_int())))
    (:events, []) => :query(:latest_events)
    (:events, [number]) => :query(:events_after(try parse_event_number(number)))
    (:ack, ["all"]) => :command(:acknowledge_all)
    (:ack, [name]) => :command(:acknowledge(try Alarm.from_name(name)))
    (:wait, [minutes]) => :command(:wait(try WaitMinutes.of(try minutes.to_int())))
    (:door, ["open"]) => :command(:door(true))
    (:door, ["close"]) => :command(:door(false))
    (:stock, [pounds, degrees]) => :command(
      :stock(try Pounds.of(try pounds.to_int()), try StockTemperature.of(try degrees.to_int()))
    )
    (:defrost, []) => :command(:defrost)
    (:fans, []) => :query(:fans)
    (:fans, [name]) => :command(:set_fans(try FanSetting.from_name(name)))
    (:plant, [name]) => :command(:plant(try Fault.from_name(name)))
    (:repair, [name]) => :command(:repair(try Fault.from_name(name)))
    else => none
  }
}

// A number that's too large for an Int is above every event's, just as the largest Int is.
fn parse_event_number(word: Str) -> EventNumber? {
  if word.to_int() is some(number) { return EventNumber.of(number) }
  digits = word.trim_prefix("+")
  if digits.is_empty() or not digits.bytes.all(byte => byte.is_digit()) { return none }
  Int.max_value()
}
