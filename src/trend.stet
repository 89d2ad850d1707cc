// The logbook's trend: a week of minutes, which are put together to make longer periods.
import shared_state { Table, Visitor }
import ./diagnosis { Cause }
import ./signals { Sensors }
import ./units { Reading }

const kept_minutes = 168 * 60

pub type PeriodMinutes = Int where 1 <= it <= 1_440
pub type RowCount = Int where 1 <= it <= 500

// The readings are from the second's start, and the rest held all through it.
pub data Second {
  box: Reading,
  food: Reading,
  is_running: Bool,
  is_start: Bool,
  is_heating: Bool,
  is_door_open: Bool,
  is_warm: Bool,
  gauges: Sensors?,  // if they were fit for the diagnosis
  cause: Cause?,     // as it ended. It's only worked out for a minute's last second.
}

// The seconds that begin at or after `from`, and before `to`.
pub data Period {
  from: Int,
  to: Int,
  box_min: Reading,
  box_max: Reading,
  food_max: Reading,
  run_seconds: Int,
  heater_seconds: Int,
  door_seconds: Int,
  warm_seconds: Int,
  starts: Int,
  gauges: Sensors?,
  cause: Cause?,
}

pub type Trend {
  pub readonly seconds: Int = 0,

  // By their number on the clock, from 0. The last one may be unfinished.
  minutes: Table<Int, Period> = Table(),
}

pub fn Trend.new() -> Trend { Trend {} }

pub fn Trend.visit_tables(edit self, edit visitor: Visitor) { @minutes.visit(edit visitor) }

pub fn Trend.record(edit self, second: Second) {
  number = @seconds / 60
  period = period_of(@seconds, second)
  if @seconds % 60 == 0 {
    @minutes.put(number, period)
    @minutes.remove(number - kept_minutes)
  } else {
    edit minute = @minutes.at_to_edit(number)
    minute = joined(minute, period)
  }

  @seconds += 1
}

// The latest periods that began within the week, oldest first.
pub fn Trend.periods(self, minutes: PeriodMinutes, rows: RowCount) -> List<Period> {
  minutes_begun = @seconds.ceil_div(60)
  end = minutes_begun.ceil_div(minutes)
  first = max(end - rows, max(minutes_begun - kept_minutes, 0).ceil_div(minutes))
  List.filled_by(end - first, row => {
    from = (first + row) * minutes
    @joined_minutes(from, min(from + minutes, minutes_begun))
  })
}

fn Trend.joined_minutes(self, first: Int, end: Int) -> Period {
  var period = @minutes.at(first)
  for number in first + 1..end { period = joined(period, @minutes.at(number)) }
  period
}

fn period_of(at: Int, second: Second) -> Period {
  Period {
    from: at,
    to: at + 1,
    box_min: second.box,
    box_max: second.box,
    food_max: second.food,
    run_seconds: one_if(second.is_running),
    heater_seconds: one_if(second.is_heating),
    door_seconds: one_if(second.is_door_open),
    warm_seconds: one_if(second.is_warm),
    starts: one_if(second.is_start),
    gauges: second.gauges,
    cause: second.cause,
  }
}

fn one_if(is_so: Bool) -> Int {
  if is_so { 1 } else { 0 }
}

fn joined(earlier: Period, later: Period) -> Period {
  Period {
    from: earlier.from,
    to: later.to,
    box_min: min(earlier.box_min, later.box_min),
    box_max: max(earlier.box_max, later.box_max),
    food_max: max(earlier.food_max, later.food_max),
    run_seconds: earlier.run_seconds + later.run_seconds,
    heater_seconds: earlier.heater_seconds + later.heater_seconds,
    door_seconds: earlier.door_seconds + later.door_seconds,
    warm_seconds: earlier.warm_seconds + later.warm_seconds,
    starts: earlier.starts + later.starts,
    gauges: later.gauges else earlier.gauges,
    cause: later.cause,
  }
}
