// The logbook's trend: a week of minutes, which are put together to make longer periods.
//
// A period's cause is what the diagnosis ranked first as its last second ended. A diagnosis words
// its reasons, which is too slow to do in every second. So a minute is given its cause when it's
// finished, and an unfinished one is diagnosed whenever it's read.
import shared_state { Table, Visitor }
import ./diagnosis { Cause, Clues, first_cause }
import ./growth { has_only_grown }
import ./signals { Sensors }
import ./units { Reading }

const kept_minutes = 168 * 60

pub type PeriodMinutes = Int where 1 <= it <= 1_440
pub type RowCount = Int where 1 <= it <= 500

// The readings are from the second's start, and the rest held all through it.
pub data Second {
  box: Reading,
  food: Reading,
  is_running: Bool,
  is_start: Bool,
  is_heating: Bool,
  is_door_open: Bool,
  is_warm: Bool,
  gauges: Sensors?,  // if they were fit for the diagnosis
  clues: Clues,      // as it ended, which is before any DOOR or STOCK that came after
}

// The seconds that begin at or after `from`, and before `to`.
pub data Period {
  from: Int,
  to: Int,
  box_min: Reading,
  box_max: Reading,
  food_max: Reading,
  run_seconds: Int,
  heater_seconds: Int,
  door_seconds: Int,
  warm_seconds: Int,
  starts: Int,
  gauges: Sensors?,
  cause: Cause?,
}

pub type Trend {
  pub readonly seconds: Int = 0,

  // By their number on the clock, from 0. The last one may be unfinished.
  minutes: Table<Int, Period> = Table(),
  latest_clues: Clues? = none,
  pub readonly all: ProofOnly<List<Second>> = proof_only([]),  // every second since 0:00:00
}
  claim @seconds == @all.size
  claim @latest_clues == @all.last()?.clues

  // Just the minutes that began in the last 168 hours are kept, and each sums up its own seconds.
  claim every number: Int {
    @minutes.has(number) == is_within_week(60 * number, @seconds)
  }
  claim every number: Int {
    if @minutes.get(number) is some(minute) {
      minute.from == 60 * number
        and minute.to == min(minute.from + 60, @seconds)
        and is_sum_of(minute, @all)
        and (minute.to % 60 != 0 or has_closing_cause(minute, @all))
    }
  }

spec fn is_within_week(from: Int, now: Int) -> Bool {
  0 <= from < now and now - from <= 168 * 3_600
}

// Whether the period says what happened in its part of `all`, which is every second since 0:00:00.
pub spec fn is_true_to(period: Period, all: [Second]) -> Bool {
  is_sum_of(period, all) and has_closing_cause(period, all)
}

spec fn is_sum_of(period: Period, all: [Second]) -> Bool {
  0 <= period.from < period.to <= all.size and sums_up(period, all[period.from..period.to])
}

spec fn has_closing_cause(period: Period, all: [Second]) -> Bool {
  0 < period.to <= all.size and period.cause == first_cause(all[period.to - 1].clues)
}

spec fn sums_up(period: Period, seconds: [Second]) -> Bool {
  opaque

  period.run_seconds == seconds.count(second => second.is_running)
    and period.heater_seconds == seconds.count(second => second.is_heating)
    and period.door_seconds == seconds.count(second => second.is_door_open)
    and period.warm_seconds == seconds.count(second => second.is_warm)
    and period.starts == seconds.count(second => second.is_start)
    and seconds.all(second => period.box_min <= second.box <= period.box_max)
    and seconds.all(second => second.food <= period.food_max)
    and seconds.any(second => second.box == period.box_min)
    and seconds.any(second => second.box == period.box_max)
    and seconds.any(second => second.food == period.food_max)
    and period.gauges == seconds.filter_map(second => second.gauges).last()
}

pub fn Trend.new() -> Trend { Trend {} }

pub fn Trend.visit_tables(edit self, edit visitor: Visitor) { @minutes.visit(edit visitor) }

pub fn Trend.record(edit self, second: Second) {
  claim @all == old @all + [second]

  number = @seconds / 60
  period = period_of(@seconds, second)
  @all = proof_only(@all + [second])
  prove @all[period.from..period.to] == [second]
  prove is_sum_of(period, @all)
  if @seconds % 60 == 0 {
    @minutes.put(number, period)
    @minutes.remove(number - kept_minutes)
  } else {
    edit minute = @minutes.at_to_edit(number)
    prove is_sum_of(minute, @all)
    minute = joined(minute, period, @all)
    if minute.to % 60 == 0 { minute.cause = first_cause(second.clues) }
  }

  @latest_clues = second.clues
  @seconds += 1
}

// The latest periods that began within the week, oldest first.
pub fn Trend.periods(self, minutes: PeriodMinutes, rows: RowCount) -> List<Period> {
  claim are_latest_periods(result, 60 * minutes, rows, @seconds)
  claim every period in result { is_true_to(period, @all) }

  minutes_begun = @seconds.ceil_div(60)
  end = minutes_begun.ceil_div(minutes)
  first = max(end - rows, max(minutes_begun - kept_minutes, 0).ceil_div(minutes))
  List.filled_by(end - first, row => {
    from = (first + row) * minutes
    @joined_minutes(from, min(from + minutes, minutes_begun))
  })
}

// Whether these cut up the time until now with no gap or overlap, and go back as far as they may.
pub spec fn are_latest_periods(periods: [Period], length: Int, rows: Int, now: Int) -> Bool {
  if periods.size == 0 { return now == 0 }
  from = periods[0].from
  length > 0
    and from % length == 0
    and is_within_week(from, now)
    and (periods.size == rows or (periods.size < rows and not is_within_week(from - length, now)))
    and periods[periods.size - 1].to == now
    and (every i in 1..periods.size { periods[i].from == periods[i - 1].to })
    and every period in periods { period.to == min(period.from + length, now) }
}

fn Trend.joined_minutes(self, first: Int, end: Int) -> Period {
  proved require first < end and is_within_week(60 * first, @seconds) and 60 * (end - 1) < @seconds
  claim result.from == 60 * first and result.to == min(60 * end, @seconds)
  claim is_true_to(result, @all)

  var period = @minutes.at(first)
  for number in first + 1..end {
    invariant period.from == 60 * first and period.to == min(60 * number, @seconds)
    invariant is_sum_of(period, @all)  // It sums up the minutes that have been joined so far.
    invariant period.to % 60 != 0 or has_closing_cause(period, @all)

    period = joined(period, @minutes.at(number), @all)
  }

  if period.to % 60 != 0 and @latest_clues is some(clues) { period.cause = first_cause(clues) }
  period
}

fn period_of(at: Int, second: Second) -> Period {
  claim sums_up(result, [second])

  Period {
    from: at,
    to: at + 1,
    box_min: second.box,
    box_max: second.box,
    food_max: second.food,
    run_seconds: one_if(second.is_running),
    heater_seconds: one_if(second.is_heating),
    door_seconds: one_if(second.is_door_open),
    warm_seconds: one_if(second.is_warm),
    starts: one_if(second.is_start),
    gauges: second.gauges,
    cause: none,
  }
}

fn one_if(is_so: Bool) -> Int {
  if is_so { 1 } else { 0 }
}

fn joined(earlier: Period, later: Period, all: ProofOnly<List<Second>>) -> Period {
  proved require is_sum_of(earlier, all) and is_sum_of(later, all) and earlier.to == later.from
  claim result.from == earlier.from and result.to == later.to and is_sum_of(result, all)
  claim result.cause == later.cause

  // Counts and extremes over the whole follow from those over its two parts.
  prove all[earlier.from..later.to] == all[earlier.from..earlier.to] + all[later.from..later.to]
  Period {
    from: earlier.from,
    to: later.to,
    box_min: min(earlier.box_min, later.box_min),
    box_max: max(earlier.box_max, later.box_max),
    food_max: max(earlier.food_max, later.food_max),
    run_seconds: earlier.run_seconds + later.run_seconds,
    heater_seconds: earlier.heater_seconds + later.heater_seconds,
    door_seconds: earlier.door_seconds + later.door_seconds,
    warm_seconds: earlier.warm_seconds + later.warm_seconds,
    starts: earlier.starts + later.starts,
    gauges: later.gauges else earlier.gauges,
    cause: later.cause,
  }
}

// So a finished period reads the same whenever it's asked for, until it ages out.
pub proof fn later_seconds_change_no_period(
  first: Period,
  again: Period,
  before: [Second],
  after: [Second],
) {
  require has_only_grown(before, after), first.from == again.from, first.to == again.to
  require is_true_to(first, before), is_true_to(again, after)
  claim first == again
}
