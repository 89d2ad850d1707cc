import ./evidence { Evidence }
import ./signals { Load }

const week = 168 * 3_600

const warm_second = Second {
  box: 45.0,
  food: 42.0,
  is_running: false,
  is_start: false,
  is_heating: false,
  is_door_open: false,
  is_warm: true,
  gauges: none,
  clues: Clues {
    now: 0,
    load: Load { box: 45.0, food: 42.0, is_door_open: false },
    evidence: Evidence.new(),
    defrost: none,
  },
}

fn Trend.record_until(edit self, now: Int) {
  while @seconds < now { @record(warm_second) }
}

// The bounds of the periods that TREND lists, found by trying each one since 0:00:00.
fn expected_bounds(now: Int, minutes: Int, rows: Int) -> List<(Int, Int)> {
  var bounds = List<(Int, Int)>(), from = 0
  while from < now {
    if now - from <= week { bounds.push((from, min(from + 60 * minutes, now))) }
    from += 60 * minutes
  }

  copy bounds.last_items(rows)
}

test "a period is listed from its first second until it began over 168 hours ago" {
  var trend = Trend.new()
  for now in [
    0,
    1,
    59,
    60,
    61,
    3_600,
    week - 1,
    week,
    week + 1,
    week + 60,
    week + 61,
    week + 3_601,
  ] {
    trend.record_until(now)
    expect trend.minutes.size() <= 168 * 60

    for minutes in [1, 7, 21, 60, 1_439, 1_440] {
      for rows in [1, 2, 500] {
        periods = trend.periods(minutes, rows)
        expect periods.map(period => (period.from, period.to))
          == expected_bounds(now, minutes, rows)
        expect periods.all(period => period.warm_seconds == period.to - period.from)
      }
    }
  }
}
