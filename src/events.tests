// Event n happens at 10 * n seconds.
fn log_of(count: Int) -> EventLog {
  var log = EventLog.new()
  for number in 1..=count { log.add(10 * number, :door_opened) }
  log
}

test "the listings agree with a plain list of every event, at each of their limits" {
  count = each(0, 1, 199, 200, 201, 4_999, 5_000, 5_001, 12_000)
  log = log_of(count)
  all = List.filled_by(count, i => LoggedEvent {
    number: i + 1,
    at: 10 * i + 10,
    event: :door_opened,
  })

  expect log.latest() == all.last_items(200)
  expect log.kept.size() == min(count, 5_000)

  for number in [0, 1, 2, 7_000, 7_001, max(count - 1, 0), count, count + 1, Int.max_value()] {
    above = all.last_items(5_000).filter(logged => logged.number > number)
    expect log.after(number) == above.first_items(200)
  }
}
