fn record_of(temperatures: [Reading]) -> WarmRecord {
  var record = WarmRecord.new()
  for now, food in temperatures { record.step(now, food) }
  record
}

test "each stretch above 41 °F is a spell, with its length and its peak" {
  record = record_of([41.0, 41.1, 45.0, 42.0, 41.0, 36.0, 50.0])
  expect record.past == [Spell { started_at: 1, seconds: 3, peak: 45.0 }]
  expect record.current == Spell { started_at: 6, seconds: 1, peak: 50.0 }
  expect record.total_seconds == 4
}

test "the total still counts the spells that are too old to be listed" {
  var temperatures = List<Reading>()
  for _ in 0..60 { temperatures.extend([45.0, 36.0]) }
  record = record_of(temperatures)
  expect record.total_seconds == 60
  expect record.past.size == 50 and record.past[0].started_at == 20
}
