test "an alarm outlasts its trouble until it's acknowledged" {
  var alarms = Alarms.new()
  for now, is_active in [false, true, true, false] { alarms.update(:door_open, is_active, now) }
  expect alarms.raised == [Raised { alarm: :door_open, at: 1, is_active: false }]

  alarms.acknowledge(:door_open)
  expect alarms.raised.is_empty()
  expect alarms.acknowledge(:door_open) fails NotRaised {}
}

test "an acknowledged alarm stays listed while its trouble lasts, and rings anew the next time" {
  var alarms = Alarms.new()
  alarms.update(:food_warm, true, 0)
  alarms.acknowledge_all()
  alarms.update(:food_warm, true, 1)
  expect alarms.raised == [Raised { alarm: :food_warm, at: 0, is_acknowledged: true }]

  alarms.update(:food_warm, false, 2)
  expect alarms.raised.is_empty()

  alarms.update(:food_warm, true, 3)
  expect alarms.raised == [Raised { alarm: :food_warm, at: 3 }]
}

test "acknowledging one alarm leaves the others ringing" {
  var alarms = Alarms.new()
  alarms.update(:food_warm, true, 0)
  alarms.update(:door_open, true, 0)
  alarms.acknowledge(:door_open)
  expect alarms.raised.map(raised => raised.is_acknowledged) == [false, true]
}
