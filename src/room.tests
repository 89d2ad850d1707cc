test "with no cooling, the food follows the air up to the kitchen's temperature" {
  var room = Room.new()
  for _ in 0..3_600 { room.step(Drawn {}, Faults.new()) }
  expect 36.5 < room.warmest_food() < room.air < 50.0

  for _ in 0..10 * 24 * 3_600 { room.step(Drawn {}, Faults.new()) }
  expect 79.9 < room.warmest_food() < room.air <= 80.0
}

test "an open door lets in heat and moisture" {
  var shut = Room.new(), open = Room.new()
  open.is_door_open = true
  for _ in 0..600 {
    shut.step(Drawn {}, Faults.new())
    open.step(Drawn {}, Faults.new())
  }

  expect open.air > shut.air + 4.0
  expect open.humidity > shut.humidity
}

test "a small warm delivery isn't hidden by the cold food around it" {
  var room = Room.new()
  room.add_stock(1, 70)
  for _ in 0..600 { room.step(Drawn {}, Faults.new()) }
  expect room.warmest_food() > 65.0
}

test "a delivery stays on the probe until it has cooled, even under a later and colder one" {
  var room = Room.new()
  room.add_stock(10, 70)
  room.add_stock(10, 33)
  for _ in 0..24 * 3_600 {
    before = room.warmest_food()
    room.step(Drawn { heat: 2_500.0 }, Faults.new())
    expect (room.warmest_food() - before).abs() < 0.06
  }

  expect room.deliveries.is_empty()
}

test "the shelves take 2,000 pounds or 20 deliveries, and clear once those have settled" {
  var room = Room.new()
  (count, pounds): (Int, Pounds) = each((2, 1_000), (20, 1))
  for _ in 0..count { room.add_stock(pounds, 70) }
  expect room.add_stock(1, 70) fails NoSpace {}

  for _ in 0..24 * 3_600 { room.step(Drawn {}, Faults.new()) }
  room.add_stock(2_000, 70)
}
