test "with no cooling, the food follows the air up to the kitchen's temperature" {
  var room = Room.new()
  for _ in 0..3_600 { room.step() }
  expect 36.5 < room.warmest_food() < room.air < 50.0

  for _ in 0..10 * 24 * 3_600 { room.step() }
  expect 79.9 < room.warmest_food() < room.air <= 80.0
}
