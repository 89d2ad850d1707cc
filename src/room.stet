// The cold room: its air and shelves, and the food in it.
import ./units { step_hours }

const kitchen_temperature = 80.0

const box_heat_capacity = 200.0  // BTU/°F, for the air, the shelves and the walls' inner skin
const wall_conductance = 60.0    // BTU/h/°F

const stored_pounds = 1_500.0
const food_specific_heat = 0.9  // BTU/lb/°F
const food_conductance = 0.3    // BTU/h/°F between a pound of food and the air

pub type Room { pub readonly air: F64 = 38.0, stored_food: F64 = 36.5 }

pub fn Room.new() -> Room { Room {} }

pub fn Room.warmest_food(self) -> F64 { @stored_food }

pub fn Room.step(edit self) {
  from_food = exchange_with_air(edit @stored_food, stored_pounds, @air)
  from_kitchen = wall_conductance * (kitchen_temperature - @air)
  @air += (from_food + from_kitchen) * step_hours / box_heat_capacity
}

// Moves the food's temperature toward the air's, and returns the heat that the air gains.
fn exchange_with_air(edit food: F64, pounds: F64, air: F64) -> F64 {
  heat_per_pound = food_conductance * (food - air)
  food -= heat_per_pound * step_hours / food_specific_heat
  heat_per_pound * pounds
}
