// The cold room: its air and shelves, its door, and the food in it.
import ./air { Drawn, saturation_humidity }
import ./faults { Faults }
import ./units { step_hours }

const kitchen_temperature = 80.0
const kitchen_humidity = 0.011

const box_heat_capacity = 200.0  // BTU/°F, for the air, the shelves and the walls' inner skin
const wall_conductance = 60.0    // BTU/h/°F

// The walls and the boxes hold water too, as much as this many pounds of air would.
const moisture_capacity = 300.0

// Pounds of kitchen air that get in each hour. The first includes the staff's quick visits.
const air_through_shut_door = 60.0
const air_through_torn_gasket = 180.0
const air_through_open_door = 700.0

const stored_pounds = 1_500.0
const food_specific_heat = 0.9  // BTU/lb/°F
const food_conductance = 0.3    // BTU/h/°F between a pound of food and the air

const max_deliveries = 20
const max_settling_pounds = 2_000

pub type Pounds = Int where 1 <= it <= max_settling_pounds
pub type StockTemperature = Int where 33 <= it <= 165

// A delivery has its own temperature, so that the cold food around it can't hide how warm it is.
data Delivery { pounds: Pounds, temperature: F64 }

pub data NoSpace {}

pub type Room {
  pub readonly air: F64 = 38.0,
  pub readonly humidity: F64 = 0.0038,
  pub is_door_open: Bool = false,
  stored_food: F64 = 36.5,
  deliveries: List<Delivery> = [],
}

pub fn Room.new() -> Room { Room {} }

pub fn Room.warmest_food(self) -> F64 {
  // It's the temperature of some food, and no food is warmer.
  claim result.is_nan()
    or result == @stored_food
    or @deliveries.any(each => each.temperature == result)
  claim not (@stored_food > result)
  claim every delivery in @deliveries { not (delivery.temperature > result) }

  var warmest = @stored_food
  for delivery in @deliveries { warmest = max(warmest, delivery.temperature) }
  warmest
}

// A delivery is settling until it has reached the stored food's temperature. Until then it counts
// toward the limit on stock.
pub fn Room.settling_pounds(self) -> Int { @deliveries.sum(delivery => delivery.pounds) }

pub fn Room.add_stock(edit self, pounds: Pounds, temperature: StockTemperature) fails NoSpace {
  total_pounds = @settling_pounds() + pounds
  if @deliveries.size >= max_deliveries or total_pounds > max_settling_pounds { fail NoSpace {} }
  @deliveries.push(Delivery { pounds, temperature: F64(temperature) })
}

pub fn Room.step(edit self, drawn: Drawn, faults: Faults) {
  var heat = exchange_with_air(edit @stored_food, stored_pounds, @air) - drawn.heat
  for edit delivery in @deliveries {
    heat += exchange_with_air(edit delivery.temperature, F64(delivery.pounds), @air)
  }

  kitchen_air = @air_through_door(faults)
  heat += (wall_conductance + kitchen_air * air.specific_heat) * (kitchen_temperature - @air)
  @air += heat * step_hours / box_heat_capacity

  // Water that the air can't hold ends up on the floor.
  water = kitchen_air * (kitchen_humidity - @humidity) - drawn.water
  @humidity = min(@humidity + water * step_hours / moisture_capacity, saturation_humidity(@air))

  // Once a delivery is as cold as the stored food, it replaces what the kitchen has used.
  stored_food = @stored_food
  @deliveries.retain(delivery => (delivery.temperature - stored_food).abs() > 0.05)
}

fn Room.air_through_door(self, faults: Faults) -> F64 {
  if @is_door_open { return air_through_open_door }
  if faults.has(:torn_gasket) { air_through_torn_gasket } else { air_through_shut_door }
}

// Moves the food's temperature toward the air's, and returns the heat that the air gains.
fn exchange_with_air(edit food: F64, pounds: F64, air: F64) -> F64 {
  heat_per_pound = food_conductance * (food - air)
  food -= heat_per_pound * step_hours / food_specific_heat
  heat_per_pound * pounds
}
