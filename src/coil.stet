// The outside of the evaporator coil: its metal, its fans, its heater and the frost on it.
import ./air { Drawn, saturation_humidity }
import ./faults { Faults }
import ./signals { Outputs }
import ./units { step_hours }

const freezing = 32.0
const heat_of_condensing = 1_060.0  // BTU/lb
const heat_of_melting = 144.0       // BTU/lb
const ice_specific_heat = 0.5       // BTU/lb/°F

const metal_heat_capacity = 12.0  // BTU/°F
const fin_conductance = 800.0     // BTU/h/°F, at full airflow
const still_airflow = 0.05        // The share of full airflow that moves without the fans.
const half_blocking_frost = 18.0  // The pounds of frost that halve the airflow.
const max_frost = 60.0            // The pounds that fill the space between the fins.

const fan_amps = 0.9
const heater_amps = 6.5
const heat_per_amp = 785.0  // BTU/h, at 230 V

pub type Coil {
  pub readonly temperature: F64 = 30.0,
  pub readonly frost: F64 = 0.0,  // lb
  pub readonly amps: F64 = 0.0,   // for the fans and the heater together
  airflow: F64 = still_airflow,   // as a share of a clean coil's, with its fans running
}

pub fn Coil.new() -> Coil { Coil {} }

// The temperature of the last passes, which only moving air can warm.
pub fn Coil.outlet(self, box_air: F64) -> F64 { @temperature + @airflow * (box_air - @temperature) }

// The temperature of the air that leaves. The slower that air moves, the colder it gets.
pub fn Coil.supply_air(self, box_air: F64) -> F64 {
  @temperature + 0.4 * @airflow * (box_air - @temperature)
}

pub fn Coil.step(
  edit self,
  outputs: Outputs,
  faults: Faults,
  boiling_heat: F64,
  box_air: F64,
  box_humidity: F64,
) -> Drawn {
  are_fans_turning = outputs.fans and not faults.has(:dead_evaporator_fan)
  fan_draw = if are_fans_turning { fan_amps } else { 0.0 }
  heater_draw = if outputs.heater and not faults.has(:dead_heater) { heater_amps } else { 0.0 }
  @amps = fan_draw + heater_draw

  open_share = 1.0 / (1.0 + (@frost / half_blocking_frost).powi(2))
  @airflow = open_share * (if are_fans_turning { 1.0 } else { still_airflow })
  conductance = fin_conductance * @airflow
  from_air = conductance * (box_air - @temperature)

  // Water that lands on a coil above freezing, or on one that is solid ice, runs down the drain.
  excess_humidity = max(box_humidity - saturation_humidity(@temperature), 0.0)
  water = conductance / air.specific_heat * excess_humidity
  frozen = if @temperature < freezing and @frost < max_frost { water } else { 0.0 }
  @frost += frozen * step_hours

  from_water = water * heat_of_condensing + frozen * heat_of_melting
  @add_heat((from_air + from_water + heater_draw * heat_per_amp - boiling_heat) * step_hours)
  Drawn { heat: from_air - fan_draw * heat_per_amp, water }
}

// The coil can't get above freezing until all of its frost has melted.
fn Coil.add_heat(edit self, heat: F64) {
  capacity = metal_heat_capacity + ice_specific_heat * @frost
  @temperature += heat / capacity
  if @temperature <= freezing { return }

  melted = min(@frost, (@temperature - freezing) * capacity / heat_of_melting)
  @frost -= melted
  @temperature -= melted * heat_of_melting / capacity
}
