// The refrigerant circuit: compressor, condenser, expansion valve and the inside of the coil.
//
// The valve feeds liquid to the coil, the coil boils it, and the compressor pumps the vapor away.
// Every gauge reading follows from the balance of those three flows.
import ./faults { Faults }
import ./r404a { atmosphere, saturation_pressure }
import ./signals { Outputs }
import ./units { step_hours }

pub const condenser_air = 85.0

const displacement = 2.3    // lb/h pumped for each psi of suction pressure
const motor_losses = 700.0  // BTU/h
const heat_per_amp = 630.0  // BTU/h, at 230 V and a power factor of 0.8
const valve_size = 28.0     // lb/h when it's wide open, for each root of a psi across it

const boiling_conductance = 3_000.0  // BTU/h/°F, if the whole coil is wet
const liquid_in_full_coil = 1.5      // lb
const suction_heat_capacity = 2.0    // BTU/°F

const condenser_heat_capacity = 15.0      // BTU/°F
const condenser_conductance = 580.0       // BTU/h/°F
const still_condenser_conductance = 70.0  // The same, with its fan stopped.

const condenser_fan_amps = 0.7

const probe_seconds = 10.0       // How far a probe on a pipe lags.
const equalizing_seconds = 90.0  // How long the suction pressure takes to even out after a stop.

pub type Circuit {
  evaporating: F64 = 38.0,
  condensing: F64 = condenser_air,
  wet_share: F64 = 0.6,  // How much of the coil holds liquid. The rest superheats the vapor.
  pub readonly superheat: F64 = 0.0,
  subcooling: F64 = 0.0,
  drier_drop: F64 = 0.0,
  pub readonly compressor_amps: F64 = 0.0,
  pub readonly fan_amps: F64 = 0.0,
}

pub fn Circuit.new() -> Circuit { Circuit {} }

pub fn Circuit.suction_gauge(self) -> F64 { saturation_pressure(@evaporating) - atmosphere }
pub fn Circuit.head_gauge(self) -> F64 { saturation_pressure(@condensing) - atmosphere }
pub fn Circuit.suction_line(self) -> F64 { @evaporating + @superheat }
pub fn Circuit.liquid_line(self) -> F64 { @condensing - @subcooling }
pub fn Circuit.drier_outlet(self) -> F64 { @liquid_line() - @drier_drop }

// Returns the heat that's drawn from the coil. `coil_outlet` is the temperature of its last, dry
// passes, which is the warmest that the vapor can get.
pub fn Circuit.step(
  edit self,
  outputs: Outputs,
  faults: Faults,
  coil: F64,
  coil_outlet: F64,
) -> F64 {
  suction = saturation_pressure(@evaporating)
  head = saturation_pressure(@condensing)
  warmest_vapor = max(@suction_line(), coil_outlet)
  heat_per_pound = 50.0 - 0.4 * (@liquid_line() - 95.0)

  fed = F64(outputs.valve) / 1_000.0 * valve_size * (head - suction).sqrt() * liquid_supply(faults)
  boiling_heat = boiling_conductance * @wet_share * (coil - @evaporating)
  pumped = if outputs.compressor { pumping_rate(suction, head, faults) } else { 0.0 }
  pumped_heat = pumped * heat_per_pound
  work = if outputs.compressor { motor_losses + 14.0 * pumped * (head / suction).ln() } else { 0.0 }
  @compressor_amps = work / heat_per_amp

  // Liquid that overfills the coil floods back to the compressor.
  liquid_gain = (fed - boiling_heat / heat_per_pound) * step_hours
  @wet_share = min(@wet_share + liquid_gain / liquid_in_full_coil, 1.0)

  @evaporating += (boiling_heat - pumped_heat) * step_hours / suction_heat_capacity
  if not outputs.compressor { @evaporating += (coil - @evaporating) / equalizing_seconds }

  is_fan_turning = outputs.compressor and not faults.has(:dead_condenser_fan)
  @fan_amps = if is_fan_turning { condenser_fan_amps } else { 0.0 }
  rejected_heat = heat_rejection(is_fan_turning, faults) * (@condensing - condenser_air)
  @condensing += (pumped_heat + work - rejected_heat) * step_hours / condenser_heat_capacity

  // Vapor passes through the compressor's valves whenever the suction side is the higher.
  @condensing = max(@condensing, @evaporating)

  superheat = max(coil_outlet - @evaporating, 0.0) * (1.0 - (5.0 * (@wet_share - 1.0)).exp())
  follow(edit @superheat, superheat)
  follow(edit @subcooling, subcooling(@condensing - condenser_air, faults))

  // Those two lag behind the pressures, which mustn't carry a pipe past what warms or cools it.
  @superheat = min(@superheat, max(warmest_vapor - @evaporating, 0.0))
  @subcooling = min(@subcooling, @condensing - condenser_air)

  // Liquid that's forced through a blockage begins to boil there, and cools.
  is_drier_cold = outputs.compressor and faults.has(:restricted_drier)
  follow(edit @drier_drop, if is_drier_cold { 9.0 } else { 0.0 })
  boiling_heat
}

fn follow(edit probe: F64, actual: F64) { probe += (actual - probe) / probe_seconds }

// With either of these faults the valve gets mostly vapor, and passes much less.
fn liquid_supply(faults: Faults) -> F64 {
  faults.leaves(:low_refrigerant, 0.19) * faults.leaves(:restricted_drier, 0.18)
}

// BTU/h/°F
fn heat_rejection(is_fan_turning: Bool, faults: Faults) -> F64 {
  if not is_fan_turning { return still_condenser_conductance }
  condenser_conductance * faults.leaves(:dirty_condenser, 0.4)
}

// This depends on how much liquid lies in the condenser, and can only be part of the `split`
// between the condensing temperature and the air's.
fn subcooling(split: F64, faults: Faults) -> F64 {
  if faults.has(:low_refrigerant) { return min(1.5, 0.1 * split) }
  if faults.has(:restricted_drier) { return min(16.0, 0.95 * split) }
  min(11.0, 0.6 * split)
}

// Pounds an hour. The higher the compression ratio, the more gas stays behind in the cylinder.
fn pumping_rate(suction: F64, head: F64, faults: Faults) -> F64 {
  efficiency = max(1.0 - 0.04 * (head / suction - 1.0), 0.0)
  displacement * suction * efficiency * faults.leaves(:weak_compressor, 0.35)
}
