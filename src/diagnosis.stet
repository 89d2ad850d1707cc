// Ranks the likely causes of poor cooling. It's given only what the instruments have shown, so it
// can't know what was planted.
//
// Each cause has a symptom, which others may share, and a check that tells it from those others.
// The symptom alone gets a cause onto the list, and the check puts it on top.
import ./controller { cut_in, cut_out }
import ./evidence { Evidence, Sample, WarmUp }
import ./schedule { Defrost }
import ./signals { Load, Sensors }
import ./units { Reading }

const symptom_points = 35.0
const check_points = 65.0
const min_score = 20

// Of two causes with the same score, the earlier one here is listed first. So a cause comes before
// those that it brings about, as a dead heater does an iced coil.
pub type Cause =
  | door_open
  | dead_condenser_fan
  | dead_evaporator_fan
  | low_refrigerant
  | restricted_drier
  | weak_compressor
  | dead_heater
  | iced_coil
  | dirty_condenser
  | torn_gasket
  | warm_stock

// All that a diagnosis is made from.
pub data Clues {
  now: Int,
  load: Load,
  evidence: Evidence,
  defrost: Defrost?,  // the latest one that has ended
}

// The score is out of 100, and says how well the readings fit. It isn't a probability.
pub data Finding { cause: Cause, score: Int, seen_at: Int, reason: Text }

// Higher scores come first, and a tie goes to the earlier cause.
pub spec fn is_ranked(findings: [Finding]) -> Bool {
  every i in 1..findings.size {
    (above, below) = (findings[i - 1], findings[i])
    above.score > below.score
      or (above.score == below.score and Int(above.cause) <= Int(below.cause))
  }
}

pub fn diagnose(clues: Clues) -> List<Finding> {
  claim is_ranked(result)

  // **The heater** is listed just when its latest reading shows no current, however defrosts end.
  claim result.any(each => each.cause is :dead_heater)
    == (clues.evidence.heating is some(latest) and latest.sensors.evaporator_amps <= 0.0)

  // **The gasket** is only listed from its latest verdict, and is dated by that.
  claim every each in result {
    if each.cause is :torn_gasket { clues.evidence.warm_up?.at == each.seen_at }
  }

  Clues { now, load, evidence, defrost } = clues
  var findings = judge_load(now, load)
  if evidence.run is some(run) {
    findings += judge_feed(run) + judge_high_side(run)
    if run.outputs.fans { findings += judge_airflow(run) }
  }

  if evidence.heating is some(heating) { findings.push(judge_heater(heating, defrost)) }
  if evidence.warm_up is some(warm_up) { findings.push(judge_gasket(warm_up)) }
  ranked(findings)
}

pub fn first_cause(clues: Clues) -> Cause? { diagnose(clues).first()?.cause }

fn ranked(findings: [Finding]) -> List<Finding> {
  claim is_ranked(result)

  // Ranking adds nothing, and loses only what scores under 20.
  claim is_permutation(result, findings.filter(each => each.score >= 20))

  findings.filter(each => each.score >= min_score).sorted_by(each => (-each.score, Int(each.cause)))
}

// `symptom` and `check` are each from 0, for absent, to 1, for unmistakable.
fn finding(cause: Cause, symptom: F64, check: F64, seen_at: Int, reason: Str) -> Finding {
  points = symptom_points * symptom + check_points * check
  score = points.round().to_int(0, 100) else panic("the points add up to 100")
  Finding { cause, score, seen_at, reason }
}

// How far a value has gone from `normal` toward `faulty`, from 0 to 1.
fn degree(value: F64, normal: F64, faulty: F64) -> F64 {
  ((value - normal) / (faulty - normal)).clamp(0.0, 1.0)
}

// The check for a fan or a heater that's switched on. It draws its full current, or none at all.
fn draws_nothing(amps: Reading) -> F64 {
  if amps > 0.0 { 0.0 } else { 1.0 }
}

// ## The causes

fn judge_load(now: Int, load: Load) -> List<Finding> {
  lead = load.food - load.box
  giving_heat = degree(F64(lead), normal: 3.0, faulty: 10.0)
  unsafe = if load.food > 41.0 { giving_heat } else { 0.0 }
  var findings: List<Finding> = [
    finding(:warm_stock, unsafe, giving_heat, now, "the food is {lead} F warmer than the air"),
  ]

  if load.is_door_open {
    warm = degree(F64(load.box), normal: 38.0, faulty: 42.0)
    findings.push(finding(:door_open, warm, 1.0, now, "the door is open, box at {load.box} F"))
  }

  findings
}

// A starved coil is short of refrigerant, unless liquid is backing up behind a blockage.
fn judge_feed(run: Sample) -> List<Finding> {
  sensors = run.sensors
  starved = degree(F64(sensors.superheat()), normal: 14.0, faulty: 28.0)

  // Subcooling is always small when the condenser has little to do, and then it proves nothing.
  subcooling = F64(sensors.subcooling())
  no_liquid = min(
    degree(subcooling, normal: 5.0, faulty: 2.5),
    degree(subcooling / max(split(sensors), 1.0), normal: 0.35, faulty: 0.2),
  )

  drop = sensors.liquid_line - sensors.drier_outlet
  cold_drier = degree(F64(drop), normal: 2.0, faulty: 6.0)

  seen = "superheat {sensors.superheat()} F at {sensors.suction} psig"
  [
    finding(
      :low_refrigerant,
      starved,
      no_liquid,
      run.at,
      "{seen}, subcooling {sensors.subcooling()} F",
    ),
    finding(
      :restricted_drier,
      starved,
      cold_drier,
      run.at,
      "{seen}, {drop} F drop across the drier",
    ),
  ]
}

// A higher suction pressure means more heat to reject, and more work. So the head pressure and the
// amps are judged against what this unit usually shows at that suction pressure.
fn judge_high_side(run: Sample) -> List<Finding> {
  sensors = run.sensors
  split_ratio = split(sensors) / (3.7 + 0.255 * F64(sensors.suction))
  amps_ratio = F64(sensors.compressor_amps) / (2.4 + 0.05 * F64(sensors.suction))

  // When the suction collapses, the head lags behind it. That's only high in proportion.
  high_head = min(
    degree(split_ratio, normal: 1.2, faulty: 1.6),
    degree(split(sensors), normal: 15.0, faulty: 20.0),
  )
  low_head = degree(split_ratio, normal: 0.7, faulty: 0.45)
  low_amps = degree(amps_ratio, normal: 0.72, faulty: 0.6)
  fan_dead = draws_nothing(sensors.condenser_fan_amps)

  head = "head {sensors.head} psig with suction {sensors.suction} psig"
  fan = "{head}, condenser fan at {sensors.condenser_fan_amps} A"
  [
    finding(:dead_condenser_fan, high_head, fan_dead, run.at, fan),
    finding(:dirty_condenser, high_head, high_head * (1.0 - fan_dead), run.at, fan),
    finding(
      :weak_compressor,
      low_head,
      low_amps,
      run.at,
      "{head}, compressor at {sensors.compressor_amps} A",
    ),
  ]
}

// How far the condensing temperature is above the air that cools it.
fn split(sensors: Sensors) -> F64 { F64(sensors.condensing() - sensors.condenser_air) }

// Air that barely moves leaves the coil much colder than it came in. So does the air of a hot
// box, but that leaves above freezing.
fn judge_airflow(run: Sample) -> List<Finding> {
  sensors = run.sensors
  drop = sensors.box - sensors.supply_air
  choked = if sensors.supply_air < 32.0 {
    degree(F64(drop), normal: 10.0, faulty: 16.0)
  } else {
    0.0
  }

  fan_dead = draws_nothing(sensors.evaporator_amps)

  reason = "air drops {drop} F across the coil, evaporator fan at {sensors.evaporator_amps} A"
  [
    finding(:dead_evaporator_fan, choked, fan_dead, run.at, reason),
    finding(:iced_coil, choked, choked * (1.0 - fan_dead), run.at, reason),
  ]
}

// A sound heater runs out of time too if there's enough frost. So the symptom is a defrost that
// timed out for want of current.
fn judge_heater(heating: Sample, defrost: Defrost?) -> Finding {
  claim result.cause is :dead_heater
  claim (result.score >= 20) == (heating.sensors.evaporator_amps <= 0.0)

  amps = heating.sensors.evaporator_amps
  has_timed_out = defrost?.ending == :time_limit
  reason = "heater at {amps} A{if has_timed_out { ", last defrost ran out of time" } else { "" }}"
  heater_dead = draws_nothing(amps)
  symptom = if has_timed_out { heater_dead } else { 0.0 }
  finding(:dead_heater, symptom, heater_dead, heating.at, reason)
}

// No instrument sees the gasket, so this is only ever a symptom, backed by half a check.
fn judge_gasket(warm_up: WarmUp) -> Finding {
  leaky = degree(F64(warm_up.seconds), normal: 630.0, faulty: 540.0)
  reason = "the shut box warmed 3 F in {warm_up.seconds} s, where 720 s is usual"
  finding(:torn_gasket, leaky, leaky / 2.0, warm_up.at, reason)
}

// The gasket's times, and its reason, are for a band of this width.
expect cut_in - cut_out == 3.0
