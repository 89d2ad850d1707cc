// These tests run the controller against the simulated plant. They change it by the cooler's own
// methods, as a command does, and only reach into it for what no command can do.
import ./faults { Fault }
import ./helpers { each_mix_of_faults, is_alarm_active }

const minute = 60
const hour = 3_600
const day = 24 * hour

// Runs until the compressor has been on for this long.
fn Cooler.run_into_cycle(edit self, seconds: Int) {
  var on_seconds = 0
  for _ in 0..6 * hour {
    @step()
    on_seconds = if @controller.outputs.compressor { on_seconds + 1 } else { 0 }
    if on_seconds == seconds { return }
  }

  panic("the compressor never ran that long")
}

test "a healthy cooler holds its food at 36 to 37 °F, with a few starts an hour" {
  var cooler = Cooler.new(), starts = 0
  for _ in 0..6 * hour {
    was_running = cooler.controller.outputs.compressor
    cooler.step()
    if cooler.controller.outputs.compressor and not was_running { starts += 1 }
    expect 36.0 <= cooler.plant.sensors().food <= 37.0
  }

  expect 2 * 6 <= starts <= 4 * 6
  expect 1.0 < cooler.plant.coil.frost < 5.0
}

test "the valve settles the superheat near its target, and the gauges look normal" {
  var cooler = Cooler.new()
  cooler.run(hour)
  cooler.run_into_cycle(5 * minute)
  sensors = cooler.plant.sensors()
  expect 7.0 <= sensors.superheat() <= 9.0
  expect 8.0 <= sensors.subcooling() <= 12.0
  expect 55.0 <= sensors.suction <= 65.0
  expect 235.0 <= sensors.head <= 265.0
}

test "warm stock is cooled" {
  var cooler = Cooler.new()
  cooler.add_stock(300, 70)
  cooler.run(12 * hour)
  expect cooler.plant.sensors().food < 39.0
}

test "a scheduled defrost clears the frost" {
  var cooler = Cooler.new()
  while cooler.defrosts.is_empty() { cooler.step() }
  expect cooler.defrosts[0].defrost is Defrost { trigger: :schedule, ending: :temperature, .. }
  expect cooler.plant.coil.frost == 0.0
}

test "after a defrost, no current reaches the fans until the coil is cold again" {
  var cooler = Cooler.new()
  cooler.request_defrost()
  while cooler.defrosts.is_empty() { cooler.step() }
  expect cooler.plant.sensors().coil > 45.0

  while cooler.plant.sensors().coil > 30.0 {
    cooler.step()
    expect cooler.plant.sensors().evaporator_amps == 0.0
  }

  cooler.step()
  expect cooler.plant.sensors().evaporator_amps == 0.9
}

test "the log keeps the latest twenty defrosts" {
  var cooler = Cooler.new()
  for _ in 0..22 {
    cooler.request_defrost()
    cooler.run(hour)
  }

  expect cooler.defrosts.map(logged => logged.ended_at / hour) == List.filled_by(20, i => i + 2)
}

test "the interval settles where a defrost takes fifteen minutes" {
  var cooler = Cooler.new()
  cooler.run(8 * day)
  latest = cooler.defrosts.last() else panic("there was no defrost")
  expect 14 * minute < latest.defrost.seconds < 16 * minute
  expect 7 * hour < latest.next_interval < 9 * hour
}

test "a door that's opened often brings the defrosts closer together" {
  var busy = Cooler.new()
  busy.run(4 * day)
  quiet_interval = busy.controller.defroster.interval
  for _ in 0..3 * 48 {
    busy.move_door(true)
    busy.run(3 * minute)
    busy.move_door(false)
    busy.run(27 * minute)
  }

  expect busy.controller.defroster.interval < quiet_interval - 2 * hour
}

// ## Faults

fn with_faults(faults: [Fault]) -> Cooler {
  var cooler = Cooler.new()
  for fault in faults { cooler.plant_fault(fault) }
  cooler
}

fn gauges_with(fault: Fault) -> Sensors {
  var cooler = with_faults([fault])
  cooler.run(2 * hour)
  cooler.run_into_cycle(5 * minute)
  cooler.plant.sensors()
}

test "low refrigerant: low suction, high superheat and almost no subcooling" {
  gauges = gauges_with(:low_refrigerant)
  expect gauges.suction < 35.0 and gauges.superheat() > 30.0 and gauges.subcooling() < 3.0
}

test "a restricted drier: the same, but with subcooling, and a cold drier" {
  gauges = gauges_with(:restricted_drier)
  expect gauges.suction < 35.0 and gauges.superheat() > 30.0 and gauges.subcooling() > 9.0
  expect gauges.liquid_line - gauges.drier_outlet > 5.0
}

test "when a starved compressor stops, the suction line gets no warmer than the box" {
  var cooler = with_faults([:low_refrigerant])
  cooler.run(hour)
  cooler.request_defrost()
  cooler.run(15)
  sensors = cooler.plant.sensors()
  expect sensors.suction_line <= sensors.box
}

test "a weak compressor: high suction, low head and low amps" {
  gauges = gauges_with(:weak_compressor)
  expect gauges.suction > 68.0 and gauges.head < 225.0 and gauges.compressor_amps < 3.0
}

test "a dirty condenser: high head and high amps" {
  gauges = gauges_with(:dirty_condenser)
  expect 310.0 < gauges.head < 400.0 and gauges.compressor_amps > 6.0
}

test "a dead evaporator fan: low suction without high superheat" {
  gauges = gauges_with(:dead_evaporator_fan)
  expect gauges.suction < 35.0 and gauges.superheat() < 10.0 and gauges.evaporator_amps == 0.0
}

test "a dead condenser fan trips the high-pressure switch" {
  var cooler = with_faults([:dead_condenser_fan])
  cooler.run(10 * minute)
  expect cooler.controller.is_head_high and not cooler.controller.is_suction_low

  at_trip = cooler.evidence.run else panic("the gauges weren't kept")
  expect at_trip.sensors.head >= 425.0 and at_trip.sensors.condenser_fan_amps == 0.0
}

test "a torn gasket makes more frost" {
  var torn = with_faults([:torn_gasket]), sound = Cooler.new()
  torn.run(4 * hour)
  sound.run(4 * hour)
  expect torn.plant.coil.frost > 1.5 * sound.plant.coil.frost
}

test "a torn gasket makes the box warm up faster between runs" {
  var torn = with_faults([:torn_gasket]), sound = Cooler.new()
  torn.run(2 * hour)
  sound.run(2 * hour)
  expect torn.evidence.warm_up is some(quick) and quick.seconds < 9 * minute
  expect sound.evidence.warm_up is some(slow) and slow.seconds > 11 * minute
}

test "with a dead heater the coil ices up, and after the repair the cooler clears it by itself" {
  var cooler = with_faults([:dead_heater])
  cooler.run(10 * day)
  expect cooler.plant.coil.frost > 40.0 and cooler.plant.sensors().food > 41.0
  expect cooler.defrosts.all(logged => logged.defrost.ending is :time_limit)

  cooler.repair_fault(:dead_heater)
  cooler.run(2 * day)
  expect cooler.plant.coil.frost < 10.0 and cooler.plant.sensors().food < 37.5
}

// ## Alarms

fn Cooler.has_raised(self, alarm: Alarm) -> Bool {
  @alarms.raised.any(raised => raised.alarm == alarm)
}

test "a healthy cooler raises no alarm, and its defrosts never warm the food" {
  var cooler = Cooler.new()
  cooler.run(3 * day)
  expect cooler.alarms.raised.is_empty() and cooler.warmth.total_seconds == 0
}

test "the door's alarm rings after ten minutes" {
  var cooler = Cooler.new()
  cooler.move_door(true)
  cooler.run(10 * minute - 1)
  expect not cooler.has_raised(:door_open)

  cooler.run(1)
  expect cooler.has_raised(:door_open)
}

test "shutting the door starts its ten minutes again" {
  var cooler = Cooler.new()
  for _ in 0..2 {
    cooler.move_door(true)
    cooler.run(9 * minute)
    cooler.move_door(false)
    cooler.run(1)
  }

  expect not cooler.has_raised(:door_open)
}

test "short warm spells add up on the record, but don't ring the food's alarm" {
  var cooler = Cooler.new()
  for _ in 0..3 {
    cooler.add_stock(1, 70)
    cooler.run(20 * minute)
    cooler.plant.room = room.Room.new()  // No delivery cools that fast, so take it out.
    cooler.run(minute)
  }

  expect cooler.warmth.total_seconds == 60 * minute and not cooler.has_raised(:food_warm)
}

test "the food's alarm repeats only if its trouble outlasts the four hours, and is then kept listed" {
  var cooler = Cooler.new()
  cooler.add_stock(10, 70)
  var unheeded = copy cooler
  unheeded.run(30 * minute)
  while is_alarm_active(unheeded.alarms, :food_warm) { unheeded.step() }

  seconds_past = each(0, 1)
  cooler.run(unheeded.seconds - 4 * hour - seconds_past)
  cooler.acknowledge(:food_warm)
  cooler.run(4 * hour + seconds_past)
  events = cooler.events.latest().map(logged => logged.event)
  expect events.count(event => event is :alarm_repeated(_)) == seconds_past
  expect cooler.has_raised(:food_warm) == (seconds_past == 1)
  expect not is_alarm_active(cooler.alarms, :food_warm) and cooler.warmth == unheeded.warmth
}

test "a pressure switch raises only its own alarm" {
  (faults, alarm): (List<Fault>, Alarm) = each(
    ([:dead_condenser_fan], :high_pressure),
    ([:low_refrigerant, :restricted_drier], :low_pressure),
  )
  var cooler = with_faults(faults)
  while not cooler.controller.has_tripped() { cooler.step() }
  expect cooler.alarms.raised.map(raised => raised.alarm) == [alarm]
}

test "a timeout's alarm is active until a defrost ends by temperature" {
  var cooler = with_faults([:dead_heater])
  for is_active in [true, false] {
    cooler.request_defrost()
    cooler.run(hour)
    expect cooler.alarms.raised.map(raised => (raised.alarm, raised.is_active))
      == [(:defrost_timeout, is_active)]
    cooler.repair_fault(:dead_heater)
  }
}

test "faults raise their alarms within a day" {
  cases: List<(List<Fault>, Alarm)> = [
    ([:dead_condenser_fan], :high_pressure),
    ([:low_refrigerant, :restricted_drier], :low_pressure),
    ([:dead_heater], :defrost_timeout),
    ([:dead_evaporator_fan], :food_warm),
  ]
  for (faults, alarm) in cases {
    var cooler = with_faults(faults)
    cooler.run(day)
    expect cooler.has_raised(alarm)
  }
}

// ## Diagnosis

fn Cooler.causes(self) -> List<Text> { @diagnose().map(finding => "{finding.cause.name}") }

test "a healthy cooler is never given a cause" {
  var cooler = Cooler.new()
  cooler.set_fans(each(FanSetting.all))
  for _ in 0..2 * day / minute {
    cooler.run(minute)
    expect cooler.causes().is_empty()
  }
}

test "a fault that's planted at any point in a cycle is ranked first, and is gone after its repair" {
  setting = each(FanSetting.all)

  // The gasket is never judged on ON.
  fault = each(Fault.all.filter(fault => setting is :auto or fault is not :torn_gasket))
  var cooler = Cooler.new()
  cooler.set_fans(setting)
  cooler.run(each(0, 65, 70, 75, 80) * minute)
  cooler.plant_fault(fault)
  if fault is :dead_heater { cooler.request_defrost() }
  cooler.run(hour)
  for _ in 0..6 * 60 {
    cooler.run(minute)
    expect cooler.causes().first() == fault.name
  }

  cooler.repair_fault(fault)
  cooler.run(12 * hour)
  expect cooler.causes().is_empty()
}

test "planting a fault tells the diagnosis nothing until the instruments show it" {
  var cooler = Cooler.new()
  cooler.run(hour)
  cooler.plant_fault(each(Fault.all))
  expect cooler.causes().is_empty()
}

test "with any mix of faults, a sound part is never ranked first, or blamed for more than a symptom" {
  planted = each_mix_of_faults()
  var cooler = with_faults(planted)
  cooler.set_fans(each(FanSetting.all))
  for _ in 0..60 {
    cooler.run(minute)
    for rank, finding in cooler.diagnose() {
      is_planted = planted.any(fault => fault.name == finding.cause.name)
      expect is_planted or (rank > 0 and finding.score <= 35)
    }
  }

  // These two show only in a defrost, and in a box that gets cold.
  if planted.any(fault => fault is not :dead_heater | :torn_gasket) {
    expect not cooler.causes().is_empty()
  }
}

test "an open door and hot stock are named, and no part is blamed for them" {
  (is_door_open, has_stock) = each((true, false), (false, true), (true, true))
  var cooler = Cooler.new(), expected = List<Text>()
  cooler.move_door(is_door_open)
  if is_door_open { expected.push("door_open") }
  if has_stock {
    cooler.add_stock(2_000, 165)
    expected.push("warm_stock")
  }

  for _ in 0..120 {
    cooler.run(minute)
    expect cooler.causes() == expected
  }
}

test "an iced coil is ranked under the dead heater that caused it, and first once that's mended" {
  var cooler = with_faults([:dead_heater])
  cooler.run(4 * day)
  expect cooler.causes() == ["dead_heater", "iced_coil", "dead_evaporator_fan"]

  cooler.repair_fault(:dead_heater)
  while not cooler.controller.outputs.heater { cooler.step() }
  cooler.run(minute)
  while cooler.controller.outputs.heater { cooler.step() }
  expect cooler.causes().first() == "iced_coil"
}

test "a dead heater whose defrost has timed out scores 100, on either setting" {
  var cooler = with_faults([:dead_heater])
  cooler.set_fans(each(FanSetting.all))
  cooler.run(hour)
  cooler.request_defrost()
  cooler.run(hour)
  expect cooler.diagnose().first() is some(Finding { cause: :dead_heater, score: 100, .. })
}

test "a mended heater is cleared as soon as it draws current, while its timeout's alarm is still active" {
  var cooler = with_faults([:dead_heater])
  cooler.set_fans(each(FanSetting.all))
  cooler.run(minute)
  cooler.request_defrost()
  cooler.run(hour)
  cooler.repair_fault(:dead_heater)
  cooler.request_defrost()
  cooler.run(minute)
  expect is_alarm_active(cooler.alarms, :defrost_timeout) and cooler.causes().is_empty()
}

test "mending a fan while the compressor runs doesn't put the blame on its coil" {
  (fan, sound): (Fault, Str) =
    each((:dead_condenser_fan, "dirty_condenser"), (:dead_evaporator_fan, "iced_coil"))
  var cooler = Cooler.new()
  cooler.run(4 * minute)
  cooler.plant_fault(fan)
  cooler.run(2 * minute)
  cooler.repair_fault(fan)
  cooler.run(10)
  expect cooler.causes().first() != sound
}

type Pause = Int where 1 <= it <= 20 * minute

// The readings swing for some minutes after a part breaks or is mended, and that's when a mechanic
// looks. The times are too short for the coil to ice up.
test "whenever a fault comes and goes, no other cause is ever ranked first" (pauses: [Pause; 4]) {
  fault = each(Fault.all)
  var cooler = Cooler.new()
  for turn, pause in pauses {
    if turn % 2 == 1 { cooler.plant_fault(fault) } else { cooler.repair_fault(fault) }
    for _ in 0..pause {
      cooler.run(1)
      if cooler.causes().first() is some(first) { expect first == fault.name }
    }
  }
}

// ## Diagnosis and the fans' setting

// The box still reads 35 °F for some seconds after the compressor stops, so the warm-up could be
// timed from there. Nothing is delivered, and only the fans' having run can hold up the verdict.
test "after going back to AUTO within an off cycle, the gasket isn't judged until the next" {
  var cooler = Cooler.new()
  cooler.set_fans(:on)
  while cooler.plant.sensors().box > 35.0 { cooler.step() }

  for _ in 0..minute {
    cooler.step()
    var switched = copy cooler
    switched.set_fans(:auto)
    switched.run_into_cycle(minute)
    expect switched.evidence.warm_up is none

    switched.run(hour)
    expect switched.evidence.warm_up is not none and switched.causes().is_empty()
  }
}

// A large delivery that's only just cold enough warms the box almost as fast as a torn gasket does,
// and a few seconds of the fans make up the difference. The rule for deliveries and the one for the
// fans would each hold up that verdict alone, so this fails only if both are lost.
test "a large delivery's last heat and a moment of the fans don't add up to a torn gasket" {
  var cooler = Cooler.new()
  cooler.set_fans(:on)
  cooler.run(2_231)
  cooler.add_stock(2_000, 76)
  cooler.plant_fault(:dirty_condenser)
  cooler.run(39_343)
  cooler.repair_fault(:dirty_condenser)
  while cooler.plant.sensors().food > 37.2 or cooler.plant.sensors().box > 35.0 { cooler.step() }

  for _ in 0..minute {
    cooler.step()
    var switched = copy cooler
    switched.set_fans(:auto)
    for _ in 0..hour / minute {
      switched.run(minute)
      expect switched.causes().is_empty()
    }
  }
}

test "a torn gasket is found, and a mended one cleared, only on AUTO" {
  var cooler = with_faults([:torn_gasket])
  for causes in [List<Text>(), ["torn_gasket"]] {
    cooler.set_fans(:on)
    cooler.run(3 * hour)
    expect cooler.causes() == causes

    cooler.set_fans(:auto)
    cooler.run(hour)
    expect cooler.causes() != causes
    cooler.repair_fault(:torn_gasket)
  }
}

// On ON the frost melts between runs, so the defrosts are short and the interval grows to 16 hours.
// That's more frost than one defrost can clear, once the fans stop again and the door is in use.
test "a defrost that times out after a spell on ON isn't blamed on a sound heater" {
  setting = each(FanSetting.all)
  var cooler = Cooler.new()
  cooler.set_fans(setting)
  cooler.run(4 * day)
  cooler.set_fans(:auto)
  for at in 0..3 * day / minute {
    cooler.move_door(at % 60 == 0)
    cooler.run(minute)
    expect cooler.causes().first() is none | some("door_open") | some("iced_coil")
  }

  expect cooler.has_raised(:defrost_timeout) == (setting is :on)
}

test "however the setting changes as a fault comes and goes, no other cause is ever ranked first" (
  turns: [(Pause, FanSetting, Bool); 5],
) {
  fault = each(Fault.all)
  var cooler = Cooler.new(), was_ever_broken = false
  for (pause, setting, is_broken) in turns {
    cooler.set_fans(setting)
    if is_broken { cooler.plant_fault(fault) } else { cooler.repair_fault(fault) }
    if is_broken { was_ever_broken = true }
    for _ in 0..pause {
      cooler.run(1)
      if cooler.causes().first() is some(first) { expect was_ever_broken and first == fault.name }
    }
  }
}

// ## The gasket and deliveries

// Only food that's near the box's own temperature gets past the probe.
type Cool = Int where 33 <= it <= 45

// README.md gives this limit: a very cold delivery that's too small to hold up the verdict can slow
// a torn gasket's warm-up to a sound one's. On a frosty coil that takes some 350 pounds at 33 °F,
// or 470 at 34 °F, of which the lesser part may be left from an earlier delivery.
fn may_hide_gasket(pounds: Int, temperature: Int, settling_pounds: Int) -> Bool {
  least_pounds = if temperature == 33 { 350 } else { 470 }
  temperature <= 34
    and least_pounds <= settling_pounds <= 500
    and settling_pounds / 2 <= pounds <= settling_pounds
}

test "no cool delivery gets a sound gasket listed, and only a very cold one can hide a torn one" (
  deliveries: [(Pause, Pounds, Cool); 3],
) {
  is_torn = each(false, true)
  var cooler = with_faults(if is_torn { [:torn_gasket] } else { [] })
  cooler.run(hour)
  for (pause, pounds, temperature) in deliveries {
    cooler.run(pause)
    cooler.add_stock(pounds, temperature) catch NoSpace {} {}
    for minutes in 0..4 * hour / minute {
      cooler.run(minute)
      settling_pounds = cooler.plant.room.settling_pounds()
      may_be_hidden = minutes < 180 and may_hide_gasket(pounds, temperature, settling_pounds)
      if not (is_torn and may_be_hidden) { expect cooler.causes().has("torn_gasket") == is_torn }
    }
  }
}

// The test above can draw this, which is why its exception reaches so far under 500 pounds.
test "after a large delivery, even 400 pounds at 33 °F can hide a torn gasket for a while" {
  var cooler = with_faults([:torn_gasket])
  cooler.run(3_763)
  cooler.add_stock(1_741, 37)
  cooler.run(29_745)
  cooler.add_stock(400, 33)
  cooler.run(hour)
  expect cooler.causes().is_empty()

  cooler.run(hour)
  expect cooler.causes() == ["torn_gasket"]
}

test "deliveries hold up the gasket's verdict only while they come to more than 500 pounds" {
  (pounds, is_held_up): (Pounds, Bool) = each((250, false), (251, true))
  var cooler = with_faults([:torn_gasket])
  cooler.add_stock(250, 35)
  cooler.add_stock(pounds, 35)
  cooler.run(8 * hour)
  expect cooler.causes().is_empty() == is_held_up

  cooler.run(4 * hour)
  expect cooler.causes() == ["torn_gasket"]
}
