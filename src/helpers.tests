import ./alarms { Alarm, Alarms }
import ./faults { Fault }
import ./signals { Sensors }

// A healthy unit in the middle of a run.
pub const running = Sensors {
  box: 38.0,
  food: 36.5,
  coil: 28.0,
  supply_air: 32.0,
  condenser_air: 85.0,
  suction_line: 32.0,
  liquid_line: 94.0,
  drier_outlet: 94.0,
  suction: 61.0,
  head: 250.0,
  compressor_amps: 5.5,
  condenser_fan_amps: 0.7,
  evaporator_amps: 0.9,
  is_door_open: false,
  settling_pounds: 0,
}

// A test that calls this runs 256 times: with and without each of the eight faults.
pub fn each_mix_of_faults() -> List<Fault> { Fault.all.filter(_ => each(false, true)) }

pub fn is_alarm_active(listed: Alarms, alarm: Alarm) -> Bool {
  listed.raised.any(raised => raised.alarm == alarm and raised.is_active)
}
