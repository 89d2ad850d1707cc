// Meters refrigerant. It opens the valve when the superheat is high, because the coil is starved,
// and closes it when that's low, because liquid is about to reach the compressor.
import ./signals { Opening }
import ./units { Reading }

pub const target_superheat: Reading = 8.0

const wide_open = 1_000
const starting_opening = 400.0
const gain = 35.0  // Thousandths of the valve's travel for each °F of error.
const integral_seconds = 120.0

// A proportional-integral loop, which starts afresh with each run of the compressor.
pub type Valve { integral: F64 = starting_opening }

pub fn Valve.new() -> Valve { Valve {} }

pub fn Valve.step(edit self, superheat: Reading) -> Opening {
  correction = gain * F64(superheat - target_superheat)

  // The integral stops where the valve does, or it would take a long time to come back.
  @integral = (@integral + correction / integral_seconds).clamp(0.0, F64(wide_open))
  (@integral + correction).to_int_clamped(0, wide_open)
}
