// The record of the time that the food spent warm. It has no way to be reset.
import ./units { Reading }

const safe_limit: Reading = 41.0
const max_spells = 50

// An unbroken stretch of time in which some food was above the limit.
pub data Spell { started_at: Int, seconds: Int, peak: Reading }

pub type WarmRecord {
  pub readonly total_seconds: Int = 0,
  pub readonly current: Spell? = none,
  pub readonly past: List<Spell> = [],  // The latest ones, oldest first. The total counts them all.
}

pub fn WarmRecord.new() -> WarmRecord { WarmRecord {} }

// Records the second that begins at `now`.
pub fn WarmRecord.step(edit self, now: Int, food: Reading) {
  if food <= safe_limit {
    spell = @current.take() else return
    if @past.size == max_spells { _ = @past.remove(0) }
    @past.push(spell)
    return
  }

  @total_seconds += 1
  spell = @current else Spell { started_at: now, seconds: 0, peak: food }
  @current = Spell { ..spell, seconds: spell.seconds + 1, peak: max(spell.peak, food) }
}
