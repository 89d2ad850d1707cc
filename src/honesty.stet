// Proves that the diagnosis and the logbook come from the instruments. Nothing calls these
// functions.
//
// Take two coolers with any plants at all: other faults, other frost, other food. For as long as
// their instruments have read the same, they give the same diagnosis and keep the same logbook.
//
// Parts are compared with `identical`. For those that hold no float or table, it means just what
// `==` does, but it tells the prover at once that the same code must do the same to both.
part of cooler

// What the instruments have led the two to remember. It leaves out the plants.
pub spec fn remember_the_same(one: Cooler, other: Cooler) -> Bool {
  one.seconds == other.seconds
    and identical(one.controller, other.controller)
    and identical(one.evidence, other.evidence)
    and identical(one.defrosts, other.defrosts)
}

pub fn same_readings_give_same_diagnosis(one: Cooler, other: Cooler) -> ProofOnly<Bool> {
  claim result

  if one.plant.sensors() != other.plant.sensors() { return proof_only(true) }
  first = one.diagnose()
  second = other.diagnose()
  prove if remember_the_same(one, other) { identical(first, second) }
  first_reply = queries.run(one, :diagnose)
  second_reply = queries.run(other, :diagnose)
  proof_only(if remember_the_same(one, other) { first_reply == second_reply })
}

// Nothing else gets into those memories as time passes, to come out in a later diagnosis.
pub fn same_readings_leave_same_memories(edit one: Cooler, edit other: Cooler) -> ProofOnly<Bool> {
  proved require remember_the_same(one, other)
  claim result

  if one.plant.sensors() != other.plant.sensors() { return proof_only(true) }
  one.step()
  other.step()
  proof_only(remember_the_same(one, other))
}

// ## The logbook

// The logbook, and all else that goes into it. This leaves out the plants too.
pub spec fn have_logged_the_same(one: Cooler, other: Cooler) -> Bool {
  remember_the_same(one, other)
    and identical(one.trend, other.trend)
    and identical(one.events, other.events)
    and identical(one.alarms, other.alarms)
    and identical(one.warmth, other.warmth)
}

pub fn same_logbooks_give_same_replies(
  one: Cooler,
  other: Cooler,
  query: Query,
) -> ProofOnly<Bool> {
  proved require have_logged_the_same(one, other)
  claim result

  if query is not :trend(_, _) | :latest_events | :events_after(_) { return proof_only(true) }
  first_reply = queries.run(one, query)
  second_reply = queries.run(other, query)
  proof_only(first_reply == second_reply)
}

// A period's cause is from its last second's end, so the readings have to agree then as well.
pub fn same_readings_leave_same_logbooks(edit one: Cooler, edit other: Cooler) -> ProofOnly<Bool> {
  proved require have_logged_the_same(one, other)
  claim result

  if one.plant.sensors() != other.plant.sensors() { return proof_only(true) }
  one.step()
  other.step()
  if one.plant.sensors() != other.plant.sensors() { return proof_only(true) }
  proof_only(have_logged_the_same(one, other))
}

pub fn same_commands_leave_same_logbooks(
  edit one: Cooler,
  edit other: Cooler,
  command: Command,
) -> ProofOnly<Bool> {
  proved require have_logged_the_same(one, other)
  claim result

  // A wait is only steps, which are covered above.
  if command is :wait(_) or one.plant.sensors() != other.plant.sensors() { return proof_only(true) }
  _ = commands.run(edit one, command)
  _ = commands.run(edit other, command)
  proof_only(have_logged_the_same(one, other))
}
