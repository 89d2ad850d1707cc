// Proves that the diagnosis comes from the instruments. Nothing calls these functions.
//
// Take two coolers with any plants at all: other faults, other frost, other food. For as long as
// their instruments have read the same, they give the same diagnosis.
part of cooler

// What the instruments have led the two to remember. It leaves out the plants.
pub spec fn remember_the_same(one: Cooler, other: Cooler) -> Bool {
  one.seconds == other.seconds
    and identical(one.controller, other.controller)
    and one.evidence == other.evidence
    and one.defrosts == other.defrosts
}

pub fn same_readings_give_same_diagnosis(one: Cooler, other: Cooler) -> ProofOnly<Bool> {
  claim result

  if one.plant.sensors() != other.plant.sensors() { return proof_only(true) }
  first = one.diagnose()
  second = other.diagnose()
  prove if remember_the_same(one, other) { identical(first, second) }
  first_reply = queries.run(one, :diagnose)
  second_reply = queries.run(other, :diagnose)
  proof_only(if remember_the_same(one, other) { first_reply == second_reply })
}

// Nothing else gets into those memories as time passes, to come out in a later diagnosis.
pub fn same_readings_leave_same_memories(edit one: Cooler, edit other: Cooler) -> ProofOnly<Bool> {
  proved require remember_the_same(one, other)
  claim result

  if one.plant.sensors() != other.plant.sensors() { return proof_only(true) }
  one.step()
  other.step()
  prove one.seconds == other.seconds
  prove identical(one.controller, other.controller)
  prove one.evidence == other.evidence
  prove one.defrosts == other.defrosts
  proof_only(remember_the_same(one, other))
}
