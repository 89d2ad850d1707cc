// How the claims say that nothing changes what's in the logbook. This is for proofs only.

// Whether a record has only been added to.
pub spec fn has_only_grown<T: Exact + Equal>(before: [T], after: [T]) -> Bool {
  before.size <= after.size and after[..before.size] == before
}
