// The order in which viewers are due to move up, as the claims state it. None of this runs.

part proofs/order

// One viewer's move up one step. Being admitted is the first step.
pub spec data Move {
  kbps: Int,     // The rate that an upgrade leads to. It's 0 for admission, whatever the quality.
  weight: Int,   // The weight of the group's plan.
  waiting: Int,  // How many of the group's viewers got as far as the step below.
  served: Int,   // How many of those take this step before this viewer.
  group: Int,    // The group's position in the scenario.
}

// The lower rate for its weight has the earlier turn. So admission is first, and ignores weights.
pub spec fn has_earlier_turn(a: Move, b: Move) -> Bool { a.kbps * b.weight < b.kbps * a.weight }

pub spec fn has_smaller_share(a: Move, b: Move) -> Bool {
  a.served * b.waiting < b.served * a.waiting
}

// Moves go by turn, then by the share of the group that's been served, and then as groups are
// listed.
pub spec fn is_due_before(a: Move, b: Move) -> Bool {
  if has_earlier_turn(a, b) or has_earlier_turn(b, a) { return has_earlier_turn(a, b) }
  if has_smaller_share(a, b) or has_smaller_share(b, a) { return has_smaller_share(a, b) }
  a.group < b.group
}

// A group has made each move of some step up to `next`. This is how many were due after `move`.
pub spec fn made_after(move: Move, next: Move) -> Int {
  claim 0 <= result <= max(next.served, 0)

  range_list(0, next.served).count(served => is_due_before(move, Move { ..next, served }))
}

// And this is how many were due no later than it, which counts `move` itself.
pub spec fn made_through(move: Move, next: Move) -> Int { next.served - made_after(move, next) }
