// A scenario with its allocation, for the proofs that start from the rules in rules.stet and don't
// look at the code. None of this runs.
import ../shares { Allocation, Ceiling }
import ./checking { is_well_formed }
import ./rules { fewer_have_more, has_viewers_from, rises }
import ./scenario { Quality, Scenario, is_permitted }
import ./sums { has_term }
import ./turns { Move, is_due_before, like_moves_alternate, made_after }

part proofs/harm

pub spec data Event { scenario: Scenario, ladder: [Quality], allocation: Allocation }

// The allocation places every viewer, and keeps their turns.
pub spec fn is_orderly(event: Event) -> Bool {
  is_well_formed(event.scenario)
    and rules.keeps_turns(event.scenario, event.ladder, event.allocation)
    and rules.places_every_viewer(event.scenario, event.allocation)
}

pub spec fn has_step(event: Event, at: Int, rank: Int) -> Bool {
  0 <= at < event.scenario.groups.size == event.allocation.groups.size
    and 0 <= rank < event.ladder.size
}

// The first move of a step that the allocation didn't make.
pub spec fn stop(event: Event, at: Int, rank: Int) -> Move {
  require has_step(event, at, rank)

  rules.next_move(event.scenario, event.ladder, at, event.allocation.groups[at], rank)
}

pub spec fn may_take(event: Event, at: Int, rank: Int) -> Bool {
  has_step(event, at, rank)
    and is_permitted(event.scenario, event.scenario.groups[at], event.ladder[rank].kbps)
}

pub proof fn step_is_counted(event: Event, at: Int, rank: Int) {
  require is_orderly(event), has_step(event, at, rank)

  spec share = event.allocation.groups[at]
  spec move = stop(event, at, rank)
  claim 0 <= move.served <= move.waiting <= event.scenario.groups[at].viewers
  claim move.weight >= 1 and move.kbps >= 0
  claim may_take(event, at, rank) or move.served == 0
  claim if rank == 0 {
    move.served == rules.admitted(share) and move.served + share.refused == move.waiting
  }
}
