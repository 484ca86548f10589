// The rules about two groups follow from the other rules, with no need to look at the code.
part of shares

spec fn is_orderly(scenario: Scenario, ladder: [Quality], allocation: Allocation) -> Bool {
  is_well_formed(scenario)
    and rules.keeps_turns(scenario, ladder, allocation)
    and rules.places_every_viewer(scenario, allocation)
}

// Counting viewers

proof fn fewer_have_more(ceilings: [Ceiling], lower: Int, higher: Int) {
  require lower <= higher
  claim 0 <= rules.viewers_from(ceilings, higher)
  claim rules.viewers_from(ceilings, higher) <= rules.viewers_from(ceilings, lower)
  claim every ceiling in ceilings {
    if lower <= ceiling.kbps < higher {
      rules.viewers_from(ceilings, higher) + ceiling.viewers <= rules.viewers_from(ceilings, lower)
    }
  }
}

proof fn has_viewers_from(ceilings: [Ceiling], ceiling: Ceiling, kbps: Int) {
  require ceilings.has(ceiling), ceiling.kbps >= kbps
  claim rules.viewers_from(ceilings, kbps) >= ceiling.viewers
}

proof fn move_is_counted(
  scenario: Scenario,
  ladder: [Quality],
  allocation: Allocation,
  at: Int,
  rank: Int,
) {
  require is_orderly(scenario, ladder, allocation),
    0 <= at < scenario.groups.size,
    0 <= rank < ladder.size

  spec share = allocation.groups[at]
  spec move = rules.next_move(scenario, ladder, at, share, rank)
  claim 0 <= move.served <= move.waiting and move.weight >= 1
  claim if rank == 0 {
    move.served == rules.admitted(share) and move.served + share.refused == move.waiting
  }

  claim is_permitted(scenario, scenario.groups[at], ladder[rank].kbps) or move.served == 0
}

// A viewer who was held back would have fitted in the place of anyone who made the same step across
// the same links. So all of those were due first.
proof fn nobody_jumped(
  scenario: Scenario,
  ladder: [Quality],
  allocation: Allocation,
  a: Int,
  b: Int,
  rank: Int,
) {
  require is_orderly(scenario, ladder, allocation), 0 <= rank < ladder.size
  require 0 <= a < scenario.groups.size, 0 <= b < scenario.groups.size
  require rules.crosses_all(scenario.groups[b], scenario.groups[a].links)
  require is_permitted(scenario, scenario.groups[a], ladder[rank].kbps)

  spec move = rules.next_move(scenario, ladder, a, allocation.groups[a], rank)
  spec next = rules.next_move(scenario, ladder, b, allocation.groups[b], rank)
  claim if move.served < move.waiting and next.served > 0 {
    not is_due_before(move, turns.Move { ..next, served: next.served - 1 })
  }

  prove rules.had_turn(scenario, ladder, allocation, a, rank)
  if move.served < move.waiting
      and next.served > 0
      and is_due_before(move, turns.Move { ..next, served: next.served - 1 }) {
    prove made_after(move, next) >= 1
    prove every name in scenario.groups[a].links {
      rules.kbps_after(move, name, scenario, ladder, allocation.groups)
        >= rules.step_kbps(ladder, rank)
    } by {
      prove every at in 0..scenario.groups.size {
        rules.streamed_after(move, scenario, ladder, at, allocation.groups[at]) >= 0
      } by {
        streams_a_step(move, scenario, ladder, at, allocation.groups[at], rank)
      }

      streams_a_step(move, scenario, ladder, b, allocation.groups[b], rank)
    }
  }
}

proof fn has_term(terms: [Int], at: Int) {
  require 0 <= at < terms.size, every term in terms { term >= 0 }
  claim terms.sum() >= terms[at]
}

proof fn streams_a_step(
  move: turns.Move,
  scenario: Scenario,
  ladder: [Quality],
  at: Int,
  share: Share,
  rank: Int,
) {
  require rises(ladder), 0 <= at < scenario.groups.size, 0 <= rank < ladder.size

  spec streamed = rules.streamed_after(move, scenario, ladder, at, share)
  claim streamed >= 0
  claim if made_after(move, rules.next_move(scenario, ladder, at, share, rank)) >= 1 {
    streamed >= rules.step_kbps(ladder, rank)
  }

  has_term(
    range_list(0, ladder.size).map(each => {
      made_after(move, rules.next_move(scenario, ladder, at, share, each))
        * rules.step_kbps(ladder, each)
    }),
    rank,
  )
}

// The three rules

proof fn plan_is_honored(
  scenario: Scenario,
  ladder: [Quality],
  allocation: Allocation,
  a: Int,
  b: Int,
  ceiling: Ceiling,
  theirs: Ceiling,
) {
  require is_orderly(scenario, ladder, allocation),
    0 <= a < scenario.groups.size,
    0 <= b < scenario.groups.size
  require rules.crosses_all(scenario.groups[b], scenario.groups[a].links)
  require rules.weight_of(scenario, scenario.groups[b])
    < rules.weight_of(scenario, scenario.groups[a])
  require allocation.groups[a].ceilings.has(ceiling), allocation.groups[b].ceilings.has(theirs)
  claim rules.is_best(scenario, scenario.groups[a], ceiling.kbps) or theirs.kbps <= ceiling.kbps

  prove rules.places_group(scenario, scenario.groups[a], allocation.groups[a])
  prove ladder.any(quality => quality.kbps == ceiling.kbps)
    and ladder.any(quality => quality.kbps == theirs.kbps)

  if theirs.kbps > ceiling.kbps
      and ladder.find_where(quality => quality.kbps == ceiling.kbps) is some(rank) {
    if is_permitted(scenario, scenario.groups[a], ladder[rank + 1].kbps) {
      fewer_have_more(allocation.groups[a].ceilings, ceiling.kbps, ladder[rank + 1].kbps)
      has_viewers_from(allocation.groups[b].ceilings, theirs, ladder[rank + 1].kbps)
      nobody_jumped(scenario, ladder, allocation, a, b, rank + 1)
    }
  }
}

proof fn like_groups_keep_level(
  scenario: Scenario,
  ladder: [Quality],
  allocation: Allocation,
  a: Int,
  b: Int,
  rank: Int,
) {
  require is_orderly(scenario, ladder, allocation),
    0 <= a < b < scenario.groups.size,
    0 <= rank < ladder.size
  require rules.are_alike(scenario, scenario.groups[a], scenario.groups[b])
  decreases rank
  claim 0
    <= rules.viewers_from(allocation.groups[a].ceilings, ladder[rank].kbps)
      - rules.viewers_from(allocation.groups[b].ceilings, ladder[rank].kbps)
    <= 1

  if rank > 0 {
    like_groups_keep_level(scenario, ladder, allocation, a, b, rank - 1)
  }

  move_is_counted(scenario, ladder, allocation, a, rank)
  if is_permitted(scenario, scenario.groups[a], ladder[rank].kbps) {
    nobody_jumped(scenario, ladder, allocation, a, b, rank)
    nobody_jumped(scenario, ladder, allocation, b, a, rank)
    like_moves_alternate(
      rules.next_move(scenario, ladder, a, allocation.groups[a], rank),
      rules.next_move(scenario, ladder, b, allocation.groups[b], rank),
    )
  }
}

proof fn like_moves_alternate(a: turns.Move, b: turns.Move) {
  require a.kbps == b.kbps, a.weight == b.weight, a.group < b.group, 0 <= a.waiting - b.waiting <= 1
  require 0 <= a.served <= a.waiting, 0 <= b.served <= b.waiting
  require a.served == a.waiting
    or b.served == 0
    or not is_due_before(a, turns.Move { ..b, served: b.served - 1 })
  require b.served == b.waiting
    or a.served == 0
    or not is_due_before(b, turns.Move { ..a, served: a.served - 1 })
  claim 0 <= a.served - b.served <= 1
}

proof fn turns_do_no_harm(scenario: Scenario, ladder: [Quality], allocation: Allocation) {
  require is_orderly(scenario, ladder, allocation)
  claim rules.honors_plans(scenario, allocation)
  claim rules.refuses_evenly(scenario, allocation)
  claim rules.treats_like_groups_alike(scenario, allocation)

  prove every a, heavy in scenario.groups {
    every b, light in scenario.groups {
      if rules.crosses_all(light, heavy.links)
          and rules.weight_of(scenario, light) < rules.weight_of(scenario, heavy) {
        rules.is_not_outdone(scenario, heavy, allocation.groups[a], allocation.groups[b])
      }
    }
  } by {
    prove every ceiling in allocation.groups[a].ceilings {
      every theirs in allocation.groups[b].ceilings {
        rules.is_best(scenario, heavy, ceiling.kbps) or theirs.kbps <= ceiling.kbps
      }
    } by {
      plan_is_honored(scenario, ladder, allocation, a, b, ceiling, theirs)
    }
  }

  prove every a, group in scenario.groups {
    every b, other in scenario.groups {
      if allocation.groups[a].refused > 0 and rules.crosses_all(other, group.links) {
        (rules.admitted(allocation.groups[b]) - 1) * group.viewers
          <= rules.admitted(allocation.groups[a]) * other.viewers
      }
    }
  } by {
    move_is_counted(scenario, ladder, allocation, b, 0)
    nobody_jumped(scenario, ladder, allocation, a, b, 0)
  }

  prove every b in 0..scenario.groups.size {
    every a in 0..b {
      if rules.are_alike(scenario, scenario.groups[a], scenario.groups[b]) {
        every quality in scenario.qualities {
          0
            <= rules.viewers_from(allocation.groups[a].ceilings, quality.kbps)
              - rules.viewers_from(allocation.groups[b].ceilings, quality.kbps)
            <= 1
        }
      }
    }
  } by {
    prove every rank in 0..ladder.size {
      0
        <= rules.viewers_from(allocation.groups[a].ceilings, ladder[rank].kbps)
          - rules.viewers_from(allocation.groups[b].ceilings, ladder[rank].kbps)
        <= 1
    } by {
      like_groups_keep_level(scenario, ladder, allocation, a, b, rank)
    }
  }
}
