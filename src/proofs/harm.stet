// The rules about two groups follow from the other rules, with no need to look at the code.
part of events

// Nobody jumps the queue

// A viewer who was held back would have fitted in the place of anyone who made the same step across
// the same links. So all of those were due first.
proof fn nobody_jumped(event: Event, a: Int, b: Int, rank: Int) {
  require is_orderly(event), may_take(event, a, rank), has_step(event, b, rank)
  require rules.crosses_all(event.scenario.groups[b], event.scenario.groups[a].links)

  spec move = stop(event, a, rank)
  spec next = stop(event, b, rank)
  claim if move.served < move.waiting and next.served > 0 {
    not is_due_before(move, Move { ..next, served: next.served - 1 })
  }

  Event { scenario, ladder, allocation } = event
  prove rules.had_turn(scenario, ladder, allocation, a, rank)
  if move.served < move.waiting
      and next.served > 0
      and is_due_before(move, Move { ..next, served: next.served - 1 }) {
    prove made_after(move, next) >= 1
    prove every name in scenario.groups[a].links {
      rules.kbps_after(move, name, scenario, ladder, allocation.groups)
        >= rules.step_kbps(ladder, rank)
    } by {
      prove every at in 0..scenario.groups.size {
        rules.streamed_after(move, scenario, ladder, at, allocation.groups[at]) >= 0
      } by {
        streams_a_step(event, move, at, rank)
      }

      streams_a_step(event, move, b, rank)
    }
  }
}

proof fn streams_a_step(event: Event, move: Move, at: Int, rank: Int) {
  require rises(event.ladder), has_step(event, at, rank)

  spec share = event.allocation.groups[at]
  spec streamed = rules.streamed_after(move, event.scenario, event.ladder, at, share)
  claim streamed >= 0
  claim if made_after(move, stop(event, at, rank)) >= 1 {
    streamed >= rules.step_kbps(event.ladder, rank)
  }

  has_term(
    range_list(0, event.ladder.size).map(each => {
      made_after(move, stop(event, at, each)) * rules.step_kbps(event.ladder, each)
    }),
    rank,
  )
}

// The three rules

proof fn plan_is_honored(event: Event, a: Int, b: Int, ceiling: Ceiling, theirs: Ceiling) {
  spec scenario = event.scenario
  spec shares = event.allocation.groups

  require is_orderly(event), 0 <= a < scenario.groups.size, 0 <= b < scenario.groups.size
  require rules.crosses_all(scenario.groups[b], scenario.groups[a].links)
  require rules.weight_of(scenario, scenario.groups[b])
    < rules.weight_of(scenario, scenario.groups[a])
  require shares[a].ceilings.has(ceiling), shares[b].ceilings.has(theirs)

  claim rules.is_best(scenario, scenario.groups[a], ceiling.kbps) or theirs.kbps <= ceiling.kbps

  ladder = event.ladder
  prove rules.places_group(scenario, scenario.groups[a], shares[a])
  prove ladder.any(quality => quality.kbps == ceiling.kbps)
    and ladder.any(quality => quality.kbps == theirs.kbps)

  if theirs.kbps > ceiling.kbps
      and ladder.find_where(quality => quality.kbps == ceiling.kbps) is some(rank) {
    if may_take(event, a, rank + 1) {
      fewer_have_more(shares[a].ceilings, ceiling.kbps, ladder[rank + 1].kbps)
      has_viewers_from(shares[b].ceilings, theirs, ladder[rank + 1].kbps)
      nobody_jumped(event, a, b, rank + 1)
    }
  }
}

proof fn like_groups_keep_level(event: Event, a: Int, b: Int, rank: Int) {
  require is_orderly(event), has_step(event, a, rank), has_step(event, b, rank), a < b
  require rules.are_alike(event.scenario, event.scenario.groups[a], event.scenario.groups[b])
  decreases rank
  claim 0 <= stop(event, a, rank).served - stop(event, b, rank).served <= 1

  if rank > 0 { like_groups_keep_level(event, a, b, rank - 1) }
  step_is_counted(event, a, rank)
  if may_take(event, a, rank) {
    nobody_jumped(event, a, b, rank)
    nobody_jumped(event, b, a, rank)

    // Neither group went ahead of the other, so they took places by turns.
    like_moves_alternate(stop(event, a, rank), stop(event, b, rank))
  }
}

pub proof fn turns_do_no_harm(event: Event) {
  require is_orderly(event)
  claim rules.honors_plans(event.scenario, event.allocation)
  claim rules.refuses_evenly(event.scenario, event.allocation)
  claim rules.treats_like_groups_alike(event.scenario, event.allocation)

  Event { scenario, ladder, allocation } = event
  prove every a, heavy in scenario.groups {
    every b, light in scenario.groups {
      if rules.crosses_all(light, heavy.links)
          and rules.weight_of(scenario, light) < rules.weight_of(scenario, heavy) {
        rules.is_not_outdone(scenario, heavy, allocation.groups[a], allocation.groups[b])
      }
    }
  } by {
    prove every ceiling in allocation.groups[a].ceilings {
      every theirs in allocation.groups[b].ceilings {
        rules.is_best(scenario, heavy, ceiling.kbps) or theirs.kbps <= ceiling.kbps
      }
    } by {
      plan_is_honored(event, a, b, ceiling, theirs)
    }
  }

  prove every a, group in scenario.groups {
    every b, other in scenario.groups {
      if allocation.groups[a].refused > 0 and rules.crosses_all(other, group.links) {
        (rules.admitted(allocation.groups[b]) - 1) * group.viewers
          <= rules.admitted(allocation.groups[a]) * other.viewers
      }
    }
  } by {
    step_is_counted(event, b, 0)
    nobody_jumped(event, a, b, 0)
  }

  prove every b in 0..scenario.groups.size {
    every a in 0..b {
      if rules.are_alike(scenario, scenario.groups[a], scenario.groups[b]) {
        every quality in scenario.qualities {
          0
            <= rules.viewers_from(allocation.groups[a].ceilings, quality.kbps)
              - rules.viewers_from(allocation.groups[b].ceilings, quality.kbps)
            <= 1
        }
      }
    }
  } by {
    prove every rank in 0..ladder.size {
      0
        <= rules.viewers_from(allocation.groups[a].ceilings, ladder[rank].kbps)
          - rules.viewers_from(allocation.groups[b].ceilings, ladder[rank].kbps)
        <= 1
    } by {
      like_groups_keep_level(event, a, b, rank)
    }
  }
}
