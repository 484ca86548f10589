// Why the climb keeps to the order in turns.stet.
//
// Viewers are frozen in their own turn, when every move made in another turn was due before theirs,
// so it's enough that sharing is fair. After that, each move uses up as much as taking it back
// frees.
part of climb

// The schedule

spec fn are_in_group_order(steps: [Step]) -> Bool {
  every j in 0..steps.size {
    every i in 0..j { steps[i].group <= steps[j].group }
  }
}

spec fn has_ties_in_order(network: Network, steps: [Step]) -> Bool {
  (every step in steps { is_upgrade(network, step) }) and every j in 0..steps.size {
    every i in 0..j {
      is_earlier(network, steps[i], steps[j]) or steps[i].group <= steps[j].group
    }
  }
}

proof fn ties_stay_in_order(network: Network, listed: [Step], steps: [Step]) {
  require are_in_group_order(listed), every step in steps { is_upgrade(network, step) }
  require steps.sorted((a, b) => is_earlier(network, a, b))
  require keeps_ties(steps, listed, (a, b) => is_earlier(network, a, b))
  claim has_ties_in_order(network, steps)
}

// No step before `start` ties with one from there on.
spec fn is_between_turns(network: Network, steps: [Step], start: Int) -> Bool {
  require every step in steps { is_upgrade(network, step) }

  0 <= start <= steps.size and every j in start..steps.size {
    every i in 0..start { is_earlier(network, steps[i], steps[j]) }
  }
}

// A move that stands for a step's turn, whoever makes it.
spec fn turn_of(network: Network, group: Int, level: Int) -> Move {
  require 0 <= group < network.groups.size, 1 <= level < network.rates.size

  kbps = if level == 1 { 0 } else { network.rates[level] }
  Move { kbps, weight: network.groups[group].weight, waiting: 0, served: 0, group }
}

// The steps tie, and are in the order of their groups. All that have been taken had earlier turns.
spec fn is_next_turn(network: Network, steps: [Step], placements: [Placement]) -> Bool {
  placements.size == network.groups.size
    and (every placement in placements { placement.at_level.size <= network.rates.size })
    and (every step in steps {
      step.group < placements.size and 1 <= step.level < network.rates.size
    })
    and are_in_group_order(steps)
    and (every a in steps {
      every b in steps {
        not has_earlier_turn(turn_of(network, a.group, a.level), turn_of(network, b.group, b.level))
      }
    })
    and every step in steps {
      every group in 0..placements.size {
        every level in 1..placements[group].at_level.size {
          has_earlier_turn(turn_of(network, group, level), turn_of(network, step.group, step.level))
        }
      }
    }
}

proof fn tie_is_next(
  network: Network,
  steps: [Step],
  start: Int,
  end: Int,
  placements: [Placement],
  spare: [Kbps],
) {
  require is_valid(network), is_schedule(network, steps), has_ties_in_order(network, steps)
  require is_consistent(network, placements, spare), has_taken(steps, start, placements)
  require 0 <= start < end <= steps.size, is_between_turns(network, steps, start)
  require every i in start..end { not is_earlier(network, steps[start], steps[i]) }
  require end == steps.size or is_earlier(network, steps[start], steps[end])
  claim is_next_turn(network, steps[start..end], placements), is_between_turns(network, steps, end)

  prove every j in start..end {
    every i in start..end { not is_earlier(network, steps[i], steps[j]) }
  } by {
    turns_are_ordered(network, steps[i], steps[start], steps[j])
  }

  prove every j in end..steps.size {
    every i in start..end { is_earlier(network, steps[i], steps[j]) }
  } by {
    turns_are_ordered(network, steps[start], steps[i], steps[end])
    turns_are_ordered(network, steps[i], steps[j], steps[end])
  }

  prove every j in start..end {
    every group in 0..placements.size {
      every level in 1..placements[group].at_level.size {
        has_earlier_turn(
          turn_of(network, group, level),
          turn_of(network, steps[j].group, steps[j].level),
        )
      }
    }
  } by {
    prove network.rates[steps[j].level] > 0
    if level > 1 { prove has_step(steps, group, level) }
  }
}

proof fn turns_are_ordered(network: Network, a: Step, b: Step, c: Step) {
  require is_upgrade(network, a), is_upgrade(network, b), is_upgrade(network, c)
  claim if is_earlier(network, a, c) { is_earlier(network, a, b) or is_earlier(network, b, c) }
}

// Raising one group

proof fn raise_reaches(before: Placement, after: Placement, grant: Grant, level: Int) {
  require is_raised(before, after, grant), level >= 0
  claim reached(after.at_level, level)
    == if level == before.at_level.size { grant.viewers } else { reached(before.at_level, level) }
}

proof fn raise_adds_traffic_after(
  network: Network,
  at: Int,
  before: Placement,
  after: Placement,
  grant: Grant,
  move: Move,
) {
  require is_raised(before, after, grant),
    before.at_level.size < network.rates.size,
    0 <= at < network.groups.size

  spec new = before.at_level.size
  claim traffic_after(network, at, after, move)
    == traffic_after(network, at, before, move)
      + made_after(move, next_move(network, at, after, new)) * (
        network.rates[new] - network.rates[new - 1]
      )

  sum_differs_at(
    range_list(1, network.rates.size),
    new - 1,
    level => made_after(move, next_move(network, at, before, level))
      * (network.rates[level] - network.rates[level - 1]),
    level => made_after(move, next_move(network, at, after, level))
      * (network.rates[level] - network.rates[level - 1]),
  )
}

// One turn

// All that's known of a turn that has just been taken.
spec data Turn {
  network: Network,
  steps: [Step],
  requests: [Request],
  grants: [Grant],
  before: [Placement],
  after: [Placement],
  spare_before: [Kbps],
  spare: [Kbps],
}

spec fn is_taken(turn: Turn) -> Bool {
  network = turn.network
  is_valid(network)
    and is_turn(network, turn.steps, turn.before)
    and has_advanced(turn.steps, turn.before, turn.after)
    and turn.requests.size == turn.grants.size == turn.steps.size
    and every at in 0..turn.steps.size {
      step = turn.steps[at]
      is_raised(turn.before[step.group], turn.after[step.group], turn.grants[at])
        and turn.requests[at].route == network.groups[step.group].route
        and turn.requests[at].viewers == turn.before[step.group].at_level[step.level - 1]
        and turn.requests[at].kbps_each == network.rates[step.level] - network.rates[step.level - 1]
    }
}

// The first move of one of the turn's steps that wasn't made.
spec fn stopped_at(turn: Turn, at: Int) -> Move {
  require is_taken(turn), 0 <= at < turn.steps.size

  step = turn.steps[at]
  Move {
    ..turn_of(turn.network, step.group, step.level),
    waiting: turn.requests[at].viewers,
    served: turn.grants[at].viewers,
  }
}

proof fn step_stops_at(turn: Turn, at: Int) {
  require is_taken(turn), 0 <= at < turn.steps.size

  spec step = turn.steps[at]
  claim next_move(turn.network, step.group, turn.after[step.group], step.level)
    == stopped_at(turn, at)
}

// What a link gave in this turn to the moves that were due after this one.
spec fn added_after(turn: Turn, move: Move, link: Int) -> Int {
  require is_taken(turn)

  range_list(0, turn.steps.size)
    .sum(at => charge(turn.requests[at], made_after(move, stopped_at(turn, at)), link))
}

proof fn turn_adds_load_after(turn: Turn, move: Move, link: Int) {
  require is_taken(turn)
  claim load_after(turn.network, turn.after, move, link)
    == load_after(turn.network, turn.before, move, link) + added_after(turn, move, link)

  network = turn.network
  groups = turn.steps.map(step => step.group)
  gains = range_list(0, turn.after.size).map(at => {
    (if crosses(network.groups[at].route, link) {
      traffic_after(network, at, turn.after[at], move)
    } else {
      0
    })
      - if crosses(network.groups[at].route, link) {
        traffic_after(network, at, turn.before[at], move)
      } else {
        0
      }
  })

  prove gains.sum()
    == load_after(network, turn.after, move, link) - load_after(network, turn.before, move, link)
  prove every at in 0..groups.size {
    gains[groups[at]] == charge(turn.requests[at], made_after(move, stopped_at(turn, at)), link)
  } by {
    raise_adds_traffic_after(
      network,
      groups[at],
      turn.before[groups[at]],
      turn.after[groups[at]],
      turn.grants[at],
      move,
    )
    step_stops_at(turn, at)
  }

  sum_at_positions(gains, groups)
}

spec fn is_charged(turn: Turn) -> Bool {
  turn.requests.size == turn.grants.size
    and turn.spare.size == turn.spare_before.size
    and every link in 0..turn.spare.size {
      turn.spare[link]
        == turn.spare_before[link] - charges(turn.requests, turn.grants, turn.requests.size, link)
    }
}

proof fn stays_full(turn: Turn, link: Size, group: Int, level: Int) {
  require is_taken(turn), is_charged(turn)
  require was_full(link, turn.network, turn.before, turn.spare_before, group, level)
  require level < turn.before[group].at_level.size
  claim was_full(link, turn.network, turn.after, turn.spare, group, level)

  move = next_move(turn.network, group, turn.before[group], level)
  if turn.steps.find_where(step => step.group == group) is some(at) {
    raise_reaches(turn.before[group], turn.after[group], turn.grants[at], level)
  }

  turn_adds_load_after(turn, move, link)
  sum_le(
    range_list(0, turn.steps.size),
    at => charge(turn.requests[at], made_after(move, stopped_at(turn, at)), link),
    at => charge(turn.requests[at], turn.grants[at].viewers, link),
  )
}

proof fn earlier_turns_are_not_after(turn: Turn, at: Int, link: Int) {
  require is_taken(turn),
    is_next_turn(turn.network, turn.steps, turn.before),
    0 <= at < turn.steps.size
  claim load_after(turn.network, turn.before, stopped_at(turn, at), link) == 0

  move = stopped_at(turn, at)
  prove every group in 0..turn.before.size {
    traffic_after(turn.network, group, turn.before[group], move) == 0
  } by {
    prove every level in 1..turn.network.rates.size {
      made_after(move, next_move(turn.network, group, turn.before[group], level)) == 0
    } by {
      if level < turn.before[group].at_level.size {
        prove has_earlier_turn(next_move(turn.network, group, turn.before[group], level), move)
      }
    }
  }
}

// Within a turn, the order is the one that sharing keeps.
proof fn ties_go_by_share(turn: Turn, at: Int, other: Int) {
  require is_taken(turn), is_next_turn(turn.network, turn.steps, turn.before)
  require 0 <= at < turn.steps.size, 0 <= other < turn.steps.size
  claim made_after(stopped_at(turn, at), stopped_at(turn, other))
    == served_after(turn.requests, at, turn.grants[at].viewers, other, turn.grants[other].viewers)

  move = stopped_at(turn, at)
  next = stopped_at(turn, other)
  count_same(
    range_list(0, next.served),
    served => is_due_before(move, Move { ..next, served }),
    each => is_ahead(turn.requests, at, turn.grants[at].viewers, other, each),
  )
}

proof fn frozen_at_full_link(turn: Turn, at: Int, link: Size) {
  require is_taken(turn),
    is_next_turn(turn.network, turn.steps, turn.before),
    0 <= at < turn.steps.size
  require is_fair(turn.requests, turn.grants, turn.spare), turn.grants[at].full_link == link
  require is_justified(turn.requests[at], turn.grants[at], turn.spare)
  claim was_full(
    link,
    turn.network,
    turn.after,
    turn.spare,
    turn.steps[at].group,
    turn.steps[at].level,
  )

  move = stopped_at(turn, at)
  turn_adds_load_after(turn, move, link)
  earlier_turns_are_not_after(turn, at, link)
  prove every other in 0..turn.steps.size {
    made_after(move, stopped_at(turn, other))
      == served_after(turn.requests, at, turn.grants[at].viewers, other, turn.grants[other].viewers)
  } by {
    ties_go_by_share(turn, at, other)
  }

  prove added_after(turn, move, link)
    == taken_after(turn.requests, turn.grants, at, turn.grants[at].viewers, link)
}

proof fn turn_keeps_turns(turn: Turn) {
  require is_taken(turn), is_charged(turn), is_next_turn(turn.network, turn.steps, turn.before)
  require is_consistent(turn.network, turn.before, turn.spare_before)
  require has_kept_turns(turn.network, turn.before, turn.spare_before)
  require is_fair(turn.requests, turn.grants, turn.spare)
  require every at in 0..turn.steps.size {
    is_justified(turn.requests[at], turn.grants[at], turn.spare)
      and (turn.grants[at].viewers == turn.requests[at].viewers
        or turn.grants[at].full_link is not none)
  }

  claim has_kept_turns(turn.network, turn.after, turn.spare)

  prove every group in 0..turn.after.size {
    every level in 1..turn.after[group].at_level.size {
      had_turn(turn.network, turn.after, turn.spare, group, level)
    }
  } by {
    if level < turn.before[group].at_level.size {
      prove had_turn(turn.network, turn.before, turn.spare_before, group, level)
      prove every link in turn.network.groups[group].route {
        if was_full(link, turn.network, turn.before, turn.spare_before, group, level) {
          was_full(link, turn.network, turn.after, turn.spare, group, level)
        }
      } by {
        stays_full(turn, link, group, level)
      }
    } else if turn.steps.find_where(step => step.group == group) is some(at) {
      if turn.grants[at].full_link is some(link) { frozen_at_full_link(turn, at, link) }
    }
  }
}
