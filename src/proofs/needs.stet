// Why the shortcuts of needs.stet follow the order in turns.stet.
part of needs

// Who uses a link

pub spec fn is_user(network: Network, at: Int, link: Int) -> Bool {
  0 <= at < network.groups.size
    and network.groups[at].viewers > 0
    and crosses(network.groups[at].route, link)
}

// The positions are those of the link's users among the first `count` groups.
pub spec fn lists_users(positions: [Size], network: Network, link: Int, count: Int) -> Bool {
  is_selection(positions, count) and every at in 0..count {
    positions.any(each => each == at) == is_user(network, at, link)
  }
}

// Steps as moves

pub spec fn are_goals(network: Network, goals: [Size]) -> Bool {
  goals.size == network.groups.size
    and every at in 0..goals.size { 1 <= goals[at] <= network.groups[at].top }
}

// The step is one that some viewers take.
pub spec fn is_step(network: Network, step: Step) -> Bool {
  step.group < network.groups.size
    and network.groups[step.group].viewers > 0
    and 1 <= step.level < network.rates.size
}

// Where a group's moves up to a level end, if all its viewers make them.
pub spec fn all_moves(network: Network, group: Int, level: Int) -> Move {
  require 0 <= group < network.groups.size, 1 <= level < network.rates.size

  viewers = network.groups[group].viewers
  kbps = if level == 1 { 0 } else { network.rates[level] }
  Move { kbps, weight: network.groups[group].weight, waiting: viewers, served: viewers, group }
}

pub spec fn last_move(network: Network, step: Step) -> Move {
  require is_step(network, step)

  all = all_moves(network, step.group, step.level)
  Move { ..all, served: all.served - 1 }
}

// What a group streams because of its moves to levels below `end` that were due no later than this.
pub spec fn traffic_below(network: Network, group: Int, move: Move, end: Int) -> Int {
  require 0 <= group < network.groups.size, end <= network.rates.size

  range_list(1, end).sum(level => {
    made_through(move, all_moves(network, group, level))
      * (network.rates[level] - network.rates[level - 1])
  })
}

// None of the groups has a viewer who reaches their goal after `last` ends.
pub spec fn is_last_of(last: Step?, network: Network, goals: [Size], groups: [Size]) -> Bool {
  step = last else return groups.is_empty()
  groups.has(step.group)
    and step.group < goals.size
    and step.level == goals[step.group]
    and is_step(network, step)
    and every group in groups {
      group < goals.size
        and is_step(network, Step { group, level: goals[group] })
        and not is_due_before(
          last_move(network, step),
          last_move(network, Step { group, level: goals[group] }),
        )
    }
}

// A link's viewers are all admitted by the time that the last one reaches their goal. So its admit
// figure is no more than its need, and can't be too large unless that is.
pub proof fn admission_comes_first(
  network: Network,
  goals: [Size],
  groups: [Size],
  last: Step,
  at_minimum: [i128],
  traffic: [i128],
) {
  require is_valid(network), is_last_of(last, network, goals, groups)
  require at_minimum.size == traffic.size == groups.size
  require every i, at in groups {
    at_minimum[i] == network.groups[at].viewers * network.rates[1]
      and traffic[i]
        == traffic_below(network, at, last_move(network, last), network.groups[at].top + 1)
  }

  claim at_minimum.sum() <= traffic.sum()

  prove every i, at in groups { at_minimum[i] <= traffic[i] } by {
    last_is_counted(last_move(network, last), all_moves(network, at, 1))
    traffic_includes_admission(network, at, last_move(network, last), network.groups[at].top + 1)
  }
}

proof fn traffic_includes_admission(network: Network, at: Int, move: Move, end: Int) {
  require is_valid(network), 0 <= at < network.groups.size, 2 <= end <= network.rates.size
  require made_after(move, all_moves(network, at, 1)) == 0
  decreases end
  claim traffic_below(network, at, move, end) >= network.groups[at].viewers * network.rates[1]

  if end > 2 { traffic_includes_admission(network, at, move, end - 1) }
}
