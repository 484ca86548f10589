// Carries what's proved of needs.stet, by position and level, over to the names and rates of
// need_rules.stet.
part of figures

// The network and the goals say by position what the scenario says by name.
spec fn is_mapped(scenario: Scenario, ladder: [Quality], network: Network, goals: [Size]) -> Bool {
  is_well_formed(scenario)
    and is_valid(network)
    and describes(network, scenario, ladder)
    and are_goals(network, goals)
    and every at in 0..goals.size {
      goals[at] == goal_rank(scenario, ladder, scenario.groups[at]) + 1
    }
}

// The positions are those of the plan's groups among the first `count`.
spec fn lists_members(positions: [Size], scenario: Scenario, plan: Text, count: Int) -> Bool {
  count <= scenario.groups.size and is_selection(positions, count) and every at in 0..count {
    positions.any(each => each == at) == (scenario.groups[at].plan == plan)
  }
}

proof fn limit_is_top(network: Network, scenario: Scenario, ladder: [Quality], at: Int) {
  require is_well_formed(scenario), is_valid(network), describes(network, scenario, ladder)
  require 0 <= at < scenario.groups.size

  spec limit = ladder.find_where(quality => scenario.groups[at].device_limit == quality.name)
  claim network.groups[at].top == (limit else ladder.size - 1) + 1

  if limit is some(rank) {
    prove is_permitted(scenario, scenario.groups[at], ladder[rank].kbps)
  }
}

proof fn free_moves_carry_over(
  scenario: Scenario,
  ladder: [Quality],
  network: Network,
  at: Int,
  rank: Int,
) {
  require is_well_formed(scenario), describes(network, scenario, ladder)
  require 0 <= at < scenario.groups.size, 0 <= rank < ladder.size
  claim need_rules.free_moves(scenario, ladder, at, rank) == all_moves(network, at, rank + 1)
}

proof fn traffic_carries_over(
  scenario: Scenario,
  ladder: [Quality],
  network: Network,
  move: turns.Move,
  at: Int,
) {
  require is_well_formed(scenario), is_valid(network), describes(network, scenario, ladder)
  require 0 <= at < scenario.groups.size

  spec top = network.groups[at].top
  claim need_rules.streamed_through(move, scenario, ladder, at)
    == traffic_below(network, at, move, top + 1)

  by_rank = range_list(0, ladder.size).map(rank => {
    need_rules.raised_through(move, scenario, ladder, at, rank) * rules.step_kbps(ladder, rank)
  })

  by_level = range_list(1, top + 1).map(level => {
    turns.made_through(move, all_moves(network, at, level))
      * (network.rates[level] - network.rates[level - 1])
  })

  prove every rank in 0..ladder.size {
    by_rank[rank] == if rank < top { by_level[rank] } else { 0 }
  } by {
    free_moves_carry_over(scenario, ladder, network, at, rank)
  }

  prove by_rank[top..].sum() == 0
  prove by_rank.sum() == by_level.sum()
}

proof fn users_carry_over(scenario: Scenario, ladder: [Quality], network: Network, link: Int) {
  require describes(network, scenario, ladder), 0 <= link < scenario.links.size
  claim every at in 0..scenario.groups.size {
    is_user(network, at, link)
      == need_rules.has_viewers_on(scenario.groups[at], scenario.links[link].name)
  }
}

proof fn last_carries_over(
  scenario: Scenario,
  ladder: [Quality],
  network: Network,
  goals: [Size],
  link: Int,
  groups: [Size],
  last: Step,
) {
  require is_mapped(scenario, ladder, network, goals), 0 <= link < scenario.links.size
  require lists_users(groups, network, link, network.groups.size),
    is_last_of(last, network, goals, groups)

  spec name = scenario.links[link].name
  claim need_rules.goal_move(scenario, ladder, last.group) == last_move(network, last)
  claim every at in 0..scenario.groups.size {
    need_rules.is_last(scenario, ladder, name, at) == (at == last.group)
  }

  users_carry_over(scenario, ladder, network, link)
  prove every at in groups {
    need_rules.goal_move(scenario, ladder, at)
      == last_move(network, Step { group: at, level: goals[at] })
  } by {
    free_moves_carry_over(scenario, ladder, network, at, goals[at] - 1)
  }

  prove every at in 0..scenario.groups.size {
    if need_rules.has_viewers_on(scenario.groups[at], name) {
      not is_due_before(last_move(network, last), need_rules.goal_move(scenario, ladder, at))
    }
  }
}

proof fn admission_carries_over(
  scenario: Scenario,
  ladder: [Quality],
  network: Network,
  link: Int,
  groups: [Size],
  terms: [i128],
) {
  require is_valid(network), describes(network, scenario, ladder), 0 <= link < scenario.links.size
  require lists_users(groups, network, link, network.groups.size), terms.size == groups.size
  require every i in 0..groups.size {
    terms[i] == network.groups[groups[i]].viewers * network.rates[1]
  }

  spec name = scenario.links[link].name
  claim terms.sum() == need_rules.kbps_at_minimum(scenario, ladder, name)

  values = range_list(0, scenario.groups.size).map(at => {
    if scenario.groups[at].links.has(name) {
      scenario.groups[at].viewers * ladder[0].kbps
    } else {
      0
    }
  })

  sum_of_terms(values, groups, terms)
}

proof fn goal_load_carries_over(
  scenario: Scenario,
  ladder: [Quality],
  network: Network,
  link: Int,
  groups: [Size],
  move: turns.Move,
  terms: [i128],
) {
  require is_well_formed(scenario), is_valid(network), describes(network, scenario, ladder)
  require 0 <= link < scenario.links.size
  require lists_users(groups, network, link, network.groups.size), terms.size == groups.size
  require every i in 0..groups.size {
    terms[i] == traffic_below(network, groups[i], move, network.groups[groups[i]].top + 1)
  }

  spec name = scenario.links[link].name
  claim terms.sum() == need_rules.kbps_through(move, name, scenario, ladder)

  values = range_list(0, scenario.groups.size).map(at => {
    if need_rules.has_viewers_on(scenario.groups[at], name) {
      need_rules.streamed_through(move, scenario, ladder, at)
    } else {
      0
    }
  })

  prove every i in 0..groups.size { terms[i] == values[groups[i]] } by {
    traffic_carries_over(scenario, ladder, network, move, groups[i])
  }

  sum_of_terms(values, groups, terms)
}

proof fn plan_carries_over(
  scenario: Scenario,
  ladder: [Quality],
  shares: [Share],
  plan: Text,
  groups: [Size],
  sizes: [i128],
  refused: [i128],
  below_goal: [i128],
) {
  require lists_members(groups, scenario, plan, scenario.groups.size), ladder.size > 0
  require shares.size == scenario.groups.size
  require sizes.size == refused.size == below_goal.size == groups.size
  require every i, at in groups {
    goal = ladder[goal_rank(scenario, ladder, scenario.groups[at])]
    sizes[i] == scenario.groups[at].viewers
      and refused[i] == shares[at].refused
      and below_goal[i] == need_rules.admitted_below(shares[at], goal.kbps)
      and max(refused[i], below_goal[i]) <= sizes[i]
  }

  claim sizes.sum() == need_rules.plan_viewers(scenario, plan)
  claim refused.sum() == need_rules.plan_refused(scenario, shares, plan)
  claim below_goal.sum() == need_rules.plan_below_goal(scenario, ladder, shares, plan)
  claim refused.sum() <= sizes.sum() and below_goal.sum() <= sizes.sum()

  all = range_list(0, scenario.groups.size)
  sum_of_terms(
    all.map(at => if scenario.groups[at].plan == plan { scenario.groups[at].viewers } else { 0 }),
    groups,
    sizes,
  )
  sum_of_terms(
    all.map(at => if scenario.groups[at].plan == plan { shares[at].refused } else { 0 }),
    groups,
    refused,
  )
  sum_of_terms(
    all.map(at => {
      goal = ladder[goal_rank(scenario, ladder, scenario.groups[at])]
      if scenario.groups[at].plan == plan {
        need_rules.admitted_below(shares[at], goal.kbps)
      } else {
        0
      }
    }),
    groups,
    below_goal,
  )
}
