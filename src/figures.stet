// Works out the figures that `needs_of` returns, by name, from what needs.stet finds by position.
import ../shares { Allocation, LinkNeed, PlanShortfall, Share }
import ./checking { Resolved, describes, is_resolution, is_well_formed }
import ./climb { Network, Step, is_valid }
import ./headroom { capacity_to_carry }
import ./need_rules { goal_rank }
import ./needs {
  all_moves, are_goals, groups_by_link, is_last_of, is_user, last_goal, last_move, lists_users,
  traffic_below, traffic_through,
}
import ./rules
import ./scenario { Kind, Link, Mistake, Plan, Quality, Scenario, is_permitted }
import ./sums { is_selection, sum_of_terms }
import ./turns { is_due_before }
import ./units { Kbps, Viewers }

part proofs/figures

// The level that each group is meant to reach.
pub fn goals_of(scenario: Scenario, resolved: Resolved) -> List<Size> {
  spec ladder = scenario.ladder()
  proved require is_resolution(resolved, scenario, ladder)
  claim result.size == scenario.groups.size
  claim every at in 0..result.size {
    result[at] == goal_rank(scenario, ladder, scenario.groups[at]) + 1
      and result[at] <= resolved.network.groups[at].top
  }

  List<Size>.filled_by(scenario.groups.size, at => {
    group = scenario.groups[at]
    proof limit_is_top(resolved.network, scenario, ladder, at)
    match group.target else scenario.plans[resolved.plans[group.plan]].target {
      some(name) => min(resolved.ranks[name] + 1, resolved.network.groups[at].top)
      none => 1
    }
  })
}

// The links

pub fn link_needs(scenario: Scenario, network: Network, goals: [Size]) -> List<LinkNeed> {
  spec ladder = scenario.ladder()
  proved require is_mapped(scenario, ladder, network, goals)
  claim succeeds == every link in scenario.links { need_rules.link_fits(scenario, ladder, link) }
  claim if succeeds { need_rules.sizes_every_link(scenario, ladder, result) }

  by_link = groups_by_link(network)
  var links = List<LinkNeed>()
  for at in 0..scenario.links.size {
    invariant links.size == at and every done in 0..at {
      need_rules.sizes_link(scenario, ladder, scenario.links[done], links[done])
        and need_rules.link_fits(scenario, ladder, scenario.links[done])
    }

    links.push(need_of(at, by_link[at], scenario, network, goals))
  }

  links
}

fn need_of(
  link: Size,
  groups: [Size],
  scenario: Scenario,
  network: Network,
  goals: [Size],
) -> LinkNeed {
  spec ladder = scenario.ladder()
  proved require is_mapped(scenario, ladder, network, goals), link < scenario.links.size
  proved require lists_users(groups, network, link, network.groups.size)
  claim succeeds == need_rules.link_fits(scenario, ladder, scenario.links[link])
  claim if succeeds {
    need_rules.sizes_link(scenario, ladder, scenario.links[link], result)
  }

  name = scenario.links[link].name
  at_minimum = groups.map(at => i128(network.groups[at].viewers) * network.rates[1])
  proof users_carry_over(scenario, ladder, network, link)
  proof admission_carries_over(scenario, ladder, network, link, groups, at_minimum)
  last = last_goal(network, goals, groups)
    else return LinkNeed { name, admit_kbps: 0, needed_kbps: 0, short_kbps: 0, set_by: none }

  traffic = groups.map(at => traffic_through(network, at, last))
  proof last_carries_over(scenario, ladder, network, goals, link, groups, last)
  proof goal_load_carries_over(
    scenario,
    ladder,
    network,
    link,
    groups,
    last_move(network, last),
    traffic,
  )
  proof needs.admission_comes_first(network, goals, groups, last, at_minimum, traffic)
  needed_kbps = capacity_for(scenario.links[link], traffic)
  LinkNeed {
    name,
    admit_kbps: capacity_for(scenario.links[link], at_minimum),
    needed_kbps,
    short_kbps: max(needed_kbps - scenario.links[link].capacity_kbps, 0),
    set_by: scenario.groups[last.group].name,
  }
}

// The capacity to order, for a link to carry what each of its groups streams.
fn capacity_for(link: Link, streams: [i128]) -> Kbps {
  proved require every kbps in streams { kbps >= 0 }

  capacity_to_carry(link, total(:link, link.name, streams))
    else fail Mistake.too_large(:link, link.name)
}

// The plans

pub fn plan_shortfalls(
  scenario: Scenario,
  resolved: Resolved,
  goals: [Size],
  allocation: Allocation,
) -> List<PlanShortfall> {
  spec ladder = scenario.ladder()
  proved require is_resolution(resolved, scenario, ladder)
  proved require is_mapped(scenario, ladder, resolved.network, goals)
  proved require rules.places_every_viewer(scenario, allocation)
  claim succeeds == every plan in scenario.plans {
    need_rules.plan_viewers(scenario, plan.name) <= Int.max_value()
  }

  claim if succeeds {
    need_rules.counts_every_plan(scenario, ladder, allocation, result)
  }

  shares = allocation.groups
  goal_rates = goals.map(level => resolved.network.rates[level])
  by_plan = groups_by_plan(scenario, resolved)
  var plans = List<PlanShortfall>()
  for at, plan in scenario.plans {
    invariant plans.size == at and every done in 0..at {
      need_rules.counts_plan(scenario, ladder, shares, scenario.plans[done], plans[done])
    }

    plans.push(shortfall_of(plan, by_plan[at], scenario, shares, goal_rates))
  }

  plans
}

// For each plan, the positions of its groups.
fn groups_by_plan(scenario: Scenario, resolved: Resolved) -> List<List<Size>> {
  proved require is_resolution(resolved, scenario, scenario.ladder())
  claim result.size == scenario.plans.size
  claim every at, plan in scenario.plans {
    lists_members(result[at], scenario, plan.name, scenario.groups.size)
  }

  var by_plan = List.filled(scenario.plans.size, List<Size>())
  for at, group in scenario.groups {
    invariant every each, plan in scenario.plans {
      lists_members(by_plan[each], scenario, plan.name, at)
    }

    by_plan[resolved.plans[group.plan]].push(at)
  }

  by_plan
}

fn shortfall_of(
  plan: Plan,
  groups: [Size],
  scenario: Scenario,
  shares: [Share],
  goal_rates: [Kbps],
) -> PlanShortfall {
  spec ladder = scenario.ladder()
  proved require lists_members(groups, scenario, plan.name, scenario.groups.size), ladder.size > 0
  proved require shares.size == goal_rates.size == scenario.groups.size
  proved require every at, group in scenario.groups {
    goal_rates[at] == ladder[goal_rank(scenario, ladder, group)].kbps
      and shares[at].refused + rules.admitted(shares[at]) == group.viewers
  }

  claim succeeds == (need_rules.plan_viewers(scenario, plan.name) <= Int.max_value())
  claim if succeeds {
    need_rules.counts_plan(scenario, ladder, shares, plan, result)
  }

  sizes = groups.map(at => i128(scenario.groups[at].viewers))
  refused = groups.map(at => i128(shares[at].refused))
  below_goal = groups.map(at => i128(viewers_below(shares[at], goal_rates[at])))
  proof plan_carries_over(scenario, ladder, shares, plan.name, groups, sizes, refused, below_goal)
  PlanShortfall {
    name: plan.name,
    viewers: total(:plan, plan.name, sizes),
    refused: total(:plan, plan.name, refused),
    below_goal: total(:plan, plan.name, below_goal),
  }
}

fn viewers_below(share: Share, kbps: Kbps) -> Viewers {
  proved require rules.admitted(share) <= Int.max_value()
  claim result == need_rules.admitted_below(share, kbps) <= rules.admitted(share)

  share.ceilings.sum(ceiling => if ceiling.kbps < kbps { ceiling.viewers } else { 0 })
}

// Adds up one of the figures of a link or a plan.
fn total(kind: Kind, name: Str, terms: [i128]) -> Int {
  proved require every term in terms { term >= 0 }
  claim succeeds == (terms.sum() <= Int.max_value())
  claim if succeeds { result == terms.sum() and result >= 0 }

  var sum = 0
  for term in terms {
    if term > Int.max_value() - sum { fail Mistake.too_large(kind, name) }
    sum += Int(term)
  }

  sum
}
