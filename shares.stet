// The library's entry point. `allocate` takes a Scenario and returns an Allocation, and `needs_of`
// says what capacity it would take to meet the Scenario's targets.

pub module

import json { Json }
import ./src/checking {
  are_rates_of, describes, goals_of, groups_by_plan, is_well_formed, lists_members, network_of,
  stands_for,
}
import ./src/climb {
  Audience, Network, Outcome, Placement, Step, base_load, blocks, climb, had_turn,
  has_admitted_first, has_kept_turns, is_consistent, is_ladder, is_lowest, is_settled, is_valid,
  load, load_after, next_move, reached, traffic, traffic_after, was_full,
}
import ./src/headroom { capacity_to_carry, may_carry, usable_kbps }
import ./src/laws  // Nothing calls these, but they're proved with the library.
import ./src/links { crosses }
import ./src/need_rules { goal_rank }
import ./src/needs {
  all_moves, are_goals, groups_by_link, is_last_of, is_user, last_goal, last_move, lists_users,
  traffic_below, traffic_through,
}
import ./src/rules { rises }
import ./src/scenario { is_permitted }
import ./src/sums { sum_of_terms }
import ./src/turns { is_due_before, made_after }
import ./src/units

part src/proofs/allocation, src/proofs/fairness, src/proofs/figures, src/proofs/harm

// What a caller describes, and why it may be rejected.
pub type Scenario = scenario.Scenario
pub type Quality = scenario.Quality
pub type Plan = scenario.Plan
pub type Link = scenario.Link
pub type Group = scenario.Group
pub type Mistake = scenario.Mistake
pub type Kind = scenario.Kind

// The kinds of number, each with its range.
pub type Viewers = units.Viewers
pub type Kbps = units.Kbps
pub type Rate = units.Rate
pub type Weight = units.Weight
pub type HeadroomPercent = units.HeadroomPercent

// So many viewers of a group may play this quality, and none better.
pub data Ceiling { quality: Text, kbps: Rate, viewers: Viewers }

// What one group gets.
pub data Share {
  name: Text,
  refused: Viewers,         // These viewers can't be admitted.
  ceilings: List<Ceiling>,  // The others, from the lowest quality up. No ceiling is empty.
  limited_by: Text?,        // The link that held back the worst-off viewers, if any link did.
}

// A link's headroom is neither used nor spare.
pub data LinkLoad { name: Text, used_kbps: Kbps, spare_kbps: Kbps }

// The groups and the links are in the scenario's order.
pub data Allocation { groups: List<Share>, links: List<LinkLoad> }

Allocation is Json
Share is Json { writes_null = true }

// Shares the links among the groups. It fails with a `Mistake` if the scenario has one.
pub fn allocate(scenario: Scenario) -> Allocation fails Mistake {
  claim terminates
  claim never panics except ["deep recursion"]  // `Links.play` recurses, at most 64 deep.
  claim succeeds == is_well_formed(scenario)
  claim if succeeds { rules.is_within_capacity(scenario, result) }
  claim if succeeds { rules.keeps_headroom_free(scenario, result) }
  claim if succeeds { rules.admits_before_upgrading(scenario, result) }
  claim if succeeds { rules.leaves_no_step(scenario, result) }
  claim if succeeds { rules.places_every_viewer(scenario, result) }
  claim if succeeds { rules.names_true_limits(scenario, result) }
  claim if succeeds { rules.keeps_turns(scenario, scenario.ladder(), result) }
  claim if succeeds { rules.honors_plans(scenario, result) }
  claim if succeeds { rules.refuses_evenly(scenario, result) }
  claim if succeeds { rules.treats_like_groups_alike(scenario, result) }

  network = network_of(scenario)
  outcome = climb(network)
  ladder = scenario.ladder()
  groups = List.filled_by(scenario.groups.size, at => {
    share_of(scenario.groups[at], outcome.placements[at], ladder, scenario.links)
  })

  links = List.filled_by(scenario.links.size, at => load_of(scenario.links[at], outcome.spare[at]))
  allocation = Allocation { groups, links }
  proof rules_carry_over(scenario, ladder, network, outcome, allocation)
  proof turns_carry_over(Answer { scenario, ladder, network, outcome, allocation })
  proof turns_do_no_harm(scenario, ladder, allocation)
  allocation
}

fn share_of(group: Group, placement: Placement, ladder: [Quality], links: [Link]) -> Share {
  claim tells_of(result, group, placement, ladder, links)

  Share {
    name: group.name,
    refused: placement.at_level[0],
    ceilings: ceilings_of(placement.at_level, ladder),
    limited_by: if placement.limit is some(link) { links[link].name } else { none },
  }
}

fn ceilings_of(at_level: [Viewers], ladder: [Quality]) -> List<Ceiling> {
  require 1 <= at_level.size <= ladder.size + 1
  claim lists_levels(result, at_level, ladder), counts_levels(result, at_level, ladder)

  var ceilings = List<Ceiling>()
  for level in 1..at_level.size {
    invariant lists_levels(ceilings, at_level[..level], ladder)
    invariant counts_levels(ceilings, at_level[..level], ladder)

    quality = ladder[level - 1]
    viewers = at_level[level]
    if viewers > 0 {
      ceilings.push(Ceiling { quality: quality.name, kbps: quality.kbps, viewers })
    }
  }

  ceilings
}

fn load_of(link: Link, spare_kbps: Kbps) -> LinkLoad {
  LinkLoad { name: link.name, used_kbps: usable_kbps(link) - spare_kbps, spare_kbps }
}

// Each figure is real capacity, to order, so it includes the link's headroom.
pub data LinkNeed {
  name: Text,
  admit_kbps: Kbps,   // The least that has room for all its viewers at the minimum quality.
  needed_kbps: Kbps,  // The least that has room for its load as the last one reaches their goal.
  short_kbps: Kbps,   // How much of that is beyond its capacity.
  set_by: Text?,      // That last viewer's group, if the link has any viewers.
}

// How a plan's viewers fare under today's capacities.
pub data PlanShortfall {
  name: Text,
  viewers: Viewers,
  refused: Viewers,
  below_goal: Viewers,  // These are admitted, with a ceiling below their own group's goal.
}

// The links and the plans are in the scenario's order.
pub data Needs { links: List<LinkNeed>, plans: List<PlanShortfall> }

Needs is Json
LinkNeed is Json { writes_null = true }

// Works out the capacity that each link needs for every viewer to reach their goal, and who misses
// theirs today. It fails with a `Mistake` if the scenario has one, or if a figure is too large.
pub fn needs_of(scenario: Scenario) -> Needs fails Mistake {
  claim terminates
  claim never panics except ["deep recursion"]  // As for `allocate`.
  claim succeeds
    == (is_well_formed(scenario) and need_rules.all_figures_fit(scenario, scenario.ladder()))
  claim if succeeds {
    need_rules.sizes_every_link(scenario, scenario.ladder(), result.links)
  }

  claim if succeeds {
    need_rules.counts_every_plan(scenario, scenario.ladder(), allocate(scenario), result.plans)
  }

  network = network_of(scenario)
  goals = goals_of(scenario, network)
  by_link = groups_by_link(network)
  var links = List<LinkNeed>()
  for at in 0..scenario.links.size {
    invariant links.size == at and every done in 0..at {
      need_rules.sizes_link(scenario, scenario.ladder(), scenario.links[done], links[done])
        and need_rules.link_fits(scenario, scenario.ladder(), scenario.links[done])
    }

    links.push(need_of(at, by_link[at], scenario, network, goals))
  }

  shares = allocate(scenario).groups
  goal_rates = goals.map(level => network.rates[level])
  by_plan = groups_by_plan(scenario)
  var plans = List<PlanShortfall>()
  for at, plan in scenario.plans {
    invariant plans.size == at and every done in 0..at {
      need_rules.counts_plan(scenario, scenario.ladder(), shares, scenario.plans[done], plans[done])
    }

    plans.push(shortfall_of(plan, by_plan[at], scenario, shares, goal_rates))
  }

  Needs { links, plans }
}

fn need_of(
  link: Size,
  groups: [Size],
  scenario: Scenario,
  network: Network,
  goals: [Size],
) -> LinkNeed {
  spec ladder = scenario.ladder()
  proved require is_mapped(scenario, ladder, network, goals), link < scenario.links.size
  proved require lists_users(groups, network, link, network.groups.size)
  claim succeeds == need_rules.link_fits(scenario, ladder, scenario.links[link])
  claim if succeeds {
    need_rules.sizes_link(scenario, ladder, scenario.links[link], result)
  }

  name = scenario.links[link].name
  at_minimum = groups.map(at => i128(network.groups[at].viewers) * network.rates[1])
  proof users_carry_over(scenario, ladder, network, link)
  proof admission_carries_over(scenario, ladder, network, link, groups, at_minimum)
  last = last_goal(network, goals, groups)
    else return LinkNeed { name, admit_kbps: 0, needed_kbps: 0, short_kbps: 0, set_by: none }

  traffic = groups.map(at => traffic_through(network, at, last))
  proof last_carries_over(scenario, ladder, network, goals, link, groups, last)
  proof goal_load_carries_over(
    scenario,
    ladder,
    network,
    link,
    groups,
    last_move(network, last),
    traffic,
  )
  proof needs.admission_comes_first(network, goals, groups, last, at_minimum, traffic)
  needed_kbps = capacity_for(scenario.links[link], traffic)
  LinkNeed {
    name,
    admit_kbps: capacity_for(scenario.links[link], at_minimum),
    needed_kbps,
    short_kbps: max(needed_kbps - scenario.links[link].capacity_kbps, 0),
    set_by: scenario.groups[last.group].name,
  }
}

// The capacity to order, for a link to carry what each of its groups streams.
fn capacity_for(link: Link, streams: [i128]) -> Kbps {
  proved require every kbps in streams { kbps >= 0 }

  capacity_to_carry(link, total(:link, link.name, streams))
    else fail Mistake.too_large(:link, link.name)
}

fn shortfall_of(
  plan: Plan,
  groups: [Size],
  scenario: Scenario,
  shares: [Share],
  goal_rates: [Kbps],
) -> PlanShortfall {
  spec ladder = scenario.ladder()
  proved require lists_members(groups, scenario, plan.name, scenario.groups.size), ladder.size > 0
  proved require shares.size == goal_rates.size == scenario.groups.size
  proved require every at, group in scenario.groups {
    goal_rates[at] == ladder[goal_rank(scenario, ladder, group)].kbps
      and shares[at].refused + rules.admitted(shares[at]) == group.viewers
  }

  claim succeeds == (need_rules.plan_viewers(scenario, plan.name) <= Int.max_value())
  claim if succeeds {
    need_rules.counts_plan(scenario, ladder, shares, plan, result)
  }

  sizes = groups.map(at => i128(scenario.groups[at].viewers))
  refused = groups.map(at => i128(shares[at].refused))
  below_goal = groups.map(at => i128(viewers_below(shares[at], goal_rates[at])))
  proof plan_carries_over(scenario, ladder, shares, plan.name, groups, sizes, refused, below_goal)
  PlanShortfall {
    name: plan.name,
    viewers: total(:plan, plan.name, sizes),
    refused: total(:plan, plan.name, refused),
    below_goal: total(:plan, plan.name, below_goal),
  }
}

fn viewers_below(share: Share, kbps: Kbps) -> Viewers {
  proved require rules.admitted(share) <= Int.max_value()
  claim result == need_rules.admitted_below(share, kbps) <= rules.admitted(share)

  share.ceilings.sum(ceiling => if ceiling.kbps < kbps { ceiling.viewers } else { 0 })
}

// Adds up one of the figures of a link or a plan.
fn total(kind: Kind, name: Str, terms: [i128]) -> Int {
  proved require every term in terms { term >= 0 }
  claim succeeds == (terms.sum() <= Int.max_value())
  claim if succeeds { result == terms.sum() and result >= 0 }

  var sum = 0
  for term in terms {
    if term > Int.max_value() - sum { fail Mistake.too_large(kind, name) }
    sum += Int(term)
  }

  sum
}
