// Checks a Scenario for mistakes, and turns its names into the positions of a Network.
import ./climb { Audience, Network, is_ladder, is_valid }
import ./headroom { may_carry, usable_kbps }
import ./links { crosses, is_route }
import ./scenario { Group, Kind, Link, Mistake, Quality, Scenario, is_permitted }
import ./units { Kbps }

part proofs/checking

// What checking a scenario finds out. The needs use the maps to look up targets and plans.
pub data Resolved {
  network: Network,
  ranks: Map<Text, Size>,  // Each quality's position on the ladder.
  plans: Map<Text, Size>,  // Each plan's position in the scenario.
}

// A scenario that has no `Mistake`, other than figures that are too large.
pub spec fn is_well_formed(scenario: Scenario) -> Bool {
  scenario.qualities.size > 0
    and has_distinct_rates(scenario.qualities)
    and are_distinct(scenario.qualities.map(quality => quality.name))
    and are_distinct(scenario.plans.map(plan => plan.name))
    and are_distinct(scenario.links.map(link => link.name))
    and are_distinct(scenario.groups.map(group => group.name))
    and (every group in scenario.groups { refers_well(scenario, group) })
    and has_known_targets(scenario)
}

pub spec fn has_known_targets(scenario: Scenario) -> Bool {
  (every plan in scenario.plans { is_known(scenario, plan.target) })
    and every group in scenario.groups { is_known(scenario, group.target) }
}

pub spec fn is_known(scenario: Scenario, target: Text?) -> Bool {
  target is none or scenario.qualities.any(quality => target == quality.name)
}

// A group names only what the scenario has, and each link once.
pub spec fn refers_well(scenario: Scenario, group: Group) -> Bool {
  scenario.plans.any(plan => plan.name == group.plan)
    and (group.device_limit is none
      or scenario.qualities.any(quality => group.device_limit == quality.name))
    and are_distinct(group.links)
    and every name in group.links { scenario.links.any(link => link.name == name) }
}

pub spec fn are_distinct(names: [Text]) -> Bool {
  every j in 0..names.size {
    every i in 0..j { names[i] != names[j] }
  }
}

pub spec fn has_distinct_rates(qualities: [Quality]) -> Bool {
  every j in 0..qualities.size {
    every i in 0..j { qualities[i].kbps != qualities[j].kbps }
  }
}

// The Network has the same links and groups as the scenario, in the same order. Its capacities
// leave out the headroom. Targets are checked and then left out, so that they can't sway an
// allocation.
pub fn resolve(scenario: Scenario) -> Resolved {
  claim succeeds == is_well_formed(scenario)
  claim if succeeds { is_resolution(result, scenario, scenario.ladder()) }
  claim if succeeds { keeps_routes(result.network, scenario) }

  ladder = scenario.ladder()
  rates = rates_by_level(ladder)
  ranks = positions(:quality, ladder.map(quality => quality.name))
  plans = positions(:plan, scenario.plans.map(plan => plan.name))
  links = positions(:link, scenario.links.map(link => link.name))
  _ = positions(:group, scenario.groups.map(group => group.name))

  var groups = List<Audience>()
  for done, group in scenario.groups {
    invariant groups.size == done
      and every at in 0..done { refers_well(scenario, scenario.groups[at]) }
    invariant every at in 0..done {
      stands_for(groups[at], scenario.groups[at], scenario, ladder)
        and 1 <= groups[at].top <= ladder.size
        and is_route(groups[at].route, scenario.links.size)
    }

    invariant every at in 0..done {
      names_route(scenario.groups[at].links, groups[at].route, scenario.links)
    }

    route = route_of(group, links)
    weight = scenario.plans[look_up(plans, :plan, group.plan, group)].weight
    top = match group.device_limit {
      some(name) => look_up(ranks, :quality, name, group) + 1
      none => ladder.size
    }

    prove scenario.qualities.has(ladder[top - 1])
    groups.push(Audience { viewers: group.viewers, route, weight, top })
  }

  check_targets(scenario, ranks)
  network = Network { rates, capacities: scenario.links.map(usable_kbps), groups }
  Resolved { network, ranks, plans }
}

fn rates_by_level(ladder: [Quality]) -> List<Kbps> {
  proved require every j in 0..ladder.size {
    every i in 0..j { ladder[i].kbps <= ladder[j].kbps }
  }

  claim succeeds == (ladder.size > 0 and has_distinct_rates(ladder))
  claim if succeeds { is_ladder(result) and are_rates_of(result, ladder) }

  if ladder.is_empty() { fail Mistake.no_qualities }
  var rates: List<Kbps> = [0]
  for at, quality in ladder {
    if at > 0 and ladder[at - 1].kbps == quality.kbps {
      fail Mistake.same_rate(ladder[at - 1].name, quality.name)
    }

    rates.push(quality.kbps)
  }

  rates
}

fn positions(kind: Kind, names: [Text]) -> Map<Text, Size> {
  claim succeeds == are_distinct(names)
  claim if succeeds { is_index(result, names) }

  var found = Map<Text, Size>()
  for at, name in names {
    invariant is_index(found, names[..at])

    if found.has(name) { fail Mistake.repeated_name(kind, name) }
    found[name] = at
  }

  found
}

fn look_up(known: Map<Text, Size>, kind: Kind, name: Str, group: Group) -> Size {
  known.get(name) else fail Mistake.unknown_name(group.name, kind, name)
}

fn check_targets(scenario: Scenario, ranks: Map<Text, Size>) {
  proved require is_index(ranks, scenario.ladder().map(quality => quality.name))
  claim succeeds == has_known_targets(scenario)

  for plan in scenario.plans { check_target(ranks, :plan, plan.name, plan.target) }
  for group in scenario.groups { check_target(ranks, :group, group.name, group.target) }
}

fn check_target(ranks: Map<Text, Size>, kind: Kind, name: Str, target: Text?) {
  if target is some(quality) and not ranks.has(quality) {
    fail Mistake.unknown_target(kind, name, quality)
  }
}

fn route_of(group: Group, links: Map<Text, Size>) -> List<Size> {
  proved require every a, at in links {
    every b, other in links { a == b or at != other }
  }

  claim succeeds == (are_distinct(group.links) and every name in group.links { links.has(name) })
  claim if succeeds {
    result.size == group.links.size
      and every at, name in group.links { links.get(name) == result[at] }
  }

  var route = Set<Size>()
  for done, name in group.links {
    invariant route.keys().size == done and are_distinct(group.links[..done])
    invariant every at in 0..done { links.get(group.links[at]) == route.keys()[at] }

    link = look_up(links, :link, name, group)
    if route.has(link) { fail Mistake.repeated_link(group.name, name) }
    route.add(link)
  }

  route.keys()
}
