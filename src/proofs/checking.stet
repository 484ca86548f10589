// What a checked scenario has to do with its network.
part of checking

pub spec fn is_resolution(resolved: Resolved, scenario: Scenario, ladder: [Quality]) -> Bool {
  is_well_formed(scenario)
    and is_valid(resolved.network)
    and describes(resolved.network, scenario, ladder)
    and is_index(resolved.ranks, ladder.map(quality => quality.name))
    and is_index(resolved.plans, scenario.plans.map(plan => plan.name))
}

// The network says by position what the scenario says by name.
pub spec fn describes(network: Network, scenario: Scenario, ladder: [Quality]) -> Bool {
  is_permutation(ladder, scenario.qualities)
    and are_rates_of(network.rates, ladder)
    and network.capacities.size == scenario.links.size
    and (every at, link in scenario.links { network.capacities[at] == may_carry(link) })
    and network.groups.size == scenario.groups.size
    and every at in 0..scenario.groups.size {
      stands_for(network.groups[at], scenario.groups[at], scenario, ladder)
    }
}

pub spec fn are_rates_of(rates: [Kbps], ladder: [Quality]) -> Bool {
  rates.size == ladder.size + 1 and every at in 0..ladder.size { rates[at + 1] == ladder[at].kbps }
}

pub spec fn stands_for(
  audience: Audience,
  group: Group,
  scenario: Scenario,
  ladder: [Quality],
) -> Bool {
  audience.viewers == group.viewers
    and (any plan in scenario.plans { plan.name == group.plan and plan.weight == audience.weight })
    and (every at, link in scenario.links {
      crosses(audience.route, at) == group.links.has(link.name)
    })
    and every at, quality in ladder {
      (at < audience.top) == is_permitted(scenario, group, quality.kbps)
    }
}

// Each route has its group's links in the order that they're listed.
pub spec fn keeps_routes(network: Network, scenario: Scenario) -> Bool {
  network.groups.size == scenario.groups.size and every at in 0..scenario.groups.size {
    names_route(scenario.groups[at].links, network.groups[at].route, scenario.links)
  }
}

pub spec fn names_route(names: [Text], route: [Size], links: [Link]) -> Bool {
  route.size == names.size
    and every at, link in route { link < links.size and links[link].name == names[at] }
}

// The map has each name's position, and nothing else.
spec fn is_index(found: Map<Text, Size>, names: [Text]) -> Bool {
  (every at, name in names { found.get(name) is some(position) and position == at })
    and every name, at in found { at < names.size and names[at] == name }
}

// The two may differ in their targets, and in any number but a quality's rate.
pub spec fn have_same_names(a: Scenario, b: Scenario) -> Bool {
  a.qualities == b.qualities
    and a.plans.map(plan => plan.name) == b.plans.map(plan => plan.name)
    and a.links.map(link => link.name) == b.links.map(link => link.name)
    and a.groups.size == b.groups.size
    and every at, group in b.groups {
      group == Group { ..a.groups[at], viewers: group.viewers, target: group.target }
    }
}

pub proof fn stays_well_formed(a: Scenario, b: Scenario) {
  require have_same_names(a, b), is_well_formed(a), has_known_targets(b)
  claim is_well_formed(b), a.ladder() == b.ladder()
}
