// What a checked scenario has to do with its network.
part of checking

// The network says by position what the scenario says by name.
pub spec fn describes(network: Network, scenario: Scenario, ladder: [Quality]) -> Bool {
  is_permutation(ladder, scenario.qualities)
    and are_rates_of(network.rates, ladder)
    and network.capacities.size == scenario.links.size
    and (every at, link in scenario.links { network.capacities[at] == may_carry(link) })
    and network.groups.size == scenario.groups.size
    and every at in 0..scenario.groups.size {
      stands_for(network.groups[at], scenario.groups[at], scenario, ladder)
    }
}

pub spec fn are_rates_of(rates: [Kbps], ladder: [Quality]) -> Bool {
  rates.size == ladder.size + 1 and every at in 0..ladder.size { rates[at + 1] == ladder[at].kbps }
}

pub spec fn stands_for(
  audience: Audience,
  group: Group,
  scenario: Scenario,
  ladder: [Quality],
) -> Bool {
  audience.viewers == group.viewers
    and (any plan in scenario.plans { plan.name == group.plan and plan.weight == audience.weight })
    and (every at, link in scenario.links {
      crosses(audience.route, at) == group.links.has(link.name)
    })
    and every at, quality in ladder {
      (at < audience.top) == is_permitted(scenario, group, quality.kbps)
    }
}

// Each route has its group's links in the order that they're listed.
pub spec fn keeps_routes(network: Network, scenario: Scenario) -> Bool {
  network.groups.size == scenario.groups.size and every at in 0..scenario.groups.size {
    names_route(scenario.groups[at].links, network.groups[at].route, scenario.links)
  }
}

pub spec fn names_route(names: [Text], route: [Size], links: [Link]) -> Bool {
  route.size == names.size
    and every at, link in route { link < links.size and links[link].name == names[at] }
}

// The map has each name's position, and nothing else.
spec fn is_index(found: Map<Text, Size>, names: [Text]) -> Bool {
  (every at, name in names { found.get(name) is some(position) and position == at })
    and every name, at in found { at < names.size and names[at] == name }
}

// The positions are those of the plan's groups among the first `count`, once each.
pub spec fn lists_members(positions: [Size], scenario: Scenario, plan: Text, count: Int) -> Bool {
  positions.size <= count <= scenario.groups.size
    and (every j in 0..positions.size {
      positions[j] < count
        and scenario.groups[positions[j]].plan == plan
        and every i in 0..j { positions[i] < positions[j] }
    })
    and every at in 0..count {
      scenario.groups[at].plan != plan or positions.any(each => each == at)
    }
}

proof fn limit_is_top(network: Network, scenario: Scenario, ladder: [Quality], at: Int) {
  require is_well_formed(scenario), is_valid(network), describes(network, scenario, ladder)
  require 0 <= at < scenario.groups.size

  spec limit = ladder.find_where(quality => scenario.groups[at].device_limit == quality.name)
  claim network.groups[at].top == (limit else ladder.size - 1) + 1

  if limit is some(rank) {
    prove is_permitted(scenario, scenario.groups[at], ladder[rank].kbps)
  }
}
