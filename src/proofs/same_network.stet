// Why an allocation is the same without targets, or with the headroom taken off by hand: so is the
// network.
part of laws

spec fn are_variants(a: Scenario, b: Scenario) -> Bool {
  differ_only_in_targets(a, b) or has_headroom_taken_off(a, b)
}

spec fn is_network_of(network: Network, scenario: Scenario, ladder: [Quality]) -> Bool {
  is_well_formed(scenario)
    and is_valid(network)
    and describes(network, scenario, ladder)
    and keeps_routes(network, scenario)
}

proof fn audience_is_the_same(
  a: Scenario,
  b: Scenario,
  ladder: [Quality],
  first: Network,
  second: Network,
  at: Int,
) {
  require are_variants(a, b), is_network_of(first, a, ladder), is_network_of(second, b, ladder)
  require 0 <= at < a.groups.size
  claim first.groups[at] == second.groups[at]

  prove first.groups[at].route == second.groups[at].route
  prove is_permitted(a, a.groups[at], ladder[first.groups[at].top - 1].kbps)
  prove is_permitted(b, b.groups[at], ladder[second.groups[at].top - 1].kbps)
}

proof fn network_is_the_same(
  a: Scenario,
  b: Scenario,
  ladder: [Quality],
  first: Network,
  second: Network,
) {
  require are_variants(a, b), is_network_of(first, a, ladder), is_network_of(second, b, ladder)
  claim first == second

  prove every at in 0..a.groups.size { first.groups[at] == second.groups[at] } by {
    audience_is_the_same(a, b, ladder, first, second, at)
  }
}
