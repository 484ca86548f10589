// Tries the library on random scenarios: against the slow models, and by ordering what it says to.
import random
import ../shares {
  Group, HeadroomPercent, Kbps, Link, Plan, Quality, Rate, Scenario, Viewers, allocate, needs_of,
}
import ./models { allocate_slowly, goal_slowly, headroom_slowly, needs_slowly }

// The scenarios

// A small scenario in which turns often tie, steps are uneven, and most links are congested. A
// target may be above a device limit. With `has_headroom`, about three links in four have some.
fn random_scenario(edit rng: random.Rng, has_headroom: Bool) -> Scenario {
  var rates: List<Rate> = [2, 3, 4, 6, 8, 12, 13, 24]
  rng.shuffle(edit rates)
  qualities = rates[..1 + rng.below(5)].map(kbps => Quality { name: "q{kbps}", kbps })
  plans = List.filled_by(3, at => {
    Plan { name: "p{at}", weight: 1 + rng.below(4), target: quality_or_none(qualities, edit rng) }
  })

  links = List.filled_by(4, at => Link {
    name: "l{at}",
    capacity_kbps: rng.below(400),
    headroom_percent: if has_headroom and rng.below(4) > 0 { rng.below(100) } else { 0 },
  })

  var groups = List<Group>()
  for at in 0..1 + rng.below(7) {
    var route = links.map(link => link.name)
    rng.shuffle(edit route)
    route.truncate(rng.below(5))
    groups.push(Group {
      name: "g{at}",
      viewers: rng.below(25),
      links: route,
      plan: plans[rng.below(3)].name,
      device_limit: quality_or_none(qualities, edit rng),
      target: quality_or_none(qualities, edit rng),
    })
  }

  Scenario { qualities, plans, links, groups }
}

// Half of the time, this is none.
fn quality_or_none(qualities: [Quality], edit rng: random.Rng) -> Text? {
  qualities.get(rng.below(2 * qualities.size))?.name
}

// Groups are often of one size, or in a simple ratio, so that their shares tie or only just differ.
fn with_huge_groups(take scenario: Scenario, edit rng: random.Rng) -> Scenario {
  // The needs have to fit in an Int, and headroom can make one 100 times larger, or nearly 2^7.
  bits = if scenario.links.any(link => link.headroom_percent > 0) { 43 } else { 50 }
  scale = 1 << rng.below(bits)
  for edit group in scenario.groups { group.viewers = group.viewers / 5 * scale + rng.below(2) }
  scenario
}

// Adds to each capacity, by anything from nothing to a vast amount.
fn enlarged(capacities: [Kbps], edit rng: random.Rng) -> List<Kbps> {
  capacities.map(kbps => Kbps(kbps + rng.below(1 << rng.below(60))))
}

fn with_capacities(take scenario: Scenario, capacities: [Kbps]) -> Scenario {
  for at, kbps in capacities { scenario.links[at].capacity_kbps = kbps }
  scenario
}

fn without_targets(take scenario: Scenario) -> Scenario {
  for edit plan in scenario.plans { plan.target = none }
  for edit group in scenario.groups { group.target = none }
  scenario
}

test "the random scenarios have refusals, split groups and groups that no link limits" {
  var rng = random.new(0)
  shares = List
    .filled_by(200, _ => allocate(random_scenario(edit rng, has_headroom: false)))
    .flat_map(allocation => allocation.groups)
  expect shares.count(share => share.refused > 0) > 100
  expect shares.count(share => share.ceilings.size > 1) > 100
  expect shares.count(share => share.limited_by is none) > 100
}

// Allocations

test "allocation gives the same answer as following each viewer" (seed: u64) {
  var rng = random.new(seed)
  for has_headroom in [false, true] {
    drawn = without_targets(random_scenario(edit rng, has_headroom))
    expect allocate(drawn) == allocate_slowly(drawn)
  }
}

test "targets never change an allocation" (seed: u64) {
  var rng = random.new(seed)
  for has_headroom in [false, true] {
    drawn = random_scenario(edit rng, has_headroom)
    expect allocate(drawn) == allocate(without_targets(drawn))
  }
}

test "headroom gives the same allocation as a lower capacity does" (seed: u64) {
  var rng = random.new(seed)
  drawn = random_scenario(edit rng, has_headroom: true)
  links = drawn.links.map(link => {
    Link { name: link.name, capacity_kbps: link.capacity_kbps - headroom_slowly(link) }
  })

  expect allocate(drawn) == allocate(Scenario { ..drawn, links })
}

// Needs

test "the needs are the same as from following each viewer" (seed: u64) {
  var rng = random.new(seed)
  for has_headroom in [false, true] {
    drawn = random_scenario(edit rng, has_headroom)
    expect needs_of(drawn) == needs_slowly(drawn)
  }
}

fn meets_every_goal(scenario: Scenario, capacities: [Kbps]) -> Bool {
  for at, share in allocate(with_capacities(scenario, capacities)).groups {
    goal = goal_slowly(scenario, scenario.groups[at])
    if share.refused > 0 or share.ceilings.any(ceiling => ceiling.kbps < goal) { return false }
  }

  true
}

fn expect_exact_needs(scenario: Scenario, edit rng: random.Rng) {
  needed = needs_of(scenario).links.map(link => link.needed_kbps)
  expect meets_every_goal(scenario, needed)
  expect meets_every_goal(scenario, enlarged(needed, edit rng))
  for at, kbps in needed {
    if kbps == 0 { continue }
    var capacities = List<Kbps>.filled(needed.size, Int.max_value())
    capacities[at] = kbps - 1
    expect not meets_every_goal(scenario, capacities)
  }
}

test "each need is enough, whatever the other links have, and a kilobit less isn't" (seed: u64) {
  var rng = random.new(seed)
  for has_headroom in [false, true] {
    drawn = random_scenario(edit rng, has_headroom)
    expect_exact_needs(drawn, edit rng)
    expect_exact_needs(with_huge_groups(drawn, edit rng), edit rng)
  }
}

fn refused_with(scenario: Scenario, capacities: [Kbps]) -> Viewers {
  allocate(with_capacities(scenario, capacities)).groups.sum(share => share.refused)
}

fn expect_exact_admit_figures(scenario: Scenario, edit rng: random.Rng) {
  figures = needs_of(scenario).links.map(link => link.admit_kbps)
  more = enlarged(figures, edit rng)
  expect refused_with(scenario, figures) == 0
  expect refused_with(scenario, more) == 0
  expect needs_of(with_capacities(scenario, more)).links.map(link => link.admit_kbps) == figures
  for at, kbps in figures {
    if kbps == 0 { continue }
    var capacities = copy more
    capacities[at] = kbps - 1
    expect refused_with(scenario, capacities) == 1
  }
}

test "the admit figures refuse nobody, and a kilobit less refuses one viewer" (seed: u64) {
  var rng = random.new(seed)
  for has_headroom in [false, true] {
    drawn = random_scenario(edit rng, has_headroom)
    expect_exact_admit_figures(drawn, edit rng)
    expect_exact_admit_figures(with_huge_groups(drawn, edit rng), edit rng)
  }
}
