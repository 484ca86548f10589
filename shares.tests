import random

const low = Quality { name: "low", kbps: 400 }
const high = Quality { name: "high", kbps: 1000 }

fn at_quality(quality: Quality, viewers: Viewers) -> Ceiling {
  Ceiling { quality: quality.name, kbps: quality.kbps, viewers }
}

fn on_one_link(capacity_kbps: Kbps, groups: [Group]) -> Scenario {
  Scenario {
    qualities: [high, low],
    plans: [Plan { name: "basic", weight: 1 }],
    links: [Link { name: "core", capacity_kbps }],
    groups,
  }
}

const town = Group { name: "town", viewers: 10, links: ["core"], plan: "basic" }

test "a group is split when only some of its viewers fit" {
  expect allocate(on_one_link(6000, [town])) == Allocation {
    groups: [
      Share {
        name: "town",
        refused: 0,
        ceilings: [at_quality(low, 7), at_quality(high, 3)],
        limited_by: "core",
      },
    ],
    links: [LinkLoad { name: "core", used_kbps: 5800, spare_kbps: 200 }],
  }
}

test "a link that's down admits nobody" {
  expect allocate(on_one_link(0, [town])).groups
    == [Share { name: "town", refused: 10, ceilings: [], limited_by: "core" }]
}

test "an exact fit isn't limited by its link, and one kilobit less is" {
  expect allocate(on_one_link(10_000, [town])).groups[0].limited_by is none
  expect allocate(on_one_link(9_999, [town])).groups[0].limited_by == "core"
}

test "no groups, a group with no viewers, and a group with no links" {
  expect allocate(on_one_link(5, [])).links[0].spare_kbps == 5
  expect allocate(on_one_link(0, [Group { ..town, viewers: 0 }])).groups
    == [Share { name: "town", refused: 0, ceilings: [], limited_by: none }]
  expect allocate(on_one_link(0, [Group { ..town, links: [] }])).groups
    == [Share { name: "town", refused: 0, ceilings: [at_quality(high, 10)], limited_by: none }]
}

test "two like groups of a million are refused alike, and upgraded alike" {
  north = Group { ..town, name: "north", viewers: 1_000_000 }
  south = Group { ..north, name: "south" }
  expect allocate(on_one_link(493_827_200, [north, south])).groups.map(share => share.ceilings)
    == [[at_quality(low, 617_284)], [at_quality(low, 617_284)]]

  // There's room to upgrade an odd number, and the last place goes to the group that's listed
  // first.
  expect allocate(on_one_link(1_540_740_200, [north, south])).groups.map(share => share.ceilings)
    == [
      [at_quality(low, 382_716), at_quality(high, 617_284)],
      [at_quality(low, 382_717), at_quality(high, 617_283)],
    ]
}

// The model follows each viewer, and shares no code with the library. It lists every move that a
// viewer might make, puts them in order, and makes each one that fits.
data Move { turn: F64, share: F64, group: Int, viewer: Int, quality: Int }

fn moves_in_order(scenario: Scenario, qualities: [Quality]) -> List<Move> {
  var moves = List<Move>()
  for at, group in scenario.groups {
    plan = scenario.plans.first_where(plan => plan.name == group.plan) else panic("no such plan")
    for rank, quality in qualities {
      turn = if rank == 0 { 0.0 } else { F64(quality.kbps) / F64(plan.weight) }
      for viewer in 0..group.viewers {
        moves.push(Move { turn, share: 0.0, group: at, viewer, quality: rank })
      }

      if group.device_limit == quality.name { break }
    }
  }

  moves.sorted_by(move => move.turn)
}

fn allocate_slowly(scenario: Scenario) -> Allocation {
  qualities = scenario.qualities.sorted_by(quality => quality.kbps)
  var playing = scenario.groups.map(group => List<Int>.filled(group.viewers, -1))
  var limits = List<Text?>.filled(scenario.groups.size, none)
  var spare = Map.of(scenario.links, link => (link.name, Int(link.capacity_kbps)))
  for turn in moves_in_order(scenario, qualities).chunks_by(move => move.turn) {
    // Only viewers who made the move below can make this one. Each group's go at an even pace.
    ready = turn.filter(move => playing[move.group][move.viewer] == move.quality - 1)
    paced = ready.map(move => {
      peers = ready.filter(other => other.group == move.group)
      Move {
        ..move,
        share: F64(peers.count(other => other.viewer < move.viewer)) / F64(peers.size),
      }
    })

    for move in paced.sorted_by(move => (move.share, move.group)) {
      route = scenario.groups[move.group].links
      rate_now = if move.quality == 0 { 0 } else { qualities[move.quality - 1].kbps }
      extra = qualities[move.quality].kbps - rate_now
      if route.first_where(link => spare[link] < extra) is some(full) {
        if limits[move.group] is none { limits[move.group] = full }
      } else {
        playing[move.group][move.viewer] = move.quality
        for link in route { spare[link] -= extra }
      }
    }
  }

  var groups = List<Share>()
  for at, group in scenario.groups {
    ceilings = List.filled_by(qualities.size, rank => {
      at_quality(qualities[rank], playing[at].count(each => each == rank))
    })

    groups.push(Share {
      name: group.name,
      refused: playing[at].count(each => each == -1),
      ceilings: ceilings.filter(ceiling => ceiling.viewers > 0),
      limited_by: limits[at],
    })
  }

  links = scenario.links.map(link => LinkLoad {
    name: link.name,
    used_kbps: link.capacity_kbps - spare[link.name],
    spare_kbps: spare[link.name],
  })

  Allocation { groups, links }
}

// A small scenario in which turns often tie, steps are uneven, and most links are congested.
fn random_scenario(seed: u64) -> Scenario {
  var rng = random.new(seed)
  var rates: List<Rate> = [2, 3, 4, 6, 8, 12, 13, 24]
  rng.shuffle(edit rates)
  qualities = rates[..1 + rng.below(5)].map(kbps => Quality { name: "q{kbps}", kbps })
  plans = List.filled_by(3, at => Plan { name: "p{at}", weight: 1 + rng.below(4) })
  links = List.filled_by(4, at => Link { name: "l{at}", capacity_kbps: rng.below(400) })
  var groups = List<Group>()
  for at in 0..1 + rng.below(7) {
    var route = links.map(link => link.name)
    rng.shuffle(edit route)
    route.truncate(rng.below(5))
    device_limit: Text? = qualities.get(rng.below(2 * qualities.size))?.name
    plan = plans[rng.below(3)].name
    groups.push(Group { name: "g{at}", viewers: rng.below(25), links: route, plan, device_limit })
  }

  Scenario { qualities, plans, links, groups }
}

test "allocation gives the same answer as following each viewer" (seed: u64) {
  drawn = random_scenario(seed)
  expect allocate(drawn) == allocate_slowly(drawn)
}

test "the random scenarios have refusals, split groups and groups that no link limits" {
  shares = List
    .filled_by(200, seed => allocate(random_scenario(u64(seed))))
    .flat_map(allocation => allocation.groups)
  expect shares.count(share => share.refused > 0) > 100
  expect shares.count(share => share.ceilings.size > 1) > 100
  expect shares.count(share => share.limited_by is none) > 100
}

// Gives about half of the plans and groups a target, which may be above a device limit.
fn with_random_targets(take scenario: Scenario, seed: u64) -> Scenario {
  var rng = random.new(~seed)
  qualities = copy scenario.qualities
  for edit plan in scenario.plans {
    plan.target = qualities.get(rng.below(2 * qualities.size))?.name
  }

  for edit group in scenario.groups {
    group.target = qualities.get(rng.below(2 * qualities.size))?.name
  }

  scenario
}

test "targets never change an allocation" (seed: u64) {
  drawn = random_scenario(seed)
  expect allocate(with_random_targets(drawn, seed)) == allocate(drawn)
}
