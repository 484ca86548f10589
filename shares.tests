import ./test/models { headroom_slowly }

const low = Quality { name: "low", kbps: 400 }
const high = Quality { name: "high", kbps: 1000 }

fn at_quality(quality: Quality, viewers: Viewers) -> Ceiling {
  Ceiling { quality: quality.name, kbps: quality.kbps, viewers }
}

fn on_one_link(capacity_kbps: Kbps, groups: [Group]) -> Scenario {
  Scenario {
    qualities: [high, low],
    plans: [Plan { name: "basic", weight: 1 }],
    links: [Link { name: "core", capacity_kbps }],
    groups,
  }
}

const town = Group { name: "town", viewers: 10, links: ["core"], plan: "basic" }

test "a group is split when only some of its viewers fit" {
  expect allocate(on_one_link(6000, [town])) == Allocation {
    groups: [
      Share {
        name: "town",
        refused: 0,
        ceilings: [at_quality(low, 7), at_quality(high, 3)],
        limited_by: "core",
      },
    ],
    links: [LinkLoad { name: "core", used_kbps: 5800, spare_kbps: 200 }],
  }
}

test "a link that's down admits nobody" {
  expect allocate(on_one_link(0, [town])).groups
    == [Share { name: "town", refused: 10, ceilings: [], limited_by: "core" }]
}

test "an exact fit isn't limited by its link, and one kilobit less is" {
  expect allocate(on_one_link(10_000, [town])).groups[0].limited_by is none
  expect allocate(on_one_link(9_999, [town])).groups[0].limited_by == "core"
}

test "no groups, a group with no viewers, and a group with no links" {
  expect allocate(on_one_link(5, [])).links[0].spare_kbps == 5
  expect allocate(on_one_link(0, [Group { ..town, viewers: 0 }])).groups
    == [Share { name: "town", refused: 0, ceilings: [], limited_by: none }]
  expect allocate(on_one_link(0, [Group { ..town, links: [] }])).groups
    == [Share { name: "town", refused: 0, ceilings: [at_quality(high, 10)], limited_by: none }]
}

test "two like groups of a million are refused alike, and upgraded alike" {
  north = Group { ..town, name: "north", viewers: 1_000_000 }
  south = Group { ..north, name: "south" }
  expect allocate(on_one_link(493_827_200, [north, south])).groups.map(share => share.ceilings)
    == [[at_quality(low, 617_284)], [at_quality(low, 617_284)]]

  // There's room to upgrade an odd number, and the last place goes to the group that's listed
  // first.
  expect allocate(on_one_link(1_540_740_200, [north, south])).groups.map(share => share.ceilings)
    == [
      [at_quality(low, 382_716), at_quality(high, 617_284)],
      [at_quality(low, 382_717), at_quality(high, 617_283)],
    ]
}

// Needs

const basic = Plan { name: "basic", weight: 1, target: "hd" }

// The qualities and the plan of the ticket's cases, with any other plans.
fn event(other_plans: [Plan], links: [(Text, Kbps)], groups: [Group]) -> Scenario {
  Scenario {
    qualities: [
      Quality { name: "sd", kbps: 1000 },
      Quality { name: "hd", kbps: 2000 },
      Quality { name: "uhd", kbps: 4000 },
    ],
    plans: [basic] + other_plans,
    links: links.map(((name, capacity_kbps)) => Link { name, capacity_kbps }),
    groups,
  }
}

fn need(
  name: Str,
  admit_kbps: Kbps,
  needed_kbps: Kbps,
  short_kbps: Kbps,
  set_by: Text?,
) -> LinkNeed {
  LinkNeed { name, admit_kbps, needed_kbps, short_kbps, set_by }
}

fn shortfall(name: Str, viewers: Viewers, refused: Viewers, below_goal: Viewers) -> PlanShortfall {
  PlanShortfall { name, viewers, refused, below_goal }
}

const club = Group { name: "club", viewers: 10, links: ["core"], plan: "premium" }

test "a need is exact to the viewer where turns tie" {
  premium = Plan { name: "premium", weight: 2 }
  pair = Group { ..town, viewers: 2 }
  scraps_fit = needs_of(event([premium], [("core", 30_000)], [pair, club]))
  expect scraps_fit.links == [need("core", 12_000, 34_000, 4000, "town")]
  expect scraps_fit.plans == [shortfall("basic", 2, 0, 0), shortfall("premium", 10, 0, 0)]
  larger = needs_of(event([premium], [("core", 31_000)], [pair, club]))
  expect larger.links == [need("core", 12_000, 34_000, 3000, "town")]
  expect larger.plans[0] == shortfall("basic", 2, 0, 1)
  club_first = needs_of(event([premium], [("core", 30_000)], [club, pair]))
  expect club_first.links == [need("core", 12_000, 36_000, 6000, "town")]
}

test "a group's own target counts, up to its device limit, if it has any viewers" {
  needs = needs_of(
    event(
      [],
      [("a", 9000), ("b", 9000), ("c", 9000), ("d", 9000)],
      [
        Group { ..town, name: "bar", viewers: 3, links: ["a"], target: "uhd" },
        Group { ..town, name: "bus", viewers: 3, links: ["b"], target: "sd" },
        Group { ..town, name: "old", viewers: 3, links: ["c"], target: "uhd", device_limit: "hd" },
        Group { ..town, name: "empty", viewers: 0, links: ["b", "d"], target: "uhd" },
        Group { ..town, name: "local", viewers: 5, links: [] },
      ],
    )
  )
  expect needs.links == [
    need("a", 3000, 12_000, 3000, "bar"),
    need("b", 3000, 3000, 0, "bus"),
    need("c", 3000, 6000, 0, "old"),
    need("d", 0, 0, 0, none),
  ]
  expect needs.plans == [shortfall("basic", 14, 0, 2)]
}

test "a need doesn't rely on another link to hold a heavy plan back" {
  needs = needs_of(
    event(
      [Plan { name: "premium", weight: 4 }],
      [("core", 30_000), ("edge", 10_000)],
      [town, Group { ..club, links: ["core", "edge"] }],
    )
  )
  expect needs.links
    == [need("core", 20_000, 60_000, 30_000, "town"), need("edge", 10_000, 10_000, 0, "club")]
  expect needs.plans == [shortfall("basic", 10, 0, 0), shortfall("premium", 10, 0, 0)]
}

test "a need may be huge, and one that's too large doesn't stop an allocation" {
  world = Group { ..town, name: "world", viewers: 4_000_000_000_000_000 }
  needs = needs_of(event([], [("core", 5000)], [world]))
  expect needs.links == [
    need(
      "core",
      4_000_000_000_000_000_000,
      8_000_000_000_000_000_000,
      7_999_999_999_999_995_000,
      "world",
    ),
  ]
  expect needs.plans == [shortfall("basic", 4_000_000_000_000_000, 3_999_999_999_999_995, 5)]

  too_many = event([], [("core", 5000)], [Group { ..world, viewers: 5_000_000_000_000_000 }])
  expect needs_of(too_many) fails :too_large(:link, "core")
  expect allocate(too_many).groups[0].ceilings
    == [Ceiling { quality: "sd", kbps: 1000, viewers: 5 }]
}

test "a need may be the largest number, and the first link that passes it is named" {
  most = Int.max_value()
  crowd = Group { ..town, name: "crowd", viewers: most, links: ["c", "b", "a"] }
  fits = Scenario {
    ..event([], [("a", 0), ("b", 0), ("c", 0)], [crowd]),
    qualities: [Quality { name: "hd", kbps: 1 }, Quality { name: "vast", kbps: most }],
  }

  expect needs_of(fits).links[0] == need("a", most, most, most, "crowd")
  one_more = Group { ..town, viewers: 1, links: ["c", "b"] }
  expect needs_of(Scenario { ..fits, groups: [crowd, one_more] }) fails :too_large(:link, "b")
  vast = List.filled_by(5, at => Group { ..crowd, name: "g{at}", target: "vast" })
  expect needs_of(Scenario { ..fits, groups: vast }) fails :too_large(:link, "a")
}

test "a plan with too many viewers is named only if no link is, and the first such plan" {
  most = Int.max_value()
  plans = [Plan { name: "unused", weight: 1 }, Plan { name: "premium", weight: 1 }]
  crowd = Group { ..club, name: "crowd", viewers: most, links: [] }
  expect needs_of(event(plans, [], [crowd])).plans
    == [shortfall("basic", 0, 0, 0), shortfall("unused", 0, 0, 0), shortfall("premium", most, 0, 0)]

  var groups: List<Group> = [crowd, Group { ..club, viewers: 1 }]
  expect needs_of(event(plans, [("core", 0)], groups)) fails :too_large(:plan, "premium")
  groups += [Group { ..crowd, name: "throng", plan: "basic" }, town]
  expect needs_of(event(plans, [("core", 0)], groups)) fails :too_large(:plan, "basic")
  expect allocate(event(plans, [("core", 0)], groups)).groups[3].refused == 10
  groups[2].links = ["core"]
  expect needs_of(event(plans, [("core", 0)], groups)) fails :too_large(:link, "core")
}

fn with_capacities(take scenario: Scenario, capacities: [Kbps]) -> Scenario {
  for at, kbps in capacities { scenario.links[at].capacity_kbps = kbps }
  scenario
}

// Headroom

fn with_headroom(take scenario: Scenario, percents: [HeadroomPercent]) -> Scenario {
  for at, percent in percents { scenario.links[at].headroom_percent = percent }
  scenario
}

fn sd(viewers: Viewers) -> Ceiling { Ceiling { quality: "sd", kbps: 1000, viewers } }
fn hd(viewers: Viewers) -> Ceiling { Ceiling { quality: "hd", kbps: 2000, viewers } }
fn uhd(viewers: Viewers) -> Ceiling { Ceiling { quality: "uhd", kbps: 4000, viewers } }

fn link_load(name: Str, used_kbps: Kbps, spare_kbps: Kbps) -> LinkLoad {
  LinkLoad { name, used_kbps, spare_kbps }
}

test "headroom is rounded up, and is kept even if a viewer is refused for it" {
  expect allocate(with_headroom(event([], [("core", 10_001)], [town]), [10])) == Allocation {
    groups: [Share { name: "town", refused: 1, ceilings: [sd(9)], limited_by: "core" }],
    links: [link_load("core", 9000, 0)],
  }
}

test "its headroom can make the larger link the limit" {
  five = Group { ..town, viewers: 5, links: ["core", "edge"] }
  drawn = event([], [("core", 20_000), ("edge", 24_000)], [five])
  expect allocate(with_headroom(drawn, [0, 50])) == Allocation {
    groups: [Share { name: "town", refused: 0, ceilings: [hd(4), uhd(1)], limited_by: "edge" }],
    links: [link_load("core", 12_000, 8000), link_load("edge", 12_000, 0)],
  }
}

test "headroom may leave almost nothing" {
  names: List<Text> = ["a", "b", "c"]
  groups = names.map(name => Group { ..town, name, viewers: 2, links: [name] })
  drawn = event([], [("a", 100_000), ("b", 99_999), ("c", 0)], groups)
  expect allocate(with_headroom(drawn, [99, 99, 50])) == Allocation {
    groups: [
      Share { name: "a", refused: 1, ceilings: [sd(1)], limited_by: "a" },
      Share { name: "b", refused: 2, ceilings: [], limited_by: "b" },
      Share { name: "c", refused: 2, ceilings: [], limited_by: "c" },
    ],
    links: [link_load("a", 1000, 0), link_load("b", 0, 999), link_load("c", 0, 0)],
  }
}

test "headroom is exact for the largest capacity" {
  largest = event([], [("core", Int.max_value())], [town])
  expect allocate(with_headroom(largest, [1])) == Allocation {
    groups: [Share { name: "town", refused: 0, ceilings: [uhd(10)], limited_by: none }],
    links: [link_load("core", 40_000, 9_131_138_316_486_188_048)],
  }
}

test "used, spare and headroom add up to any capacity" (kbps: Kbps, percent: HeadroomPercent) {
  drawn = with_headroom(on_one_link(kbps, [town]), [percent])
  figures = allocate(drawn).links[0]
  expect figures.used_kbps + figures.spare_kbps + headroom_slowly(drawn.links[0]) == kbps
}

test "a need includes the link's headroom, and so does what it takes to admit everyone" {
  // Town has to have 20,000 kbps. 10% of 22,223 rounds up to 2,223, and so does 10% of 22,222.
  for (capacity_kbps, short_kbps, below_goal) in [
    (20_000, 2223, 2),
    (22_222, 1, 1),
    (22_223, 0, 0),
  ] {
    needs = needs_of(with_headroom(event([], [("core", capacity_kbps)], [town]), [10]))
    expect needs.links == [need("core", 11_112, 22_223, short_kbps, "town")]
    expect needs.plans == [shortfall("basic", 10, 0, below_goal)]
  }
}

test "a link that no viewer crosses needs nothing, whatever its headroom" {
  expect needs_of(with_headroom(event([], [("core", 500)], []), [99])).links
    == [need("core", 0, 0, 0, none)]
}

test "its headroom can make a link's need the largest number, or too large" {
  most = Int.max_value()
  crowd = Group { ..town, viewers: 9_131_138_316_486_228_048, links: ["a", "b"] }
  var drawn = with_headroom(event([], [("a", 0), ("b", 0)], [crowd]), [0, 1])
  drawn.qualities = [Quality { name: "hd", kbps: 1 }]
  expect needs_of(drawn).links[1] == need("b", most, most, most, "town")
  drawn.groups[0].viewers += 1
  expect needs_of(drawn) fails :too_large(:link, "b")
  expect allocate(drawn).groups[0].refused == crowd.viewers + 1
}

// Admitting everyone

fn refused_with(scenario: Scenario, capacities: [Kbps]) -> List<Viewers> {
  allocate(with_capacities(scenario, capacities)).groups.map(share => share.refused)
}

test "an admit figure is rounded up once for the link, and not for each group" {
  groups = List.filled_by(10, at => Group { ..town, name: "g{at}", viewers: 1, target: "sd" })
  drawn = with_headroom(event([], [("core", 11_112)], groups), [10])
  expect needs_of(drawn).links == [need("core", 11_112, 11_112, 0, "g9")]
  expect refused_with(drawn, [11_112]) == [0, 0, 0, 0, 0, 0, 0, 0, 0, 0]
  expect refused_with(drawn, [11_111]) == [0, 0, 0, 0, 0, 0, 0, 0, 0, 1]
}

test "an admit figure includes headroom on a link that has no capacity today" {
  pair = Group { ..town, viewers: 2, target: "sd" }
  expect needs_of(with_headroom(event([], [("core", 0)], [pair]), [99])).links
    == [need("core", 200_000, 200_000, 200_000, "town")]
}

test "enlarging one link can refuse more viewers, but the admit figures refuse none" {
  names: List<Text> = ["a", "b", "c"]
  locals = names.map(name => Group { ..town, name, viewers: 1000, links: [name] })
  far = Group { ..town, name: "far", viewers: 10_000, links: ["a", "b", "c", "d"] }
  var drawn = event([], far.links.map(name => (name, Kbps(0))), locals + [far])
  drawn.qualities = [Quality { name: "hd", kbps: 800 }]
  expect refused_with(drawn, [800_000, 800_000, 800_000, 80_000]).sum() == 10_200
  expect refused_with(drawn, [800_000, 800_000, 800_000, 800_000]).sum() == 11_818
  figures = needs_of(drawn).links.map(link => link.admit_kbps)
  expect figures == [8_800_000, 8_800_000, 8_800_000, 8_000_000]
  expect refused_with(drawn, figures).sum() == 0
}
