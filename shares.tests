// Cases that were worked out by hand. The tests on random scenarios are in test/generated.tests.
import ./test/models { headroom_slowly }

// Writing a scenario

const sd = Quality { name: "sd", kbps: 1000 }
const hd = Quality { name: "hd", kbps: 2000 }
const uhd = Quality { name: "uhd", kbps: 4000 }

// The step between these costs neither of their rates.
const low = Quality { name: "low", kbps: 400 }
const high = Quality { name: "high", kbps: 1000 }

// At this rate, a link carries as many kilobits as it has viewers.
const one_kbps = Quality { name: "one", kbps: 1 }

const basic = Plan { name: "basic", weight: 1 }
const basic_for_hd = Plan { ..basic, target: "hd" }

const town = Group { name: "town", viewers: 10, links: ["core"], plan: "basic" }
const club = Group { name: "club", viewers: 10, links: ["core"], plan: "premium" }

const most = Int.max_value()

// Nobody has a target unless a test gives them one.
fn event(
  links: [Link],
  groups: [Group],
  plans: List<Plan> = [basic],
  qualities: List<Quality> = [sd, hd, uhd],
) -> Scenario {
  Scenario { qualities, plans, links, groups }
}

fn link(name: Str, capacity_kbps: Kbps, headroom_percent: HeadroomPercent = 0) -> Link {
  Link { name, capacity_kbps, headroom_percent }
}

// Writing an answer

fn ceiling(viewers: Viewers, quality: Quality) -> Ceiling {
  Ceiling { quality: quality.name, kbps: quality.kbps, viewers }
}

fn link_load(name: Str, used_kbps: Kbps, spare_kbps: Kbps) -> LinkLoad {
  LinkLoad { name, used_kbps, spare_kbps }
}

fn need(
  name: Str,
  admit_kbps: Kbps,
  needed_kbps: Kbps,
  short_kbps: Kbps,
  set_by: Text?,
) -> LinkNeed {
  LinkNeed { name, admit_kbps, needed_kbps, short_kbps, set_by }
}

fn shortfall(name: Str, viewers: Viewers, refused: Viewers, below_goal: Viewers) -> PlanShortfall {
  PlanShortfall { name, viewers, refused, below_goal }
}

// Allocating

test "a group is split when only some of its viewers fit" {
  expect allocate(event([link("core", 6000)], [town], qualities: [high, low])) == Allocation {
    groups: [
      Share {
        name: "town",
        refused: 0,
        ceilings: [ceiling(7, low), ceiling(3, high)],
        limited_by: "core",
      },
    ],
    links: [link_load("core", 5800, 200)],
  }
}

test "a link that's down admits nobody" {
  expect allocate(event([link("core", 0)], [town])).groups
    == [Share { name: "town", refused: 10, ceilings: [], limited_by: "core" }]
}

test "an exact fit isn't limited by its link, and one kilobit less is" {
  expect allocate(event([link("core", 40_000)], [town])).groups[0].limited_by is none
  expect allocate(event([link("core", 39_999)], [town])).groups[0].limited_by == "core"
}

test "no groups, a group with no viewers, and a group with no links" {
  expect allocate(event([link("core", 5)], [])).links[0].spare_kbps == 5
  expect allocate(event([link("core", 0)], [Group { ..town, viewers: 0 }])).groups
    == [Share { name: "town", refused: 0, ceilings: [], limited_by: none }]
  expect allocate(event([link("core", 0)], [Group { ..town, links: [] }])).groups
    == [Share { name: "town", refused: 0, ceilings: [ceiling(10, uhd)], limited_by: none }]
}

test "two like groups of a million are refused alike, and upgraded alike" {
  north = Group { ..town, name: "north", viewers: 1_000_000 }
  south = Group { ..north, name: "south" }
  scarce = event([link("core", 493_827_200)], [north, south], qualities: [high, low])
  expect allocate(scarce).groups.map(share => share.ceilings)
    == [[ceiling(617_284, low)], [ceiling(617_284, low)]]

  // There's room to upgrade an odd number, and the last place goes to the group that's listed
  // first.
  larger = Scenario { ..scarce, links: [link("core", 1_540_740_200)] }
  expect allocate(larger).groups.map(share => share.ceilings) == [
    [ceiling(382_716, low), ceiling(617_284, high)],
    [ceiling(382_717, low), ceiling(617_283, high)],
  ]
}

test "many tiny groups can crowd out a large one" {
  big = Group { ..town, name: "big", viewers: 1000 }
  singles = List.filled_by(1000, at => Group { ..town, name: "g{at}", viewers: 1 })
  only = Quality { name: "only", kbps: 800 }
  shares = allocate(event([link("core", 800_000)], [big] + singles, qualities: [only])).groups
  expect shares[0].ceilings == [ceiling(1, only)]
  expect shares.filter(share => share.refused > 0).map(share => (share.name, share.refused))
    == [("big", 999), ("g999", 1)]
}

test "a heavy plan can hold a light one at the minimum" {
  q360 = Quality { name: "360p", kbps: 800 }
  q720 = Quality { name: "720p", kbps: 2500 }
  q1080 = Quality { name: "1080p", kbps: 5000 }
  q4k = Quality { name: "4k", kbps: 15_000 }
  plans: List<Plan> = [basic, Plan { name: "premium", weight: 7 }]
  var scenario = event([link("core", 158_000)], [town, club], plans, [q360, q720, q1080, q4k])
  expect allocate(scenario).groups == [
    Share { name: "town", refused: 0, ceilings: [ceiling(10, q360)], limited_by: "core" },
    Share { name: "club", refused: 0, ceilings: [ceiling(10, q4k)], limited_by: none },
  ]

  // At this weight, club's step to 4k ties with town's to 720p.
  scenario.plans[1].weight = 6
  expect allocate(scenario) == Allocation {
    groups: [
      Share {
        name: "town",
        refused: 0,
        ceilings: [ceiling(9, q720), ceiling(1, q1080)],
        limited_by: "core",
      },
      Share {
        name: "club",
        refused: 0,
        ceilings: [ceiling(2, q1080), ceiling(8, q4k)],
        limited_by: "core",
      },
    ],
    links: [link_load("core", 157_500, 500)],
  }
}

test "names are exact and may be shared across kinds, and the first full link is the limit" {
  quality = Quality { name: "edge", kbps: 800 }
  links = [link("Edge", 2399), link("edge", 1600)]
  for (first, second) in [("edge", "Edge"), ("Edge", "edge")] {
    group = Group { name: "edge", viewers: 3, links: [first, second], plan: "edge" }
    expect allocate(event(links, [group], [Plan { name: "edge", weight: 1 }], [quality]))
      == Allocation {
        groups: [
          Share { name: "edge", refused: 1, ceilings: [ceiling(2, quality)], limited_by: first },
        ],
        links: [link_load("Edge", 1600, 799), link_load("edge", 1600, 0)],
      }
  }
}

// Keeping headroom free

test "headroom is rounded up, and is kept even if a viewer is refused for it" {
  expect allocate(event([link("core", 10_001, headroom_percent: 10)], [town])) == Allocation {
    groups: [Share { name: "town", refused: 1, ceilings: [ceiling(9, sd)], limited_by: "core" }],
    links: [link_load("core", 9000, 0)],
  }
}

test "its headroom can make the larger link the limit" {
  links = [link("core", 20_000), link("edge", 24_000, headroom_percent: 50)]
  five = Group { ..town, viewers: 5, links: ["core", "edge"] }
  ceilings = [ceiling(4, hd), ceiling(1, uhd)]
  expect allocate(event(links, [five])) == Allocation {
    groups: [Share { name: "town", refused: 0, ceilings, limited_by: "edge" }],
    links: [link_load("core", 12_000, 8000), link_load("edge", 12_000, 0)],
  }
}

test "headroom may leave almost nothing" {
  links = [
    link("a", 100_000, headroom_percent: 99),
    link("b", 99_999, headroom_percent: 99),
    link("c", 0, headroom_percent: 50),
  ]
  groups = links.map(own => Group { ..town, name: own.name, viewers: 2, links: [own.name] })
  expect allocate(event(links, groups)) == Allocation {
    groups: [
      Share { name: "a", refused: 1, ceilings: [ceiling(1, sd)], limited_by: "a" },
      Share { name: "b", refused: 2, ceilings: [], limited_by: "b" },
      Share { name: "c", refused: 2, ceilings: [], limited_by: "c" },
    ],
    links: [link_load("a", 1000, 0), link_load("b", 0, 999), link_load("c", 0, 0)],
  }
}

test "headroom is exact for the largest capacity" {
  expect allocate(event([link("core", most, headroom_percent: 1)], [town])) == Allocation {
    groups: [Share { name: "town", refused: 0, ceilings: [ceiling(10, uhd)], limited_by: none }],
    links: [link_load("core", 40_000, 9_131_138_316_486_188_048)],
  }
}

test "used, spare and headroom add up to any capacity" (kbps: Kbps, percent: HeadroomPercent) {
  core = link("core", kbps, percent)
  figures = allocate(event([core], [town], qualities: [high, low])).links[0]
  expect figures.used_kbps + figures.spare_kbps + headroom_slowly(core) == kbps
}

// Needs

test "a need is exact to the viewer where turns tie" {
  plans: List<Plan> = [basic_for_hd, Plan { name: "premium", weight: 2 }]
  pair = Group { ..town, viewers: 2 }
  scraps_fit = needs_of(event([link("core", 30_000)], [pair, club], plans))
  expect scraps_fit.links == [need("core", 12_000, 34_000, 4000, "town")]
  expect scraps_fit.plans == [shortfall("basic", 2, 0, 0), shortfall("premium", 10, 0, 0)]
  larger = needs_of(event([link("core", 31_000)], [pair, club], plans))
  expect larger.links == [need("core", 12_000, 34_000, 3000, "town")]
  expect larger.plans[0] == shortfall("basic", 2, 0, 1)
  club_first = needs_of(event([link("core", 30_000)], [club, pair], plans))
  expect club_first.links == [need("core", 12_000, 36_000, 6000, "town")]
}

test "a group's own target counts, up to its device limit, if it has any viewers" {
  links = [link("a", 9000), link("b", 9000), link("c", 9000), link("d", 9000)]
  groups = [
    Group { ..town, name: "bar", viewers: 3, links: ["a"], target: "uhd" },
    Group { ..town, name: "bus", viewers: 3, links: ["b"], target: "sd" },
    Group { ..town, name: "old", viewers: 3, links: ["c"], target: "uhd", device_limit: "hd" },
    Group { ..town, name: "empty", viewers: 0, links: ["b", "d"], target: "uhd" },
    Group { ..town, name: "local", viewers: 5, links: [] },
  ]
  needs = needs_of(event(links, groups, [basic_for_hd]))
  expect needs.links == [
    need("a", 3000, 12_000, 3000, "bar"),
    need("b", 3000, 3000, 0, "bus"),
    need("c", 3000, 6000, 0, "old"),
    need("d", 0, 0, 0, none),
  ]
  expect needs.plans == [shortfall("basic", 14, 0, 2)]
}

test "a need doesn't rely on another link to hold a heavy plan back" {
  links = [link("core", 30_000), link("edge", 10_000)]
  groups = [town, Group { ..club, links: ["core", "edge"] }]
  needs = needs_of(event(links, groups, [basic_for_hd, Plan { name: "premium", weight: 4 }]))
  expect needs.links
    == [need("core", 20_000, 60_000, 30_000, "town"), need("edge", 10_000, 10_000, 0, "club")]
  expect needs.plans == [shortfall("basic", 10, 0, 0), shortfall("premium", 10, 0, 0)]
}

test "a need includes the link's headroom, and so does what it takes to admit everyone" {
  // Town has to have 20,000 kbps. 10% of 22,223 rounds up to 2,223, and so does 10% of 22,222.
  for (capacity_kbps, short_kbps, below_goal) in [
    (20_000, 2223, 2),
    (22_222, 1, 1),
    (22_223, 0, 0),
  ] {
    core = link("core", capacity_kbps, headroom_percent: 10)
    needs = needs_of(event([core], [town], [basic_for_hd]))
    expect needs.links == [need("core", 11_112, 22_223, short_kbps, "town")]
    expect needs.plans == [shortfall("basic", 10, 0, below_goal)]
  }
}

test "a link that no viewer crosses needs nothing, whatever its headroom" {
  expect needs_of(event([link("core", 500, headroom_percent: 99)], [], [basic_for_hd])).links
    == [need("core", 0, 0, 0, none)]
}

// Admitting everyone

// How many of each group's viewers are refused, if the links have these capacities.
fn refused_with(take scenario: Scenario, capacities: [Kbps]) -> List<Viewers> {
  for at, kbps in capacities { scenario.links[at].capacity_kbps = kbps }
  allocate(scenario).groups.map(share => share.refused)
}

test "an admit figure is rounded up once for the link, and not for each group" {
  groups = List.filled_by(10, at => Group { ..town, name: "g{at}", viewers: 1, target: "sd" })
  singles = event([link("core", 11_112, headroom_percent: 10)], groups, [basic_for_hd])
  expect needs_of(singles).links == [need("core", 11_112, 11_112, 0, "g9")]
  expect refused_with(singles, [11_112]) == [0, 0, 0, 0, 0, 0, 0, 0, 0, 0]
  expect refused_with(singles, [11_111]) == [0, 0, 0, 0, 0, 0, 0, 0, 0, 1]
}

test "an admit figure includes headroom on a link that has no capacity today" {
  pair = Group { ..town, viewers: 2, target: "sd" }
  expect needs_of(event([link("core", 0, headroom_percent: 99)], [pair], [basic_for_hd])).links
    == [need("core", 200_000, 200_000, 200_000, "town")]
}

test "enlarging one link can refuse more viewers, but the admit figures refuse none" {
  names: List<Text> = ["a", "b", "c"]
  locals = names.map(name => Group { ..town, name, viewers: 1000, links: [name] })
  far = Group { ..town, name: "far", viewers: 10_000, links: ["a", "b", "c", "d"] }
  links = far.links.map(name => link(name, 0))
  scenario = event(links, locals + [far], qualities: [Quality { name: "only", kbps: 800 }])
  expect refused_with(scenario, [800_000, 800_000, 800_000, 80_000]).sum() == 10_200
  expect refused_with(scenario, [800_000, 800_000, 800_000, 800_000]).sum() == 11_818
  figures = needs_of(scenario).links.map(each => each.admit_kbps)
  expect figures == [8_800_000, 8_800_000, 8_800_000, 8_000_000]
  expect refused_with(scenario, figures).sum() == 0
}

// Figures that are too large

test "a need may be huge, and one that's too large doesn't stop an allocation" {
  world = Group { ..town, name: "world", viewers: 4_000_000_000_000_000 }
  huge = event([link("core", 5000)], [world], [basic_for_hd])
  expect needs_of(huge).links == [
    need(
      "core",
      4_000_000_000_000_000_000,
      8_000_000_000_000_000_000,
      7_999_999_999_999_995_000,
      "world",
    ),
  ]
  expect needs_of(huge).plans
    == [shortfall("basic", 4_000_000_000_000_000, 3_999_999_999_999_995, 5)]

  too_many = Scenario { ..huge, groups: [Group { ..world, viewers: 5_000_000_000_000_000 }] }
  expect needs_of(too_many) fails :too_large(:link, "core")
  expect allocate(too_many).groups[0].ceilings == [ceiling(5, sd)]
}

test "a need may be the largest number, and the first link that passes it is named" {
  links = [link("a", 0), link("b", 0), link("c", 0)]
  crowd = Group { ..town, name: "crowd", viewers: most, links: ["c", "b", "a"] }
  fits = event(links, [crowd], qualities: [one_kbps, Quality { name: "vast", kbps: most }])
  expect needs_of(fits).links[0] == need("a", most, most, most, "crowd")
  one_more = Group { ..town, viewers: 1, links: ["c", "b"] }
  expect needs_of(Scenario { ..fits, groups: [crowd, one_more] }) fails :too_large(:link, "b")
  vast = List.filled_by(5, at => Group { ..crowd, name: "g{at}", target: "vast" })
  expect needs_of(Scenario { ..fits, groups: vast }) fails :too_large(:link, "a")
}

test "its headroom can make a link's need the largest number, or too large" {
  links = [link("a", 0), link("b", 0, headroom_percent: 1)]
  crowd = Group { ..town, viewers: 9_131_138_316_486_228_048, links: ["a", "b"] }
  fits = event(links, [crowd], qualities: [one_kbps])
  expect needs_of(fits).links[1] == need("b", most, most, most, "town")
  one_more = Scenario { ..fits, groups: [Group { ..crowd, viewers: crowd.viewers + 1 }] }
  expect needs_of(one_more) fails :too_large(:link, "b")
  expect allocate(one_more).groups[0].refused == crowd.viewers + 1
}

test "a plan with too many viewers is named only if no link is, and the first such plan" {
  plans: List<Plan> = [
    basic_for_hd,
    Plan { name: "unused", weight: 1 },
    Plan { name: "premium", weight: 1 },
  ]
  crowd = Group { ..club, name: "crowd", viewers: most, links: [] }
  expect needs_of(event([], [crowd], plans)).plans
    == [shortfall("basic", 0, 0, 0), shortfall("unused", 0, 0, 0), shortfall("premium", most, 0, 0)]

  var scenario = event([link("core", 0)], [crowd, Group { ..club, viewers: 1 }], plans)
  expect needs_of(scenario) fails :too_large(:plan, "premium")
  scenario.groups += [Group { ..crowd, name: "throng", plan: "basic" }, town]
  expect needs_of(scenario) fails :too_large(:plan, "basic")
  expect allocate(scenario).groups[3].refused == 10
  scenario.groups[2].links = ["core"]
  expect needs_of(scenario) fails :too_large(:link, "core")
}
