fn crowd(viewers: Viewers, weight: Weight = 1, top: Size = 3) -> Audience {
  Audience { viewers, route: [0], weight, top }
}

// The number of each group's viewers at each level, when they all cross one link.
fn levels(rates: [Kbps], capacity: Kbps, groups: [Audience]) -> List<List<Viewers>> {
  climb(Network { rates, capacities: [capacity], groups }).placements.map(each => each.at_level)
}

const doubling: List<Kbps> = [0, 100, 200, 400]

test "with room to spare, everyone gets the best that their device can play" {
  expect levels(doubling, 1_000_000, [crowd(5), crowd(7, top: 2)]) == [[0, 0, 0, 5], [0, 0, 7]]
}

test "a heavy plan gets no upgrade while anyone could be admitted" {
  expect levels(doubling, 2000, [crowd(10, weight: 1000), crowd(10)])
    == [[0, 10, 0, 0], [0, 10, 0, 0]]
}

test "admission takes no notice of plans" {
  expect levels(doubling, 1000, [crowd(10, weight: 1000), crowd(10)])
    == [[5, 5, 0, 0], [5, 5, 0, 0]]
}

test "twice the weight gets twice the rate" {
  expect levels(doubling, 6000, [crowd(10), crowd(10, weight: 2)]) == [[0, 0, 10, 0], [0, 0, 0, 10]]
}

test "steps that tie share what's left, even at different levels" {
  expect levels(doubling, 4500, [crowd(10), crowd(10, weight: 2)]) == [[0, 5, 5, 0], [0, 0, 5, 5]]
}

test "viewers who got past a costly step still take a cheap one above it" {
  expect levels([0, 100, 1000, 1100], 1500, [crowd(3)]) == [[0, 2, 0, 1]]
}

test "capacity that's too small to admit anyone may pay for an upgrade" {
  expect levels([0, 400, 500, 900], 950, [crowd(3)]) == [[1, 1, 1, 0]]
}

test "the limit is the link that held back the worst-off viewers" {
  group = Audience { viewers: 3, route: [0, 1], weight: 1, top: 2 }
  other = Audience { viewers: 1, route: [0], weight: 9, top: 3 }
  rates: List<Kbps> = [0, 400, 500, 800]
  outcome = climb(Network { rates, capacities: [1600, 900], groups: [group, other] })

  // Link 1 turned a viewer away. Link 0 only filled up later, and stopped the others' upgrade.
  expect outcome.placements
    == [Placement { at_level: [1, 2, 0], limit: 1 }, Placement { at_level: [0, 0, 0, 1] }]
  expect outcome.spare == [0, 100]
}

test "weights are compared exactly, however large" {
  most = Int.max_value()
  expect levels(doubling, 300, [crowd(1, weight: most - 1), crowd(1, weight: most)])
    == [[0, 1, 0, 0], [0, 0, 1, 0]]
}
