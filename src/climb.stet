// Raises groups of viewers up the ladder of qualities. Everything here goes by position, not name.
//
// Level 0 is for viewers who aren't admitted, level 1 is the minimum quality, and so on upward.
import ./links {
  Grant, Links, Request, charge, charges, crosses, is_ahead, is_fair, is_justified, is_route,
  served_after, taken_after,
}
import ./sums { sum_at_positions }
import ./turns { Move, has_earlier_turn, is_due_before, made_after }
import ./units { Kbps, Viewers, Weight }

part proofs/climb, proofs/turns

// `top` is the highest level that the group's devices can play.
pub data Audience { viewers: Viewers, route: List<Size>, weight: Weight, top: Size }

// `rates` has the data rate of each level.
pub data Network { rates: List<Kbps>, capacities: List<Kbps>, groups: List<Audience> }

// How many of a group's viewers are at each level that it's been offered, and the first link that
// froze any of them. Only those at the last level may still move.
pub data Placement { at_level: List<Viewers>, limit: Size? = none }

// A placement for each group, and the capacity that's left on each link.
pub data Outcome { placements: List<Placement>, spare: List<Kbps> }

pub spec fn is_valid(network: Network) -> Bool {
  is_ladder(network.rates) and every group in network.groups {
    1 <= group.top < network.rates.size and is_route(group.route, network.capacities.size)
  }
}

pub spec fn is_ladder(rates: [Kbps]) -> Bool {
  rates.size >= 2 and rates[0] == 0 and every j in 0..rates.size {
    every i in 0..j { rates[i] < rates[j] }
  }
}

// What a group's viewers stream in all.
pub spec fn traffic(rates: [Kbps], at_level: [Viewers]) -> Int {
  range_list(0, min(at_level.size, rates.size)).sum(level => at_level[level] * rates[level])
}

// What a link carries.
pub spec fn load(network: Network, placements: [Placement], link: Int) -> Int {
  require placements.size == network.groups.size

  range_list(0, placements.size).sum(at => {
    if crosses(network.groups[at].route, link) {
      traffic(network.rates, placements[at].at_level)
    } else {
      0
    }
  })
}

// What a link would carry if every admitted viewer were at level 1.
pub spec fn base_load(network: Network, placements: [Placement], link: Int) -> Int {
  require placements.size == network.groups.size, network.rates.size >= 2

  range_list(0, placements.size).sum(at => {
    group = network.groups[at]
    if crosses(group.route, link) {
      (group.viewers - (placements[at].at_level.first() else 0)) * network.rates[1]
    } else {
      0
    }
  })
}

// This link is on the route, and has no room for one more viewer to move up from `level`.
pub spec fn blocks(link: Size, route: [Size], level: Int, rates: [Kbps], spare: [Kbps]) -> Bool {
  route.has(link)
    and link < spare.size
    and 0 <= level < rates.size - 1
    and spare[link] < rates[level + 1] - rates[level]
}

// A placement has all of the group's viewers. Any who are below its last level are blocked, and the
// lowest of them by its limit.
pub spec fn is_settled(
  group: Audience,
  placement: Placement,
  rates: [Kbps],
  spare: [Kbps],
) -> Bool {
  at_level = placement.at_level
  1 <= at_level.size <= group.top + 1
    and at_level.sum() == group.viewers
    and (every level in 0..at_level.size - 1 {
      at_level[level] == 0
        or any link in group.route { blocks(link, group.route, level, rates, spare) }
    })
    and match placement.limit {
      some(link) => any level in 0..at_level.size - 1 {
        is_lowest(at_level, level) and blocks(link, group.route, level, rates, spare)
      }
      none => every level in 0..at_level.size - 1 { at_level[level] == 0 }
    }
}

pub spec fn is_lowest(at_level: [Viewers], level: Int) -> Bool {
  0 <= level < at_level.size
    and at_level[level] > 0
    and every below in 0..level { at_level[below] == 0 }
}

// How many of a group's viewers are at this level or above.
pub spec fn reached(at_level: [Viewers], level: Int) -> Int {
  require level >= 0
  claim result >= 0

  if level < at_level.size { at_level[level..].sum() } else { 0 }
}

// The first move up to `level` that the group at `at` hasn't made.
pub spec fn next_move(network: Network, at: Int, placement: Placement, level: Int) -> Move {
  require 0 <= at < network.groups.size, 1 <= level < network.rates.size

  Move {
    kbps: if level == 1 { 0 } else { network.rates[level] },
    weight: network.groups[at].weight,
    waiting: reached(placement.at_level, level - 1),
    served: reached(placement.at_level, level),
    group: at,
  }
}

// What a group streams because of its moves that were due after this one.
pub spec fn traffic_after(network: Network, at: Int, placement: Placement, move: Move) -> Int {
  opaque

  require 0 <= at < network.groups.size

  range_list(1, network.rates.size).sum(level => {
    made_after(move, next_move(network, at, placement, level))
      * (network.rates[level] - network.rates[level - 1])
  })
}

// What a link carries because of the moves that were due after this one.
pub spec fn load_after(network: Network, placements: [Placement], move: Move, link: Int) -> Int {
  opaque

  require placements.size == network.groups.size

  range_list(0, placements.size).sum(at => {
    if crosses(network.groups[at].route, link) {
      traffic_after(network, at, placements[at], move)
    } else {
      0
    }
  })
}

// This link is on a group's route, and would have no room for its next move up to `level` even if
// every move that was due later were taken back.
pub spec fn was_full(
  link: Size,
  network: Network,
  placements: [Placement],
  spare: [Kbps],
  at: Int,
  level: Int,
) -> Bool {
  0 <= at < placements.size == network.groups.size
    and 1 <= level < network.rates.size
    and network.groups[at].route.has(link)
    and link < spare.size
    and spare[link]
        + load_after(network, placements, next_move(network, at, placements[at], level), link)
      < network.rates[level] - network.rates[level - 1]
}

// Viewers who were left just below `level` found a link full when their move was due. If they're
// the group's worst off, that link is its limit.
pub spec fn had_turn(
  network: Network,
  placements: [Placement],
  spare: [Kbps],
  at: Int,
  level: Int,
) -> Bool {
  require 0 <= at < placements.size == network.groups.size,
    1 <= level < placements[at].at_level.size

  placements[at].at_level[level - 1] == 0 or any link in network.groups[at].route {
    was_full(link, network, placements, spare, at, level)
      and (placements[at].limit == link or not is_lowest(placements[at].at_level, level - 1))
  }
}

pub spec fn has_kept_turns(network: Network, placements: [Placement], spare: [Kbps]) -> Bool {
  placements.size == network.groups.size and every at in 0..placements.size {
    every level in 1..placements[at].at_level.size {
      had_turn(network, placements, spare, at, level)
    }
  }
}

pub fn climb(network: Network) -> Outcome {
  proved require is_valid(network)
  claim is_consistent(network, result.placements, result.spare)
  claim every at in 0..network.groups.size {
    result.placements[at].at_level.size == network.groups[at].top + 1
  }

  claim has_admitted_first(network, result.placements)
  claim has_kept_turns(network, result.placements, result.spare)

  var links = Links.new(network.capacities)
  var placements = network.groups.map(group => Placement { at_level: [group.viewers] })

  // Admission is a single turn that every group takes part in, whatever its plan.
  admission = List<Step>.filled_by(network.groups.size, group => Step { group, level: 1 })
  take_turn(network, admission, edit links, edit placements)
  proof admission_is_full(network, placements, links.spare)
  spec admitted = placements

  steps = upgrades_in_order(network)
  var start: Size = 0
  while start < steps.size {
    // Spare capacity only shrinks, so viewers who were frozen in one turn stay blocked.
    invariant is_consistent(network, placements, links.spare)

    // No upgrade changes who was refused.
    invariant keeps_admission(admitted, placements)

    // The groups have been offered just the steps so far.
    invariant has_taken(steps, start, placements)

    // Only whole turns have been taken.
    invariant is_between_turns(network, steps, start)

    // Nobody has lost a step to a later one.
    invariant has_kept_turns(network, placements, links.spare)

    var end = start + 1
    while end < steps.size and not is_earlier(network, steps[start], steps[end]) {
      invariant every i in start..end { not is_earlier(network, steps[start], steps[i]) }

      end += 1
    }

    proof tie_is_a_turn(network, steps, start, end, placements)
    proof tie_is_next(network, steps, start, end, placements, links.spare)
    take_turn(network, steps[start..end], edit links, edit placements)
    start = end
  }

  proof all_were_taken(network, steps, placements)
  Outcome { placements, spare: links.spare }
}

// Every group is settled, and each link's load and spare capacity add up to its capacity.
pub spec fn is_consistent(network: Network, placements: [Placement], spare: [Kbps]) -> Bool {
  placements.size == network.groups.size
    and spare.size == network.capacities.size
    and (every link in 0..spare.size {
      load(network, placements, link) + spare[link] == network.capacities[link]
    })
    and every at in 0..placements.size {
      is_settled(network.groups[at], placements[at], network.rates, spare)
    }
}

// If any of a group's viewers were refused, its limit couldn't take one more even with no upgrades.
pub spec fn has_admitted_first(network: Network, placements: [Placement]) -> Bool {
  placements.size == network.groups.size
    and network.rates.size >= 2
    and every placement in placements {
      if (placement.at_level.first() else 0) > 0 {
        placement.limit is some(link)
          and link < network.capacities.size
          and base_load(network, placements, link) + network.rates[1] > network.capacities[link]
      }
    }
}

// A group's chance to move viewers up to `level` from the one below.
pub data Step { group: Size, level: Size }

// Steps are taken in order of the rate that they lead to, divided by the group's weight.
pub fn is_earlier(network: Network, a: Step, b: Step) -> Bool {
  i128(network.rates[a.level]) * network.groups[b.group].weight
    < i128(network.rates[b.level]) * network.groups[a.group].weight
}

fn upgrades_in_order(network: Network) -> List<Step> {
  proved require is_valid(network)
  claim is_schedule(network, result), has_ties_in_order(network, result)

  var steps = List<Step>()
  for group, audience in network.groups {
    for level in 2..audience.top + 1 {
      invariant lists_upgrades_before(network, steps, group, level)

      steps.push(Step { group, level })
    }
  }

  spec listed = steps
  steps.sort_with((a, b) => is_earlier(network, a, b))
  proof ties_stay_in_order(network, listed, steps)
  steps
}

// Takes some steps together, sharing the spare capacity among them.
//
// Only the viewers who don't fit are frozen. Those who do still get the group's later steps, since
// a higher step may cost less than this one, and so fit in what's left.
fn take_turn(network: Network, steps: [Step], edit links: Links, edit placements: [Placement]) {
  proved require is_valid(network), is_consistent(network, placements, links.spare)
  proved require is_turn(network, steps, placements), is_next_turn(network, steps, placements)
  proved require has_kept_turns(network, placements, links.spare)
  claim is_consistent(network, placements, links.spare)
  claim has_advanced(steps, old placements, placements)
  claim has_kept_turns(network, placements, links.spare)

  requests = steps.map(step => Request {
    route: network.groups[step.group].route,
    viewers: placements[step.group].at_level[step.level - 1],
    kbps_each: network.rates[step.level] - network.rates[step.level - 1],
  })

  grants = links.share(requests)
  for at, grant in grants {
    invariant has_advanced(steps[..at], old placements, placements)

    invariant every group in 0..placements.size {
      is_settled(network.groups[group], placements[group], network.rates, links.spare)
    }

    invariant every link in 0..links.spare.size {
      load(network, placements, link)
        == load(network, old placements, link) + charges(requests, grants, at, link)
    }

    spec before = placements
    spec group = steps[at].group
    prove placements[group] == (old placements)[group]
    placements[steps[at].group].raise(grant)
    proof raise_settles(
      network.groups[group],
      before[group],
      placements[group],
      grant,
      network.rates,
      links.spare,
    )
    prove every link in 0..links.spare.size {
      load(network, placements, link)
        == load(network, before, link) + charge(requests[at], grant.viewers, link)
    } by {
      raise_adds_load(network, before, placements, group, grant, link)
    }

    prove every link in 0..links.spare.size {
      charges(requests, grants, at + 1, link)
        == charges(requests, grants, at, link) + charge(requests[at], grant.viewers, link)
    }
  }

  proof turn_keeps_turns(Turn {
    network,
    steps,
    requests,
    grants,
    before: old placements,
    after: placements,
    spare_before: old links.spare,
    spare: links.spare,
  })
}

// Moves the viewers that were granted from the last level to a new one.
fn Placement.raise(edit self, grant: Grant) {
  proved require @at_level.size >= 1, grant.viewers <= @at_level[@at_level.size - 1]
  claim is_raised(old self, self, grant)

  @at_level[@at_level.size - 1] -= grant.viewers
  @at_level.push(grant.viewers)
  if @limit is none { @limit = grant.full_link }
}
