// The rules that `allocate` is proved to keep, in terms of only what it takes and what it returns.
// None of this runs.
import ../shares { Allocation, Ceiling, LinkLoad, Share }
import ./headroom { may_carry }
import ./scenario { Group, Quality, Scenario, is_permitted }
import ./turns { Move, made_after }

part proofs/ceilings

// The allocation has the scenario's groups and links, in order. The other rules take that as given.
pub spec fn lines_up(scenario: Scenario, allocation: Allocation) -> Bool {
  allocation.groups.size == scenario.groups.size
    and allocation.links.size == scenario.links.size
    and (every at, group in scenario.groups { allocation.groups[at].name == group.name })
    and every at, link in scenario.links { allocation.links[at].name == link.name }
}

// No link carries more than its capacity less its headroom, and the figures that are reported for
// it are exact.
pub spec fn is_within_capacity(scenario: Scenario, allocation: Allocation) -> Bool {
  lines_up(scenario, allocation) and every at, link in scenario.links {
    carried = kbps_on(link.name, scenario.groups, allocation.groups)
    carried <= may_carry(link)
      and allocation.links[at].used_kbps == carried
      and allocation.links[at].spare_kbps == may_carry(link) - carried
  }
}

// At least the share of each link that was asked for stays free, however that's rounded.
pub spec fn keeps_headroom_free(scenario: Scenario, allocation: Allocation) -> Bool {
  lines_up(scenario, allocation) and every link in scenario.links {
    free = link.capacity_kbps - kbps_on(link.name, scenario.groups, allocation.groups)
    free * 100 >= link.capacity_kbps * link.headroom_percent
  }
}

// Viewers are refused only if the group's limiting link couldn't take one more at any quality, even
// with everyone on it at that same quality. That includes the minimum, so upgrades aren't the
// cause.
pub spec fn admits_before_upgrading(scenario: Scenario, allocation: Allocation) -> Bool {
  lines_up(scenario, allocation) and every share in allocation.groups {
    share.refused == 0 or any link in scenario.links {
      share.limited_by == link.name and every quality in scenario.qualities {
        (viewers_on(link.name, scenario.groups, allocation.groups) + 1) * quality.kbps
          > may_carry(link)
      }
    }
  }
}

// No viewer, admitted or not, could move to a better permitted quality on the spare capacity.
pub spec fn leaves_no_step(scenario: Scenario, allocation: Allocation) -> Bool {
  lines_up(scenario, allocation) and every at, group in scenario.groups {
    share = allocation.groups[at]
    (share.refused == 0 or is_stuck(scenario, group, 0, allocation.links))
      and every ceiling in share.ceilings {
        is_stuck(scenario, group, ceiling.kbps, allocation.links)
      }
  }
}

// Each viewer is refused or has one ceiling, which is a real quality that their device can play.
pub spec fn places_every_viewer(scenario: Scenario, allocation: Allocation) -> Bool {
  lines_up(scenario, allocation)
    and every at, group in scenario.groups { places_group(scenario, group, allocation.groups[at]) }
}

// A limiting link is on the group's route, and has no room for its worst-off viewers to move up,
// though their devices would let them. With no such link, everyone has the best that they can play.
pub spec fn names_true_limits(scenario: Scenario, allocation: Allocation) -> Bool {
  lines_up(scenario, allocation) and every at, group in scenario.groups {
    has_true_limit(scenario, group, allocation.groups[at], allocation.links)
  }
}

// Nobody loses a step to a viewer whose move was due later, in the order that turns.stet gives.
// `ladder` is the scenario's qualities, from the minimum up.
pub spec fn keeps_turns(scenario: Scenario, ladder: [Quality], allocation: Allocation) -> Bool {
  lines_up(scenario, allocation)
    and is_permutation(ladder, scenario.qualities)
    and rises(ladder)
    and every at in 0..scenario.groups.size {
      every rank in 0..ladder.size { had_turn(scenario, ladder, allocation, at, rank) }
    }
}

// The next three rules say what must never happen between two groups, without mentioning turns.

// No admitted viewer is kept from a quality that a lighter plan gets across the same links.
pub spec fn honors_plans(scenario: Scenario, allocation: Allocation) -> Bool {
  lines_up(scenario, allocation) and every a, heavy in scenario.groups {
    every b, light in scenario.groups {
      if crosses_all(light, heavy.links)
          and weight_of(scenario, light) < weight_of(scenario, heavy) {
        is_not_outdone(scenario, heavy, allocation.groups[a], allocation.groups[b])
      }
    }
  }
}

// If a group has viewers refused, no group that crosses the same links has a larger share admitted,
// by more than one viewer. That's so whatever their plans, and wherever they're listed.
pub spec fn refuses_evenly(scenario: Scenario, allocation: Allocation) -> Bool {
  lines_up(scenario, allocation) and every a, group in scenario.groups {
    every b, other in scenario.groups {
      if allocation.groups[a].refused > 0 and crosses_all(other, group.links) {
        (admitted(allocation.groups[b]) - 1) * group.viewers
          <= admitted(allocation.groups[a]) * other.viewers
      }
    }
  }
}

// Of two like groups, the earlier has as many viewers at each quality or better, or just one more.
pub spec fn treats_like_groups_alike(scenario: Scenario, allocation: Allocation) -> Bool {
  lines_up(scenario, allocation) and every b in 0..scenario.groups.size {
    every a in 0..b {
      if are_alike(scenario, scenario.groups[a], scenario.groups[b]) {
        every quality in scenario.qualities {
          0
            <= viewers_from(allocation.groups[a].ceilings, quality.kbps)
              - viewers_from(allocation.groups[b].ceilings, quality.kbps)
            <= 1
        }
      }
    }
  }
}

pub spec fn kbps_on(link: Text, groups: [Group], shares: [Share]) -> Int {
  require shares.size == groups.size

  range_list(0, groups.size)
    .sum(at => if groups[at].links.has(link) { streamed(shares[at]) } else { 0 })
}

pub spec fn viewers_on(link: Text, groups: [Group], shares: [Share]) -> Int {
  require shares.size == groups.size

  range_list(0, groups.size)
    .sum(at => if groups[at].links.has(link) { admitted(shares[at]) } else { 0 })
}

pub spec fn streamed(share: Share) -> Int {
  share.ceilings.sum(ceiling => ceiling.viewers * ceiling.kbps)
}

pub spec fn admitted(share: Share) -> Int { share.ceilings.sum(ceiling => ceiling.viewers) }

// The group's devices can play nothing better than this rate.
pub spec fn is_best(scenario: Scenario, group: Group, kbps: Int) -> Bool {
  every quality in scenario.qualities {
    quality.kbps <= kbps or not is_permitted(scenario, group, quality.kbps)
  }
}

// The link is on the group's route, and has no room for one viewer at this rate to go any higher.
pub spec fn holds_back(link: LinkLoad, scenario: Scenario, group: Group, kbps: Int) -> Bool {
  group.links.has(link.name) and every quality in scenario.qualities {
    quality.kbps <= kbps or link.spare_kbps < quality.kbps - kbps
  }
}

pub spec fn is_stuck(scenario: Scenario, group: Group, kbps: Int, links: [LinkLoad]) -> Bool {
  is_best(scenario, group, kbps) or any link in links { holds_back(link, scenario, group, kbps) }
}

pub spec fn places_group(scenario: Scenario, group: Group, share: Share) -> Bool {
  share.refused + admitted(share) == group.viewers and every at, ceiling in share.ceilings {
    ceiling.viewers > 0
      and scenario.qualities.any(
        quality => quality.name == ceiling.quality and quality.kbps == ceiling.kbps
      )
      and is_permitted(scenario, group, ceiling.kbps)
      and every below in 0..at { share.ceilings[below].kbps < ceiling.kbps }
  }
}

pub spec fn has_true_limit(
  scenario: Scenario,
  group: Group,
  share: Share,
  links: [LinkLoad],
) -> Bool {
  match share.limited_by {
    some(name) => group.viewers > 0
      and not is_best(scenario, group, lowest_rate(share))
      and any link in links {
        link.name == name and holds_back(link, scenario, group, lowest_rate(share))
      }
    none => share.refused == 0
      and every ceiling in share.ceilings { is_best(scenario, group, ceiling.kbps) }
  }
}

// The rate of a group's worst-off viewers.
pub spec fn lowest_rate(share: Share) -> Int {
  if share.refused > 0 or share.ceilings.is_empty() { 0 } else { share.ceilings[0].kbps }
}

pub spec fn rises(ladder: [Quality]) -> Bool {
  every j in 0..ladder.size {
    every i in 0..j { ladder[i].kbps < ladder[j].kbps }
  }
}

// If viewers were left just below a quality that they could play, a link on their route has no room
// for one more, even with every later move taken back. If they're the group's worst off, that link
// is the one that's named.
pub spec fn had_turn(
  scenario: Scenario,
  ladder: [Quality],
  allocation: Allocation,
  at: Int,
  rank: Int,
) -> Bool {
  require 0 <= at < scenario.groups.size == allocation.groups.size, 0 <= rank < ladder.size

  group = scenario.groups[at]
  share = allocation.groups[at]
  move = next_move(scenario, ladder, at, share, rank)
  if move.served == move.waiting or not is_permitted(scenario, group, ladder[rank].kbps) {
    return true
  }

  any link in allocation.links {
    group.links.has(link.name)
      and link.spare_kbps + kbps_after(move, link.name, scenario, ladder, allocation.groups)
        < step_kbps(ladder, rank)
      and (move.waiting < group.viewers or share.limited_by == link.name)
  }
}

// The first move up to the quality at `rank` that the group at `at` didn't make.
pub spec fn next_move(
  scenario: Scenario,
  ladder: [Quality],
  at: Int,
  share: Share,
  rank: Int,
) -> Move {
  require 0 <= at < scenario.groups.size, 0 <= rank < ladder.size

  group = scenario.groups[at]
  Move {
    kbps: if rank == 0 { 0 } else { ladder[rank].kbps },
    weight: weight_of(scenario, group),
    waiting: if rank == 0 {
      group.viewers
    } else {
      viewers_from(share.ceilings, ladder[rank - 1].kbps)
    },
    served: viewers_from(share.ceilings, ladder[rank].kbps),
    group: at,
  }
}

// What a link carries because of the moves that were due after this one.
pub spec fn kbps_after(
  move: Move,
  link: Text,
  scenario: Scenario,
  ladder: [Quality],
  shares: [Share],
) -> Int {
  require shares.size == scenario.groups.size

  range_list(0, shares.size).sum(at => {
    if scenario.groups[at].links.has(link) {
      streamed_after(move, scenario, ladder, at, shares[at])
    } else {
      0
    }
  })
}

pub spec fn streamed_after(
  move: Move,
  scenario: Scenario,
  ladder: [Quality],
  at: Int,
  share: Share,
) -> Int {
  require 0 <= at < scenario.groups.size

  range_list(0, ladder.size).sum(
    rank => made_after(move, next_move(scenario, ladder, at, share, rank)) * step_kbps(ladder, rank)
  )
}

// What one viewer's move up to the quality at `rank` adds to a link.
pub spec fn step_kbps(ladder: [Quality], rank: Int) -> Int {
  require 0 <= rank < ladder.size

  ladder[rank].kbps - if rank == 0 { 0 } else { ladder[rank - 1].kbps }
}

// How many viewers have this rate or better.
pub spec fn viewers_from(ceilings: [Ceiling], kbps: Int) -> Int {
  ceilings.sum(ceiling => if ceiling.kbps >= kbps { ceiling.viewers } else { 0 })
}

pub spec fn weight_of(scenario: Scenario, group: Group) -> Int {
  scenario.plans.first_where(plan => plan.name == group.plan)?.weight else 0
}

pub spec fn crosses_all(group: Group, links: [Text]) -> Bool {
  every link in links { group.links.has(link) }
}

// Each admitted viewer has the best that they can play, or as much as anyone in the other group.
pub spec fn is_not_outdone(scenario: Scenario, group: Group, share: Share, other: Share) -> Bool {
  every ceiling in share.ceilings {
    is_best(scenario, group, ceiling.kbps)
      or every theirs in other.ceilings { theirs.kbps <= ceiling.kbps }
  }
}

pub spec fn are_alike(scenario: Scenario, a: Group, b: Group) -> Bool {
  a.viewers == b.viewers
    and weight_of(scenario, a) == weight_of(scenario, b)
    and a.device_limit == b.device_limit
    and crosses_all(a, b.links)
    and crosses_all(b, a.links)
}
