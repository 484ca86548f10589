// What `needs_of` is proved to return, in terms of only the scenario and its allocation. None of
// this runs. `ladder` is the scenario's qualities from the minimum up, and a rank is a place in it.
import ../shares { Allocation, LinkNeed, PlanShortfall, Share }
import ./headroom { is_least_for, less_headroom }
import ./rules { step_kbps, weight_of }
import ./scenario { Group, Link, Plan, Quality, Scenario, is_permitted }
import ./turns { Move, is_due_before, made_through }

pub spec fn sizes_every_link(scenario: Scenario, ladder: [Quality], needs: [LinkNeed]) -> Bool {
  needs.size == scenario.links.size
    and every at, link in scenario.links { sizes_link(scenario, ladder, link, needs[at]) }
}

pub spec fn sizes_link(scenario: Scenario, ladder: [Quality], link: Link, need: LinkNeed) -> Bool {
  ladder.size > 0
    and need.name == link.name
    and is_least_for(need.admit_kbps, link, kbps_at_minimum(scenario, ladder, link.name))
    and need.short_kbps == max(need.needed_kbps - link.capacity_kbps, 0)
    and match need.set_by {
      some(name) => any at in 0..scenario.groups.size {
        scenario.groups[at].name == name
          and is_last(scenario, ladder, link.name, at)
          and is_least_for(
            need.needed_kbps,
            link,
            kbps_through(goal_move(scenario, ladder, at), link.name, scenario, ladder),
          )
      }
      none => need.needed_kbps == 0
        and every group in scenario.groups { not has_viewers_on(group, link.name) }
    }
}

pub spec fn counts_every_plan(
  scenario: Scenario,
  ladder: [Quality],
  allocation: Allocation,
  shortfalls: [PlanShortfall],
) -> Bool {
  shortfalls.size == scenario.plans.size and every at, plan in scenario.plans {
    counts_plan(scenario, ladder, allocation.groups, plan, shortfalls[at])
  }
}

pub spec fn counts_plan(
  scenario: Scenario,
  ladder: [Quality],
  shares: [Share],
  plan: Plan,
  shortfall: PlanShortfall,
) -> Bool {
  ladder.size > 0
    and shares.size == scenario.groups.size
    and shortfall.name == plan.name
    and shortfall.viewers == plan_viewers(scenario, plan.name)
    and shortfall.refused == plan_refused(scenario, shares, plan.name)
    and shortfall.below_goal == plan_below_goal(scenario, ladder, shares, plan.name)
}

// No figure passes the largest Int. Those that aren't named here are no more than one that is.
pub spec fn all_figures_fit(scenario: Scenario, ladder: [Quality]) -> Bool {
  (every link in scenario.links { link_fits(scenario, ladder, link) })
    and every plan in scenario.plans { plan_viewers(scenario, plan.name) <= Int.max_value() }
}

// The link's need fits in an Int. Admission comes first, so its admit figure is no more than that.
pub spec fn link_fits(scenario: Scenario, ladder: [Quality], link: Link) -> Bool {
  ladder.size > 0 and every at in 0..scenario.groups.size {
    if is_last(scenario, ladder, link.name, at) {
      kbps_through(goal_move(scenario, ladder, at), link.name, scenario, ladder)
        <= less_headroom(Int.max_value(), link.headroom_percent)
    }
  }
}

// Where a group's goal is on the ladder. It's the group's own target, or else its plan's, or else
// the minimum, and is never above its device limit.
pub spec fn goal_rank(scenario: Scenario, ladder: [Quality], group: Group) -> Int {
  claim 0 <= result < max(ladder.size, 1)

  target = group.target else scenario.plans.first_where(plan => plan.name == group.plan)?.target
  wanted = ladder.find_where(quality => target == quality.name) else 0
  min(wanted, ladder.find_where(quality => group.device_limit == quality.name) else wanted)
}

pub spec fn has_viewers_on(group: Group, link: Text) -> Bool {
  group.viewers > 0 and group.links.has(link)
}

// Of all the viewers who cross the link, the last to reach their goal is in the group at `at`.
pub spec fn is_last(scenario: Scenario, ladder: [Quality], link: Text, at: Int) -> Bool {
  require 0 <= at < scenario.groups.size, ladder.size > 0

  has_viewers_on(scenario.groups[at], link) and every other in 0..scenario.groups.size {
    not has_viewers_on(scenario.groups[other], link)
      or not is_due_before(goal_move(scenario, ladder, at), goal_move(scenario, ladder, other))
  }
}

// The move that takes a group's last viewer to their goal, if no link is ever full.
pub spec fn goal_move(scenario: Scenario, ladder: [Quality], at: Int) -> Move {
  require 0 <= at < scenario.groups.size, ladder.size > 0

  all = free_moves(scenario, ladder, at, goal_rank(scenario, ladder, scenario.groups[at]))
  Move { ..all, served: all.served - 1 }
}

// Where a group's moves up to the quality at `rank` end, if no link is ever full.
pub spec fn free_moves(scenario: Scenario, ladder: [Quality], at: Int, rank: Int) -> Move {
  require 0 <= at < scenario.groups.size, 0 <= rank < ladder.size

  group = scenario.groups[at]
  Move {
    kbps: if rank == 0 { 0 } else { ladder[rank].kbps },
    weight: weight_of(scenario, group),
    waiting: group.viewers,
    served: group.viewers,
    group: at,
  }
}

// What a link carries just after a move, if no link is ever full.
pub spec fn kbps_through(move: Move, link: Text, scenario: Scenario, ladder: [Quality]) -> Int {
  opaque

  range_list(0, scenario.groups.size).sum(at => {
    if has_viewers_on(scenario.groups[at], link) {
      streamed_through(move, scenario, ladder, at)
    } else {
      0
    }
  })
}

pub spec fn streamed_through(move: Move, scenario: Scenario, ladder: [Quality], at: Int) -> Int {
  opaque

  require 0 <= at < scenario.groups.size

  range_list(0, ladder.size)
    .sum(rank => raised_through(move, scenario, ladder, at, rank) * step_kbps(ladder, rank))
}

// How many of a group's viewers have the quality at `rank` or better by then.
pub spec fn raised_through(
  move: Move,
  scenario: Scenario,
  ladder: [Quality],
  at: Int,
  rank: Int,
) -> Int {
  require 0 <= at < scenario.groups.size, 0 <= rank < ladder.size

  if not is_permitted(scenario, scenario.groups[at], ladder[rank].kbps) { return 0 }
  made_through(move, free_moves(scenario, ladder, at, rank))
}

// What a link carries with all its viewers at the minimum quality.
pub spec fn kbps_at_minimum(scenario: Scenario, ladder: [Quality], link: Text) -> Int {
  require ladder.size > 0

  range_list(0, scenario.groups.size).sum(at => {
    if scenario.groups[at].links.has(link) {
      scenario.groups[at].viewers * ladder[0].kbps
    } else {
      0
    }
  })
}

pub spec fn plan_viewers(scenario: Scenario, plan: Text) -> Int {
  opaque

  range_list(0, scenario.groups.size)
    .sum(at => if scenario.groups[at].plan == plan { scenario.groups[at].viewers } else { 0 })
}

pub spec fn plan_refused(scenario: Scenario, shares: [Share], plan: Text) -> Int {
  opaque

  require shares.size == scenario.groups.size

  range_list(0, scenario.groups.size)
    .sum(at => if scenario.groups[at].plan == plan { shares[at].refused } else { 0 })
}

pub spec fn plan_below_goal(
  scenario: Scenario,
  ladder: [Quality],
  shares: [Share],
  plan: Text,
) -> Int {
  opaque

  require shares.size == scenario.groups.size, ladder.size > 0

  range_list(0, scenario.groups.size).sum(at => {
    goal = ladder[goal_rank(scenario, ladder, scenario.groups[at])]
    if scenario.groups[at].plan == plan { admitted_below(shares[at], goal.kbps) } else { 0 }
  })
}

pub spec fn admitted_below(share: Share, kbps: Int) -> Int {
  share.ceilings.sum(ceiling => if ceiling.kbps < kbps { ceiling.viewers } else { 0 })
}
