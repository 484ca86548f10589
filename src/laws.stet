// The rules that compare one call of the library with another. None of this runs.
import ../shares { Allocation, LinkNeed, allocate, needs_of }
import ./checking {
  describes, has_known_targets, is_well_formed, keeps_routes, resolve, stays_well_formed,
}
import ./climb { Network, is_valid }
import ./events { Event, has_step, is_orderly, may_take, step_is_counted, stop }
import ./headroom { is_least_for, less_headroom, may_carry, more_capacity_leaves_more }
import ./need_rules {
  free_moves, goal_move, goal_rank, has_viewers_on, is_last, kbps_at_minimum, kbps_through,
  raised_through, sizes_link, streamed_through,
}
import ./rules { rises, step_kbps, steps_add_up }
import ./scenario { Group, Link, Plan, Quality, Scenario, is_permitted }
import ./sums { sum_grows }
import ./turns { Move, is_due_before, is_real, made_through }

part proofs/loads, proofs/goals, proofs/padding, proofs/admission, proofs/same_network

// If every link has at least its need, every viewer gets their goal or better.
pub proof fn needs_are_enough(today: Scenario, ordered: Scenario) {
  require differ_only_in_capacities(today, ordered)
  claim if needs_of(today) returns needs {
    if (every at, link in ordered.links { link.capacity_kbps >= needs.links[at].needed_kbps }) {
      meets_every_goal(ordered, ordered.ladder(), allocate(ordered))
    }
  }

  if needs_of(today) returns needs {
    if (every at, link in ordered.links { link.capacity_kbps >= needs.links[at].needed_kbps }) {
      // So the ordered scenario can be allocated too.
      stays_well_formed(today, ordered)
      event = Event { scenario: ordered, ladder: ordered.ladder(), allocation: allocate(ordered) }
      loads = range_list(0, ordered.links.size)
        .map(at => less_headroom(needs.links[at].needed_kbps, ordered.links[at].headroom_percent))
      prove every at, link in ordered.links {
        is_goal_load(event, link.name, loads[at]) and loads[at] <= may_carry(link)
      } by {
        need_leaves_goal_load(today, event, at, needs.links[at])
        more_capacity_leaves_more(
          needs.links[at].needed_kbps,
          link.capacity_kbps,
          link.headroom_percent,
        )
      }

      goals_are_met(event, loads)
    }
  }
}

// With one kilobit less than its need on a link, and plenty on the others, somebody misses their
// goal.
pub proof fn no_need_is_padded(today: Scenario, ordered: Scenario, short: Size) {
  require differ_only_in_capacities(today, ordered), short < ordered.links.size
  require every at, link in ordered.links {
    at == short or has_plenty(ordered, ordered.ladder(), link)
  }

  claim if needs_of(today) returns needs {
    if ordered.links[short].capacity_kbps == needs.links[short].needed_kbps - 1 {
      not meets_every_goal(ordered, ordered.ladder(), allocate(ordered))
    }
  }

  if needs_of(today) returns needs {
    if ordered.links[short].capacity_kbps == needs.links[short].needed_kbps - 1 {
      stays_well_formed(today, ordered)
      event = Event { scenario: ordered, ladder: ordered.ladder(), allocation: allocate(ordered) }
      need_leaves_goal_load(today, event, short, needs.links[short])
      a_goal_is_missed(event, short)
    }
  }
}

// If every link has at least its `admit_kbps`, nobody is refused.
pub proof fn admit_figures_are_enough(today: Scenario, ordered: Scenario) {
  require differ_only_in_capacities(today, ordered)
  claim if needs_of(today) returns needs {
    if (every at, link in ordered.links { link.capacity_kbps >= needs.links[at].admit_kbps }) {
      refuses_nobody(allocate(ordered))
    }
  }

  if needs_of(today) returns needs {
    if (every at, link in ordered.links { link.capacity_kbps >= needs.links[at].admit_kbps }) {
      // So the ordered scenario can be allocated too.
      stays_well_formed(today, ordered)
      event = Event { scenario: ordered, ladder: ordered.ladder(), allocation: allocate(ordered) }
      prove every at, link in ordered.links { has_room_for_all(event, link) } by {
        admit_figure_leaves_room(today, event, at, needs.links[at])
      }

      all_are_admitted(event)
    }
  }
}

// With less than its `admit_kbps` on a link, somebody is refused, whatever the others have.
pub proof fn no_admit_figure_is_padded(today: Scenario, ordered: Scenario, short: Size) {
  require differ_only_in_capacities(today, ordered), short < ordered.links.size
  claim if needs_of(today) returns needs {
    if ordered.links[short].capacity_kbps < needs.links[short].admit_kbps {
      not refuses_nobody(allocate(ordered))
    }
  }

  if needs_of(today) returns needs {
    if ordered.links[short].capacity_kbps < needs.links[short].admit_kbps {
      stays_well_formed(today, ordered)
      event = Event { scenario: ordered, ladder: ordered.ladder(), allocation: allocate(ordered) }
      admit_figure_leaves_room(today, event, short, needs.links[short])
      if refuses_nobody(event.allocation) { admitting_all_takes_room(event, short) }
    }
  }
}

// Adding, changing or removing valid targets never changes an allocation.
pub proof fn targets_change_nothing(a: Scenario, b: Scenario) {
  require differ_only_in_targets(a, b), is_well_formed(a), has_known_targets(b)
  claim allocate(a) == allocate(b)

  stays_well_formed(a, b)
  network_is_the_same(a, b, a.ladder(), resolve(a).network, resolve(b).network)
}

// The allocation is just what taking each link's headroom off its capacity by hand would give.
pub proof fn headroom_is_as_by_hand(a: Scenario, by_hand: Scenario) {
  require has_headroom_taken_off(a, by_hand), is_well_formed(a)
  claim allocate(a) == allocate(by_hand)

  stays_well_formed(a, by_hand)
  network_is_the_same(a, by_hand, a.ladder(), resolve(a).network, resolve(by_hand).network)
}

pub spec fn has_headroom_taken_off(a: Scenario, by_hand: Scenario) -> Bool {
  a.qualities == by_hand.qualities
    and a.plans == by_hand.plans
    and a.groups == by_hand.groups
    and a.links.size == by_hand.links.size
    and every at, link in by_hand.links {
      link.name == a.links[at].name
        and link.capacity_kbps == may_carry(a.links[at])
        and link.headroom_percent == 0
    }
}

pub spec fn differ_only_in_targets(a: Scenario, b: Scenario) -> Bool {
  a.qualities == b.qualities
    and a.links == b.links
    and a.plans.size == b.plans.size
    and a.groups.size == b.groups.size
    and (every at, plan in a.plans { b.plans[at] == Plan { ..plan, target: b.plans[at].target } })
    and every at, group in a.groups {
      b.groups[at] == Group { ..group, target: b.groups[at].target }
    }
}

pub spec fn differ_only_in_capacities(a: Scenario, b: Scenario) -> Bool {
  a.qualities == b.qualities
    and a.plans == b.plans
    and a.groups == b.groups
    and a.links.map(link => link.name) == b.links.map(link => link.name)
    and a.links.map(link => link.headroom_percent) == b.links.map(link => link.headroom_percent)
}

pub spec fn refuses_nobody(allocation: Allocation) -> Bool {
  every share in allocation.groups { share.refused == 0 }
}

pub spec fn meets_every_goal(
  scenario: Scenario,
  ladder: [Quality],
  allocation: Allocation,
) -> Bool {
  ladder.size > 0 and rules.lines_up(scenario, allocation) and every at, group in scenario.groups {
    allocation.groups[at].refused == 0 and every ceiling in allocation.groups[at].ceilings {
      ceiling.kbps >= ladder[goal_rank(scenario, ladder, group)].kbps
    }
  }
}

// The link has room for all its viewers at the best quality, beside its headroom.
pub spec fn has_plenty(scenario: Scenario, ladder: [Quality], link: Link) -> Bool {
  best = ladder.last() else return true
  may_carry(link) >= range_list(0, scenario.groups.size).sum(at => {
    if scenario.groups[at].links.has(link.name) {
      scenario.groups[at].viewers * best.kbps
    } else {
      0
    }
  })
}
