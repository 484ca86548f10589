// Why a link's need is enough. It follows from the rules of an allocation, and not from the code.
//
// Freezing some viewers never brings another move forward. So when a move is due, a link carries no
// more than it would have if none were full, and a link with room for that can't hold the move
// back.
part of laws

// From a need to a load

// A link's *goal load* is what it would carry as its last viewer reached their goal. Its need is
// the least capacity that leaves that much after its headroom.
spec fn is_goal_load(event: Event, link: Text, kbps: Int) -> Bool {
  require event.ladder.size > 0

  (kbps == 0 and every group in event.scenario.groups { not has_viewers_on(group, link) })
    or any at in 0..event.scenario.groups.size {
      is_last(event.scenario, event.ladder, link, at)
        and kbps == kbps_through(
          goal_move(event.scenario, event.ladder, at),
          link,
          event.scenario,
          event.ladder,
        )
    }
}

proof fn capacities_play_no_part(
  a: Scenario,
  b: Scenario,
  ladder: [Quality],
  move: Move,
  link: Text,
) {
  require differ_only_in_capacities(a, b), ladder.size > 0
  claim kbps_through(move, link, a, ladder) == kbps_through(move, link, b, ladder)
  claim every at in 0..a.groups.size { goal_move(a, ladder, at) == goal_move(b, ladder, at) }
}

proof fn need_leaves_goal_load(today: Scenario, event: Event, link: Int, need: LinkNeed) {
  require differ_only_in_capacities(today, event.scenario), 0 <= link < today.links.size
  require sizes_link(today, event.ladder, today.links[link], need)

  spec name = today.links[link].name
  spec load = less_headroom(need.needed_kbps, today.links[link].headroom_percent)
  claim is_goal_load(event, name, load), is_least_for(need.needed_kbps, today.links[link], load)

  if range_list(0, today.groups.size).first_where(at => {
    is_last(today, event.ladder, name, at)
      and load == kbps_through(goal_move(today, event.ladder, at), name, today, event.ladder)
  }) is some(at) {
    capacities_play_no_part(
      today,
      event.scenario,
      event.ladder,
      goal_move(today, event.ladder, at),
      name,
    )
    prove is_last(event.scenario, event.ladder, name, at)
  }
}

// One step

spec fn free(event: Event, at: Int, rank: Int) -> Move {
  require has_step(event, at, rank)

  free_moves(event.scenario, event.ladder, at, rank)
}

// A link's load as a move is due

// Viewers who were held back, with all of their group waiting, crossed a link that may carry
// less than it would have carried just after their move if no link were ever full.
proof fn held_back_by_a_small_link(event: Event, at: Int, rank: Int) {
  require is_allocated(event), may_take(event, at, rank)

  spec move = stop(event, at, rank)

  require move.served < move.waiting == event.scenario.groups[at].viewers

  claim any link in event.scenario.links {
    event.scenario.groups[at].links.has(link.name)
      and may_carry(link) < kbps_through(move, link.name, event.scenario, event.ladder)
  }

  if event.allocation.links.find_where(link => {
    event.scenario.groups[at].links.has(link.name)
      and link.spare_kbps
          + rules.kbps_after(move, link.name, event.scenario, event.ladder, event.allocation.groups)
        < step_kbps(event.ladder, rank)
  }) is some(link) {
    move_would_fit(event, at, rank, event.scenario.links[link].name)
  }
}

proof fn move_would_fit(event: Event, at: Int, rank: Int, link: Text) {
  require is_allocated(event), may_take(event, at, rank), event.scenario.groups[at].links.has(link)

  spec move = stop(event, at, rank)
  spec shares = event.allocation.groups

  require move.served < move.waiting == event.scenario.groups[at].viewers

  claim rules.kbps_on(link, event.scenario.groups, shares)
      - rules.kbps_after(move, link, event.scenario, event.ladder, shares)
      + step_kbps(event.ladder, rank)
    <= kbps_through(move, link, event.scenario, event.ladder)

  prove every group in 0..shares.size {
    every each in 0..event.ladder.size {
      raised(event, :made_by(move), group, each) <= raised(event, :free_by(move), group, each)
    }
  } by {
    step_is_counted(event, group, each)
    turns.freezing_only_delays(move, stop(event, group, each), free(event, group, each))
  }

  turns.first_ones_are_through(move, free(event, at, rank), move.served)
  prove raised(event, :made_by(move), at, rank) < raised(event, :free_by(move), at, rank)
  fewer_carry_less(event, :made_by(move), :free_by(move), link, at, rank)
  link_carries(event, move, link)
  link_would_carry(event, move, link)
}

// A link would carry no less later on, and more once one of its groups has reached its goal.
proof fn load_only_grows(event: Event, move: Move, link: Text, at: Int) {
  require is_allocated(event), is_real(move), 0 <= at < event.scenario.groups.size
  require has_viewers_on(event.scenario.groups[at], link)

  spec last = goal_move(event.scenario, event.ladder, at)

  require not is_due_before(last, move)

  claim kbps_through(move, link, event.scenario, event.ladder) + Int(is_due_before(move, last))
    <= kbps_through(last, link, event.scenario, event.ladder)

  goal = goal_rank(event.scenario, event.ladder, event.scenario.groups[at])
  prove every group in 0..event.scenario.groups.size {
    every rank in 0..event.ladder.size {
      raised(event, :free_by(move), group, rank) <= raised(event, :free_by(last), group, rank)
    }
  } by {
    turns.more_are_through_later(move, last, free(event, group, rank))
  }

  turns.first_ones_are_through(move, free(event, at, goal), last.served)
  turns.first_ones_are_through(last, free(event, at, goal), last.served)
  fewer_carry_less(event, :free_by(move), :free_by(last), link, at, goal)

  // Both of the loads that were just compared are the ones that the claim names.
  link_would_carry(event, move, link)
  link_would_carry(event, last, link)
}

// Enough

spec fn can_carry_goal_loads(event: Event, loads: [Int]) -> Bool {
  require event.ladder.size > 0

  loads.size == event.scenario.links.size and every at, link in event.scenario.links {
    is_goal_load(event, link.name, loads[at]) and loads[at] <= may_carry(link)
  }
}

proof fn goal_load_covers(event: Event, move: Move, at: Int, link: Text, kbps: Int) {
  require is_allocated(event), is_real(move), 0 <= at < event.scenario.groups.size
  require is_goal_load(event, link, kbps), has_viewers_on(event.scenario.groups[at], link)
  require not is_due_before(goal_move(event.scenario, event.ladder, at), move)
  claim kbps_through(move, link, event.scenario, event.ladder) <= kbps

  if range_list(0, event.scenario.groups.size).first_where(last => {
    is_last(event.scenario, event.ladder, link, last)
      and kbps == kbps_through(
        goal_move(event.scenario, event.ladder, last),
        link,
        event.scenario,
        event.ladder,
      )
  }) is some(last) {
    step_is_counted(event, at, 0)
    turns.moves_are_ordered(
      goal_move(event.scenario, event.ladder, last),
      goal_move(event.scenario, event.ladder, at),
      move,
    )
    load_only_grows(event, move, link, last)
  }
}

proof fn all_get_as_far(event: Event, loads: [Int], at: Int, rank: Int) {
  require is_allocated(event), can_carry_goal_loads(event, loads), has_step(event, at, rank)
  require rank <= goal_rank(event.scenario, event.ladder, event.scenario.groups[at])
  decreases rank
  claim stop(event, at, rank).served == event.scenario.groups[at].viewers

  if rank > 0 { all_get_as_far(event, loads, at, rank - 1) }
  move = stop(event, at, rank)
  if move.served < move.waiting {
    held_back_by_a_small_link(event, at, rank)
    prove not is_due_before(goal_move(event.scenario, event.ladder, at), move)
    if event.scenario.links.find_where(link => {
      event.scenario.groups[at].links.has(link.name)
        and may_carry(link) < kbps_through(move, link.name, event.scenario, event.ladder)
    }) is some(link) {
      goal_load_covers(event, move, at, event.scenario.links[link].name, loads[link])
    }
  }
}

proof fn goals_are_met(event: Event, loads: [Int]) {
  require is_allocated(event), can_carry_goal_loads(event, loads)
  claim meets_every_goal(event.scenario, event.ladder, event.allocation)

  prove every at, group in event.scenario.groups {
    event.allocation.groups[at].refused == 0
      and every ceiling in event.allocation.groups[at].ceilings {
        ceiling.kbps >= event.ladder[goal_rank(event.scenario, event.ladder, group)].kbps
      }
  } by {
    goal = goal_rank(event.scenario, event.ladder, group)
    all_get_as_far(event, loads, at, goal)
  }
}
