// Why a kilobit less than the need isn't enough.
//
// The link still has room for every move before its last viewer's, so all of those are made. If
// that viewer reached their goal too, the link would be carrying its whole goal load.
part of laws

proof fn steps_are_no_more(event: Event, move: Move, at: Int, count: Int) {
  require has_step(event, at, count - 1), rises(event.ladder)
  decreases count
  claim range_list(0, count).sum(rank => {
    raised_through(move, event.scenario, event.ladder, at, rank) * step_kbps(event.ladder, rank)
  }) <= event.scenario.groups[at].viewers * event.ladder[count - 1].kbps

  if count > 1 { steps_are_no_more(event, move, at, count - 1) }
}

proof fn plenty_is_enough(event: Event, move: Move, link: Link) {
  require is_allocated(event), has_plenty(event.scenario, event.ladder, link)
  claim kbps_through(move, link.name, event.scenario, event.ladder) <= may_carry(link)

  best = event.ladder[event.ladder.size - 1].kbps
  prove every at, group in event.scenario.groups {
    streamed_through(move, event.scenario, event.ladder, at) <= group.viewers * best
  } by {
    steps_are_no_more(event, move, at, event.ladder.size)
  }
}

// One link is a kilobit short of what it would carry as the group `last` reached its goal.
spec fn is_just_short(event: Event, link: Int, last: Int) -> Bool {
  scenario = event.scenario
  is_allocated(event)
    and 0 <= link < scenario.links.size
    and 0 <= last < scenario.groups.size
    and has_viewers_on(scenario.groups[last], scenario.links[link].name)
    and may_carry(scenario.links[link]) + 1 == kbps_through(
      goal_move(scenario, event.ladder, last),
      scenario.links[link].name,
      scenario,
      event.ladder,
    )
    and every at, other in scenario.links {
      at == link or has_plenty(scenario, event.ladder, other)
    }
}

proof fn earlier_moves_are_made(event: Event, link: Int, last: Int, at: Int, rank: Int) {
  require is_just_short(event, link, last), may_take(event, at, rank)

  spec move = stop(event, at, rank)

  require move.served < move.waiting == event.scenario.groups[at].viewers

  claim not is_due_before(move, goal_move(event.scenario, event.ladder, last))

  held_back_by_a_small_link(event, at, rank)
  if is_due_before(move, goal_move(event.scenario, event.ladder, last)) {
    load_only_grows(event, move, event.scenario.links[link].name, last)
    if event.scenario.links.find_where(each => {
      may_carry(each) < kbps_through(move, each.name, event.scenario, event.ladder)
    }) is some(small) {
      if small != link { plenty_is_enough(event, move, event.scenario.links[small]) }
    }
  }
}

// If anyone has taken a step by some move, the whole group has taken the step below.
proof fn step_below_is_done(event: Event, move: Move, at: Int, rank: Int) {
  require is_allocated(event), is_real(move), has_step(event, at, rank), rank > 0
  require raised(event, :free_by(move), at, rank) > 0
  claim raised(event, :free_by(move), at, rank - 1) == event.scenario.groups[at].viewers

  turns.first_ones_are_through(move, free(event, at, rank), 0)
  prove turns.has_earlier_turn(free(event, at, rank - 1), move)
  turns.first_ones_are_through(
    move,
    free(event, at, rank - 1),
    event.scenario.groups[at].viewers - 1,
  )
}

proof fn whole_load_is_carried(event: Event, link: Int, last: Int, at: Int, rank: Int) {
  require is_just_short(event, link, last), has_step(event, at, rank)

  spec goal = goal_rank(event.scenario, event.ladder, event.scenario.groups[last])
  spec end = goal_move(event.scenario, event.ladder, last)

  require stop(event, last, goal).served == event.scenario.groups[last].viewers
  decreases rank

  claim raised(event, :free_by(end), at, rank) <= raised(event, :made, at, rank)

  step_is_counted(event, at, rank)
  step_is_counted(event, last, goal)
  move = stop(event, at, rank)
  if move.served < raised(event, :free_by(end), at, rank) {
    if rank > 0 {
      step_below_is_done(event, end, at, rank)
      whole_load_is_carried(event, link, last, at, rank - 1)
    }

    prove move.waiting == event.scenario.groups[at].viewers
    turns.first_ones_are_through(end, free(event, at, rank), move.served)
    earlier_moves_are_made(event, link, last, at, rank)
    prove at == last and move.kbps == end.kbps
  }
}

proof fn last_viewer_misses(event: Event, link: Int, last: Int) {
  require is_just_short(event, link, last)
  claim not meets_every_goal(event.scenario, event.ladder, event.allocation)

  if meets_every_goal(event.scenario, event.ladder, event.allocation) {
    name = event.scenario.links[link].name
    goal = goal_rank(event.scenario, event.ladder, event.scenario.groups[last])
    end = goal_move(event.scenario, event.ladder, last)
    prove every at in 0..event.scenario.groups.size {
      every rank in 0..event.ladder.size {
        raised(event, :free_by(end), at, rank) <= raised(event, :made, at, rank)
      }
    } by {
      whole_load_is_carried(event, link, last, at, rank)
    }

    fewer_carry_less(event, :free_by(end), :made, name, last, goal)
    link_carries(event, end, name)
    link_would_carry(event, end, name)
  }
}

proof fn a_goal_is_missed(event: Event, link: Int) {
  require is_allocated(event), 0 <= link < event.scenario.links.size
  require is_goal_load(
    event,
    event.scenario.links[link].name,
    may_carry(event.scenario.links[link]) + 1,
  )
  require every at, other in event.scenario.links {
    at == link or has_plenty(event.scenario, event.ladder, other)
  }

  claim not meets_every_goal(event.scenario, event.ladder, event.allocation)

  if range_list(0, event.scenario.groups.size).first_where(last => is_just_short(event, link, last))
      is some(last) {
    last_viewer_misses(event, link, last)
  }
}
