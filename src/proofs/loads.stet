// Compares what a link carries in an allocation with what it would if no link were ever full.
//
// Each such load is a number of viewers for each group and step, times what that step adds. So two
// loads can be compared a step at a time.
part of laws

// The allocation keeps the rules that `allocate` is proved to.
spec fn is_allocated(event: Event) -> Bool {
  is_orderly(event)
    and event.ladder.size > 0
    and rules.is_within_capacity(event.scenario, event.allocation)
}

// Which moves a load counts.
spec type Moves =
  | made           // All that the allocation made.
  | made_by(Move)  // Those of them that were due no later than this one.
  | free_by(Move)  // The same, if no link were ever full.

spec fn raised(event: Event, moves: Moves, at: Int, rank: Int) -> Int {
  require has_step(event, at, rank)

  match moves {
    :made => stop(event, at, rank).served
    :made_by(move) => made_through(move, stop(event, at, rank))
    :free_by(move) => raised_through(move, event.scenario, event.ladder, at, rank)
  }
}

spec fn streams(event: Event, moves: Moves, at: Int) -> Int {
  opaque

  require 0 <= at < event.scenario.groups.size == event.allocation.groups.size

  range_list(0, event.ladder.size)
    .sum(rank => raised(event, moves, at, rank) * step_kbps(event.ladder, rank))
}

spec fn carries(event: Event, moves: Moves, link: Text) -> Int {
  opaque

  require event.scenario.groups.size == event.allocation.groups.size

  range_list(0, event.scenario.groups.size).sum(at => if event.scenario.groups[at].links.has(link) {
    streams(event, moves, at)
  } else {
    0
  })
}

// Comparing two loads

spec fn is_within(event: Event, few: Moves, many: Moves, link: Text) -> Bool {
  require event.scenario.groups.size == event.allocation.groups.size

  every at in 0..event.scenario.groups.size {
    every rank in 0..event.ladder.size {
      not event.scenario.groups[at].links.has(link)
        or raised(event, few, at, rank) <= raised(event, many, at, rank)
    }
  }
}

proof fn fewer_stream_less(event: Event, few: Moves, many: Moves, at: Int, rank: Int) {
  require has_step(event, at, rank), rises(event.ladder)
  require every each in 0..event.ladder.size {
    raised(event, few, at, each) <= raised(event, many, at, each)
  }

  spec gap = if raised(event, few, at, rank) < raised(event, many, at, rank) {
    step_kbps(event.ladder, rank)
  } else {
    0
  }

  claim streams(event, few, at) + gap <= streams(event, many, at)

  ranks = range_list(0, event.ladder.size)
  sum_grows(
    ranks.map(each => raised(event, few, at, each) * step_kbps(event.ladder, each)),
    ranks.map(each => raised(event, many, at, each) * step_kbps(event.ladder, each)),
    rank,
  )
}

// If one step has fewer viewers, the load is less by that step's cost at least.
proof fn fewer_carry_less(event: Event, few: Moves, many: Moves, link: Text, at: Int, rank: Int) {
  require has_step(event, at, rank), rises(event.ladder), is_within(event, few, many, link)
  require event.scenario.groups[at].links.has(link)

  spec gap = if raised(event, few, at, rank) < raised(event, many, at, rank) {
    step_kbps(event.ladder, rank)
  } else {
    0
  }

  claim carries(event, few, link) + gap <= carries(event, many, link)

  groups = event.scenario.groups
  prove every each in 0..groups.size {
    if groups[each].links.has(link) { streams(event, few, each) <= streams(event, many, each) }
  } by {
    fewer_stream_less(event, few, many, each, rank)
  }

  fewer_stream_less(event, few, many, at, rank)
}

// The loads that the rules name

proof fn group_streams(event: Event, move: Move, at: Int) {
  require is_allocated(event), 0 <= at < event.scenario.groups.size

  spec share = event.allocation.groups[at]
  claim streams(event, :made, at) == rules.streamed(share)
  claim streams(event, :made_by(move), at)
    == streams(event, :made, at)
      - rules.streamed_after(move, event.scenario, event.ladder, at, share)

  prove rules.places_group(event.scenario, event.scenario.groups[at], share)
  prove every ceiling in share.ceilings {
    event.ladder.any(quality => quality.kbps == ceiling.kbps)
  }

  steps_add_up(share.ceilings, event.ladder, event.ladder.size)
  sum_same(
    share.ceilings,
    ceiling => ceiling.viewers * min(ceiling.kbps, event.ladder[event.ladder.size - 1].kbps),
    ceiling => ceiling.viewers * ceiling.kbps,
  )
}

proof fn link_carries(event: Event, move: Move, link: Text) {
  require is_allocated(event)

  spec shares = event.allocation.groups
  claim carries(event, :made, link) == rules.kbps_on(link, event.scenario.groups, shares)
  claim carries(event, :made_by(move), link)
    == carries(event, :made, link)
      - rules.kbps_after(move, link, event.scenario, event.ladder, shares)

  prove every at in 0..shares.size {
    streams(event, :made, at) == rules.streamed(shares[at])
      and streams(event, :made_by(move), at)
        == streams(event, :made, at)
          - rules.streamed_after(move, event.scenario, event.ladder, at, shares[at])
  } by {
    group_streams(event, move, at)
  }
}

proof fn link_would_carry(event: Event, move: Move, link: Text) {
  require event.scenario.groups.size == event.allocation.groups.size
  claim carries(event, :free_by(move), link)
    == kbps_through(move, link, event.scenario, event.ladder)

  prove every at, group in event.scenario.groups {
    streams(event, :free_by(move), at)
      == if group.viewers > 0 {
        streamed_through(move, event.scenario, event.ladder, at)
      } else {
        0
      }
  } by {
    if group.viewers == 0 {
      prove every rank in 0..event.ladder.size { raised(event, :free_by(move), at, rank) == 0 }
    }
  }
}
