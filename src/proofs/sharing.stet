// Why serving many viewers at once is as fair as serving them one at a time.
//
// When a span starts, each link is in one of two states. It's *level* if nobody who crosses it has
// been served out of turn, and it's *roomy* if it can take all that's wanted of it in the span.
// Requests only go out of turn on roomy links, and a roomy link freezes nobody. So a request is
// only ever frozen by a level link, in a single round that's served in order.
part of links

// Rounds

// How many of a request's viewers are due in the first `round` rounds.
spec fn due(request: Request, round: Int, rounds: Int) -> Int {
  opaque

  require rounds >= 1, round >= 0
  claim (result - 1) * rounds < request.viewers * round <= result * rounds
  claim result >= 0

  (request.viewers * round + rounds - 1) / rounds
}

// A viewer of a later round is never ahead of one of an earlier round.
proof fn rounds_are_in_order(
  requests: [Request],
  at: Int,
  viewer: Int,
  other: Int,
  other_viewer: Int,
  span: Span,
) {
  require 0 <= at < requests.size, 0 <= other < requests.size, requests[at].viewers > 0
  require viewer >= due(requests[at], span.after, span.rounds)
  require other_viewer < due(requests[other], span.after, span.rounds)
  claim not is_ahead(requests, at, viewer, other, other_viewer)
}

// How many more of a request's viewers are due by the end of a span.
spec fn owed(request: Request, grant: Grant, span: Span) -> Int {
  if grant.full_link is none {
    max(due(request, span.through, span.rounds) - grant.viewers, 0)
  } else {
    0
  }
}

// Only waiting requests were served, and none beyond the span.
spec fn keeps_pace(requests: [Request], before: [Grant], after: [Grant], span: Span) -> Bool {
  before.size == after.size == requests.size and every at in 0..requests.size {
    if owed(requests[at], before[at], span) > 0 {
      after[at].viewers <= due(requests[at], span.through, span.rounds)
    } else {
      after[at] == before[at]
    }
  }
}

spec fn changes_only(positions: [Size], before: [Grant], after: [Grant]) -> Bool {
  after.size == before.size
    and every at in 0..before.size { after[at] == before[at] or positions.any(each => each == at) }
}

// The two states of a link

spec fn is_level(requests: [Request], grants: [Grant], link: Int, span: Span) -> Bool {
  grants.size == requests.size and every at in 0..requests.size {
    if crosses(requests[at].route, link) {
      grants[at].viewers <= due(requests[at], span.after, span.rounds)
    }
  }
}

spec fn demand(requests: [Request], grants: [Grant], link: Int, span: Span) -> Int {
  opaque

  require grants.size == requests.size

  range_list(0, requests.size)
    .sum(at => charge(requests[at], owed(requests[at], grants[at], span), link))
}

spec fn is_roomy(
  requests: [Request],
  grants: [Grant],
  spare: [Kbps],
  link: Int,
  span: Span,
) -> Bool {
  grants.size == requests.size
    and 0 <= link < spare.size
    and demand(requests, grants, link, span) <= spare[link]
}

spec fn are_level_or_roomy(
  requests: [Request],
  grants: [Grant],
  spare: [Kbps],
  span: Span,
) -> Bool {
  every link in 0..spare.size {
    is_level(requests, grants, link, span) or is_roomy(requests, grants, spare, link, span)
  }
}

proof fn stays_roomy(
  requests: [Request],
  before: [Grant],
  spare_before: [Kbps],
  after: [Grant],
  spare: [Kbps],
  link: Int,
  span: Span,
) {
  require is_progress(requests, before, spare_before, after, spare)
  require keeps_pace(requests, before, after, span),
    is_roomy(requests, before, spare_before, link, span)
  claim is_roomy(requests, after, spare, link, span)

  prove every at in 0..requests.size {
    charge(requests[at], owed(requests[at], after[at], span), link)
        + charge(requests[at], after[at].viewers, link)
      <= charge(requests[at], owed(requests[at], before[at], span), link)
        + charge(requests[at], before[at].viewers, link)
  }
}

proof fn demand_covers(requests: [Request], grants: [Grant], at: Int, link: Int, span: Span) {
  require grants.size == requests.size, 0 <= at < requests.size
  claim charge(requests[at], owed(requests[at], grants[at], span), link)
    <= demand(requests, grants, link, span)
}

// The tally

// The positions are in order, and have every request that's owed anything.
spec fn covers_waiting(
  requests: [Request],
  grants: [Grant],
  positions: [Size],
  span: Span,
) -> Bool {
  grants.size == requests.size
    and is_rising(positions)
    and (every at in positions { at < requests.size })
    and every at in 0..requests.size {
      owed(requests[at], grants[at], span) == 0 or positions.any(each => each == at)
    }
}

spec fn lists_waiting(requests: [Request], grants: [Grant], positions: [Size], span: Span) -> Bool {
  covers_waiting(requests, grants, positions, span)
    and every at in positions { owed(requests[at], grants[at], span) > 0 }
}

spec fn is_cleared(asked: [i128], route: [Size]) -> Bool {
  every link in route { link < asked.size and asked[link] == 0 }
}

// `wanted` has been added for each of these links, unless its total was already too much.
spec fn is_added(before: [i128], after: [i128], spare: [Kbps], links: [Size], wanted: Int) -> Bool {
  before.size == after.size == spare.size and every link in 0..spare.size {
    after[link]
      == before[link]
        + if crosses(links, link) and before[link] <= spare[link] { wanted } else { 0 }
  }
}

// `asked` has what the first `count` waiting requests want of each link, unless it's too much.
spec fn is_tally(
  requests: [Request],
  grants: [Grant],
  spare: [Kbps],
  asked: [i128],
  waiting: [Size],
  count: Int,
  span: Span,
) -> Bool {
  require grants.size == requests.size, every at in waiting { at < requests.size }
  require 0 <= count <= waiting.size

  asked.size == spare.size and every link in 0..spare.size {
    if waiting.any(at => crosses(requests[at].route, link)) {
      asked[link] > spare[link]
        or asked[link] == range_list(0, count).sum(i => {
          charge(requests[waiting[i]], owed(requests[waiting[i]], grants[waiting[i]], span), link)
        })
    }
  }
}

spec fn all_fit(asked: [i128], spare: [Kbps], route: [Size]) -> Bool {
  asked.size == spare.size
    and every link in route { link < spare.size and asked[link] <= spare[link] }
}

proof fn tally_is_complete(
  requests: [Request],
  grants: [Grant],
  spare: [Kbps],
  asked: [i128],
  waiting: [Size],
  span: Span,
) {
  require is_sound(requests, grants, spare), lists_waiting(requests, grants, waiting, span)
  require is_tally(requests, grants, spare, asked, waiting, waiting.size, span)
  claim every at in waiting {
    every link in requests[at].route {
      asked[link] > spare[link] or is_roomy(requests, grants, spare, link, span)
    }
  }

  prove every link in 0..spare.size {
    demand(requests, grants, link, span) == range_list(0, waiting.size).sum(i => {
      charge(requests[waiting[i]], owed(requests[waiting[i]], grants[waiting[i]], span), link)
    })
  } by {
    values = range_list(0, requests.size)
      .map(at => charge(requests[at], owed(requests[at], grants[at], span), link))
    sum_at_positions(values, waiting)
  }
}

// Serving

spec fn all_have_room(
  requests: [Request],
  grants: [Grant],
  spare: [Kbps],
  order: [Size],
  span: Span,
) -> Bool {
  every at in order {
    at < requests.size
      and every link in requests[at].route { is_roomy(requests, grants, spare, link, span) }
  }
}

// Nobody who crosses the link has been served ahead of this request's next viewer.
spec fn is_unpassed(requests: [Request], grants: [Grant], at: Int, link: Int) -> Bool {
  require 0 <= at < requests.size, grants.size == requests.size

  every other in 0..requests.size {
    if crosses(requests[other].route, link) {
      not is_ahead(requests, at, grants[at].viewers, other, grants[other].viewers - 1)
    }
  }
}

// Each request is owed one viewer, and those viewers are in order.
spec fn is_queue(
  requests: [Request],
  grants: [Grant],
  spare: [Kbps],
  order: [Size],
  span: Span,
) -> Bool {
  grants.size == requests.size
    and (every at in order {
      at < requests.size and owed(requests[at], grants[at], span) == 1
    })
    and (every j in 0..order.size {
      every i in 0..j {
        is_ahead(requests, order[i], grants[order[i]].viewers, order[j], grants[order[j]].viewers)
      }
    })
    and every at in order {
      every link in requests[at].route {
        is_roomy(requests, grants, spare, link, span) or is_unpassed(requests, grants, at, link)
      }
    }
}

spec fn is_safe_order(
  requests: [Request],
  grants: [Grant],
  spare: [Kbps],
  order: [Size],
  span: Span,
) -> Bool {
  all_have_room(requests, grants, spare, order, span)
    or is_queue(requests, grants, spare, order, span)
}

// Whatever is served comes out of the spare capacity, so giving it back can't make more room.
proof fn no_room_returns(
  requests: [Request],
  before: [Grant],
  spare_before: [Kbps],
  after: [Grant],
  spare: [Kbps],
  at: Int,
  viewer: Int,
  link: Int,
) {
  require is_progress(requests, before, spare_before, after, spare)
  require 0 <= at < requests.size, 0 <= link < spare.size
  claim spare[link] + taken_after(requests, after, at, viewer, link)
    <= spare_before[link] + taken_after(requests, before, at, viewer, link)

  prove every other in 0..requests.size {
    charge(requests[other], served_after(requests, at, viewer, other, after[other].viewers), link)
        + charge(requests[other], before[other].viewers, link)
      <= charge(
        requests[other],
        served_after(requests, at, viewer, other, before[other].viewers),
        link,
      ) + charge(requests[other], after[other].viewers, link)
  } by {
    served_after_grows_slowly(
      requests,
      at,
      viewer,
      other,
      before[other].viewers,
      after[other].viewers,
    )
  }
}

proof fn served_after_grows_slowly(
  requests: [Request],
  at: Int,
  viewer: Int,
  other: Int,
  fewer: Int,
  more: Int,
) {
  require 0 <= at < requests.size, 0 <= other < requests.size, 0 <= fewer <= more
  claim served_after(requests, at, viewer, other, more)
    <= served_after(requests, at, viewer, other, fewer) + more - fewer
}

proof fn nothing_taken_after(requests: [Request], grants: [Grant], at: Int, link: Int) {
  require 0 <= at < requests.size,
    grants.size == requests.size,
    is_unpassed(requests, grants, at, link)
  claim taken_after(requests, grants, at, grants[at].viewers, link) == 0

  prove every other in 0..requests.size {
    if crosses(requests[other].route, link) {
      served_after(requests, at, grants[at].viewers, other, grants[other].viewers) == 0
    }
  }
}

// `first` is the state before any of the order was served, and `before` is that before order[done].
proof fn serving_is_fair(
  requests: [Request],
  first: [Grant],
  first_spare: [Kbps],
  before: [Grant],
  spare_before: [Kbps],
  after: [Grant],
  spare: [Kbps],
  order: [Size],
  done: Int,
  span: Span,
) {
  require 0 <= done < order.size, order[done] < requests.size
  require is_safe_order(requests, first, first_spare, order, span)
  require is_progress(requests, first, first_spare, before, spare_before)
  require keeps_pace(requests, first, before, span), changes_only(order[..done], first, before)
  require is_fair(requests, before, spare_before)
  require is_progress(requests, before, spare_before, after, spare),
    keeps_pace(requests, before, after, span)
  require every i in 0..requests.size { i == order[done] or after[i] == before[i] }
  require after[order[done]] == before[order[done]]
    or after[order[done]].full_link is none
    or after[order[done]].viewers < due(requests[order[done]], span.through, span.rounds)
  claim is_fair(requests, after, spare)

  prove every at in 0..requests.size {
    if after[at].full_link is some(link) {
      link < spare.size
        and spare[link] + taken_after(requests, after, at, after[at].viewers, link)
          < requests[at].kbps_each
    }
  } by {
    link = after[at].full_link else 0
    if after[at] == before[at] {
      no_room_returns(requests, before, spare_before, after, spare, at, after[at].viewers, link)
    } else {
      prove at == order[done] and requests[at].route.has(link) and crosses(requests[at].route, link)
      if is_roomy(requests, first, first_spare, link, span) {
        stays_roomy(requests, first, first_spare, before, spare_before, link, span)
        demand_covers(requests, before, at, link, span)
        one_grant_changes(requests, before, after, at, link)

        // A roomy link had room for all that this request was owed, so it can't have frozen it.
        prove false
      } else {
        prove is_queue(requests, first, first_spare, order, span)
        prove before[at] == first[at] and after[at].viewers == first[at].viewers
        prove is_unpassed(requests, first, at, link)
        prove is_unpassed(requests, after, at, link)
        nothing_taken_after(requests, after, at, link)
      }
    }
  }
}

// Spans

// Every request has played the rounds before this span, and every link is level or roomy.
spec fn can_play(
  requests: [Request],
  grants: [Grant],
  spare: [Kbps],
  positions: [Size],
  span: Span,
) -> Bool {
  covers_waiting(requests, grants, positions, span)
    and (every at in 0..requests.size {
      requests[at].viewers <= span.rounds
        and (grants[at].full_link is not none
          or grants[at].viewers >= due(requests[at], span.after, span.rounds))
    })
    and are_level_or_roomy(requests, grants, spare, span)
}

proof fn nobody_has_played(
  requests: [Request],
  grants: [Grant],
  spare: [Kbps],
  everyone: [Size],
  span: Span,
) {
  require grants.size == everyone.size == requests.size, span.after == 0
  require every at in 0..requests.size {
    everyone[at] == at and grants[at].viewers == 0 and requests[at].viewers <= span.rounds
  }

  claim can_play(requests, grants, spare, everyone, span)
}

proof fn share_order_is_valid(requests: [Request], grants: [Grant], waiting: [Size], span: Span) {
  // Every real list is within this size, but a caller's project doesn't assume that of a lemma's.
  require requests.size <= Size.max_items()
  require lists_waiting(requests, grants, waiting, span)
  claim is_strict_weak_order(waiting, (a, b) => has_smaller_share(requests, grants, a, b))
}

proof fn round_is_in_order(
  requests: [Request],
  grants: [Grant],
  spare: [Kbps],
  positions: [Size],
  waiting: [Size],
  order: [Size],
  span: Span,
) {
  require is_sound(requests, grants, spare), can_play(requests, grants, spare, positions, span)
  require lists_waiting(requests, grants, waiting, span), span.through == span.after + 1
  require is_permutation(order, waiting), every at in order { at < requests.size }
  require order.sorted((a, b) => has_smaller_share(requests, grants, a, b))
  require keeps_ties(order, waiting, (a, b) => has_smaller_share(requests, grants, a, b))
  claim is_queue(requests, grants, spare, order, span)

  // The sort is stable, so requests with equal shares stay in the order that they're listed.
  prove every j in 0..order.size {
    every i in 0..j {
      is_ahead(requests, order[i], grants[order[i]].viewers, order[j], grants[order[j]].viewers)
    }
  }

  prove every at in order {
    every other in 0..requests.size {
      if grants[other].viewers <= due(requests[other], span.after, span.rounds) {
        not is_ahead(requests, at, grants[at].viewers, other, grants[other].viewers - 1)
      }
    }
  } by {
    // Whoever is still waiting is due in a later round than anyone who has been served.
    rounds_are_in_order(requests, at, grants[at].viewers, other, grants[other].viewers - 1, span)
  }
}

// Serving the requests that cross only roomy links leaves each link level or roomy.
proof fn links_keep_state(
  requests: [Request],
  before: [Grant],
  spare_before: [Kbps],
  after: [Grant],
  spare: [Kbps],
  clear: [Size],
  span: Span,
) {
  require are_level_or_roomy(requests, before, spare_before, span)
  require all_have_room(requests, before, spare_before, clear, span)
  require is_progress(requests, before, spare_before, after, spare)
  require keeps_pace(requests, before, after, span), changes_only(clear, before, after)
  claim are_level_or_roomy(requests, after, spare, span)

  prove every link in 0..spare.size {
    is_level(requests, after, link, span) or is_roomy(requests, after, spare, link, span)
  } by {
    if is_roomy(requests, before, spare_before, link, span) {
      stays_roomy(requests, before, spare_before, after, spare, link, span)
    }
  }
}

proof fn first_half_can_play(
  requests: [Request],
  grants: [Grant],
  spare: [Kbps],
  positions: [Size],
  span: Span,
  first: Span,
) {
  require can_play(requests, grants, spare, positions, span)
  require first.rounds == span.rounds, first.after == span.after, first.through <= span.through
  claim can_play(requests, grants, spare, positions, first)

  prove every link in 0..spare.size {
    demand(requests, grants, link, first) <= demand(requests, grants, link, span)
  }
}

proof fn second_half_can_play(
  requests: [Request],
  before: [Grant],
  spare_before: [Kbps],
  after: [Grant],
  spare: [Kbps],
  positions: [Size],
  first: Span,
  second: Span,
  span: Span,
) {
  require can_play(requests, before, spare_before, positions, span)
  require first.rounds == second.rounds == span.rounds
  require first.after == span.after, first.through == second.after, second.through == span.through
  require is_progress(requests, before, spare_before, after, spare),
    keeps_pace(requests, before, after, first)
  require every at in positions { owed(requests[at], after[at], first) == 0 }
  claim can_play(requests, after, spare, positions, second),
    keeps_pace(requests, before, after, span)

  prove every request in requests {
    due(request, span.after, span.rounds)
      <= due(request, first.through, first.rounds)
      <= due(request, span.through, span.rounds)
  }

  prove every link in 0..spare.size {
    is_level(requests, after, link, second) or is_roomy(requests, after, spare, link, second)
  } by {
    if is_roomy(requests, before, spare_before, link, span) {
      stays_roomy(requests, before, spare_before, after, spare, link, span)
    }
  }
}
