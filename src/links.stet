// Hands out the links' spare capacity among requests that have an equal right to it.
//
// The rule is that places go out one viewer at a time, each to the request that has the smallest
// share of its viewers served so far, or to the earlier one in a tie. A request is frozen as soon
// as a link on its route has no room for its next viewer, and the others carry on.
//
// An audience may be millions, so the code gets the same answer without visiting each viewer. It
// serves many at once wherever the links have room for all that's asked of them.
import ./sums { is_rising, sum_at_positions }
import ./units { Kbps, Rate, Viewers }

part proofs/links, proofs/sharing

// Asks for `kbps_each` on every link of a route, for each of some viewers. A route holds the
// positions of links, and has none of them twice.
pub data Request { route: [Size], viewers: Viewers, kbps_each: Rate }

// How many of a request's viewers were served. If that's not all of them, `full_link` froze it.
pub data Grant { viewers: Viewers = 0, full_link: Size? = none }

pub type Links {
  pub readonly spare: List<Kbps>,
  asked: List<i128>,  // Scratch space for `tally`, kept so that a small turn stays cheap.
}
  claim @asked.size == @spare.size

// A route names only links that exist, and none of them twice.
pub spec fn is_route(route: [Size], link_count: Int) -> Bool {
  every i in 0..route.size {
    route[i] < link_count and every j in 0..i { route[j] != route[i] }
  }
}

pub spec fn crosses(route: [Size], link: Int) -> Bool { route.any(each => each == link) }

// What one grant takes from a link.
pub spec fn charge(request: Request, viewers: Int, link: Int) -> Int {
  if crosses(request.route, link) { viewers * request.kbps_each } else { 0 }
}

// What the first `count` grants take from a link.
pub spec fn charges(requests: [Request], grants: [Grant], count: Int, link: Int) -> Int {
  require 0 <= count <= requests.size == grants.size

  range_list(0, count).sum(at => charge(requests[at], grants[at].viewers, link))
}

// A grant is no more than was asked for, and is frozen only by a link that really has no room.
pub spec fn is_justified(request: Request, grant: Grant, spare: [Kbps]) -> Bool {
  match grant.full_link {
    some(link) => grant.viewers < request.viewers
      and request.route.has(link)
      and link < spare.size
      and spare[link] < request.kbps_each
    none => grant.viewers <= request.viewers
  }
}

// One viewer of the request `at` is due before one of the request `other`. Each request's viewers
// are numbered from 0, so that a viewer's number is how many were served before them.
pub spec fn is_ahead(
  requests: [Request],
  at: Int,
  viewer: Int,
  other: Int,
  other_viewer: Int,
) -> Bool {
  require 0 <= at < requests.size, 0 <= other < requests.size

  share = viewer * requests[other].viewers
  other_share = other_viewer * requests[at].viewers
  share < other_share or (share == other_share and at < other)
}

// How many of the first `served` viewers of the request `other` were due after this one.
pub spec fn served_after(
  requests: [Request],
  at: Int,
  viewer: Int,
  other: Int,
  served: Int,
) -> Int {
  require 0 <= at < requests.size, 0 <= other < requests.size

  range_list(0, served).count(each => is_ahead(requests, at, viewer, other, each))
}

// What a link gave to the viewers who were due after this one.
pub spec fn taken_after(
  requests: [Request],
  grants: [Grant],
  at: Int,
  viewer: Int,
  link: Int,
) -> Int {
  require 0 <= at < requests.size, grants.size == requests.size

  range_list(0, requests.size).sum(other => {
    charge(requests[other], served_after(requests, at, viewer, other, grants[other].viewers), link)
  })
}

// Nobody lost their place to someone who was due later. The link that froze a request would have no
// room for its next viewer even if all those later viewers gave their places back.
pub spec fn is_fair(requests: [Request], grants: [Grant], spare: [Kbps]) -> Bool {
  grants.size == requests.size and every at in 0..requests.size {
    if grants[at].full_link is some(link) {
      link < spare.size
        and spare[link] + taken_after(requests, grants, at, grants[at].viewers, link)
          < requests[at].kbps_each
    }
  }
}

pub fn Links.new(capacities: [Kbps]) -> Links {
  claim result.spare == capacities

  Links { spare: copy capacities, asked: List.filled(capacities.size, i128(0)) }
}

// Returns a grant for each request, and takes what they use from the spare capacity.
pub fn Links.share(edit self, requests: [Request]) -> List<Grant> {
  proved require every request in requests { is_route(request.route, @spare.size) }
  claim result.size == requests.size and @spare.size == old @spare.size
  claim every link in 0..@spare.size {
    @spare[link] == (old @spare)[link] - charges(requests, result, requests.size, link)
  }

  claim every link in 0..@spare.size { @spare[link] <= (old @spare)[link] }
  claim every at in 0..requests.size { is_justified(requests[at], result[at], @spare) }
  claim every at in 0..requests.size {
    result[at].viewers == requests[at].viewers or result[at].full_link is not none
  }

  claim is_fair(requests, result, @spare)

  var rounds = 1
  for request in requests { rounds = max(rounds, request.viewers) }

  var grants = List.filled(requests.size, Grant {})
  everyone = List<Size>.filled_by(requests.size, at => at)
  whole = Span { after: 0, through: rounds, rounds }
  proof nobody_has_played(requests, grants, @spare, everyone, whole)
  @play(requests, edit grants, everyone, whole)
  grants
}

// Sharing is measured in as many rounds as the largest request has viewers. Every request keeps
// pace with that one, so it has at most one viewer in a round. A Span is some of those rounds.
data Span { after: Int, through: Int, rounds: Int } where 0 <= after < through <= rounds

// How many of a request's viewers are served by the end of a span, unless it's frozen first.
fn quota(request: Request, span: Span) -> Viewers {
  claim result == due(request, span.through, span.rounds)
  claim result <= request.viewers
  claim if span.through == span.rounds { result == request.viewers }

  request.viewers.mul_div(span.through, span.rounds, :ceiling) else never
}

// Plays a span's rounds for the requests at `positions`, which have played all the earlier ones.
fn Links.play(edit self, requests: [Request], edit grants: [Grant], positions: [Size], span: Span) {
  proved require is_sound(requests, grants, @spare), every at in positions { at < requests.size }
  proved require is_fair(requests, grants, @spare),
    can_play(requests, grants, @spare, positions, span)
  decreases span.through - span.after
  claim is_progress(requests, old grants, old @spare, grants, @spare)
  claim every at in positions { not is_waiting(requests[at], grants[at], span) }
  claim keeps_pace(requests, old grants, grants, span) and is_fair(requests, grants, @spare)

  var waiting = positions.filter(at => is_waiting(requests[at], grants[at], span))
  prove lists_waiting(requests, grants, waiting, span)
  if waiting.is_empty() { return }

  if span.through - span.after == 1 {
    spec unsorted = waiting
    proof share_order_is_valid(requests, grants, waiting, span)
    waiting.sort_with((a, b) => has_smaller_share(requests, grants, a, b))
    proof round_is_in_order(requests, grants, @spare, positions, unsorted, waiting, span)
    @serve_all(requests, edit grants, waiting, span)
    return
  }

  // A link with room for all that's asked of it can't freeze anyone in this span. So a request that
  // crosses only such links can be served out of turn, and it makes no difference to the others.
  @tally(requests, grants, waiting, span)
  (clear, contested) = @split_by_room(requests, waiting)
  proof tally_is_complete(requests, grants, @spare, @asked, waiting, span)
  prove all_have_room(requests, grants, @spare, clear, span)
  prove is_rising(contested)
  @serve_all(requests, edit grants, clear, span)
  proof links_keep_state(requests, old grants, old @spare, grants, @spare, clear, span)

  middle = span.after + (span.through - span.after) / 2
  (first, second) = (Span { ..span, through: middle }, Span { ..span, after: middle })
  spec before = grants
  spec spare_before = @spare
  proof first_half_can_play(requests, grants, @spare, contested, span, first)
  @play(requests, edit grants, contested, first)
  proof second_half_can_play(
    requests, before, spare_before, grants, @spare, contested, first, second, span,
  )
  @play(requests, edit grants, contested, second)
}

fn has_smaller_share(requests: [Request], grants: [Grant], a: Size, b: Size) -> Bool {
  i128(grants[a].viewers) * requests[b].viewers < i128(grants[b].viewers) * requests[a].viewers
}

fn is_waiting(request: Request, grant: Grant, span: Span) -> Bool {
  grant.full_link is none and grant.viewers < quota(request, span)
}

// Sets `asked`, for the links that the waiting requests cross, to what they want of each in this
// span. A total stops growing once it's more than the link has, so that it can't overflow.
fn Links.tally(edit self, requests: [Request], grants: [Grant], waiting: [Size], span: Span) {
  proved require is_sound(requests, grants, @spare), lists_waiting(requests, grants, waiting, span)
  claim @spare == old @spare
  claim is_tally(requests, grants, @spare, @asked, waiting, waiting.size, span)

  for done, at in waiting {
    invariant every each in waiting[..done] { is_cleared(@asked, requests[each].route) }

    for cleared, link in requests[at].route {
      invariant every each in waiting[..done] { is_cleared(@asked, requests[each].route) }
      invariant is_cleared(@asked, requests[at].route[..cleared])

      @asked[link] = 0
    }
  }

  for done, at in waiting {
    invariant is_tally(requests, grants, @spare, @asked, waiting, done, span)

    request = requests[at]
    wanted = i128(quota(request, span) - grants[at].viewers) * request.kbps_each
    spec before = @asked
    for added, link in request.route {
      invariant is_added(before, @asked, @spare, request.route[..added], wanted)

      if @asked[link] <= @spare[link] { @asked[link] += wanted }
    }
  }
}

// Returns the waiting requests that the last tally found room for, and then the others.
fn Links.split_by_room(self, requests: [Request], waiting: [Size]) -> (List<Size>, List<Size>) {
  proved require every at in waiting {
    at < requests.size and is_route(requests[at].route, @spare.size)
  }

  claim result.0 == waiting.filter(at => all_fit(@asked, @spare, requests[at].route))
  claim result.1 == waiting.filter(at => not all_fit(@asked, @spare, requests[at].route))

  var clear = List<Size>(), contested = List<Size>()
  for at in waiting {
    if @has_room(requests[at]) { clear.push(at) } else { contested.push(at) }
  }

  (clear, contested)
}

// Whether every link on a request's route has room for all that the last tally asked of it.
fn Links.has_room(self, request: Request) -> Bool {
  request.route.all(link => @asked[link] <= @spare[link])
}

fn Links.serve_all(
  edit self,
  requests: [Request],
  edit grants: [Grant],
  order: [Size],
  span: Span,
) {
  proved require is_sound(requests, grants, @spare), every at in order { at < requests.size }
  proved require is_fair(requests, grants, @spare),
    is_safe_order(requests, grants, @spare, order, span)
  claim is_progress(requests, old grants, old @spare, grants, @spare)
  claim every at in order { not is_waiting(requests[at], grants[at], span) }
  claim keeps_pace(requests, old grants, grants, span) and is_fair(requests, grants, @spare)
  claim changes_only(order, old grants, grants)

  for done, at in order {
    // Whatever the order, the links are charged for what's served. Only fairness depends on it.
    invariant is_progress(requests, old grants, old @spare, grants, @spare)

    // In a safe order, only a request that's served in its turn can be frozen.
    invariant keeps_pace(requests, old grants, grants, span) and is_fair(requests, grants, @spare)

    spec before = grants
    spec spare_before = @spare
    @serve(requests[at], edit grants[at], span)
    prove every link in 0..@spare.size {
      charges(requests, grants, requests.size, link)
        == charges(requests, before, requests.size, link)
          + charge(requests[at], grants[at].viewers - before[at].viewers, link)
    } by {
      one_grant_changes(requests, before, grants, at, link)
    }

    proof serving_is_fair(
      requests,
      old grants,
      old @spare,
      before,
      spare_before,
      grants,
      @spare,
      order,
      done,
      span,
    )
  }
}

// Serves a request up to its quota, or freezes it at the first link that runs out of room.
fn Links.serve(edit self, request: Request, edit grant: Grant, span: Span) {
  proved require is_route(request.route, @spare.size), is_justified(request, grant, @spare)
  claim @spare.size == old @spare.size
  claim every link in 0..@spare.size {
    @spare[link] == (old @spare)[link] - charge(request, grant.viewers - old grant.viewers, link)
  }

  claim every link in 0..@spare.size { @spare[link] <= (old @spare)[link] }
  claim is_justified(request, grant, @spare) and not is_waiting(request, grant, span)
  claim grant.viewers >= old grant.viewers
  claim if is_waiting(request, old grant, span) {
    grant.viewers <= quota(request, span)
      and (grant.full_link is none or grant.viewers < quota(request, span))
  } else {
    grant == old grant
  }

  if not is_waiting(request, grant, span) { return }
  wanted = quota(request, span) - grant.viewers
  var viewers = wanted
  for done, link in request.route {
    invariant 0 <= viewers <= wanted and grant.viewers == old grant.viewers
    invariant every i in 0..done { viewers * request.kbps_each <= @spare[request.route[i]] }
    invariant match grant.full_link {
      some(full) => viewers < wanted
        and request.route.has(full)
        and full < @spare.size
        and @spare[full] - viewers * request.kbps_each < request.kbps_each
      none => viewers == wanted
    }

    room = @spare[link] / request.kbps_each
    if room < viewers {
      viewers = room
      grant.full_link = link
    }
  }

  // The product stays in the loop, since only a link's capacity keeps it from overflowing.
  for done, link in request.route {
    invariant every each in 0..@spare.size {
      @spare[each]
        == (old @spare)[each]
          - if crosses(request.route[..done], each) { viewers * request.kbps_each } else { 0 }
    }

    @spare[link] -= viewers * request.kbps_each
  }

  grant.viewers += viewers
}
