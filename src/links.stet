// Hands out the links' spare capacity among requests that have an equal right to it.
//
// The rule is that places go out one viewer at a time, each to the request that has the smallest
// share of its viewers served so far, or to the earlier one in a tie. A request is frozen as soon
// as a link on its route has no room for its next viewer, and the others carry on.
//
// An audience may be millions, so the code gets the same answer without visiting each viewer. It
// serves many at once wherever the links have room for all that's asked of them.
import ./units { Kbps, Rate, Viewers }

// Asks for `kbps_each` on every link of a route, for each of some viewers. A route holds the
// positions of links, and has none of them twice.
pub data Request { route: [Size], viewers: Viewers, kbps_each: Rate }

// How many of a request's viewers were served. If that's not all of them, `full_link` froze it.
pub data Grant { viewers: Viewers = 0, full_link: Size? = none }

pub type Links {
  pub readonly spare: List<Kbps>,
  asked: List<i128>,  // Scratch space for `tally`, kept so that a small turn stays cheap.
}

pub fn Links.new(capacities: [Kbps]) -> Links {
  Links { spare: copy capacities, asked: List.filled(capacities.size, i128(0)) }
}

// Returns a grant for each request, and takes what they use from the spare capacity.
pub fn Links.share(edit self, requests: [Request]) -> List<Grant> {
  var rounds = 1
  for request in requests { rounds = max(rounds, request.viewers) }

  var grants = List.filled(requests.size, Grant {})
  everyone = List<Size>.filled_by(requests.size, at => at)
  @play(requests, edit grants, everyone, Span { after: 0, through: rounds, rounds })
  grants
}

// Sharing is measured in as many rounds as the largest request has viewers. Every request keeps
// pace with that one, so it has at most one viewer in a round. A Span is some of those rounds.
data Span { after: Int, through: Int, rounds: Int } where 0 <= after < through <= rounds

// How many of a request's viewers are served by the end of a span, unless it's frozen first.
fn quota(request: Request, span: Span) -> Viewers {
  request.viewers.mul_div(span.through, span.rounds, :ceiling) else never
}

// Plays a span's rounds for the requests at `positions`, which have played all the earlier ones.
fn Links.play(edit self, requests: [Request], edit grants: [Grant], positions: [Size], span: Span) {
  var waiting = positions.filter(at => is_waiting(requests[at], grants[at], span))
  if waiting.is_empty() { return }

  if span.through - span.after == 1 {
    waiting.sort_with((a, b) => {
      i128(grants[a].viewers) * requests[b].viewers < i128(grants[b].viewers) * requests[a].viewers
    })

    for at in waiting { @serve(requests[at], edit grants[at], span) }
    return
  }

  // A link with room for all that's asked of it can't freeze anyone in this span. So a request that
  // crosses only such links can be served out of turn, and it makes no difference to the others.
  @tally(requests, grants, waiting, span)
  is_clear = waiting.map(at => requests[at].route.all(link => @asked[link] <= @spare[link]))
  var contested = List<Size>()
  for index, at in waiting {
    if is_clear[index] { @serve(requests[at], edit grants[at], span) } else { contested.push(at) }
  }

  middle = span.after + (span.through - span.after) / 2
  @play(requests, edit grants, contested, Span { ..span, through: middle })
  @play(requests, edit grants, contested, Span { ..span, after: middle })
}

fn is_waiting(request: Request, grant: Grant, span: Span) -> Bool {
  grant.full_link is none and grant.viewers < quota(request, span)
}

// Sets `asked`, for the links that the waiting requests cross, to what they want of each in this
// span. A total stops growing once it's more than the link has, so that it can't overflow.
fn Links.tally(edit self, requests: [Request], grants: [Grant], waiting: [Size], span: Span) {
  for at in waiting {
    for link in requests[at].route { @asked[link] = 0 }
  }

  for at in waiting {
    request = requests[at]
    wanted = i128(quota(request, span) - grants[at].viewers) * request.kbps_each
    for link in request.route {
      if @asked[link] <= @spare[link] { @asked[link] += wanted }
    }
  }
}

// Serves a request up to its quota, or freezes it at the first link that runs out of room.
fn Links.serve(edit self, request: Request, edit grant: Grant, span: Span) {
  var viewers = quota(request, span) - grant.viewers
  for link in request.route {
    room = @spare[link] / request.kbps_each
    if room < viewers {
      viewers = room
      grant.full_link = link
    }
  }

  for link in request.route { @spare[link] -= viewers * request.kbps_each }
  grant.viewers += viewers
}
