import random

fn served(capacities: [Kbps], requests: [Request]) -> List<Int> {
  var links = Links.new(capacities)
  links.share(requests).map(grant => Int(grant.viewers))
}

test "requests behind one full link get the same share of their viewers" {
  small = Request { route: [0], viewers: 1_000_000, kbps_each: 400 }
  large = Request { route: [0], viewers: 3_000_000, kbps_each: 400 }
  expect served([800_000_000], [small, large]) == [500_000, 1_500_000]
}

test "the last place in a tie goes to the earlier request" {
  request = Request { route: [0], viewers: 10, kbps_each: 100 }
  expect served([599], [request, request]) == [3, 2]
}

test "two like requests of a million viewers get the same number of places" {
  request = Request { route: [0], viewers: 1_000_000, kbps_each: 800 }
  expect served([987_654_400], [request, request]) == [617_284, 617_284]
}

test "shares are compared exactly, where floats would call them equal" {
  // The last place is between 999,999,999 in a billion and 999,999,998 in one less, which is
  // smaller by 1 in 10^18. The third request sets the pace, so that both fall in the same round.
  billion = Request { route: [0], viewers: 1_000_000_000, kbps_each: 1 }
  one_less = Request { ..billion, viewers: 999_999_999 }
  elsewhere = Request { route: [], viewers: 1_500_000_000, kbps_each: 1 }
  expect served([1_999_999_998], [billion, one_less, elsewhere])
    == [999_999_999, 999_999_999, 1_500_000_000]
}

test "what a frozen request can't use goes to the others" {
  var links = Links.new([1050, 200])
  narrow = Request { route: [0, 1], viewers: 10, kbps_each: 100 }
  wide = Request { route: [0], viewers: 10, kbps_each: 100 }

  // Both links end up full, but it was the second that stopped the narrow request.
  expect links.share([narrow, wide])
    == [Grant { viewers: 2, full_link: 1 }, Grant { viewers: 8, full_link: 0 }]
  expect links.spare == [50, 0]
}

test "the largest numbers don't overflow" {
  most = Int.max_value()
  costly = Request { route: [0], viewers: most, kbps_each: most }
  cheap = Request { route: [0], viewers: most, kbps_each: 1 }
  expect served([most], [costly, costly, costly, costly]) == [1, 0, 0, 0]
  expect served([most], [cheap, cheap]) == [most / 2 + 1, most / 2]
}

test "a request with no links is served in full, even if its total wouldn't fit in an Int" {
  most = Int.max_value()
  expect served([], [Request { route: [], viewers: most, kbps_each: 3 }]) == [most]
}

// The rule at the top of links.stet, followed one viewer at a time.
fn share_slowly(edit spare: List<Kbps>, requests: [Request]) -> List<Grant> {
  var grants = requests.map(_ => Grant {})
  loop {
    open = List<Int>
      .filled_by(requests.size, at => at)
      .filter(at => grants[at].full_link is none and grants[at].viewers < requests[at].viewers)
    var next = open.first() else return grants
    for at in open {
      if i128(grants[at].viewers) * requests[next].viewers
          < i128(grants[next].viewers) * requests[at].viewers {
        next = at
      }
    }

    request = requests[next]
    if request.route.first_where(link => spare[link] < request.kbps_each) is some(full) {
      grants[next].full_link = full
    } else {
      grants[next].viewers += 1
      for link in request.route { spare[link] -= request.kbps_each }
    }
  }
}

type LinkNumber = Int where 0 <= it < 4
type SmallRate = Int where 1 <= it <= 9
data Drawn { route: List<LinkNumber>, viewers: u8, kbps_each: SmallRate }

test "sharing gives the same answer as serving one viewer at a time" (
  sizes: [u8; 4],
  drawn: List<Drawn>,
) {
  routes = drawn.map(each => Set.of(each.route.map(link => Size(link))).keys())
  var requests = List<Request>()
  for at, each in drawn {
    requests.push(Request { route: routes[at], viewers: each.viewers, kbps_each: each.kbps_each })
  }

  var spare = sizes.map(size => Kbps(Int(size) * 7))
  var links = Links.new(spare)
  expect links.share(requests) == share_slowly(edit spare, requests)
  expect links.spare == spare
}

// The same rule, for requests that are too large to follow a viewer at a time. It searches for the
// next viewer who won't fit, freezes that request, and starts again. It knows nothing of rounds.
fn share_by_search(capacities: [Kbps], requests: [Request]) -> List<Grant> {
  var grants = requests.map(request => Grant { viewers: request.viewers })
  loop {
    var first: (Int, Grant)? = none
    for at, request in requests {
      if grants[at].full_link is not none { continue }
      var fits = 0, stop = Int(request.viewers)
      while fits < stop {
        viewer = fits + (stop - fits) / 2
        if link_without_room(capacities, requests, grants, at, viewer) is none {
          fits = viewer + 1
        } else {
          stop = viewer
        }
      }

      if fits == request.viewers { continue }
      if first is some((other, grant))
          and served_before(requests, at, other, grant.viewers) <= fits {
        continue
      }

      full_link = link_without_room(capacities, requests, grants, at, fits)
      first = (at, Grant { viewers: fits, full_link })
    }

    (at, grant) = first else return grants
    grants[at] = grant
  }
}

// How many viewers of the request `at` come before one viewer of the request `other`.
fn served_before(requests: [Request], at: Int, other: Int, viewer: Int) -> i128 {
  scaled = i128(viewer) * requests[at].viewers
  has_tie = scaled % requests[other].viewers == 0
  scaled / requests[other].viewers + if has_tie and at >= other { 0 } else { 1 }
}

// The first link that has no room for this viewer, if all who come before get what `grants` allows.
fn link_without_room(
  capacities: [Kbps],
  requests: [Request],
  grants: [Grant],
  at: Int,
  viewer: Int,
) -> Size? {
  for link in requests[at].route {
    var load = i128(requests[at].kbps_each)
    for other, request in requests {
      if not request.route.has(link) { continue }
      load += min(served_before(requests, other, at, viewer), i128(grants[other].viewers))
        * request.kbps_each
    }

    if load > capacities[link] { return link }
  }

  none
}

const some_routes: List<List<Size>> = [[], [0], [1], [0, 1], [1, 0], [2, 1], [0, 1, 2], [2, 0, 1]]

// Requests on three links. Their sizes are often equal, nearly equal or in a simple ratio, so that
// their shares tie or only just differ.
fn random_requests(edit rng: random.Rng, scale: Int) -> List<Request> {
  var requests = List<Request>()
  for _ in 0..2 + rng.below(5) {
    route = some_routes[rng.below(some_routes.size)][..]
    viewers = if rng.below(4) == 0 {
      rng.below(scale)
    } else {
      scale * (1 + rng.below(3)) + rng.below(3)
    }

    requests.push(Request { route, viewers, kbps_each: 1 + rng.below(4) })
  }

  requests
}

test "huge requests on small links get the same answer as one viewer at a time" (seed: u64) {
  var rng = random.new(seed)
  for bits in 0..62 {
    requests = random_requests(edit rng, 1 << bits).filter(request => not request.route.is_empty())
    var spare = List<Kbps>.filled_by(3, _ => rng.below(60))
    var links = Links.new(spare)
    by_search = share_by_search(spare, requests)
    one_at_a_time = share_slowly(edit spare, requests)
    expect links.share(requests) == one_at_a_time
    expect links.spare == spare
    expect by_search == one_at_a_time
  }
}

test "requests of every size get the same answer as a search for who doesn't fit" (seed: u64) {
  var rng = random.new(seed)
  for bits in 0..60 {
    requests = random_requests(edit rng, 1 << bits)
    capacities = List<Kbps>.filled_by(3, _ => rng.below(12 << bits))
    var links = Links.new(capacities)
    expect links.share(requests) == share_by_search(capacities, requests)
  }
}
