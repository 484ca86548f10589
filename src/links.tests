fn served(capacities: [Kbps], requests: [Request]) -> List<Int> {
  var links = Links.new(capacities)
  links.share(requests).map(grant => Int(grant.viewers))
}

test "requests behind one full link get the same share of their viewers" {
  small = Request { route: [0], viewers: 1_000_000, kbps_each: 400 }
  large = Request { route: [0], viewers: 3_000_000, kbps_each: 400 }
  expect served([800_000_000], [small, large]) == [500_000, 1_500_000]
}

test "the last place in a tie goes to the earlier request" {
  request = Request { route: [0], viewers: 10, kbps_each: 100 }
  expect served([599], [request, request]) == [3, 2]
}

test "what a frozen request can't use goes to the others" {
  var links = Links.new([1050, 200])
  narrow = Request { route: [0, 1], viewers: 10, kbps_each: 100 }
  wide = Request { route: [0], viewers: 10, kbps_each: 100 }

  // Both links end up full, but it was the second that stopped the narrow request.
  expect links.share([narrow, wide])
    == [Grant { viewers: 2, full_link: 1 }, Grant { viewers: 8, full_link: 0 }]
  expect links.spare == [50, 0]
}

test "the largest numbers don't overflow" {
  most = Int.max_value()
  costly = Request { route: [0], viewers: most, kbps_each: most }
  cheap = Request { route: [0], viewers: most, kbps_each: 1 }
  expect served([most], [costly, costly, costly, costly]) == [1, 0, 0, 0]
  expect served([most], [cheap, cheap]) == [most / 2 + 1, most / 2]
}

test "a request with no links is served in full, even if its total wouldn't fit in an Int" {
  most = Int.max_value()
  expect served([], [Request { route: [], viewers: most, kbps_each: 3 }]) == [most]
}

// The rule at the top of links.stet, followed one viewer at a time.
fn share_slowly(edit spare: List<Kbps>, requests: [Request]) -> List<Grant> {
  var grants = requests.map(_ => Grant {})
  loop {
    open = List<Int>
      .filled_by(requests.size, at => at)
      .filter(at => grants[at].full_link is none and grants[at].viewers < requests[at].viewers)
    next = open.min_by(at => F64(grants[at].viewers) / F64(requests[at].viewers)) else return grants
    request = requests[next]
    if request.route.first_where(link => spare[link] < request.kbps_each) is some(full) {
      grants[next].full_link = full
    } else {
      grants[next].viewers += 1
      for link in request.route { spare[link] -= request.kbps_each }
    }
  }
}

type LinkNumber = Int where 0 <= it < 4
type SmallRate = Int where 1 <= it <= 9
data Drawn { route: List<LinkNumber>, viewers: u8, kbps_each: SmallRate }

test "sharing gives the same answer as serving one viewer at a time" (
  sizes: [u8; 4],
  drawn: List<Drawn>,
) {
  routes = drawn.map(each => Set.of(each.route.map(link => Size(link))).keys())
  var requests = List<Request>()
  for at, each in drawn {
    requests.push(Request { route: routes[at], viewers: each.viewers, kbps_each: each.kbps_each })
  }

  var spare = sizes.map(size => Kbps(Int(size) * 7))
  var links = Links.new(spare)
  expect links.share(requests) == share_slowly(edit spare, requests)
  expect links.spare == spare
}
