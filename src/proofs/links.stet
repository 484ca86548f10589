part of links

// Sharing got from one state to the other by serving viewers, and charging their links for it.
spec fn is_progress(
  requests: [Request],
  grants_before: [Grant],
  spare_before: [Kbps],
  grants: [Grant],
  spare: [Kbps],
) -> Bool {
  grants.size == grants_before.size == requests.size
    and spare.size == spare_before.size
    and (every link in 0..spare.size { spare[link] <= spare_before[link] })
    and (every link in 0..spare.size {
      spare[link] + charges(requests, grants, requests.size, link)
        == spare_before[link] + charges(requests, grants_before, requests.size, link)
    })
    and (every at in 0..requests.size {
      is_justified(requests[at], grants[at], spare)
        and grants[at].viewers >= grants_before[at].viewers
        and (grants_before[at].full_link is none or grants[at].full_link is not none)
    })
}

// What has to hold of the grants so far, for sharing to go on.
spec fn is_sound(requests: [Request], grants: [Grant], spare: [Kbps]) -> Bool {
  grants.size == requests.size and every at in 0..requests.size {
    is_route(requests[at].route, spare.size) and is_justified(requests[at], grants[at], spare)
  }
}

proof fn one_grant_changes(
  requests: [Request],
  before: [Grant],
  after: [Grant],
  at: Int,
  link: Int,
) {
  require 0 <= at < requests.size, requests.size == before.size == after.size
  require every i in 0..requests.size { i == at or after[i] == before[i] }
  claim charges(requests, after, requests.size, link)
    == charges(requests, before, requests.size, link)
      + charge(requests[at], after[at].viewers - before[at].viewers, link)

  sum_differs_at(
    range_list(0, requests.size),
    at,
    i => charge(requests[i], before[i].viewers, link),
    i => charge(requests[i], after[i].viewers, link),
  )
}
