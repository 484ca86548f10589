// The arithmetic of headroom: from a link's capacity to what it may carry, and back.
import ./scenario { Link }
import ./units { Kbps }

// What's left of a capacity when that percentage of it, rounded up, is kept free.
pub spec fn less_headroom(capacity: Int, percent: Int) -> Int {
  claim if percent == 0 { result == capacity }

  capacity - (capacity * percent).ceil_div(100)
}

// The most that a link may carry.
pub spec fn may_carry(link: Link) -> Int {
  less_headroom(link.capacity_kbps, link.headroom_percent)
}

// This capacity would leave just `kbps` after the link's headroom, and a kilobit less wouldn't.
pub spec fn is_least_for(capacity: Int, link: Link, kbps: Int) -> Bool {
  less_headroom(capacity, link.headroom_percent) == kbps
    and (capacity == 0 or less_headroom(capacity - 1, link.headroom_percent) == kbps - 1)
}

// What the link's viewers share, which is its capacity less its headroom.
pub fn usable_kbps(link: Link) -> Kbps {
  claim result == may_carry(link)

  headroom = link.capacity_kbps.mul_div(link.headroom_percent, 100, :ceiling) else never
  link.capacity_kbps - headroom
}

// The least capacity that leaves this much after the link's headroom, if it fits in an Int.
pub fn capacity_to_carry(link: Link, kbps: Kbps) -> Int? {
  claim (result is not none) == (kbps <= less_headroom(Int.max_value(), link.headroom_percent))
  claim if result is some(capacity) { capacity >= kbps and is_least_for(capacity, link, kbps) }

  kbps.mul_div(100, 100 - link.headroom_percent, :ceiling)
}

pub proof fn more_capacity_leaves_more(smaller: Int, larger: Int, percent: Int) {
  require smaller <= larger, 0 <= percent <= 100
  claim less_headroom(smaller, percent) <= less_headroom(larger, percent)
}
