// Raises groups of viewers up the ladder of qualities. Everything here goes by position, not name.
//
// Level 0 is for viewers who aren't admitted, level 1 is the minimum quality, and so on upward.
import ./links { Links, Request }
import ./units { Kbps, Viewers, Weight }

// `top` is the highest level that the group's devices can play.
pub data Audience { viewers: Viewers, route: List<Size>, weight: Weight, top: Size }

// `rates` has the data rate of each level. It starts at 0 and rises.
pub data Network { rates: List<Kbps>, capacities: List<Kbps>, groups: List<Audience> }

// How many of a group's viewers are at each level up to its top, and the first link that froze any.
pub data Placement { at_level: List<Viewers>, limit: Size? = none }

// A placement for each group, and the capacity that's left on each link.
pub data Outcome { placements: List<Placement>, spare: List<Kbps> }

pub fn climb(network: Network) -> Outcome {
  var links = Links.new(network.capacities)
  var placements = network.groups.map(group => outside(group))

  // Admission is a single turn that every group takes part in, whatever its plan.
  admission = List<Step>.filled_by(network.groups.size, group => Step { group, level: 1 })
  take_turn(network, admission, edit links, edit placements)

  steps = upgrades_in_order(network)
  var start: Size = 0
  while start < steps.size {
    var end = start + 1
    while end < steps.size and not is_earlier(network, steps[start], steps[end]) { end += 1 }
    take_turn(network, steps[start..end], edit links, edit placements)
    start = end
  }

  Outcome { placements, spare: links.spare }
}

// A group before any of its viewers are admitted.
fn outside(group: Audience) -> Placement {
  var at_level = List<Viewers>.filled(group.top + 1, 0)
  at_level[0] = group.viewers
  Placement { at_level }
}

// A group's chance to move viewers up to `level` from the one below.
data Step { group: Size, level: Size }

// Steps are taken in order of the rate that they lead to, divided by the group's weight.
fn is_earlier(network: Network, a: Step, b: Step) -> Bool {
  i128(network.rates[a.level]) * network.groups[b.group].weight
    < i128(network.rates[b.level]) * network.groups[a.group].weight
}

fn upgrades_in_order(network: Network) -> List<Step> {
  var steps = List<Step>()
  for group, audience in network.groups {
    for level in 2..audience.top + 1 { steps.push(Step { group, level }) }
  }

  steps.sort_with((a, b) => is_earlier(network, a, b))
  steps
}

// Takes some steps together, sharing the spare capacity among them.
//
// Only the viewers who don't fit are frozen. Those who do still get the group's later steps, since
// a higher step may cost less than this one, and so fit in what's left.
fn take_turn(network: Network, steps: [Step], edit links: Links, edit placements: [Placement]) {
  requests = steps.map(step => Request {
    route: network.groups[step.group].route,
    viewers: placements[step.group].at_level[step.level - 1],
    kbps_each: network.rates[step.level] - network.rates[step.level - 1],
  })

  for at, grant in links.share(requests) {
    step = steps[at]
    edit placement = placements[step.group]
    placement.at_level[step.level - 1] -= grant.viewers
    placement.at_level[step.level] += grant.viewers
    if placement.limit is none { placement.limit = grant.full_link }
  }
}
