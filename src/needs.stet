// Follows the policy as if no link were ever full. Everything here goes by position, not name.
//
// With no link full, all of a group's viewers take each of its steps. So how far a group has got
// at any moment can be worked out without looking at the other groups, or visiting any viewer.
import ./ladder { Network, Step, is_earlier }
import ./units { Viewers }

// For each link, the groups that cross it and have any viewers, in order.
pub fn groups_by_link(network: Network) -> List<List<Size>> {
  var by_link = List.filled(network.capacities.size, List<Size>())
  for at, group in network.groups {
    if group.viewers == 0 { continue }
    for link in group.route { by_link[link].push(at) }
  }

  by_link
}

// The step that takes the last of these groups' viewers to their goal, which is a level.
pub fn last_goal(network: Network, goals: [Size], groups: [Size]) -> Step? {
  var last: Step? = none
  for group in groups {
    step = Step { group, level: goals[group] }
    if last is some(other) and ends_before(network, step, other) { continue }
    last = step
  }

  last
}

// Whether every viewer has taken the step `a` before the last one takes `b`. In a tie, the larger
// group ends later, since a larger share of it has been served when its last viewer is due.
fn ends_before(network: Network, a: Step, b: Step) -> Bool {
  if goes_before(network, a, b) { return true }
  if goes_before(network, b, a) { return false }
  (network.groups[a.group].viewers, a.group) < (network.groups[b.group].viewers, b.group)
}

// Whether `a` has an earlier turn. Admission is a single turn, ahead of every upgrade.
fn goes_before(network: Network, a: Step, b: Step) -> Bool {
  b.level > 1 and (a.level == 1 or is_earlier(network, a, b))
}

// What a group streams just after the last viewer has taken the step `last`.
pub fn traffic_through(network: Network, group: Size, last: Step) -> i128 {
  var traffic = i128(0)
  for level in 1..network.groups[group].top + 1 {
    viewers = served_through(network, Step { group, level }, last)
    traffic += i128(viewers) * (network.rates[level] - network.rates[level - 1])
  }

  traffic
}

// How many viewers have taken `step` by then.
fn served_through(network: Network, step: Step, last: Step) -> Viewers {
  viewers = network.groups[step.group].viewers
  if goes_before(network, step, last) { return viewers }
  if goes_before(network, last, step) { return 0 }

  // The turns tie. The last viewer is due when one in `size` of their own group is still waiting,
  // so just that share of this group is left. An exact tie goes to the group that's listed first.
  size = network.groups[last.group].viewers
  viewers - if step.group <= last.group { (viewers - 1) / size } else { viewers / size }
}
