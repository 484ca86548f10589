// Follows the policy as if no link were ever full. Everything here goes by position, not name.
//
// With no link full, all of a group's viewers take each of its steps. So how far a group has got
// at any moment can be worked out without looking at the other groups, or visiting any viewer.
import ./climb { Network, Step, is_earlier, is_valid }
import ./links { crosses }
import ./sums { is_selection }
import ./turns { Move, has_earlier_turn, is_due_before, last_is_counted, made_after, made_through }
import ./units { Viewers }

part proofs/needs

// For each link, the groups that cross it and have any viewers, in order.
pub fn groups_by_link(network: Network) -> List<List<Size>> {
  proved require is_valid(network)
  claim result.size == network.capacities.size
  claim every link in 0..result.size {
    lists_users(result[link], network, link, network.groups.size)
  }

  var by_link = List.filled(network.capacities.size, List<Size>())
  for at, group in network.groups {
    // Each link lists its users among the groups so far.
    invariant every link in 0..by_link.size { lists_users(by_link[link], network, link, at) }

    if group.viewers == 0 { continue }
    for done, link in group.route {
      invariant every each in 0..by_link.size {
        lists_users(
          by_link[each],
          network,
          each,
          if crosses(group.route[..done], each) { at + 1 } else { at },
        )
      }

      by_link[link].push(at)
    }
  }

  by_link
}

// The step that takes the last of these groups' viewers to their goal, which is a level.
pub fn last_goal(network: Network, goals: [Size], groups: [Size]) -> Step? {
  proved require is_valid(network), are_goals(network, goals)
  proved require every at in groups { at < network.groups.size and network.groups[at].viewers > 0 }
  claim is_last_of(result, network, goals, groups)

  var last: Step? = none
  for done, group in groups {
    invariant is_last_of(last, network, goals, groups[..done])

    step = Step { group, level: goals[group] }
    if last is some(other) and ends_before(network, step, other) { continue }
    last = step
  }

  last
}

// Whether every viewer has taken the step `a` before the last one takes `b`. In a tie, the larger
// group ends later, since a larger share of it has been served when its last viewer is due.
fn ends_before(network: Network, a: Step, b: Step) -> Bool {
  proved require is_valid(network), is_step(network, a), is_step(network, b)
  claim result == is_due_before(last_move(network, a), last_move(network, b))

  if goes_before(network, a, b) { return true }
  if goes_before(network, b, a) { return false }
  (network.groups[a.group].viewers, a.group) < (network.groups[b.group].viewers, b.group)
}

// Whether `a` has an earlier turn. Admission is a single turn, ahead of every upgrade.
fn goes_before(network: Network, a: Step, b: Step) -> Bool {
  proved require is_valid(network), is_step(network, a), is_step(network, b)
  claim result == has_earlier_turn(last_move(network, a), last_move(network, b))

  b.level > 1 and (a.level == 1 or is_earlier(network, a, b))
}

// What a group streams just after the last viewer has taken the step `last`.
pub fn traffic_through(network: Network, group: Size, last: Step) -> i128 {
  proved require is_valid(network),
    is_step(network, last),
    is_step(network, Step { group, level: 1 })
  claim result
    == traffic_below(network, group, last_move(network, last), network.groups[group].top + 1)
  claim result >= 0

  var traffic = i128(0)
  for level in 1..network.groups[group].top + 1 {
    invariant traffic == traffic_below(network, group, last_move(network, last), level)
    invariant 0 <= traffic <= network.groups[group].viewers * network.rates[level - 1]

    viewers = served_through(network, Step { group, level }, last)
    traffic += i128(viewers) * (network.rates[level] - network.rates[level - 1])
  }

  traffic
}

// How many viewers have taken `step` by then.
fn served_through(network: Network, step: Step, last: Step) -> Viewers {
  proved require is_valid(network), is_step(network, step), is_step(network, last)
  claim result == made_through(last_move(network, last), all_moves(network, step.group, step.level))
  claim result <= network.groups[step.group].viewers

  proof last_is_counted(last_move(network, last), all_moves(network, step.group, step.level))
  viewers = network.groups[step.group].viewers
  if goes_before(network, step, last) { return viewers }
  if goes_before(network, last, step) { return 0 }

  // The turns tie. The last viewer is due when one in `size` of their own group is still waiting,
  // so just that share of this group is left. An exact tie goes to the group that's listed first.
  size = network.groups[last.group].viewers
  viewers - if step.group <= last.group { (viewers - 1) / size } else { viewers / size }
}
