part of climb

// The order of the steps

spec fn is_upgrade(network: Network, step: Step) -> Bool {
  step.group < network.groups.size
    and 2 <= step.level <= network.groups[step.group].top
    and step.level < network.rates.size
}

spec fn has_step(steps: [Step], group: Int, level: Int) -> Bool {
  any step in steps { step.group == group and step.level == level }
}

spec fn are_distinct(steps: [Step]) -> Bool {
  every j in 0..steps.size {
    every i in 0..j { steps[i] != steps[j] }
  }
}

// The steps are all those of earlier groups, and those of this group below this level, once each.
spec fn lists_upgrades_before(network: Network, steps: [Step], group: Int, level: Int) -> Bool {
  are_distinct(steps)
    and (every step in steps {
      is_upgrade(network, step)
        and (step.group < group or (step.group == group and step.level < level))
    })
    and every g in 0..network.groups.size {
      every l in 2..network.groups[g].top + 1 {
        if g < group or (g == group and l < level) { has_step(steps, g, l) }
      }
    }
}

// Every upgrade is here once, in order.
spec fn is_schedule(network: Network, steps: [Step]) -> Bool {
  are_distinct(steps)
    and (every step in steps { is_upgrade(network, step) })
    and (every g in 0..network.groups.size {
      every l in 2..network.groups[g].top + 1 { has_step(steps, g, l) }
    })
    and every j in 0..steps.size {
      every i in 0..j { not is_earlier(network, steps[j], steps[i]) }
    }
}

// Turns

// The groups have been offered just the steps before `start`.
spec fn has_taken(steps: [Step], start: Int, placements: [Placement]) -> Bool {
  every i in 0..steps.size {
    steps[i].group < placements.size
      and (i < start) == (steps[i].level < placements[steps[i].group].at_level.size)
  }
}

// Each step is the next one of a different group.
spec fn is_turn(network: Network, steps: [Step], placements: [Placement]) -> Bool {
  placements.size == network.groups.size and every j in 0..steps.size {
    steps[j].group < placements.size
      and steps[j].level == placements[steps[j].group].at_level.size
      and steps[j].level <= network.groups[steps[j].group].top
      and every i in 0..j { steps[i].group != steps[j].group }
  }
}

// The groups with a step have been offered one more level, and the others are as they were.
spec fn has_advanced(steps: [Step], before: [Placement], after: [Placement]) -> Bool {
  after.size == before.size and every group in 0..before.size {
    if steps.any(step => step.group == group) {
      after[group].at_level.size == before[group].at_level.size + 1
        and (before[group].at_level.size < 2
          or after[group].at_level[0] == before[group].at_level[0])
        and (before[group].limit is none or after[group].limit == before[group].limit)
    } else {
      after[group] == before[group]
    }
  }
}

// A group's own steps never tie, since each leads to a higher rate than the last.
proof fn tie_is_a_turn(
  network: Network,
  steps: [Step],
  start: Int,
  end: Int,
  placements: [Placement],
) {
  require is_valid(network), is_schedule(network, steps), has_taken(steps, start, placements)
  require 0 <= start < end <= steps.size, placements.size == network.groups.size
  require every placement in placements { placement.at_level.size >= 2 }
  require every i in start..end { not is_earlier(network, steps[start], steps[i]) }
  claim is_turn(network, steps[start..end], placements)

  prove every i in start..end { steps[i].level == placements[steps[i].group].at_level.size } by {
    next = placements[steps[i].group].at_level.size
    if next < steps[i].level { prove has_step(steps, steps[i].group, next) }
  }
}

proof fn all_were_taken(network: Network, steps: [Step], placements: [Placement]) {
  require is_schedule(network, steps), has_taken(steps, steps.size, placements)
  require placements.size == network.groups.size
  require every placement in placements { placement.at_level.size >= 2 }
  claim every at in 0..placements.size { placements[at].at_level.size > network.groups[at].top }
}

// Counting viewers

// The viewers who reached one level, and not the next, are those who are at it.
pub proof fn left_at_level(at_level: [Viewers], level: Int) {
  require 0 <= level < at_level.size
  claim reached(at_level, level) == reached(at_level, level + 1) + at_level[level]
  claim reached(at_level, level) < at_level.sum()
    or every below in 0..level { at_level[below] == 0 }
}

// Raising one group

spec fn is_raised(before: Placement, after: Placement, grant: Grant) -> Bool {
  last = before.at_level.size - 1
  last >= 0
    and after.at_level.size == last + 2
    and after.at_level[..last] == before.at_level[..last]
    and after.at_level[last] == before.at_level[last] - grant.viewers
    and after.at_level[last + 1] == grant.viewers
    and after.at_level.sum() == before.at_level.sum()
    and after.limit == if before.limit is none { grant.full_link } else { before.limit }
}

proof fn raise_settles(
  group: Audience,
  before: Placement,
  after: Placement,
  grant: Grant,
  rates: [Kbps],
  spare: [Kbps],
) {
  require is_settled(group, before, rates, spare), is_raised(before, after, grant)
  require before.at_level.size <= group.top
  require match grant.full_link {
    some(link) => grant.viewers < before.at_level[before.at_level.size - 1]
      and blocks(link, group.route, before.at_level.size - 1, rates, spare)
    none => grant.viewers == before.at_level[before.at_level.size - 1]
  }

  claim is_settled(group, after, rates, spare)
}

proof fn raise_adds_traffic(rates: [Kbps], before: Placement, after: Placement, grant: Grant) {
  require is_raised(before, after, grant), before.at_level.size < rates.size
  claim traffic(rates, after.at_level)
    == traffic(rates, before.at_level)
      + grant.viewers * (rates[before.at_level.size] - rates[before.at_level.size - 1])

  last = before.at_level.size - 1
  sum_differs_at(
    range_list(0, last + 1),
    last,
    level => before.at_level[level] * rates[level],
    level => after.at_level[level] * rates[level],
  )
}

proof fn raise_adds_load(
  network: Network,
  before: [Placement],
  after: [Placement],
  at: Int,
  grant: Grant,
  link: Int,
) {
  require before.size == after.size == network.groups.size, 0 <= at < before.size
  require is_raised(before[at], after[at], grant), before[at].at_level.size < network.rates.size
  require every i in 0..before.size { i == at or after[i] == before[i] }
  claim load(network, after, link)
    == load(network, before, link)
      + if crosses(network.groups[at].route, link) {
        grant.viewers
          * (network.rates[before[at].at_level.size] - network.rates[before[at].at_level.size - 1])
      } else {
        0
      }

  raise_adds_traffic(network.rates, before[at], after[at], grant)
  sum_differs_at(
    range_list(0, before.size),
    at,
    i => if crosses(network.groups[i].route, link) {
      traffic(network.rates, before[i].at_level)
    } else {
      0
    },
    i => if crosses(network.groups[i].route, link) {
      traffic(network.rates, after[i].at_level)
    } else {
      0
    },
  )
}

// Admission

proof fn admission_is_full(network: Network, placements: [Placement], spare: [Kbps]) {
  require is_valid(network), is_consistent(network, placements, spare)
  require every placement in placements { placement.at_level.size == 2 }
  claim has_admitted_first(network, placements)

  prove every at in 0..placements.size {
    traffic(network.rates, placements[at].at_level)
      == (network.groups[at].viewers - placements[at].at_level[0]) * network.rates[1]
  }

  prove every link in 0..spare.size {
    load(network, placements, link) == base_load(network, placements, link)
  }
}

// Upgrades change neither how many viewers were refused nor the link that refused them.
spec fn keeps_admission(admitted: [Placement], placements: [Placement]) -> Bool {
  placements.size == admitted.size and every at in 0..admitted.size {
    admitted[at].at_level.size == 2
      and placements[at].at_level.size >= 2
      and placements[at].at_level[0] == admitted[at].at_level[0]
      and (admitted[at].limit is none or placements[at].limit == admitted[at].limit)
  }
}
