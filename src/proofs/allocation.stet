// Carries what's proved of `climb`, by position and level, over to the names and rates of
// rules.stet.
part of allocation

spec fn is_ceiling_at(
  ceiling: Ceiling,
  level: Int,
  at_level: [Viewers],
  ladder: [Quality],
) -> Bool {
  1 <= level < at_level.size
    and level <= ladder.size
    and ceiling.quality == ladder[level - 1].name
    and ceiling.kbps == ladder[level - 1].kbps
    and ceiling.viewers == at_level[level]
    and ceiling.viewers > 0
}

// There's a ceiling for each level above 0 that has any viewers.
spec fn lists_levels(ceilings: [Ceiling], at_level: [Viewers], ladder: [Quality]) -> Bool {
  1 <= at_level.size <= ladder.size + 1
    and at_level[0] + ceilings.sum(ceiling => ceiling.viewers) == at_level.sum()
    and ceilings.sum(ceiling => ceiling.viewers * ceiling.kbps)
      == range_list(1, at_level.size).sum(level => at_level[level] * ladder[level - 1].kbps)
    and (every ceiling in ceilings {
      any level in 1..at_level.size { is_ceiling_at(ceiling, level, at_level, ladder) }
    })
    and (every level in 1..at_level.size {
      at_level[level] == 0
        or (ceilings.size > 0 and (not rises(ladder) or ceilings[0].kbps <= ladder[level - 1].kbps))
    })
    and (not rises(ladder) or every j in 0..ceilings.size {
      every i in 0..j { ceilings[i].kbps < ceilings[j].kbps }
    })
}

// The ceilings have as many viewers at each quality or better as the levels do.
spec fn counts_levels(ceilings: [Ceiling], at_level: [Viewers], ladder: [Quality]) -> Bool {
  not rises(ladder) or every rank in 0..ladder.size {
    rules.viewers_from(ceilings, ladder[rank].kbps) == reached(at_level, rank + 1)
  }
}

spec fn tells_of(
  share: Share,
  group: Group,
  placement: Placement,
  ladder: [Quality],
  links: [Link],
) -> Bool {
  share.name == group.name
    and lists_levels(share.ceilings, placement.at_level, ladder)
    and counts_levels(share.ceilings, placement.at_level, ladder)
    and share.refused == placement.at_level[0]
    and match placement.limit {
      some(link) => link < links.size and share.limited_by == links[link].name
      none => share.limited_by is none
    }
}

// All that's known of one group, in both forms.
spec data Both {
  scenario: Scenario,
  ladder: List<Quality>,
  rates: List<Kbps>,
  spare: List<Kbps>,
  loads: List<LinkLoad>,
  group: Group,
  audience: Audience,
  placement: Placement,
  share: Share,
}

spec fn agrees(both: Both) -> Bool {
  is_permutation(both.ladder, both.scenario.qualities)
    and is_ladder(both.rates)
    and are_rates_of(both.rates, both.ladder)
    and rises(both.ladder)
    and reports(both.loads, both.scenario.links, both.spare)
    and stands_for(both.audience, both.group, both.scenario, both.ladder)
    and is_settled(both.audience, both.placement, both.rates, both.spare)
    and both.placement.at_level.size == both.audience.top + 1
    and 1 <= both.audience.top < both.rates.size
    and tells_of(both.share, both.group, both.placement, both.ladder, both.scenario.links)
}

spec fn reports(loads: [LinkLoad], links: [Link], spare: [Kbps]) -> Bool {
  loads.size == links.size == spare.size and every at, link in links {
    loads[at].name == link.name
      and loads[at].spare_kbps == spare[at]
      and loads[at].used_kbps == may_carry(link) - spare[at]
  }
}

proof fn top_is_best(both: Both, level: Int) {
  require agrees(both), 0 <= level <= both.audience.top
  claim rules.is_best(both.scenario, both.group, both.rates[level]) == (level == both.audience.top)
}

proof fn block_holds_back(both: Both, level: Int, link: Size) {
  require agrees(both), blocks(link, both.audience.route, level, both.rates, both.spare)
  claim rules.holds_back(both.loads[link], both.scenario, both.group, both.rates[level])
}

proof fn level_is_stuck(both: Both, level: Int) {
  require agrees(both), 0 <= level <= both.audience.top, both.placement.at_level[level] > 0
  claim rules.is_stuck(both.scenario, both.group, both.rates[level], both.loads)

  if both.audience.route.first_where(
    link => blocks(link, both.audience.route, level, both.rates, both.spare)
  ) is some(link) {
    block_holds_back(both, level, link)
  }
}

proof fn group_is_stuck(both: Both) {
  require agrees(both)
  claim both.share.refused == 0 or rules.is_stuck(both.scenario, both.group, 0, both.loads)
  claim every ceiling in both.share.ceilings {
    rules.is_stuck(both.scenario, both.group, ceiling.kbps, both.loads)
  }

  prove every level in 0..both.audience.top + 1 {
    if both.placement.at_level[level] > 0 {
      rules.is_stuck(both.scenario, both.group, both.rates[level], both.loads)
    }
  } by {
    level_is_stuck(both, level)
  }
}

proof fn group_is_placed(both: Both) {
  require agrees(both)
  claim rules.places_group(both.scenario, both.group, both.share)
  claim rules.streamed(both.share) == traffic(both.rates, both.placement.at_level)

  sum_same(
    range_list(1, both.placement.at_level.size),
    level => both.placement.at_level[level] * both.ladder[level - 1].kbps,
    level => both.placement.at_level[level] * both.rates[level],
  )
}

proof fn limit_is_true(both: Both) {
  require agrees(both)
  claim rules.has_true_limit(both.scenario, both.group, both.share, both.loads)

  at_level = both.placement.at_level
  top_is_best(both, both.audience.top)
  if both.placement.limit is some(link) {
    if range_list(0, both.audience.top).first_where(
      level => is_lowest(at_level, level)
        and blocks(link, both.audience.route, level, both.rates, both.spare)
    ) is some(level) {
      block_holds_back(both, level, link)
    }
  }
}

// A scenario and its allocation, in both forms.
pub spec data Answer {
  scenario: Scenario,
  ladder: [Quality],
  network: Network,
  outcome: Outcome,
  allocation: Allocation,
}

spec fn is_faithful(answer: Answer) -> Bool {
  Answer { scenario, ladder, network, outcome, allocation } = answer
  is_well_formed(scenario)
    and rises(ladder)
    and is_valid(network)
    and describes(network, scenario, ladder)
    and is_consistent(network, outcome.placements, outcome.spare)
    and reports(allocation.links, scenario.links, outcome.spare)
    and allocation.groups.size == scenario.groups.size
    and every at, group in scenario.groups {
      outcome.placements[at].at_level.size == network.groups[at].top + 1
        and tells_of(allocation.groups[at], group, outcome.placements[at], ladder, scenario.links)
    }
}

proof fn group_carries_over(answer: Answer, at: Int) {
  require is_faithful(answer), 0 <= at < answer.scenario.groups.size

  spec group = answer.scenario.groups[at]
  spec share = answer.allocation.groups[at]
  claim share.refused == 0 or rules.is_stuck(answer.scenario, group, 0, answer.allocation.links)
  claim every ceiling in share.ceilings {
    rules.is_stuck(answer.scenario, group, ceiling.kbps, answer.allocation.links)
  }

  claim rules.places_group(answer.scenario, group, share)
  claim rules.has_true_limit(answer.scenario, group, share, answer.allocation.links)
  claim rules.streamed(share)
    == traffic(answer.network.rates, answer.outcome.placements[at].at_level)

  Answer { scenario, ladder, network, outcome, allocation } = answer
  both = Both {
    scenario,
    ladder,
    rates: network.rates,
    spare: outcome.spare,
    loads: allocation.links,
    group,
    audience: network.groups[at],
    placement: outcome.placements[at],
    share,
  }

  group_is_stuck(both)
  group_is_placed(both)
  limit_is_true(both)
}

proof fn link_carries_over(answer: Answer, link: Int) {
  require is_faithful(answer), 0 <= link < answer.scenario.links.size

  spec name = answer.scenario.links[link].name
  claim rules.kbps_on(name, answer.scenario.groups, answer.allocation.groups)
    == load(answer.network, answer.outcome.placements, link)
  claim rules.viewers_on(name, answer.scenario.groups, answer.allocation.groups)
      * answer.network.rates[1]
    == base_load(answer.network, answer.outcome.placements, link)
  claim rules.viewers_on(name, answer.scenario.groups, answer.allocation.groups) >= 0

  Answer { scenario, network, outcome, allocation, .. } = answer
  prove every at in 0..scenario.groups.size {
    rules.streamed(allocation.groups[at]) == traffic(network.rates, outcome.placements[at].at_level)
      and rules.admitted(allocation.groups[at])
        == network.groups[at].viewers - outcome.placements[at].at_level[0]
      and rules.admitted(allocation.groups[at]) >= 0
      and scenario.groups[at].links.has(name) == crosses(network.groups[at].route, link)
  } by {
    group_carries_over(answer, at)
  }

  sum_scaled(
    range_list(0, scenario.groups.size),
    network.rates[1],
    at => if scenario.groups[at].links.has(name) {
      rules.admitted(allocation.groups[at])
    } else {
      0
    },
    at => if crosses(network.groups[at].route, link) {
      (network.groups[at].viewers - (outcome.placements[at].at_level.first() else 0))
        * network.rates[1]
    } else {
      0
    },
  )
}

pub proof fn rules_carry_over(answer: Answer) {
  require is_faithful(answer), has_admitted_first(answer.network, answer.outcome.placements)
  claim rules.is_within_capacity(answer.scenario, answer.allocation)
  claim rules.admits_before_upgrading(answer.scenario, answer.allocation)
  claim rules.leaves_no_step(answer.scenario, answer.allocation)
  claim rules.places_every_viewer(answer.scenario, answer.allocation)
  claim rules.names_true_limits(answer.scenario, answer.allocation)

  Answer { scenario, ladder, network, outcome, allocation } = answer
  prove every at, group in scenario.groups {
    share = allocation.groups[at]
    (share.refused == 0 or rules.is_stuck(scenario, group, 0, allocation.links))
      and (every ceiling in share.ceilings {
        rules.is_stuck(scenario, group, ceiling.kbps, allocation.links)
      })
      and rules.places_group(scenario, group, share)
      and rules.has_true_limit(scenario, group, share, allocation.links)
  } by {
    group_carries_over(answer, at)
  }

  prove every at, link in scenario.links {
    viewers = rules.viewers_on(link.name, scenario.groups, allocation.groups)
    rules.kbps_on(link.name, scenario.groups, allocation.groups)
        == load(network, outcome.placements, at)
      and viewers * network.rates[1] == base_load(network, outcome.placements, at)
      and viewers >= 0
  } by {
    link_carries_over(answer, at)
  }

  prove every quality in scenario.qualities {
    ladder.has(quality) and quality.kbps >= network.rates[1]
  }
}
