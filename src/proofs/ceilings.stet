// General facts about counting a group's viewers by their ceilings.
part of rules

pub proof fn fewer_have_more(ceilings: [Ceiling], lower: Int, higher: Int) {
  require lower <= higher
  claim 0 <= viewers_from(ceilings, higher)
  claim viewers_from(ceilings, higher) <= viewers_from(ceilings, lower)
  claim every ceiling in ceilings {
    if lower <= ceiling.kbps < higher {
      viewers_from(ceilings, higher) + ceiling.viewers <= viewers_from(ceilings, lower)
    }
  }
}

pub proof fn has_viewers_from(ceilings: [Ceiling], ceiling: Ceiling, kbps: Int) {
  require ceilings.has(ceiling), ceiling.kbps >= kbps
  claim viewers_from(ceilings, kbps) >= ceiling.viewers
}

// A viewer's rate is the sum of the steps that lead to it.
pub proof fn steps_add_up(ceilings: [Ceiling], ladder: [Quality], count: Int) {
  require rises(ladder), 1 <= count <= ladder.size
  require every ceiling in ceilings { ladder.any(quality => quality.kbps == ceiling.kbps) }
  decreases count
  claim range_list(0, count)
      .sum(rank => viewers_from(ceilings, ladder[rank].kbps) * step_kbps(ladder, rank))
    == ceilings.sum(ceiling => ceiling.viewers * min(ceiling.kbps, ladder[count - 1].kbps))

  if count > 1 { steps_add_up(ceilings, ladder, count - 1) }
  one_step_adds(
    ceilings,
    ladder[count - 1].kbps - step_kbps(ladder, count - 1),
    ladder[count - 1].kbps,
  )
}

proof fn one_step_adds(ceilings: [Ceiling], from: Int, to: Int) {
  require 0 <= from < to, every ceiling in ceilings { ceiling.kbps <= from or ceiling.kbps >= to }
  claim ceilings.sum(ceiling => ceiling.viewers * min(ceiling.kbps, to))
    == ceilings.sum(ceiling => ceiling.viewers * min(ceiling.kbps, from))
      + viewers_from(ceilings, to) * (to - from)
}
