// Carries what's proved of the climb's turns over to the names and rates of rules.stet.
part of allocation

proof fn move_carries_over(answer: Answer, at: Int, rank: Int) {
  require is_faithful(answer), 0 <= at < answer.scenario.groups.size, 0 <= rank < answer.ladder.size
  claim rules.next_move(answer.scenario, answer.ladder, at, answer.allocation.groups[at], rank)
    == next_move(answer.network, at, answer.outcome.placements[at], rank + 1)
  claim rules.step_kbps(answer.ladder, rank)
    == answer.network.rates[rank + 1] - answer.network.rates[rank]

  prove rules.weight_of(answer.scenario, answer.scenario.groups[at])
    == answer.network.groups[at].weight
}

proof fn traffic_after_carries_over(answer: Answer, move: turns.Move, at: Int) {
  require is_faithful(answer), 0 <= at < answer.scenario.groups.size

  spec share = answer.allocation.groups[at]
  spec placement = answer.outcome.placements[at]
  claim rules.streamed_after(move, answer.scenario, answer.ladder, at, share)
    == traffic_after(answer.network, at, placement, move)

  rates = answer.network.rates
  by_rank = range_list(0, answer.ladder.size).map(rank => {
    made_after(move, rules.next_move(answer.scenario, answer.ladder, at, share, rank))
      * rules.step_kbps(answer.ladder, rank)
  })

  by_level = range_list(1, rates.size).map(level => {
    made_after(move, next_move(answer.network, at, placement, level))
      * (rates[level] - rates[level - 1])
  })

  prove every rank in 0..answer.ladder.size { by_rank[rank] == by_level[rank] } by {
    move_carries_over(answer, at, rank)
  }
}

proof fn load_after_carries_over(answer: Answer, move: turns.Move, link: Int) {
  require is_faithful(answer), 0 <= link < answer.scenario.links.size

  spec name = answer.scenario.links[link].name
  claim rules.kbps_after(move, name, answer.scenario, answer.ladder, answer.allocation.groups)
    == load_after(answer.network, answer.outcome.placements, move, link)

  prove every at in 0..answer.scenario.groups.size {
    rules.streamed_after(move, answer.scenario, answer.ladder, at, answer.allocation.groups[at])
        == traffic_after(answer.network, at, answer.outcome.placements[at], move)
      and answer.scenario.groups[at].links.has(name)
        == crosses(answer.network.groups[at].route, link)
  } by {
    traffic_after_carries_over(answer, move, at)
  }
}

proof fn turn_carries_over(answer: Answer, at: Int, rank: Int) {
  require is_faithful(answer), 0 <= at < answer.scenario.groups.size, 0 <= rank < answer.ladder.size
  require has_kept_turns(answer.network, answer.outcome.placements, answer.outcome.spare)
  claim rules.had_turn(answer.scenario, answer.ladder, answer.allocation, at, rank)

  placements = answer.outcome.placements
  move_carries_over(answer, at, rank)
  if rank < answer.network.groups[at].top {
    left_at_level(placements[at].at_level, rank)
    prove had_turn(answer.network, placements, answer.outcome.spare, at, rank + 1)
    if answer.network.groups[at].route.first_where(link => {
      was_full(link, answer.network, placements, answer.outcome.spare, at, rank + 1)
        and (placements[at].limit == link or not is_lowest(placements[at].at_level, rank))
    }) is some(link) {
      load_after_carries_over(answer, next_move(answer.network, at, placements[at], rank + 1), link)
      prove answer.scenario.groups[at].links.has(answer.allocation.links[link].name)
    }
  }
}

pub proof fn turns_carry_over(answer: Answer) {
  require is_faithful(answer),
    has_kept_turns(answer.network, answer.outcome.placements, answer.outcome.spare)
  claim rules.keeps_turns(answer.scenario, answer.ladder, answer.allocation)

  prove every at in 0..answer.scenario.groups.size {
    every rank in 0..answer.ladder.size {
      rules.had_turn(answer.scenario, answer.ladder, answer.allocation, at, rank)
    }
  } by {
    turn_carries_over(answer, at, rank)
  }
}
