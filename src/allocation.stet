// Puts the outcome of the climb, which goes by position and level, into the caller's names and
// rates.
import ../shares { Allocation, Ceiling, LinkLoad, Share }
import ./checking { are_rates_of, describes, is_well_formed, stands_for }
import ./climb {
  Audience, Network, Outcome, Placement, base_load, blocks, had_turn, has_admitted_first,
  has_kept_turns, is_consistent, is_ladder, is_lowest, is_settled, is_valid, left_at_level, load,
  load_after, next_move, reached, traffic, traffic_after, was_full,
}
import ./headroom { may_carry, usable_kbps }
import ./links { crosses }
import ./rules { rises }
import ./scenario { Group, Link, Quality, Scenario }
import ./turns { made_after }
import ./units { Kbps, Viewers }

part proofs/allocation, proofs/fairness

pub fn allocation_of(scenario: Scenario, outcome: Outcome) -> Allocation {
  ladder = scenario.ladder()
  groups = List.filled_by(scenario.groups.size, at => {
    share_of(scenario.groups[at], outcome.placements[at], ladder, scenario.links)
  })

  links = List.filled_by(scenario.links.size, at => load_of(scenario.links[at], outcome.spare[at]))
  Allocation { groups, links }
}

fn share_of(group: Group, placement: Placement, ladder: [Quality], links: [Link]) -> Share {
  claim tells_of(result, group, placement, ladder, links)

  Share {
    name: group.name,
    refused: placement.at_level[0],
    ceilings: ceilings_of(placement.at_level, ladder),
    limited_by: if placement.limit is some(link) { links[link].name } else { none },
  }
}

fn ceilings_of(at_level: [Viewers], ladder: [Quality]) -> List<Ceiling> {
  require 1 <= at_level.size <= ladder.size + 1
  claim lists_levels(result, at_level, ladder), counts_levels(result, at_level, ladder)

  var ceilings = List<Ceiling>()
  for level in 1..at_level.size {
    invariant lists_levels(ceilings, at_level[..level], ladder)
    invariant counts_levels(ceilings, at_level[..level], ladder)

    quality = ladder[level - 1]
    viewers = at_level[level]
    if viewers > 0 {
      ceilings.push(Ceiling { quality: quality.name, kbps: quality.kbps, viewers })
    }
  }

  ceilings
}

fn load_of(link: Link, spare_kbps: Kbps) -> LinkLoad {
  LinkLoad { name: link.name, used_kbps: usable_kbps(link) - spare_kbps, spare_kbps }
}
