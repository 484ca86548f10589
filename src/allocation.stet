// The library's entry point: `allocate` takes a Scenario and returns an Allocation.
import json { Json }
import ./ladder { Placement, climb }
import ./scenario { Group, Link, Quality, Scenario }
import ./units { Kbps, Rate, Viewers }

// So many viewers of a group may play this quality, and none better.
pub data Ceiling { quality: Text, kbps: Rate, viewers: Viewers }

// What one group gets.
pub data Share {
  name: Text,
  refused: Viewers,         // These viewers can't be admitted.
  ceilings: List<Ceiling>,  // The others, from the lowest quality up. No ceiling is empty.
  limited_by: Text?,        // The link that held back the worst-off viewers, if any link did.
}

pub data LinkLoad { name: Text, used_kbps: Kbps, spare_kbps: Kbps }

// The groups and the links are in the scenario's order.
pub data Allocation { groups: List<Share>, links: List<LinkLoad> }

Allocation is Json
Share is Json { writes_null = true }

// Shares the links among the groups. It fails with a `Mistake` if the scenario has one.
pub fn allocate(scenario: Scenario) -> Allocation {
  outcome = climb(scenario.network())
  ladder = scenario.ladder()
  Allocation {
    groups: List.filled_by(scenario.groups.size, at => {
      share_of(scenario.groups[at], outcome.placements[at], ladder, scenario.links)
    }),
    links: List.filled_by(
      scenario.links.size,
      at => load_of(scenario.links[at], outcome.spare[at]),
    ),
  }
}

fn share_of(group: Group, placement: Placement, ladder: [Quality], links: [Link]) -> Share {
  var ceilings = List<Ceiling>()
  for level in 1..placement.at_level.size {
    quality = ladder[level - 1]
    viewers = placement.at_level[level]
    if viewers > 0 {
      ceilings.push(Ceiling { quality: quality.name, kbps: quality.kbps, viewers })
    }
  }

  Share {
    name: group.name,
    refused: placement.at_level[0],
    ceilings,
    limited_by: if placement.limit is some(link) { links[link].name } else { none },
  }
}

fn load_of(link: Link, spare_kbps: Kbps) -> LinkLoad {
  LinkLoad { name: link.name, used_kbps: link.capacity_kbps - spare_kbps, spare_kbps }
}
