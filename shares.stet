// The library's entry point. `allocate` takes a Scenario and returns an Allocation, and `needs_of`
// says what capacity it would take to meet the Scenario's targets.

pub module

import json { Json }
import ./src/allocation { Answer, allocation_of, rules_carry_over, turns_carry_over }
import ./src/checking { is_well_formed, resolve }
import ./src/climb { climb }
import ./src/events { Event, turns_do_no_harm }
import ./src/figures { goals_of, link_needs, plan_shortfalls }
import ./src/laws  // Nothing calls these, but they're proved with the library.
import ./src/need_rules
import ./src/rules
import ./src/scenario
import ./src/units

// What a caller gives

// A scenario, and why it may be rejected. src/scenario.stet has the fields and the cases.
pub type Scenario = scenario.Scenario
pub type Quality = scenario.Quality
pub type Plan = scenario.Plan
pub type Link = scenario.Link
pub type Group = scenario.Group
pub type Mistake = scenario.Mistake
pub type Kind = scenario.Kind

// The kinds of number, whose ranges are in src/units.stet.
pub type Viewers = units.Viewers
pub type Kbps = units.Kbps
pub type Rate = units.Rate
pub type Weight = units.Weight
pub type HeadroomPercent = units.HeadroomPercent

// What `allocate` returns

// So many viewers of a group may play this quality, and none better.
pub data Ceiling { quality: Text, kbps: Rate, viewers: Viewers }

// What one group gets.
pub data Share {
  name: Text,
  refused: Viewers,         // These viewers can't be admitted.
  ceilings: List<Ceiling>,  // The others, from the lowest quality up. No ceiling is empty.
  limited_by: Text?,        // The link that held back the worst-off viewers, if any link did.
}

// A link's headroom is neither used nor spare.
pub data LinkLoad { name: Text, used_kbps: Kbps, spare_kbps: Kbps }

// The groups and the links are in the scenario's order.
pub data Allocation { groups: List<Share>, links: List<LinkLoad> }

Allocation is Json
Share is Json { writes_null = true }

// What `needs_of` returns

// Each figure is real capacity, to order, so it includes the link's headroom.
pub data LinkNeed {
  name: Text,
  admit_kbps: Kbps,   // The least that has room for all its viewers at the minimum quality.
  needed_kbps: Kbps,  // The least that has room for its load as the last one reaches their goal.
  short_kbps: Kbps,   // How much of that is beyond its capacity.
  set_by: Text?,      // That last viewer's group, if the link has any viewers.
}

// How a plan's viewers fare under today's capacities.
pub data PlanShortfall {
  name: Text,
  viewers: Viewers,
  refused: Viewers,
  below_goal: Viewers,  // These are admitted, with a ceiling below their own group's goal.
}

// The links and the plans are in the scenario's order.
pub data Needs { links: List<LinkNeed>, plans: List<PlanShortfall> }

Needs is Json
LinkNeed is Json { writes_null = true }

// The functions

// Shares the links among the groups. It fails with a `Mistake` if the scenario has one.
pub fn allocate(scenario: Scenario) -> Allocation fails Mistake {
  claim terminates
  claim never panics except ["deep recursion"]  // `Links.play` recurses, at most 64 deep.
  claim succeeds == is_well_formed(scenario)
  claim if succeeds { rules.is_within_capacity(scenario, result) }
  claim if succeeds { rules.keeps_headroom_free(scenario, result) }
  claim if succeeds { rules.admits_before_upgrading(scenario, result) }
  claim if succeeds { rules.leaves_no_step(scenario, result) }
  claim if succeeds { rules.places_every_viewer(scenario, result) }
  claim if succeeds { rules.names_true_limits(scenario, result) }
  claim if succeeds { rules.keeps_turns(scenario, scenario.ladder(), result) }
  claim if succeeds { rules.honors_plans(scenario, result) }
  claim if succeeds { rules.refuses_evenly(scenario, result) }
  claim if succeeds { rules.treats_like_groups_alike(scenario, result) }

  network = resolve(scenario).network
  outcome = climb(network)
  allocation = allocation_of(scenario, outcome)
  spec ladder = scenario.ladder()
  spec answer = Answer { scenario, ladder, network, outcome, allocation }
  proof rules_carry_over(answer)
  proof turns_carry_over(answer)
  proof turns_do_no_harm(Event { scenario, ladder, allocation })
  allocation
}

// Works out the capacity that each link needs for every viewer to reach their goal, and who misses
// theirs today. It fails with a `Mistake` if the scenario has one, or if a figure is too large.
pub fn needs_of(scenario: Scenario) -> Needs fails Mistake {
  claim terminates
  claim never panics except ["deep recursion"]  // As for `allocate`.
  claim succeeds
    == (is_well_formed(scenario) and need_rules.all_figures_fit(scenario, scenario.ladder()))
  claim if succeeds {
    need_rules.sizes_every_link(scenario, scenario.ladder(), result.links)
  }

  claim if succeeds {
    need_rules.counts_every_plan(scenario, scenario.ladder(), allocate(scenario), result.plans)
  }

  resolved = resolve(scenario)
  goals = goals_of(scenario, resolved)
  links = link_needs(scenario, resolved.network, goals)
  plans = plan_shortfalls(scenario, resolved, goals, allocate(scenario))
  Needs { links, plans }
}
