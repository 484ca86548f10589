// What the caller describes, by name, and why it may be rejected.
import json { Json }
import ./units { HeadroomPercent, Kbps, Rate, Viewers, Weight }

pub data Quality { name: Text, kbps: Rate }

// Viewers can't use the headroom, which is that percentage of the capacity, rounded up.
pub data Link { name: Text, capacity_kbps: Kbps, headroom_percent: HeadroomPercent = 0 }

// A target is the quality that viewers are meant to get. It has no effect on an allocation.
pub data Plan { name: Text, weight: Weight, target: Text? = none }

// Viewers who cross the same links, on the same plan, with the same kind of device.
pub data Group {
  name: Text,
  viewers: Viewers,
  links: List<Text>,
  plan: Text,
  device_limit: Text? = none,  // The best quality that they can play. With none, they can play all.
  target: Text? = none,        // With none, they have their plan's.
}

// The qualities may be in any order. The one with the lowest rate is the minimum.
pub data Scenario {
  qualities: List<Quality>,
  plans: List<Plan>,
  links: List<Link>,
  groups: List<Group>,
}

Scenario is Json

pub type Kind = quality | plan | link | group

// Why a scenario is rejected.
pub type Mistake =
  | no_qualities
  | same_rate(first: Text, second: Text)  // Neither quality would be a step up from the other.
  | repeated_name(kind: Kind, name: Text)
  | unknown_name(group: Text, kind: Kind, name: Text)
  | repeated_link(group: Text, link: Text)  // It's unclear whether to charge the link twice.
  | unknown_target(kind: Kind, name: Text, quality: Text)  // The name is a plan's or a group's.
  | too_large(kind: Kind, name: Text)  // A figure of its needs doesn't fit in an Int.

Mistake is Shown {
  fn text(self) -> Text {
    match self {
      :no_qualities => "there has to be at least one quality"
      :same_rate(first, second) => "the qualities '{first}' and '{second}' have the same rate"
      :repeated_name(kind, name) => "more than one {kind.name} is named '{name}'"
      :unknown_name(group, kind, name) => "group '{group}': there is no {kind.name} named '{name}'"
      :repeated_link(group, link) => "group '{group}': the link '{link}' is listed twice"
      :unknown_target(kind, name, quality) =>
        "{kind.name} '{name}': the target '{quality}' isn't one of the qualities"
      :too_large(kind, name) =>
        "{kind.name} '{name}': a figure would pass {Int.max_value().with_commas()}"
    }
  }
}

// This rate isn't above the group's device limit.
pub spec fn is_permitted(scenario: Scenario, group: Group, kbps: Int) -> Bool {
  every quality in scenario.qualities {
    if group.device_limit is some(name) and name == quality.name { kbps <= quality.kbps }
  }
}

// The qualities from the minimum up. The one at position `n` is level `n + 1` of the Network.
pub fn Scenario.ladder(self) -> List<Quality> {
  claim is_permutation(result, @qualities)
  claim every j in 0..result.size {
    every i in 0..j { result[i].kbps <= result[j].kbps }
  }

  @qualities.sorted_by(quality => quality.kbps)
}
