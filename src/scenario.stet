// What the caller describes, by name, and how that's checked and turned into a Network.
import json { Json }
import ./ladder { Audience, Network }
import ./units { Kbps, Rate, Viewers, Weight }

pub data Quality { name: Text, kbps: Rate }
pub data Plan { name: Text, weight: Weight }
pub data Link { name: Text, capacity_kbps: Kbps }

// Viewers who cross the same links, on the same plan, with the same kind of device.
pub data Group {
  name: Text,
  viewers: Viewers,
  links: List<Text>,
  plan: Text,
  device_limit: Text? = none,  // The best quality that they can play. With none, they can play all.
}

// The qualities may be in any order. The one with the lowest rate is the minimum.
pub data Scenario {
  qualities: List<Quality>,
  plans: List<Plan>,
  links: List<Link>,
  groups: List<Group>,
}

Scenario is Json

pub type Kind = quality | plan | link | group

// Why a scenario is rejected.
pub type Mistake =
  | no_qualities
  | same_rate(first: Text, second: Text)  // Neither quality would be a step up from the other.
  | repeated_name(kind: Kind, name: Text)
  | unknown_name(group: Text, kind: Kind, name: Text)
  | repeated_link(group: Text, link: Text)  // It's unclear whether to charge the link twice.

Mistake is Shown {
  fn text(self) -> Text {
    match self {
      :no_qualities => "there has to be at least one quality"
      :same_rate(first, second) => "the qualities '{first}' and '{second}' have the same rate"
      :repeated_name(kind, name) => "more than one {kind.name} is named '{name}'"
      :unknown_name(group, kind, name) => "group '{group}': there is no {kind.name} named '{name}'"
      :repeated_link(group, link) => "group '{group}': the link '{link}' is listed twice"
    }
  }
}

// The qualities from the minimum up. The one at position `n` is level `n + 1` of the Network.
pub fn Scenario.ladder(self) -> List<Quality> { @qualities.sorted_by(quality => quality.kbps) }

// The Network has the same links and groups as the scenario, in the same order.
pub fn Scenario.network(self) -> Network {
  ladder = @ladder()
  rates = rates_by_level(ladder)
  qualities = positions(:quality, ladder.map(quality => quality.name))
  plans = positions(:plan, @plans.map(plan => plan.name))
  links = positions(:link, @links.map(link => link.name))
  _ = positions(:group, @groups.map(group => group.name))

  var groups = List<Audience>()
  for group in @groups {
    route = route_of(group, links)
    weight = @plans[look_up(plans, :plan, group.plan, group)].weight
    top = match group.device_limit {
      some(name) => look_up(qualities, :quality, name, group) + 1
      none => ladder.size
    }

    groups.push(Audience { viewers: group.viewers, route, weight, top })
  }

  Network { rates, capacities: @links.map(link => link.capacity_kbps), groups }
}

fn rates_by_level(ladder: [Quality]) -> List<Kbps> {
  if ladder.is_empty() { fail Mistake.no_qualities }
  var rates: List<Kbps> = [0]
  for at, quality in ladder {
    if at > 0 and ladder[at - 1].kbps == quality.kbps {
      fail Mistake.same_rate(ladder[at - 1].name, quality.name)
    }

    rates.push(quality.kbps)
  }

  rates
}

fn positions(kind: Kind, names: [Text]) -> Map<Text, Size> {
  var found = Map<Text, Size>()
  for at, name in names {
    if found.has(name) { fail Mistake.repeated_name(kind, name) }
    found[name] = at
  }

  found
}

fn look_up(known: Map<Text, Size>, kind: Kind, name: Str, group: Group) -> Size {
  known.get(name) else fail Mistake.unknown_name(group.name, kind, name)
}

fn route_of(group: Group, links: Map<Text, Size>) -> List<Size> {
  var route = Set<Size>()
  for name in group.links {
    link = look_up(links, :link, name, group)
    if route.has(link) { fail Mistake.repeated_link(group.name, name) }
    route.add(link)
  }

  route.keys()
}
