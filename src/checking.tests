import ./scenario { Plan }

const phones = Group { name: "phones", viewers: 5, links: ["edge", "core"], plan: "premium" }

const sample = Scenario {
  qualities: [Quality { name: "hd", kbps: 3000 }, Quality { name: "sd", kbps: 800 }],
  plans: [Plan { name: "basic", weight: 1 }, Plan { name: "premium", weight: 3 }],
  links: [Link { name: "core", capacity_kbps: 9000 }, Link { name: "edge", capacity_kbps: 0 }],
  groups: [phones],
}

fn with_group(group: Group) -> Scenario { Scenario { ..sample, groups: [group] } }

test "names become positions, and the qualities are put in order" {
  expect resolve(sample).network == Network {
    rates: [0, 800, 3000],
    capacities: [9000, 0],
    groups: [Audience { viewers: 5, route: [1, 0], weight: 3, top: 2 }],
  }
}

test "a device limit sets the top level" {
  expect resolve(with_group(Group { ..phones, device_limit: "sd" })).network.groups[0].top == 1
  expect resolve(with_group(Group { ..phones, device_limit: "hd" })).network.groups[0].top == 2
}

test "the qualities have to make a ladder" {
  expect resolve(Scenario { ..sample, qualities: [] }) fails :no_qualities
  qualities = sample.qualities + [Quality { name: "hd2", kbps: 3000 }]
  expect resolve(Scenario { ..sample, qualities }) fails :same_rate("hd", "hd2")
}

test "a name can't be used for two things of a kind" {
  qualities = sample.qualities + [Quality { name: "sd", kbps: 1 }]
  expect resolve(Scenario { ..sample, qualities }) fails :repeated_name(:quality, "sd")
  plans = sample.plans + sample.plans
  expect resolve(Scenario { ..sample, plans }) fails :repeated_name(:plan, "basic")
  links = sample.links + sample.links
  expect resolve(Scenario { ..sample, links }) fails :repeated_name(:link, "core")
  groups: List<Group> = [phones, phones]
  expect resolve(Scenario { ..sample, groups }) fails :repeated_name(:group, "phones")
}

test "a group can only name what's there, and each link once" {
  no_plan = with_group(Group { ..phones, plan: "gold" })
  expect resolve(no_plan) fails :unknown_name("phones", :plan, "gold")
  no_quality = with_group(Group { ..phones, device_limit: "4k" })
  expect resolve(no_quality) fails :unknown_name("phones", :quality, "4k")
  no_link = with_group(Group { ..phones, links: ["core", "Edge"] })
  expect resolve(no_link) fails :unknown_name("phones", :link, "Edge")
  twice = with_group(Group { ..phones, links: ["core", "edge", "core"] })
  expect resolve(twice) fails :repeated_link("phones", "core")
}

test "a target has to be a quality, even where no viewer would have it as their goal" {
  plans = sample.plans + [Plan { name: "trial", weight: 1, target: "8k" }]
  expect resolve(Scenario { ..sample, plans }) fails :unknown_target(:plan, "trial", "8k")
  nobody = with_group(Group { ..phones, viewers: 0, device_limit: "sd", target: "HD" })
  expect resolve(nobody) fails :unknown_target(:group, "phones", "HD")
}
