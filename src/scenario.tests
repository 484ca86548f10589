const phones = Group { name: "phones", viewers: 5, links: ["edge", "core"], plan: "premium" }

const sample = Scenario {
  qualities: [Quality { name: "hd", kbps: 3000 }, Quality { name: "sd", kbps: 800 }],
  plans: [Plan { name: "basic", weight: 1 }, Plan { name: "premium", weight: 3 }],
  links: [Link { name: "core", capacity_kbps: 9000 }, Link { name: "edge", capacity_kbps: 0 }],
  groups: [phones],
}

fn with_group(group: Group) -> Scenario { Scenario { ..sample, groups: [group] } }

test "names become positions, and the qualities are put in order" {
  expect sample.network() == Network {
    rates: [0, 800, 3000],
    capacities: [9000, 0],
    groups: [Audience { viewers: 5, route: [1, 0], weight: 3, top: 2 }],
  }
}

test "a device limit sets the top level" {
  expect with_group(Group { ..phones, device_limit: "sd" }).network().groups[0].top == 1
  expect with_group(Group { ..phones, device_limit: "hd" }).network().groups[0].top == 2
}

test "the qualities have to make a ladder" {
  expect Scenario { ..sample, qualities: [] }.network() fails :no_qualities
  twin = Quality { name: "hd2", kbps: 3000 }
  expect Scenario { ..sample, qualities: sample.qualities + [twin] }.network() fails :same_rate(
    "hd",
    "hd2",
  )
}

test "a name can't be used for two things of a kind" {
  twin = Quality { name: "sd", kbps: 1 }
  expect Scenario { ..sample, qualities: sample.qualities + [twin] }.network() fails :repeated_name(
    :quality,
    "sd",
  )
  expect Scenario { ..sample, plans: sample.plans + sample.plans }.network() fails :repeated_name(
    :plan,
    "basic",
  )
  expect Scenario { ..sample, links: sample.links + sample.links }.network() fails :repeated_name(
    :link,
    "core",
  )
  expect Scenario { ..sample, groups: [phones, phones] }.network() fails :repeated_name(
    :group,
    "phones",
  )
}

test "a group can only name what's there, and each link once" {
  expect with_group(Group { ..phones, plan: "gold" }).network() fails :unknown_name(
    "phones",
    :plan,
    "gold",
  )
  expect with_group(Group { ..phones, device_limit: "4k" }).network() fails :unknown_name(
    "phones",
    :quality,
    "4k",
  )
  expect with_group(Group { ..phones, links: ["core", "Edge"] }).network() fails :unknown_name(
    "phones",
    :link,
    "Edge",
  )
  expect with_group(Group { ..phones, links: ["core", "edge", "core"] })
    .network() fails :repeated_link("phones", "core")
}
