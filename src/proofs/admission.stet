// Why nobody is refused just when every link has room for all its viewers at the minimum quality.
// It follows from the rules of an allocation, and not from the code.
part of laws

spec fn has_room_for_all(event: Event, link: Link) -> Bool {
  require event.ladder.size > 0

  kbps_at_minimum(event.scenario, event.ladder, link.name) <= may_carry(link)
}

// A link has that room just if it has its `admit_kbps`.
proof fn admit_figure_leaves_room(today: Scenario, event: Event, at: Int, need: LinkNeed) {
  require differ_only_in_capacities(today, event.scenario), 0 <= at < today.links.size
  require sizes_link(today, event.ladder, today.links[at], need)

  spec link = event.scenario.links[at]
  claim has_room_for_all(event, link) == (link.capacity_kbps >= need.admit_kbps)

  if link.capacity_kbps >= need.admit_kbps {
    more_capacity_leaves_more(need.admit_kbps, link.capacity_kbps, link.headroom_percent)
  } else {
    more_capacity_leaves_more(link.capacity_kbps, need.admit_kbps - 1, link.headroom_percent)
  }
}

// A link's load with everyone at the minimum counts each viewer who was refused.
proof fn refused_viewer_is_counted(event: Event, at: Int, link: Text) {
  require is_allocated(event), 0 <= at < event.scenario.groups.size
  require event.allocation.groups[at].refused > 0, event.scenario.groups[at].links.has(link)

  spec groups = event.scenario.groups
  spec shares = event.allocation.groups
  spec kbps = event.ladder[0].kbps
  claim (rules.viewers_on(link, groups, shares) + 1) * kbps
    <= kbps_at_minimum(event.scenario, event.ladder, link)

  all = range_list(0, groups.size)
  admitted = all.map(each => if groups[each].links.has(link) {
    rules.admitted(shares[each]) * kbps
  } else {
    0
  })

  sum_scaled(
    all,
    kbps,
    each => if groups[each].links.has(link) { rules.admitted(shares[each]) } else { 0 },
    each => if groups[each].links.has(link) { rules.admitted(shares[each]) * kbps } else { 0 },
  )
  sum_grows(
    admitted,
    all.map(each => if groups[each].links.has(link) { groups[each].viewers * kbps } else { 0 }),
    at,
  )
}

proof fn all_are_admitted(event: Event) {
  require is_allocated(event), every link in event.scenario.links { has_room_for_all(event, link) }
  require rules.admits_before_upgrading(event.scenario, event.allocation)
  require rules.names_true_limits(event.scenario, event.allocation)
  claim refuses_nobody(event.allocation)

  if event.allocation.groups.find_where(share => share.refused > 0) is some(at) {
    if event.allocation.groups[at].limited_by is some(link) {
      prove event.scenario.qualities.has(event.ladder[0])
      refused_viewer_is_counted(event, at, link)
    }
  }
}

proof fn each_streams_the_minimum(event: Event, at: Int) {
  require is_allocated(event), 0 <= at < event.scenario.groups.size

  spec share = event.allocation.groups[at]
  claim rules.admitted(share) * event.ladder[0].kbps <= rules.streamed(share)

  sum_le(
    share.ceilings,
    ceiling => ceiling.viewers * event.ladder[0].kbps,
    ceiling => ceiling.viewers * ceiling.kbps,
  )
}

proof fn admitting_all_takes_room(event: Event, link: Int) {
  require is_allocated(event), refuses_nobody(event.allocation)
  require 0 <= link < event.scenario.links.size
  claim has_room_for_all(event, event.scenario.links[link])

  prove every at, group in event.scenario.groups {
    group.viewers * event.ladder[0].kbps <= rules.streamed(event.allocation.groups[at])
  } by {
    each_streams_the_minimum(event, at)
  }
}
