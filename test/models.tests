// Slow models of `allocate` and `needs_of`, which follow each viewer. They share no code with the
// library, so that one slip can't change both.
import ../shares {
  Allocation, Ceiling, Group, Link, LinkLoad, LinkNeed, Needs, PlanShortfall, Quality, Scenario,
  Share,
}

// The allocation

// One viewer's move up to a quality. The model lists every move that a viewer might make, puts them
// in order, and makes each one that fits.
data Move { turn: F64, share: F64, group: Int, viewer: Int, quality: Int }

fn moves_in_order(scenario: Scenario, qualities: [Quality]) -> List<Move> {
  var moves = List<Move>()
  for at, group in scenario.groups {
    plan = scenario.plans.first_where(plan => plan.name == group.plan) else panic("no such plan")
    for rank, quality in qualities {
      turn = if rank == 0 { 0.0 } else { F64(quality.kbps) / F64(plan.weight) }
      for viewer in 0..group.viewers {
        moves.push(Move { turn, share: 0.0, group: at, viewer, quality: rank })
      }

      if group.device_limit == quality.name { break }
    }
  }

  moves.sorted_by(move => move.turn)
}

pub fn headroom_slowly(link: Link) -> Int {
  hundredths = i128(link.capacity_kbps) * link.headroom_percent
  Int(hundredths / 100) + if hundredths % 100 == 0 { 0 } else { 1 }
}

pub fn allocate_slowly(scenario: Scenario) -> Allocation {
  qualities = scenario.qualities.sorted_by(quality => quality.kbps)
  var playing = scenario.groups.map(group => List<Int>.filled(group.viewers, -1))
  var limits = List<Text?>.filled(scenario.groups.size, none)
  var spare =
    Map.of(scenario.links, link => (link.name, link.capacity_kbps - headroom_slowly(link)))
  for turn in moves_in_order(scenario, qualities).chunks_by(move => move.turn) {
    // Only viewers who made the move below can make this one. Each group's go at an even pace.
    ready = turn.filter(move => playing[move.group][move.viewer] == move.quality - 1)
    paced = ready.map(move => {
      peers = ready.filter(other => other.group == move.group)
      Move {
        ..move,
        share: F64(peers.count(other => other.viewer < move.viewer)) / F64(peers.size),
      }
    })

    for move in paced.sorted_by(move => (move.share, move.group)) {
      route = scenario.groups[move.group].links
      rate_now = if move.quality == 0 { 0 } else { qualities[move.quality - 1].kbps }
      extra = qualities[move.quality].kbps - rate_now
      if route.first_where(link => spare[link] < extra) is some(full) {
        if limits[move.group] is none { limits[move.group] = full }
      } else {
        playing[move.group][move.viewer] = move.quality
        for link in route { spare[link] -= extra }
      }
    }
  }

  var groups = List<Share>()
  for at, group in scenario.groups {
    ceilings = List.filled_by(qualities.size, rank => {
      viewers = playing[at].count(each => each == rank)
      Ceiling { quality: qualities[rank].name, kbps: qualities[rank].kbps, viewers }
    })

    groups.push(Share {
      name: group.name,
      refused: playing[at].count(each => each == -1),
      ceilings: ceilings.filter(ceiling => ceiling.viewers > 0),
      limited_by: limits[at],
    })
  }

  links = scenario.links.map(link => LinkLoad {
    name: link.name,
    used_kbps: link.capacity_kbps - headroom_slowly(link) - spare[link.name],
    spare_kbps: spare[link.name],
  })

  Allocation { groups, links }
}

// The needs

pub fn needs_slowly(scenario: Scenario) -> Needs {
  Needs { links: link_needs_slowly(scenario), plans: shortfalls_slowly(scenario) }
}

// The rate of a group's goal.
pub fn goal_slowly(scenario: Scenario, group: Group) -> Int {
  rates = Map.of(scenario.qualities, quality => (quality.name, Int(quality.kbps)))
  plan = scenario.plans.first_where(plan => plan.name == group.plan) else panic("no such plan")
  var kbps = rates.values().min() else panic("no qualities")
  if plan.target is some(name) { kbps = rates[name] }
  if group.target is some(name) { kbps = rates[name] }
  if group.device_limit is some(name) { kbps = min(kbps, rates[name]) }
  kbps
}

// Adds whatever is missing, until there's room for this much beside the headroom.
fn capacity_slowly(link: Link, carried: Int) -> Int {
  var tried = Link { ..link, capacity_kbps: carried }
  while tried.capacity_kbps - headroom_slowly(tried) < carried {
    tried.capacity_kbps = carried + headroom_slowly(tried)
  }

  tried.capacity_kbps
}

fn link_needs_slowly(scenario: Scenario) -> List<LinkNeed> {
  qualities = scenario.qualities.sorted_by(quality => quality.kbps)
  goals = scenario.groups.map(group => goal_slowly(scenario, group))
  moves = moves_in_order(scenario, qualities).sorted_by(move => {
    (move.turn, F64(move.viewer) / F64(scenario.groups[move.group].viewers), move.group)
  })

  scenario.links.map(link => {
    var carried = 0
    var answer = LinkNeed {
      name: link.name,
      admit_kbps: 0,
      needed_kbps: 0,
      short_kbps: 0,
      set_by: none,
    }

    for move in moves.filter(move => scenario.groups[move.group].links.has(link.name)) {
      kbps = qualities[move.quality].kbps
      carried += kbps - if move.quality == 0 { 0 } else { qualities[move.quality - 1].kbps }
      if move.quality == 0 { answer.admit_kbps = capacity_slowly(link, carried) }
      if kbps == goals[move.group] {
        answer.needed_kbps = capacity_slowly(link, carried)
        answer.short_kbps = max(answer.needed_kbps - link.capacity_kbps, 0)
        answer.set_by = scenario.groups[move.group].name
      }
    }

    answer
  })
}

fn shortfalls_slowly(scenario: Scenario) -> List<PlanShortfall> {
  var by_name = Map.of(scenario.plans, plan => {
    (plan.name, PlanShortfall { name: plan.name, viewers: 0, refused: 0, below_goal: 0 })
  })

  for at, share in allocate_slowly(scenario).groups {
    group = scenario.groups[at]
    edit plan = by_name[group.plan]
    plan.viewers += group.viewers
    plan.refused += share.refused
    for ceiling in share.ceilings {
      if ceiling.kbps < goal_slowly(scenario, group) { plan.below_goal += ceiling.viewers }
    }
  }

  by_name.values()
}
