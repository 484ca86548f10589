# Live Stream Quality Shares

This is a Stet library, with a small command, for planning a big live stream whose viewers want more
than the network can carry. You describe the picture qualities, the links and the groups of viewers.
It answers two questions:

- **Who gets what?** Everyone who fits gets a watchable picture first, and then upgrades go out in
  weighted turns. You get each group's quality ceilings, how many of its viewers are refused, and
  the link that limits it.
- **What should you order?** You get the capacity that each link needs for every viewer to have a
  target quality.

## Running the command

In this folder, build the command, and then give it a scenario:

    $ stet build src/shares/main.stet
    $ tmp/shares examples/final.json
    group        refused  limited by  ceilings
    city-tv            0  core        6,873 at 1080p, 1,127 at 4k
    city-web           0  core        10,308 at 720p, 1,692 at 1080p
    city-phones        0  -           5,000 at 720p
    island           500  island      2,500 at 360p

    link      used kbps  spare kbps
    core    100,000,000           0
    city     98,000,000  22,000,000
    island    2,000,000           0

A *ceiling* is the best quality that some viewers may play. Here core is full, so only 1,127 of
city-tv's viewers get 4k, and island's own link has no room for 500 of its viewers at any quality.

With `--json`, the command prints the same as JSON, and with no file it reads standard input. It
exits with 0 even if viewers are refused, 1 for a mistake in the scenario, 2 for a wrong option or
an unreadable file, and 3 if output was lost.

A scenario, such as [examples/final.json](examples/final.json), has four lists. Numbers are whole,
and rates are in kilobits per second. The command rejects a field that it doesn't know.

| List | Fields |
|-|-|
| `qualities` | `name`, and `kbps` from 1 up. They can be in any order, and the lowest is the minimum |
| `plans` | `name`, `weight` from 1 up, and optionally a `target`, which is the name of a quality |
| `links` | `name`, `capacity_kbps` from 0 up, and optionally a `headroom_percent` from 0 to 99 |
| `groups` | `name`, `viewers` from 0 up, the `links` that it crosses, its `plan`, and optionally a `device_limit`, which is the best quality that it can play, and a `target` of its own |

[Headroom](#headroom) and [targets](#what-each-link-needs) are explained below.

## The policy

1. **Admission.** All groups get the minimum quality in one turn, whatever their plans.
2. **Upgrades.** Each group then goes up a step at a time, as far as its device limit. The next turn
   goes to the step whose new rate, divided by the group's weight, is lowest. Ties share a turn.
3. **Within a turn,** each place goes to the group that has had the smallest share of its waiting
   viewers served, or else to the one that's listed first.
4. **Freezing.** When a link has no room for a group's next viewer, those who are still waiting stay
   where they are. The rest of the group, and the groups that avoid that link, carry on.

**Many tiny groups can crowd out a large one.** In a turn, every group gets its first place before
any gets a second. If a group of 1,000 and 1,000 groups of one share a link with room for 1,000
viewers, the large group gets at most one of those places.

## The library

Add it to your own Stet project with `stet add DIR streaming/shares`, where DIR is this folder and
the scope can be any that you like. [shares.stet](shares.stet) has all that you can use.

```stet
import streaming/shares { Group, Link, Plan, Quality, Scenario, allocate }

fn main() {
  result = allocate(Scenario {
    qualities: [Quality { name: "sd", kbps: 800 }, Quality { name: "hd", kbps: 3000 }],
    plans: [Plan { name: "basic", weight: 1 }],
    links: [Link { name: "core", capacity_kbps: 15_000 }],
    groups: [Group { name: "town", viewers: 10, links: ["core"], plan: "basic" }],
  })

  // Prints "7 at sd" and "3 at hd".
  for ceiling in result.groups[0].ceilings { Console.print("{ceiling.viewers} at {ceiling.quality}") }
}
```

`allocate` fails with a `Mistake` if there are no qualities, two qualities have the same rate, a
name is repeated or unknown, or a group lists a link twice. An unknown target counts, even on a plan
that no group has.

`needs_of(scenario)` returns [what each link needs](#what-each-link-needs). It fails for the same
mistakes, and also if a figure would pass 9,223,372,036,854,775,807. That `Mistake` names the first
such link, or else the first such plan, and the scenario can still be allocated.

A number's range, such as a weight being at least 1, is part of its type. If you break it, you get a
compile error or a panic while building the `Scenario`, and not a `Mistake`.

### Reading a scenario from JSON

Use `json.decode_strict`, as the command does. **Plain `json.decode` skips a field that it doesn't
know, without a word,** so a misspelled `headroom_percent`, `device_limit` or `target` is lost, and
the library can't tell. A link may then run full, viewers may get a quality that they can't play, or
a need may be too small.

```stet
import json
import streaming/shares { Scenario, allocate }

const event = `
  {"qualities": [{"name": "sd", "kbps": 1}],
   "plans": [{"name": "basic", "weight": 1}],
   "links": [{"name": "core", "capacity_kbps": 200, "headroom_percent": 10}],
   "groups": [{"name": "town", "viewers": 500, "links": ["core"], "plan": "basic"}]}
  `

fn main() -> u8 {
  scenario = json.decode_strict<Scenario>(event) catch error {
    Console.print("can't read the scenario: {error}")
    return 1
  }

  // Prints "180 kbps used".
  Console.print("{allocate(scenario).links[0].used_kbps} kbps used")
  0
}
```

With `"headroom": 10` in that text, this catches an error that suggests `headroom_percent`. With
`json.decode`, it would go on and use all 200 kbps.

## Headroom

Video comes in bursts, and a full link drops packets. So give a link its real capacity, and say how
much of it to keep free, in JSON or in a `Link`. Leaving `headroom_percent` out means 0.

    {"name": "core", "capacity_kbps": 100000000, "headroom_percent": 10}

The link's *headroom* is that percentage of its capacity, rounded up to a whole kilobit. Viewers
share the rest, just as if you had typed in the lower capacity. Neither admission nor upgrades may
use the headroom, even if that means refusing viewers. A link that has only its headroom left is
full, and can be named as a group's limit.

Headroom is neither used nor spare, and the three add up to the capacity. With that line in
examples/final.json, core has 90,000,000 kbps used and 0 spare.

## What each link needs

A group's *goal* is its own `target`, or else its plan's, or else the minimum quality, and is never
above its device limit. A target is only a question: it neither caps nor favors anyone. `--needs`
prints the answer in place of the allocation, with the same exit codes, and as JSON with `--json`.
[examples/targets.json](examples/targets.json) is the first example again, with 720p as both plans'
target:

    $ tmp/shares --needs examples/targets.json
    link    admit kbps  needed kbps  short kbps  set by
    core    22,400,000   90,000,000           0  city-web
    city    20,000,000   82,500,000           0  city-web
    island   2,400,000    7,500,000   5,500,000  island

    plan     viewers  refused  below goal
    basic     15,000      500       2,500
    premium   13,000        0           0

| Figure | What it is |
|-|-|
| `admit_kbps` | The least capacity that leaves room, after the link's headroom, for all its viewers at the minimum quality. With no viewers it's 0 |
| `needed_kbps` | What it would carry if no link were ever full, just after the last viewer who crosses it reaches their goal. With headroom, it's the least capacity that leaves that much to share |
| `short_kbps` | The need less the link's capacity, or 0 if the capacity covers it |
| `set_by` | That last viewer's group. With no viewers it's "-", or null in JSON |
| `viewers` | The total of the plan's groups |
| `refused` | How many of them are refused under today's capacities |
| `below_goal` | How many are admitted today with a ceiling below their own group's goal |

Give every link at least its `admit_kbps`, and nobody is refused.

Give every link at least its need, and every viewer gets their goal or better. A need is often more
than viewers times rate, because it includes every upgrade that's due earlier, even past someone's
goal. Above, 28,000 viewers at 720p would be 70,000,000 kbps on core, but city-tv's 8,000 premium
viewers go up to 1080p before any basic viewer gets 720p.

`set_by` names only one group, and others may be just behind it. Lowering city-web's target to 360p
saves only 5,100 kbps on core, because island's viewers there still need 720p.

A link's three figures are real capacity, to order, so they include its headroom. With 10% headroom,
core would need 100,000,000 kbps in order to carry those 90,000,000, and 24,888,889 to admit
everyone.

**A link can be short though nobody misses a goal today.** The need relies on neither of these:

- Scraps happen to fit. A link has no room for a heavier plan's large step, and what's left is
  enough for someone else's small one. With a little more capacity the large step fits, and takes
  that room, so a larger link that's still below its need can make a viewer miss their goal.
- Another link holds a heavier plan back. Once that link is enlarged, those viewers take their
  upgrades first on this one too.

### Before you order

These all follow from [the policy](#the-policy), but each can spoil an order.

- **An estimated rate can make an order far too small.** With basic's target at 1080p, the example's
  core needs 127,500,000 kbps if 4k is 15,001 kbps, but 207,500,000 if it's 15,000, because two
  turns then tie. Use the real rates if you can. Otherwise run `--needs` across each estimate's
  range, including at and beside any rate where turns tie, and order each link's largest need.
- **Offering another quality can raise a need,** though it's nobody's target. Adding 1440p at 7,000
  kbps takes core's need from 90,000,000 to 106,000,000, and drops 295 of city-web's viewers to
  360p. List every quality that you'll offer, and run `--needs` again whenever that list changes.
- **Enlarging a limiting link can refuse more viewers in all.** At 800 kbps a viewer, say that three
  links of 800,000 kbps each have a group of 1,000 of their own. A group of 10,000 crosses all
  three, and a fourth link. Enlarging that from 80,000 to 800,000 takes the refusals from 10,200 to
  11,818, since each viewer that it lets in takes a place on all three. Give every link at least its
  `admit_kbps`. If you can't, allocate with the capacities that you plan, and compare the refusals.

## What's proved

The compiler proves these for every scenario. Headroom never counts as room on a link.

**An allocation is safe, and wastes nothing.**

- No link carries more than its capacity less its headroom, so at least that percentage of it stays
  free. Its used and spare figures are exact, and with the headroom they add up to the capacity.
- The allocation is just what taking each link's headroom off its capacity by hand would give.
- Every viewer is either refused or has one ceiling, which is within their device's limit.
- No upgrade costs anyone their place. A viewer is refused only if a link on their route would have
  no room for them even with all its admitted viewers at the minimum quality.
- At the end, the spare capacity couldn't admit one more viewer, or give anyone a better quality
  that they can play.

**It follows the policy.**

- Nobody loses a step to someone who was due later. A viewer stops short of the best that they can
  play only if a link on their route had no room for their next step when it was due.
- A group's limiting link is one that stopped its worst-off viewers in that way, and never one that
  only filled up afterward. It has none just when all its viewers have the best that they can play.
- Adding, changing or removing a valid target never changes an allocation.

**It's fair between two groups.** Say that group A crosses every link that group B does.

- If A's plan is lighter, no viewer in A has a better picture than an admitted viewer in B, unless
  the one in B already has the best that they can play.
- If B has viewers refused, A gets no larger a share admitted than B, give or take one viewer. Each
  group may have that extra viewer, which is how tiny groups can together take far more than their
  share.
- If the two have the same size, links, weight and device limit, the one that's listed first has as
  many viewers at each quality or better as the other, or one more.

**The needs are enough, and aren't padded,** so long as you change only the capacities.

- Every figure, and `set_by`, is exactly what the table under "What each link needs" says.
- If every link has at least its `admit_kbps`, nobody is refused. If one link has any less, somebody
  is.
- If every link has at least its need, every viewer gets their goal or better. If one link has a
  kilobit less, and the others have room for all their viewers at the best quality, somebody misses
  their goal.

**Both functions give an answer.** They reject just the scenarios that "The library" says they do.
They always finish, and can't panic, unless they run out of memory or stack.

The proofs start at the `Scenario` that a function is given, and stop at the `Allocation` or `Needs`
that it returns. They take Stet's standard library as correct, including its sorts.
[src/README.md](src/README.md) says where to find the exact statements, and is a map of the code.

## What's only tested

- The command is only tested: how it reads JSON, what it prints, and its exit codes.
- Tests check which `Mistake` is reported, and the names in it.
- They check that the first link on the route is named, if several have no room for the same viewer.
- They run this page's examples, check the figures in its warnings about tiny groups and under
  "Before you order", and use the library from another project.
- Speed is measured. A hundred million viewers, in 100,000 groups on 10,000 links, take under a
  second to allocate or to find the needs of. Time grows with the routes and the qualities, to about
  8 s if every group crosses 100 links. The test only fails if an event takes two minutes.

The tests also check the proved rules a second way, without the claims. They compare allocations and
needs with slow models that follow each viewer, and one turn's sharing with exact models, for groups
of up to about 10^18 viewers. On five events of 100,000 groups, [test/large.py](test/large.py)
checks every group that's held back. It also orders just the figures, and then a kilobit less of the
busiest link.

To check all of this, run `stet prove --thorough`, and then `stet test --thorough --scripts`.
