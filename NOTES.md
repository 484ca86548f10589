# Notes

## Open questions about the spec
None.

## Rules that must always hold
1. No link carries more than its capacity less its headroom, in whole kilobits per second.
2. Every admitted viewer gets the minimum quality before anyone is upgraded, so nobody is turned
   away to pay for somebody else's better picture.
3. When allocation ends, no viewer could move up a permitted step on the capacity left over.
   Headroom isn't left over: a link's used, spare and headroom add up to its capacity.
4. Every viewer is either refused or given one ceiling, and never one above their device's limit.
5. The link that's named as limiting a group is on its route, and really has no room for the next
   step of its worst-off viewers. If none is named, the whole group has the best that it can play.
6. Upgrades go in weighted turns, and groups whose turns tie share what's left in proportion. That's
   exact to the viewer at every size: nobody loses a step to someone who was due after them.
7. Across the same links, a lighter plan never gets a better picture than an admitted viewer of a
   heavier one who could play it, refusals fall evenly to within one viewer for each group, and like
   groups differ by one viewer at most.
8. Another project can add the library, use all of its interface, and pass `stet prove`.
9. If every link has at least its need, the allocation gives every viewer their goal or better,
   however much more some links have.
10. No need is padded: with one kilobit less on that link, and plenty on all the others, somebody
    misses their goal.
11. Adding or changing a valid target never changes an allocation.
12. The allocation is just what taking each link's headroom off its capacity by hand would give.
13. A scenario with no headroom gets exactly the answers that it got before links could have any.
14. If every link has at least its `admit_kbps`, nobody is refused, however much more some links
    have.
15. No `admit_kbps` is padded: with one kilobit less on that link, somebody is refused.

## Other rules
The owner has settled these. REVIEWS.md has worked examples of several.
- Many tiny groups can crowd out a large one. In a turn, every group gets its first place before any
  gets a second, so each may be up to one viewer ahead of its share. README.md has to warn of that.
- A group can be split. The viewers who don't fit are frozen and the rest go on, so a group can have
  several ceilings, each with a number of viewers.
- Plan weights don't count for admission. Groups that one link holds back lose the same share of
  their viewers, to within one viewer each, even where an uneven split would admit more in all.
- Viewers may be upgraded while others are refused, but only with capacity that could admit nobody:
  on other links, or in scraps below the minimum rate.
- A weight buys data rate for each viewer, and not steps: weight 2 reaches 4,000 kbps in the same
  turn as weight 1 reaches 2,000. So a heavy plan can hold a light one at the minimum.
- Each viewer has a stream of their own on every link. A link that carries one copy for many
  viewers, such as the feed of a cache, should be left off their route.
- One limiting link is named, the one that stopped a group's worst-off viewers, even if another is
  nearly as full.
- A route may be empty. That group gets the best that it can play, with no warning.
- Only Stet calls the library. Other languages use the command's JSON.

On targets and needs:
- A group's goal is its own target, or else its plan's, or else the minimum quality, and is never
  above its device limit.
- An unknown target is a mistake, even on an unused plan, and whether or not needs are asked for.
- A link has to carry what it would if no link were ever full, just after the last viewer who
  crosses it reaches their goal. That's exact to the viewer, and a group of no viewers sets none.
  Its need is the least capacity that leaves that much after its headroom.
- A link's `admit_kbps` is the least capacity that leaves room, after its headroom, for all its
  viewers at the minimum quality. It's exact at every size, doesn't depend on today's capacity, and
  is 0 for a link with no viewers.
- `set_by` names one group, even if others are just behind it. One viewer's target can raise a need
  a lot, and ordering only part of what's short can put viewers below their goal.
- An estimated rate, another quality or one larger link can spoil an order. The answers follow the
  policy, and README.md has to warn of all three in one place.
- A plan's refused and below-goal viewers are those of the allocation under today's capacities.
- A figure of the needs that would pass 9,223,372,036,854,775,807 is a mistake, which names the
  first such link, or else the first such plan. The scenario can still be allocated.
- The needs of 100,000 groups on 10,000 links take a few seconds at most, for any number of viewers.

On headroom:
- A link's headroom is its `headroom_percent` of its capacity, rounded up to a whole kilobit, and
  exact for every capacity. Leaving the field out means 0.
- Any value but a whole number from 0 to 99 is a mistake, even on a link that no group crosses.
- Neither admission nor upgrades may use the headroom, even if that means refusing viewers. A link
  with only its headroom left is full, and is named as a group's limit as any full link is.

And also:
- If several links on a route have no room for the same viewer, the first that the group lists is
  named. A link that only fills up afterward isn't.
- A link of capacity 0 admits nobody.
- Names are compared exactly, so "Edge" and "edge" differ. Things of different kinds may share one.
- A number that's out of its range stops a Stet caller's program, and isn't a `Mistake`.
- The command rejects a field that it doesn't know, so that a misspelled limit isn't ignored.
