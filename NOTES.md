# Notes

## Open questions about the spec
None.

## Rules that must always hold
1. No link carries more than its capacity less its headroom, in whole kilobits per second. The
   allocation is just what taking each link's headroom off its capacity by hand would give.
2. Every admitted viewer gets the minimum quality before anyone is upgraded, so nobody is turned
   away to pay for somebody else's better picture.
3. When allocation ends, no viewer could move up a permitted step on the capacity left over.
   Headroom isn't left over: a link's used, spare and headroom add up to its capacity.
4. Every viewer is either refused or given one ceiling, and never one above their device's limit.
5. The link that's named as limiting a group is on its route, and really has no room for the next
   step of its worst-off viewers. If none is named, the whole group has the best that it can play.
6. Upgrades go in weighted turns, and groups whose turns tie share what's left in proportion. That's
   exact to the viewer at every size: nobody loses a step to someone who was due after them.
7. Across the same links, a lighter plan never gets a better picture than an admitted viewer of a
   heavier one who could play it, refusals fall evenly to within one viewer for each group, and like
   groups differ by one viewer at most.
8. A link's figures are enough, and aren't padded. If every link has at least its `admit_kbps`,
   nobody is refused, and if every link has at least its need, every viewer gets their goal or
   better. With a kilobit less on one link and plenty on the others, somebody is refused, or misses
   their goal.
9. Adding or changing a valid target never changes an allocation.
10. Another project can add the library, use all of its interface, and pass `stet prove`.

## Other rules
- Admission is even, and stays so where an uneven split would admit more viewers in all.
- Viewers may be upgraded while others are refused, but only with capacity that could admit nobody:
  on other links, or in scraps below the minimum rate.
- A weight buys data rate for each viewer, and not steps: weight 2 reaches 4,000 kbps in the same
  turn as weight 1 reaches 2,000. So a heavy plan can hold a light one at the minimum.
- Each viewer has a stream of their own on every link. A link that carries one copy for many
  viewers, such as the feed of a cache, should be left off their route.
- Only one limiting link is named, even if another is nearly as full.
- A route may be empty. That group gets the best that it can play, with no warning.
- One viewer's target can raise a need a lot, but a group of no viewers never sets one.
- The needs of 100,000 groups on 10,000 links take a few seconds at most, for any number of viewers.
- Names are compared exactly, so "Edge" and "edge" differ. Things of different kinds may share one.
- In JSON, a `target` or a `device_limit` that's null is the same as one that's left out. A
  `headroom_percent` that's null or out of range is rejected, even on a link that no group crosses.
- Only the first mistake is reported. The qualities' rates are checked first, then repeated names,
  then each group's links, plan and device limit, then the plans' targets, and last the groups'.
- Only Stet calls the library. Other languages use the command's JSON.
- README.md has to warn that many tiny groups can crowd out a large one, and that plain
  `json.decode` loses a misspelled field. It also has to warn, in one place, of the three things
  that can spoil an order.
