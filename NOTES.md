# Notes

## Open questions about the spec
- **Can a group be split?** The spec raises groups, but promises that no *viewer* could move up.
  Both can only hold if a group may be split, so it is. The viewers who don't fit are frozen, and
  the rest go on. A group can therefore have several ceilings, each with a number of viewers.
- **Do plan weights count for admission?** We assume not, since a watchable picture for everyone
  comes before premium upgrades. Groups behind a full link lose the same share of their viewers.
- **May anyone be upgraded while others are refused?** Yes, but only with capacity that could admit
  nobody: on other links, or in scraps below the minimum rate. Otherwise rule 3 would break.
- **What does a weight buy?** We assume data rate for each viewer: weight 2 reaches 4,000 kbps in
  the same turn as weight 1 reaches 2,000. It could also have meant twice as many steps.
- **Does each viewer have a stream of their own on every link?** We assume so. A link that carries
  one copy for many viewers, such as the feed of a cache, should be left off their route.

## Rules that must always hold
1. No link carries more than its capacity, in whole kilobits per second.
2. Every admitted viewer gets the minimum quality before anyone is upgraded, so nobody is turned
   away to pay for somebody else's better picture.
3. When allocation ends, no viewer could move up a permitted step on the capacity left over.
4. Every viewer is either refused or given one ceiling, and never one above their device's limit.
5. The link that's named as limiting a group is on its route, and really has no room for the next
   step of its worst-off viewers. If none is named, the whole group has the best that it can play.
6. Upgrades go in weighted turns, and groups whose turns tie share what's left in proportion. That's
   exact to the viewer at every size: nobody loses a step to someone who was due after them.
7. Across the same links, a lighter plan never gets a better picture than an admitted viewer of a
   heavier one who could play it, refusals fall evenly, and like groups differ by one viewer at most.

## Other rules
- If several links on a route have no room for the same viewer, the first that the group lists is
  named. A link that only fills up afterward isn't.
- A group that crosses no links gets the best that it can play. A link of capacity 0 admits nobody.
- In a turn, every group gets its first place before any gets a second, which favors tiny groups.
- Names are compared exactly, so "Edge" and "edge" differ. Things of different kinds may share one.
- The command rejects a field that it doesn't know, so that a misspelled limit isn't ignored.
