# Notes

## Open questions about the spec
REVIEWS.md has worked examples of several of these.
- **Should many tiny groups be able to crowd out a large one?** They can. In a turn, every group gets
  its first place before any gets a second, so each may be up to one viewer ahead of its share. Over
  thousands of groups of a few viewers, that can be most of a link.
- **Can a group be split?** The spec raises groups, but promises that no *viewer* could move up.
  Both can only hold if a group may be split, so it is. The viewers who don't fit are frozen, and
  the rest go on. A group can therefore have several ceilings, each with a number of viewers.
- **Do plan weights count for admission?** We assume not, since a watchable picture for everyone
  comes before premium upgrades. Groups that one link holds back lose the same share of their
  viewers, to within one viewer each, even where an uneven split would admit more in all.
- **May anyone be upgraded while others are refused?** Yes, but only with capacity that could admit
  nobody: on other links, or in scraps below the minimum rate. Otherwise rule 3 would break.
- **What does a weight buy?** We assume data rate for each viewer: weight 2 reaches 4,000 kbps in
  the same turn as weight 1 reaches 2,000. It could also have meant twice as many steps.
- **Does each viewer have a stream of their own on every link?** We assume so. A link that carries
  one copy for many viewers, such as the feed of a cache, should be left off their route.
- **Is one limiting link enough?** We name the one that stopped a group's worst-off viewers. Another
  may be nearly as full, so enlarging the named link may gain little.
- **May a route be empty?** We assume so, and that group gets the best that it can play.
- **Which languages call the library?** We assume Stet. Others can use the command's JSON.

## Rules that must always hold
1. No link carries more than its capacity, in whole kilobits per second.
2. Every admitted viewer gets the minimum quality before anyone is upgraded, so nobody is turned
   away to pay for somebody else's better picture.
3. When allocation ends, no viewer could move up a permitted step on the capacity left over.
4. Every viewer is either refused or given one ceiling, and never one above their device's limit.
5. The link that's named as limiting a group is on its route, and really has no room for the next
   step of its worst-off viewers. If none is named, the whole group has the best that it can play.
6. Upgrades go in weighted turns, and groups whose turns tie share what's left in proportion. That's
   exact to the viewer at every size: nobody loses a step to someone who was due after them.
7. Across the same links, a lighter plan never gets a better picture than an admitted viewer of a
   heavier one who could play it, refusals fall evenly to within one viewer for each group, and like
   groups differ by one viewer at most.
8. Another project can add the library, use all of its interface, and pass `stet prove`.

## Other rules
- If several links on a route have no room for the same viewer, the first that the group lists is
  named. A link that only fills up afterward isn't.
- A link of capacity 0 admits nobody.
- Names are compared exactly, so "Edge" and "edge" differ. Things of different kinds may share one.
- The command rejects a field that it doesn't know, so that a misspelled limit isn't ignored.
