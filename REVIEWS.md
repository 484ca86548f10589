# Reviews

## 2027-01-09: independent review

### Tried
- 6,000 random scenarios through the command, against a separate model in exact fractions that
  follows each viewer. They had many ties, and rates and weights near the largest. All agreed.
- Five minutes of `stet test --for`, and four planted slips in what's only tested: the link that's
  named, a `Mistake`'s kind, a table's columns and strict reading. The tests caught each slip.
- Odd JSON (cut short at every byte, doubled, deeply nested, a byte-order mark, numbers of every
  form), odd names, a folder, a link, a full disk, and closed input and output.
- Sizes: 100,000 groups in chains and 12-link meshes took under a second, a million groups 1.3 s,
  and 100,000 groups with 200 qualities 2.5 s.
- What each of `allocate`'s claims permits. Together they leave it no choice, except which link to
  name when several are full. No allocation was found that breaks SPEC.md.

### Bugs
1. **No other project could use the library. Fixed.** SPEC.md asks for a library, but `stet add` of
   this folder failed, as did an import by path. Once it could be added, `stet prove` failed in the
   caller's project, on one of the library's lemmas. test/caller.sh now tries both.

### Put to the owner, and since settled
The owner kept all of these as they are, and NOTES.md has them as rules. The minimum quality is 800
kbps in each.
1. **Many tiny groups can crowd out a large one.** One group of 1,000 and 1,000 groups of one share
   a link with room for 1,000. The large group gets 1 viewer in, and the single viewers get 999.
   With one group of 5,000, 1,000 groups of five and room for 5,000, it's 40% against 60%. Upgrades
   lean the same way. The claims permit it, as their "give or take one viewer" is for each group.
   Sharing by viewer would need a lottery, or a way to count small groups together.
2. **A plan buys nothing at admission.** With room for half, a group of weight 100 loses 500 of its
   1,000 viewers, as does one of weight 1. The alternative is to refuse lighter plans first.
3. **Admission is even, and doesn't admit the most viewers that it could.** Three links each have
   room for 1,000, and a group of 1,000 of their own. A group of 10,000 crosses all three. Then
   1,182 viewers are admitted, where 3,000 could be if that group were shut out.
4. **One limiting link is named, though another may be just behind it.** A group of 2,000 crosses
   links with room for 1,000 and 1,001. The first is named, but making it ten times larger admits
   only one more viewer. The spare figures show this. The alternative is to list every full link.
5. **A heavy plan can hold a light one at the minimum.** With qualities of 800, 2,500, 5,000 and
   15,000 kbps, weight 7 gets everyone to 15,000 before weight 1 gets anyone to 2,500. Counting
   weights in steps would change that.
6. **A group with `"links": []` gets its best quality, and is charged to no link,** with no warning.
   If a route is never really empty, it would be safer to reject one.
7. **Only Stet can call the library directly.** Other languages go through the command's `--json`.

### Seen, and too unlikely to count
- Time can grow with the square of a route's length. One made-up route of 40,000 links took 39 s.
- In the tables, a link that's named "-" looks like no limit. `--json` tells them apart.

## 2027-01-09: second review, after the needs and headroom

**No bug was found.**

### Tried
- 10,000 random scenarios through the command, against a new model in exact fractions that follows
  each viewer: the allocation and the needs, as tables and as JSON. They had headroom, targets, many
  ties and numbers near the largest, and 1,076 had a need that's too large. All agreed. Ordering
  just the needs then met every goal.
- Twenty odd values of `headroom_percent`, misspelled and repeated fields, odd names and encodings,
  and JSON that's cut short, doubled, nested or the command's own output. Also a slow pipe, a
  symbolic link, a full disk, and closed input and output.
- Twenty large events, with and without `--needs`. 100,000 groups on trees and chains took under a
  second, whatever the groups' sizes and order. A million groups took 3 s, 200 qualities 3 to 4 s,
  and routes of 100 links 3 to 8 s.
- A caller's project: 100,000 groups in a test and in a build, a round trip through JSON,
  `stet prove` and `stet prove deps`.
- Each sentence that README.md calls proved, against its claims. Only the words on `set_by` said
  more than they do (see 2).

### For the owner to decide
The program does what the tickets and NOTES.md say in each of these, but a user could be hurt.
1. **A link that's ordered at its `admit_kbps` still refuses viewers, if it has headroom.** In
   examples/targets.json, give island 10% headroom and its `admit_kbps` of 2,400,000. It refuses 300
   of 3,000 viewers. No figure gives the 2,666,667 that would admit them, though the next column,
   `needed_kbps`, does include headroom. This is NOTES.md's open question 2.
2. **Lowering the target of the `set_by` group may save almost nothing.** In examples/targets.json,
   core's need of 90,000,000 is set by city-web. With city-web's target at 360p it's 89,994,900,
   because island is just behind. With island's lowered too, it's 44,500,000. The alternative is to
   name every group whose goal is in that last turn.
3. **One viewer can double a need.** Add to that example a group of one basic viewer on core, with
   the target 4k. Core's need goes from 90,000,000 to 207,535,000, since everyone who's due earlier
   is upgraded first. `set_by` does name that group.
4. **Buying part of what's short can make things worse,** as README.md warns. The qualities here are
   1,000, 2,000 and 4,000 kbps, basic has weight 1 and the middle one as its target, and premium has
   weight 3. With a viewer of each on a link, both meet their goals at 4,000 kbps, but the basic one
   misses at 5,000. With 1,000 of each on a core of 3,000,000, enlarging premium's own edge link
   from 1,000,000 to 4,000,000 puts all the basic viewers below their goal. `--needs` shows core as
   short throughout, and the allocation alone gives no hint.
5. **A Stet caller who gives a `headroom_percent` of 100 at run time gets a panic,** and not a
   `Mistake` that they could catch. README.md says so, and every ranged number is the same.

### Seen, and too small to count
- The ticket says that callers who don't set headroom have nothing to change. One who matches
  `Link { name, capacity_kbps }` now gets a compile error that says to add `..`, as any new field
  would cause. Code that builds a `Link` or reads its fields is unaffected.
