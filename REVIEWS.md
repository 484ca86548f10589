# Reviews

## 2027-01-09: independent review

### Tried
- 6,000 random scenarios through the command, against a separate model in exact fractions that
  follows each viewer. They had many ties, and rates and weights near the largest. All agreed.
- Five minutes of `stet test --for`, and four planted slips in what's only tested: the link that's
  named, a `Mistake`'s kind, a table's columns and strict reading. The tests caught each slip.
- Odd JSON (cut short at every byte, doubled, deeply nested, a byte-order mark, numbers of every
  form), odd names, a folder, a link, a full disk, and closed input and output.
- Sizes: 100,000 groups in chains and 12-link meshes took under a second, a million groups 1.3 s,
  and 100,000 groups with 200 qualities 2.5 s.
- What each of `allocate`'s claims permits. Together they leave it no choice, except which link to
  name when several are full. No allocation was found that breaks SPEC.md.

### Bugs
1. **No other project could use the library. Fixed.** SPEC.md asks for a library, but `stet add` of
   this folder failed, as did an import by path. Once it could be added, `stet prove` failed in the
   caller's project, on one of the library's lemmas. test/caller.sh now tries both.

### Put to the owner, and since settled
The owner kept all of these as they are, and NOTES.md has them as rules. The minimum quality is 800
kbps in each.
1. **Many tiny groups can crowd out a large one.** One group of 1,000 and 1,000 groups of one share
   a link with room for 1,000. The large group gets 1 viewer in, and the single viewers get 999.
   With one group of 5,000, 1,000 groups of five and room for 5,000, it's 40% against 60%. Upgrades
   lean the same way. The claims permit it, as their "give or take one viewer" is for each group.
   Sharing by viewer would need a lottery, or a way to count small groups together.
2. **A plan buys nothing at admission.** With room for half, a group of weight 100 loses 500 of its
   1,000 viewers, as does one of weight 1. The alternative is to refuse lighter plans first.
3. **Admission is even, and doesn't admit the most viewers that it could.** Three links each have
   room for 1,000, and a group of 1,000 of their own. A group of 10,000 crosses all three. Then
   1,182 viewers are admitted, where 3,000 could be if that group were shut out.
4. **One limiting link is named, though another may be just behind it.** A group of 2,000 crosses
   links with room for 1,000 and 1,001. The first is named, but making it ten times larger admits
   only one more viewer. The spare figures show this. The alternative is to list every full link.
5. **A heavy plan can hold a light one at the minimum.** With qualities of 800, 2,500, 5,000 and
   15,000 kbps, weight 7 gets everyone to 15,000 before weight 1 gets anyone to 2,500. Counting
   weights in steps would change that.
6. **A group with `"links": []` gets its best quality, and is charged to no link,** with no warning.
   If a route is never really empty, it would be safer to reject one.
7. **Only Stet can call the library directly.** Other languages go through the command's `--json`.

### Seen, and too unlikely to count
- Time can grow with the square of a route's length. One made-up route of 40,000 links took 39 s.
- In the tables, a link that's named "-" looks like no limit. `--json` tells them apart.

## 2027-01-09: second review, after the needs and headroom

**No bug was found.**

### Tried
- 10,000 random scenarios through the command, against a new model in exact fractions that follows
  each viewer: the allocation and the needs, as tables and as JSON. They had headroom, targets, many
  ties and numbers near the largest, and 1,076 had a need that's too large. All agreed. Ordering
  just the needs then met every goal.
- Twenty odd values of `headroom_percent`, misspelled and repeated fields, odd names and encodings,
  and JSON that's cut short, doubled, nested or the command's own output. Also a slow pipe, a
  symbolic link, a full disk, and closed input and output.
- Twenty large events, with and without `--needs`. 100,000 groups on trees and chains took under a
  second, whatever the groups' sizes and order. A million groups took 3 s, 200 qualities 3 to 4 s,
  and routes of 100 links 3 to 8 s.
- A caller's project: 100,000 groups in a test and in a build, a round trip through JSON,
  `stet prove` and `stet prove deps`.
- Each sentence that README.md calls proved, against its claims. Only the words on `set_by` said
  more than they do (see 2).

### Put to the owner, and since settled
The program did what the tickets and NOTES.md said in each of these, but a user could be hurt.
`admit_kbps` now includes headroom, and the owner kept the other four as they are.
1. **A link that's ordered at its `admit_kbps` still refuses viewers, if it has headroom.** In
   examples/targets.json, give island 10% headroom and its `admit_kbps` of 2,400,000. It refuses 300
   of 3,000 viewers. No figure gives the 2,666,667 that would admit them, though the next column,
   `needed_kbps`, does include headroom. This was an open question in NOTES.md.
2. **Lowering the target of the `set_by` group may save almost nothing.** In examples/targets.json,
   core's need of 90,000,000 is set by city-web. With city-web's target at 360p it's 89,994,900,
   because island is just behind. With island's lowered too, it's 44,500,000. The alternative is to
   name every group whose goal is in that last turn.
3. **One viewer can double a need.** Add to that example a group of one basic viewer on core, with
   the target 4k. Core's need goes from 90,000,000 to 207,535,000, since everyone who's due earlier
   is upgraded first. `set_by` does name that group.
4. **Buying part of what's short can make things worse,** as README.md warns. The qualities here are
   1,000, 2,000 and 4,000 kbps, basic has weight 1 and the middle one as its target, and premium has
   weight 3. With a viewer of each on a link, both meet their goals at 4,000 kbps, but the basic one
   misses at 5,000. With 1,000 of each on a core of 3,000,000, enlarging premium's own edge link
   from 1,000,000 to 4,000,000 puts all the basic viewers below their goal. `--needs` shows core as
   short throughout, and the allocation alone gives no hint.
5. **A Stet caller who gives a `headroom_percent` of 100 at run time gets a panic,** and not a
   `Mistake` that they could catch. README.md says so, and every ranged number is the same.

### Seen, and too small to count
- The ticket says that callers who don't set headroom have nothing to change. One who matches
  `Link { name, capacity_kbps }` now gets a compile error that says to add `..`, as any new field
  would cause. Code that builds a `Link` or reads its fields is unaffected.

## 2027-01-09: third review, where the second didn't look

**No bug was found.**

### Tried
- 5,000 random scenarios with many ties, and groups of up to 10^14 viewers, each changed in ways
  that shouldn't matter: qualities, plans and links reordered, all weights multiplied, and the whole
  put inside an unrelated event. Each link was also given a twin, later on the route, which must
  never be named. No group's answer or link's figure changed. Cutting each link to what it used kept
  every ceiling, and every group that missed its goal was limited by a link that `--needs` calls
  short.
- 60,000 scenarios with damaged or oddly written JSON, against a separate reader of README.md's
  format. The command accepted just the 7,903 that are valid, and read them the same way. It
  rejected each of the others with 1 and a one-line message.
- Both of those again on the program that `stet release` builds, with the same results.
- Odd options, a file name that isn't UTF-8, a named pipe, and input and output that don't block.
- 25 large events, such as meshes with every link at its need, a kilobit short or exactly full,
  50,000 qualities, 300,000 unused links, and long or wide names. All took under 2 s but one, built
  to be slow with 20-link routes and groups of 10^15 viewers, which took 6 s.
- A caller's project: 2,000 tasks at once, 10^18 viewers in a test, generated scenarios, and a
  Python package built on the library and called from eight threads. Its 2,000 answers matched the
  command's.

### Put to the owner, and since settled
The program follows its policy in each of these, but a user could be hurt. The answers stay, and
README.md now warns of all four.
1. **One kilobit in a quality's rate can swing the answer.** Round rates and weights often tie, and
   the least change decides who takes the whole turn. In examples/targets.json, make 4k 15,001 kbps
   in place of 15,000. City-tv goes from 1,127 viewers at 4k to none, and city-web from 1,692 at
   1080p to 6,200. With basic's target at 1080p, core needs 127,500,000 if 4k is 15,001, but
   207,500,000 if it's 15,000. So an order that's based on an estimated rate can be far too small.
   README.md could warn of that.
2. **Enlarging a limiting link can refuse more viewers in all.** At 800 kbps, links a, b and c each
   have room for 1,000, and a group of 1,000 of their own. A group of 10,000 crosses all three, and
   is limited by a fourth link with room for 100. In all, 10,200 are refused. Give that link room
   for 1,000, and 11,818 are. This follows from even admission, which is settled, but README.md only
   warns that a larger link can cost viewers their goal, and not their place.
3. **Offering another quality can put viewers below their goal, though it's nobody's target.** Add
   1440p at 7,000 kbps to examples/targets.json. Core's need goes from 90,000,000 to 106,000,000,
   and 295 of city-web's viewers drop to 360p.
4. **A Stet caller who reads a `Scenario` with `json.decode` loses a misspelled limit silently.**
   With `"headroom": 10` for `"headroom_percent": 10`, a link of 201 kbps carried 201 in place of
   179. The command rejects that, as it uses `json.decode_strict`. README.md doesn't tell callers to.

### Seen, and too small to count
- A caller can write an `Allocation` or a `Share` as JSON, but a `LinkLoad` by itself is a compile
  error.
- A whole number that's written `1e8` or `100000000.0` is rejected, with a message that says why.
