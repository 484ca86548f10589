# A map of the source

Callers use [shares.stet](../shares.stet). A scenario comes in by name, is worked on by position,
and goes out by name again.

## Words

| Word | Meaning |
|-|-|
| ladder | The scenario's qualities, sorted from the minimum up |
| rank | A position on the ladder, so the minimum quality has rank 0. The rules use ranks |
| level | Where a viewer stands in the climb. Level 0 is for those who aren't admitted, so a quality's level is its rank plus 1 |
| step | A group's chance to move viewers up to a level from the one below |
| move | One viewer taking one step |
| turn | The steps that tie, and so share what's spare |
| load | What a link carries, which never includes its headroom |
| need | The least capacity that leaves room, after headroom, for a link's *goal load*: what it would carry as its last viewer reached their goal |

## The code that runs

| File | Its job |
|-|-|
| scenario.stet, units.stet | The types that a caller fills in, and `Mistake` |
| checking.stet | Finds mistakes, and turns names into the positions of a `Network` |
| headroom.stet | Converts between a link's capacity and what it may carry |
| climb.stet | Allocates, by raising the groups a turn at a time |
| links.stet | Shares the spare capacity within one turn |
| allocation.stet | Puts the climb's outcome into names and rates |
| needs.stet | Follows the policy as if no link were ever full |
| figures.stet | Makes the figures of `needs_of` from that |
| shares/ | The command, and the tables that it prints |

## What's claimed

None of this runs. To judge what's proved, start at the claims in shares.stet, and read these.

| File | What it states |
|-|-|
| rules.stet | The rules about one call of `allocate` |
| need_rules.stet | The rules about one call of `needs_of` |
| laws.stet | The rules that compare two calls, such as that ordering each link's need is enough |
| turns.stet | The order in which moves are due, which all three rely on |

## Why it's true

Each file in proofs/ is a part of one module. You only need them when a proof fails.

| Module | Its files in proofs/ | What they show |
|-|-|-|
| checking | checking | How a network matches its scenario |
| links | links, sharing | Serving many viewers at once is as fair as serving them one at a time |
| climb | climb, turns | Every viewer is accounted for, and the turns are kept |
| allocation | allocation, fairness | Those two results carry over to rules.stet. An `Answer` holds both forms |
| events | harm | The rules about two groups follow from the other rules |
| needs | needs | Its shortcuts follow the order of moves |
| figures | figures | That carries over to need_rules.stet |
| laws | loads, goals, padding | A need is enough, and isn't padded |
| laws | admission | So is an admit figure |
| laws | same_network | Targets change nothing, and headroom is just a lower capacity |
| turns | order | General facts about the order of moves |
| rules | ceilings | General facts about counting viewers by their ceilings |

Two more modules serve only the proofs. sums.stet has general facts about sums and positions.
events.stet has `Event`, a scenario with its allocation, for the proofs that start from the rules.

## Tests

A module's own tests are beside it, and shares.tests has the library's worked cases. In test/,
generated.tests tries random scenarios against the slow models in models.tests, and the scripts try
the built command and a caller's project. A slow model or a spec function stays separate from the
code that it checks, however alike they look.
