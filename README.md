# panels
A judge can compare only a few entries, yet every entry should face comparable competition. This Stet
package deals items into small panels, so that items appear equally often and pairs meet evenly.

Add it with `stet add DIR contest/panels`, where DIR is this folder. Then:

```stet
import contest/panels

fn main() {
  entries: List<Text> = ["bagel", "brioche", "challah", "focaccia", "pretzel", "rye", "scone"]
  design = panels.deal(entries, panel_size: 3, panel_count: 7)
  for panel in design.panels { Console.print(panel.join(", ")) }

  Console.print("{design.balance}")  // perfectly balanced: every pair shares 1 panel
  for entry in design.unconnected() { Console.print("{entry} can't be ranked against the rest") }
}
```

demo/main.stet also shows an uneven design and an unconnected one.

## Calls
`deal(items, panel_size, panel_count, seed = 0, effort = 100)` returns a `Design`. Items can be of any
type that can be a Map's key. The same arguments always give the same design, so pass a fresh `seed`
for a fresh draw. `effort` is how long to search, as a percentage of the usual.

| A design's | Is |
|-|-|
| `panels` | The panels, each a list of items |
| `balance` | `:perfect(n)` if every pair shares n panels. `:impossible(obstacle)` if the counting conditions rule that out. Otherwise `:not_found`, and a perfect design may or may not exist |
| `pair_count(a, b)` | How many panels two different items share |
| `pairs()` | Each pair that shares a panel, with its count |
| `groups` | The items, split by which of them chains of comparisons connect, with the largest group first |
| `unconnected()` | The items outside the largest group |
| `method` | Which exact design made the panels, or `:search` if none did. It's `:cut_down(original)` or `:added_to(original)` if the design had panels left out or added |

`deal` fails with a `Problem` if an item is repeated, the panel size is under 2 or over the number of
items, the panel count is under 1, or there would be more than 2^32 items or seats.

`find_obstacle(item_count, panel_size, panel_count)` checks the counting conditions alone, which helps
in choosing a panel count. The seats have to divide evenly among the items, an item's meetings have to
divide evenly among the others, and unless a panel holds every item, there have to be at least as
many panels as items.

## How panels are made
If the counting conditions are met, it looks for an exact design, and repeats it as needed:
- Every possible panel, such as a round robin.
- A triple system. Panels of three are always perfect when the conditions are met.
- For a prime power q, an affine plane (q² items in panels of q) or a projective plane (q² + q + 1
  items in panels of q + 1).
- The complement of one of those, whose panels hold the items that the original's leave out.

An exact design is also used when it nearly fits:
- With one panel more or one fewer than it has, pair counts differ by at most one.
- So they do for q² items in any number of panels of q, which get just as many of an affine plane's
  lines as they need.
- With any other number of panels above an exact design's, it takes the largest that fits, and deals
  just the panels left over. If searching for the whole design gives more even pair counts, which
  means a smaller sum of their squares, it returns that instead. So it may search twice.

Otherwise it searches: it builds panels greedily, and swaps items until the pair counts differ by at
most one or its effort is spent. That often finds small perfect designs, but it doesn't promise the
best design. Last, it joins separate groups.

Items are unconnected only if there are too few panels to connect them: when
`panel_count * (panel_size - 1) < item_count - 1`. Then the largest group is as large as the numbers
allow, the groups are as few as possible, and no pair meets twice. The seed decides which items are
left out, but not how many.

Time grows with the number of meetings, which is the panels times the pairs in each:

| Items | Panels | Took |
|-|-|-|
| 100 | 300 of 6 | 0.15 s |
| 1,000 | 10,000 of 8 | 1 s |
| 10,303 | 10,303 of 102, a plane | 1.4 s |
| 1,000,000 | 2,000,000 of 5 | 14 s |
| 5,000 | 300,000 of 10 | 220 s. A search this crowded spends all its effort, so lower `effort` to wait less |
| 10,000 | 1,000 of 100 | Over 4 minutes, for the same reason |

So does memory, by about 100 bytes a meeting: the million items took 2 GB. `deal` doesn't refuse a
request that's too large for the machine.

## What's proved
These are proved of every design that `deal` returns, at any size:
- There are as many panels as you asked for, each is of the right size and repeats no item, and the
  items' appearances differ by at most one. That's proved of each exact design, whether whole, cut down
  or added to, and of the greedy build, the swaps, the joining of groups and the build for too few
  panels. `deal` also checks it on every call, and that check is proved to pass.
- `pair_count` is the number of panels that two items really share, and is none for anything but two
  different items of the design.
- `pairs()` lists every pair that shares a panel and no other, once each, in the items' order and with
  its true count.
- Each item is in exactly one of the `groups`, two items are in the same group exactly when a chain of
  shared panels connects them, and larger groups come first.
- `unconnected()` lists every item that no chain connects to the first group and no other, once each.
- The balance is `:perfect(n)` exactly when every pair shares n panels.
- The balance is `:impossible` only if no panels of that size and number could be perfectly balanced,
  and the obstacle that it names is a condition that the numbers really break. The same goes for an
  obstacle from `find_obstacle`. It's `:not_found` only if the numbers meet the counting conditions.

It's also proved that `deal` and `find_obstacle` refuse just the requests listed above, and that the
`Problem` which they name is one that the request has. No call runs forever.

**Where the proofs stop**
- **Types of item.** Stet proves generic code one type at a time. The proofs cover Int, Text, and one
  record, tuple, variant and list, which proved.stet names. Other types run the same code, unproved.
- **Panics.** `find_obstacle`, `pair_count`, `pairs()` and `unconnected()` are proved never to panic.
  So is `deal`, except in nine functions that its claim lists, where no kind of panic is ruled out.
  Eight, including the search's main loop, add up pair counts and scores. Scoring is tested for
  overflow at the largest counts allowed. The other looks for a finite field, and is tested for every
  order that a plane, or part of one, can have within the limits.
- **Time and memory.** Nothing proves how soon a call ends, or that it has enough memory.
- **Libraries.** The proofs rely on the claims of Stet's std, graph and random.

`stet prove` in a program that imports this package proves some of these again, which takes about 20
seconds the first time.

**Only tested:** that the exact constructions are perfect and are used when they fit or nearly fit,
`method`, how even the pair counts are, that no design is less even than the search's, that the groups
are as few and the first as large as possible, the order within a group and among groups of equal
size, which obstacle is named when there are several, what the seed does, and the words that a balance,
a method or a problem is printed in. The tests compare designs of up to 300 items with slow, plain
versions. test/large.stet deals larger ones, and works out the pairs and the groups again for up to
100,000 items. test/importer.sh runs the example above from a new project.
