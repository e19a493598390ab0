# panels
A judge can compare only a few entries, yet every entry should face comparable competition. This Stet
package deals items into small panels, so that items appear equally often and pairs meet evenly.

Add it with `stet add DIR contest/panels`, where DIR is this folder. Then:

```stet
import contest/panels

fn main() {
  entries: List<Text> = ["bagel", "brioche", "challah", "focaccia", "pretzel", "rye", "scone"]
  design = panels.deal(entries, panel_size: 3, panel_count: 7)
  for panel in design.panels { Console.print(panel.join(", ")) }

  Console.print("{design.balance}")  // perfectly balanced: every pair shares 1 panel
  for entry in design.unconnected() { Console.print("{entry} can't be ranked against the rest") }
}
```

demo/main.stet also shows an uneven design, an unconnected one and a withdrawal.

## Calls
`deal(items, panel_size, panel_count, seed = 0, effort = 100, conflicts = [])` returns a `Design`. Items
can be of any type that can be a Map's key. The same arguments always give the same design, so pass a
fresh `seed` for a fresh draw. `effort` is how long to search, as a percentage of the usual.

| A design's | Is |
|-|-|
| `panels` | The panels, each a list of items |
| `balance` | `:perfect(n)` if every pair shares n panels. `:impossible(obstacle)` if the counting conditions rule that out. Otherwise `:not_found`, and a perfect design may or may not exist |
| `pair_count(a, b)` | How many panels two different items share |
| `pairs()` | Each pair that shares a panel, with its count |
| `groups` | The items, split by which of them chains of comparisons connect, with the largest group first |
| `unconnected()` | The items outside the largest group |
| `method` | Which exact design made the panels, or `:search` if none did. It's `:cut_down(original)` or `:added_to(original)` if the design had panels left out or added, and `:adjusted(original)` if items were moved for conflicts. After any number of withdrawals, it's `:after_withdrawal(original)` |
| `withdraw(item)` | A new design without that item, as Withdrawals describes |

`deal` fails with a `Problem` if an item is repeated, the panel size is under 2 or over the number of
items, the panel count is under 1, or there would be more than 2^32 items or seats. After those
come the refusals of conflicts, below.

`find_obstacle(item_count, panel_size, panel_count)` checks the counting conditions alone, which helps
in choosing a panel count. The seats have to divide evenly among the items, an item's meetings have to
divide evenly among the others, and unless a panel holds every item, there have to be at least as
many panels as items.

## Conflicts
A `Conflict` names a panel, by its position from 0, and an item that it mustn't hold. In peer review,
student i judges panel i, and mustn't get their own essay:

```stet
import contest/panels { Conflict }

fn main() {
  students: List<Text> = ["Ada", "Ben", "Cy", "Dee", "Eli", "Fay", "Gus"]
  own_essays = List.filled_by(students.size, at => Conflict { panel: at, item: students[at] })
  design = panels.deal(students, panel_size: 3, panel_count: 7, conflicts: own_essays)
  for at, panel in design.panels { Console.print("{students[at]} judges {panel.join(", ")}") }

  Console.print("{design.balance}")  // perfectly balanced: every pair shares 1 panel
}
```

The order of the conflicts doesn't matter, and nor do repeats. The *plain design* is the one that the
same arguments give without them.
1. If it breaks no conflict, you get it unchanged.
2. Otherwise, if any order of its panels breaks none, you get them in such an order, with the same
   balance and method.
3. Otherwise it's adjusted, and `method` is `:adjusted(original)`. Items are moved until no conflict is
   broken and appearances differ by at most one. Then it searches for as few groups, and after that as
   even pair counts, as it can find. The search may replace any panel, even of an exact design with only
   a few conflicts.

When the seats don't divide evenly, the conflicts and the seed decide which items get an extra
appearance. Items are moved under numbers that are drawn by lot, so no place in your list of items or
among the panels is favored. The one small exception is an exact design that was added to, where the
items' order moved a chance by up to 1 in 100, with 7 items in 9 panels of 3.

**What "How panels are made" promises about how even the pair counts are, and about the number and size
of the groups, doesn't apply to an adjusted design.** So look at `unconnected()`: two teams that may only
judge each other are two groups. The balance means what it always does, so it's `:not_found`, and not
`:impossible`, if only your conflicts rule out perfect balance.

The search for fewer groups usually connects all that can be, as with categories that a few judges may
cross, but **it doesn't promise the fewest groups that your conflicts allow.** It's likeliest to miss
when there's hardly a seat to spare, and judges are allowed very few items or categories form a long
chain. If items are unconnected, try another `seed` or a higher `effort`, which looks for longer. If
that doesn't help, add panels or let more judges cross. Where the conflicts plainly force the groups,
as with categories that no judge crosses, this search stops at once.

Conflicts that can't be kept are refused with the first of these that applies, whatever the seed and
effort. An item's least share is the seats divided by the items, rounded down, and its greatest share
is that rounded up. Conflicts, panels and items are all named by their positions, from 0.

| `Problem` | Names |
|-|-|
| `:unknown_conflict(at)` | The earliest conflict whose panel or item doesn't exist |
| `:restricted_panel(at)` | The earliest panel that's allowed too few items to fill it |
| `:restricted_item(at)` | The earliest item that's allowed in fewer panels than its least share |
| `:under_shares(positions)` or `:over_shares(positions)` | Some items, in order, that together can't get their least shares, or must get more than their greatest. A smaller such set may exist |

With a few conflicts for each panel, time and memory grow with the meetings, as the plain design's do,
and not with the items times the panels. So twice the panels take about twice as long. Reordering usually
adds little. Adjusting took up to ten times as long as a large plain design that was searched for, and
up to 70 times as long as an exact one, which is very quick to build. Even pair counts win over speed
there, and a lower `effort` cuts the search for them short. There are two exceptions, both where a panel
holds most of the items, so that very few panels fit each position:
- Up to about 2,000 such panels can take a second or so, however quick the plain design is.
- Beyond about 100,000, the search for an order starts to grow with the square of the panels.

| Items | Panels | Conflicts | Took | Plain |
|-|-|-|-|-|
| 100,000 | 100,000 of 5 | Peer review, or teams of five | 0.4 s | 0.4 s |
| 4,161 | 4,161 of 65, a plane | Peer review | 0.25 s | 0.25 s |
| 100,000 | 100,000 of 5 | Two items are allowed only in the same five panels | 1.2 s | 0.4 s |
| 100,000 | 100,000 of 5 | Five items are, so they can't be connected | 2.8 s | 0.4 s |
| 999 | 166,167 of 3, a triple system | Two items are allowed only in the same 499 | 0.6 s | 0.05 s |
| 9 | 240,000 of 3, a triple system | Each half of the panels bars three items | 3.3 s, or 0.9 s at effort 0 | 0.05 s |
| 57 | 22,800 of 49 | Five at random for each panel | 3 s, or 0.5 s at effort 0 | 0.1 s |
| 57 | 45,600 of 49 | The same, at effort 0 | 1 s | 0.2 s |
| 57 | 228,000 of 49 | The same, at effort 0 | 8 s | 1 s |
| 57 | 228,000 of 49 | Five for each, which can only just be kept by reordering | 16 s | 1 s |
| 3,000 | 1,000 of 4 | 2,800,000, in 20 categories that one judge from each may cross | 0.9 s | 0.001 s |
| 4,000 | 2,000 of 2 | 4,000,000, which leave one fair dealing | 15 s | 0.002 s |

## Withdrawals
If an entry drops out after the panels have gone out, `withdraw` returns a new design without it. The
old design stays as it was, the remaining items keep their order, and you can withdraw another.

```stet
import contest/panels

fn main() {
  entries: List<Text> = ["bagel", "brioche", "challah", "focaccia", "pretzel", "rye", "scone"]
  before = panels.deal(entries, panel_size: 3, panel_count: 7)
  after = before.withdraw("bagel")
  for at, panel in after.panels {
    if panel != before.panels[at] { Console.print("judge {at + 1} now has {panel.join(", ")}") }
  }

  Console.print("{after.method}")  // a triple system, after a withdrawal
}
```

Each panel that held the item gets a stand-in in the same seat, and the other seats stay as they are.
Those panels are taken in order, counting the stand-ins already seated. Of the remaining items that
aren't in the panel and have no conflict with it, the stand-in is the one with the fewest appearances.
A tie goes to the one whose pair counts with the panel's other items have the smallest sum, and then
to the earliest.

Appearances still differ by at most one. Where those stand-ins would break that, others are chosen.
If no choice of stand-ins would do, as when an item that needs another seat is already in every panel
that has one free, other seats change too. That's rare without conflicts, but **compare the panels, as
above, to see which judges to tell.**

If the design is one group and the stand-ins would split it, others are chosen that keep one group, even
appearances and the conflicts. Without conflicts there always are some. **With conflicts there may be
none, and the search for them is limited, so it can miss some.** Then the first choices stay, and the
design splits. No other seat changes for the sake of a group.

The balance, the pair counts and the groups are worked out afresh, for the remaining items. **What the
next section promises about how even the pair counts are, and about the number and size of the groups,
doesn't apply after a withdrawal.** So look at `unconnected()` again, if there are conflicts or there were
several groups.

`withdraw` fails with `:unknown_item` if the item isn't in the design, or else with `:too_few_items` if
too few would remain to fill a panel. Otherwise it fails only if no fair dealing of the remaining items
keeps the conflicts, with one of the refusals in the table above. That names items by their positions
in the `items` of the design that you tried to withdraw from.

Time grows with the number of meetings. A withdrawal took 0.1 s from 100,000 items in 100,000 panels of
5, 3.5 s from the plane of 10,303, and 7 s from a million items in 2,000,000 panels of 5.

## How panels are made
If the counting conditions are met, it looks for an exact design, and repeats it as needed:
- Every possible panel, such as a round robin.
- A triple system. Panels of three are always perfect when the conditions are met.
- For a prime power q, an affine plane (q² items in panels of q) or a projective plane (q² + q + 1
  items in panels of q + 1).
- The complement of one of those, whose panels hold the items that the original's leave out.

An exact design is also used when it nearly fits:
- With one panel more or one fewer than it has, pair counts differ by at most one.
- So they do for q² items in any number of panels of q, which get just as many of an affine plane's
  lines as they need.
- With any other number of panels above an exact design's, it takes the largest that fits, and deals
  just the panels left over. If searching for the whole design gives more even pair counts, which
  means a smaller sum of their squares, it returns that instead. So it may search twice.

Otherwise it searches: it builds panels greedily, and swaps items until the pair counts differ by at
most one or its effort is spent. That often finds small perfect designs, but it doesn't promise the
best design. Last, it joins separate groups.

Items are unconnected only if there are too few panels to connect them: when
`panel_count * (panel_size - 1) < item_count - 1`. Then the largest group is as large as the numbers
allow, the groups are as few as possible, and no pair meets twice. The seed decides which items are
left out, but not how many.

Time grows with the number of meetings, which is the panels times the pairs in each:

| Items | Panels | Took |
|-|-|-|
| 100 | 300 of 6 | 0.15 s |
| 1,000 | 10,000 of 8 | 1 s |
| 10,303 | 10,303 of 102, a plane | 1.4 s |
| 1,000,000 | 2,000,000 of 5 | 14 s |
| 5,000 | 300,000 of 10 | 220 s. A search this crowded spends all its effort, so lower `effort` to wait less |
| 10,000 | 1,000 of 100 | Over 4 minutes, for the same reason |

So does memory, by about 100 bytes a meeting: the million items took 2 GB. `deal` doesn't refuse a
request that's too large for the machine.

## What's proved
These are proved of every design that `deal` returns, at any size:
- There are as many panels as you asked for, each is of the right size and repeats no item, and the
  items' appearances differ by at most one.
- No panel holds an item that it has a conflict with. The rest of this list holds with conflicts too.
- `pair_count` is the number of panels that two items really share, and is none for anything but two
  different items of the design.
- `pairs()` lists every pair that shares a panel and no other, once each, in the items' order and with
  its true count.
- Each item is in exactly one of the `groups`, two items are in the same group exactly when a chain of
  shared panels connects them, and larger groups come first.
- `unconnected()` lists every item that no chain connects to the first group and no other, once each.
- The balance is `:perfect(n)` exactly when every pair shares n panels.
- The balance is `:impossible` only if no panels of that size and number could be perfectly balanced,
  and the obstacle that it names is a condition that the numbers really break. The same goes for an
  obstacle from `find_obstacle`. It's `:not_found` only if the numbers meet the counting conditions.

It's also proved that `deal` and `find_obstacle` refuse just the requests listed above, and that the
`Problem` which they name is one that the request has. A dealing is *fair* if it meets the first rule in
this list. Conflicts that name real panels and items are refused only if no fair dealing at all keeps
them, so that can't depend on the seed or the effort. The refusal is the first in its table that
applies, and names the earliest conflict, panel or item. No call runs forever.

The list above is also proved of every design that `withdraw` returns, for the remaining items and the
conflicts that were first given. Its items are the old ones in order, less the withdrawn one, which is
in no panel, pair or group. `withdraw` always ends, refuses just what's listed under Withdrawals, and
gives a reason that's true. Nothing is proved about how many panels a withdrawal changes.

**Where the proofs stop**
- **Types of item.** Stet proves generic code one type at a time. The proofs cover Int, Text, and one
  record, tuple, variant and list, which proved.stet names. Other types run the same code, unproved.
- **Panics.** `find_obstacle`, `pair_count`, `pairs()` and `unconnected()` are proved never to panic.
  So is `deal`, except in nine functions that its claim lists, where no kind of panic is ruled out.
  Eight, including the search's main loop, add up pair counts and scores. Scoring is tested for
  overflow at the largest counts allowed. The other looks for a finite field, and is tested for every
  order that a plane, or part of one, can have within the limits. `withdraw` is proved never to
  panic except in two of the eight.
- **Time and memory.** Nothing proves how soon a call ends, or that it has enough memory.
- **Libraries.** The proofs rely on the claims of Stet's std, graph and random.

`stet prove` in a program that imports this package proves some of these again, which takes about 40
seconds the first time.

**Only tested**
- **Even pair counts.** The exact designs are perfect, and are used when they fit or nearly fit. Pair
  counts are as even as "How panels are made" says, and no less even than the search alone would give.
- **Few groups.** The groups are as few, and the first as large, as the numbers allow.
- **Conflicts.** When the plain design is kept, reordered or adjusted. Their order and repeats don't
  matter, and a refusal names the same items at any seed. Categories that a few judges cross come out as
  one group.
- **An even draw.** The order of the items and the judges doesn't change an item's chance of an extra
  appearance. That's counted over 1,000 seeds, so a very small bias wouldn't show.
- **Withdrawals.** Which stand-ins are picked, and that other seats change only if no choice of
  stand-ins is fair. One group stays one without conflicts, and with them in each small design where
  any stand-ins allow it.
- **Details.** `method`, what the seed does, the order within a group and among groups of equal size,
  which obstacle is named when there are several, and the words that anything is printed in.

The first two don't hold for a design that was adjusted for conflicts or has had a withdrawal. Its pair
counts and groups are proved to be truly reported, but a more even or better connected design may exist.

The tests compare designs of up to 300 items with slow, plain versions. test/large.stet deals larger
ones and withdraws from them, and works out the pairs and the groups again for up to 100,000 items.
test/conflict_times.stet times conflicts that are hard to keep, and test/importer.sh runs the examples
above from a new project. slow/draws.stet counts extra appearances at the usual effort, and is run by hand.
