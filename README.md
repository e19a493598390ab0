# panels
A judge can compare only a few entries, yet every entry should face comparable competition. This Stet
package deals items into small panels, so that items appear equally often and pairs meet evenly. It uses
an exact design, such as a round robin, a triple system or a finite plane, when one fits or nearly fits.
Otherwise it searches for good panels, which may not be the best possible.

## Dealing panels
Add the package with `stet add DIR contest/panels`, where DIR is this folder. This program gives each of
seven judges three entries:

```stet
import contest/panels

fn main() {
  entries: List<Text> = ["bagel", "brioche", "challah", "focaccia", "pretzel", "rye", "scone"]
  design = panels.deal(entries, panel_size: 3, panel_count: 7)
  for panel in design.panels { Console.print(panel.join(", ")) }

  Console.print("{design.balance}")  // perfectly balanced: every pair shares 1 panel
  for entry in design.unconnected() { Console.print("{entry} can't be ranked against the rest") }
}
```

The full call is `deal(items, panel_size, panel_count, seed = 0, effort = 100, conflicts = [])`. Items can
be of any type that can be a Map's key. No panel repeats an item, and the items' appearances differ by at
most one. The same arguments always give the same design, so pass a fresh `seed` for a fresh draw. The
`effort` says how hard to search, as a percentage of the usual.

You get back a `Design`, which tells you these things:
- `panels` lists the items of each panel.
- `balance` is `:perfect(n)` if every pair shares n panels, and `:impossible(obstacle)` if the numbers rule
  that out. Otherwise it's `:not_found`, and a perfect design may or may not exist.
- `pair_count(a, b)` says how many panels two items share, and `pairs()` lists each pair that shares any.
- `groups` splits the items by which of them chains of comparisons connect, with the largest group first.
- `unconnected()` lists the items outside the largest group.
- `method` says how the panels were made. core/method.stet explains its cases.

**Check `unconnected()`, because those items can't be ranked against the rest.** Without conflicts, `deal`
connects every item as long as `panel_count * (panel_size - 1) >= item_count - 1`.

Perfect balance needs three counting conditions. The seats have to divide evenly among the items, an
item's meetings have to divide evenly among the others, and unless a panel holds every item, there have
to be at least as many panels as items. To help you choose a panel count,
`find_obstacle(item_count, panel_size, panel_count)` checks these without dealing.

`deal` fails with a `Problem` if an item is repeated, the panel size is under 2 or over the number of
items, the panel count is under 1, or there would be more than 2^32 items or seats.

## Conflicts
A `Conflict` names a panel, by its position from 0, and an item that it mustn't hold. In peer review,
each student judges one panel, and mustn't get their own essay:

```stet
import contest/panels { Conflict }

fn main() {
  students: List<Text> = ["Ada", "Ben", "Cy", "Dee", "Eli", "Fay", "Gus"]
  own_essays = List.filled_by(students.size, at => Conflict { panel: at, item: students[at] })
  design = panels.deal(students, panel_size: 3, panel_count: 7, conflicts: own_essays)
  for at, panel in design.panels { Console.print("{students[at]} judges {panel.join(", ")}") }

  Console.print("{design.balance}")  // perfectly balanced: every pair shares 1 panel
}
```

The *plain design* is the one that the same arguments give without conflicts. You get it unchanged if it
breaks no conflict, or else with its panels reordered if any order breaks none. Otherwise items are moved,
and `method` is `:adjusted(original)`.

**An adjusted design can be less even, and can leave items unconnected that another design would
connect.** That's likeliest when there are few seats to spare and judges are allowed few items. If it
happens, try another `seed` or a higher `effort`. If that doesn't help, add panels or drop some conflicts.

When the seats don't divide evenly, the conflicts and the seed decide which items are dealt an extra
appearance, and the order of your items and judges doesn't. There is one small exception. When panels
are added to an exact design and there are conflicts, the items' order can move a chance slightly. With 7
items in 9 panels of 3, it moved one by up to 1 in 100.

If the conflicts can't be kept, `deal` fails with the first of these problems that applies. Each one gives
positions from 0. An item's least share is the seats divided by the items, rounded down, and its greatest
share is that rounded up.
1. `:unknown_conflict(at)` names the earliest conflict whose panel or item doesn't exist.
2. `:restricted_panel(at)` names the earliest panel that's allowed too few items to fill it.
3. `:restricted_item(at)` names the earliest item that's allowed in fewer panels than its least share.
4. `:under_shares(positions)` names items that together can't get their least shares, or
   `:over_shares(positions)` names items that together must get more than their greatest.

## Withdrawals
If an entry drops out after the panels have gone out, `withdraw` returns a new design without it, and
leaves the old one as it was:

```stet
import contest/panels

fn main() {
  entries: List<Text> = ["bagel", "brioche", "challah", "focaccia", "pretzel", "rye", "scone"]
  before = panels.deal(entries, panel_size: 3, panel_count: 7)
  after = before.withdraw("bagel")
  for at, panel in after.panels {
    if panel != before.panels[at] { Console.print("judge {at + 1} now has {panel.join(", ")}") }
  }

  Console.print("{after.method}")  // a triple system, after a withdrawal
}
```

Each panel that held the item gets a stand-in in the same seat, which is usually the allowed item with the
fewest appearances. Conflicts are still kept, and appearances still differ by at most one. If no stand-ins
can manage that, other seats change too, so **compare the panels to see which judges to tell.**

The balance, pair counts and groups are worked out again, and may be worse. Without conflicts, a design
that was one group stays one. **With conflicts it can split, so check `unconnected()` again.**

`withdraw` fails with `:unknown_item` if the item isn't in the design, or else with `:too_few_items` if too
few would remain to fill a panel. If the remaining items can't keep the conflicts, it fails with problem
2, 3 or 4 above, and gives positions in the `items` of the design that you tried to withdraw from.

## What's proved and what's only tested
These are proved of every design that `deal` or `withdraw` returns, at any size:
- The dealing is *fair*. There are as many panels as you asked for, each is of the right size and repeats
  no item, and the items' appearances differ by at most one.
- No panel holds an item that it has a conflict with.
- The pair counts are true, and `pairs()` lists just the pairs that meet, once each, in the items' order.
- Each item is in one group, and two are in the same group exactly when a chain of shared panels connects
  them. Larger groups come first, and `unconnected()` lists just the items outside the first.
- The balance is `:perfect(n)` exactly when every pair shares n panels. It's `:impossible` only if no
  panels of that size and number could be perfect, and `:not_found` only if the counting conditions are
  met. Any obstacle that's named, here or by `find_obstacle`, is a real one.
- A withdrawn item is in no panel, pair or group, and the other items keep their order.

It's also proved that every call ends, that just the requests described above are refused, and that the
reason given is true. Conflicts that name real panels and items are refused only if no fair dealing keeps
them, whatever the seed and effort.

The proofs cover items of the types Int and Text, and of one record, tuple, variant and list, which
proved.stet names. Other types run the same code, unproved. Panics are ruled out except in nine functions
that the claim on `deal` lists. Eight of them add up counts and scores, and one looks for a finite field.
The proofs rely on the claims of Stet's std, graph and random. The first `stet prove` in your own project
repeats some of them, which can take a minute.

These are only tested, mostly against a slow model:
- Exact designs are perfect, and are used when they fit or nearly fit. A plain design is at least as even
  as the search alone would make it, and has as few groups as the numbers allow.
- The plain design is kept or reordered whenever the conflicts allow that.
- The order of the items and judges doesn't affect who gets an extra appearance. That's counted over 1,000
  seeds, so a very small bias wouldn't show.
- A withdrawal picks the right stand-ins, changes other seats only if it must, and keeps one group.
- The `method`, the effect of the seed, the order of ties and the printed messages are right.

## Time and memory
Neither is proved. Both usually grow with the number of meetings, which is the panels times the pairs in
each, even with a few conflicts for each panel. Allow about 100 bytes for a meeting, because **`deal`
doesn't refuse a request that's too large for your machine.**

| Items | Panels | Conflicts | Time to deal |
|-|-|-|-|
| 100 | 300 of 6 | None | 0.3 s |
| 100,000 | 100,000 of 5 | None, or peer review | 0.4 s |
| 1,000,000 | 2,000,000 of 5 | None | 14 s |
| 10,000 | 1,000 of 100 | None | Minutes, or 10 s at effort 0 |
| 10,303 | 10,503 of 102 | None | 1.3 s, or 30 s at effort 0 |
| 57 | 22,800 of 49 | Five for each panel | 3 s, or 0.5 s at effort 0 |

A lower `effort` often shortens a long search, but **it can also take longer.** If the panels that are added
to an exact design come out uneven, `deal` searches for the whole design as well, to compare the two.

Adjusting for conflicts has taken up to 70 times as long as a quick plain design. If panels hold most of
the items, conflicts can cost a second even with 2,000 panels, and beyond about 100,000 the time grows with
the square of the panels. A withdrawal from 100,000 items takes under a second. But where a few items with
conflicts fill tens of thousands of panels, its time can grow with the square too, and 120,000 took 36 s.

NOTES.md has the finer rules, and demo/main.stet is a longer example.
