# Notes

## Open questions
- **What are "items that no chain of comparisons connects"?** Connection holds between two items, so
  the package returns every connected group, and calls the items outside the largest one unconnected.
- **Are panels of one item, or no panels at all, a design?** Every pair would share zero panels, which
  is "perfectly balanced" by the letter and compares nothing. Both requests are refused.
- **Should an exact design be used when it nearly fits?** It's used only for a whole number of copies,
  and anything else is searched for. 49 items in 56 panels of 7 are perfect, but in 55 panels about 100
  pairs meet twice. Leaving one panel out of the plane would repeat no pair.
- **May two judges get the same panel when that could be avoided?** They may. For many even numbers of
  items, the triple system has most of its panels twice: 16 items in 80 panels get 50 different ones.
  The pairs are perfectly balanced all the same. Avoiding it would take other constructions.
- **With too few panels to connect every item, should the largest group be as large as it can be?** Only
  the number of groups is made as small as possible. 1,000 items in 450 panels of 3 leave 423
  unconnected with the default seed, where 297 is possible.

## Rules that must always hold
1. I get as many panels as I asked for, each of the size I asked for, and no panel repeats an item.
2. No item appears in two more panels than another does.
3. A design is called perfectly balanced only when every pair shares the same number of panels.
4. I'm told that perfect balance is impossible only when no design at all could have it.
5. The pair counts are those of the panels that I was given.
6. I'm told of every item that no chain of comparisons connects to the rest, and of no other.

## Other rules
- An item that's in no panel is a group by itself, and so counts as unconnected.
- If several groups tie for largest, the one with the earliest item comes first, and the rest are
  unconnected. Each group lists its items in the order that they were given.
- `:impossible` comes only from the counting conditions. Numbers that deeper theorems rule out, such as
  43 items in 43 panels of 7, are reported as `:not_found`.
- If the numbers break several counting conditions, the first in README.md's order is named.
- Two panels may hold the same items, even in a perfect design.
- Which items get the extra appearance, when the seats don't divide evenly, is decided by the seed.
