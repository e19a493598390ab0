# Notes

## Open questions
- **What are "items that no chain of comparisons connects"?** Connection holds between two items, so
  the package returns every connected group, and calls the items outside the largest one unconnected.
- **Are panels of one item, or no panels at all, a design?** Every pair would share zero panels, which
  is "perfectly balanced" by the letter and compares nothing. Both requests are refused.

## Rules that must always hold
1. I get as many panels as I asked for, each of the size I asked for, and no panel repeats an item.
2. No item appears in two more panels than another does.
3. A design is called perfectly balanced only when every pair shares the same number of panels.
4. I'm told that perfect balance is impossible only when no design at all could have it.
5. The pair counts are those of the panels that I was given.
6. I'm told of every item that no chain of comparisons connects to the rest, and of no other.

## Other rules
- An item that's in no panel is a group by itself, and so counts as unconnected.
- If several groups tie for largest, the one with the earliest item comes first, and the rest are
  unconnected. Each group lists its items in the order that they were given.
- `:impossible` comes only from the counting conditions. Numbers that deeper theorems rule out, such as
  43 items in 43 panels of 7, are reported as `:not_found`.
- If the numbers break several counting conditions, the first in README.md's order is named.
- Two panels may hold the same items, even in a perfect design.
- Which items get the extra appearance, when the seats don't divide evenly, is decided by the seed.
