# Notes

## Rules that must always hold
These cover every design, including one that was cut down, added to or dealt with conflicts. After a
withdrawal, they hold for the remaining items and the new panels.

1. I get as many panels as I asked for, each of the size I asked for, and no panel repeats an item.
2. No item appears in two more panels than another does.
3. A design is called perfectly balanced only when every pair shares the same number of panels.
4. I'm told that perfect balance is impossible only when no design at all could have it.
5. The pair counts are those of the panels that I was given.
6. I'm told of every item that no chain of comparisons connects to the rest, and of no other.
7. I never get less even pair counts, or more unconnected items, than the search alone would give me
   for the same arguments. The more even design is the one whose squared pair counts have the smaller sum.
   This doesn't apply to a design that was adjusted for conflicts, or that has had a withdrawal.
8. No panel ever holds an item that it has a conflict with.
9. I'm told that my conflicts can't be kept only when no fair dealing at all keeps them, and the reason
   given is true. So whether I'm refused never depends on the seed or the effort.
10. A withdrawn item is in no panel, pair or group.
11. Without conflicts, a withdrawal from a design that is one group leaves one group.
12. An item's chance of being dealt an extra appearance doesn't depend on the order in which I list the
    items or the judges. Only the conflicts and the seed decide who gets one. This is about dealing alone,
    since a tie between stand-ins goes to the earliest item. It has one small exception, for conflicts in
    an exact design that was added to. Both parts of that are drawn from the same seed, so the items' order
    has a slight effect on how they overlap, and so on whether the design has to be adjusted. With 7 items
    in 9 panels of 3, that moved an item's chance by up to 1 in 100.

## Other rules
- With one panel more or one fewer than an exact design has, pair counts differ by at most one, at any
  seed and effort.
- For a prime power q, q² items in any number of panels of q have pair counts that differ by at most
  one, at any seed and effort. Asking for a few such panels doesn't cost as much as the whole plane.
- With any other number of panels above an exact design's, the largest one that fits is added to. The
  search's design is returned instead only if it's more even, so a tie goes to the exact design.
- `method` says when a design was cut down or added to, and names the exact design that it came from.
- With too few panels to connect every item, the largest group is as large as the numbers allow, the
  groups are as few as possible, and no pair meets twice, at any seed and effort.
- Unconnected means outside the largest group.
- An item that's in no panel is a group by itself, and so counts as unconnected.
- If several groups tie for largest, the one with the earliest item comes first, and the rest are
  unconnected. Each group lists its items in the order that they were given.
- Panels of one item, and no panels, are refused, since they compare nothing.
- `:impossible` comes only from the counting conditions. Numbers that deeper theorems rule out, such as
  43 items in 43 panels of 7, are reported as `:not_found`.
- If the numbers break several counting conditions, the first in README.md's order is named.
- Two judges may get the same panel, even in a perfect design, and even when that could be avoided.
- The plain design is the one that the same arguments give without conflicts. I get it unchanged if it
  breaks no conflict, or else reordered if any order of its panels breaks none, with the same method.
- Otherwise it's adjusted, for as few groups and then as even pair counts as the search can find, and
  `method` says so. The search may replace any panel, even of an exact design with only a few conflicts.
  The rules above on how even the pair counts are, and on the number and size of the groups, don't apply
  to an adjusted design.
- Categories that a few judges may cross come out as one group at the usual effort, given the seats for it.
  More effort looks harder for fewer groups, unless the conflicts plainly force them. The fewest possible
  groups aren't promised.
- The design doesn't depend on the order of the conflicts, or on one being repeated.
- Refusals of the items and the numbers come before those of conflicts, which come in README.md's order.
  The earliest conflict, panel or item at fault is named.
- If one set of items can't get its least shares and another must get more than its greatest, the smaller
  of the two that were found is named. It needn't be the smallest there is, but it's the same at any seed.
- With a few conflicts for each panel, time and memory grow with the meetings, and not with the items times
  the panels, so twice the panels take about twice as long. That can be many times a quick plain design's
  time. README.md has two exceptions, where very few panels fit each position.
- Even pair counts win over speed. An adjusted design is searched for as long as it's still gaining, even
  if it came from an exact design that took a small part of that time. A lower `effort` cuts the search.
- A withdrawal gives a new design, and leaves the old one as it was. The remaining items keep their order.
- Each panel that held the withdrawn item gets a stand-in in the same seat, in the panels' order and
  counting the stand-ins already seated. Of the remaining items that aren't in the panel and have no
  conflict with it, that's the one with the fewest appearances, then the smallest sum of pair counts with
  the panel's other items, and then the earliest. All other seats stay as they are.
- Rules 2 and 9 win over that choice of stand-ins, even if a judge who never held the item gets a changed
  panel, or the withdrawal is refused. Other stand-ins are chosen if those would break rule 2, and only
  if no choice of stand-ins keeps it do any other seats change.
- The only other reason to choose others is that the design is one group, and they would split it. Then any
  that keep one group, rule 2 and rule 9 will do. If conflicts leave none that can be found, the first
  choices stay. No other seat changes for the sake of a group.
- After any number of withdrawals, `method` says so once, and names the method from before the first. The
  rules above on how even the pair counts are, and on the number and size of the groups, no longer apply.
- A withdrawal is refused if the item isn't in the design, or else if too few items would remain to fill
  a panel, or else if no fair dealing of the remaining items keeps the conflicts. A refusal names items
  by their positions in the design that I tried to withdraw from.
