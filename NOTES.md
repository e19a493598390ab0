# Notes

## Rules that must always hold
These cover every design, including one that was cut down, added to or dealt with conflicts. After a
withdrawal, they hold for the remaining items and the new panels.

1. I get as many panels as I asked for, each of the size I asked for, and no panel repeats an item.
2. No item appears in two more panels than another does.
3. A design is called perfectly balanced only when every pair shares the same number of panels.
4. I'm told that perfect balance is impossible only when no design at all could have it.
5. The pair counts are those of the panels that I was given.
6. I'm told of every item that no chain of comparisons connects to the rest, and of no other.
7. I never get less even pair counts, or more unconnected items, than the search alone would give me
   for the same arguments. The more even design is the one whose squared pair counts have the smaller sum.
   This doesn't apply to a design that was adjusted for conflicts, or that has had a withdrawal.
8. No panel ever holds an item that it has a conflict with.
9. I'm told that my conflicts can't be kept only when no fair dealing at all keeps them, and the reason
   given is true. So whether I'm refused never depends on the seed or the effort.
10. A withdrawn item is in no panel, pair or group.
11. Without conflicts, a withdrawal from a design that is one group leaves one group.
12. An item's chance of being dealt an extra appearance doesn't depend on the order in which I list the
    items or the judges. Only the conflicts and the seed decide who gets one. This is about dealing alone,
    since a tie between stand-ins goes to the earliest item. It has one small exception, for conflicts in
    an exact design that was added to. Both parts of that are drawn from the same seed, so the items' order
    has a slight effect on how they overlap, and so on whether the design has to be adjusted. With 7 items
    in 9 panels of 3, that moved an item's chance by up to 1 in 100.

## Other rules
These are the ones that neither SPEC.md nor README.md gives.

### Any design
- An item that's in no panel is a group by itself. Of groups that tie in size, the one with the earliest
  item comes first. Each group lists its items in the order that they were given.
- `pair_count` is none for anything but two different items of the design.
- `:impossible` comes only from the counting conditions, and names the first broken one in README.md's
  order. Numbers that deeper theorems rule out, such as 43 items in 43 panels of 7, are `:not_found`. So is
  a design in which only the conflicts rule out perfect balance.
- Two judges may get the same panel, even in a perfect design, and even when that could be avoided.
- `method` says when a design was cut down, added to, adjusted or withdrawn from, and names the method from
  before that. Any number of withdrawals are mentioned once, and reordering isn't mentioned.
- Refusals of the items and the numbers come before those of conflicts.

### Plain designs
These don't apply once a design has been adjusted or has had a withdrawal.
- If the counting conditions are met, one of these exact designs is used if it fits, repeated as needed:
  every possible panel; a triple system, which always fits panels of three; for a prime power q, an affine
  plane (q² items in panels of q) or a projective plane (q² + q + 1 items in panels of q + 1); or the
  complement of one of those.
- Pair counts differ by at most one, at any seed and effort, with one panel more or one fewer than an exact
  design has, and for q² items in any number of panels of q. Asking for a few such panels doesn't cost as
  much as the whole plane.
- With any other number of panels above an exact design's, the largest one that fits is added to. The
  search's design is returned instead only if it's more even, so a tie goes to the exact design.
- The search swaps items until the pair counts differ by at most one, or its effort is spent.
- With too few panels to connect every item, the largest group is as large as the numbers allow, the
  groups are as few as possible, and no pair meets twice. The seed decides only which items are left out.

### Conflicts
- The design doesn't depend on the order of the conflicts, or on one being repeated.
- A design is adjusted for as few groups, and then as even pair counts, as the search can find. It may
  replace any panel, even of an exact design with only a few conflicts. Even pair counts win over speed, so
  it goes on for as long as it's still gaining and has effort left.
- Categories that a few judges may cross come out as one group at the usual effort, given the seats for it,
  though a long chain of them can be missed. More effort looks harder for fewer groups. That search stops at
  once if the conflicts plainly force the groups.
- A refusal over shares lists its items in order. If one set can't get its least shares and another must get
  more than its greatest, the smaller of the two that were found is named. It needn't be the smallest there
  is, but it's the same at any seed.

### Withdrawals
- Stand-ins are seated in the panels' order, counting those already seated. Of the remaining items that
  aren't in the panel and have no conflict with it, the stand-in is the one with the fewest appearances,
  then the smallest sum of pair counts with the panel's other items, and then the earliest.
- Other stand-ins are chosen if those would break rule 2. Only if no choice of stand-ins keeps it do any
  other seats change.
- The only other reason to choose others is that the design is one group, and they would split it. Then any
  that keep one group, rule 2 and rule 8 will do. With conflicts there may be none, and the search can miss
  some, and then the first choices stay. No other seat changes for the sake of a group.
