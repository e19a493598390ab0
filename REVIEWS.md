# Reviews

## 2027-01-08, of 7356bf9
One bug, of speed. No wrong answer and no panic. Below, items are the numbers from 0, the seed and
effort are the defaults unless given, and times are from `stet build`.

### Tried, from an importer's project
- 12,000 random requests of up to 18 items, most with conflicts, and 39,000 chained withdrawals from
  them, against a model written for the review: fairness, pairs, groups, labels, whether it's refused,
  whether it's reordered, the stand-ins, and whether other seats change. Each was repeated with its
  conflicts reversed and doubled, and with another seed. Seeds included the least and greatest Int.
- 21,900 designs at effort 0, for the promises about exact and nearly exact designs and about groups:
  every size up to 26 items and 65 panels, triple systems up to 74 items, and planes up to order 32.
- About 50 timed designs with conflicts, and 500 contests in categories that only a few judges cross.

### Bug: five conflicts for each panel can take minutes, and a lower effort doesn't help
**Input.** 57 items in 22,800 panels of 49, at effort 0. Each panel in turn gets five conflicts: start
with x = 1, and for each one set x to x * 48271 % 2147483647, and name the item x % (number of items).

**Right answer.** A design within seconds. NOTES.md says that with a few conflicts for each panel, time
stays within a few times the plain design's. Its one exception is the search for even pair counts, which
effort 0 turns off. README.md's worst case is 10 to 35 times, and it says to lower `effort` to wait less.

**What it did.** It took 127 s, about 1,000 times the plain design. Twice the panels take over four
times as long. It happens without an exact design too, as in the last row. All of these are at effort 0.

| Items | Panels | Took | Plain |
|-|-|-|-|
| 57 | 5,700 of 49 | 6 s | 0.04 s |
| 57 | 11,400 of 49 | 27 s | 0.06 s |
| 57 | 22,800 of 49 | 127 s | 0.13 s |
| 60 | 20,000 of 50 | 84 s | 1.3 s |

With five other random conflicts each, at the usual effort, 22,800 panels took 118 s, and 57,000 were
stopped after 400 s. I saw minutes only where a panel holds half of the items or more, so few contests
will meet this. With small panels the worst that a few conflicts cost was 5 s, or 110 times the plain
design: 9 items in 240,000 panels of 3, where the first half can't hold 0 to 2, nor the rest 3 to 5.

### For the owner to decide
README.md or NOTES.md allows each of these, but it could hurt a user.
1. **A withdrawal can split a connected contest, where other stand-ins wouldn't.** 120 items in 30
   panels of 5 are one group. Withdraw 30, and 32 items are unconnected, though 6,337 of the 7,832 fair
   choices of stand-ins keep one group. That follows the ticket's rule, and `unconnected()` reports it.
2. **Conflicts can leave items unconnected needlessly, and more effort doesn't help.** Deal 90 items in
   30 panels of 4, in five categories: panel p may hold item i only if i / 18 == p / 6, or p % 6 == 0.
   Four items are unconnected, at effort 100 or 1,000, in under a millisecond. Seed 2 connects them all,
   as do only 38 of the seeds from 0 to 99. README.md doesn't suggest trying another seed.
3. **An entry may be unable to withdraw.** Deal 24 items in 24 panels of 4, where panel p can't hold
   item i if i / 12 == p / 12. Withdraw 0 and 1. Withdrawing 2 is then refused with `:over_shares`, so
   the caller is left with a design that holds an entry which has gone. This is NOTES.md's open question.
4. **A judge who never held the withdrawn item can lose an entry,** and only comparing the panels shows
   it. Deal 10 items in 8 panels of 8, and withdraw 9: panel 6 loses item 6 and gains 5. Or deal 8 items
   in 5 panels of 2, and withdraw 7, 6 and 5: the last turns panel 0 from [0, 2] into [4, 2]. The ticket
   says that all other seats stay as they are. This is the same open question.
5. **The usual effort can spend minutes for little.** 10,000 items in 1,000 panels of 100 took 157 s,
   and 70,760 pairs meet more than once. At effort 0 it took 8 s, and 74,309 do.
6. **A mistaken panel size can use up the memory.** 20,000 items in one panel of 20,000 took 1.6 GB, so
   100,000 would need about 40 GB, which I didn't run. Such a request is within the limits.

## 2027-01-08, of 6de841d
The same code again, where the review above didn't look. Two bugs, both in designs that were adjusted
for conflicts. No panic, and nothing untrue in a label. Items, seeds and times are as above.

### Tried, from an importer's project
- How often each item gets the extra appearance, over 300 or 1,000 seeds, in about 40 contests.
- How many of an exact design's panels are left after one judge's conflicts, in about 25 shapes.
- Fifteen types of item, such as odd text, optionals, i128, Box, Frozen and a recursive variant. Each
  was dealt and withdrawn just as its positions are, and that importer's `stet release` passes.
- 70 designs with up to 4 million conflicts (bids, categories, teams and ranges), which took 13 s at
  most, and withdrawals from those and from 18 large plain designs, which took 2 s at most.
- 5,300 withdrawals, against a minimum-cost flow for the fewest other seats that have to change. None
  changed another seat when no other had to.
- Triple systems of 75 to 400 items, their complements up to 49, and planes of orders 37 to 81.

### Bug 1: with conflicts, an entry's place in the list decides whether it gets an extra appearance
**Input.** 100 items in 16 panels of 5. Panels 0 to 8 can't hold items 0 to 49. Deal it with each seed
from 0 to 999. There are 80 seats, so an item that doesn't get the extra appearance isn't judged at all.

**Right answer.** Items 0 to 49 have the same conflicts, so they should be judged about equally often.
NOTES.md says that the seed decides which items get the extra appearance, and README.md that a fresh
seed gives a fresh draw. Without the conflicts, each item is judged at 772 to 832 of the seeds.

**What it did.** Items 0 to 6 were judged at every seed, and each of items 24 to 49 at under 390.

| Item | 0 to 6 | 10 | 15 | 20 | 24 to 49 |
|-|-|-|-|-|-|
| Seeds at which it's judged, of 1,000 | 1,000 | 996 | 871 | 550 | 342 to 387 |

Effort 0 gives the same counts. If the conflicts name items 50 to 99 instead, the first of those are
favored in the same way. So a list in order of name or of arrival favors the same entrants at every
draw, and no single design shows it.

It also happens when everyone is judged and all teams are alike. Deal 40 items in 24 panels of 8, where
panel p can't hold item i if i / 10 == p / 6. Each of items 0 to 9 gets a fifth appearance at 920 or
more of the 1,000 seeds, and each of items 33 to 39 at under 430. An even draw gives 800.

### Bug 2: three conflicts can replace most or all of a small exact design
**Input.** 19 items in 57 panels of 16, where panel 0 can't hold items 0, 1 and 2.

**Right answer.** Most of the plain design's panels. README.md and NOTES.md both say that a few
conflicts leave most of an exact design as it was, and make no exception for effort or size.

**What it did.** Only 13 of the 57 panels are left, in any position and with their seats in any order,
and the design isn't perfect. In the table, panel 0 has the only conflicts.

| Items | Panels | Can't hold | Panels left | At effort 0 | Half or fewer left, seeds 0 to 99 |
|-|-|-|-|-|-|
| 19 | 57 of 16 | 0 to 2 | 13 | 53 | 49 of the 92 that were adjusted |
| 7 | 7 of 4 | 0 to 2 | 0 | 4 | 82 of 82 |
| 13 | 13 of 4 | 0 to 5 | 1 | 9 | 33 of 41 |

The harm is small, since the new pair counts are more even than at effort 0, and in the last two rows
they're perfect. The owner may prefer these designs, and correct the sentence.

### For the owner to decide
README.md or NOTES.md allows each of these. The numbers go on from the review above.

7. **A lower effort can take much longer,** though README.md twice says to lower it to wait less. 10,303
   items in 10,503 panels of 102 took 2 s at the usual effort and 37 s at effort 0. Nor can a caller
   tell which to use: 4,161 items in 4,761 panels of 65 took 126 s, against 5 s at effort 0, and both
   were a plane, added to, with nearly the same pair counts.
8. **A withdrawal can change more seats than it has to.** Deal 29 items in 40 panels of 5, where panel p
   may hold only the seven items from p * 29 / 40 on, wrapping round to 0. Withdraw 9: six seats that
   never held it change, where three would do. Of the 404 withdrawals that had to change other seats,
   all with conflicts, 82 changed more than the fewest. README.md says that this isn't proved.
