# Reviews

## 2027-01-08, of 7356bf9
One bug, of speed. No wrong answer and no panic. Below, items are the numbers from 0, the seed and
effort are the defaults unless given, and times are from `stet build`.

### Tried, from an importer's project
- 12,000 random requests of up to 18 items, most with conflicts, and 39,000 chained withdrawals from
  them, against a model written for the review: fairness, pairs, groups, labels, whether it's refused,
  whether it's reordered, the stand-ins, and whether other seats change. Each was repeated with its
  conflicts reversed and doubled, and with another seed. Seeds included the least and greatest Int.
- 21,900 designs at effort 0, for the promises about exact and nearly exact designs and about groups:
  every size up to 26 items and 65 panels, triple systems up to 74 items, and planes up to order 32.
- About 50 timed designs with conflicts, and 500 contests in categories that only a few judges cross.

### Bug: five conflicts for each panel can take minutes, and a lower effort doesn't help
**Input.** 57 items in 22,800 panels of 49, at effort 0. Each panel in turn gets five conflicts: start
with x = 1, and for each one set x to x * 48271 % 2147483647, and name the item x % (number of items).

**Right answer.** A design within seconds. NOTES.md says that with a few conflicts for each panel, time
stays within a few times the plain design's. Its one exception is the search for even pair counts, which
effort 0 turns off. README.md's worst case is 10 to 35 times, and it says to lower `effort` to wait less.

**What it did.** It took 127 s, about 1,000 times the plain design. Twice the panels take over four
times as long. It happens without an exact design too, as in the last row. All of these are at effort 0.

| Items | Panels | Took | Plain |
|-|-|-|-|
| 57 | 5,700 of 49 | 6 s | 0.04 s |
| 57 | 11,400 of 49 | 27 s | 0.06 s |
| 57 | 22,800 of 49 | 127 s | 0.13 s |
| 60 | 20,000 of 50 | 84 s | 1.3 s |

With five other random conflicts each, at the usual effort, 22,800 panels took 118 s, and 57,000 were
stopped after 400 s. I saw minutes only where a panel holds half of the items or more, so few contests
will meet this. With small panels the worst that a few conflicts cost was 5 s, or 110 times the plain
design: 9 items in 240,000 panels of 3, where the first half can't hold 0 to 2, nor the rest 3 to 5.

### For the owner to decide
README.md or NOTES.md allows each of these, but it could hurt a user.
1. **A withdrawal can split a connected contest, where other stand-ins wouldn't.** 120 items in 30
   panels of 5 are one group. Withdraw 30, and 32 items are unconnected, though 6,337 of the 7,832 fair
   choices of stand-ins keep one group. That follows the ticket's rule, and `unconnected()` reports it.
2. **Conflicts can leave items unconnected needlessly, and more effort doesn't help.** Deal 90 items in
   30 panels of 4, in five categories: panel p may hold item i only if i / 18 == p / 6, or p % 6 == 0.
   Four items are unconnected, at effort 100 or 1,000, in under a millisecond. Seed 2 connects them all,
   as do only 38 of the seeds from 0 to 99. README.md doesn't suggest trying another seed.
3. **An entry may be unable to withdraw.** Deal 24 items in 24 panels of 4, where panel p can't hold
   item i if i / 12 == p / 12. Withdraw 0 and 1. Withdrawing 2 is then refused with `:over_shares`, so
   the caller is left with a design that holds an entry which has gone. This is NOTES.md's open question.
4. **A judge who never held the withdrawn item can lose an entry,** and only comparing the panels shows
   it. Deal 10 items in 8 panels of 8, and withdraw 9: panel 6 loses item 6 and gains 5. Or deal 8 items
   in 5 panels of 2, and withdraw 7, 6 and 5: the last turns panel 0 from [0, 2] into [4, 2]. The ticket
   says that all other seats stay as they are. This is the same open question.
5. **The usual effort can spend minutes for little.** 10,000 items in 1,000 panels of 100 took 157 s,
   and 70,760 pairs meet more than once. At effort 0 it took 8 s, and 74,309 do.
6. **A mistaken panel size can use up the memory.** 20,000 items in one panel of 20,000 took 1.6 GB, so
   100,000 would need about 40 GB, which I didn't run. Such a request is within the limits.
