# Reviews

## 2027-01-09, of 3caa447

**No bug found.** The gaps below could hurt a user, so they're for the owner to decide.

### What was tried
All of it was through the built server, on Postgres 15.
- 400 random pits, each changed seven times by uploads, deletions, slopes, roads, digs and withdrawals.
  Plans, verdicts, chains, savings, digs, best pits, stages, `gain` and leases all agreed with a model
  that was written for this review. So did a whole-grid lease with no lease.
- Odd numbers, names, leases, fields and pages, each role and a stranger, and README.md's example.
- Repeats under one key, digs racing a road, and a kill in the middle of a dig of 190,000 blocks.
  Nothing was lost, half saved or saved twice.
- A plan, a dig, a withdrawal and a road of all 500,000 blocks. Then 4 uploads, 12 digs and 16 plans at
  once, and a small dig beside six slow searches, which didn't hold it up.
- The best pit and the report on about 30 deposits: seams, sections, orebodies and mixed slopes.

### Gaps for the owner to decide
Cells are 10 m cubes at 45 degrees, and blocks are worth -100, unless it says otherwise.

1. **A flat seam that fades slowly can get no best pit at all.** The grid is 1,000 by 25 by 20, and
   bench 0 is worth 2,000 - 0.2x. `{}` got a 504 after 2 minutes, on an idle server. README.md warns
   that ore which only just pays is slow, but its advice to ask for fewer stages can't help here. A
   plain push-relabel search in C took 29 s to find 254,750 blocks, worth 151,250. On 1,000 by 50 by
   10, with 1,000 - 0.2x, the server took 86 s and that search 12 s, for the same count and value.
   With one stage at 95, the server gave a 504.
2. **Waste beyond the grid's edge can go missing with no warning.** `on_edge` is as README.md defines
   it, but misses three cases.
   - The report on pockets has none. On 3 by 1 by 2, with (0, 0, 0) worth 250, that pocket
     `pays_alone` at 50. One more column of the same waste would make it lose 50.
   - `gain` has none. With a road on (0, 0, 1) of that pit, moving it gains 50, and `on_edge` is 0.
   - It's 0 where a cone leaves the grid through dug or empty cells. On 5 by 1 by 3, dig (0, 0, 2),
     (1, 0, 2) and (0, 0, 1). The plan for (1, 0, 0) has `on_edge` 0, though its cone reaches x -1.
3. **A cell that was never uploaded counts as air.** A large pit takes several uploads, and no answer
   shows that one was missed. On 5 by 1 by 2, with (2, 0, 0) worth 150 and bench 1 not uploaded, the
   best pit is that block, worth 150. With bench 1, it would lose 150.
4. **Weak rock behind one block of strong rock is left at the strong slope.** On 9 by 1 by 2, with x 3
   to 5 at 70 degrees and the rest at 20, the plan for (4, 0, 0) is a shaft one block wide.
5. **Withdrawing a dig can leave rock hanging over a later one, with no warning.** On 5 by 1 by 2, dig
   x 1 to 3 of bench 1, and then (2, 0, 0). Withdrawing the first gets a 204, and a road can then be
   laid on (2, 0, 1), over the hole. Neither dig was `despite_slope`.
6. **An upload anywhere in the pit can turn a slow dig into a 500.** On a grid like test/slow_dig.py's,
   one block was added far from a dig of 32,000, during its check. The dig got a 500 after 33 s, and
   nothing was saved. It took cells 1 cm wide. With cells 4 m wide, a dig of 188,805 was saved in 9 s.

## 2027-01-09, of 17ea727

**One bug, which is about time.** No wrong total, lost data or panic was found. Cells are 10 m cubes at
45 degrees, and blocks are 1,000 tonnes and worth -100, unless it says otherwise.

### Bug: a plain orebody's staged best pit takes nearly two minutes, where seconds would do
**Input.** The grid is 125 by 125 by 32, of cells 5 by 5 by 15 m. Blocks with x and y from 44 to 81
and z from 0 to 15 are worth 2,500. Bench z has a slope of 66 - z degrees, and there are no roads.
Send `POST /pits/:id/best` with `{"stages": [50, 60, 70, 80, 90]}`.

**The right answer** is 254,778 blocks, worth 33,677,400, in a few seconds. An exact search of 30 lines
of C (lowest-label pseudoflow, on one core) found the pits at all six percents in 4 s altogether, each
from scratch. Loading doesn't explain the difference, since the server plans this pocket in 0.4 s.

**The program** gave those totals after 118 s, and after 102 s on a second try. That was tmp/main,
with no other request running, and its limit is 120 s. It needs neither 32 slopes nor stages to be slow:

| Pit | Server, `{}` | C | Server, those stages | C, six searches |
|-|-|-|-|-|
| As above | 19 s | 0.5 s | 102 and 118 s | 4 s |
| The same, at 55, 50, 45 and 35 degrees from the bottom up, eight benches each | 8 s | 0.5 s | 60 s | 4 s |

README.md does warn of slow searches, but of ore that only just pays, and this ore earns over twice
what its waste costs. The C search makes use of each bench having one slope. It also took 19 s on the
fading seam that got a 504 in the last review's gap 1.

### What else was tried
This was on Postgres 15, mostly under `stet run`. Its searches took three to four times as long as
tmp/main's, so time a fix on tmp/main.
- Two copies of the server on one database, with 150 races among a dig, its repeat, another dig, a road
  and a deletion. Each had one winner. A dig of 499,860 blocks that was sent to both was saved once.
- Cutting off the database at four points in a dig, and retrying under its key. Each was saved once.
- Best pits during uploads, which never mixed two surveys, and 12 callers who hung up on slow searches,
  which then stopped. Forty digs at once on a large pit were all saved.
- A large pit that's added after Postgres has analyzed a tiny one, and a database of 5 million blocks.
- Paging through 500,000 blocks, odd road names in paths, pages and `if_moved`, repeated JSON fields,
  190,000 bad blocks in one upload, and a whole grid of the largest value.
- Reports on up to 2,000 pockets that share waste along a seam, and best pits with narrow cells and
  slopes that change by sector, bed or block.

### Gaps for the owner to decide
1. **Backfill is saved, but never counted.** On 5 by 1 by 2, with (2, 0, 0) worth 150, dig x 1 to 3 of
   bench 1, and upload those cells again at -80. The reply is `{"saved": 3}`, and the dug blocks lose
   their old figures. The best pit is still worth 150, though under the fill it would lose 90.
2. **`despite_slope` can dig out the rock under a road, with no warning.** On 5 by 1 by 2, with a road
   on (2, 0, 1), a dig of (2, 0, 0) gets a 409 `covered`, which doesn't mention the road. With
   `despite_slope` it gets a 201.
3. **A pocket can be `does_not_pay` when there's money in it.**
   - It's judged whole. On 9 by 1 by 4, with (4, 0, 3) worth 1,000 and the three blocks under it worth
     1 each, it loses 197. The best pit takes the top block, for 1,000.
   - `min_tonnes` changes the verdicts of the pockets that stay. On 5 by 1 by 2, with (1, 0, 0) and
     (3, 0, 0) worth 275 and the second weighing 999 tonnes, both are `pays_together`. With
     `min_tonnes=1000` the first is `does_not_pay`, and the reply doesn't say that any was left out.
4. **Asking for a token isn't done once under an `idempotency-key`,** though README.md says that of
   every write. A repeat of `POST /accounts/2/token` issues another, and the first then gets a 401. The
   code does this on purpose, but a late duplicate can lock its user out.
5. **Some pits can get no report that lists a pocket.** Raising `min_tonnes` can't help if the pockets
   weigh the same. On 90 by 90 by 1, with ore wherever x and y are even, 1000 gets a 422 for 2,025
   pockets, and 1000.001 lists none. Very wide cones also meet a memory limit that README.md doesn't
   give: on 350 by 350 by 4, with cells 1 by 1 by 15 m at 10 degrees, 1,936 pockets on bench 0 got a 507.
