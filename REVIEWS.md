# Reviews

## 2027-01-09, of 3caa447

**No bug found.** The gaps below could hurt a user, so they're for the owner to decide.

### What was tried
All of it was through the built server, on Postgres 15.
- 400 random pits, each changed seven times by uploads, deletions, slopes, roads, digs and withdrawals.
  Plans, verdicts, chains, savings, digs, best pits, stages, `gain` and leases all agreed with a model
  that was written for this review. So did a whole-grid lease with no lease.
- Odd numbers, names, leases, fields and pages, each role and a stranger, and README.md's example.
- Repeats under one key, digs racing a road, and a kill in the middle of a dig of 190,000 blocks.
  Nothing was lost, half saved or saved twice.
- A plan, a dig, a withdrawal and a road of all 500,000 blocks. Then 4 uploads, 12 digs and 16 plans at
  once, and a small dig beside six slow searches, which didn't hold it up.
- The best pit and the report on about 30 deposits: seams, sections, orebodies and mixed slopes.

### Gaps for the owner to decide
Cells are 10 m cubes at 45 degrees, and blocks are worth -100, unless it says otherwise.

1. **A flat seam that fades slowly can get no best pit at all.** The grid is 1,000 by 25 by 20, and
   bench 0 is worth 2,000 - 0.2x. `{}` got a 504 after 2 minutes, on an idle server. README.md warns
   that ore which only just pays is slow, but its advice to ask for fewer stages can't help here. A
   plain push-relabel search in C took 29 s to find 254,750 blocks, worth 151,250. On 1,000 by 50 by
   10, with 1,000 - 0.2x, the server took 86 s and that search 12 s, for the same count and value.
   With one stage at 95, the server gave a 504.
2. **Waste beyond the grid's edge can go missing with no warning.** `on_edge` is as README.md defines
   it, but misses three cases.
   - The report on pockets has none. On 3 by 1 by 2, with (0, 0, 0) worth 250, that pocket
     `pays_alone` at 50. One more column of the same waste would make it lose 50.
   - `gain` has none. With a road on (0, 0, 1) of that pit, moving it gains 50, and `on_edge` is 0.
   - It's 0 where a cone leaves the grid through dug or empty cells. On 5 by 1 by 3, dig (0, 0, 2),
     (1, 0, 2) and (0, 0, 1). The plan for (1, 0, 0) has `on_edge` 0, though its cone reaches x -1.
3. **A cell that was never uploaded counts as air.** A large pit takes several uploads, and no answer
   shows that one was missed. On 5 by 1 by 2, with (2, 0, 0) worth 150 and bench 1 not uploaded, the
   best pit is that block, worth 150. With bench 1, it would lose 150.
4. **Weak rock behind one block of strong rock is left at the strong slope.** On 9 by 1 by 2, with x 3
   to 5 at 70 degrees and the rest at 20, the plan for (4, 0, 0) is a shaft one block wide.
5. **Withdrawing a dig can leave rock hanging over a later one, with no warning.** On 5 by 1 by 2, dig
   x 1 to 3 of bench 1, and then (2, 0, 0). Withdrawing the first gets a 204, and a road can then be
   laid on (2, 0, 1), over the hole. Neither dig was `despite_slope`.
6. **An upload anywhere in the pit can turn a slow dig into a 500.** On a grid like test/slow_dig.py's,
   one block was added far from a dig of 32,000, during its check. The dig got a 500 after 33 s, and
   nothing was saved. It took cells 1 cm wide. With cells 4 m wide, a dig of 188,805 was saved in 9 s.
