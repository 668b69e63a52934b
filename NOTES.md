# Notes

## Open questions about the spec
None.

## What must always hold
1. A plan has every remaining block that must come out above any block in it.
2. A plan has nothing else: no block that's already dug, and none that its targets don't need.
3. A block that several targets need counts once, so tonnes and value are exact sums over distinct
   blocks.
4. No plan touches a haul road. A target that needs a protected block is refused, and the refusal
   shows a true chain from the target to that block.
5. Pockets that are said to pay together do pay, and no other set of free pockets is worth more than
   those that are said to pay.
6. A block is dug only once, and never while a road protects it.
7. Only surveyors and admins change what's known about a pit.
8. A plan lists each block after all that must come out before it.
9. Each target's `own` and the `shared` add up to the whole plan.
10. A pocket is called trapped exactly when it needs a protected block.
11. A dig leaves no block standing in the cone of one that it takes, unless it's `despite_slope`.
12. An account has at most one token that works.
13. Where a plan takes a block and leaves its side neighbour standing, it leaves nothing in the cone
    that opens from the taken block at that neighbour's slope. The same goes for a dig that isn't
    `despite_slope`.
14. On an unchanged pit, a plan's blocks can be recorded as dug, all at once or one by one in the
    plan's order, without `despite_slope`.

## Other rules
- The service is one mine's, so every account can read every pit.
- Admins don't list or close accounts. They shut one out by issuing a token for its id, and giving
  that to nobody.
- Plans aren't saved. Each is worked out from the pit as it stands when it's asked for.
- A request that takes over 2 minutes gets its 504.
- A block's cone keeps one angle all the way up. So weak rock at the foot of a wall flattens the
  whole wall, even where it passes through strong rock.
- A wall's step back for each bench is rounded up to the millimetre, toward the flatter slope.
- Nothing is known outside a pit's grid, so a cone stops at its edge. The grid has to be wide enough
  for the walls, and can't be changed once the pit is made.
- A pocket is ore that touches face to face. It's judged whole, so it's trapped if any of it is.
- A pocket counts another's ore only if that one is dug whole with it.
- Breaking even doesn't count as paying.
- A pocket that `min_tonnes` leaves out helps no other to pay.
- A refusal shows one chain, to the lowest protected block that's needed. For a pocket, that may
  start at a block other than the one that the planner named. If several roads protect the chain's
  last block, it names the first by name.
- A group's `saving` is left out if it's too large to count, at over 92,000,000,000,000,000.
- A trapped pocket's `alone` is what it would be worth if no road were there.
- A block or a target that's listed twice in one request is refused.
- A block that's uploaded again stays dug or protected. Such a block can't be deleted.
- A dig that breaks a slope rule is refused unless it's `despite_slope`.
- `despite_slope` doesn't let a dig take a protected block. The road has to be moved first.
- Withdrawing a dig puts its blocks back, even if later digs lie under them.
