# Notes

## Open questions about the spec
None.

## What must always hold
1. A plan has its targets, and every remaining block that must come out above any block in it. It has
   no other block, and so none that's already dug.
2. Every total is an exact sum over distinct blocks, so a shared block counts once. The targets' `own`
   and the `shared` add up to a plan's `totals`, and the stages add up to a best pit's.
3. No plan touches a haul road. A target is refused for a road, and a pocket is called trapped, exactly
   when it needs a protected block. The reply then shows a true chain from it to that block.
4. Pockets that are said to pay together do pay, and no other set of free pockets is worth more than
   those that are said to pay.
5. The best pit has whole cones, no protected block and no block off the request's lease, whose line
   cuts no cone short. No other such set is worth more, and any that's worth as much has all of it.
   Its stages and `gain` keep to the lease too, and a lease of the whole grid is the same as none.
6. The blocks up to any stage's end are exactly the best pit at that percent.
7. Asking what roads lock up changes no road, and nothing in the reply but `gain` and
   `gain_past_edge`.
8. A plan or a best pit lists each block after all that must come out before it. On an unchanged pit,
   its blocks can be recorded as dug without `despite_slope`, all at once or one by one in that order.
9. Where a block is taken and its side neighbour is left standing, nothing is left in the cone that
   opens from the taken block at that neighbour's slope. This holds for a plan, a best pit, and a dig
   that isn't `despite_slope`.
10. Where `past_edge` or `gain_past_edge` is false, no cone of the blocks that it covers leaves the
    grid's sides.
11. A block is dug only once, and never while a road protects it or a block straight above it. Unless
    a dig is `despite_slope`, it leaves no block standing in the cone of one that it takes.
12. Only surveyors and admins change what's known about a pit.
13. An account has at most one token that works.
14. A write that's repeated under its `idempotency-key` is done once, so a repeat ends no token.

## Other rules
- Admins don't list or close accounts. They shut one out by issuing a token for its id, and giving
  that to nobody.
- A name that's too long gets a 400 in a request's body, and a 404 in its path.
- A block, a target or a road that's listed twice in one request gets a 400 `repeated`.
- A protected block that's uploaded again stays protected. A dug or protected block can't be deleted.
- A withdrawn dig's blocks come back with the figures that were last uploaded for them.
- `under_road` names the first block in the request that's under a road.
- Roads are listed by name, and digs from the oldest.
- Plans and best pits aren't saved. Each is worked out from the pit as it stands when it's asked for.
- A block's cone keeps one angle all the way up. So weak rock at the foot of a wall flattens the
  whole wall, even where it passes through strong rock.
- A wall's step back for each bench is rounded up to the millimetre, toward the flatter slope.
- A plan's blocks, and those of each stage of a best pit, run from the top bench down.
- A refusal shows one chain, to the lowest protected block that's needed. For a pocket, that may
  start at a block other than the one that the planner named. If several roads protect the chain's
  last block, it names the first by name.
- A pocket counts another's ore only if that one is dug whole with it.
- A trapped pocket's `alone` is what it would be worth if no road were there.
- A group's `saving` is left out if it's too large to count, at over 92,000,000,000,000,000.
- A road that's listed twice in `if_moved` gets its 400 even if the pit lacks it. Any other name that
  the pit lacks gets `no_road`, even one that no road could have, such as an empty one.
- `gain` compares the best pits at 100 percent, whatever the `stages` are.
- A `lease` of null is no lease.
- A lease is checked against the grid after the pit is found, and before the roads in `if_moved` are.
  If both its `x_to` and its `y_to` are wrong, the 400 names `lease.x_to`.
