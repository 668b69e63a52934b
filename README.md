# What Lies Above the Ore

This is an HTTP service, on Postgres, that tells a mine what it costs to reach its ore. An open pit
needs sloping walls, so taking one block of rock means first taking a widening cone of blocks above it.
Surveyors upload the blocks, their slope rules and the haul roads, and record what has been dug. A
planner can then ask for three things:

- **A plan** lists all that must come out to reach some targets, and counts shared digging once. If a
  haul road is in the way, the plan is refused, with the chain of blocks that leads up to the road.
- **The report on pockets** says which bodies of ore pay alone, which pay only when they're dug
  together, and which are trapped under a road.
- **The best pit** is the most valuable set of blocks that can be dug, on the whole grid or on one
  lease. It can also say which part to dig first, and what moving a road would gain.

The core of each answer is proved, for a pit of any size. A plan has exactly the blocks that its
targets need, its totals are exact, and it touches no road. No set of a report's untrapped pockets is
worth more than those that are said to pay. That the best pit is the best is checked on every call, by
proved code. Storing and loading a pit, turning degrees into a wall's step back, reading requests,
writing replies, who may call what, and speed are only tested.
[The full lists](#whats-proved-and-whats-tested) are below.

Read [Limits and warnings](#limits-and-warnings) before you rely on an answer.

## Running it

You need Stet and Postgres 14 or later. The example also uses jq, and curl 7.82 or later. Run these
commands in one shell, at the top of the project:

```sh
stet build
export ADMIN_TOKEN=$(openssl rand -hex 16)
kit/bin/with-database tmp/main &
until curl -sf -o /dev/null 127.0.0.1:8080/healthz; do sleep 1; done
```

That starts the server, which prints `ready 8080`. It's on a development database, which lasts until
you remove the folder `data`. To use a database of your own, set DATABASE_URL to an address such as
`postgres://user:password@localhost/mine`, and run `tmp/main` by itself. The server makes its own
tables, and listens on 127.0.0.1:8080 unless HOST or PORT is set.

### An example

This needs an empty database. It makes a small pit, with two pockets of ore under one bench of waste.
Here is that pit from the side, with each block's value:

```text
        x 0    x 1    x 2    x 3    x 4
z 1    -400   -400   -400   -400   -400
z 0           1100          1100
```

The lines that begin with `#` show what each command prints.

```sh
api() { curl -s -H "Authorization: Bearer $ADMIN_TOKEN" "127.0.0.1:8080$@"; }

api /pits --json '{"name": "North", "grid": {"x_count": 5, "y_count": 1, "z_count": 2,
  "x_metres": 10, "y_metres": 10, "z_metres": 10}}' | jq .id
# 1
api /pits/1/slopes/rock -X PUT --json '{"degrees": 45}'
api /pits/1/blocks --json '{"blocks": [
  {"x": 0, "y": 0, "z": 1, "tonnes": 2700, "value": -400, "slope": "rock"},
  {"x": 1, "y": 0, "z": 1, "tonnes": 2700, "value": -400, "slope": "rock"},
  {"x": 2, "y": 0, "z": 1, "tonnes": 2700, "value": -400, "slope": "rock"},
  {"x": 3, "y": 0, "z": 1, "tonnes": 2700, "value": -400, "slope": "rock"},
  {"x": 4, "y": 0, "z": 1, "tonnes": 2700, "value": -400, "slope": "rock"},
  {"x": 1, "y": 0, "z": 0, "tonnes": 3100, "value": 1100, "slope": "rock"},
  {"x": 3, "y": 0, "z": 0, "tonnes": 3100, "value": 1100, "slope": "rock"}]}' | jq -c .
# {"saved":7,"dug":0}
```

Each pocket needs three blocks of waste, so it loses 100 alone. They share the middle block, and so
they earn 200 together. A plan for both counts that block once:

```sh
api /pits/1/pockets | jq -c '(.pockets[] | {x: .top.x, verdict, alone: .alone.value}),
  (.groups[] | {together: .together.value, saving})'
# {"x":3,"verdict":"pays_together","alone":-100}
# {"x":1,"verdict":"pays_together","alone":-100}
# {"together":200,"saving":400}
api /pits/1/plan --json '{"targets": [{"pocket": {"x": 1, "y": 0, "z": 0}},
  {"pocket": {"x": 3, "y": 0, "z": 0}}]}' | jq -c '{totals: .totals.all}, {shared: .shared.all}'
# {"totals":{"blocks":7,"tonnes":19700,"value":200}}
# {"shared":{"blocks":1,"tonnes":2700,"value":-400}}
```

Once a haul road lies over one of the pockets, its plan is refused, and the reply shows the chain:

```sh
api /pits/1/roads/ramp -X PUT --json '{"blocks": [{"x": 4, "y": 0, "z": 1}]}'
api /pits/1/plan --json '{"targets": [{"block": {"x": 3, "y": 0, "z": 0}}]}' | jq -c .trap
# {"road":"ramp","chain":[{"x":3,"y":0,"z":0},{"x":4,"y":0,"z":1}]}
```

Now record that one block over the other pocket has been dug. The best pit is then 3 blocks that are
worth 300. None of it pays with ore at 70 percent of its value, and all of it does at 80. Moving the
road would gain 3 more blocks, and another 300:

```sh
api /pits/1/digs --json '{"blocks": [{"x": 0, "y": 0, "z": 1}]}' | jq -c '{id, block_count}'
# {"id":1,"block_count":1}
api /pits/1/best --json '{"stages": [70, 80], "if_moved": ["ramp"]}' |
  jq -c '{totals: .totals.all}, (.stages[] | {percent, adds: .totals.all.blocks}), {gain: .gain.all}'
# {"totals":{"blocks":3,"tonnes":8500,"value":300}}
# {"percent":70,"adds":0}
# {"percent":80,"adds":3}
# {"percent":100,"adds":0}
# {"gain":{"blocks":3,"tonnes":8500,"value":300}}
```

A lease that ends at x 2 has the same 3 blocks, but there moving the road gains nothing. One that ends
at x 1 has an empty best pit, since its ore needs a block beyond the line:

```sh
api /pits/1/best --json '{"lease": {"x_from": 0, "x_to": 2, "y_from": 0, "y_to": 0},
  "if_moved": ["ramp"]}' | jq -c '{blocks, gain: .gain.all.value}'
# {"blocks":[{"x":2,"y":0,"z":1},{"x":1,"y":0,"z":1},{"x":1,"y":0,"z":0}],"gain":0}
api /pits/1/best --json '{"lease": {"x_from": 0, "x_to": 1, "y_from": 0, "y_to": 0}}' | jq -c .blocks
# []
```

When you've finished, `kill $!` stops the server.

## Blocks and cones

A pit is a grid of cells, numbered from 0, and `z` counts benches from the bottom up. A block's
`value` is what it earns less what it costs to dig. It's ore if that's positive, and otherwise waste.
A pocket is a body of ore whose blocks touch face to face.

A block needs every remaining block whose centre is in or on the cone that opens upward from its
own. Those need their own cones in turn. A cone passes through cells that are dug or empty.

A cone opens at the flattest of the block's own slope rule and the rules of the remaining blocks at
its four sides, which touch it face to face on its bench. Such a neighbour counts whether or not it's
taken too, and whether it's ore, waste or protected. A dug block or an empty cell has no say, and nor
has a block that's above, below or only at a corner. So digging weak rock away can narrow the cone
beside it. Plans, refusals, the report on pockets, the best pit and the check of a dig all use this
cone, but a block still shows the `slope` that it was uploaded with.

## Routes

Each route takes a bearer token. An account's role is `planner`, `surveyor` or `admin`, and each may
do all that the one before may. Account 1 is an admin whose token is ADMIN_TOKEN, and only changing that
setting replaces it. The service is one mine's, so every account can read every pit. A spot is
`{x, y, z}`.

| Route | Role | What it does |
|-|-|-|
| `POST /accounts` | admin | Adds `{name, role}` |
| `POST /accounts/:id/token` | admin | Issues the account's token, and ends its last |
| `POST /pits` | surveyor | Adds `{name, grid}` |
| `PUT /pits/:id/slopes/:name` | surveyor | Sets a slope rule to `{degrees}` from the horizontal |
| `POST /pits/:id/blocks` | surveyor | Adds or replaces `{blocks}`, all or none, and replies with `{saved, dug}` |
| `DELETE /pits/:id/blocks/:x/:y/:z` | surveyor | Removes a block that was uploaded by mistake |
| `PUT`, `DELETE /pits/:id/roads/:name` | surveyor | Protects the spots in `{blocks}`, or removes the road |
| `POST /pits/:id/digs` | surveyor | Records the spots in `{blocks, despite_slope?}` as dug |
| `DELETE /pits/:id/digs/:dig_id` | surveyor | Withdraws a dig that was recorded by mistake |
| `GET /pits`, `/pits/:id` | planner | Shows pits |
| `GET /pits/:id/slopes`, `/blocks`, `/digs`, `/roads`, `/roads/:name` | planner | Shows what's recorded. Blocks can be filtered by `x`, `y` and `z` |
| `POST /pits/:id/plan` | planner | Plans for `{targets}`, each `{block: spot}` or `{pocket: spot}` |
| `GET /pits/:id/pockets` | planner | Judges the pockets, or those of at least `?min_tonnes=` |
| `POST /pits/:id/best` | planner | Finds the most valuable pit, for `{stages?, if_moved?, lease?}` |

Lists of pits, blocks, digs and roads take `limit` and `after`, which is the last page's `next`. A
write that's repeated under its `idempotency-key` header is done once. A token isn't kept, so a repeated
request for one gets a 409 `already_done`. If its first reply was lost, ask again under another key.

**An upload** replaces the figures of any block that's already there. Its `dug` says how many of its
`saved` blocks are already dug.

**A plan** has `blocks`, in an order that they can be dug in, and `totals` of blocks, tonnes and value
for `all`, `ore` and `waste`. For each target it has the totals for reaching it `alone`, and for its
`own` digging, which no other target needs. The rest is `shared`. If a target needs a protected
block, the reply is a 409 whose `trap` has the `road`, and the `chain` from that target up to it.

**A dig** gets a 409 for the first of these that applies: `no_block` if a block is dug or was never
surveyed, `protected` if a road is on one, `under_road` if a road is straight above one, however far,
and `covered` if rock would be left standing in one's cone. `despite_slope` only skips the last, so
steep walls beside a road can be recorded. `under_road` names one such block, and the first road by
name that's over it.

**The report on pockets** gives each one's `top` block, its worth `alone` and a `verdict`:
`pays_alone`, `pays_together`, `does_not_pay`, or `trapped` with a `trap`. Pockets are worth their
own ore, less the cost of the waste that they need. One `pays_together` if it doesn't pay alone, but
is in the most valuable set of free pockets, which are those that aren't trapped. `groups` lists the
pockets that it shares waste with, what they're worth `together`, and the `saving` from digging that
waste once. Breaking even doesn't count as paying.

**The best pit** is the most valuable set of remaining blocks that has whole cones and no protected
block. Of several that tie, it's the one with the fewest blocks. It may take part of a pocket, and
it's empty if nothing pays. A road never gets it refused. The reply has `blocks` and `totals` as a
plan does.

- `stages` lists up to five whole percents from 1 to 99, each larger than the last. The pit at a
  percent is the best pit when each ore block counts for that percent of its value, unrounded, and
  each lies inside the next. The reply has `{percent, totals}` for each, and a last one at 100. Those
  totals cover the blocks that the stage adds, at their full values. `blocks` runs stage by stage, in
  an order that they can be dug in.
- `if_moved` names roads. The reply then also has `gain`, the totals of the blocks that the best pit
  would add if all those roads were removed. A block that another road protects too stays protected.
  A name that the pit lacks gets a 409 `no_road`.
- `lease` is `{x_from, x_to, y_from, y_to}`, a rectangle of cells on every bench that includes both
  ends. The best pit, its stages and `gain` then have only blocks on it, though `if_moved` may name any
  road. All four are whole numbers, 0 or more. A `_to` that's less than its `_from` gets a 400
  `reversed`, and one past the grid's last cell a 400 `outside_grid`. The lease isn't saved.
- Rock beyond a lease's line stays standing, and its slope rule still counts for the block beside it.
  A cone may cross the line where the cells are dug or empty.

**`past_edge`** warns that waste may be missing from the totals, since a cone stops at the grid's edge.
A plan, a best pit and each reported pocket have it. It's true exactly when the cone of any of their
blocks takes in the centre of a cell that would lie beyond the grid's side, on one of the grid's
benches. A pocket's blocks are all that a plan for it would take if there were no roads. A reply with
`gain` also has `gain_past_edge`, for the blocks that `gain` counts.

**`on_edge`** counts the blocks of a plan or a best pit that have the first or last x or y. For both it
and `past_edge`, an axis of one cell has no edge, and a lease's line isn't one.

## Limits and warnings

### What an answer can miss

- **A cell that was never uploaded counts as air.** A large pit takes several uploads, and no answer
  shows that one was missed, not even `past_edge`.
- **Rock beyond the grid counts as air too,** and `past_edge` warns of that. A grid can't be changed
  once its pit is made, so make it wide enough for the walls.
- **Backfill isn't counted.** Fill can't be told from a new estimate, so a block that's uploaded into a
  dug cell gets the new figures and stays dug. No plan, pocket or best pit counts it.
- **Weak rock behind one standing block of strong rock doesn't flatten the wall.** Only the rules of a
  taken block and of its four side neighbours count, so a flat slope doesn't spread on from block to
  block. If one block of strong rock is too thin to hold the weak rock back, upload it with the weaker
  slope.
- **Walls that were cut earlier aren't checked again.** Withdrawing a dig puts its blocks back with no
  warning, even if they then hang over a later dig. A road can also be laid over cells that were dug.

### Answers that may surprise you

- **A pocket is judged whole.** It can be `does_not_pay` or `trapped` while the best pit takes part of
  it, so ask for the best pit before you give up on one.
- **`min_tonnes` can change a verdict.** A pocket that it leaves out helps no other to pay, so that
  one's partner can go from `pays_together` to `does_not_pay`. The report doesn't say that any pocket
  was left out.
- **A percent scales ore's net value, so it isn't quite a metal price.** A lower price would leave the
  cost of digging and milling the ore as it was, and turn poor ore into waste. Here ore stays ore, and
  waste costs what it did.
- **The walls have to fit on a lease too.** A block that needs any rock beyond the line is left,
  however rich it is.

### Sizes

- A pit has up to 500,000 cells, with 1,000 on a side, and up to 32 slope rules of 10 to 90 degrees.
- The name of an account, a pit, a slope rule or a road has up to 100 characters.
- A request's list of blocks may take 16 MiB, which is about 200,000 blocks. A plan may have 1,000
  targets.
- A report compares up to 2,000 pockets. With more it gets a 422 `too_many_pockets`, and you have to
  raise `min_tonnes`. If over 2,000 pockets weigh the same, no `min_tonnes` gets a report that lists
  them.
- Very wide cones can reach the limit of 1 GiB on a request's memory, and get a 507. A report did that
  for 1,936 pockets at the bottom of a grid of 350 by 350 by 4, with cells of 1 by 1 by 15 m at 10
  degrees.

### Time

A plan, a report or a best pit is ended with a 504 after 2 minutes. If that happens, ask for fewer
targets, raise `min_tonnes`, ask for fewer stages, or ask for `if_moved` by itself.

**Plans and reports** take longer with more targets or pockets, and their time depends on the slopes.
These were measured on 100 by 100 by 50 cubes of 10 m, with scattered pockets of one block. A plan for
two targets took about half a second.

| Slopes | Plan for 1,000 pockets | Report on 2,000 |
|-|-|-|
| 45 degrees, and 30 on the top six benches | 3 s | 5 s |
| 32 that flatten by bench, from 66 degrees at the bottom to 35 at the top | 4 s | 9 s |
| The same, but with every fourth block along x a degree flatter than the rest | 10 s | 21 s |
| The same, but with a scattered tenth of the blocks a degree flatter | 14 s | 27 s |

slow/most_pockets.sh runs the first two pits. Cones that span more cells take longer still, and the
table's third plan got a 504 with blocks 4 m wide. Reports on deep pits are slow too. On a machine half
as fast, 2,000 pockets took 19 s with 100 benches and 65 s with 200, and got a 504 with 1,000.

**The best pit** takes longest where ore has to help pay for waste that's far away. Each stage is
another search, and so is `if_moved`. These were measured on the same grid, with one road:

| Deposit | Slopes | `{}` | With stages and `if_moved` |
|-|-|-|-|
| A column of even ore, 20 by 20 by 40 | 45 degrees | 1 s | 3 s, with five stages |
| A dipping orebody of uneven grade | 45, and 30 on the top six benches | 1 s | 4 s, with five |
| The same | 32 that flatten by bench | 2 s | 7 s, with five |
| A scattered tenth of the blocks, which about pay for the rest | 45 | 2 s | 5 s, with five |

A lease that cut into these deposits made the search quicker, and one that covered the grid took about
as long as none. slow/hard_best_pits.sh runs them all.

A seam that fades along a grid of 1,000 by 25 by 20 took 10 s. An orebody in 125 by 125 by 32 cells of
5 by 5 by 15 m, with a slope for each bench, took 17 s with five stages. slow/timely_best_pits.sh holds
those two, and drawn deposits like them, to a minute.

**A dig** of a few blocks in a pit of the largest size takes about a second, and one of 144,000 blocks
took 6 s. But checking its cones can be as slow as a plan. After 2 minutes it gets a 503 and nothing is
saved, so record fewer blocks at a time, from the top down. If the pit gains a block anywhere or its
slopes change during that check, the check is done again under the pit's lock. That holds up a core,
and after 10 s the dig gets a 500 and isn't saved. Another dig doesn't cause that, even if it narrows a
cone.

## What's proved, and what's tested

The proofs start from a pit as it was loaded: its remaining blocks, how far each one's slope steps back
with each bench, and which are protected. They end at the answer that's about to be written as JSON.
They cover every answer that's given, at any size. They don't show that the work ends in time or
without a panic, or that a real wall will stand. They say nothing of rock that wasn't uploaded, or
that's beyond the grid.

**Proved of a cone:**
- It opens at the flattest slope among its block and the remaining blocks at that block's four sides.
  That's the cone in all that follows.
- Taking rock away widens no cone.
- The `past_edge` of a plan, a best pit or a pocket is true exactly when the cone of one of its blocks
  leaves the grid's sides. So is `gain_past_edge`, for the blocks that `gain` counts.
- Walls keep to the slope of the rock at their foot. Where a block is taken and its side neighbour
  is left, nothing is left in the cone that opens from the taken block at that neighbour's slope. This
  holds for a plan, for the best pit, and for a dig that isn't `despite_slope`.

**Proved of a plan:**
- A target is the block at its spot, or the whole pocket that has that block.
- The plan has its targets, and every block in the cone of any block in it. Any other is left out.
- Its blocks are in an order that they can be dug in: each comes once, and after all that's in its
  cone. None is protected.
- It passes a dig's check for standing rock, all at once or one block at a time in its order.
- Its `totals`, its `shared`, and each target's `alone` and `own` are the exact sums over the blocks
  that belong in them. The targets' `own` and the `shared` add up to the `totals`.
- It's refused for a road exactly when a target needs a protected block. The chain then starts at a
  target and ends at a protected block, and each of its blocks needs the next.

**Proved of the report on pockets:**
- It lists each pocket of at least `min_tonnes` once, and no other. Each is one whole body of ore.
- A pocket's `alone` is exactly its own ore and the waste that it needs.
- It's `trapped` exactly when it needs a protected block, and then it has a true chain. Otherwise it
  `pays_alone` exactly when it's worth more than nothing.
- No set of the listed free pockets is worth more than those that are said to pay, alone or together.
  Any set that's worth as much has all of them.
- Each pocket that `pays_together` is in a group. A group has only pockets that are said to pay, and
  its `together` is exactly their worth.

**Proved of the best pit:**
- It has whole cones, no protected block and none off the lease. No other such set is worth more, and
  any that's worth as much has all of it. Without a lease, every block counts as on it. That it's the
  best rests on a check that's made on every call, as described below.
- Its `blocks` are remaining blocks, in an order that they can be dug in. They pass a dig's check for
  standing rock, all at once or one at a time.
- It has the stages that were asked for, and then one at 100. `blocks` lists them in turn, and the
  blocks up to a stage's end are exactly the pit at its percent, on the same lease.
- Its `totals` and each stage's are the exact sums over their blocks, and the stages add up to the
  `totals`.
- It has a `gain` and a `gain_past_edge` exactly when `if_moved` names a road. Moving roads can only add
  blocks to the best pit, and `gain` is the exact sum over those that it adds, on the same lease.
  Finding which blocks lose their protection is SQL, and only tested.
- Its `on_edge` is the count of its blocks on the grid's edge, and so is a plan's.

**Proved of a dig that isn't `despite_slope`:**
- The check for standing rock refuses it exactly when it would leave a block in the cone of one that it
  takes.
- It's saved only if it passes that check on the pit as it then stands, under the pit's lock. Later
  changes, such as withdrawing an earlier dig, can still put rock over it.
- A check that has passed doesn't follow the cones again if the pit has only lost rock since.

Every dig is also proved to go through the checks for dug blocks, protected blocks and rock under a
road before it's saved. Those checks themselves use SQL, and are only tested.

**Checked as it runs:**
- Each group of pockets is planned afresh, and the report fails unless that group pays.
- That a best pit is the best is checked on every call. A fast search proposes which ore pays for which
  waste, and a proved check fails the request unless that shows that no pit is better. That the search
  always passes the check is only tested.
- The database refuses to have a block that's both dug and protected.

**Only tested:**
- Turning degrees into a step back, storing and loading a pit, reading requests and writing replies.
  So is the line in each route that hands a request to the proved code. The server's plans, reports,
  best pits and digs are compared with a slow model, on small random pits whose blocks are seldom
  cubes.
- How the paying pockets are split into groups, and each group's `saving`.
- The order of the pockets, which block is a pocket's `top`, and which chain and road a refusal names.
- That a stage lists its blocks in the same order with `if_moved` as without, and that bad percents,
  road names and leases are refused.
- That a lease which covers the grid gives the same reply as none, byte for byte.
- That a valid request is accepted, and that the largest pits get their answers in time.
- An upload's `dug`.
- That a new pit is as quick as an old one, and that slow requests don't hold up the server.
- Races between surveyors, who may call what, that a new token ends the last, and that a repeated dig
  or request for a token is done once.

## The code

To check a change, run `stet prove --thorough`, and then `stet test --thorough --scripts`. NOTES.md has
the rules that must always hold.

| Part | Files in src/ |
|-|-|
| The server, its tables and who may reach them | main, database, access |
| The routes that change a mine's records | accounts, pits, blocks, roads, digs |
| The routes that answer a planner | plan_route, pockets_route, best_pit_route |
| What the routes share | requests, refusals, block_checks, leases, and surveys, which loads a pit |
| Cones, and what a block needs | geometry, cones, ground, and cover, which checks a dig |
| Plans and their sums | plans, sharing, totals |
| The report on pockets | pockets, appraisal, choosing, columns, closure |
| The best pit and its stages | best_pit, funding, pseudoflow, forest, candidates, staging |
| Terms for the claims on both searches | flag_sets, ledger |

A module's own tests are beside it, and src/scenes/ has those that go through the server, by subject.
They take their pits from samples.tests, and compare answers with the slow model in model.tests. The
scripts in test/ run the built program on the largest pits, and slow/ has longer runs of them.

### The two searches

Two routes look for the most valuable set that has all that its members need, and each has its own
search. A plan or a dig needs no search, since it only follows cones.

**The report on pockets** chooses among whole pockets. appraisal.stet judges each one alone.
choosing.stet then lists what each needs as a graph, which columns.stet keeps small, and closure.stet
finds that graph's best set by a maximum flow that's proved.

**The best pit** chooses among blocks, whose needs are too many to list. Each of these files calls the
next:
1. best_pit.stet gives each block a weight, from its value, the percent, the roads and the lease.
2. funding.stet finds the heaviest set that has whole cones. It records payments from ore to the waste
   that it needs, and its proved check shows from those that no set is better.
3. pseudoflow.stet chooses the payments. It's fast, and isn't proved.
4. forest.stet keeps the pseudoflow's trees of payments, and candidates.stet finds it a block to pay
   inside a cone.

Keep the two searches apart, because the tests check the second by the first.
