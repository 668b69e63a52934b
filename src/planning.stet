// The routes that planners ask. They save nothing, so an answer is never older than its request.
import error
import json { Json }
import server/db
import server/http { SignedIn }
import server/verbs { Verbs }
import ./access
import ./appraisal { Appraised, Group, Verdict, Worth }
import ./best_pit { BestPit, Gain, Percent }
import ./choosing
import ./cover { can_be_dug_in_order }
import ./flag_sets { is_in }
import ./geometry { Grid, Spot }
import ./ground { Ground, Money, Tonnes, takes_each }
import ./leases { Lease, is_on_lease }
import ./plans
import ./pockets { Pocket }
import ./refusals
import ./requests
import ./roads
import ./sharing { Share }
import ./staging { Schedule, Stage }
import ./surveys { Survey, Trap }
import ./totals { Figure, Totals }

pub fn add_routes(edit router: http.Router<Text>) {
  router.with(requests.whole_pit, group => {
    group.read("POST /pits/:id/plan", show_plan)
    group.read("GET /pits/:id/pockets", show_pockets)
    group.read("POST /pits/:id/best", show_best)
  })
}

// ## Plans

// A pocket is named by any of its blocks.
type Target = block(Spot) | pocket(Spot)
Target is Json

spec fn Target.means(self, ground: Ground, wanted: [Size]) -> Bool {
  match self {
    :block(spot) => wanted.size == 1 and has_spot(ground, wanted, spot)
    :pocket(spot) => pockets.is_pocket(ground, wanted) and has_spot(ground, wanted, spot)
  }
}

spec fn has_spot(ground: Ground, wanted: [Size], spot: Spot) -> Bool {
  any at in wanted { at < ground.blocks.size and ground.blocks[at].spot == spot }
}

type Targets = List<Target> where 1 <= it.size <= 1_000
data PlanRequest is Json { targets: Targets }

// `targets` are in the request's order, and `blocks` are in an order that they can be dug in.
data ShownPlan is Json {
  totals: Totals,
  shared: Totals,
  targets: List<Share>,
  on_edge: Size,
  past_edge: Bool,
  blocks: List<Spot>,
}

data Refusal is Json { error: Text, code: Text, trap: Trap }
type Answer = planned(ShownPlan) | refused(Trap)

fn show_plan(
  caller: SignedIn<Text>,
  request: http.Request,
  id: Int,
  asked: PlanRequest,
) -> http.Response {
  survey = surveys.snapshot(caller, id)
  match request.compute(() => answer(survey, blocks_of(survey.ground, asked.targets))) {
    :planned(plan) => http.json(200, json.encode(plan))
    :refused(trap) => {
      refusal = Refusal { error: "a target needs a protected block", code: "protected", trap }
      http.json(409, json.encode(refusal))
    }
  }
}

// Takes the blocks of each target.
fn answer(survey: Survey, wanted: [List<Size>]) -> Answer {
  claim (result is :refused(_)) == any target in wanted { plans.is_trapped(survey.ground, target) }
  claim if result is :refused(trap) {
    any target in wanted { trap.is_true(survey, target) }
  }

  claim if result is :planned(shown) { lists_what_is_taken(survey.ground, wanted, shown.blocks) }
  claim if result is :planned(shown) { can_be_dug_in_order(survey.ground, shown.blocks) }
  claim if result is :planned(shown) { survey.ground.keeps_walls_safe(shown.blocks) }
  claim if result is :planned(shown) {
    shown.totals.is_sum_where(survey.ground, at => sharing.is_taken(survey.ground, wanted, at))
      and sharing.are_exact(survey.ground, wanted, shown.targets, shown.shared)
  }

  claim if result is :planned(shown) {
    every figure: Figure {
      shown.targets.sum(share => share.own.get(figure)) + shown.shared.get(figure)
        == shown.totals.get(figure)
    }
  }

  claim if result is :planned(shown) {
    shown.on_edge == shown.blocks.count(spot => geometry.is_on_edge(survey.ground.grid, spot))
  }

  claim if result is :planned(shown) {
    shown.past_edge == survey.ground.is_past_edge(at => sharing.is_taken(survey.ground, wanted, at))
  }

  spec pit = survey.ground
  all = wanted.flat_map(target => copy target)
  proof takes_each(pit, wanted, all, pit.blocks.size)
  match plans.plan(survey.ground, all) {
    :planned(plan) => {
      shares = sharing.divide(survey.ground, wanted)
      prove every figure: Figure {
        figure.sum_where(pit, pit.blocks.size, at => pit.takes(all, at))
          == figure.sum_where(pit, pit.blocks.size, at => sharing.is_taken(pit, wanted, at))
      }

      spots = plan.digging_order()
      prove pit.keeps_walls_safe(spots) by { cover.uncovered_walls_are_safe(pit, spots) }
      :planned(ShownPlan {
        totals: plan.totals,
        shared: shares.shared,
        targets: shares.of_targets,
        on_edge: survey.ground.grid.count_on_edge(spots),
        past_edge: plan.past_edge,
        blocks: spots,
      })
    }
    :refused(chain) => :refused(survey.trap(chain))
  }
}

spec fn lists_what_is_taken(ground: Ground, wanted: [List<Size>], spots: [Spot]) -> Bool {
  ground.has_blocks_at(spots) and every at in 0..ground.blocks.size {
    spots.has(ground.blocks[at].spot) == sharing.is_taken(ground, wanted, at)
  }
}

// Returns each target's blocks.
fn blocks_of(ground: Ground, targets: [Target]) -> List<List<Size>> {
  claim if succeeds {
    result.size == targets.size
      and every i in 0..targets.size { targets[i].means(ground, result[i]) }
  }

  ore = pockets.find(ground)
  var found = List<List<Size>>()
  for index, target in targets {
    invariant found.size == index and every i in 0..index { targets[i].means(ground, found[i]) }

    wanted = blocks_of_target(ground, ore, target) catch error.Error(refusal) {
      fail refusals.about_item(refusal, "targets", index)
    }

    if found.has(wanted) {
      fail refusals.about_item(refusals.repeated(), "targets", index)
    }

    found.push(wanted)
  }

  found
}

fn blocks_of_target(ground: Ground, ore: pockets.Pockets, target: Target) -> List<Size> {
  proved require ore.are_of(ground)
  claim if succeeds { target.means(ground, result) }

  match target {
    :block(spot) => [ground.find(spot) else fail refusals.no_block()]
    :pocket(spot) => {
      at = ground.find(spot) else fail refusals.no_block()
      pocket =
        ore.pocket_of[at] else fail error.conflict("is waste, and in no pocket", code: "not_ore")
      ore.all[pocket].blocks
    }
  }
}

// ## Pockets

const max_pockets = 2_000

type LeastTonnes = Tonnes where it >= 0
data PocketFilter is http.Query { min_tonnes: LeastTonnes = 0 }

// A pocket is known by its `top`.
data ShownPocket is Json { top: Spot, verdict: Verdict, alone: Worth, past_edge: Bool, trap: Trap? }
data ShownGroup is Json { pockets: List<Spot>, together: Worth, saving: Money? }
data Report is Json { pockets: List<ShownPocket>, groups: List<ShownGroup> }

fn show_pockets(
  caller: SignedIn<Text>,
  request: http.Request,
  id: Int,
  filter: PocketFilter,
) -> Report {
  survey = surveys.snapshot(caller, id)
  request.compute(() => report(survey, pockets_to_judge(survey.ground, filter.min_tonnes)))
}

fn pockets_to_judge(ground: Ground, min_tonnes: Tonnes) -> List<Pocket> {
  claim if succeeds {
    every pocket in result {
      pockets.is_pocket(ground, pocket.blocks) and weight(ground, pocket) >= min_tonnes.units
    }
  }

  // No ore is counted twice, and none is left out unless its pocket is too light.
  claim if succeeds {
    every j in 0..result.size {
      every i in 0..j {
        every at in result[i].blocks { not result[j].blocks.has(at) }
      }
    }
  }

  claim if succeeds {
    every at in 0..ground.blocks.size {
      if pockets.is_ore(ground, at) {
        any pocket: Pocket { accounts_for(ground, result, min_tonnes, pocket, at) }
      }
    }
  }

  ore = pockets.find(ground)
  listed = ore.all.filter(pocket => is_heavy_enough(ground, pocket, min_tonnes))
  prove every at in 0..ground.blocks.size {
    if ore.pocket_of[at] is some(index) {
      accounts_for(ground, listed, min_tonnes, ore.all[index], at)
    }
  }

  if listed.size > max_pockets {
    fail error.new(
      422,
      "{listed.size} pockets are more than the {max_pockets} that can be compared, so raise min_tonnes",
      code: "too_many_pockets",
    )
  }

  listed
}

// Whether the block at `at` is in this pocket, which is either listed or too light to be.
spec fn accounts_for(
  ground: Ground,
  listed: [Pocket],
  min_tonnes: Tonnes,
  pocket: Pocket,
  at: Int,
) -> Bool {
  pockets.is_pocket(ground, pocket.blocks)
    and pocket.blocks.has(at)
    and (listed.has(pocket) or weight(ground, pocket) < min_tonnes.units)
}

fn is_heavy_enough(ground: Ground, pocket: Pocket, min_tonnes: Tonnes) -> Bool {
  claim result == (weight(ground, pocket) >= min_tonnes.units)

  totals = Totals.of_indexes(ground, pocket.blocks)
  totals.ore.tonnes >= min_tonnes
}

spec fn weight(ground: Ground, pocket: Pocket) -> Int {
  pocket.blocks.sum(at => Figure { rock: :ore, measure: :tonnes }.at(ground, at))
}

fn report(survey: Survey, listed: [Pocket]) -> Report {
  claim result.pockets.size == listed.size
  claim every index in 0..listed.size { result.pockets[index].is_of(survey, listed[index]) }
  claim choosing.is_best(survey.ground, listed, result.pockets.map(shown => shown.verdict.pays()))
  claim every shown in result.groups {
    any group: Group {
      group.pays(survey.ground, listed) and shown.shows(group, result.pockets)
    }
  }

  claim every pocket in result.pockets {
    if pocket.verdict is :pays_together {
      any group in result.groups { group.pockets.has(pocket.top) }
    }
  }

  found = appraisal.appraise(survey.ground, listed)
  judged =
    List.filled_by(listed.size, index => show_pocket(survey, listed[index], found.pockets[index]))
  groups = found.groups.map(group => ShownGroup {
    pockets: group.members.map(member => judged[member].top),
    together: group.together,
    saving: group.saving,
  })

  Report { pockets: judged, groups }
}

fn show_pocket(survey: Survey, pocket: Pocket, found: Appraised) -> ShownPocket {
  claim result.verdict == found.verdict
  claim if found.is_of(survey.ground, pocket.blocks) { result.is_of(survey, pocket) }

  ShownPocket {
    top: pocket.top(survey.ground),
    verdict: found.verdict,
    alone: found.alone,
    past_edge: found.past_edge,
    trap: found.chain.map(chain => survey.trap(chain)),
  }
}

spec fn ShownPocket.is_of(self, survey: Survey, pocket: Pocket) -> Bool {
  survey.ground.blocks.get(pocket.blocks[0]) is some(first)
    and first.spot == @top
    and appraisal.is_judged(survey.ground, pocket.blocks, @verdict, @alone)
    and @past_edge == survey.ground.is_past_edge(at => survey.ground.takes(pocket.blocks, at))
    and (@trap is not none) == (@verdict is :trapped)
    and if @trap is some(trap) { trap.is_true(survey, pocket.blocks) }
}

spec fn ShownGroup.shows(self, group: Group, judged: [ShownPocket]) -> Bool {
  @together == group.together
    and @pockets.size == group.members.size
    and every i in 0..@pockets.size {
      judged.get(group.members[i]) is some(member)
        and member.top == @pockets[i]
        and member.verdict.pays()
    }
}

// ## The best pit

// This isn't a narrower Percent, whose own refusal would offer 100.
type StagePercent = Int where 1 <= it <= 99
type Percents = List<StagePercent> where it.size <= 5
data BestRequest is Json { stages: Percents = [], if_moved: List<Text> = [], lease: Lease? }

fn BestRequest.lease_in(self, grid: Grid) -> Lease {
  claim if @lease is some(lease) { result == lease }
  claim every spot: Spot {
    if @lease is none and grid.has(spot) { is_on_lease(result, spot) }
  }

  @lease else Lease.whole(grid)
}

// `blocks` run stage by stage, in an order that they can be dug in.
data ShownBest is Json {
  totals: Totals,
  stages: List<Stage>,
  on_edge: Size,
  past_edge: Bool,
  gain: Totals?,
  gain_past_edge: Bool?,
  blocks: List<Spot>,
}

fn show_best(
  caller: SignedIn<Text>,
  request: http.Request,
  id: Int,
  asked: BestRequest,
) -> ShownBest {
  check_rising(asked.stages)
  refusals.check_distinct(asked.if_moved, "if_moved")
  (freed, survey) = db.snapshot(tx => {
    pit = access.open_pit(caller, edit tx, id)
    if asked.lease is some(lease) { lease.check_within(pit.grid) }
    (roads.freed_without(edit tx, pit, asked.if_moved, "if_moved"), surveys.load(edit tx, pit))
  })

  request.compute(() => best_of(survey.ground, asked, freed))
}

fn check_rising(percents: Percents) {
  for index in 1..percents.size {
    if percents[index] <= percents[index - 1] {
      refusal = error.bad_request("must be larger than the percent before it", code: "not_rising")
      fail refusals.about_item(refusal, "stages", index)
    }
  }
}

// `freed` are the spots that only the roads in `if_moved` protect.
fn best_of(ground: Ground, asked: BestRequest, freed: Set<Spot>) -> ShownBest {
  claim best_pit.is_best(
    ground,
    asked.lease_in(ground.grid),
    [],
    100,
    ground.flags_of_spots(result.blocks),
  )
  claim ground.has_blocks_at(result.blocks) and can_be_dug_in_order(ground, result.blocks)
  claim ground.keeps_walls_safe(result.blocks)
  claim staging.are_totals_of(ground, result.totals, result.blocks)
  claim result.on_edge == result.blocks.count(spot => geometry.is_on_edge(ground.grid, spot))
  claim result.past_edge
    == ground.is_past_edge(at => is_in(ground.flags_of_spots(result.blocks), at))
  claim result.stages.map(stage => stage.percent)
    == asked.stages.map(percent => Percent(percent)) + [100]
  claim staging.are_stages_of(ground, asked.lease_in(ground.grid), result.stages, result.blocks)
  claim every figure: Figure {
    result.stages.sum(stage => stage.totals.get(figure)) == result.totals.get(figure)
  }

  // Nobody is sent to dig a neighbour's ground.
  claim if asked.lease is some(lease) {
    every spot in result.blocks { is_on_lease(lease, spot) }
  }

  claim (result.gain is none) == asked.if_moved.is_empty()
  claim (result.gain_past_edge is none) == asked.if_moved.is_empty()
  claim if result.gain is some(totals) and result.gain_past_edge is some(past_edge) {
    best_pit.is_gain(
      ground,
      asked.lease_in(ground.grid),
      ground.blocks.map(block => freed.has(block.spot)),
      ground.flags_of_spots(result.blocks),
      Gain { totals, past_edge },
    )
  }

  lease = asked.lease_in(ground.grid)
  (pit, gain): (BestPit, Gain?) = if asked.if_moved.is_empty() {
    (BestPit(ground, lease), none)
  } else {
    (found, added) =
      best_pit.with_gain(ground, lease, ground.blocks.map(block => freed.has(block.spot)))
    (found, some(added))
  }

  schedule = Schedule(pit, asked.stages.map(percent => Percent(percent)))
  proof cover.uncovered_walls_are_safe(ground, schedule.blocks)
  ShownBest {
    totals: schedule.totals,
    stages: schedule.stages,
    on_edge: ground.grid.count_on_edge(schedule.blocks),
    past_edge: ground.flags_are_past_edge(pit.flags),
    gain: gain?.totals,
    gain_past_edge: gain?.past_edge,
    blocks: schedule.blocks,
  }
}
