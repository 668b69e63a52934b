// The route that plans for some targets. It reads the request and writes the reply, while
// plans.stet and sharing.stet work the plan out.
import error
import json { Json }
import server/http { SignedIn }
import server/verbs { Verbs }
import ./cover { can_be_dug_in_order }
import ./geometry { Spot }
import ./ground { Ground, takes_each }
import ./plans
import ./pockets
import ./refusals
import ./requests
import ./sharing { Share }
import ./surveys { Survey, Trap }
import ./totals { Figure, Totals }

pub fn add_routes(edit router: http.Router<Text>) {
  router.with(requests.whole_pit, group => group.read("POST /pits/:id/plan", show_plan))
}

// A pocket is named by any of its blocks.
type Target = block(Spot) | pocket(Spot)
Target is Json

spec fn Target.means(self, ground: Ground, wanted: [Size]) -> Bool {
  match self {
    :block(spot) => wanted.size == 1 and has_spot(ground, wanted, spot)
    :pocket(spot) => pockets.is_pocket(ground, wanted) and has_spot(ground, wanted, spot)
  }
}

spec fn has_spot(ground: Ground, wanted: [Size], spot: Spot) -> Bool {
  any at in wanted { at < ground.blocks.size and ground.blocks[at].spot == spot }
}

type Targets = List<Target> where 1 <= it.size <= 1_000
data PlanRequest is Json { targets: Targets }

// `targets` are in the request's order, and `blocks` are in an order that they can be dug in.
data ShownPlan is Json {
  totals: Totals,
  shared: Totals,
  targets: List<Share>,
  on_edge: Size,
  past_edge: Bool,
  blocks: List<Spot>,
}

data Refusal is Json { error: Text, code: Text, trap: Trap }
type Answer = planned(ShownPlan) | refused(Trap)

fn show_plan(
  caller: SignedIn<Text>,
  request: http.Request,
  id: Int,
  asked: PlanRequest,
) -> http.Response {
  survey = surveys.snapshot(caller, id)
  match request.compute(() => answer(survey, blocks_of(survey.ground, asked.targets))) {
    :planned(plan) => http.json(200, json.encode(plan))
    :refused(trap) => {
      refusal = Refusal { error: "a target needs a protected block", code: "protected", trap }
      http.json(409, json.encode(refusal))
    }
  }
}

// Takes the blocks of each target.
fn answer(survey: Survey, wanted: [List<Size>]) -> Answer {
  claim (result is :refused(_)) == any target in wanted { plans.is_trapped(survey.ground, target) }
  claim if result is :refused(trap) {
    any target in wanted { trap.is_true(survey, target) }
  }

  claim if result is :planned(shown) { lists_what_is_taken(survey.ground, wanted, shown.blocks) }
  claim if result is :planned(shown) { can_be_dug_in_order(survey.ground, shown.blocks) }
  claim if result is :planned(shown) { survey.ground.keeps_walls_safe(shown.blocks) }
  claim if result is :planned(shown) {
    shown.totals.is_sum_where(survey.ground, at => sharing.is_taken(survey.ground, wanted, at))
      and sharing.are_exact(survey.ground, wanted, shown.targets, shown.shared)
  }

  claim if result is :planned(shown) {
    every figure: Figure {
      shown.targets.sum(share => share.own.get(figure)) + shown.shared.get(figure)
        == shown.totals.get(figure)
    }
  }

  claim if result is :planned(shown) {
    shown.on_edge == shown.blocks.count(spot => geometry.is_on_edge(survey.ground.grid, spot))
  }

  claim if result is :planned(shown) {
    shown.past_edge == survey.ground.is_past_edge(at => sharing.is_taken(survey.ground, wanted, at))
  }

  spec pit = survey.ground
  all = wanted.flat_map(target => copy target)
  proof takes_each(pit, wanted, all, pit.blocks.size)
  match plans.plan(survey.ground, all) {
    :planned(plan) => {
      shares = sharing.divide(survey.ground, wanted)
      prove every figure: Figure {
        figure.sum_where(pit, pit.blocks.size, at => pit.takes(all, at))
          == figure.sum_where(pit, pit.blocks.size, at => sharing.is_taken(pit, wanted, at))
      }

      spots = plan.digging_order()
      prove pit.keeps_walls_safe(spots) by { cover.whole_cones_keep_walls_safe(pit, spots) }
      :planned(ShownPlan {
        totals: plan.totals,
        shared: shares.shared,
        targets: shares.of_targets,
        on_edge: survey.ground.grid.count_on_edge(spots),
        past_edge: plan.past_edge,
        blocks: spots,
      })
    }
    :refused(chain) => :refused(survey.trap(chain))
  }
}

spec fn lists_what_is_taken(ground: Ground, wanted: [List<Size>], spots: [Spot]) -> Bool {
  ground.has_blocks_at(spots) and every at in 0..ground.blocks.size {
    spots.has(ground.blocks[at].spot) == sharing.is_taken(ground, wanted, at)
  }
}

// Returns each target's blocks.
fn blocks_of(ground: Ground, targets: [Target]) -> List<List<Size>> {
  claim if succeeds {
    result.size == targets.size
      and every i in 0..targets.size { targets[i].means(ground, result[i]) }
  }

  ore = pockets.find(ground)
  var found = List<List<Size>>()
  for index, target in targets {
    invariant found.size == index and every i in 0..index { targets[i].means(ground, found[i]) }

    wanted = blocks_of_target(ground, ore, target) catch error.Error(refusal) {
      fail refusals.about_item(refusal, "targets", index)
    }

    if found.has(wanted) {
      fail refusals.about_item(refusals.repeated(), "targets", index)
    }

    found.push(wanted)
  }

  found
}

fn blocks_of_target(ground: Ground, ore: pockets.Pockets, target: Target) -> List<Size> {
  proved require ore.are_of(ground)
  claim if succeeds { target.means(ground, result) }

  match target {
    :block(spot) => [ground.find(spot) else fail refusals.no_block()]
    :pocket(spot) => {
      at = ground.find(spot) else fail refusals.no_block()
      pocket =
        ore.pocket_of[at] else fail error.conflict("is waste, and in no pocket", code: "not_ore")
      ore.all[pocket].blocks
    }
  }
}
