// The routes that planners ask. They save nothing, so an answer is never older than its request.
import error
import json { Json }
import server/db
import server/http { SignedIn }
import server/verbs { Verbs }
import ./access
import ./appraisal { Verdict, Worth }
import ./blocks
import ./geometry { Spot }
import ./ground { Ground, Money, Tonnes }
import ./plans
import ./pockets
import ./sharing { Share }
import ./surveys { Survey, Trap }
import ./totals { Totals }

const whole_pit = http.Options { max_body: 1 << 20, memory: 1 << 30, cpu: 60s, time_limit: 2m }

pub fn add_routes(edit router: http.Router<Text>) {
  router.with(whole_pit, group => {
    group.read("POST /pits/:id/plan", show_plan)
    group.read("GET /pits/:id/pockets", show_pockets)
  })
}

// The snapshot ends here, so that the work which follows doesn't hold a connection.
fn load(caller: SignedIn<Text>, id: Int) -> Survey {
  db.snapshot(tx => surveys.load(edit tx, access.open_pit(caller, edit tx, id)))
}

// ## Plans

// A pocket is named by any of its blocks.
type Target = block(Spot) | pocket(Spot)
Target is Json

type Targets = List<Target> where 1 <= it.size <= 1_000
data PlanRequest is Json { targets: Targets }

// `targets` are in the request's order, and `blocks` are in an order that they can be dug in.
data ShownPlan is Json { totals: Totals, shared: Totals, targets: List<Share>, blocks: List<Spot> }
data Refusal is Json { error: Text, code: Text, trap: Trap }
type Answer = planned(ShownPlan) | refused(Trap)

fn show_plan(
  caller: SignedIn<Text>,
  request: http.Request,
  id: Int,
  asked: PlanRequest,
) -> http.Response {
  survey = load(caller, id)
  match request.compute(() => answer(survey, asked.targets)) {
    :planned(plan) => http.json(200, json.encode(plan))
    :refused(trap) => {
      refusal = Refusal { error: "a target needs a protected block", code: "protected", trap }
      http.json(409, json.encode(refusal))
    }
  }
}

fn answer(survey: Survey, targets: [Target]) -> Answer {
  wanted = blocks_of(survey.ground, targets)
  match plans.plan(survey.ground, wanted.flat_map(target => copy target)) {
    :planned(plan) => {
      shares = sharing.divide(survey.ground, wanted)
      :planned(ShownPlan {
        totals: plan.totals,
        shared: shares.shared,
        targets: shares.of_targets,
        blocks: plan.blocks.map(block => block.spot).reversed(),
      })
    }
    :refused(chain) => :refused(survey.trap(chain))
  }
}

// Returns each target's blocks.
fn blocks_of(ground: Ground, targets: [Target]) -> List<List<Size>> {
  ore = pockets.find(ground)
  var found = List<List<Size>>()
  for index, target in targets {
    wanted = blocks_of_target(ground, ore, target) catch error.Error(refusal) {
      fail blocks.about_item(refusal, "targets", index)
    }

    if found.has(wanted) { fail blocks.about_item(blocks.repeated(), "targets", index) }
    found.push(wanted)
  }

  found
}

fn blocks_of_target(ground: Ground, ore: pockets.Pockets, target: Target) -> List<Size> {
  match target {
    :block(spot) => [ground.find(spot) else fail blocks.no_block()]
    :pocket(spot) => {
      at = ground.find(spot) else fail blocks.no_block()
      pocket =
        ore.pocket_of[at] else fail error.conflict("is waste, and in no pocket", code: "not_ore")
      ore.all[pocket].blocks
    }
  }
}

// ## Pockets

const max_pockets = 2_000

type LeastTonnes = Tonnes where it >= 0
data PocketFilter is http.Query { min_tonnes: LeastTonnes = 0 }

// A pocket is known by its `top`.
data ShownPocket is Json { top: Spot, verdict: Verdict, alone: Worth, trap: Trap? }
data ShownGroup is Json { pockets: List<Spot>, together: Worth, saving: Money }
data Report is Json { pockets: List<ShownPocket>, groups: List<ShownGroup> }

fn show_pockets(
  caller: SignedIn<Text>,
  request: http.Request,
  id: Int,
  filter: PocketFilter,
) -> Report {
  survey = load(caller, id)
  request.compute(() => report(survey, filter.min_tonnes))
}

fn report(survey: Survey, min_tonnes: Tonnes) -> Report {
  ground = survey.ground
  listed = pockets.find(ground).all.filter(pocket => {
    Totals.of(ground.blocks_at(pocket.blocks)).ore.tonnes >= min_tonnes
  })

  if listed.size > max_pockets {
    fail error.new(
      422,
      "{listed.size} pockets are more than the {max_pockets} that can be compared, so raise min_tonnes",
      code: "too_many_pockets",
    )
  }

  found = appraisal.appraise(ground, listed)
  Report {
    pockets: List.filled_by(listed.size, index => ShownPocket {
      top: listed[index].top(ground),
      verdict: found.pockets[index].verdict,
      alone: found.pockets[index].alone,
      trap: found.pockets[index].chain.map(chain => survey.trap(chain)),
    }),
    groups: found.groups.map(group => ShownGroup {
      pockets: group.members.map(member => listed[member].top(ground)),
      together: group.together,
      saving: group.saving,
    }),
  }
}
