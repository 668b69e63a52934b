// The route for the best pit. It reads the request and writes the reply, while best_pit.stet finds
// the pit and staging.stet puts it in order.
import error
import json { Json }
import server/db
import server/http { SignedIn }
import server/verbs { Verbs }
import ./access
import ./best_pit { BestPit, Gain, Percent }
import ./cover { can_be_dug_in_order }
import ./flag_sets { is_in }
import ./geometry { Grid, Spot }
import ./ground { Ground }
import ./leases { Lease, is_on_lease }
import ./refusals
import ./requests
import ./roads
import ./staging { Schedule, Stage }
import ./surveys
import ./totals { Figure, Totals }

pub fn add_routes(edit router: http.Router<Text>) {
  router.with(requests.whole_pit, group => group.read("POST /pits/:id/best", show_best))
}

// This isn't a narrower Percent, whose own refusal would offer 100.
type StagePercent = Int where 1 <= it <= 99
type Percents = List<StagePercent> where it.size <= 5
data BestRequest is Json { stages: Percents = [], if_moved: List<Text> = [], lease: Lease? }

fn BestRequest.lease_in(self, grid: Grid) -> Lease {
  claim if @lease is some(lease) { result == lease }
  claim every spot: Spot {
    if @lease is none and grid.has(spot) { is_on_lease(result, spot) }
  }

  @lease else Lease.whole(grid)
}

// `blocks` run stage by stage, in an order that they can be dug in.
data ShownBest is Json {
  totals: Totals,
  stages: List<Stage>,
  on_edge: Size,
  past_edge: Bool,
  gain: Totals?,
  gain_past_edge: Bool?,
  blocks: List<Spot>,
}

fn show_best(
  caller: SignedIn<Text>,
  request: http.Request,
  id: Int,
  asked: BestRequest,
) -> ShownBest {
  check_rising(asked.stages)
  refusals.check_distinct(asked.if_moved, "if_moved")
  (freed, survey) = db.snapshot(tx => {
    pit = access.open_pit(caller, edit tx, id)
    if asked.lease is some(lease) { lease.check_within(pit.grid) }
    (roads.freed_without(edit tx, pit, asked.if_moved, "if_moved"), surveys.load(edit tx, pit))
  })

  request.compute(() => best_of(survey.ground, asked, freed))
}

fn check_rising(percents: Percents) {
  for index in 1..percents.size {
    if percents[index] <= percents[index - 1] {
      refusal = error.bad_request("must be larger than the percent before it", code: "not_rising")
      fail refusals.about_item(refusal, "stages", index)
    }
  }
}

// `freed` are the spots that only the roads in `if_moved` protect.
fn best_of(ground: Ground, asked: BestRequest, freed: Set<Spot>) -> ShownBest {
  claim best_pit.is_best(
    ground,
    asked.lease_in(ground.grid),
    [],
    100,
    ground.flags_of_spots(result.blocks),
  )
  claim ground.has_blocks_at(result.blocks) and can_be_dug_in_order(ground, result.blocks)
  claim ground.keeps_walls_safe(result.blocks)
  claim staging.are_totals_of(ground, result.totals, result.blocks)
  claim result.on_edge == result.blocks.count(spot => geometry.is_on_edge(ground.grid, spot))
  claim result.past_edge
    == ground.is_past_edge(at => is_in(ground.flags_of_spots(result.blocks), at))
  claim result.stages.map(stage => stage.percent)
    == asked.stages.map(percent => Percent(percent)) + [100]
  claim staging.are_stages_of(ground, asked.lease_in(ground.grid), result.stages, result.blocks)
  claim every figure: Figure {
    result.stages.sum(stage => stage.totals.get(figure)) == result.totals.get(figure)
  }

  // Nobody is sent to dig a neighbour's ground.
  claim if asked.lease is some(lease) {
    every spot in result.blocks { is_on_lease(lease, spot) }
  }

  claim (result.gain is none) == asked.if_moved.is_empty()
  claim (result.gain_past_edge is none) == asked.if_moved.is_empty()
  claim if result.gain is some(totals) and result.gain_past_edge is some(past_edge) {
    best_pit.is_gain(
      ground,
      asked.lease_in(ground.grid),
      ground.blocks.map(block => freed.has(block.spot)),
      ground.flags_of_spots(result.blocks),
      Gain { totals, past_edge },
    )
  }

  lease = asked.lease_in(ground.grid)
  (pit, gain): (BestPit, Gain?) = if asked.if_moved.is_empty() {
    (BestPit(ground, lease), none)
  } else {
    (found, added) =
      best_pit.with_gain(ground, lease, ground.blocks.map(block => freed.has(block.spot)))
    (found, some(added))
  }

  schedule = Schedule(pit, asked.stages.map(percent => Percent(percent)))
  proof cover.whole_cones_keep_walls_safe(ground, schedule.blocks)
  ShownBest {
    totals: schedule.totals,
    stages: schedule.stages,
    on_edge: ground.grid.count_on_edge(schedule.blocks),
    past_edge: ground.flags_are_past_edge(pit.flags),
    gain: gain?.totals,
    gain_past_edge: gain?.past_edge,
    blocks: schedule.blocks,
  }
}
