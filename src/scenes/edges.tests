// The warnings that an answer has reached the grid's edge: `on_edge` and `past_edge`.
import keys { KeyChecks }
import server/scenarios
import ../geometry { Grid, Spot }
import ../ground { Block, Ground }
import ../main { secrets, with_server }
import ../model
import ../samples { section, spots_of, waste, with_roads_on }
import ../totals
import ./steps {
  add_pit, admin, along_x, ask_best, ask_on, at, dig, past_edge_at, plan_for, put_road, row,
  set_values, spots_in, tally_at, verdicts,
}

with scenarios
with Keys, KeyChecks = secrets()

test "a plan counts its blocks on the grid's edge, and a corner once" {
  with_server(() => {
    _ = add_pit(waste(3, 3, 2))
    plan = plan_for(admin(), [Spot { x: 1, y: 1, z: 0 }])
    expect plan.int_at("blocks.size") == 6 and plan.int_at("on_edge") == 4
    expect plan_for(admin(), [at(0, 1)]).int_at("on_edge") == 1
  })
}

// The report lists these from right to left.
fn add_pocket_at_the_edge_and_two_inside() {
  _ = add_pit(waste(9, 1, 2))
  set_values([at(0, 0)], 250)
  set_values([at(4, 0), at(6, 0)], 275)
}

fn pockets_past_edge() -> List<Bool> {
  report = admin().get("/pits/1/pockets")
  List.filled_by(report.int_at("pockets.size"), n => past_edge_at(report, "pockets.{n}.past_edge"))
}

test "a pocket and a best pit say whether waste beyond the grid is missing from them" {
  with_server(() => {
    add_pocket_at_the_edge_and_two_inside()
    expect verdicts() == ["pays_together", "pays_together", "pays_alone"]
    expect pockets_past_edge() == [false, false, true]
    expect tally_at(ask_best(), "totals.all") == (10, 100) and past_edge_at(ask_best())
    leased = ask_on(along_x(3, 7))
    expect tally_at(leased, "totals.all") == (7, 50) and not past_edge_at(leased)
  })
}

test "so do a trapped pocket, and the gain from moving its road" {
  with_server(() => {
    add_pocket_at_the_edge_and_two_inside()
    expect put_road(admin(), "ramp", [at(0, 1)]).status() == 204
    expect verdicts()[2] == "trapped" and pockets_past_edge() == [false, false, true]
    moved = ask_best(`{"if_moved":["ramp"]}`)
    expect moved.int_at("blocks.size") == 7 and not past_edge_at(moved)
    expect tally_at(moved, "gain.all") == (3, 50) and past_edge_at(moved, "gain_past_edge")
    expect not ask_best().contains("gain_past_edge")
  })
}

test "a cone may leave the grid through dug cells, or only just touch its edge" {
  with_server(() => {
    _ = add_pit(waste(5, 1, 3))
    expect dig(admin(), [at(0, 2), at(1, 2), at(0, 1)]).status() == 201
    for (target, count, on_edge, past_edge) in [
      (at(1, 0), 5, 0, true),
      (at(2, 0), 7, 1, false),
      (at(4, 2), 1, 1, false),
    ] {
      plan = plan_for(admin(), [target])
      expect plan.int_at("blocks.size") == count and plan.int_at("on_edge") == on_edge
      expect past_edge_at(plan) == past_edge
    }
  })
}

test "a cone may leave the grid along y" {
  with_server(() => {
    _ = add_pit(waste(5, 3, 3))
    shallow = plan_for(admin(), [Spot { x: 2, y: 1, z: 1 }])
    expect shallow.int_at("blocks.size") == 6 and not past_edge_at(shallow)
    expect past_edge_at(plan_for(admin(), [Spot { x: 2, y: 1, z: 0 }]))
  })
}

test "a cell that was never uploaded counts as air, and past_edge doesn't warn of it" {
  with_server(() => {
    _ = add_pit(section(["     ", "     "]))
    set_values(row(0, 4, 0), -100)
    set_values([at(2, 0)], 150)
    reply = ask_best()
    expect spots_in(reply) == [at(2, 0)] and tally_at(reply, "totals.all") == (1, 150)
    expect not past_edge_at(reply)

    set_values(row(0, 4, 1), -100)
    expect spots_in(ask_best()).is_empty()
  })
}

// The added waste stands upright, so that it widens no cone.
fn with_waste_around(pit: Ground) -> Ground {
  var blocks = pit.blocks.map(block => Block { ..block, spot: model.moved_along(block.spot) })
  blocks.extend(model.rim(pit.grid).map(spot => Block { spot, tonnes: 1, value: -1, setback: 0 }))
  blocks.sort_by(block => (block.spot.z, block.spot.y, block.spot.x))
  grid = Grid { ..pit.grid, x_count: pit.grid.x_count + 2, y_count: pit.grid.y_count + 2 }
  Ground.of(grid, blocks) else panic("they're sorted")
}

test "on a drawn pit, a plan is past_edge just if a wider grid would add waste to it" (seed: u64) {
  set_time_limit(120s)
  with_server(() => {
    pit = with_roads_on(samples.random_pit(seed), [])
    _ = add_pit(pit)
    wider = with_waste_around(pit)
    for target in spots_of(pit, samples.random_targets(pit, seed)) {
      plan = plan_for(admin(), [target])
      moved = wider.find(model.moved_along(target)) else panic("every block was moved")
      expect past_edge_at(plan) == (model.needed(wider, [moved]).size > plan.int_at("blocks.size"))
    }
  })
}
