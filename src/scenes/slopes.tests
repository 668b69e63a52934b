// How slope rules shape a cone, in each answer that uses one.
import json
import keys { KeyChecks }
import server/scenarios
import ../geometry { Grid, Spot }
import ../ground { Ground }
import ../main { secrets, with_server }
import ../samples { cubes, granite_except, section, solid }
import ../totals
import ./steps {
  add_pit, admin, ask_best, at, block_at, dig, plan_for, planned_count, put_road, row, set_slope,
  spots_in, tally_at, upload, verdicts,
}

with scenarios
with Keys, KeyChecks = secrets()

test "a plan follows a change to a slope rule" {
  with_server(() => {
    _ = add_pit(section([".....", "..9.."]))
    for (degrees, count) in [(45, 4), (90, 2), (20, 6)] {
      set_slope(:rock, geometry.Tenths(degrees))
      expect plan_for(admin(), [at(2, 0)]).int_at("totals.all.blocks") == count
    }
  })
}

test "a plan follows each of a block's three sizes" {
  with_server(() => {
    grid = Grid { x_count: 7, y_count: 5, z_count: 2, x_metres: 4, y_metres: 7.5, z_metres: 12 }
    _ = add_pit(solid(grid, _ => :rock))
    expect admin().get("/pits/1").json_at("grid") == json.encode(grid)
    expect admin().get("/pits").json_at("items.0.grid") == json.encode(grid)

    // A circle of 12 m reaches three cells along x, and two in the rows on either side.
    target = Spot { x: 3, y: 2, z: 0 }
    above = spots_in(plan_for(admin(), [target])).filter(spot => spot.z == 1)
    expect List.filled_by(5, y => above.count(spot => spot.y == y)) == [0, 5, 7, 5, 0]

    // A dig loads the pit in another way, under its lock.
    expect dig(admin(), [target] + above[1..]).contains("(1 in all), starting with x 5, y 3, z 1")
    expect dig(admin(), [target] + above).status() == 201
  })
}

// ## Weak rock beside strong

test "a footwall of clay isn't left standing at granite's slope" {
  with_server(() => {
    _ = add_pit(solid(cubes(80, 1, 20), spot => {
      if 10 * spot.x + 7 * spot.z < 400 { :clay } else { :granite }
    }))

    set_slope(:granite, 55)
    set_slope(:clay, 30)
    spots = spots_in(plan_for(admin(), [at(40, 0)]))
    expect spots.size == 658
    expect spots.filter(spot => spot.z == 19) == List.filled_by(65, n => at(72 - n, 19))
  })
}

fn column_of_granite() -> Ground {
  solid(cubes(5, 1, 3), spot => if spot.x == 2 { :granite } else { :rock })
}

test "a column of granite in weaker rock is planned at that rock's slope, and is still granite" {
  with_server(() => {
    _ = add_pit(column_of_granite())
    expect plan_for(admin(), [at(2, 0)]).json_at("totals.all")
      == `{"blocks":9,"tonnes":9000.000,"value":-900.00}`
    expect spots_in(plan_for(admin(), [at(2, 0)]))
      == List.filled_by(5, n => at(4 - n, 2)) + [at(3, 1), at(2, 1), at(1, 1), at(2, 0)]
    expect admin().get("/pits/1/blocks?x=2&z=0").text_at("items.0.slope") == "granite"
  })
}

test "a shaft with weaker walls is only recorded if the surveyor insists" {
  with_server(() => {
    _ = add_pit(column_of_granite())
    shaft = List.filled_by(3, z => at(2, z))
    refusal = dig(admin(), shaft)
    expect refusal.status() == 409 and refusal.text_at("code") == "covered"
    expect refusal.contains("(6 in all)")
    expect dig(admin(), shaft, despite_slope: true).status() == 201
  })
}

test "a pocket pays for its weaker walls, and is trapped by a road on them" {
  with_server(() => {
    _ = add_pit(column_of_granite())
    expect upload(admin(), [block_at(at(2, 0), 500, :granite)]).status() == 200
    expect verdicts() == ["does_not_pay"]
    expect admin().get("/pits/1/pockets").json_at("pockets.0.alone.value") == "-300.00"

    expect put_road(admin(), "ramp", [at(0, 2)]).status() == 204
    expect verdicts() == ["trapped"]
    refusal = plan_for(admin(), [at(2, 0)], "pocket")
    expect refusal.status() == 409 and refusal.text_at("trap.road") == "ramp"
    expect refusal.json_at("trap.chain") == json.encode([at(2, 0), at(1, 1), at(0, 2)])
  })
}

test "a flat slope doesn't spread on from block to block" {
  with_server(() => {
    _ = add_pit(solid(cubes(7, 1, 3), spot => if 2 <= spot.x <= 4 { :granite } else { :rock }))
    expect spots_in(plan_for(admin(), [at(3, 0)])) == [at(3, 2), at(3, 1), at(3, 0)]
    expect planned_count(at(2, 0)) == 9
  })
}

test "weaker rock has a say at a block's side, but not above, below or at a corner" {
  with_server(() => {
    (target, above) = (Spot { x: 1, y: 1, z: 1 }, Spot { x: 1, y: 1, z: 2 })
    _ = add_pit(granite_except(cubes(3, 3, 3), [at(0, 1), Spot { x: 1, y: 1, z: 0 }, above]))
    expect spots_in(plan_for(admin(), [target])) == [above, target]

    (x, y) = each((1, 0), (1, 2), (0, 1), (2, 1))
    expect upload(admin(), [block_at(Spot { x, y, z: 1 })]).status() == 200
    expect spots_in(plan_for(admin(), [target])) == [
      Spot { ..above, y: 2 },
      Spot { ..above, x: 2 },
      above,
      Spot { ..above, x: 0 },
      Spot { ..above, y: 0 },
      target,
    ]
  })
}

test "weaker rock that's been dug has no say, until its dig is withdrawn" {
  with_server(() => {
    _ = add_pit(granite_except(cubes(5, 1, 2), [at(1, 0)]))
    widened = [at(3, 1), at(2, 1), at(1, 1), at(2, 0)]
    expect spots_in(plan_for(admin(), [at(2, 0)])) == widened
    expect dig(admin(), [at(1, 0), at(0, 1), at(1, 1), at(2, 1)]).status() == 201
    expect spots_in(plan_for(admin(), [at(2, 0)])) == [at(2, 0)]
    expect admin().delete("/pits/1/digs/1").status() == 204
    expect spots_in(plan_for(admin(), [at(2, 0)])) == widened
  })
}

test "the best pit follows a cone that narrows as weaker rock is dug" {
  with_server(() => {
    _ = add_pit(granite_except(cubes(5, 1, 2), [at(1, 0)]))
    expect upload(admin(), [block_at(at(2, 0), 250, :granite)]).status() == 200
    expect spots_in(ask_best()).is_empty()
    expect dig(admin(), [at(1, 0)] + row(0, 2, 1)).status() == 201
    expect spots_in(ask_best()) == [at(2, 0)] and tally_at(ask_best(), "totals.all") == (1, 250)
  })
}
