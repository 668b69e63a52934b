// The best pit on a lease.
import json
import keys { KeyChecks }
import server/scenarios
import ../geometry { Spot }
import ../ground { Money }
import ../leases { Lease }
import ../main { secrets, with_server }
import ../samples { waste }
import ../staging { Stage }
import ../totals { Totals }
import ./steps {
  add_account, add_pit, admin, along_x, ask_best, ask_on, at, dig, put_road, row, set_values,
  spots_in, tally_at,
}

with scenarios
with Keys, KeyChecks = secrets()

fn add_two_pockets() {
  _ = add_pit(waste(11, 1, 2))
  set_values([at(2, 0)], 500)
  set_values([at(8, 0)], 700)
}

test "the best pit keeps to its lease, and to the grid's numbers" {
  with_server(() => {
    add_two_pockets()
    expect tally_at(ask_best(), "totals.all") == (8, 600)
    expect ask_on(along_x(0, 5)).json_at("totals.all")
      == `{"blocks":4,"tonnes":4000.000,"value":200.00}`
    east = ask_on(along_x(6, 10))
    expect tally_at(east, "totals.all") == (4, 400) and spots_in(east) == row(7, 9, 1) + [at(8, 0)]
    expect ask_on(along_x(0, 10)).body == ask_best().body
    expect ask_best(`{"lease":null}`).body == ask_best().body
  })
}

test "a planner may ask about a lease, which may have nothing that pays, and isn't saved" {
  with_server(() => {
    add_two_pockets()
    pat = add_account("pat", :planner)
    tight = pat.post("/pits/1/best", `{"lease":{"x_from":1,"x_to":3,"y_from":0,"y_to":0}}`)
    expect tally_at(tight, "totals.all") == (4, 200) and tight.int_at("on_edge") == 0
    barren = pat.post("/pits/1/best", `{"lease":{"x_from":4,"x_to":6,"y_from":0,"y_to":0}}`)
    expect barren.status() == 200 and spots_in(barren).is_empty()
    expect barren.json_at("stages") == json.encode([Stage { percent: 100, totals: Totals {} }])
    expect tally_at(ask_best(), "totals.all") == (8, 600)
  })
}

test "a lease has ends along y too" {
  with_server(() => {
    _ = add_pit(waste(5, 9, 2))
    set_values([Spot { x: 2, y: 2, z: 0 }], 800)
    set_values([Spot { x: 2, y: 6, z: 0 }], 900)
    south = ask_on(Lease { x_from: 0, x_to: 4, y_from: 0, y_to: 4 })
    north = ask_on(Lease { x_from: 1, x_to: 3, y_from: 5, y_to: 8 })
    expect tally_at(south, "totals.all") == (6, 300) and tally_at(north, "totals.all") == (6, 400)
  })
}

test "a lease's line may run through a pocket, and isn't the grid's edge" {
  with_server(() => {
    _ = add_pit(waste(4, 1, 1))
    set_values(row(0, 3, 0), 100)
    (middle, end) = (ask_on(along_x(1, 2)), ask_on(along_x(3, 3)))
    expect tally_at(middle, "totals.all") == (2, 200) and middle.int_at("on_edge") == 0
    expect tally_at(end, "totals.all") == (1, 100) and end.int_at("on_edge") == 1
  })
}

test "ore under a wall that crosses the line is left, until the rock beyond has been dug" {
  with_server(() => {
    add_two_pockets()
    expect spots_in(ask_on(along_x(0, 2))).is_empty()
    expect dig(admin(), row(1, 2, 1) + [at(2, 0)]).text_at("code") == "covered"

    expect dig(admin(), [at(3, 1)]).status() == 201
    spots = spots_in(ask_on(along_x(0, 2)))
    expect spots == row(1, 2, 1) + [at(2, 0)] and dig(admin(), spots).status() == 201
  })
}

test "the stages keep to the lease" {
  with_server(() => {
    _ = add_pit(waste(15, 1, 2))
    for (x, value) in [(2, 1_000), (7, 500), (12, 2_000)] { set_values([at(x, 0)], Money(value)) }

    reply = ask_on(along_x(0, 9), [50])
    expect tally_at(reply, "stages.0.totals.all") == (4, 700)
    expect tally_at(reply, "stages.1.totals.all") == (4, 200)
    expect tally_at(reply, "totals.all") == (8, 900)
  })
}

test "the gain keeps to the lease, wherever the moved roads lie" {
  with_server(() => {
    add_two_pockets()
    expect put_road(admin(), "ramp", [at(3, 1), at(7, 1)]).status() == 204
    expect put_road(admin(), "spur", [at(10, 1)]).status() == 204
    moved = ask_on(along_x(0, 5), if_moved: ["ramp"])
    expect spots_in(moved).is_empty() and tally_at(moved, "gain.all") == (4, 200)
    expect tally_at(ask_on(none, if_moved: ["ramp"]), "gain.all") == (8, 600)
    expect ask_on(along_x(0, 5), if_moved: ["spur"]).json_at("gain") == json.encode(Totals {})

    // Moving a road off the lease doesn't free the rock under it.
    expect ask_on(along_x(0, 2), if_moved: ["ramp"]).json_at("gain") == json.encode(Totals {})
  })
}

test "a lease has four whole numbers, which make a rectangle in the grid" {
  with_server(() => {
    add_two_pockets()
    for (numbers, field) in [
      (`"x_from":5,"x_to":4,"y_from":0,"y_to":0`, "lease.x_to"),
      (`"x_from":0,"x_to":11,"y_from":0,"y_to":0`, "lease.x_to"),
      (`"x_from":5000,"x_to":4,"y_from":0,"y_to":0`, "lease.x_to"),
      (`"x_from":5000,"x_to":5000,"y_from":0,"y_to":1`, "lease.x_to"),
      (`"x_from":0,"x_to":5,"y_from":0,"y_to":1`, "lease.y_to"),
      (`"x_from":0,"x_to":5,"y_from":1,"y_to":0`, "lease.y_to"),
      (`"x_from":-1,"x_to":5,"y_from":0,"y_to":0`, "lease.x_from"),
      (`"x_from":1.5,"x_to":5,"y_from":0,"y_to":0`, "lease.x_from"),
      (`"x_from":0,"x_to":5,"y_to":0`, "lease.y_from"),
    ] {
      refusal = ask_best("\{\"lease\":\{{numbers}}}")
      expect refusal.status() == 400 and refusal.text_at("field") == field
    }

    expect ask_on(along_x(0, 11), if_moved: ["lane"]).text_at("field") == "lease.x_to"
  })
}
