// Uploading, listing and deleting blocks.
import keys { KeyChecks }
import random
import server/scenarios
import ../geometry { Spot }
import ../main { secrets, with_server }
import ../samples { section, waste, with_roads_on }
import ../totals
import ./steps {
  SentBlock, add_account, add_pit, admin, ask_best, at, block_at, dig, plan_for, row, set_values,
  tally_at, under_key, upload,
}

with scenarios
with Keys, KeyChecks = secrets()

test "blocks are listed by bench, and can be surveyed again or deleted" {
  with_server(() => {
    (sue, pat) = (add_account("sue", :surveyor), add_account("pat", :planner))
    _ = add_pit(section(["...", ".5."]))
    _ = add_pit(section(["...", ".5."]), "South")
    again = SentBlock { x: 1, z: 0, tonnes: 2700.125, value: 0.07, slope: "clay" }
    expect upload(pat, [again]).status() == 403 and upload(sue, [again]).status() == 200
    expect pat.get("/pits/1/blocks?x=1&z=0").json_at("items")
      == `[{"x":1,"y":0,"z":0,"tonnes":2700.125,"value":0.07,"slope":"clay"}]`
    next = pat.get("/pits/1/blocks?limit=4").text_at("next")
    expect pat.get("/pits/1/blocks?after={next}").int_at("items.size") == 2

    expect sue.delete("/pits/1/blocks/1/0/0").status() == 204
    expect sue.delete("/pits/1/blocks/1/0/0").status() == 404
    expect pat.get("/pits/1/blocks").int_at("items.size") == 5
    expect pat.get("/pits/2/blocks?x=1&z=0").json_at("items.0.value") == "5.00"
  })
}

test "an upload with one bad block saves none" {
  with_server(() => {
    _ = add_pit(section(["  "]))
    good = SentBlock { x: 0, z: 0 }
    for (bad, code) in [
      (good, "repeated"),
      (SentBlock { x: 2, z: 0 }, "outside_grid"),
      (SentBlock { x: 1, z: 0, slope: "sand" }, "unknown_slope"),
    ] {
      refusal = upload(admin(), [good, bad])
      expect refusal.status() == 400 and refusal.text_at("code") == code
      expect refusal.text_at("field") == "blocks[1]"
    }

    expect upload(admin(), [good, SentBlock { x: 1, z: 0, tonnes: 0 }]).status() == 400
    expect upload(admin(), [good, SentBlock { x: -1, z: 0 }]).status() == 400
    expect admin().get("/pits/1/blocks").int_at("items.size") == 0
  })
}

test "a repeated upload gets its first reply, and doesn't undo a later one" {
  with_server(() => {
    _ = add_pit(section([" "]))
    first = block_at(at(0, 0), 5)
    expect upload(under_key("k"), [first]).status() == 200
    set_values([at(0, 0)], 7)
    repeat = upload(under_key("k"), [first])
    expect repeat.status() == 200 and repeat.body == `{"saved":1,"dug":0}`
    expect admin().get("/pits/1/blocks").json_at("items.0.value") == "7.00"
  })
}

test "an upload says how many of its blocks are already dug, and no answer counts those" {
  with_server(() => {
    _ = add_pit(waste(5, 1, 2))
    survey = (row(0, 4, 0) + row(0, 4, 1)).map(
      spot => block_at(spot, if spot == at(2, 0) { 150 } else { -100 })
    )
    expect upload(admin(), survey).body == `{"saved":10,"dug":0}`
    expect dig(admin(), row(1, 3, 1)).status() == 201
    fill = row(0, 3, 1).map(spot => block_at(spot, -80))
    expect upload(admin(), fill).body == `{"saved":4,"dug":3}`
    expect tally_at(ask_best(), "totals.all") == (1, 150)

    expect upload(admin(), []).body == `{"saved":0,"dug":0}`
    south = add_pit(section([".....", "....."]), "South")
    expect upload(admin(), fill, south).body == `{"saved":4,"dug":0}`
  })
}

test "on a drawn pit, `dug` counts just the uploaded blocks that can't be planned" (seed: u64) {
  set_time_limit(120s)
  with_server(() => {
    pit = with_roads_on(samples.random_pit(seed), [])
    _ = add_pit(pit)
    var rng = random.new(seed)
    for _ in 0..2 {
      _ = dig(admin(), pit.blocks.filter(_ => rng.below(5) == 0).map(block => block.spot), true)
    }

    if rng.below(3) == 0 { _ = admin().delete("/pits/1/digs/1") }

    // Some of these cells had no block.
    cells = List.filled_by(6, _ => Spot {
      x: rng.below(pit.grid.x_count),
      y: rng.below(pit.grid.y_count),
      z: rng.below(pit.grid.z_count),
    })

    spots = Set.of(cells).keys()
    reply = upload(admin(), spots.map(spot => block_at(spot)))
    expect reply.int_at("saved") == spots.size
    var uncounted = 0
    for spot in spots {
      if plan_for(admin(), [spot]).status() == 409 { uncounted += 1 }
    }

    expect reply.int_at("dug") == uncounted
  })
}
