// Recording and withdrawing digs.
import error
import keys { KeyChecks }
import random
import tasks
import server/db
import server/scenarios { kill, start }
import server/test_db
import ../geometry { Spot }
import ../main { secrets, with_server }
import ../model
import ../samples { cubes, granite_except, section, waste, with_roads_on }
import ../totals
import ./steps {
  SentBlock, add_account, add_pit, admin, at, dig, pages_of, plan_for, planned_count, put_road, row,
  set_values, tally_at, upload,
}

with scenarios
with Keys, KeyChecks = secrets()

test "a dug block leaves the plans, even if it's surveyed again, until its dig is withdrawn" {
  with_server(() => {
    (sue, pat) = (add_account("sue", :surveyor), add_account("pat", :planner))
    _ = add_pit(section(["...", ".9."]))
    expect dig(pat, [at(0, 1)]).status() == 403
    expect dig(sue, [at(0, 1), at(1, 1)]).int_at("recorded_by") == 2
    expect upload(sue, [SentBlock { x: 0, z: 1 }]).status() == 200
    kill()
    start([])
    expect planned_count(at(1, 0)) == 2
    expect plan_for(pat, [at(0, 1)]).text_at("code") == "no_block"
    expect pat.get("/pits/1/blocks?x=0&z=1").int_at("items.0.dig_id") == 1
    expect pat.get("/pits/1/digs").int_at("items.0.block_count") == 2
    expect sue.delete("/pits/1/blocks/0/0/1").text_at("code") == "dug"

    _ = add_pit(section(["."]), "South")
    expect sue.delete("/pits/2/digs/1").status() == 404
    expect pat.delete("/pits/1/digs/1").status() == 403
    expect sue.delete("/pits/1/digs/1").status() == 204
    expect planned_count(at(1, 0)) == 4
  })
}

test "a withdrawn dig's blocks come back with the figures that were last uploaded" {
  with_server(() => {
    _ = add_pit(waste(5, 1, 2))
    set_values([at(2, 0)], 150)
    expect dig(admin(), row(1, 3, 1)).status() == 201
    set_values(row(1, 3, 1), -80)
    expect admin().delete("/pits/1/digs/1").status() == 204
    expect tally_at(plan_for(admin(), [at(2, 0)]), "totals.all") == (4, -90)
  })
}

test "a dig under standing rock is refused, unless the surveyor insists" {
  with_server(() => {
    _ = add_pit(section([".....", ".....", "..9.."]))
    refusal = dig(admin(), [at(1, 1), at(1, 2)])
    expect refusal.status() == 409 and refusal.text_at("code") == "covered"
    expect refusal.contains("(2 in all), starting with x 2, y 0, z 2")

    // The target's cone still passes through the gap that this leaves.
    expect dig(admin(), [at(1, 1), at(1, 2)], despite_slope: true).status() == 201
    expect planned_count(at(2, 0)) == 7
  })
}

test "digs are listed in pages, oldest first, and each dug block shows its own" {
  with_server(() => {
    _ = add_pit(waste(3, 2, 1))
    for x in 0..3 {
      expect dig(admin(), [Spot { x, y: 1, z: 0 }]).int_at("id") == x + 1
    }

    expect pages_of("/pits/1/digs?limit=2", "id") == [["1", "2"], ["3"]]
    expect pages_of("/pits/1/blocks?y=1", "x") == [["0", "1", "2"]]
    expect pages_of("/pits/1/blocks?y=1", "dig_id") == [["1", "2", "3"]]
  })
}

// ## Digs and roads

test "a protected block can't be dug, nor a dug block protected" {
  with_server(() => {
    _ = add_pit(section(["=.."]))
    expect dig(admin(), [at(1, 0), at(0, 0)], despite_slope: true).text_at("code") == "protected"
    expect dig(admin(), [at(1, 0)]).status() == 201
    expect put_road(admin(), "spur", [at(1, 0)]).text_at("code") == "no_block"

    // The database refuses both as well.
    with db.Pool = db.new_pool(), db.Db = test_db.of_scene() {
      expect db.execute(db.unchecked("update block set dig_id = 1 where x = 0")) fails error.Error {
        cause: :foreign_key("road_is_on_block"),
        ..,
      }

      expect db.execute(db.unchecked("update road_block set x = 1")) fails error.Error {
        cause: :foreign_key("road_is_on_block"),
        ..,
      }
    }
  })
}

test "rock straight below a road can't be dug, though a steep wall beside it can" {
  with_server(() => {
    _ = add_pit(section([".....", ".....", "....."]))
    for name in ["spur", "ramp"] { expect put_road(admin(), name, [at(2, 2)]).status() == 204 }
    for z in 0..2 {
      for despite_slope in [false, true] {
        refusal = dig(admin(), [at(2, z)], despite_slope)
        expect refusal.status() == 409 and refusal.text_at("code") == "under_road"
        expect refusal.text_at("error") == "x 2, y 0, z {z} is under the haul road ramp"
      }
    }

    expect dig(admin(), [at(2, 2), at(2, 1)]).text_at("code") == "protected"
    expect dig(admin(), [at(1, 2), at(1, 1)]).text_at("code") == "covered"
    expect dig(admin(), [at(1, 2), at(1, 1)], despite_slope: true).status() == 201
    expect admin().get("/pits/1/digs").int_at("items.size") == 1
    expect dig(admin(), [at(2, 0), at(1, 1)]).text_at("code") == "no_block"

    for name in ["spur", "ramp"] {
      expect admin().delete("/pits/1/roads/{name}").status() == 204
    }

    expect dig(admin(), [at(2, 0)], despite_slope: true).status() == 201
  })
}

test "a dig can be withdrawn from over a later one, and a road then laid over the hole" {
  with_server(() => {
    _ = add_pit(waste(5, 1, 2))
    for spots in [row(1, 3, 1), [at(2, 0)]] { expect dig(admin(), spots).status() == 201 }
    expect admin().delete("/pits/1/digs/1").status() == 204
    expect plan_for(admin(), [at(2, 0)]).text_at("code") == "no_block"
    expect put_road(admin(), "ramp", [at(2, 1)]).status() == 204

    expect admin().delete("/pits/1/digs/2").status() == 204
    refusal = dig(admin(), [at(2, 0)], despite_slope: true)
    expect refusal.status() == 409 and refusal.text_at("code") == "under_road"
  })
}

test "the refusal names the first of its own pit's roads over the block, as it was written" {
  with_server(() => {
    for pit in ["North", "South"] { _ = add_pit(section(["..", " .", "..", "..", ".."]), pit) }
    name = `b "é" {spot} ` + "w".repeat(87)
    expect put_road(admin(), "a", [at(0, 2)], 2).status() == 204
    expect put_road(admin(), "a", [at(0, 0), at(1, 2)]).status() == 204
    expect put_road(admin(), name.percent_encode(), [at(0, 4)]).status() == 204
    expect put_road(admin(), "c", [at(0, 2)]).status() == 204
    expect dig(admin(), [at(1, 4), at(0, 1)], despite_slope: true).text_at("error")
      == "x 0, y 0, z 1 is under the haul road {name}"
  })
}

test "on a drawn pit, despite_slope lets a dig take any rock but what holds up a road" (seed: u64) {
  set_time_limit(120s)
  with_server(() => {
    pit = with_roads_on(samples.random_pit(seed), [])
    _ = add_pit(pit)
    var rng = random.new(seed), free = pit.blocks.map(block => block.spot)
    rng.shuffle(edit free)
    var laid = List<(Text, Spot)>()
    for name in ["ramp", "lane", "spur"] {
      spots = free.split_off(free.size - free.size / 8)
      if spots.is_empty() { continue }
      expect put_road(admin(), name, spots).status() == 204
      laid.extend(spots.map(spot => (copy name, spot)))
    }

    for spots in free.first_items(12).chunks(2) {
      refusals = spots.filter_map(spot => {
        over = laid.filter(road => model.is_below(spot, road.1)).map(road => copy road.0)
        some("x {spot.x}, y {spot.y}, z {spot.z} is under the haul road {try over.min()}")
      })

      reply = dig(admin(), spots, despite_slope: true)
      expect reply.status() == if refusals.is_empty() { 201 } else { 409 }
      expect refusals.is_empty() or refusals.has(reply.text_at("error"))
    }
  })
}

// ## Races and retries

test "when two surveyors dig a block as a third protects it, only one succeeds" {
  with_server(() => {
    surveyors = ["sue", "sam", "sid"].map(name => add_account(name, :surveyor))
    _ = add_pit(section(["."]))
    builder = each(0..3)
    statuses = tasks.map_index(3, i => {
      if i == builder { return put_road(surveyors[i], "ramp", [at(0, 0)]).status() }
      dig(surveyors[i], [at(0, 0)]).status()
    })

    expect statuses.count(status => status == 409) == 2 and statuses.any(status => status < 300)
    listed = ["digs", "roads"].map(list => admin().get("/pits/1/{list}").int_at("items.size"))
    expect listed.sum() == 1
  })
}

test "digs that are sent with other changes to their pit are all recorded" {
  with_server(() => {
    surveyors = ["sue", "sam", "sid", "sal"].map(name => add_account(name, :surveyor))
    _ = add_pit(section(["... "]))
    uploader = each(0..4)
    statuses = tasks.map_index(4, i => {
      if i == uploader {
        return upload(surveyors[i], [SentBlock { x: 3, z: 0 }]).status()
      }

      dig(surveyors[i], [at((i + 3 - uploader) % 4, 0)]).status()
    })

    expect statuses.sorted() == [200, 201, 201, 201]
    expect admin().get("/pits/1/digs").int_at("items.size") == 3
  })
}

test "granite and the weaker rock beside it can be dug at the same moment" {
  with_server(() => {
    surveyors = ["sue", "sam"].map(name => add_account(name, :surveyor))
    _ = add_pit(granite_except(cubes(3, 1, 2), [at(0, 0)]))
    expect dig(admin(), [at(0, 1), at(1, 1), at(2, 1)]).status() == 201
    first = each(0..2)
    statuses = tasks.map_index(2, i => dig(surveyors[i], [at((first + i) % 2, 0)]).status())
    expect statuses == [201, 201]
  })
}

test "a retry gets the first dig, even if a reply is lost" {
  with_server(() => {
    _ = add_pit(section(["."]))
    client = admin().with_header("idempotency-key", "k")
    _ = simulate(only: [:lost_reply], () => dig(client, [at(0, 0)]))
    expect dig(client, [at(0, 0)]).status() == 201
    expect admin().get("/pits/1/digs").int_at("items.size") == 1
  })
}
