// These tests run the real server beside an empty database, on a simulated network and clock.
import json
import keys { FakeKeys }
import random
import sql
import server/access_test { Customer }
import server/db { Schema }
import server/request_search
import server/scenarios { anonymous }
import server/test_db
import ./appraisal
import ./geometry { Spot }
import ./ground { Block, Ground }
import ./leases { Lease }
import ./model
import ./samples { section, spots_of, waste, with_roads_on }
import ./scenes/steps {
  SentBlock, add_account, add_pit, admin, admin_token, along_x, ask_best, ask_on, at, dig,
  past_edge_at, plan_for, post_pit, post_plan, put_road, row, set_values, spots_in, tally_at,
  upload, verdicts, without_gain,
}
import ./staging { Stage }
import ./totals { Totals }

with scenarios
with Keys, KeyChecks = secrets()

// The test database accepts any client, so its password is empty.
pub fn secrets() -> FakeKeys {
  FakeKeys.with_keys([("DATABASE_URL", "".bytes), ("ADMIN_TOKEN", admin_token.bytes)])
}

pub fn with_server(scene: fn()) { test_db.run(main, database.Migrations.steps, scene) }

test "an upgrade ends a token that was stored for the first admin, and no other" {
  steps = database.Migrations.steps
  stored: sql.Sql = """
    insert into account (name, role) values ('sue', 'surveyor');
    update account set token_hash = sha256(name::bytea)
    """
  test_db.run(main, steps[..9], inserts: [stored], () => {
    expect test_db.rows("select name from account where token_hash is not null") == [["sue"]]
  })
}

// ## The best pit

test "the best pit leaves a pocket's deep ore, unless that does better than break even" {
  with_server(() => {
    _ = add_pit(waste(7, 1, 3))
    set_values([at(3, 1)], 500)
    set_values([at(3, 0)], 100)
    expect verdicts() == ["does_not_pay"]
    expect admin().get("/pits/1/pockets").json_at("pockets.0.alone.value") == "-100.00"
    reply = ask_best()
    expect reply.json_at("totals.all") == `{"blocks":4,"tonnes":4000.000,"value":200.00}`
    expect spots_in(reply) == row(2, 4, 2) + [at(3, 1)]
    expect reply.json_at("stages") == "[\{\"percent\":100,\"totals\":{reply.json_at("totals")}}]"
    expect reply.int_at("on_edge") == 0 and not reply.contains("gain")

    set_values([at(3, 0)], 400)
    expect spots_in(ask_best()) == spots_in(reply)
    set_values([at(3, 0)], 400.01)
    expect tally_at(ask_best(), "totals.all") == (9, 200.01)
  })
}

test "a road can leave the best pit empty, but doesn't get it refused" {
  with_server(() => {
    _ = add_pit(waste(5, 1, 2))
    set_values([at(1, 0), at(3, 0)], 275)
    expect tally_at(ask_best(), "totals.all") == (7, 50) and ask_best().int_at("on_edge") == 2

    expect put_road(admin(), "ramp", [at(4, 1)]).status() == 204
    reply = ask_best()
    expect reply.status() == 200 and spots_in(reply).is_empty()
    expect reply.json_at("stages") == json.encode([Stage { percent: 100, totals: Totals {} }])

    moved = ask_best(`{"if_moved":["ramp"]}`)
    expect spots_in(moved).is_empty()
    expect tally_at(moved, "gain.all") == (7, 50) and tally_at(moved, "gain.ore") == (2, 550)
  })
}

fn add_pocket_under_two_roads() {
  _ = add_pit(waste(7, 1, 2))
  set_values(row(1, 5, 0), 300)
  for name in ["ramp", "spur"] { expect put_road(admin(), name, [at(6, 1)]).status() == 204 }
}

test "the best pit takes what it can of a trapped pocket" {
  with_server(() => {
    add_pocket_under_two_roads()
    expect verdicts() == ["trapped"]
    reply = ask_best()
    expect tally_at(reply, "totals.all") == (10, 600) and reply.int_at("on_edge") == 1
    expect spots_in(reply) == row(0, 5, 1) + row(1, 4, 0)
  })
}

test "a block that two roads protect is only gained if both are moved" {
  with_server(() => {
    add_pocket_under_two_roads()
    expect ask_best(`{"if_moved":["ramp"]}`).json_at("gain") == json.encode(Totals {})
    both = ask_best(`{"if_moved":["ramp","spur"]}`)
    expect tally_at(both, "gain.all") == (2, 200)
    expect without_gain(both) == ask_best().body
    expect admin().get("/pits/1/roads").int_at("items.size") == 2
  })
}

test "each road that might be moved is one of the pit's own, and is listed once" {
  with_server(() => {
    add_pocket_under_two_roads()
    expect put_road(admin(), "lane", [at(0, 0)], add_pit(section(["."]), "South")).status() == 204
    for name in ["lane", "", "\\u0000"] {
      lacking = ask_best("\{\"if_moved\":[\"ramp\",\"{name}\"]}")
      expect lacking.status() == 409 and lacking.text_at("code") == "no_road"
      expect lacking.text_at("field") == "if_moved[1]"
    }

    for names in [`["ramp","ramp"]`, `["lane","lane"]`] {
      twice = ask_best("\{\"if_moved\":{names}}")
      expect twice.status() == 400 and twice.text_at("field") == "if_moved[1]"
    }

    expect ask_best(`{"stages":[],"if_moved":[]}`).body == ask_best().body
  })
}

test "stages say what to dig first, and can be recorded in their order" {
  with_server(() => {
    _ = add_pit(waste(11, 1, 3))
    for (spot, value) in [(at(2, 1), 1_000), (at(7, 1), 500), (at(2, 0), 450)] {
      set_values([spot], ground.Money(value))
    }

    reply = ask_best(`{"stages":[30,31,60,61]}`)
    stages = json.decode<List<Stage>>(reply.json_at("stages"))
    expect stages.map(stage => Int(stage.percent)) == [30, 31, 60, 61, 100]
    expect stages.map(stage => stage.totals.all.blocks) == [0, 4, 0, 4, 5]
    expect stages.map(stage => stage.totals.all.value) == [0, 700, 0, 200, 50]
    expect tally_at(reply, "totals.all") == (13, 950)

    spots = spots_in(reply)
    expect spots[..4] == row(1, 3, 2) + [at(2, 1)]
    for stage in [spots[..4], spots[4..8], spots[8..]] {
      expect dig(admin(), stage).status() == 201
    }

    expect spots_in(ask_best()).is_empty()
  })
}

test "a percent of ore's value isn't rounded to the cent" {
  with_server(() => {
    _ = add_pit(waste(1, 1, 2))
    (value, count) = each((ground.Money(1_000), 0), (ground.Money(1_000.01), 2))
    set_values([at(0, 0)], value)
    expect ask_best(`{"stages":[10]}`).int_at("stages.0.totals.all.blocks") == count
  })
}

test "there are up to five stages, at whole percents that rise from 1 to 99" {
  with_server(() => {
    add_pocket_under_two_roads()
    for (percents, field) in [
      ("0", "stages[0]"),
      ("100", "stages[0]"),
      ("50.5", "stages[0]"),
      ("60,40", "stages[1]"),
      ("40,40", "stages[1]"),
      ("10,20,30,40,50,60", "stages"),
    ] {
      refusal = ask_best("\{\"stages\":[{percents}]}")
      expect refusal.status() == 400 and refusal.text_at("field") == field
    }

    expect ask_best(`{"stages":[1,2,3,98,99]}`).int_at("stages.size") == 6
    expect ask_best(`{"stages":[]}`).body == ask_best().body
  })
}

test "a percent's refusal doesn't offer 100" {
  with_server(() => {
    _ = add_pit(waste(1, 1, 1))
    for percent in ["0", "-1", "100", "101", "50.5", "1e30", "null", `"50"`] {
      refusal = ask_best("\{\"stages\":[{percent}]}")
      expect refusal.status() == 400 and refusal.text_at("field") == "stages[0]"
      expect not refusal.text_at("error").contains("100")
    }

    expect ask_best(`{"stages":[1,99]}`).status() == 200
  })
}

test "a refused percent is told a range, whose ends are both accepted" (percent: Int) {
  with_server(() => {
    _ = add_pit(waste(1, 1, 1))
    reply = ask_on(none, [percent])
    expect reply.status() == if 1 <= percent <= 99 { 200 } else { 400 }
    if reply.status() == 200 { return }
    offered = reply.text_at("error").words().filter_map(word => word.to_int())
    expect offered.size == 2 and ask_on(none, offered).status() == 200
  })
}

test "anyone who is signed in can ask for the best pit" {
  with_server(() => {
    add_pocket_under_two_roads()
    pat = add_account("pat", :planner)
    expect pat.post("/pits/1/best", "\{}").body == ask_best().body
    expect anonymous().post("/pits/1/best", "\{}").status() == 401
    expect pat.post("/pits/2/best", "\{}").status() == 404
  })
}

// ## The best pit on a lease

fn add_two_pockets() {
  _ = add_pit(waste(11, 1, 2))
  set_values([at(2, 0)], 500)
  set_values([at(8, 0)], 700)
}

test "the best pit keeps to its lease, and to the grid's numbers" {
  with_server(() => {
    add_two_pockets()
    expect tally_at(ask_best(), "totals.all") == (8, 600)
    expect ask_on(along_x(0, 5)).json_at("totals.all")
      == `{"blocks":4,"tonnes":4000.000,"value":200.00}`
    east = ask_on(along_x(6, 10))
    expect tally_at(east, "totals.all") == (4, 400) and spots_in(east) == row(7, 9, 1) + [at(8, 0)]
    expect ask_on(along_x(0, 10)).body == ask_best().body
    expect ask_best(`{"lease":null}`).body == ask_best().body
  })
}

test "a planner may ask about a lease, which may have nothing that pays, and isn't saved" {
  with_server(() => {
    add_two_pockets()
    pat = add_account("pat", :planner)
    tight = pat.post("/pits/1/best", `{"lease":{"x_from":1,"x_to":3,"y_from":0,"y_to":0}}`)
    expect tally_at(tight, "totals.all") == (4, 200) and tight.int_at("on_edge") == 0
    barren = pat.post("/pits/1/best", `{"lease":{"x_from":4,"x_to":6,"y_from":0,"y_to":0}}`)
    expect barren.status() == 200 and spots_in(barren).is_empty()
    expect barren.json_at("stages") == json.encode([Stage { percent: 100, totals: Totals {} }])
    expect tally_at(ask_best(), "totals.all") == (8, 600)
  })
}

test "a lease has ends along y too" {
  with_server(() => {
    _ = add_pit(waste(5, 9, 2))
    set_values([Spot { x: 2, y: 2, z: 0 }], 800)
    set_values([Spot { x: 2, y: 6, z: 0 }], 900)
    south = ask_on(Lease { x_from: 0, x_to: 4, y_from: 0, y_to: 4 })
    north = ask_on(Lease { x_from: 1, x_to: 3, y_from: 5, y_to: 8 })
    expect tally_at(south, "totals.all") == (6, 300) and tally_at(north, "totals.all") == (6, 400)
  })
}

test "a lease's line may run through a pocket, and isn't the grid's edge" {
  with_server(() => {
    _ = add_pit(waste(4, 1, 1))
    set_values(row(0, 3, 0), 100)
    (middle, end) = (ask_on(along_x(1, 2)), ask_on(along_x(3, 3)))
    expect tally_at(middle, "totals.all") == (2, 200) and middle.int_at("on_edge") == 0
    expect tally_at(end, "totals.all") == (1, 100) and end.int_at("on_edge") == 1
  })
}

test "ore under a wall that crosses the line is left, until the rock beyond has been dug" {
  with_server(() => {
    add_two_pockets()
    expect spots_in(ask_on(along_x(0, 2))).is_empty()
    expect dig(admin(), row(1, 2, 1) + [at(2, 0)]).text_at("code") == "covered"

    expect dig(admin(), [at(3, 1)]).status() == 201
    spots = spots_in(ask_on(along_x(0, 2)))
    expect spots == row(1, 2, 1) + [at(2, 0)] and dig(admin(), spots).status() == 201
  })
}

test "the stages keep to the lease" {
  with_server(() => {
    _ = add_pit(waste(15, 1, 2))
    for (x, value) in [(2, 1_000), (7, 500), (12, 2_000)] {
      set_values([at(x, 0)], ground.Money(value))
    }

    reply = ask_on(along_x(0, 9), [50])
    expect tally_at(reply, "stages.0.totals.all") == (4, 700)
    expect tally_at(reply, "stages.1.totals.all") == (4, 200)
    expect tally_at(reply, "totals.all") == (8, 900)
  })
}

test "the gain keeps to the lease, wherever the moved roads lie" {
  with_server(() => {
    add_two_pockets()
    expect put_road(admin(), "ramp", [at(3, 1), at(7, 1)]).status() == 204
    expect put_road(admin(), "spur", [at(10, 1)]).status() == 204
    moved = ask_on(along_x(0, 5), if_moved: ["ramp"])
    expect spots_in(moved).is_empty() and tally_at(moved, "gain.all") == (4, 200)
    expect tally_at(ask_on(none, if_moved: ["ramp"]), "gain.all") == (8, 600)
    expect ask_on(along_x(0, 5), if_moved: ["spur"]).json_at("gain") == json.encode(Totals {})

    // Moving a road off the lease doesn't free the rock under it.
    expect ask_on(along_x(0, 2), if_moved: ["ramp"]).json_at("gain") == json.encode(Totals {})
  })
}

test "a lease has four whole numbers, which make a rectangle in the grid" {
  with_server(() => {
    add_two_pockets()
    for (numbers, field) in [
      (`"x_from":5,"x_to":4,"y_from":0,"y_to":0`, "lease.x_to"),
      (`"x_from":0,"x_to":11,"y_from":0,"y_to":0`, "lease.x_to"),
      (`"x_from":5000,"x_to":4,"y_from":0,"y_to":0`, "lease.x_to"),
      (`"x_from":5000,"x_to":5000,"y_from":0,"y_to":1`, "lease.x_to"),
      (`"x_from":0,"x_to":5,"y_from":0,"y_to":1`, "lease.y_to"),
      (`"x_from":0,"x_to":5,"y_from":1,"y_to":0`, "lease.y_to"),
      (`"x_from":-1,"x_to":5,"y_from":0,"y_to":0`, "lease.x_from"),
      (`"x_from":1.5,"x_to":5,"y_from":0,"y_to":0`, "lease.x_from"),
      (`"x_from":0,"x_to":5,"y_to":0`, "lease.y_from"),
    ] {
      refusal = ask_best("\{\"lease\":\{{numbers}}}")
      expect refusal.status() == 400 and refusal.text_at("field") == field
    }

    expect ask_on(along_x(0, 11), if_moved: ["lane"]).text_at("field") == "lease.x_to"
  })
}

// ## Every route

type Across = Int where 0 <= it < 5
type Bench = Int where 0 <= it < 3

type Action =
  | dig(Across, Bench, Bool)
  | move_road(Across, Bench)
  | resurvey(Across, Bench)
  | withdraw

type Actions = List<Action> where it.size <= 10

test "the server's plans agree with a slow model as the pit changes" (actions: Actions) {
  set_time_limit(120s)
  with_server(() => {
    rows = ["....=", ".~...", "..9.."]
    _ = add_pit(section(rows))
    grid = section(rows).grid
    var surveyed = section(rows).blocks, dug = List<(Int, Spot)>()
    for action in actions {
      left = surveyed.filter(block => not dug.any(record => record.1 == block.spot))
      pit = Ground.of(grid, left) else panic("they're still in order")
      match action {
        :dig(x, z, despite_slope) => {
          reply = dig(admin(), [at(x, z)], despite_slope)
          is_allowed = left.any(block => {
            block.spot == at(x, z)
              and not block.is_protected
              and not model.is_under_road(pit, block.spot)
              and (despite_slope or not left.any(upper => model.needs(pit, block, upper)))
          })

          expect reply.status() == if is_allowed { 201 } else { 409 }
          if is_allowed { dug.push((reply.int_at("id"), at(x, z))) }
        }
        :move_road(x, z) => {
          is_allowed = left.any(block => block.spot == at(x, z))
          expect put_road(admin(), "ramp", [at(x, z)]).status()
            == if is_allowed { 204 } else { 409 }
          if is_allowed {
            for edit block in surveyed { block.is_protected = block.spot == at(x, z) }
          }
        }
        :resurvey(x, z) => {
          expect upload(admin(), [SentBlock { x, z, tonnes: 2.5, slope: "clay" }]).status() == 200
          edit block = surveyed[z * 5 + x]
          block = Block { ..block, tonnes: 2.5, value: -1, setback: 20_000 }
        }
        :withdraw => if dug.pop() is some((id, _)) {
          expect admin().delete("/pits/1/digs/{id}").status() == 204
        }
      }
    }

    left = surveyed.filter(block => not dug.any(record => record.1 == block.spot))
    pit = Ground.of(grid, left) else panic("they're still in order")
    for target, block in pit.blocks {
      if block.spot.z > 0 { continue }
      needed = model.needed(pit, [target]).map(index => pit.blocks[index])
      plan = plan_for(admin(), [block.spot])
      if needed.any(upper => upper.is_protected) {
        expect plan.text_at("code") == "protected"
      } else {
        expect plan.json_at("blocks") == json.encode(needed.map(upper => upper.spot).reversed())
        expect plan.json_at("totals.all.tonnes") == "{needed.sum(upper => upper.tonnes)}"
      }
    }
  })
}

// Compares the plan for a few blocks and pockets with the model, and returns what kind it was.
fn compare_plan(pit: Ground, seed: u64) -> Text {
  var asked = List<(Text, Spot)>(), wanted = List<List<Size>>()
  for at in samples.random_targets(pit, seed) {
    if not wanted.has([at]) {
      asked.push(("block", pit.blocks[at].spot))
      wanted.push([at])
    }
  }

  all_pockets = model.pockets(pit)
  for pocket in all_pockets.last_items(Int(seed % 3)) {
    if not wanted.has(pocket) {
      asked.push(("pocket", pit.blocks[pocket[pocket.size / 2]].spot))
      wanted.push(pocket)
    }
  }

  if asked.is_empty() { return "no plan" }
  (plan, targets) = (post_plan(admin(), asked), wanted.flat_map(target => copy target))
  if model.is_trapped(pit, targets) {
    expect plan.status() == 409 and plan.text_at("trap.road") == "ramp"
    expect model.is_true_chain(pit, targets, spots_in(plan, "trap.chain"))
    return "refused plan"
  }

  needed = model.needed(pit, targets)
  alone = wanted.map(target => model.needed(pit, target))
  shared = needed.filter(at => alone.count(dug => dug.has(at)) > 1)
  expect plan.json_at("blocks") == json.encode(spots_of(pit, needed.reversed()))
  expect plan.json_at("totals") == json.encode(model.totals_of(pit, needed))
  expect plan.json_at("shared") == json.encode(model.totals_of(pit, shared))
  expect plan.int_at("on_edge") == model.on_edge(pit, needed)
  expect past_edge_at(plan) == model.past_edge(pit, needed)
  expect plan.int_at("targets.size") == wanted.size
  for index, dug in alone {
    own = dug.filter(at => not shared.has(at))
    expect plan.json_at("targets.{index}.alone") == json.encode(model.totals_of(pit, dug))
    expect plan.json_at("targets.{index}.own") == json.encode(model.totals_of(pit, own))
  }

  if shared.is_empty() { "plan" } else { "shared plan" }
}

// Compares the report with the model, and returns its verdicts. The model tries every set, so the
// report is only asked for the seven heaviest pockets.
fn compare_report(pit: Ground) -> List<Text> {
  weights = model.pockets(pit).map(pocket => model.totals_of(pit, pocket).all.tonnes)
  least = (weights.sorted().reversed().get(7) else 0) + 0.001
  listed = model.pockets(pit).filter(pocket => model.totals_of(pit, pocket).all.tonnes >= least)
  (report, best) =
    (admin().get("/pits/1/pockets?min_tonnes={least}"), model.best_pockets(pit, listed))
  expect report.int_at("pockets.size") == listed.size

  var grouped = List<List<Size>>()
  for index in 0..report.int_at("groups.size") {
    tops = spots_in(report, "groups.{index}.pockets")
    members = best.filter(pocket => tops.has(pit.blocks[pocket[0]].spot))
    together = model.worth(pit, members)
    saving = together.value - members.sum(member => model.worth(pit, [member]).value)
    expect members.size == tops.size and together.value > 0
    expect report.json_at("groups.{index}.together") == json.encode(together)
    expect report.json_at("groups.{index}.saving") == "{saving}"
    grouped.extend(members)
  }

  List.filled_by(listed.size, index => {
    pocket = listed[index]
    verdict = model.verdict(pit, pocket, best)
    expect report.json_at("pockets.{index}.top") == json.encode(pit.blocks[pocket[0]].spot)
    expect report.text_at("pockets.{index}.verdict") == verdict.name
    expect report.json_at("pockets.{index}.alone") == json.encode(model.worth(pit, [pocket]))
    expect past_edge_at(report, "pockets.{index}.past_edge")
      == model.past_edge(pit, model.needed(pit, pocket))
    if verdict is :pays_together { expect grouped.count(member => member == pocket) == 1 }
    if verdict is :trapped {
      chain = spots_in(report, "pockets.{index}.trap.chain")
      expect model.is_true_chain(pit, pocket, chain)
    }

    copy verdict.name
  })
}

fn random_percents(seed: u64) -> List<Int> {
  var rng = random.new(seed)
  Set.of(List.filled_by(rng.below(6), _ => 1 + rng.below(99))).keys().sorted()
}

// Compares the best pit and its stages with the model, and returns what kind it was.
fn compare_best(pit: Ground, seed: u64, lease: Lease? = none) -> Text {
  percents = random_percents(seed)
  reply = ask_on(lease, percents)
  var taken = List<Size>(), stages = List<Stage>()
  for percent in percents + [100] {
    added = model.best_pit(pit, lease, percent).filter(at => not taken.has(at))
    stages.push(Stage { percent, totals: model.totals_of(pit, added) })
    taken.extend(added.reversed())
  }

  expect taken.sorted() == model.best_pit(pit, lease) and spots_in(reply) == spots_of(pit, taken)
  expect reply.json_at("stages") == json.encode(stages)
  expect reply.json_at("totals") == json.encode(model.totals_of(pit, taken))
  expect reply.int_at("on_edge") == model.on_edge(pit, taken)
  expect past_edge_at(reply) == model.past_edge(pit, taken)
  match stages.count(stage => stage.totals.all.blocks > 0) {
    0 => "no best pit"
    1 => "best pit"
    else => "staged pit"
  }
}

// Lays a spur that may cross the ramp, and compares the gain from moving either or both with the
// model's best pit once they're gone. Returns whether there was any.
fn compare_gain(pit: Ground, seed: u64, lease: Lease? = none) -> Text {
  ramp = samples.members(pit.blocks.map(block => block.is_protected))
  spur = Set.of(samples.random_targets(pit, seed) + ramp.first_items(Int(seed % 2))).keys()
  if spur.is_empty() { return "no spur" }
  expect put_road(admin(), "spur", spots_of(pit, spur)).status() == 204

  (moved, kept): (List<Text>, List<Size>) = match if ramp.is_empty() { 0 } else { seed % 3 } {
    0 => (["spur"], ramp)
    1 => (["ramp"], spur)
    else => (["spur", "ramp"], [])
  }

  reply = ask_on(lease, [50], moved)
  taken = model.best_pit(with_roads_on(pit, ramp + spur), lease)
  gained = model.best_pit(with_roads_on(pit, kept), lease).filter(at => not taken.has(at))
  expect reply.json_at("gain") == json.encode(model.totals_of(pit, gained))
  expect past_edge_at(reply, "gain_past_edge") == model.past_edge(pit, gained)
  expect without_gain(reply) == ask_on(lease, [50]).body
  expect admin().delete("/pits/1/roads/spur").status() == 204
  if gained.is_empty() { "no gain" } else { "gain" }
}

// Tries to dig a few blocks, often with all that they need. Returns how that went, and what's left.
fn compare_dig(pit: Ground, seed: u64) -> (Text, Ground) {
  var rng = random.new(seed), taken = Set.of(samples.random_targets(pit, seed)).keys()
  if taken.is_empty() { return ("no dig", copy pit) }
  if rng.below(2) == 0 { taken = model.needed(pit, taken) }
  despite_slope = rng.below(4) == 0
  reply = dig(admin(), spots_of(pit, taken), despite_slope)
  for (code, applies) in [
    ("protected", taken.any(at => pit.blocks[at].is_protected)),
    ("under_road", taken.any(at => model.is_under_road(pit, pit.blocks[at].spot))),
    ("covered", not despite_slope and model.needed(pit, taken).size > taken.size),
  ] {
    if applies {
      expect reply.text_at("code") == code
      return (copy code, copy pit)
    }
  }

  expect reply.status() == 201
  left = pit.blocks.filter(block => not spots_of(pit, taken).has(block.spot))
  ("dug", Ground.of(pit.grid, left) else panic("they're still in order"))
}

// Returns the kinds of answer that were compared.
fn compare_drawn_pit(seed: u64) -> List<Text> {
  var pit = samples.random_pit(seed), kinds = List<Text>()
  _ = add_pit(pit)
  kinds.push(compare_gain(pit, seed))
  for round in 0..3 {
    kinds.push(compare_plan(pit, seed +% u64(round)))
    kinds.extend(compare_report(pit))
    kinds.push(compare_best(pit, seed +% u64(round)))
    (kind, left) = compare_dig(pit, seed +% u64(round + 3))
    kinds.push(kind)
    pit = left
  }

  kinds
}

test "on a drawn pit, the server's plans, reports and digs agree with the model" (seed: u64) {
  set_time_limit(120s)
  with_server(() => { _ = compare_drawn_pit(seed) })
}

test "the drawn pits get every kind of answer from the server" {
  set_time_limit(120s)
  var seen = Set<Text>()
  for seed in 0..100 { with_server(() => seen.extend(compare_drawn_pit(u64(seed)))) }
  for kind in ["plan", "shared plan", "refused plan", "dug", "covered", "protected", "under_road"] {
    expect seen.has(kind)
  }

  for kind in ["no best pit", "best pit", "staged pit", "no gain", "gain"] { expect seen.has(kind) }
  for verdict in appraisal.Verdict.all { expect seen.has(verdict.name) }
}

// Returns the kinds of answer that were compared.
fn compare_drawn_lease(seed: u64) -> List<Text> {
  pit = samples.random_pit(seed)
  lease = samples.random_lease(pit.grid, seed)
  _ = add_pit(pit)
  var kinds: List<Text> = [compare_gain(pit, seed, lease), compare_best(pit, seed, lease)]

  whole = Lease { x_from: 0, x_to: pit.grid.x_count - 1, y_from: 0, y_to: pit.grid.y_count - 1 }
  roads: List<Text> = if pit.blocks.any(block => block.is_protected) { ["ramp"] } else { [] }
  expect ask_on(whole, [50], roads).body == ask_on(none, [50], roads).body

  spots = spots_in(ask_on(lease, random_percents(seed)))
  if not spots.is_empty() {
    if spots.size < spots_in(ask_best()).size { kinds.push("smaller pit") }
    expect dig(admin(), spots).status() == 201
  }

  kinds
}

test "on a drawn lease, the best pit agrees with the model, and can be recorded" (seed: u64) {
  set_time_limit(120s)
  with_server(() => { _ = compare_drawn_lease(seed) })
}

test "the drawn leases get every kind of answer from the server" {
  set_time_limit(120s)
  var seen = Set<Text>()
  for seed in 0..100 {
    with_server(() => seen.extend(compare_drawn_lease(u64(seed))))
  }

  for kind in ["no best pit", "best pit", "staged pit", "smaller pit", "no gain", "gain"] {
    expect seen.has(kind)
  }
}

test "on a drawn pit, the best pit can be recorded all at once, or block by block" (seed: u64) {
  set_time_limit(120s)
  with_server(() => {
    _ = add_pit(samples.random_pit(seed))
    spots = spots_in(ask_best(json.object().put("stages", random_percents(seed)).finish()))
    if spots.is_empty() { return }

    expect dig(admin(), spots).status() == 201
    expect admin().delete("/pits/1/digs/1").status() == 204
    for spot in spots { expect dig(admin(), [spot]).status() == 201 }
  })
}

fn set_up_mine(name: Str) -> Customer {
  (surveyor, planner) = (add_account(name, :surveyor), add_account("{name} 2", :planner))
  id = post_pit(surveyor, name, 3, 1, 2).int_at("id")
  _ = surveyor.put("/pits/{id}/slopes/rock", `{"degrees":45}`)
  _ = upload(surveyor, List.filled_by(6, n => SentBlock { x: n % 3, z: n / 3, value: 1 }), id)
  _ = put_road(surveyor, "ramp", [at(2, 1)], id)
  _ = surveyor.get("/pits/{id}/roads/ramp")
  _ = surveyor.post("/pits/{id}/digs", `{"blocks":[{"x":0,"y":0,"z":1}]}`)
  _ = surveyor.delete("/pits/{id}/blocks/2/0/0")
  _ = planner.post("/pits/{id}/plan", `{"targets":[{"block":{"x":0,"y":0,"z":0}}]}`)
  _ = planner.post("/pits/{id}/best", `{"stages":[50],"if_moved":["ramp"]}`)
  _ = planner.post("/pits/{id}/best", `{"lease":{"x_from":0,"x_to":1,"y_from":0,"y_to":0}}`)
  Customer {
    people: [surveyor, planner],
    staff: [admin()],
    staff_only: ["/accounts/*"],
    refused: [
      (planner, "POST PUT DELETE /* except /pits/:id/plan /pits/:id/best"),
      (surveyor, "/accounts/*"),
    ],
  }
}

// This finds each route by itself, including any that are added later.
test "a planner can't change anything, and a stranger can't see anything" {
  set_time_limit(5m)
  access_test.run(with_server, set_up_mine, [:shared("/*")])
}

test "no generated request gets a 500" (seed: request_search.Seed) {
  set_time_limit(5m)
  request_search.run(with_server, seed, set_up_mine)
}
