// Compares the server's answers with those of the slow model in model.tests.
import json
import keys { KeyChecks }
import random
import server/scenarios
import ../appraisal
import ../geometry { Spot }
import ../ground { Block, Ground }
import ../leases { Lease }
import ../main { secrets, with_server }
import ../model
import ../samples { random_percents, section, spots_of, with_roads_on }
import ../staging { Stage }
import ../totals
import ./steps {
  SentBlock, add_pit, admin, ask_best, ask_on, at, dig, past_edge_at, plan_for, post_plan, put_road,
  spots_in, upload, without_gain,
}

with scenarios
with Keys, KeyChecks = secrets()

// ## A pit that changes

type Across = Int where 0 <= it < 5
type Bench = Int where 0 <= it < 3

type Action =
  | dig(Across, Bench, Bool)
  | move_road(Across, Bench)
  | resurvey(Across, Bench)
  | withdraw

type Actions = List<Action> where it.size <= 10

test "the server's plans agree with a slow model as the pit changes" (actions: Actions) {
  set_time_limit(120s)
  with_server(() => {
    rows = ["....=", ".~...", "..9.."]
    _ = add_pit(section(rows))
    grid = section(rows).grid
    var surveyed = section(rows).blocks, dug = List<(Int, Spot)>()
    for action in actions {
      left = surveyed.filter(block => not dug.any(record => record.1 == block.spot))
      pit = Ground.of(grid, left) else panic("they're still in order")
      match action {
        :dig(x, z, despite_slope) => {
          reply = dig(admin(), [at(x, z)], despite_slope)
          is_allowed = left.any(block => {
            block.spot == at(x, z)
              and not block.is_protected
              and not model.is_under_road(pit, block.spot)
              and (despite_slope or not left.any(upper => model.needs(pit, block, upper)))
          })

          expect reply.status() == if is_allowed { 201 } else { 409 }
          if is_allowed { dug.push((reply.int_at("id"), at(x, z))) }
        }
        :move_road(x, z) => {
          is_allowed = left.any(block => block.spot == at(x, z))
          expect put_road(admin(), "ramp", [at(x, z)]).status()
            == if is_allowed { 204 } else { 409 }
          if is_allowed {
            for edit block in surveyed { block.is_protected = block.spot == at(x, z) }
          }
        }
        :resurvey(x, z) => {
          expect upload(admin(), [SentBlock { x, z, tonnes: 2.5, slope: "clay" }]).status() == 200
          edit block = surveyed[z * 5 + x]
          block = Block { ..block, tonnes: 2.5, value: -1, setback: 20_000 }
        }
        :withdraw => if dug.pop() is some((id, _)) {
          expect admin().delete("/pits/1/digs/{id}").status() == 204
        }
      }
    }

    left = surveyed.filter(block => not dug.any(record => record.1 == block.spot))
    pit = Ground.of(grid, left) else panic("they're still in order")
    for target, block in pit.blocks {
      if block.spot.z > 0 { continue }
      needed = model.needed(pit, [target]).map(index => pit.blocks[index])
      plan = plan_for(admin(), [block.spot])
      if needed.any(upper => upper.is_protected) {
        expect plan.text_at("code") == "protected"
      } else {
        expect plan.json_at("blocks") == json.encode(needed.map(upper => upper.spot).reversed())
        expect plan.json_at("totals.all.tonnes") == "{needed.sum(upper => upper.tonnes)}"
      }
    }
  })
}

// ## One answer on a drawn pit

// Compares the plan for a few blocks and pockets with the model, and returns what kind it was.
fn compare_plan(pit: Ground, seed: u64) -> Text {
  var asked = List<(Text, Spot)>(), wanted = List<List<Size>>()
  for at in samples.random_targets(pit, seed) {
    if not wanted.has([at]) {
      asked.push(("block", pit.blocks[at].spot))
      wanted.push([at])
    }
  }

  all_pockets = model.pockets(pit)
  for pocket in all_pockets.last_items(Int(seed % 3)) {
    if not wanted.has(pocket) {
      asked.push(("pocket", pit.blocks[pocket[pocket.size / 2]].spot))
      wanted.push(pocket)
    }
  }

  if asked.is_empty() { return "no plan" }
  (plan, targets) = (post_plan(admin(), asked), wanted.flat_map(target => copy target))
  if model.is_trapped(pit, targets) {
    expect plan.status() == 409 and plan.text_at("trap.road") == "ramp"
    expect model.is_true_chain(pit, targets, spots_in(plan, "trap.chain"))
    return "refused plan"
  }

  needed = model.needed(pit, targets)
  alone = wanted.map(target => model.needed(pit, target))
  shared = needed.filter(at => alone.count(dug => dug.has(at)) > 1)
  expect plan.json_at("blocks") == json.encode(spots_of(pit, needed.reversed()))
  expect plan.json_at("totals") == json.encode(model.totals_of(pit, needed))
  expect plan.json_at("shared") == json.encode(model.totals_of(pit, shared))
  expect plan.int_at("on_edge") == model.on_edge(pit, needed)
  expect past_edge_at(plan) == model.past_edge(pit, needed)
  expect plan.int_at("targets.size") == wanted.size
  for index, dug in alone {
    own = dug.filter(at => not shared.has(at))
    expect plan.json_at("targets.{index}.alone") == json.encode(model.totals_of(pit, dug))
    expect plan.json_at("targets.{index}.own") == json.encode(model.totals_of(pit, own))
  }

  if shared.is_empty() { "plan" } else { "shared plan" }
}

// Compares the report with the model, and returns its verdicts. The model tries every set, so the
// report is only asked for the seven heaviest pockets.
fn compare_report(pit: Ground) -> List<Text> {
  weights = model.pockets(pit).map(pocket => model.totals_of(pit, pocket).all.tonnes)
  least = (weights.sorted().reversed().get(7) else 0) + 0.001
  listed = model.pockets(pit).filter(pocket => model.totals_of(pit, pocket).all.tonnes >= least)
  (report, best) =
    (admin().get("/pits/1/pockets?min_tonnes={least}"), model.best_pockets(pit, listed))
  expect report.int_at("pockets.size") == listed.size

  var grouped = List<List<Size>>()
  for index in 0..report.int_at("groups.size") {
    tops = spots_in(report, "groups.{index}.pockets")
    members = best.filter(pocket => tops.has(pit.blocks[pocket[0]].spot))
    together = model.worth(pit, members)
    saving = together.value - members.sum(member => model.worth(pit, [member]).value)
    expect members.size == tops.size and together.value > 0
    expect report.json_at("groups.{index}.together") == json.encode(together)
    expect report.json_at("groups.{index}.saving") == "{saving}"
    grouped.extend(members)
  }

  List.filled_by(listed.size, index => {
    pocket = listed[index]
    verdict = model.verdict(pit, pocket, best)
    expect report.json_at("pockets.{index}.top") == json.encode(pit.blocks[pocket[0]].spot)
    expect report.text_at("pockets.{index}.verdict") == verdict.name
    expect report.json_at("pockets.{index}.alone") == json.encode(model.worth(pit, [pocket]))
    expect past_edge_at(report, "pockets.{index}.past_edge")
      == model.past_edge(pit, model.needed(pit, pocket))
    if verdict is :pays_together { expect grouped.count(member => member == pocket) == 1 }
    if verdict is :trapped {
      chain = spots_in(report, "pockets.{index}.trap.chain")
      expect model.is_true_chain(pit, pocket, chain)
    }

    copy verdict.name
  })
}

// Compares the best pit and its stages with the model, and returns what kind it was.
fn compare_best(pit: Ground, seed: u64, lease: Lease? = none) -> Text {
  percents = random_percents(seed)
  reply = ask_on(lease, percents)
  var taken = List<Size>(), stages = List<Stage>()
  for percent in percents + [100] {
    added = model.best_pit(pit, lease, percent).filter(at => not taken.has(at))
    stages.push(Stage { percent, totals: model.totals_of(pit, added) })
    taken.extend(added.reversed())
  }

  expect taken.sorted() == model.best_pit(pit, lease) and spots_in(reply) == spots_of(pit, taken)
  expect reply.json_at("stages") == json.encode(stages)
  expect reply.json_at("totals") == json.encode(model.totals_of(pit, taken))
  expect reply.int_at("on_edge") == model.on_edge(pit, taken)
  expect past_edge_at(reply) == model.past_edge(pit, taken)
  match stages.count(stage => stage.totals.all.blocks > 0) {
    0 => "no best pit"
    1 => "best pit"
    else => "staged pit"
  }
}

// Lays a spur that may cross the ramp, and compares the gain from moving either or both with the
// model's best pit once they're gone. Returns whether there was any.
fn compare_gain(pit: Ground, seed: u64, lease: Lease? = none) -> Text {
  ramp = samples.indexes_of(pit.blocks.map(block => block.is_protected))
  spur = Set.of(samples.random_targets(pit, seed) + ramp.first_items(Int(seed % 2))).keys()
  if spur.is_empty() { return "no spur" }
  expect put_road(admin(), "spur", spots_of(pit, spur)).status() == 204

  (moved, kept): (List<Text>, List<Size>) = match if ramp.is_empty() { 0 } else { seed % 3 } {
    0 => (["spur"], ramp)
    1 => (["ramp"], spur)
    else => (["spur", "ramp"], [])
  }

  reply = ask_on(lease, [50], moved)
  taken = model.best_pit(with_roads_on(pit, ramp + spur), lease)
  gained = model.best_pit(with_roads_on(pit, kept), lease).filter(at => not taken.has(at))
  expect reply.json_at("gain") == json.encode(model.totals_of(pit, gained))
  expect past_edge_at(reply, "gain_past_edge") == model.past_edge(pit, gained)
  expect without_gain(reply) == ask_on(lease, [50]).body
  expect admin().delete("/pits/1/roads/spur").status() == 204
  if gained.is_empty() { "no gain" } else { "gain" }
}

// Tries to dig a few blocks, often with all that they need. Returns how that went, and what's left.
fn compare_dig(pit: Ground, seed: u64) -> (Text, Ground) {
  var rng = random.new(seed), taken = Set.of(samples.random_targets(pit, seed)).keys()
  if taken.is_empty() { return ("no dig", copy pit) }
  if rng.below(2) == 0 { taken = model.needed(pit, taken) }
  despite_slope = rng.below(4) == 0
  reply = dig(admin(), spots_of(pit, taken), despite_slope)
  for (code, applies) in [
    ("protected", taken.any(at => pit.blocks[at].is_protected)),
    ("under_road", taken.any(at => model.is_under_road(pit, pit.blocks[at].spot))),
    ("covered", not despite_slope and model.needed(pit, taken).size > taken.size),
  ] {
    if applies {
      expect reply.text_at("code") == code
      return (copy code, copy pit)
    }
  }

  expect reply.status() == 201
  left = pit.blocks.filter(block => not spots_of(pit, taken).has(block.spot))
  ("dug", Ground.of(pit.grid, left) else panic("they're still in order"))
}

// ## Every answer on a drawn pit

// Returns the kinds of answer that were compared.
fn compare_drawn_pit(seed: u64) -> List<Text> {
  var pit = samples.random_pit(seed), kinds = List<Text>()
  _ = add_pit(pit)
  kinds.push(compare_gain(pit, seed))
  for round in 0..3 {
    kinds.push(compare_plan(pit, seed +% u64(round)))
    kinds.extend(compare_report(pit))
    kinds.push(compare_best(pit, seed +% u64(round)))
    (kind, left) = compare_dig(pit, seed +% u64(round + 3))
    kinds.push(kind)
    pit = left
  }

  kinds
}

test "on a drawn pit, the server's plans, reports and digs agree with the model" (seed: u64) {
  set_time_limit(120s)
  with_server(() => { _ = compare_drawn_pit(seed) })
}

test "the drawn pits get every kind of answer from the server" {
  set_time_limit(120s)
  var seen = Set<Text>()
  for seed in 0..100 { with_server(() => seen.extend(compare_drawn_pit(u64(seed)))) }
  for kind in ["plan", "shared plan", "refused plan", "dug", "covered", "protected", "under_road"] {
    expect seen.has(kind)
  }

  for kind in ["no best pit", "best pit", "staged pit", "no gain", "gain"] { expect seen.has(kind) }
  for verdict in appraisal.Verdict.all { expect seen.has(verdict.name) }
}

// Returns the kinds of answer that were compared.
fn compare_drawn_lease(seed: u64) -> List<Text> {
  pit = samples.random_pit(seed)
  lease = samples.random_lease(pit.grid, seed)
  _ = add_pit(pit)
  var kinds: List<Text> = [compare_gain(pit, seed, lease), compare_best(pit, seed, lease)]

  whole = Lease { x_from: 0, x_to: pit.grid.x_count - 1, y_from: 0, y_to: pit.grid.y_count - 1 }
  roads: List<Text> = if pit.blocks.any(block => block.is_protected) { ["ramp"] } else { [] }
  expect ask_on(whole, [50], roads).body == ask_on(none, [50], roads).body

  spots = spots_in(ask_on(lease, random_percents(seed)))
  if not spots.is_empty() {
    if spots.size < spots_in(ask_best()).size { kinds.push("smaller pit") }
    expect dig(admin(), spots).status() == 201
  }

  kinds
}

test "on a drawn lease, the best pit agrees with the model, and can be recorded" (seed: u64) {
  set_time_limit(120s)
  with_server(() => { _ = compare_drawn_lease(seed) })
}

test "the drawn leases get every kind of answer from the server" {
  set_time_limit(120s)
  var seen = Set<Text>()
  for seed in 0..100 {
    with_server(() => seen.extend(compare_drawn_lease(u64(seed))))
  }

  for kind in ["no best pit", "best pit", "staged pit", "smaller pit", "no gain", "gain"] {
    expect seen.has(kind)
  }
}
