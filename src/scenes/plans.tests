// Plans for blocks and pockets.
import json
import keys { KeyChecks }
import server/scenarios { anonymous }
import ../main { secrets, with_server }
import ../model
import ../samples { section, spots_of, waste }
import ../totals
import ./steps {
  SentBlock, add_account, add_pit, admin, at, dig, plan_for, put_road, spots_in, upload,
}

with scenarios
with Keys, KeyChecks = secrets()

test "a plan counts a shared block once, and lists its blocks from the top down" {
  with_server(() => {
    pat = add_account("pat", :planner)
    _ = add_pit(section([".....", ".3.4."]))
    plan = plan_for(pat, [at(1, 0), at(3, 0)])
    expect plan.json_at("totals.all") == `{"blocks":7,"tonnes":7.000,"value":2.00}`
    expect plan.json_at("totals.ore") == `{"blocks":2,"tonnes":2.000,"value":7.00}`
    expect plan.json_at("totals.waste") == `{"blocks":5,"tonnes":5.000,"value":-5.00}`
    expect plan.json_at("shared.all") == `{"blocks":1,"tonnes":1.000,"value":-1.00}`
    expect plan.json_at("targets.0.alone.all") == `{"blocks":4,"tonnes":4.000,"value":0.00}`
    expect plan.json_at("targets.1.own.all") == `{"blocks":3,"tonnes":3.000,"value":2.00}`
    expect plan.json_at("blocks")
      == json.encode([at(4, 1), at(3, 1), at(2, 1), at(1, 1), at(0, 1), at(3, 0), at(1, 0)])
  })
}

test "a target under a road is refused with its chain, until no road is there" {
  with_server(() => {
    _ = add_pit(section(["=...", "..~.", "...9"]))
    _ = add_pit(section(["====", "====", "===="]), "South")
    expect put_road(admin(), "spur", [at(0, 2)]).status() == 204
    refusal = plan_for(admin(), [at(3, 0)])
    expect refusal.status() == 409 and refusal.text_at("code") == "protected"
    expect refusal.text_at("trap.road") == "ramp"
    expect refusal.json_at("trap.chain") == json.encode([at(3, 0), at(2, 1), at(0, 2)])

    _ = admin().delete("/pits/1/roads/ramp")
    expect plan_for(admin(), [at(3, 0)]).text_at("trap.road") == "spur"
    _ = admin().delete("/pits/1/roads/spur")
    expect plan_for(admin(), [at(3, 0)]).int_at("totals.all.blocks") == 7
  })
}

test "a plan needs a pit, and targets that are in it" {
  with_server(() => {
    expect plan_for(admin(), [at(0, 0)]).status() == 404
    _ = add_pit(section([". "]))
    expect plan_for(anonymous(), [at(0, 0)]).status() == 401
    expect plan_for(admin(), []).status() == 400
    for spot in [at(1, 0), at(999, 999)] {
      refusal = plan_for(admin(), [at(0, 0), spot])
      expect refusal.text_at("code") == "no_block" and refusal.text_at("field") == "targets[1]"
    }
  })
}

test "a plan may have 1,000 targets, and no more" {
  with_server(() => {
    pit = waste(501, 2, 1)
    _ = add_pit(pit)
    spots = pit.blocks.map(block => block.spot)
    expect plan_for(admin(), spots[..1_000]).status() == 200
    refusal = plan_for(admin(), spots[..1_001])
    expect refusal.status() == 400 and refusal.text_at("field") == "targets"
  })
}

test "any block of a pocket targets all of it" {
  with_server(() => {
    _ = add_pit(section(["=.....", "..23..", "...4.."]))
    expect plan_for(admin(), [at(3, 1)]).int_at("totals.ore.blocks") == 1
    expect plan_for(admin(), [at(3, 1)], "pocket").json_at("totals.ore.value") == "9.00"
    expect plan_for(admin(), [at(3, 1), at(3, 0)], "pocket").text_at("code") == "repeated"
    expect plan_for(admin(), [at(0, 0)], "pocket").text_at("code") == "not_ore"

    _ = upload(admin(), [SentBlock { x: 1, z: 1, value: 1 }])
    expect plan_for(admin(), [at(3, 1)], "pocket").json_at("trap.chain")
      == json.encode([at(1, 1), at(0, 2)])
  })
}

test "on a drawn pit, a plan can be recorded all at once, or block by block" (seed: u64) {
  set_time_limit(120s)
  with_server(() => {
    pit = samples.random_pit(seed)
    _ = add_pit(pit)
    targets = Set.of(samples.random_targets(pit, seed)).keys()
    if targets.is_empty() or model.is_trapped(pit, targets) { return }

    spots = spots_in(plan_for(admin(), spots_of(pit, targets)))
    expect dig(admin(), spots).status() == 201
    expect admin().delete("/pits/1/digs/1").status() == 204
    for spot in spots { expect dig(admin(), [spot]).status() == 201 }
  })
}
