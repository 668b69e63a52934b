// The report on pockets.
import json
import keys { KeyChecks }
import server/scenarios
import ../main { secrets, with_server }
import ../samples { section, waste }
import ../totals
import ./steps {
  SentBlock, add_account, add_pit, admin, at, block_at, dig, plan_for, put_road, upload, verdicts,
}

with scenarios
with Keys, KeyChecks = secrets()

test "the report names the pockets that pay together, and the road over a trapped one" {
  with_server(() => {
    _ = add_pit(section([".......=.", ".3.3...9."]))
    report = add_account("pat", :planner).get("/pits/1/pockets")
    expect verdicts() == ["trapped", "pays_together", "pays_together"]
    expect report.json_at("pockets.0.top") == json.encode(at(7, 0))
    expect report.text_at("pockets.0.trap.road") == "ramp"
    expect report.json_at("pockets.0.trap.chain") == json.encode([at(7, 0), at(7, 1)])
    expect report.json_at("pockets.0.alone.value") == "6.00"
    expect report.int_at("groups.size") == 1
    expect report.json_at("groups.0.pockets") == json.encode([at(3, 0), at(1, 0)])
    expect report.json_at("groups.0.together.value") == "1.00"
    expect report.json_at("groups.0.saving") == "1.00"
    expect plan_for(admin(), [at(3, 0), at(1, 0)], "pocket").json_at("totals.all.value") == "1.00"
  })
}

test "verdicts follow the digging and the roads" {
  with_server(() => {
    _ = add_pit(section([".....", ".3.3."]))
    _ = put_road(admin(), "ramp", [at(4, 1)])
    expect verdicts() == ["trapped", "does_not_pay"]
    _ = dig(admin(), [at(0, 1)])
    expect verdicts() == ["trapped", "pays_alone"]
    _ = admin().delete("/pits/1/roads/ramp")
    expect verdicts() == ["pays_together", "pays_alone"]
    _ = dig(admin(), [at(1, 1), at(2, 1), at(1, 0)])
    expect verdicts() == ["pays_alone"]
  })
}

test "small pockets can be left out of the report" {
  with_server(() => {
    _ = add_pit(section(["11.1"]))
    expect verdicts("?min_tonnes=2").size == 1 and verdicts("?min_tonnes=2.001").is_empty()
    expect admin().get("/pits/1/pockets?min_tonnes=-1").status() == 400
  })
}

test "leaving out a pocket's partner changes its verdict" {
  with_server(() => {
    _ = add_pit(waste(5, 1, 2))
    lighter = SentBlock { ..block_at(at(3, 0), 275), tonnes: 999 }
    expect upload(admin(), [block_at(at(1, 0), 275), lighter]).status() == 200
    both = admin().get("/pits/1/pockets")
    expect verdicts() == ["pays_together", "pays_together"] and both.int_at("groups.size") == 1
    expect both.json_at("groups.0.together.value") == "50.00"
    expect both.json_at("groups.0.saving") == "100.00"

    heavy = admin().get("/pits/1/pockets?min_tonnes=1000")
    expect verdicts("?min_tonnes=1000") == ["does_not_pay"] and heavy.json_at("groups") == "[]"
    expect heavy.json_at("pockets.0.top") == json.encode(at(1, 0))
    expect heavy.json_at("pockets.0.alone.value") == "-25.00"
  })
}
