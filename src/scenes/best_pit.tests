// The best pit on a whole grid.
import json
import keys { KeyChecks }
import server/scenarios { anonymous }
import ../ground { Money }
import ../main { secrets, with_server }
import ../samples { random_percents, section, waste }
import ../staging { Stage }
import ../totals { Totals }
import ./steps {
  add_account, add_pit, admin, along_x, ask_best, ask_on, at, dig, put_road, row, set_values,
  spots_in, tally_at, verdicts, without_gain,
}

with scenarios
with Keys, KeyChecks = secrets()

test "the best pit leaves a pocket's deep ore, unless that does better than break even" {
  with_server(() => {
    _ = add_pit(waste(7, 1, 3))
    set_values([at(3, 1)], 500)
    set_values([at(3, 0)], 100)
    expect verdicts() == ["does_not_pay"]
    expect admin().get("/pits/1/pockets").json_at("pockets.0.alone.value") == "-100.00"
    reply = ask_best()
    expect reply.json_at("totals.all") == `{"blocks":4,"tonnes":4000.000,"value":200.00}`
    expect spots_in(reply) == row(2, 4, 2) + [at(3, 1)]
    expect reply.json_at("stages") == "[\{\"percent\":100,\"totals\":{reply.json_at("totals")}}]"
    expect reply.int_at("on_edge") == 0 and not reply.contains("gain")

    set_values([at(3, 0)], 400)
    expect spots_in(ask_best()) == spots_in(reply)
    set_values([at(3, 0)], 400.01)
    expect tally_at(ask_best(), "totals.all") == (9, 200.01)
  })
}

test "a road can leave the best pit empty, but doesn't get it refused" {
  with_server(() => {
    _ = add_pit(waste(5, 1, 2))
    set_values([at(1, 0), at(3, 0)], 275)
    expect tally_at(ask_best(), "totals.all") == (7, 50) and ask_best().int_at("on_edge") == 2

    expect put_road(admin(), "ramp", [at(4, 1)]).status() == 204
    reply = ask_best()
    expect reply.status() == 200 and spots_in(reply).is_empty()
    expect reply.json_at("stages") == json.encode([Stage { percent: 100, totals: Totals {} }])

    moved = ask_best(`{"if_moved":["ramp"]}`)
    expect spots_in(moved).is_empty()
    expect tally_at(moved, "gain.all") == (7, 50) and tally_at(moved, "gain.ore") == (2, 550)
  })
}

fn add_pocket_under_two_roads() {
  _ = add_pit(waste(7, 1, 2))
  set_values(row(1, 5, 0), 300)
  for name in ["ramp", "spur"] { expect put_road(admin(), name, [at(6, 1)]).status() == 204 }
}

test "the best pit takes what it can of a trapped pocket" {
  with_server(() => {
    add_pocket_under_two_roads()
    expect verdicts() == ["trapped"]
    reply = ask_best()
    expect tally_at(reply, "totals.all") == (10, 600) and reply.int_at("on_edge") == 1
    expect spots_in(reply) == row(0, 5, 1) + row(1, 4, 0)
  })
}

test "anyone who is signed in can ask for the best pit" {
  with_server(() => {
    add_pocket_under_two_roads()
    pat = add_account("pat", :planner)
    expect pat.post("/pits/1/best", "\{}").body == ask_best().body
    expect anonymous().post("/pits/1/best", "\{}").status() == 401
    expect pat.post("/pits/2/best", "\{}").status() == 404
  })
}

test "each fault in a request for the best pit has its own code" {
  with_server(() => {
    _ = add_pit(waste(5, 1, 2))
    for (refusal, code) in [
      (ask_on(none, [60, 40]), "not_rising"),
      (ask_on(along_x(3, 2)), "reversed"),
      (ask_on(along_x(0, 5)), "outside_grid"),
      (ask_on(none, if_moved: ["lane", "lane"]), "repeated"),
    ] {
      expect refusal.status() == 400 and refusal.text_at("code") == code
    }
  })
}

test "on a drawn pit, the best pit can be recorded all at once, or block by block" (seed: u64) {
  set_time_limit(120s)
  with_server(() => {
    _ = add_pit(samples.random_pit(seed))
    spots = spots_in(ask_best(json.object().put("stages", random_percents(seed)).finish()))
    if spots.is_empty() { return }

    expect dig(admin(), spots).status() == 201
    expect admin().delete("/pits/1/digs/1").status() == 204
    for spot in spots { expect dig(admin(), [spot]).status() == 201 }
  })
}

// ## Stages

test "stages say what to dig first, and can be recorded in their order" {
  with_server(() => {
    _ = add_pit(waste(11, 1, 3))
    for (spot, value) in [(at(2, 1), 1_000), (at(7, 1), 500), (at(2, 0), 450)] {
      set_values([spot], Money(value))
    }

    reply = ask_best(`{"stages":[30,31,60,61]}`)
    stages = json.decode<List<Stage>>(reply.json_at("stages"))
    expect stages.map(stage => Int(stage.percent)) == [30, 31, 60, 61, 100]
    expect stages.map(stage => stage.totals.all.blocks) == [0, 4, 0, 4, 5]
    expect stages.map(stage => stage.totals.all.value) == [0, 700, 0, 200, 50]
    expect tally_at(reply, "totals.all") == (13, 950)

    spots = spots_in(reply)
    expect spots[..4] == row(1, 3, 2) + [at(2, 1)]
    for stage in [spots[..4], spots[4..8], spots[8..]] {
      expect dig(admin(), stage).status() == 201
    }

    expect spots_in(ask_best()).is_empty()
  })
}

test "a percent of ore's value isn't rounded to the cent" {
  with_server(() => {
    _ = add_pit(waste(1, 1, 2))
    (value, count) = each((Money(1_000), 0), (Money(1_000.01), 2))
    set_values([at(0, 0)], value)
    expect ask_best(`{"stages":[10]}`).int_at("stages.0.totals.all.blocks") == count
  })
}

test "there are up to five stages, at whole percents that rise from 1 to 99" {
  with_server(() => {
    add_pocket_under_two_roads()
    for (percents, field) in [
      ("0", "stages[0]"),
      ("100", "stages[0]"),
      ("50.5", "stages[0]"),
      ("60,40", "stages[1]"),
      ("40,40", "stages[1]"),
      ("10,20,30,40,50,60", "stages"),
    ] {
      refusal = ask_best("\{\"stages\":[{percents}]}")
      expect refusal.status() == 400 and refusal.text_at("field") == field
    }

    expect ask_best(`{"stages":[1,2,3,98,99]}`).int_at("stages.size") == 6
    expect ask_best(`{"stages":[]}`).body == ask_best().body
  })
}

test "a percent's refusal doesn't offer 100" {
  with_server(() => {
    _ = add_pit(waste(1, 1, 1))
    for percent in ["0", "-1", "100", "101", "50.5", "1e30", "null", `"50"`] {
      refusal = ask_best("\{\"stages\":[{percent}]}")
      expect refusal.status() == 400 and refusal.text_at("field") == "stages[0]"
      expect not refusal.text_at("error").contains("100")
    }

    expect ask_best(`{"stages":[1,99]}`).status() == 200
  })
}

test "a refused percent is told a range, whose ends are both accepted" (percent: Int) {
  with_server(() => {
    _ = add_pit(waste(1, 1, 1))
    reply = ask_on(none, [percent])
    expect reply.status() == if 1 <= percent <= 99 { 200 } else { 400 }
    if reply.status() == 200 { return }
    offered = reply.text_at("error").words().filter_map(word => word.to_int())
    expect offered.size == 2 and ask_on(none, offered).status() == 200
  })
}

// ## Moving roads

test "a block that two roads protect is only gained if both are moved" {
  with_server(() => {
    add_pocket_under_two_roads()
    expect ask_best(`{"if_moved":["ramp"]}`).json_at("gain") == json.encode(Totals {})
    both = ask_best(`{"if_moved":["ramp","spur"]}`)
    expect tally_at(both, "gain.all") == (2, 200)
    expect without_gain(both) == ask_best().body
    expect admin().get("/pits/1/roads").int_at("items.size") == 2
  })
}

test "each road that might be moved is one of the pit's own, and is listed once" {
  with_server(() => {
    add_pocket_under_two_roads()
    expect put_road(admin(), "lane", [at(0, 0)], add_pit(section(["."]), "South")).status() == 204
    for name in ["lane", "", "\\u0000"] {
      lacking = ask_best("\{\"if_moved\":[\"ramp\",\"{name}\"]}")
      expect lacking.status() == 409 and lacking.text_at("code") == "no_road"
      expect lacking.text_at("field") == "if_moved[1]"
    }

    for names in [`["ramp","ramp"]`, `["lane","lane"]`] {
      twice = ask_best("\{\"if_moved\":{names}}")
      expect twice.status() == 400 and twice.text_at("field") == "if_moved[1]"
    }

    expect ask_best(`{"stages":[],"if_moved":[]}`).body == ask_best().body
  })
}
