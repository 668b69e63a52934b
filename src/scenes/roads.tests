// Laying, moving and removing haul roads.
import keys { KeyChecks }
import server/scenarios
import ../main { secrets, with_server }
import ../samples { section, waste }
import ./steps { add_account, add_pit, admin, at, pages_of, put_road }

with scenarios
with Keys, KeyChecks = secrets()

test "a road can be moved and removed, and until then its blocks can't be deleted" {
  with_server(() => {
    (sue, pat) = (add_account("sue", :surveyor), add_account("pat", :planner))
    _ = add_pit(section(["==."]))
    expect put_road(pat, "ramp", [at(2, 0)]).status() == 403
    expect pat.delete("/pits/1/roads/ramp").status() == 403
    expect pat.get("/pits/1/roads").json_at("items") == `[{"name":"ramp","block_count":2}]`
    expect sue.delete("/pits/1/blocks/0/0/0").text_at("code") == "protected"

    expect put_road(sue, "ramp", [at(2, 0)]).status() == 204
    expect pat.get("/pits/1/roads/ramp").json_at("blocks") == `[{"x":2,"y":0,"z":0}]`
    expect sue.delete("/pits/1/blocks/0/0/0").status() == 204
    expect sue.delete("/pits/1/roads/ramp").status() == 204
    expect pat.get("/pits/1/roads/ramp").status() == 404
  })
}

test "a road has to lie on blocks, and stays where it was if it doesn't" {
  with_server(() => {
    _ = add_pit(section(["=. "]))
    refusal = put_road(admin(), "ramp", [at(1, 0), at(2, 0)])
    expect refusal.text_at("code") == "no_block" and refusal.text_at("field") == "blocks[1]"
    expect put_road(admin(), "ramp", [at(1, 0), at(1, 0)]).text_at("code") == "repeated"
    expect put_road(admin(), "ramp", []).status() == 400
    expect admin().get("/pits/1/roads/ramp").json_at("blocks") == `[{"x":0,"y":0,"z":0}]`
  })
}

test "roads are listed in pages, by name" {
  with_server(() => {
    _ = add_pit(waste(3, 2, 1))
    for x, name in ["spur", "lane", "ramp"] {
      expect put_road(admin(), name, [at(x, 0)]).status() == 204
    }

    expect pages_of("/pits/1/roads?limit=2", "name") == [["lane", "ramp"], ["spur"]]
  })
}
