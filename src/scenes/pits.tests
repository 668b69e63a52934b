// Pits and their slope rules.
import keys { KeyChecks }
import server/scenarios { anonymous }
import ../main { secrets, with_server }
import ./steps { add_account, admin, post_pit }

with scenarios
with Keys, KeyChecks = secrets()

test "a surveyor adds a pit, under a name of its own" {
  with_server(() => {
    sue = add_account("sue", :surveyor)
    expect post_pit(anonymous(), "North", 3, 4, 5).status() == 401
    expect post_pit(add_account("pat", :planner), "North", 3, 4, 5).status() == 403
    expect post_pit(sue, "North", 3, 4, 5).json_at("grid")
      == `{"x_count":3,"y_count":4,"z_count":5,"x_metres":10.00,"y_metres":10.00,"z_metres":10.00}`
    expect post_pit(sue, "North", 3, 4, 5).text_at("code") == "name_taken"
  })
}

test "a pit's grid can't be empty or too large" {
  with_server(() => {
    expect post_pit(admin(), "North", 0, 1, 1).status() == 400
    expect post_pit(admin(), "North", 1001, 1, 1).status() == 400
    expect post_pit(admin(), "North", 100, 100, 51).status() == 400
    expect post_pit(admin(), "North", 100, 100, 50).status() == 201
  })
}

test "anyone who is signed in can read the pits" {
  with_server(() => {
    pat = add_account("pat", :planner)
    for name in ["North", "South"] { _ = post_pit(admin(), name, 1, 1, 1) }
    expect pat.get("/pits").int_at("items.size") == 2
    expect pat.get("/pits/2").text_at("name") == "South"
    expect pat.get("/pits/3").status() == 404 and anonymous().get("/pits").status() == 401
  })
}

test "a slope rule belongs to one pit, and can be changed" {
  with_server(() => {
    sue = add_account("sue", :surveyor)
    for name in ["North", "South"] { _ = post_pit(sue, name, 1, 1, 1) }
    expect sue.put("/pits/1/slopes/clay", `{"degrees":30}`).status() == 204
    expect sue.put("/pits/1/slopes/clay", `{"degrees":32.5}`).status() == 204
    expect sue.put("/pits/1/slopes/clay", `{"degrees":90.1}`).status() == 400
    expect sue.put("/pits/1/slopes/clay", `{"degrees":9.9}`).status() == 400
    expect sue.put("/pits/3/slopes/clay", `{"degrees":30}`).status() == 404
    expect sue.get("/pits/1/slopes").json_at("items") == `[{"name":"clay","degrees":32.5}]`
    expect sue.get("/pits/2/slopes").json_at("items") == "[]"
  })
}

test "a pit that has all its slope rules can still change them" {
  with_server(() => {
    _ = post_pit(admin(), "North", 1, 1, 1)
    for n in 0..32 {
      expect admin().put("/pits/1/slopes/{n}", `{"degrees":30}`).status() == 204
    }

    expect admin().put("/pits/1/slopes/32", `{"degrees":30}`).text_at("code") == "too_many_slopes"
    expect admin().put("/pits/1/slopes/0", `{"degrees":40}`).status() == 204
  })
}
