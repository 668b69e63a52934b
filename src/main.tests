// A scene runs the real server beside an empty database, on a simulated network and clock. This
// file starts one, and tests the server as a whole. The scenes of each subject are in scenes/.
import keys { FakeKeys }
import sql
import server/access_test { Customer }
import server/db { Schema }
import server/request_search
import server/scenarios
import server/test_db
import ./samples { waste }
import ./scenes/steps {
  SentBlock, add_account, add_pit, admin, admin_token, at, post_pit, put_road, upload,
}

with scenarios
with Keys, KeyChecks = secrets()

// The test database accepts any client, so its password is empty.
pub fn secrets() -> FakeKeys {
  FakeKeys.with_keys([("DATABASE_URL", "".bytes), ("ADMIN_TOKEN", admin_token.bytes)])
}

pub fn with_server(scene: fn()) { test_db.run(main, database.Migrations.steps, scene) }

test "an upgrade ends a token that was stored for the first admin, and no other" {
  steps = database.Migrations.steps
  stored: sql.Sql = """
    insert into account (name, role) values ('sue', 'surveyor');
    update account set token_hash = sha256(name::bytea)
    """
  test_db.run(main, steps[..9], inserts: [stored], () => {
    expect test_db.rows("select name from account where token_hash is not null") == [["sue"]]
  })
}

// ## Every route

// A name that doesn't fit gets a 400 in a body, and a 404 in a path.
test "every kind of name may have 100 characters, and no more" {
  with_server(() => {
    _ = add_pit(waste(1, 1, 1))
    for (length, statuses) in [(100, [201, 201, 204, 204]), (101, [400, 400, 404, 404])] {
      name = each("n", "é").repeat(length)
      expect statuses == [
        admin().post("/accounts", "\{\"name\":\"{name}\",\"role\":\"planner\"}").status(),
        post_pit(admin(), name, 1, 1, 1).status(),
        admin().put("/pits/1/slopes/{name.percent_encode()}", `{"degrees":45}`).status(),
        put_road(admin(), name.percent_encode(), [at(0, 0)]).status(),
      ]
    }
  })
}

fn set_up_mine(name: Str) -> Customer {
  (surveyor, planner) = (add_account(name, :surveyor), add_account("{name} 2", :planner))
  id = post_pit(surveyor, name, 3, 1, 2).int_at("id")
  _ = surveyor.put("/pits/{id}/slopes/rock", `{"degrees":45}`)
  _ = upload(surveyor, List.filled_by(6, n => SentBlock { x: n % 3, z: n / 3, value: 1 }), id)
  _ = put_road(surveyor, "ramp", [at(2, 1)], id)
  _ = surveyor.get("/pits/{id}/roads/ramp")
  _ = surveyor.post("/pits/{id}/digs", `{"blocks":[{"x":0,"y":0,"z":1}]}`)
  _ = surveyor.delete("/pits/{id}/blocks/2/0/0")
  _ = planner.post("/pits/{id}/plan", `{"targets":[{"block":{"x":0,"y":0,"z":0}}]}`)
  _ = planner.post("/pits/{id}/best", `{"stages":[50],"if_moved":["ramp"]}`)
  _ = planner.post("/pits/{id}/best", `{"lease":{"x_from":0,"x_to":1,"y_from":0,"y_to":0}}`)
  Customer {
    people: [surveyor, planner],
    staff: [admin()],
    staff_only: ["/accounts/*"],
    refused: [
      (planner, "POST PUT DELETE /* except /pits/:id/plan /pits/:id/best"),
      (surveyor, "/accounts/*"),
    ],
  }
}

// This finds each route by itself, including any that are added later.
test "a planner can't change anything, and a stranger can't see anything" {
  set_time_limit(5m)
  access_test.run(with_server, set_up_mine, [:shared("/*")])
}

test "no generated request gets a 500" (seed: request_search.Seed) {
  set_time_limit(5m)
  request_search.run(with_server, seed, set_up_mine)
}
