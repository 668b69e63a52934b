// The steps that scenes share: who calls, the requests that they send, and reading the replies.
// A step is about pit 1, unless it's given another.
import json
import server/scenarios { Reply, TestClient, as_user }
import ../access { Role }
import ../geometry { Degrees, Grid, Spot }
import ../ground { Block, Ground, Money, Tonnes }
import ../leases { Lease }
import ../model
import ../samples { Rule }
import ../totals { Tally }

// ## Callers

pub const admin_token: Str = "the admin's token for tests"

pub fn with_token(name: Str, token: Str) -> TestClient {
  as_user(name).with_header("authorization", "Bearer {token}")
}

pub fn admin() -> TestClient { with_token("admin", admin_token) }

pub fn under_key(key: Str) -> TestClient { admin().with_header("idempotency-key", key) }

pub fn add_account(name: Str, role: Role) -> TestClient {
  body = json.object().text("name", name).text("role", role.name).finish()
  id = admin().post("/accounts", body).int_at("id")
  with_token(name, admin().post("/accounts/{id}/token", "").text_at("token"))
}

// ## Spots

// A spot in a pit that's one cell thick.
pub fn at(x: Int, z: Int) -> Spot { Spot { x, y: 0, z } }

// From `last` back to `first`, as replies list them.
pub fn row(first: Int, last: Int, z: Int) -> List<Spot> {
  List.filled_by(last - first + 1, n => at(last - n, z))
}

// For a pit that's one cell thick.
pub fn along_x(x_from: Int, x_to: Int) -> Lease { Lease { x_from, x_to, y_from: 0, y_to: 0 } }

// ## Setting up a pit

// Puts any pit from samples.tests on the server, and returns its id. It gets every Rule as a slope
// rule, and a road called ramp on any protected blocks.
pub fn add_pit(pit: Ground, name: Str = "North") -> Int {
  added = admin().post("/pits", json.object().text("name", name).put("grid", pit.grid).finish())
  expect added.json_at("grid") == json.encode(pit.grid)
  id = added.int_at("id")
  for rule in Rule.all { set_slope(rule, rule.degrees, id) }

  // A request needn't be in any order.
  sent = pit.blocks.map(block => sent_as(pit.grid, block)).reversed()
  expect upload(admin(), sent, id).int_at("saved") == sent.size
  road = pit.blocks.filter(block => block.is_protected).map(block => block.spot)
  if not road.is_empty() { expect put_road(admin(), "ramp", road, id).status() == 204 }
  id
}

// This takes the nearest rule, since no slope in tenths of a degree steps back exactly two blocks.
fn sent_as(grid: Grid, block: Block) -> SentBlock {
  rule = Rule.all.min_by(rule => (model.setback_for(grid, rule.degrees) - block.setback).abs())
    else panic("there are rules")
  Spot { x, y, z } = block.spot
  SentBlock { x, y, z, tonnes: block.tonnes, value: block.value, slope: rule.name }
}

// ## A surveyor's requests

// Asks for a pit of 10 m cubes.
pub fn post_pit(client: TestClient, name: Str, x_count: Int, y_count: Int, z_count: Int) -> Reply {
  grid = json.object()
    .int("x_count", x_count)
    .int("y_count", y_count)
    .int("z_count", z_count)
    .int("x_metres", 10)
    .int("y_metres", 10)
    .int("z_metres", 10)
  client.post("/pits", json.object().text("name", name).object("grid", grid).finish())
}

pub fn set_slope(rule: Rule, degrees: Degrees, pit: Int = 1) {
  body = json.object().put("degrees", degrees).finish()
  expect admin().put("/pits/{pit}/slopes/{rule.name}", body).status() == 204
}

pub data SentBlock is json.Json {
  x: Int,
  y: Int = 0,
  z: Int,
  tonnes: Tonnes = 1,
  value: Money = -1,
  slope: Text = "rock",
}

// A block that weighs what those of a solid pit do.
pub fn block_at(spot: Spot, value: Money = -100, rule: Rule = :rock) -> SentBlock {
  SentBlock { x: spot.x, y: spot.y, z: spot.z, tonnes: 1_000, value, slope: rule.name }
}

pub fn upload(client: TestClient, sent: List<SentBlock>, pit: Int = 1) -> Reply {
  client.post("/pits/{pit}/blocks", json.object().put("blocks", sent).finish())
}

pub fn set_values(spots: [Spot], value: Money) {
  expect upload(admin(), spots.map(spot => block_at(spot, value))).status() == 200
}

pub fn put_road(client: TestClient, name: Str, spots: List<Spot>, pit: Int = 1) -> Reply {
  client.put("/pits/{pit}/roads/{name}", json.object().put("blocks", spots).finish())
}

pub fn dig(client: TestClient, spots: List<Spot>, despite_slope: Bool = false) -> Reply {
  body = json.object().put("blocks", spots).put("despite_slope", despite_slope).finish()
  client.post("/pits/1/digs", body)
}

// ## A planner's requests

// Each target is its kind, "block" or "pocket", and a spot.
pub fn post_plan(client: TestClient, asked: [(Text, Spot)]) -> Reply {
  targets = asked.map(((kind, spot)) => "\{\"{kind}\":{json.encode(spot)}}")
  client.post("/pits/1/plan", "\{\"targets\":[{targets.join(",")}]}")
}

pub fn plan_for(client: TestClient, spots: [Spot], kind: Str = "block") -> Reply {
  post_plan(client, spots.map(spot => (copy kind, spot)))
}

pub fn planned_count(spot: Spot) -> Int { plan_for(admin(), [spot]).int_at("totals.all.blocks") }

pub fn verdicts(query: Str = "") -> List<Text> {
  report = admin().get("/pits/1/pockets{query}")
  List.filled_by(report.int_at("pockets.size"), index => report.text_at("pockets.{index}.verdict"))
}

pub fn ask_best(body: Str = "\{}") -> Reply { admin().post("/pits/1/best", body) }

pub fn ask_on(lease: Lease?, stages: List<Int> = [], if_moved: List<Text> = []) -> Reply {
  body = json.object().put("stages", stages).put("if_moved", if_moved)
  ask_best(if lease is some(given) { body.put("lease", given).finish() } else { body.finish() })
}

// ## Reading replies

pub fn spots_in(reply: Reply, path: Str = "blocks") -> List<Spot> {
  json.decode<List<Spot>>(reply.json_at(path))
}

// Returns how many blocks the tally at `path` has, and their value.
pub fn tally_at(reply: Reply, path: Str) -> (Int, Money) {
  tally = json.decode<Tally>(reply.json_at(path))
  (tally.blocks, tally.value)
}

pub fn past_edge_at(reply: Reply, path: Str = "past_edge") -> Bool {
  json.decode<Bool>(reply.json_at(path))
}

pub fn without_gain(reply: Reply) -> Text {
  reply.body
    .replace(",\"gain\":{reply.json_at("gain")}", "")
    .replace(",\"gain_past_edge\":{reply.json_at("gain_past_edge")}", "")
}

// Follows a list from its first page until one has no `next`, and returns one field of each item.
// `path` has to have a query.
pub fn pages_of(path: Str, field: Str) -> List<List<Text>> {
  var pages = List<List<Text>>(), page = admin().get(path)
  loop {
    pages.push(List.filled_by(page.int_at("items.size"), n => page.text_at("items.{n}.{field}")))
    next = json.parse(page.body).at("next").opt_text() else return pages
    page = admin().get("{path}&after={next}")
  }
}
