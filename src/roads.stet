// The routes for haul roads. A road is a name for the blocks that it protects.
import error
import json { Json }
import sql { Row }
import server/db { Page, Tx }
import server/http { SignedIn }
import server/owned
import server/verbs { Verbs }
import ./access { OpenPit, Surveyor }
import ./block_checks
import ./geometry { Spot }
import ./refusals
import ./requests { Name, Spots }

pub fn add_routes(edit router: http.Router<Text>) {
  router.with(requests.long_list, group => group.change("PUT /pits/:id/roads/:name", set_road))
  router.query("GET /pits/:id/roads", list_roads)
  router.with(requests.long_list, group => group.query("GET /pits/:id/roads/:name", show_road))
  router.change("DELETE /pits/:id/roads/:name", delete_road)
}

data SpotList is Json { blocks: Spots }
data RoadBlock is Row { pit_id: Int, road: Text, spot: Spot }

fn set_road(surveyor: Surveyor, edit tx: Tx, id: Int, name: Name, new: SpotList) {
  locked = access.lock_pit(surveyor, edit tx, id)
  block_checks.check_remaining(edit tx, locked, new.blocks)
  tx.execute("delete from {locked.road_blocks()} where road = {name}")
  rows = new.blocks.map(spot => RoadBlock { pit_id: id, road: name, spot })
  _ = tx.insert_all(locked.road_blocks(), rows)
}

data Road is Json, Row { name: Text, block_count: Int }

fn list_roads(
  caller: SignedIn<Text>,
  edit tx: Tx,
  id: Int,
  paging: owned.Wanted<100>,
) -> Page<Road> {
  pit = access.open_pit(caller, edit tx, id)
  roads: sql.Rows<Road> =
    "select road as name, count(*) as block_count from {pit.road_blocks()} group by road"
  tx.page<Road>(roads, "name", paging.page())
}

fn show_road(caller: SignedIn<Text>, edit tx: Tx, id: Int, name: Name) -> SpotList {
  pit = access.open_pit(caller, edit tx, id)
  spots =
    tx.all<Spot>("select x, y, z from {pit.road_blocks()} where road = {name} order by z, y, x")
  if spots.is_empty() { fail error.not_found() }
  SpotList { blocks: spots }
}

fn delete_road(surveyor: Surveyor, edit tx: Tx, id: Int, name: Name) {
  locked = access.lock_pit(surveyor, edit tx, id)
  tx.must_change("delete from {locked.road_blocks()} where road = {name}")
}

// Returns the spots that no road would protect if those called `names` were removed. `field` is
// where the request lists them.
pub fn freed_without(edit tx: Tx, pit: OpenPit, names: [Text], field: Str) -> Set<Spot> {
  known = Set.of(tx.all<Text>("select distinct road from {pit.road_blocks()}"))
  if names.find_where(name => not known.has(name)) is some(index) {
    refusal = error.conflict("names a road that the pit lacks", code: "no_road")
    fail refusals.about_item(refusal, field, index)
  }

  Set.of(tx.all<Spot>("""
    select x, y, z from {pit.road_blocks()} group by z, y, x having bool_and(road = any({names}))
    """))
}
