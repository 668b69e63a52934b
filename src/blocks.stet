// The routes for a pit's blocks.
import error
import json { Json }
import sql { Row }
import server/db { Page, Tx }
import server/http { SignedIn }
import server/owned
import server/row
import server/verbs { Verbs }
import ./access { Surveyor }
import ./block_checks { check_unprotected, is_among }
import ./geometry { Coordinate, Spot }
import ./ground { BlockTonnes, BlockValue }
import ./pits
import ./refusals { about_item, check_distinct }
import ./requests { Name }

pub fn add_routes(edit router: http.Router<Text>) {
  router.with(requests.long_list, group => group.change("POST /pits/:id/blocks", upload))
  router.query("GET /pits/:id/blocks", list_blocks)
  router.change("DELETE /pits/:id/blocks/:x/:y/:z", delete_block)
}

data NewBlock is Json {
  x: Coordinate,
  y: Coordinate,
  z: Coordinate,
  tonnes: BlockTonnes,
  value: BlockValue,
  slope: Name,
}

fn NewBlock.spot(self) -> Spot { Spot { x: @x, y: @y, z: @z } }

data Upload is Json { blocks: List<NewBlock> }

// `dug` is how many of the saved blocks are already dug, which no plan counts.
data Uploaded is Json { saved: Int, dug: Int }

data BlockRow is Row {
  pit_id: Int,
  x: Int,
  y: Int,
  z: Int,
  tonnes: BlockTonnes,
  value: BlockValue,
  slope_id: Int,
}

// A block that's already there gets the new figures, and stays dug if it was.
fn upload(surveyor: Surveyor, edit tx: Tx, id: Int, new: Upload) -> Uploaded {
  locked = access.lock_pit(surveyor, edit tx, id)
  spots = new.blocks.map(block => block.spot())
  check_distinct(spots, "blocks")
  slope_ids = Map.of(pits.slopes_of(edit tx, locked.pit), slope => (copy slope.name, slope.id))

  var rows = List<BlockRow>()
  for index, block in new.blocks {
    if not locked.pit.grid.has(block.spot()) {
      fail about_item(refusals.outside_grid(), "blocks", index)
    }

    slope_id = slope_ids.get(block.slope) else {
      refusal = error.bad_request("names a slope rule that the pit lacks", code: "unknown_slope")
      fail about_item(refusal, "blocks", index)
    }

    NewBlock { x, y, z, tonnes, value, .. } = block
    rows.push(BlockRow { pit_id: id, x, y, z, tonnes, value, slope_id })
  }

  saved = tx.insert_all(locked.blocks(), rows, on_conflict: """
    (pit_id, z, y, x) do update
    set tonnes = excluded.tonnes, value = excluded.value, slope_id = excluded.slope_id
    """)
  dug = row.required(tx.one<Int>("""
    select count(*) from {locked.pit.blocks()} where dig_id is not null and {is_among(spots)}
    """))
  Uploaded { saved, dug }
}

data Filter is http.Query { x: Coordinate? = none, y: Coordinate? = none, z: Coordinate? = none }

data ShownBlock is Json, Row {
  x: Int,
  y: Int,
  z: Int,
  tonnes: BlockTonnes,
  value: BlockValue,
  slope: Text,
  dig_id: Int?,
}

fn list_blocks(
  caller: SignedIn<Text>,
  edit tx: Tx,
  id: Int,
  filter: Filter,
  paging: owned.Wanted<1000>,
) -> Page<ShownBlock> {
  pit = access.open_pit(caller, edit tx, id)
  var rows: sql.Rows<ShownBlock> = """
    select x, y, z, tonnes, value, slope.name as slope, dig_id
    from {pit.blocks()} join {pit.slopes()} on slope.id = block.slope_id
    """
  if filter.x is some(x) { rows = rows.where("x = {x}") }
  if filter.y is some(y) { rows = rows.where("y = {y}") }
  if filter.z is some(z) { rows = rows.where("z = {z}") }
  tx.page<ShownBlock>(rows, "z, y, x", paging.page())
}

// This is for a block that was uploaded by mistake.
fn delete_block(
  surveyor: Surveyor,
  edit tx: Tx,
  id: Int,
  x: Coordinate,
  y: Coordinate,
  z: Coordinate,
) {
  locked = access.lock_pit(surveyor, edit tx, id)
  spots = [Spot { x, y, z }]
  is_dug = error.found(tx.one<Bool>("""
    select dig_id is not null from {locked.pit.blocks()} where {is_among(spots)}
    """))
  if is_dug {
    fail error.conflict("a dig has recorded that block", code: "dug")
  }

  check_unprotected(edit tx, locked, spots)
  tx.must_change("delete from {locked.blocks()} where {is_among(spots)}")
}
