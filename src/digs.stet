// The routes that record what has been dug.
import error
import json { Json }
import sql { Row }
import server/db { Page, Tx }
import server/http { Created, SignedIn }
import server/owned
import server/row
import server/verbs { Verbs }
import ./access { Surveyor }
import ./blocks { Spots }
import ./geometry { Spot }
import ./ground { Ground }
import ./surveys

pub fn add_routes(edit router: http.Router<Text>) {
  router.with(blocks.long_list, group => {
    group.change("POST /pits/:id/digs", record_dig)
    group.change("DELETE /pits/:id/digs/:dig_id", withdraw_dig)
  })

  router.query("GET /pits/:id/digs", list_digs)
}

// `despite_slope` says that the wall really was cut steeper than its rule.
data NewDig is Json { blocks: Spots, despite_slope: Bool = false }

data Dig is Json, Row {
  id: Int,
  block_count: Int,
  despite_slope: Bool,
  recorded_by: Int,
  recorded_at: Moment,
}

fn record_dig(surveyor: Surveyor, edit tx: Tx, id: Int, new: NewDig) -> Created<Dig> {
  locked = access.lock_pit(surveyor, edit tx, id)
  blocks.check_remaining(edit tx, locked, new.blocks)
  blocks.check_unprotected(edit tx, locked, new.blocks)
  if not new.despite_slope {
    check_uncovered(surveys.load(edit tx, locked.pit).ground, new.blocks)
  }

  dig = row.required(tx.execute_one<Dig>("""
    insert into {locked.digs()} (pit_id, block_count, despite_slope, recorded_by)
    values ({id}, {new.blocks.size}, {new.despite_slope}, {access.account_id(surveyor)})
    returning *
    """))
  tx.must_change(
    "update {locked.blocks()} set dig_id = {dig.id} where {blocks.is_among(new.blocks)}"
  )
  Created(dig)
}

// Refuses a dig that leaves a block standing in the cone of one that it takes.
fn check_uncovered(ground: Ground, spots: [Spot]) {
  taken = spots.map(spot => ground.find(spot) else panic("it was found under the same lock"))
  is_taken = Set.of(taken)
  standing = ground.needed_for(taken).filter(at => not is_taken.has(at))
  Spot { x, y, z } = ground.blocks[standing.last() else return].spot
  fail error.conflict(
    "more must come out first ({standing.size} in all), starting with x {x}, y {y}, z {z}",
    code: "covered",
  )
}

// This is for a dig that was recorded by mistake. Its blocks are back in the ground.
fn withdraw_dig(surveyor: Surveyor, edit tx: Tx, id: Int, dig_id: Int) {
  locked = access.lock_pit(surveyor, edit tx, id)
  tx.execute("update {locked.blocks()} set dig_id = null where dig_id = {dig_id}")
  tx.must_change("delete from {locked.digs()} where id = {dig_id}")
}

fn list_digs(caller: SignedIn<Text>, edit tx: Tx, id: Int, paging: owned.Wanted<100>) -> Page<Dig> {
  pit = access.open_pit(caller, edit tx, id)
  tx.page<Dig>(pit.digs(), "id", paging.page())
}
