// The routes that record what has been dug.
import error
import json { Json }
import sql { Row }
import server/db { Page, Tx }
import server/http { Created, SignedIn }
import server/owned
import server/row
import server/verbs { Verbs }
import ./access { Surveyor }
import ./blocks { Spots }
import ./geometry { Spot }
import ./ground { Ground }
import ./surveys

pub fn add_routes(edit router: http.Router<Text>) {
  router.with(blocks.long_list, group => {
    group.change("POST /pits/:id/digs", record_dig)
    group.change("DELETE /pits/:id/digs/:dig_id", withdraw_dig)
  })

  router.query("GET /pits/:id/digs", list_digs)
}

// `despite_slope` says that the wall really was cut steeper than its rule.
data NewDig is Json { blocks: Spots, despite_slope: Bool = false }

data Dig is Json, Row {
  id: Int,
  block_count: Int,
  despite_slope: Bool,
  recorded_by: Int,
  recorded_at: Moment,
}

fn record_dig(surveyor: Surveyor, edit tx: Tx, id: Int, new: NewDig) -> Created<Dig> {
  // Nothing is saved until these blocks have passed each check, under the pit's lock.
  claim before save_dig(_, _, _, saved) {
    saved == new
      and (any blocks.check_remaining(_, _, spots) returned _ { spots == new.blocks })
      and (any blocks.check_unprotected(_, _, spots) returned _ { spots == new.blocks })
      and (new.despite_slope or any check_uncovered(_, spots) returned _ { spots == new.blocks })
  }

  locked = access.lock_pit(surveyor, edit tx, id)
  blocks.check_remaining(edit tx, locked, new.blocks)
  blocks.check_unprotected(edit tx, locked, new.blocks)
  if not new.despite_slope {
    check_uncovered(surveys.load(edit tx, locked.pit).ground, new.blocks)
  }

  Created(save_dig(surveyor, edit tx, locked, new))
}

fn save_dig(surveyor: Surveyor, edit tx: Tx, locked: access.LockedPit, new: NewDig) -> Dig {
  id = locked.pit.id
  dig = row.required(tx.execute_one<Dig>("""
    insert into {locked.digs()} (pit_id, block_count, despite_slope, recorded_by)
    values ({id}, {new.blocks.size}, {new.despite_slope}, {access.account_id(surveyor)})
    returning *
    """))
  tx.must_change(
    "update {locked.blocks()} set dig_id = {dig.id} where {blocks.is_among(new.blocks)}"
  )
  dig
}

// Refuses a dig that leaves a block standing in the cone of one that it takes.
fn check_uncovered(ground: Ground, spots: [Spot]) {
  claim succeeds == every lower in ground.blocks {
    every upper in ground.blocks {
      if spots.has(lower.spot) and ground.is_above(lower, upper) { spots.has(upper.spot) }
    }
  }

  taken = spots.map(spot => ground.find(spot) else panic("it was found under the same lock"))
  prove every at in 0..ground.blocks.size { taken.has(at) == spots.has(ground.blocks[at].spot) }
  standing = ground.standing_over(taken)
  Spot { x, y, z } = ground.blocks[standing.last() else return].spot
  fail error.conflict(
    "more must come out first ({standing.size} in all), starting with x {x}, y {y}, z {z}",
    code: "covered",
  )
}

// This is for a dig that was recorded by mistake. Its blocks are back in the ground.
fn withdraw_dig(surveyor: Surveyor, edit tx: Tx, id: Int, dig_id: Int) {
  locked = access.lock_pit(surveyor, edit tx, id)
  tx.execute("update {locked.blocks()} set dig_id = null where dig_id = {dig_id}")
  tx.must_change("delete from {locked.digs()} where id = {dig_id}")
}

fn list_digs(caller: SignedIn<Text>, edit tx: Tx, id: Int, paging: owned.Wanted<100>) -> Page<Dig> {
  pit = access.open_pit(caller, edit tx, id)
  tx.page<Dig>(pit.digs(), "id", paging.page())
}
