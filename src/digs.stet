// The routes that record what has been dug.
import error
import json { Json }
import sql { Row }
import server/db { Page, Tx }
import server/http { Created, SignedIn }
import server/owned
import server/row
import server/verbs { Verbs }
import ./access { LockedPit, Surveyor }
import ./block_checks { check_not_under_road, check_remaining, check_unprotected, is_among }
import ./cover { Look, Standing }
import ./geometry { Spot }
import ./requests { Spots }
import ./surveys

pub fn add_routes(edit router: http.Router<Text>) {
  router.with(requests.long_list, group => {
    group.change_after("POST /pits/:id/digs", look_ahead, record_dig)
    group.change("DELETE /pits/:id/digs/:dig_id", withdraw_dig)
  })

  router.query("GET /pits/:id/digs", list_digs)
}

// `despite_slope` says that the wall really was cut steeper than its rule.
data NewDig is Json { blocks: Spots, despite_slope: Bool = false }

data Dig is Json, Row {
  id: Int,
  block_count: Int,
  despite_slope: Bool,
  recorded_by: Int,
  recorded_at: Moment,
}

// A request on its way to the transaction.
data Asked { pit_id: Int, blocks: Spots, walls: Walls }

// Either the surveyor has waived the check for standing rock, or it's had its first look.
type Walls = despite_slope | looked_at(Look)

// Following cones can take many seconds, and a transaction can't share its core. So that's done
// first, and the transaction only has to see that it still holds.
fn look_ahead(
  surveyor: Surveyor,
  take _key: http.CallKey,
  request: http.Request,
  id: Int,
  new: NewDig,
) -> Asked {
  claim if succeeds {
    result.blocks == new.blocks and (result.walls is :despite_slope) == new.despite_slope
  }

  if new.despite_slope {
    return Asked { pit_id: id, blocks: new.blocks, walls: :despite_slope }
  }

  survey = surveys.snapshot(surveyor.caller, id)
  look = request.compute(() => Look(survey.ground, new.blocks))
  Asked { pit_id: id, blocks: new.blocks, walls: :looked_at(look) }
}

fn record_dig(surveyor: Surveyor, edit tx: Tx, asked: Asked) -> Created<Dig> {
  // Nothing is saved until these blocks have passed each check, in the pit that's locked.
  claim before save_dig(_, _, held, saved, despite_slope) {
    saved == asked.blocks
      and despite_slope == (asked.walls is :despite_slope)
      and (any check_remaining(_, checked, spots) returned _ { checked == held and spots == saved })
      and (any check_unprotected(_, checked, spots) returned _ {
        checked == held and spots == saved
      })
      and (any check_not_under_road(_, checked, spots) returned _ {
        checked == held and spots == saved
      })
      and (despite_slope or any surveys.load(_, pit) returned loaded {
        pit == held.pit
          and loaded.ground.spots_have_whole_cones(saved)
          and loaded.ground.keeps_walls_safe(saved)
      })
  }

  claim before surveys.load(_, pit) {
    any access.lock_pit(_, _, _) returned held { held.pit == pit }
  }

  locked = access.lock_pit(surveyor, edit tx, asked.pit_id)
  check_remaining(edit tx, locked, asked.blocks)
  check_unprotected(edit tx, locked, asked.blocks)
  check_not_under_road(edit tx, locked, asked.blocks)
  if asked.walls is :looked_at(look) {
    refuse_if_covered(look.standing)
    survey = surveys.load(edit tx, locked.pit)
    refuse_if_covered(look.again(survey.ground, asked.blocks))
    proof cover.whole_cones_keep_walls_safe(survey.ground, asked.blocks)
  }

  Created(save_dig(surveyor, edit tx, locked, asked.blocks, asked.walls is :despite_slope))
}

fn refuse_if_covered(standing: Standing?) {
  claim succeeds == (standing is none)

  Standing { count, highest } = standing else return
  Spot { x, y, z } = highest
  fail error.conflict(
    "more must come out first ({count} in all), starting with x {x}, y {y}, z {z}",
    code: "covered",
  )
}

fn save_dig(
  surveyor: Surveyor,
  edit tx: Tx,
  locked: LockedPit,
  spots: [Spot],
  despite_slope: Bool,
) -> Dig {
  id = locked.pit.id
  dig = row.required(tx.execute_one<Dig>("""
    insert into {locked.digs()} (pit_id, block_count, despite_slope, recorded_by)
    values ({id}, {spots.size}, {despite_slope}, {access.account_id(surveyor)})
    returning *
    """))
  tx.must_change("update {locked.blocks()} set dig_id = {dig.id} where {is_among(spots)}")
  dig
}

// This is for a dig that was recorded by mistake. Its blocks are back in the ground.
fn withdraw_dig(surveyor: Surveyor, edit tx: Tx, id: Int, dig_id: Int) {
  locked = access.lock_pit(surveyor, edit tx, id)
  tx.execute("update {locked.blocks()} set dig_id = null where dig_id = {dig_id}")
  tx.must_change("delete from {locked.digs()} where id = {dig_id}")
}

fn list_digs(caller: SignedIn<Text>, edit tx: Tx, id: Int, paging: owned.Wanted<100>) -> Page<Dig> {
  pit = access.open_pit(caller, edit tx, id)
  tx.page<Dig>(pit.digs(), "id", paging.page())
}
