// What a write checks of the blocks that it names. Each check needs the pit's lock, so that it's
// still true when the write commits. A dig's check for standing rock is in cover.stet.
import error
import sql
import server/db { Tx }
import server/row
import ./access { LockedPit }
import ./geometry { Spot }
import ./refusals { about_item, check_distinct }

// Refuses the request unless each spot is a different block that's still in the ground.
pub fn check_remaining(edit tx: Tx, locked: LockedPit, spots: [Spot]) {
  check_distinct(spots, "blocks")
  found = Set.of(tx.all<Spot>("""
    select x, y, z from {locked.pit.blocks()} where is_remaining and {is_among(spots)}
    """))
  if spots.find_where(spot => not found.has(spot)) is some(index) {
    fail about_item(refusals.no_block(), "blocks", index)
  }
}

// Refuses the request if a road is on any of the spots.
pub fn check_unprotected(edit tx: Tx, locked: LockedPit, spots: [Spot]) {
  Spot { x, y, z } = tx.one<Spot>("""
    select x, y, z from {locked.pit.road_blocks()} where {is_among(spots)} order by z, y, x limit 1
    """)
    else return
  fail error.conflict("a haul road protects x {x}, y {y}, z {z}", code: "protected")
}

// Refuses a dig that takes a block straight below a protected one, however far below.
pub fn check_not_under_road(edit tx: Tx, locked: LockedPit, spots: [Spot]) {
  highest = tx.all<Spot>("select x, y, max(z) as z from {locked.pit.road_blocks()} group by y, x")
  tops = Map.of(highest, top => ((top.x, top.y), top.z))
  under =
    spots.first_where(spot => tops.get((spot.x, spot.y)) is some(top) and spot.z < top) else return
  Spot { x, y, z } = under
  road = row.required(tx.one<Text>("""
    select road from {locked.pit.road_blocks()} where x = {x} and y = {y} and z > {z}
    order by road limit 1
    """))
  fail refusals.under_road(under, road)
}

// A condition for a table that has x, y and z.
pub fn is_among(spots: [Spot]) -> sql.Fragment<Spot> {
  xs = spots.map(spot => Int(spot.x))
  ys = spots.map(spot => Int(spot.y))
  zs = spots.map(spot => Int(spot.z))
  "(z, y, x) in (select * from unnest({zs}::int[], {ys}::int[], {xs}::int[]))"
}
