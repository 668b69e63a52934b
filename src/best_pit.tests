import random
import ./model
import ./samples { drawn, indexes_of, section }

fn drawn_best(rows: [Str]) -> List<Text> { drawn_best_on(0, rows[0].size - 1, rows) }

fn drawn_best_on(x_from: Int, x_to: Int, rows: [Str]) -> List<Text> {
  pit = section(rows)
  drawn(pit, indexes_of(BestPit(pit, Lease { x_from, x_to, y_from: 0, y_to: 0 }).flags))
}

test "the best pit takes the part of a pocket that keeps off the road" {
  expect drawn_best(["......=", ".33333."]) == ["######.", ".####.."]
  expect drawn_best(["....=", ".3.3."]) == [".....", "....."]
}

test "the best pit leaves ore whose cone has a block off the lease, even one of ore" {
  expect drawn_best_on(0, 3, [".......", ".99999."]) == ["####...", ".##...."]
  expect drawn_best_on(1, 3, ["9...9", ".999."]) == [".###.", "..#.."]
}

test "a cone may cross the lease's line where no rock remains" {
  expect drawn_best_on(0, 2, ["...  ", "..9.."]) == [".##  ", "..#.."]
}

test "weak rock just off the lease flattens the wall beside it" {
  expect drawn_best_on(0, 2, ["...  ", "..9~."]) == ["###  ", "..#.."]
}

test "a whole grid of the richest ore doesn't pay for a road, or for leaving the lease" {
  has_road = each(true, false)
  grid = geometry.Grid {
    x_count: 500,
    y_count: 1,
    z_count: 1_000,
    x_metres: 0.01,
    y_metres: 1,
    z_metres: 100,
  }

  blocks = List.filled_by(max_cells, n => Block {
    spot: geometry.Spot { x: n % 500, y: 0, z: n / 500 },
    tonnes: 1,
    value: 1_000_000_000,
    setback: 100_000,
    is_protected: has_road and n == max_cells - 1,
  })

  pit = Ground.of(grid, blocks) else panic("they're in order")
  lease = Lease { ..Lease.whole(grid), x_to: if has_road { 499 } else { 498 } }
  expect indexes_of(BestPit(pit, lease).flags).map(at => pit.blocks[at].spot.z)
    == List.filled(499, geometry.Coordinate(999))
}

test "the best pit agrees with a slow model, at any percent" (seed: u64, percent: Percent) {
  pit = samples.random_pit(seed)
  for lease in [none, some(samples.random_lease(pit.grid, seed))] {
    full = BestPit(pit, lease else Lease.whole(pit.grid))
    expect indexes_of(full.flags) == model.best_pit(pit, lease)
    expect indexes_of(full.at(percent).flags) == model.best_pit(pit, lease, percent)
  }
}

// Returns up to ten blocks of a drawn pit, with values that often tie.
fn tiny_pit(seed: u64) -> Ground {
  whole = samples.random_pit(seed)
  var rng = random.new(seed), blocks = whole.blocks
  while blocks.size > 10 { _ = blocks.remove(rng.below(blocks.size)) }
  for edit block in blocks { block.value = ground.Money(rng.below(7) - 3) }
  Ground.of(whole.grid, blocks) else panic("they're still in order")
}

test "of all the sets that can be dug, none is better than the best pit" (seed: u64) {
  pit = tiny_pit(seed)
  for lease in [none, some(samples.random_lease(pit.grid, seed))] {
    best = indexes_of(BestPit(pit, lease else Lease.whole(pit.grid)).flags)
    most = model.totals_of(pit, best).all.value
    expect model.can_be_dug(pit, lease, best)
    for bits in 0..1 << pit.blocks.size {
      set = indexes_of(List.filled_by(pit.blocks.size, at => ((bits >> at) & 1) == 1))
      value = model.totals_of(pit, set).all.value
      if value < most or not model.can_be_dug(pit, lease, set) { continue }
      expect value == most and best.all(at => set.has(at))
    }
  }
}
