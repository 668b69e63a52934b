import random
import ./model
import ./samples { drawn, members, section }

fn drawn_best(rows: [Str]) -> List<Text> {
  pit = section(rows)
  drawn(pit, members(BestPit(pit).set))
}

test "the best pit takes the part of a pocket that keeps off the road" {
  expect drawn_best(["......=", ".33333."]) == ["######.", ".####.."]
  expect drawn_best(["....=", ".3.3."]) == [".....", "....."]
}

test "a whole grid of the richest ore doesn't pay for a road" {
  grid = geometry.Grid {
    x_count: 500,
    y_count: 1,
    z_count: 1_000,
    x_metres: 0.01,
    y_metres: 1,
    z_metres: 100,
  }

  blocks = List.filled_by(max_cells, n => Block {
    spot: geometry.Spot { x: n % 500, y: 0, z: n / 500 },
    tonnes: 1,
    value: 1_000_000_000,
    setback: 100_000,
    is_protected: n == max_cells - 1,
  })

  pit = Ground.of(grid, blocks) else panic("they're in order")
  expect members(BestPit(pit).set).map(at => pit.blocks[at].spot.z)
    == List.filled(499, geometry.Coordinate(999))
}

test "the best pit agrees with a slow model, at any percent" (seed: u64, percent: Percent) {
  pit = samples.random_pit(seed)
  full = BestPit(pit)
  expect members(full.set) == model.best_pit(pit)
  expect members(full.at(percent).set) == model.best_pit(pit, percent)
}

// Returns up to ten blocks of a drawn pit, with values that often tie.
fn tiny_pit(seed: u64) -> Ground {
  whole = samples.random_pit(seed)
  var rng = random.new(seed), blocks = whole.blocks
  while blocks.size > 10 { _ = blocks.remove(rng.below(blocks.size)) }
  for edit block in blocks { block.value = ground.Money(rng.below(7) - 3) }
  Ground.of(whole.grid, blocks) else panic("they're still in order")
}

test "of all the sets that can be dug, none is better than the best pit" (seed: u64) {
  pit = tiny_pit(seed)
  best = members(BestPit(pit).set)
  most = model.totals_of(pit, best).all.value
  expect samples.model_needed(pit, best) == best and not model.is_trapped(pit, best)
  for bits in 0..1 << pit.blocks.size {
    set = members(List.filled_by(pit.blocks.size, at => ((bits >> at) & 1) == 1))
    value = model.totals_of(pit, set).all.value
    if value < most or samples.model_needed(pit, set) != set or model.is_trapped(pit, set) {
      continue
    }

    expect value == most and best.all(at => set.has(at))
  }
}
