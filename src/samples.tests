// Pits for tests, and a slow model of what a target needs, written from the spec's words.
import random
import ./geometry { Grid, Spot }
import ./ground { Block, Ground }

// Returns a section through a pit of 10 m cubes, drawn with its top bench first. Each block weighs
// a tonne, and stands at 45 degrees.
//   .  waste that costs 1        1 to 9  ore that earns that much
//   =  waste under a haul road   ~       weak waste, whose wall steps back two blocks a bench
pub fn section(rows: [Str]) -> Ground {
  var blocks = List<Block>()
  for z, row in rows.reversed() {
    for x, mark in row.bytes {
      if mark == ' ' { continue }
      blocks.push(Block {
        spot: Spot { x, y: 0, z },
        tonnes: 1,
        value: ground.Money(if mark.to_digit(10) is some(digit) { Int(digit) } else { -1 }),
        setback: if mark == '~' { 20_000 } else { 10_000 },
        is_protected: mark == '=',
      })
    }
  }

  Ground.of(cubes(rows[0].size, 1, rows.size), blocks) else panic("the rows have one length")
}

fn cubes(x_count: Int, y_count: Int, z_count: Int) -> Grid {
  Grid { x_count, y_count, z_count, x_metres: 10, y_metres: 10, z_metres: 10 }
}

pub fn at(pit: Ground, x: Int, z: Int) -> Size {
  pit.find(Spot { x, y: 0, z }) else panic("no block is there")
}

// Draws a section, with # for the chosen blocks.
pub fn drawn(pit: Ground, chosen: [Size]) -> List<Text> {
  var rows = List.filled(pit.grid.z_count, List.filled(pit.grid.x_count, u8(' ')))
  for index, block in pit.blocks {
    rows[block.spot.z][block.spot.x] = if chosen.has(index) { '#' } else { '.' }
  }

  rows.reversed().map(row => row.utf8_lossy())
}

// Returns a pit of up to 7 by 4 by 5 cells, with gaps, four slopes, some ore and perhaps a road.
pub fn random_pit(seed: u64) -> Ground {
  var rng = random.new(seed), blocks = List<Block>()
  grid = cubes(1 + rng.below(7), 1 + rng.below(4), 1 + rng.below(5))
  (has_road, richest) = (rng.below(2) == 0, 1 + rng.below(20))
  for z in 0..grid.z_count {
    for y in 0..grid.y_count {
      for x in 0..grid.x_count {
        if rng.below(6) == 0 { continue }
        blocks.push(Block {
          spot: Spot { x, y, z },
          tonnes: ground.Tonnes.units(1 + rng.below(5_000)),
          value: ground.Money(
            if rng.below(9) == 0 { 1 + rng.below(richest) } else { -rng.below(3) }
          ),
          setback: [0, 6_000, 10_000, 15_000][rng.below(4)],
          is_protected: has_road and rng.below(25) == 0,
        })
      }
    }
  }

  Ground.of(grid, blocks) else panic("they were added in order")
}

pub fn random_targets(pit: Ground, seed: u64) -> List<Size> {
  var rng = random.new(seed), targets = List<Size>()
  if pit.blocks.is_empty() { return targets }
  for _ in 0..rng.below(4) { targets.push(rng.below(pit.blocks.size)) }
  targets
}

pub fn model_needs(lower: Block, upper: Block) -> Bool {
  (x, y) = (upper.spot.x - lower.spot.x, upper.spot.y - lower.spot.y)
  rise = upper.spot.z - lower.spot.z
  rise > 0 and 10_000.0 * F64(x * x + y * y).sqrt() <= F64(rise * lower.setback)
}

pub fn model_needed(pit: Ground, targets: [Size]) -> List<Size> {
  var found = Set.of(targets), waiting = copy targets
  while waiting.pop() is some(lower) {
    for upper, block in pit.blocks {
      if model_needs(pit.blocks[lower], block) and not found.has(upper) {
        found.add(upper)
        waiting.push(upper)
      }
    }
  }

  found.keys().sorted()
}
