// Pits, targets and leases for tests, either written out or drawn from a seed.
import random
import ./geometry { Degrees, Grid, Spot }
import ./ground { Block, Ground }
import ./leases { Lease }
import ./model

// The slope rules of these pits. Rock is the ordinary kind, and clay is weak.
pub table Rule | degrees: Degrees {
  basalt       | 90
  granite      | 80
  limestone    | 59
  rock         | 45
  shale        | 33.5
  clay         | 26.5
}

// Returns a section through a pit of 10 m cubes, drawn with its top bench first. Each block weighs
// a tonne, and stands at 45 degrees.
//   .  waste that costs 1        1 to 9  ore that earns that much
//   =  waste under a haul road   ~       waste of clay, which steps back two blocks a bench
pub fn section(rows: [Str]) -> Ground {
  var blocks = List<Block>()
  for z, row in rows.reversed() {
    for x, mark in row.bytes {
      if mark == ' ' { continue }
      blocks.push(Block {
        spot: Spot { x, y: 0, z },
        tonnes: 1,
        value: ground.Money(if mark.to_digit(10) is some(digit) { Int(digit) } else { -1 }),
        setback: if mark == '~' { 20_000 } else { 10_000 },
        is_protected: mark == '=',
      })
    }
  }

  Ground.of(cubes(rows[0].size, 1, rows.size), blocks) else panic("the rows have one length")
}

// Returns a pit with a block in every cell. Each weighs 1,000 tonnes, and costs 100.
pub fn solid(grid: Grid, rule_at: fn(Spot) -> Rule) -> Ground {
  blocks = List.filled_by(grid.x_count * grid.y_count * grid.z_count, n => {
    row = n / grid.x_count
    spot = Spot { x: n % grid.x_count, y: row % grid.y_count, z: row / grid.y_count }
    setback = model.setback_for(grid, rule_at(spot).degrees)
    Block { spot, tonnes: 1_000, value: -100, setback }
  })

  Ground.of(grid, blocks) else panic("they were added in order")
}

// Returns a solid pit of 10 m cubes, all of ordinary rock.
pub fn waste(x_count: Int, y_count: Int, z_count: Int) -> Ground {
  solid(cubes(x_count, y_count, z_count), _ => :rock)
}

// The blocks at `weaker` are ordinary rock.
pub fn granite_except(grid: Grid, weaker: [Spot]) -> Ground {
  solid(grid, spot => if weaker.has(spot) { :rock } else { :granite })
}

pub fn cubes(x_count: Int, y_count: Int, z_count: Int) -> Grid {
  Grid { x_count, y_count, z_count, x_metres: 10, y_metres: 10, z_metres: 10 }
}

pub fn at(pit: Ground, x: Int, z: Int) -> Size {
  pit.find(Spot { x, y: 0, z }) else panic("no block is there")
}

// Draws a section, with # for the chosen blocks.
pub fn drawn(pit: Ground, chosen: [Size]) -> List<Text> {
  var rows = List.filled(pit.grid.z_count, List.filled(pit.grid.x_count, u8(' ')))
  for index, block in pit.blocks {
    rows[block.spot.z][block.spot.x] = if chosen.has(index) { '#' } else { '.' }
  }

  rows.reversed().map(row => row.utf8_lossy())
}

const drawn_rules: List<Rule> = [:basalt, :limestone, :rock, :shale]
const sides: List<geometry.BlockSide> = [5, 7.25, 10, 10, 12.5, 20]

// Returns a pit of up to 7 by 4 by 5 cells, which are seldom cubes. It has gaps, four slopes, some
// ore and perhaps a road. Half of these pits are mostly of one rock, since few steep cones are left
// where the four are evenly mixed.
pub fn random_pit(seed: u64) -> Ground {
  var rng = random.new(seed), blocks = List<Block>()
  grid = Grid {
    x_count: 1 + rng.below(7),
    y_count: 1 + rng.below(4),
    z_count: 1 + rng.below(5),
    x_metres: sides[rng.below(sides.size)],
    y_metres: sides[rng.below(sides.size)],
    z_metres: sides[rng.below(sides.size)],
  }

  (has_road, richest) = (rng.below(2) == 0, 1 + rng.below(20))
  (is_mixed, usual) = (rng.below(2) == 0, rng.below(drawn_rules.size))
  for z in 0..grid.z_count {
    for y in 0..grid.y_count {
      for x in 0..grid.x_count {
        if rng.below(6) == 0 { continue }
        rule = if is_mixed or rng.below(6) == 0 { rng.below(drawn_rules.size) } else { usual }
        blocks.push(Block {
          spot: Spot { x, y, z },
          tonnes: ground.Tonnes.units(1 + rng.below(5_000)),
          value: ground.Money(
            if rng.below(9) == 0 { 1 + rng.below(richest) } else { -rng.below(3) }
          ),
          setback: model.setback_for(grid, drawn_rules[rule].degrees),
          is_protected: has_road and rng.below(25) == 0,
        })
      }
    }
  }

  Ground.of(grid, blocks) else panic("they were added in order")
}

pub fn random_targets(pit: Ground, seed: u64) -> List<Size> {
  var rng = random.new(seed), targets = List<Size>()
  if pit.blocks.is_empty() { return targets }
  for _ in 0..rng.below(4) { targets.push(rng.below(pit.blocks.size)) }
  targets
}

// Each side is often at the grid's edge, since few cones fit in a narrow lease.
pub fn random_lease(grid: Grid, seed: u64) -> Lease {
  var rng = random.new(~seed)
  (x_from, x_to) = random_span(edit rng, grid.x_count)
  (y_from, y_to) = random_span(edit rng, grid.y_count)
  Lease { x_from, x_to, y_from, y_to }
}

fn random_span(edit rng: random.Rng, count: Int) -> (Int, Int) {
  first = if rng.below(2) == 0 { 0 } else { rng.below(count) }
  (first, if rng.below(2) == 0 { count - 1 } else { first + rng.below(count - first) })
}

pub fn spots_of(pit: Ground, indexes: [Size]) -> List<Spot> {
  indexes.map(at => pit.blocks[at].spot)
}

pub fn with_roads_on(pit: Ground, protected: [Size]) -> Ground {
  blocks = List.filled_by(pit.blocks.size, at => Block {
    ..pit.blocks[at],
    is_protected: protected.has(at),
  })

  Ground.of(pit.grid, blocks) else panic("they're still in order")
}

pub fn random_percents(seed: u64) -> List<Int> {
  var rng = random.new(seed)
  Set.of(List.filled_by(rng.below(6), _ => 1 + rng.below(99))).keys().sorted()
}

pub fn indexes_of(flags: [Bool]) -> List<Size> {
  List.filled_by(flags.size, index => Size(index)).filter(index => flags[index])
}
