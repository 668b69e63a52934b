// The shape of a pit's block model, and the cone that a slope opens above a block.
part geometry_lemmas

import json { Json }
import sql { Row }

pub const max_side = 1_000
pub const max_cells = 500_000

pub type Side = Int where 1 <= it <= max_side
pub type Metres = Decimal(2)
pub type BlockSide = Metres where 0.01 <= it <= 100

// How many cells lie along each axis, and how large each is. z counts benches, from the bottom up.
pub data Grid {
  x_count: Side,
  y_count: Side,
  z_count: Side,
  x_metres: BlockSide,
  y_metres: BlockSide,
  z_metres: BlockSide,
} where x_count * y_count * z_count <= max_cells, "can't have more than 500,000 cells"

pub Grid is Json
pub Grid is Row

pub type Coordinate = Int where 0 <= it < max_side

// One cell of a grid.
pub data Spot { x: Coordinate, y: Coordinate, z: Coordinate }
pub Spot is Json
pub Spot is Row

pub fn Grid.has(self, spot: Spot) -> Bool {
  spot.x < @x_count and spot.y < @y_count and spot.z < @z_count
}

// Counts the spots that have the first or last x or y, where a cone stops short.
pub fn Grid.count_on_edge(self, spots: [Spot]) -> Size {
  claim result == spots.count(spot => is_on_edge(self, spot))

  spots.count(spot => is_at_end(spot.x, @x_count) or is_at_end(spot.y, @y_count))
}

// An axis of one cell has no ends.
fn is_at_end(at: Coordinate, count: Side) -> Bool { count > 1 and (at == 0 or at == count - 1) }

pub spec fn is_on_edge(grid: Grid, spot: Spot) -> Bool {
  (grid.x_count != 1 and (spot.x == 0 or spot.x + 1 == grid.x_count))
    or (grid.y_count != 1 and (spot.y == 0 or spot.y + 1 == grid.y_count))
}

// Whether two cells are on one bench, and touch face to face.
pub spec fn Spot.is_beside(self, other: Spot) -> Bool {
  @z == other.z and (@x - other.x).abs() + (@y - other.y).abs() == 1
}

// The steepest that a wall may stand, from the horizontal.
pub type Tenths = Decimal(1)
pub type Degrees = Tenths where 10 <= it <= 90

// How many millimetres a wall steps back with each bench. Cones are worked out from this, in whole
// numbers, so that a block is either in one or not however it's reached.
pub type Setback = Int where 0 <= it <= 600_000

// This rounds up, toward the flatter wall.
pub fn Grid.setback(self, slope: Degrees) -> Setback {
  // Only these two step back a whole number of millimetres, where a float's error could add one.
  if slope == 45 { return millimetres(@z_metres) }
  if slope == 90 { return 0 }

  exact = F64(millimetres(@z_metres)) / F64(slope).to_radians().tan()
  exact.ceil().to_int(0, 600_000) else panic("100 m at 10 degrees is under 600 m")
}

pub fn millimetres(side: BlockSide) -> Int { side.units * 10 }

// Whether the cell at `spot` is on a higher bench than `apex`, with its centre inside or on the
// cone that opens upward from the centre of `apex`.
pub spec fn in_cone(grid: Grid, apex: Spot, setback: Setback, spot: Spot) -> Bool {
  opaque
  spot.z > apex.z
    and is_within(
      (spot.x - apex.x) * grid.x_metres.units * 10,
      (spot.y - apex.y) * grid.y_metres.units * 10,
      (spot.z - apex.z) * setback,
    )
}

spec fn is_within(x: Int, y: Int, radius: Int) -> Bool { x * x + y * y <= radius * radius }

pub fn Grid.is_in_cone(self, apex: Spot, setback: Setback, spot: Spot) -> Bool {
  claim result == in_cone(self, apex, setback, spot)

  across_x = (spot.x - apex.x) * millimetres(@x_metres)
  across_y = (spot.y - apex.y) * millimetres(@y_metres)
  radius = (spot.z - apex.z) * setback
  spot.z > apex.z and across_x * across_x + across_y * across_y <= radius * radius
}

// How many columns a cone has spread by the top bench, if each is `side` wide.
pub fn Grid.reach(self, apex: Spot, setback: Setback, side: BlockSide) -> Int {
  (@z_count - 1 - apex.z) * setback / millimetres(side)
}

// Whether the cone above `apex` takes in the centre of a cell that would lie beyond the grid's
// side, on one of its benches.
pub spec fn leaves_grid(grid: Grid, apex: Spot, setback: Setback) -> Bool {
  opaque
  any x: Int {
    any y: Int {
      any z in apex.z + 1..grid.z_count { takes_in_beyond(grid, apex, setback, x, y, z) }
    }
  }
}

spec fn takes_in_beyond(grid: Grid, apex: Spot, setback: Setback, x: Int, y: Int, z: Int) -> Bool {
  (is_beyond(x, grid.x_count) or is_beyond(y, grid.y_count))
    and is_within(
      (x - apex.x) * grid.x_metres.units * 10,
      (y - apex.y) * grid.y_metres.units * 10,
      (z - apex.z) * setback,
    )
}

spec fn is_beyond(at: Int, count: Side) -> Bool { count != 1 and (at < 0 or at >= count) }

// A cone is widest on the top bench, and nearest to a side straight along an axis.
pub fn Grid.cone_is_past_edge(self, apex: Spot, setback: Setback) -> Bool {
  require @has(apex)
  claim result == leaves_grid(self, apex, setback)

  radius = (@z_count - 1 - apex.z) * setback
  proof nearest_cells_decide(self, apex, setback, radius)
  passes_end(apex.x, @x_count, @x_metres, radius) or passes_end(apex.y, @y_count, @y_metres, radius)
}

fn passes_end(at: Coordinate, count: Side, side: BlockSide, radius: Int) -> Bool {
  count > 1 and min(at + 1, count - at) * millimetres(side) <= radius
}
