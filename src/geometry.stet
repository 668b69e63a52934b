// The shape of a pit's block model.
import json { Json }
import sql { Row }

pub const max_side = 1_000
pub const max_cells = 500_000

pub type Side = Int where 1 <= it <= max_side
pub type Metres = Decimal(2)
pub type BlockSide = Metres where 0.01 <= it <= 100

// How many cells lie along each axis, and how large each is. z counts benches, from the bottom up.
pub data Grid {
  x_count: Side,
  y_count: Side,
  z_count: Side,
  x_metres: BlockSide,
  y_metres: BlockSide,
  z_metres: BlockSide,
} where x_count * y_count * z_count <= max_cells, "can't have more than 500,000 cells"

pub Grid is Json
pub Grid is Row
