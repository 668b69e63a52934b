// The ground that the mine may work: a rectangle of a grid's cells, on every bench.
import ./geometry { Grid, Spot }

type Bound = Int where it >= 0

// It includes both ends.
pub data Lease { x_from: Bound, x_to: Bound, y_from: Bound, y_to: Bound }

pub fn Lease.whole(grid: Grid) -> Lease {
  claim every spot: Spot {
    if grid.has(spot) { result.has(spot) }
  }

  Lease { x_from: 0, x_to: grid.x_count - 1, y_from: 0, y_to: grid.y_count - 1 }
}

pub fn Lease.has(self, spot: Spot) -> Bool {
  @x_from <= spot.x <= @x_to and @y_from <= spot.y <= @y_to
}
