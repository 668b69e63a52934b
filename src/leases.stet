// The ground that the mine may work: a rectangle of a grid's cells, on every bench.
import error
import json { Json }
import ./geometry { Grid, Side, Spot }
import ./refusals

type Bound = Int where it >= 0

// It includes both ends.
pub data Lease { x_from: Bound, x_to: Bound, y_from: Bound, y_to: Bound }
pub Lease is Json

pub fn Lease.whole(grid: Grid) -> Lease {
  claim every spot: Spot {
    if grid.has(spot) { is_on_lease(result, spot) }
  }

  Lease { x_from: 0, x_to: grid.x_count - 1, y_from: 0, y_to: grid.y_count - 1 }
}

pub spec fn is_on_lease(lease: Lease, spot: Spot) -> Bool {
  not (spot.x < lease.x_from or spot.x > lease.x_to or spot.y < lease.y_from or spot.y > lease.y_to)
}

pub fn Lease.has(self, spot: Spot) -> Bool {
  claim result == is_on_lease(self, spot)

  @x_from <= spot.x <= @x_to and @y_from <= spot.y <= @y_to
}

// Refuses a request's lease unless it's a rectangle of the grid's cells.
pub fn Lease.check_within(self, grid: Grid) {
  claim succeeds == (@x_from <= @x_to < grid.x_count and @y_from <= @y_to < grid.y_count)

  check_span(@x_from, @x_to, grid.x_count, "x")
  check_span(@y_from, @y_to, grid.y_count, "y")
}

fn check_span(first: Bound, last: Bound, count: Side, axis: Str) {
  refusal = if last < first {
    error.bad_request("can't be less than where the lease starts", code: "reversed")
  } else if last >= count {
    refusals.outside_grid()
  } else {
    return
  }

  fail error.with_field(refusal, "lease.{axis}_to")
}
