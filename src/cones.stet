// The union of many cones, which can say quickly whether a cell is in any of them.
import ./geometry { Coordinate, Grid, Setback, Spot, in_cone, millimetres }

// The latest cones wait in `run`, so that those which stand side by side are added in one pass.
// `earlier` has all the others, and `layers` has them again by their setbacks.
pub type Cones {
  pub readonly grid: Grid,
  run: Run? = none,
  earlier: Floors,
  layers: List<Layer> = [],
}
  claim @earlier.grid == @grid
  claim every layer in @layers { layer.floors.grid == @grid }
  claim every layer in @layers {
    every spot: Spot {
      if layer.floors.has(spot) { @earlier.has(spot) }
    }
  }

pub fn Cones.new(grid: Grid) -> Cones {
  claim result.grid == grid
  claim every spot: Spot { not result.has(spot) }

  Cones { grid, earlier: Floors(grid) }
}

pub fn Cones.has(self, spot: Spot) -> Bool {
  @earlier.has(spot) or (@run is some(run) and run.has(@grid, spot))
}

pub fn Cones.add(edit self, apex: Spot, setback: Setback) {
  require @grid.has(apex)
  claim @grid == old @grid
  claim every spot: Spot {
    if @grid.has(spot) {
      @has(spot) == ((old self).has(spot) or in_cone(@grid, apex, setback, spot))
    }
  }

  if @run is some(run) and run.is_followed_by(apex, setback) {
    longer = Run { ..run, last_x: apex.x }
    prove every spot: Spot {
      longer.covers(@grid, spot) == (run.covers(@grid, spot) or in_cone(@grid, apex, setback, spot))
    } by {
      nearest_cone_is_enough(@grid, longer, apex, spot)
    }

    @run = longer
    return
  }

  @end_run()

  // A cone that begins inside another that's at least as wide stays inside it. This saves nearly
  // all of the work, if cones are added from the bottom up.
  if @layers.first_where(layer => layer.setback >= setback and layer.floors.has(apex))
      is some(wider) {
    prove every spot: Spot {
      if @grid.has(spot) and in_cone(@grid, apex, setback, spot) { wider.floors.has(spot) }
    } by {
      geometry.cone_widens(@grid, apex, setback, wider.setback, spot)
    }

    return
  }

  @run = Run { first: apex, last_x: apex.x, setback }
}

fn Cones.end_run(edit self) {
  claim @grid == old @grid and @run is none
  claim every spot: Spot {
    if @grid.has(spot) { @has(spot) == (old self).has(spot) }
  }

  run = @run else return
  @run = none
  @earlier.add(run)
  if @layers.find_where(layer => layer.setback == run.setback) is some(at) {
    @layers[at].add(run)
  } else {
    var layer = Layer { setback: run.setback, floors: Floors(@grid) }
    layer.add(run)
    @layers.push(layer)
  }
}

// The cones above a row of cells, from `first` along x to `last_x`. Where the slope flattens from
// one bench to the next, no cone is inside an earlier one, and only runs keep the work down.
data Run { first: Spot, last_x: Coordinate, setback: Setback } where first.x <= last_x

fn Run.is_followed_by(self, apex: Spot, setback: Setback) -> Bool {
  apex.x == @last_x + 1 and apex.y == @first.y and apex.z == @first.z and setback == @setback
}

fn Run.nearest(self, x: Coordinate) -> Spot { Spot { ..@first, x: max(@first.x, min(x, @last_x)) } }

spec fn Run.covers(self, grid: Grid, spot: Spot) -> Bool {
  in_cone(grid, @nearest(spot.x), @setback, spot)
}

fn Run.has(self, grid: Grid, spot: Spot) -> Bool {
  claim result == @covers(grid, spot)

  spot.z > @first.z and grid.is_in_cone(@nearest(spot.x), @setback, spot)
}

proof fn nearest_cone_is_enough(grid: Grid, run: Run, apex: Spot, spot: Spot) {
  require run.first.x <= apex.x <= run.last_x, apex.y == run.first.y, apex.z == run.first.z
  claim if in_cone(grid, apex, run.setback, spot) { run.covers(grid, spot) }

  geometry.nearer_cone_has_it(grid, run.setback, apex, run.nearest(spot.x), spot)
}

// The cones that have one setback.
type Layer { setback: Setback, floors: Floors }
  claim every lower: Spot {
    every upper: Spot {
      if @floors.has(lower)
          and @floors.grid.has(upper)
          and in_cone(@floors.grid, lower, @setback, upper) {
        @floors.has(upper)
      }
    }
  }

fn Layer.add(edit self, run: Run) {
  require run.setback == @setback
  claim @setback == old @setback and @floors.is_with(old @floors, run)

  spec grid = @floors.grid
  prove every lower: Spot {
    every upper: Spot {
      if run.covers(grid, lower) and in_cone(grid, lower, @setback, upper) {
        run.covers(grid, upper)
      }
    }
  } by {
    // The cone that has `lower` has `upper` too, and so the one nearest to `upper` does.
    geometry.cones_nest(grid, @setback, run.nearest(lower.x), lower, upper)
    nearest_cone_is_enough(grid, run, run.nearest(lower.x), upper)
  }

  @floors.add(run)
}

// A union of cones. In the column at x and y, it holds the bench `rows[y][x]` and all those above.
type Floors { grid: Grid, rows: List<List<Int>> }
  claim fits(@grid, @rows)

spec fn fits(grid: Grid, rows: [List<Int>]) -> Bool {
  rows.size == grid.y_count
    and (every row in rows { row.size == grid.x_count })
    and every row in rows {
      every floor in row { 0 <= floor <= grid.z_count }
    }
}

fn Floors.new(grid: Grid) -> Floors {
  claim result.grid == grid
  claim every spot: Spot { not result.has(spot) }

  row = List.filled(grid.x_count, Int(grid.z_count))
  Floors { grid, rows: List.filled(grid.y_count, row) }
}

fn Floors.has(self, spot: Spot) -> Bool { @grid.has(spot) and spot.z >= @rows[spot.y][spot.x] }

spec fn Floors.is_with(self, before: Floors, run: Run) -> Bool {
  @grid == before.grid and every spot: Spot {
    if @grid.has(spot) { @has(spot) == (before.has(spot) or run.covers(@grid, spot)) }
  }
}

fn Floors.add(edit self, run: Run) {
  claim @is_with(old self, run)

  Run { first, last_x, setback } = run
  x_reach = @grid.reach(first, setback, @grid.x_metres)
  y_reach = @grid.reach(first, setback, @grid.y_metres)
  prove every spot: Spot {
    if @grid.has(spot) and run.covers(@grid, spot) {
      first.x - x_reach <= spot.x <= last_x + x_reach and (spot.y - first.y).abs() <= y_reach
    }
  } by {
    geometry.cone_stays_in_reach(@grid, run.nearest(spot.x), setback, spot)
  }

  for y in max(first.y - y_reach, 0)..min(first.y + y_reach + 1, @grid.y_count) {
    for x in max(first.x - x_reach, 0)..min(last_x + x_reach + 1, @grid.x_count) {
      invariant is_stamped_before(old self, @rows, run, x, y)

      @rows[y][x] = lowered(@grid, run.nearest(x), setback, x, y, @rows[y][x])
    }
  }
}

// Whether `rows` are those of `floors`, with the run's cones added to the columns before x and y.
spec fn is_stamped_before(floors: Floors, rows: [List<Int>], run: Run, x: Int, y: Int) -> Bool {
  fits(floors.grid, rows) and every spot: Spot {
    if floors.grid.has(spot) {
      is_done = spot.y < y or (spot.y == y and spot.x < x)
      (spot.z >= rows[spot.y][spot.x])
        == (floors.has(spot) or (is_done and run.covers(floors.grid, spot)))
    }
  }
}

// Returns a column's floor once the cone above `apex` has been added.
fn lowered(
  grid: Grid,
  apex: Spot,
  setback: Setback,
  x: Coordinate,
  y: Coordinate,
  floor: Int,
) -> Int {
  require 0 <= floor <= grid.z_count
  claim 0 <= result <= floor
  claim every z in 0..grid.z_count {
    (z >= result) == (z >= floor or in_cone(grid, apex, setback, Spot { x, y, z }))
  }

  var lowest = floor
  while lowest > 0 and grid.is_in_cone(apex, setback, Spot { x, y, z: lowest - 1 }) { lowest -= 1 }
  lowest
}
