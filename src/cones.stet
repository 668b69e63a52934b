// The union of many cones, which can say quickly whether a cell is in any of them.
import ./geometry { Coordinate, Grid, Setback, Spot, in_cone, millimetres }

pub type Cones { pub readonly grid: Grid, layers: List<Layer> = [] }
  claim every layer in @layers { layer.grid == @grid }

pub fn Cones.new(grid: Grid) -> Cones {
  claim result.grid == grid
  claim every spot: Spot { not result.has(spot) }

  Cones { grid }
}

pub fn Cones.has(self, spot: Spot) -> Bool { @layers.any(layer => layer.has(spot)) }

pub fn Cones.add(edit self, apex: Spot, setback: Setback) {
  require @grid.has(apex)
  claim @grid == old @grid
  claim every spot: Spot {
    if @grid.has(spot) {
      @has(spot) == ((old self).has(spot) or in_cone(@grid, apex, setback, spot))
    }
  }

  // A cone that begins inside another that's at least as wide stays inside it. This saves nearly
  // all of the work, if cones are added from the bottom up.
  if @layers.first_where(layer => layer.setback >= setback and layer.has(apex)) is some(wider) {
    prove every spot: Spot {
      if @grid.has(spot) and in_cone(@grid, apex, setback, spot) { wider.has(spot) }
    } by {
      geometry.cone_widens(@grid, apex, setback, wider.setback, spot)
    }

    return
  }

  if @layers.find_where(layer => layer.setback == setback) is some(at) {
    @layers[at].add(apex)
  } else {
    var layer = Layer.new(@grid, setback)
    layer.add(apex)
    @layers.push(layer)
  }
}

// The cones that have one setback. In the column at x and y, they hold the bench `floors[x][y]` and
// all those above it.
type Layer { grid: Grid, setback: Setback, floors: List<List<Int>> }
  claim @floors.size == @grid.x_count
  claim every row in @floors { row.size == @grid.y_count }
  claim every row in @floors {
    every floor in row { 0 <= floor <= @grid.z_count }
  }
  claim every lower: Spot {
    every upper: Spot {
      if @has(lower) and @grid.has(upper) and in_cone(@grid, lower, @setback, upper) { @has(upper) }
    }
  }

fn Layer.new(grid: Grid, setback: Setback) -> Layer {
  claim result.grid == grid and result.setback == setback
  claim every spot: Spot { not result.has(spot) }

  row = List.filled(grid.y_count, Int(grid.z_count))
  Layer { grid, setback, floors: List.filled(grid.x_count, row) }
}

fn Layer.has(self, spot: Spot) -> Bool { @grid.has(spot) and spot.z >= @floors[spot.x][spot.y] }

fn Layer.add(edit self, apex: Spot) {
  require @grid.has(apex)
  claim @grid == old @grid and @setback == old @setback
  claim every spot: Spot {
    if @grid.has(spot) {
      @has(spot) == ((old self).has(spot) or in_cone(@grid, apex, @setback, spot))
    }
  }

  x_reach = @grid.reach(apex, @setback, @grid.x_metres)
  y_reach = @grid.reach(apex, @setback, @grid.y_metres)
  prove every spot: Spot {
    if @grid.has(spot) and in_cone(@grid, apex, @setback, spot) {
      (spot.x - apex.x).abs() <= x_reach and (spot.y - apex.y).abs() <= y_reach
    }
  } by {
    geometry.cone_stays_in_reach(@grid, apex, @setback, spot)
  }

  for x in max(apex.x - x_reach, 0)..min(apex.x + x_reach + 1, @grid.x_count) {
    invariant is_stamped_before(old self, @floors, apex, x, 0)

    for y in max(apex.y - y_reach, 0)..min(apex.y + y_reach + 1, @grid.y_count) {
      invariant is_stamped_before(old self, @floors, apex, x, y)

      @floors[x][y] = lowered(@grid, apex, @setback, x, y, @floors[x][y])
    }
  }
}

// Whether `floors` is the layer's, with the cone above `apex` added to the columns before x and y.
spec fn is_stamped_before(layer: Layer, floors: [List<Int>], apex: Spot, x: Int, y: Int) -> Bool {
  floors.size == layer.grid.x_count
    and every row in floors { row.size == layer.grid.y_count }
    and every row in floors {
      every floor in row { 0 <= floor <= layer.grid.z_count }
    }
    and every spot: Spot {
      if layer.grid.has(spot) {
        is_done = spot.x < x or (spot.x == x and spot.y < y)
        (spot.z >= floors[spot.x][spot.y])
          == (layer.has(spot) or (is_done and in_cone(layer.grid, apex, layer.setback, spot)))
      }
    }
}

// Returns a column's floor once the cone above `apex` has been added.
fn lowered(
  grid: Grid,
  apex: Spot,
  setback: Setback,
  x: Coordinate,
  y: Coordinate,
  floor: Int,
) -> Int {
  require 0 <= floor <= grid.z_count
  claim 0 <= result <= floor
  claim every z in 0..grid.z_count {
    (z >= result) == (z >= floor or in_cone(grid, apex, setback, Spot { x, y, z }))
  }

  var lowest = floor
  while lowest > 0 and grid.is_in_cone(apex, setback, Spot { x, y, z: lowest - 1 }) { lowest -= 1 }
  lowest
}
