// The facts about cones that let the code skip work.
part of geometry

pub proof fn cone_widens(grid: Grid, apex: Spot, narrow: Setback, wide: Setback, spot: Spot) {
  require narrow <= wide, in_cone(grid, apex, narrow, spot)
  claim in_cone(grid, apex, wide, spot)

  rise = spot.z - apex.z
  product_grows(rise * narrow, rise * narrow, rise * wide, rise * wide)
}

// Sliding a cone along x, toward a cell that it has, keeps that cell in it.
pub proof fn nearer_cone_has_it(grid: Grid, setback: Setback, far: Spot, near: Spot, spot: Spot) {
  require near.y == far.y, near.z == far.z, (spot.x - near.x).abs() <= (spot.x - far.x).abs()
  claim if in_cone(grid, far, setback, spot) { in_cone(grid, near, setback, spot) }

  less = (spot.x - near.x).abs() * grid.x_metres.units * 10
  more = (spot.x - far.x).abs() * grid.x_metres.units * 10
  product_grows(less, less, more, more)
}

// A cone that begins inside another of the same slope stays inside it.
pub proof fn cones_nest(grid: Grid, setback: Setback, a: Spot, b: Spot, c: Spot) {
  about in_cone(grid, a, setback, b), in_cone(grid, b, setback, c)
  claim if in_cone(grid, a, setback, b) and in_cone(grid, b, setback, c) {
    in_cone(grid, a, setback, c)
  }

  if in_cone(grid, a, setback, b) and in_cone(grid, b, setback, c) {
    triangle_inequality(
      (b.x - a.x) * grid.x_metres.units * 10,
      (b.y - a.y) * grid.y_metres.units * 10,
      (b.z - a.z) * setback,
      (c.x - b.x) * grid.x_metres.units * 10,
      (c.y - b.y) * grid.y_metres.units * 10,
      (c.z - b.z) * setback,
    )
  }
}

proof fn triangle_inequality(x1: Int, y1: Int, r1: Int, x2: Int, y2: Int, r2: Int) {
  require r1 >= 0, r2 >= 0, is_within(x1, y1, r1), is_within(x2, y2, r2)
  claim is_within(x1 + x2, y1 + y2, r1 + r2)

  dot = x1 * x2 + y1 * y2
  cross = x1 * y2 - y1 * x2

  // Lagrange's identity, which is what bounds the dot product.
  prove dot * dot + cross * cross == (x1 * x1 + y1 * y1) * (x2 * x2 + y2 * y2)
  product_grows(x1 * x1 + y1 * y1, x2 * x2 + y2 * y2, r1 * r1, r2 * r2)
  prove dot * dot <= (r1 * r2) * (r1 * r2)
  root_is_bounded(dot, r1 * r2)
}

pub proof fn cone_stays_in_reach(grid: Grid, apex: Spot, setback: Setback, spot: Spot) {
  require grid.has(spot), in_cone(grid, apex, setback, spot)
  claim (spot.x - apex.x).abs() <= grid.reach(apex, setback, grid.x_metres)
  claim (spot.y - apex.y).abs() <= grid.reach(apex, setback, grid.y_metres)

  radius = (spot.z - apex.z) * setback
  x = (spot.x - apex.x) * grid.x_metres.units * 10
  y = (spot.y - apex.y) * grid.y_metres.units * 10
  prove is_within(x, y, radius)
  root_is_bounded(x, radius)
  root_is_bounded(y, radius)
}

// If a cone has any cell beyond a side, it has the nearest on the top bench.
proof fn nearest_cells_decide(grid: Grid, apex: Spot, setback: Setback, radius: Int) {
  require grid.has(apex), radius == (grid.z_count - 1 - apex.z) * setback
  claim leaves_grid(grid, apex, setback)
    == (passes_end(apex.x, grid.x_count, grid.x_metres, radius)
      or passes_end(apex.y, grid.y_count, grid.y_metres, radius))

  (top, x_side, y_side) = (grid.z_count - 1, millimetres(grid.x_metres), millimetres(grid.y_metres))
  if passes_end(apex.x, grid.x_count, grid.x_metres, radius) {
    steps = min(apex.x + 1, grid.x_count - apex.x)
    x = if steps == apex.x + 1 { -1 } else { Int(grid.x_count) }
    product_grows(steps * x_side, steps * x_side, radius, radius)
    prove top > apex.z and takes_in_beyond(grid, apex, setback, x, apex.y, top)
  } else if passes_end(apex.y, grid.y_count, grid.y_metres, radius) {
    steps = min(apex.y + 1, grid.y_count - apex.y)
    y = if steps == apex.y + 1 { -1 } else { Int(grid.y_count) }
    product_grows(steps * y_side, steps * y_side, radius, radius)
    prove top > apex.z and takes_in_beyond(grid, apex, setback, apex.x, y, top)
  } else {
    prove every x: Int {
      every y: Int {
        every z in apex.z + 1..grid.z_count { not takes_in_beyond(grid, apex, setback, x, y, z) }
      }
    } by {
      if takes_in_beyond(grid, apex, setback, x, y, z) {
        root_is_bounded((x - apex.x) * x_side, (z - apex.z) * setback)
        root_is_bounded((y - apex.y) * y_side, (z - apex.z) * setback)
        end_is_nearer(apex.x, grid.x_count, grid.x_metres, radius, x)
        end_is_nearer(apex.y, grid.y_count, grid.y_metres, radius, y)  // The same goes for y.
      }
    }
  }
}

proof fn end_is_nearer(at: Coordinate, count: Side, side: BlockSide, radius: Int, other: Int) {
  require at < count, -radius <= (other - at) * millimetres(side) <= radius
  claim if is_beyond(other, count) { passes_end(at, count, side, radius) }
}

proof fn product_grows(a: Int, b: Int, larger_a: Int, larger_b: Int) {
  require 0 <= a <= larger_a, 0 <= b <= larger_b
  claim a * b <= larger_a * larger_b
}

proof fn root_is_bounded(n: Int, bound: Int) {
  require bound >= 0, n * n <= bound * bound
  claim -bound <= n <= bound
}
