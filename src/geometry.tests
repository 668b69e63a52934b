import ./model

fn grid_of(x_metres: BlockSide, y_metres: BlockSide, z_metres: BlockSide) -> Grid {
  Grid { x_count: 21, y_count: 21, z_count: 10, x_metres, y_metres, z_metres }
}

// Counts the cells of one bench that are in the cone of the bottom bench's middle cell.
fn cone_area(grid: Grid, slope: Degrees, z: Coordinate) -> Int {
  var area = 0
  for x in 0..grid.x_count {
    for y in 0..grid.y_count {
      if grid.is_in_cone(Spot { x: 10, y: 10, z: 0 }, grid.setback(slope), Spot { x, y, z }) {
        area += 1
      }
    }
  }

  area
}

test "a setback is exact at 45 and 90 degrees, and otherwise rounds up" {
  grid = grid_of(10, 10, 10)
  expect grid.setback(45) == 10_000 and grid.setback(90) == 0
  expect grid.setback(30) == 17_321 and grid.setback(60) == 5_774
  expect grid_of(1, 1, 100).setback(10) == 567_129
  expect grid_of(1, 1, 0.01).setback(89.9) == 1

  // This is less than a millionth of a millimetre over 165,272.
  expect grid_of(1, 1, 67.11).setback(22.1) == 165_273
}

test "a flatter slope never steps back less" (height: BlockSide, a: Degrees, b: Degrees) {
  grid = grid_of(1, 1, height)
  expect grid.setback(min(a, b)) >= grid.setback(max(a, b))
}

test "no wall is steeper than its rule, or flatter than it has to be" (height: BlockSide) {
  grid = grid_of(3, 7, height)
  for tenths in 100..=900 {
    slope = Tenths.units(tenths)
    expect grid.setback(slope) == model.setback_for(grid, slope)
  }
}

test "a cone is round, and includes the cells on its wall" {
  grid = grid_of(10, 10, 10)

  // After the apex's own bench, these are the lattice points in circles of radius 1 to 5.
  expect List.filled_by(6, z => cone_area(grid, 45, z)) == [0, 5, 13, 29, 49, 81]
  expect cone_area(grid, 90, 9) == 1
}

test "a cone follows the size of the blocks" {
  expect cone_area(grid_of(5, 5, 10), 45, 1) == 13
  expect cone_area(grid_of(10, 20, 10), 45, 1) == 3
  expect cone_area(grid_of(20, 20, 5), 45, 3) == 1 and cone_area(grid_of(20, 20, 5), 45, 4) == 5
}
