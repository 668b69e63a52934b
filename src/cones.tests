type Small = Int where 0 <= it < 6
data Cone { x: Small, y: Small, z: Small, half_blocks: Small, more_along_x: Small }

test "a union has the cells of each cone, in whatever order they come" (added: List<Cone>) {
  grid = Grid { x_count: 6, y_count: 6, z_count: 6, x_metres: 2, y_metres: 3, z_metres: 2 }
  var all = List<(Spot, Setback)>()
  for cone in added {
    for x in cone.x..min(cone.x + cone.more_along_x + 1, 6) {
      all.push((Spot { x, y: cone.y, z: cone.z }, cone.half_blocks * 1_000))
    }
  }

  var cones = Cones(grid)
  for (apex, setback) in all { cones.add(apex, setback) }

  for cell in 0..216 {
    spot = Spot { x: cell % 6, y: cell / 6 % 6, z: cell / 36 }
    expect cones.has(spot) == all.any(((apex, setback)) => grid.is_in_cone(apex, setback, spot))
  }
}
