import ./model
import ./samples { at, drawn, section }

fn drawn_for(pit: Ground, x: Int, z: Int) -> List<Text> {
  drawn(pit, pit.needed_for([at(pit, x, z)]))
}

test "a target needs the cone above it" {
  pit = section([".......", ".......", "...9...", "......."])
  expect drawn_for(pit, 3, 1) == [".#####.", "..###..", "...#...", "......."]
  expect drawn_for(pit, 0, 1) == ["###....", "##.....", "#......", "......."]
  expect drawn_for(pit, 3, 3) == ["...#...", ".......", ".......", "......."]
  expect pit.needed_for([]).is_empty()
}

test "a cone passes through gaps to the rock beyond them" {
  pit = section([".   .", ".   .", "..9.."])
  expect drawn_for(pit, 2, 0) == ["#   #", ".   .", "..#.."]
}

test "weak rock widens the wall above it, and not below" {
  pit = section([".............", "~~~~~~~~~~~~~", "......9......"])
  expect drawn_for(pit, 6, 0) == ["...#######...", ".....###.....", "......#......"]
}

test "what's needed agrees with a slow model" (pit_seed: u64, target_seed: u64) {
  pit = samples.random_pit(pit_seed)
  targets = samples.random_targets(pit, target_seed)
  expect pit.needed_for(targets) == model.needed(pit, targets)
}

test "blocks that are repeated, out of order or outside the grid make no ground" {
  pit = section([".", "."])
  expect Ground.of(pit.grid, [pit.blocks[0], pit.blocks[0]]) is none
  expect Ground.of(pit.grid, pit.blocks.reversed()) is none
  expect Ground.of(section(["."]).grid, pit.blocks) is none
}

test "clay widens the cone beside it whether it's ore, waste or protected" {
  drawn_pit = section([".....", ".~..."])
  var blocks = drawn_pit.blocks
  (value, is_protected) = each((Money(5), false), (Money(-1), false), (Money(-1), true))
  blocks[1] = Block { ..blocks[1], value, is_protected }
  pit = Ground.of(drawn_pit.grid, blocks) else panic("they're still in order")
  expect drawn_for(pit, 2, 0) == ["#####", "..#.."]
}

test "clay has no say across a gap" {
  expect drawn_for(section([".....", "~ 9 ~"]), 2, 0) == [".###.", ". # ."]
}

test "the end of a row or a bench isn't beside the start of the next" {
  (x_count, y_count, last, first) = each(
    (1_000, 2, Spot { x: 999, y: 0, z: 0 }, Spot { x: 0, y: 1, z: 0 }),
    (1, 1_000, Spot { x: 0, y: 999, z: 0 }, Spot { x: 0, y: 0, z: 1 }),
  )
  grid = Grid { x_count, y_count, z_count: 2, x_metres: 10, y_metres: 10, z_metres: 10 }
  setbacks: List<Setback> = each([0, 10_000], [10_000, 0])
  blocks = [
    Block { spot: last, tonnes: 1, value: -1, setback: setbacks[0] },
    Block { spot: first, tonnes: 1, value: -1, setback: setbacks[1] },
  ]
  expect Ground.of(grid, blocks)?.cone_setbacks == setbacks
}
