import ./samples { at, drawn, section }

fn drawn_for(pit: Ground, x: Int, z: Int) -> List<Text> {
  drawn(pit, pit.needed_for([at(pit, x, z)]))
}

test "a target needs the cone above it" {
  pit = section([".......", ".......", "...9...", "......."])
  expect drawn_for(pit, 3, 1) == [".#####.", "..###..", "...#...", "......."]
  expect drawn_for(pit, 0, 1) == ["###....", "##.....", "#......", "......."]
  expect drawn_for(pit, 3, 3) == ["...#...", ".......", ".......", "......."]
  expect pit.needed_for([]).is_empty()
}

test "a cone passes through gaps to the rock beyond them" {
  pit = section([".   .", ".   .", "..9.."])
  expect drawn_for(pit, 2, 0) == ["#   #", ".   .", "..#.."]
}

test "weak rock widens the wall above it, and not below" {
  pit = section([".............", "~~~~~~~~~~~~~", "......9......"])
  expect drawn_for(pit, 6, 0) == ["...#######...", ".....###.....", "......#......"]
}

test "what's needed agrees with a slow model" (pit_seed: u64, target_seed: u64) {
  pit = samples.random_pit(pit_seed)
  targets = samples.random_targets(pit, target_seed)
  expect pit.needed_for(targets) == samples.model_needed(pit, targets)
}

test "blocks that are repeated, out of order or outside the grid make no ground" {
  pit = section([".", "."])
  expect Ground.of(pit.grid, [pit.blocks[0], pit.blocks[0]]) is none
  expect Ground.of(pit.grid, pit.blocks.reversed()) is none
  expect Ground.of(section(["."]).grid, pit.blocks) is none
}
