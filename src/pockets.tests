import ./model { touches }
import ./samples { drawn, section }

test "ore that meets only at an edge is two pockets, and the higher comes first" {
  pit = section(["1.2.", "111.", "...3"])
  expect find(pit).all.map(pocket => drawn(pit, pocket.blocks))
    == [["#.#.", "###.", "...."], ["....", "....", "...#"]]
  expect find(pit).all[0].top(pit) == Spot { x: 2, y: 0, z: 2 }
}

test "a gap or a worthless block splits a pocket" {
  expect find(section(["1 101"])).all.size == 3 and find(section(["..."])).all.is_empty()
}

test "each ore block is in one pocket, with all the ore that it touches" (seed: u64) {
  pit = samples.random_pit(seed)
  found = find(pit)
  expect found.all.sum(pocket => pocket.blocks.size) == pit.blocks.count(block => block.value > 0)
  for index, pocket in found.all {
    for position, at in pocket.blocks {
      spot = pit.blocks[at].spot
      expect found.pocket_of[at] == index and pit.blocks[at].value > 0
      expect position == 0
        or pocket.blocks[..position].any(earlier => touches(pit.blocks[earlier].spot, spot))
      for other, block in pit.blocks {
        if block.value > 0 and touches(block.spot, spot) { expect pocket.blocks.has(other) }
      }
    }
  }
}
