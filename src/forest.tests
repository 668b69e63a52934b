import random

fn root_of(forest: Forest, block: u32) -> u32 {
  var at = block
  while forest.parent(at) is some(parent) { at = parent }
  at
}

// The model is the amount on each link, by its two ends in order.
test "grafts and cuts keep each other link, with its amount" (seed: u64) {
  var rng = random.new(seed), forest = Forest(8), links = Map<(u32, u32), Int>()
  for step in 0..60 {
    (block, other) = (u32(rng.below(8)), u32(rng.below(8)))
    if root_of(forest, block) != root_of(forest, other) {
      forest.graft(block, other)
      forest.add(block, step)
      links[(min(block, other), max(block, other))] = step
    } else if forest.parent(block) is some(parent) {
      forest.cut(block)
      _ = links.swap_remove((min(block, parent), max(block, parent)))
    }

    var found = Map<(u32, u32), Int>()
    for a in u32(0)..8 {
      for b in u32(0)..8 {
        is_child = forest.parent(b) == a
        expect (forest.find_child(a, child => child == b) == b) == is_child
        if is_child { found[(min(a, b), max(a, b))] = forest.amount(b) }
      }
    }

    expect found == links
  }
}
