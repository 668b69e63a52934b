// The facts about cones and `Ground.takes` that the claims on plans, digs and pockets rest on.
part of ground

// Blocks run from the bottom up, so `takes` misses nothing by looking only at earlier ones.
pub proof fn needs_come_later(ground: Ground, lower: Int, upper: Int) {
  about ground.needs(lower, upper)
  claim if ground.needs(lower, upper) { lower < upper }
}

pub proof fn needed_is_taken(ground: Ground, targets: [Size], dug: [Size], end: Int) {
  require ground.is_needed_for(targets, dug), 0 <= end <= ground.blocks.size
  claim every at in 0..end { dug.has(at) == ground.takes(targets, at) }

  if end > 0 { needed_is_taken(ground, targets, dug, end - 1) }
}

// A set that has the targets, and all that its own blocks need, has all that the targets take.
pub proof fn takes_no_more(ground: Ground, targets: [Size], set: [Size], end: Int) {
  require end >= 0, every at in targets { set.has(at) }
  require ground.indexes_have_whole_cones(set)
  claim every at in 0..end {
    if ground.takes(targets, at) { set.has(at) }
  }

  if end > 0 { takes_no_more(ground, targets, set, end - 1) }
}

// Several targets take just what one or another of them takes alone.
pub proof fn takes_each(ground: Ground, each_target: [List<Size>], all: [Size], end: Int) {
  require end >= 0
  require every at in 0..ground.blocks.size {
    all.has(at) == any target in each_target { target.has(at) }
  }

  claim every at in 0..end {
    ground.takes(all, at) == any target in each_target { ground.takes(target, at) }
  }

  if end > 0 { takes_each(ground, each_target, all, end - 1) }
}

// A block's cone is at least as wide as the rule of a block at its side.
pub proof fn cone_allows_for_side(ground: Ground, lower: Block, side: Block, upper: Block) {
  require ground.blocks.has(side)
  claim if side.spot.is_beside(lower.spot)
      and in_cone(ground.grid, lower.spot, side.setback, upper.spot) {
    ground.is_above(lower, upper)
  } by {
    geometry.cone_widens(
      ground.grid,
      lower.spot,
      side.setback,
      flattest(ground.blocks, lower),
      upper.spot,
    )
  }
}

// Taking rock away widens no cone.
pub proof fn cones_only_narrow(earlier: Ground, later: Ground, lower: Block, upper: Block) {
  require later.remains_of(earlier)
  claim every was in earlier.blocks {
    if was.spot == lower.spot and was.setback == lower.setback and later.is_above(lower, upper) {
      earlier.is_above(was, upper)
    }
  } by {
    (narrow, wide) = (flattest(later.blocks, lower), flattest(earlier.blocks, was))
    if was.spot == lower.spot and was.setback == lower.setback and later.is_above(lower, upper) {
      geometry.cone_widens(later.grid, lower.spot, narrow, wide, upper.spot)
    }
  }
}
