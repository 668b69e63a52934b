// The rock that remains in a pit, and which of it must come out to reach a target.
part ground_lemmas, ground_sets, ground_sides

import ./cones { Cones }
import ./flag_sets { is_in }
import ./geometry { Grid, Setback, Spot, in_cone, max_cells, max_side }

pub type Tonnes = Decimal(3)
pub type Money = Decimal(2)

// These limits let a whole pit be summed exactly.
pub type BlockTonnes = Tonnes where 0 < it <= 10_000_000
pub type BlockValue = Money where -1_000_000_000 <= it <= 1_000_000_000

// `value` is what the block earns less what it costs to dig. `setback` is from its own slope rule,
// and its cone may be wider.
pub data Block {
  spot: Spot,
  tonnes: BlockTonnes,
  value: BlockValue,
  setback: Setback,
  is_protected: Bool = false,
}

pub fn Block.is_ore(self) -> Bool { @value > 0 }

// A block is known by its index in `blocks`, which run from the bottom bench up. A cell that was
// dug or never surveyed has no block, and cones pass through it. `cone_setbacks` says how wide each
// block's cone opens.
pub type Ground {
  pub readonly grid: Grid,
  pub readonly blocks: List<Block>,
  pub readonly cone_setbacks: List<Setback>,
}
  claim @blocks.size <= max_cells
  claim every block in @blocks { @grid.has(block.spot) }
  claim are_in_order(@blocks)
  claim @cone_setbacks.size == @blocks.size
  claim every at in 0..@blocks.size { @cone_setbacks[at] == flattest(@blocks, @blocks[at]) }

spec fn are_in_order(blocks: [Block]) -> Bool {
  every j in 0..blocks.size {
    every i in 0..j { rank(blocks[i].spot) < rank(blocks[j].spot) }
  }
}

// Orders spots by z, then y, then x.
fn rank(spot: Spot) -> Int { (spot.z * max_side + spot.y) * max_side + spot.x }

// Returns none unless the blocks are in the grid, and in order with no spot repeated.
pub fn Ground.of(grid: Grid, take blocks: List<Block>) -> Ground? {
  if blocks.size > max_cells { return none }
  for at, block in blocks {
    if not grid.has(block.spot) { return none }
    if at > 0 and rank(blocks[at - 1].spot) >= rank(block.spot) { return none }
  }

  cone_setbacks = flattest_of_each(blocks)
  Ground { grid, blocks, cone_setbacks }
}

// Returns the index of the block at `spot`, if one remains there.
pub fn Ground.find(self, spot: Spot) -> Size? {
  claim if result is some(at) { at < @blocks.size and @blocks[at].spot == spot }
  claim if result is none {
    every block in @blocks { block.spot != spot }
  }

  at = @blocks.partition_point(block => rank(block.spot) < rank(spot))
  if at < @blocks.size and @blocks[at].spot == spot { at } else { none }
}

// Whether `upper` must come out before `lower`, because it's in that block's cone.
pub spec fn Ground.needs(self, lower: Int, upper: Int) -> Bool {
  0 <= lower < @blocks.size
    and 0 <= upper < @blocks.size
    and @is_above(@blocks[lower], @blocks[upper])
}

pub spec fn Ground.is_above(self, lower: Block, upper: Block) -> Bool {
  in_cone(@grid, lower.spot, flattest(@blocks, lower), upper.spot)
}

pub fn Ground.is_in_cone(self, lower: Size, upper: Size) -> Bool {
  claim result == @needs(lower, upper)

  @grid.is_in_cone(@blocks[lower].spot, @cone_setbacks[lower], @blocks[upper].spot)
}

// Whether reaching the targets takes out the block at `at`. It does if that's one of them, or is in
// the cone of another block that it takes out.
pub spec fn Ground.takes(self, targets: [Size], at: Int) -> Bool {
  decreases at

  0 <= at < @blocks.size
    and (targets.has(at) or any lower in 0..at { @takes(targets, lower) and @needs(lower, at) })
}

// Whether `dug` is the targets and all that they need, each once and from the bottom up.
pub spec fn Ground.is_needed_for(self, targets: [Size], dug: [Size]) -> Bool {
  (every at in dug { at < @blocks.size })
    and (every j in 0..dug.size {
      every i in 0..j { dug[i] < dug[j] }
    })
    and (every at in 0..@blocks.size {
      dug.has(at) == (targets.has(at) or any lower in dug { @needs(lower, at) })
    })
}

// Returns the targets, and every block that must come out before them.
pub fn Ground.needed_for(self, targets: [Size]) -> List<Size> {
  require targets.all(at => at < @blocks.size)
  claim @is_needed_for(targets, result)
  claim every at in 0..@blocks.size { result.has(at) == @takes(targets, at) }

  var is_target = List.filled(@blocks.size, false)
  for done, target in targets {
    invariant every at in 0..@blocks.size { is_target[at] == targets[..done].has(at) }

    is_target[target] = true
  }

  var dug = List<Size>(), above = Cones(@grid)
  for at in (targets.min() else @blocks.size)..@blocks.size {
    // `above` has the cones of `dug`, which is in order.
    invariant every done in dug { done < at }
    invariant every upper in 0..@blocks.size {
      above.has(@blocks[upper].spot) == any lower in dug { @needs(lower, upper) }
    }

    // A block only needs later ones, so each that's been passed is settled.
    invariant every done in 0..at {
      dug.has(done) == (targets.has(done) or any lower in dug { @needs(lower, done) })
    }

    block = @blocks[at]
    if is_target[at] or above.has(block.spot) {
      dug.push(at)
      above.add(block.spot, @cone_setbacks[at])
    }
  }

  proof needed_is_taken(self, targets, dug, @blocks.size)
  dug
}

// Returns the other blocks that must come out before those of `taken` can.
pub fn Ground.standing_over(self, taken: [Size]) -> List<Size> {
  require taken.all(at => at < @blocks.size)
  claim every at in result { @takes(taken, at) and not taken.has(at) }
  claim result.is_empty() == @indexes_have_whole_cones(taken)

  is_taken = Set.of(taken)
  prove if @indexes_have_whole_cones(taken) {
    every at in 0..@blocks.size {
      if @takes(taken, at) { taken.has(at) }
    }
  } by {
    takes_no_more(self, taken, taken, @blocks.size)
  }

  @needed_for(taken).filter(at => not is_taken.has(at))
}

// Whether taking the blocks at `spots` leaves no wall steeper than the rule of the rock that stands
// at its foot.
pub spec fn Ground.keeps_walls_safe(self, spots: [Spot]) -> Bool {
  opaque
  every taken in @blocks {
    every wall in @blocks {
      if spots.has(taken.spot) and not spots.has(wall.spot) and wall.spot.is_beside(taken.spot) {
        every upper in @blocks {
          if in_cone(@grid, taken.spot, wall.setback, upper.spot) { spots.has(upper.spot) }
        }
      }
    }
  }
}

// Whether each of these blocks was in `earlier`, with the same rule.
pub spec fn Ground.remains_of(self, earlier: Ground) -> Bool {
  @grid == earlier.grid and every block in @blocks {
    any was in earlier.blocks { was.spot == block.spot and was.setback == block.setback }
  }
}

pub fn Ground.blocks_at(self, indexes: [Size]) -> List<Block> {
  require indexes.all(at => at < @blocks.size)
  claim result.size == indexes.size
  claim every i in 0..indexes.size { result[i] == @blocks[indexes[i]] }

  indexes.map(at => @blocks[at])
}
