// Whether a dig would leave rock standing over the blocks that it takes.
import ./geometry { Spot }
import ./ground { Ground }

// Whether taking the blocks at `spots` leaves no block in the cone of one of them.
pub spec fn is_uncovered(ground: Ground, spots: [Spot]) -> Bool {
  every lower in ground.blocks {
    every upper in ground.blocks {
      if spots.has(lower.spot) and ground.is_above(lower, upper) { spots.has(upper.spot) }
    }
  }
}

// The other blocks that must come out first.
pub data Standing { count: Size, highest: Spot }

// What stood over a dig when the pit was as `ground` has it.
pub type Look { ground: Ground, spots: List<Spot>, pub readonly standing: Standing? }
  claim (@standing is none) == is_uncovered(@ground, @spots)

pub fn Look.new(ground: Ground, spots: [Spot]) -> Look {
  claim (result.standing is none) == is_uncovered(ground, spots)

  Look { ground, spots, standing: standing_in(ground, spots) }
}

// Returns what stands over the dig now. That's quick if nothing did before, and the pit has only
// lost rock since, as it does to other digs.
pub fn Look.again(self, ground: Ground, spots: [Spot]) -> Standing? {
  claim (result is none) == is_uncovered(ground, spots)

  if @standing is none and spots == @spots and is_within(ground, @ground) { return none }
  standing_in(ground, spots)
}

// Whether each block of `later` was in `earlier`, with the same cone.
fn is_within(later: Ground, earlier: Ground) -> Bool {
  claim if result {
    later.grid == earlier.grid and every block in later.blocks {
      any was in earlier.blocks { was.spot == block.spot and was.setback == block.setback }
    }
  }

  later.grid == earlier.grid and later.blocks.all(block => {
    earlier.find(block.spot) is some(at) and earlier.blocks[at].setback == block.setback
  })
}

// A spot that has no block takes nothing.
fn standing_in(ground: Ground, spots: [Spot]) -> Standing? {
  claim (result is none) == is_uncovered(ground, spots)

  taken = spots.filter_map(spot => ground.find(spot))
  prove every at in 0..ground.blocks.size { taken.has(at) == spots.has(ground.blocks[at].spot) }
  standing = ground.standing_over(taken)
  highest = ground.blocks[try standing.last()].spot
  Standing { count: standing.size, highest }
}
