// Whether a dig would leave rock standing over the blocks that it takes.
import ./geometry { Spot, in_cone }
import ./ground { Ground, cone_allows_for_side, cones_only_narrow }

// Whether a crew that follows the list would never be sent to a block that it has already dug, that
// holds up a road, or that still has rock standing in its cone.
pub spec fn can_be_dug_in_order(ground: Ground, spots: [Spot]) -> Bool {
  every step in 0..spots.size {
    not spots[..step].has(spots[step]) and every block in ground.blocks {
      if block.spot == spots[step] {
        not block.is_protected and every upper in ground.blocks {
          if ground.is_above(block, upper) { spots[..step].has(upper.spot) }
        }
      }
    }
  }
}

// No code calls this. It's the proof behind README.md's promise that a plan or a best pit can be
// recorded as dug.
//
// Such a list passes a dig's check for standing rock all at once. So does each of its blocks in
// `later`, which is the pit once those before that block are dug.
pub proof fn plan_can_be_recorded(ground: Ground, spots: [Spot], step: Size, later: Ground) {
  require can_be_dug_in_order(ground, spots), step < spots.size, later.remains_of(ground)
  require every block in later.blocks { not spots[..step].has(block.spot) }
  claim ground.spots_have_whole_cones(spots)
  claim every lower in later.blocks {
    every upper in later.blocks {
      lower.spot != spots[step] or not later.is_above(lower, upper)
    }
  } by {
    cones_only_narrow(ground, later, lower, upper)
  }
}

pub proof fn whole_cones_keep_walls_safe(ground: Ground, spots: [Spot]) {
  claim if ground.spots_have_whole_cones(spots) { ground.keeps_walls_safe(spots) }

  prove every taken in ground.blocks {
    every wall in ground.blocks {
      every upper in ground.blocks {
        if wall.spot.is_beside(taken.spot)
            and in_cone(ground.grid, taken.spot, wall.setback, upper.spot) {
          ground.is_above(taken, upper)
        }
      }
    }
  } by {
    cone_allows_for_side(ground, taken, wall, upper)
  }
}

proof fn cones_stay_whole(earlier: Ground, later: Ground, spots: [Spot]) {
  require later.remains_of(earlier), earlier.spots_have_whole_cones(spots)
  claim every lower in later.blocks {
    every upper in later.blocks {
      if spots.has(lower.spot) and later.is_above(lower, upper) { spots.has(upper.spot) }
    }
  } by {
    cones_only_narrow(earlier, later, lower, upper)
  }
}

// The other blocks that must come out first.
pub data Standing { count: Size, highest: Spot }

// What stood over a dig when the pit was as `ground` has it.
pub type Look { ground: Ground, spots: List<Spot>, pub readonly standing: Standing? }
  claim (@standing is none) == @ground.spots_have_whole_cones(@spots)

pub fn Look.new(ground: Ground, spots: [Spot]) -> Look {
  claim (result.standing is none) == ground.spots_have_whole_cones(spots)

  Look { ground, spots, standing: standing_in(ground, spots) }
}

// Returns what stands over the dig now. That's quick if nothing did before, and the pit has only
// lost rock since, as it does to other digs.
pub fn Look.again(self, ground: Ground, spots: [Spot]) -> Standing? {
  claim (result is none) == ground.spots_have_whole_cones(spots)
  claim if @standing is none and spots == @spots and ground.remains_of(@ground) {
    standing_in never called
  }

  if @standing is none and spots == @spots and is_within(ground, @ground) {
    proof cones_stay_whole(@ground, ground, spots)
    return none
  }

  standing_in(ground, spots)
}

// This compares the blocks' own rules and not their cones, which narrow as weak rock is dug.
fn is_within(later: Ground, earlier: Ground) -> Bool {
  claim result == later.remains_of(earlier)

  later.grid == earlier.grid and later.blocks.all(block => {
    earlier.find(block.spot) is some(at) and earlier.blocks[at].setback == block.setback
  })
}

// A spot that has no block takes nothing.
fn standing_in(ground: Ground, spots: [Spot]) -> Standing? {
  claim (result is none) == ground.spots_have_whole_cones(spots)

  taken = spots.filter_map(spot => ground.find(spot))
  prove every at in 0..ground.blocks.size { taken.has(at) == spots.has(ground.blocks[at].spot) }
  standing = ground.standing_over(taken)
  highest = ground.blocks[try standing.last()].spot
  Standing { count: standing.size, highest }
}
