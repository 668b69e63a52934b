// The rules about a set of blocks. A set comes in three shapes, and a function that's written for
// more than one has the shape in its name.
//   indexes  [Size]  the members' places in `Ground.blocks`, as plans and pockets have them
//   flags    [Bool]  a flag for each of `Ground.blocks`, as the best pit's search has them
//   spots    [Spot]  the members' cells, as requests and replies have them
part of ground

// Whether each of the spots has a block.
pub spec fn Ground.has_blocks_at(self, spots: [Spot]) -> Bool {
  every spot in spots {
    any block in @blocks { block.spot == spot }
  }
}

pub spec fn Ground.flags_of_spots(self, spots: [Spot]) -> [Bool] {
  @blocks.map(block => spots.has(block.spot))
}

// ## Whole cones
// These three are one rule: the set has every block that's in the cone of one of its own.

pub spec fn Ground.indexes_have_whole_cones(self, indexes: [Size]) -> Bool {
  every lower in indexes {
    every upper in 0..@blocks.size {
      if @needs(lower, upper) { indexes.has(upper) }
    }
  }
}

pub spec fn Ground.flags_have_whole_cones(self, flags: [Bool]) -> Bool {
  flags.size == @blocks.size and every lower in 0..flags.size {
    every upper in 0..flags.size {
      if flags[lower] and @needs(lower, upper) { flags[upper] }
    }
  }
}

pub spec fn Ground.spots_have_whole_cones(self, spots: [Spot]) -> Bool {
  every lower in @blocks {
    every upper in @blocks {
      if spots.has(lower.spot) and @is_above(lower, upper) { spots.has(upper.spot) }
    }
  }
}

// ## Cones that leave the grid

// Whether any of the blocks that are counted has a cone that leaves the grid's sides.
pub spec fn Ground.is_past_edge(self, is_counted: fn(Int) -> Bool) -> Bool {
  any at in 0..@blocks.size { is_counted(at) and @has_cone_past_edge(at) }
}

spec fn Ground.has_cone_past_edge(self, at: Int) -> Bool {
  0 <= at < @blocks.size
    and geometry.leaves_grid(@grid, @blocks[at].spot, flattest(@blocks, @blocks[at]))
}

pub fn Ground.indexes_are_past_edge(self, indexes: [Size]) -> Bool {
  require indexes.all(at => at < @blocks.size)
  claim result == @is_past_edge(at => indexes.has(at))

  indexes.any(at => @grid.cone_is_past_edge(@blocks[at].spot, @cone_setbacks[at]))
}

pub fn Ground.flags_are_past_edge(self, flags: [Bool]) -> Bool {
  require flags.size == @blocks.size
  claim result == @is_past_edge(at => is_in(flags, at))

  any at in 0..flags.size {
    flags[at] and @grid.cone_is_past_edge(@blocks[at].spot, @cone_setbacks[at])
  }
}
