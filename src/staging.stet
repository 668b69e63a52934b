// Lists a pit's blocks stage by stage, in an order that they can be dug in.
import json { Json }
import ./best_pit { can_be_dug }
import ./closure { is_in, is_part_of }
import ./cover { can_be_dug_in_order }
import ./geometry { Spot }
import ./ground { Ground }
import ./totals { Figure, Totals }

// `totals` cover only the blocks that the stage adds, at their full values.
pub data Stage is Json { percent: Int, totals: Totals }

pub spec fn set_of(ground: Ground, spots: [Spot]) -> [Bool] {
  ground.blocks.map(block => spots.has(block.spot))
}

pub spec fn are_blocks(ground: Ground, spots: [Spot]) -> Bool {
  every spot in spots {
    any block in ground.blocks { block.spot == spot }
  }
}

pub spec fn are_totals_of(ground: Ground, totals: Totals, spots: [Spot]) -> Bool {
  totals.is_sum_where(ground, at => is_in(set_of(ground, spots), at))
}

pub type Schedule {
  pub readonly ground: read Ground,
  pub readonly blocks: List<Spot> = [],
  pub readonly stages: List<Stage> = [],
  pub readonly taken: List<Bool>,
}
  claim @taken == set_of(@ground, @blocks)
  claim are_blocks(@ground, @blocks) and can_be_dug_in_order(@ground, @blocks)
  claim every figure: Figure {
    @stages.sum(stage => stage.totals.get(figure))
      == figure.sum_where(@ground, @ground.blocks.size, at => is_in(@taken, at))
  }

pub fn Schedule.new(ground: Ground) -> Schedule {
  claim result.ground == ground and result.stages.is_empty() and result.blocks.is_empty()

  Schedule { ground, taken: List.filled(ground.blocks.size, false) }
}

// Adds a stage that takes the rest of `pit`.
pub fn Schedule.add(edit self, percent: Int, pit: [Bool]) {
  proved require can_be_dug(@ground, pit) and is_part_of(@taken, pit)
  claim @ground == old @ground and @taken == pit

  added = List.filled_by(pit.size, at => pit[at] and not @taken[at])
  spots = from_the_top(@ground, added)
  proof order_goes_on(@ground, @blocks, spots, pit)
  @stages.push(Stage { percent, totals: Totals.of_set(@ground, added) })
  @blocks.extend(spots)
  @taken = copy pit
}

pub fn Schedule.totals(self) -> Totals {
  claim are_totals_of(@ground, result, @blocks)
  claim every figure: Figure {
    result.get(figure) == @stages.sum(stage => stage.totals.get(figure))
  }

  Totals.of_set(@ground, @taken)
}

fn from_the_top(ground: Ground, set: [Bool]) -> List<Spot> {
  require set.size == ground.blocks.size
  claim set_of(ground, result) == set and are_blocks(ground, result) and run_downward(result)

  var spots = List<Spot>()
  for next, block in reverse ground.blocks {
    invariant every at in 0..set.size {
      spots.has(ground.blocks[at].spot) == (at >= next and set[at])
    }

    invariant every spot in spots {
      any at in next..set.size { ground.blocks[at].spot == spot }
    }

    invariant run_downward(spots)

    if set[next] { spots.push(block.spot) }
  }

  spots
}

spec fn run_downward(spots: [Spot]) -> Bool {
  every j in 0..spots.size {
    every i in 0..j { spots[i] != spots[j] and spots[i].z >= spots[j].z }
  }
}

// What's in a block's cone is either in an earlier stage, or higher up in its own.
proof fn order_goes_on(ground: Ground, earlier: [Spot], added: [Spot], pit: [Bool]) {
  require can_be_dug_in_order(ground, earlier), can_be_dug(ground, pit)
  require are_blocks(ground, added), run_downward(added)
  require every at in 0..pit.size {
    added.has(ground.blocks[at].spot) == (pit[at] and not earlier.has(ground.blocks[at].spot))
  }

  claim can_be_dug_in_order(ground, earlier + added)
}
