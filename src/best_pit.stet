// The most valuable pit that can be dug. A pit is a set, with a flag for each block.
import ./closure { is_in, is_part_of, worth }
import ./funding { has_whole_cones }
import ./geometry { max_cells }
import ./ground { Block, Ground }

pub spec fn can_be_dug(ground: Ground, set: [Bool]) -> Bool {
  has_whole_cones(ground, set) and every at in 0..set.size {
    if set[at] { not ground.blocks[at].is_protected }
  }
}

pub spec fn value_of(ground: Ground, set: [Bool]) -> Int {
  range_list(0, ground.blocks.size)
    .sum(at => if is_in(set, at) { ground.blocks[at].value.units } else { 0 })
}

// Whether `pit` can be dug, and each other set that can is either worth less or has all of it.
pub spec fn is_best(ground: Ground, pit: [Bool]) -> Bool {
  can_be_dug(ground, pit) and every set: List<Bool> {
    if can_be_dug(ground, set) {
      value_of(ground, set) <= value_of(ground, pit)
        and if value_of(ground, set) == value_of(ground, pit) { is_part_of(pit, set) }
    }
  }
}

pub fn find(ground: Ground) -> List<Bool> {
  claim is_best(ground, result)

  values = ground.blocks.map(block => weight(block))
  pit = funding.best(ground, values)
  proof heaviest_is_best(ground, values, pit)
  pit
}

// The most that a block can weigh.
const heaviest = 1_000_000_000 * 100

// What a block counts for in the search. A road costs more than a whole grid of ore could earn.
fn weight(block: Block) -> Int {
  if block.is_protected { -max_cells * heaviest } else { block.value.units }
}

spec fn are_weights(ground: Ground, values: [Int]) -> Bool {
  values.size == ground.blocks.size
    and every at in 0..values.size { values[at] == weight(ground.blocks[at]) }
}

proof fn heaviest_is_best(ground: Ground, values: [Int], pit: List<Bool>) {
  require are_weights(ground, values), funding.is_best(ground, values, pit)
  claim is_best(ground, pit)

  nothing = ground.blocks.map(_ => false)
  prove has_whole_cones(ground, nothing) and worth(values, nothing) == 0
  prove every at in 0..pit.size {
    if pit[at] { not ground.blocks[at].is_protected }
  } by {
    worth_is_bounded(values, pit, at, values.size)
  }

  prove every set: List<Bool> {
    if can_be_dug(ground, set) { worth(values, set) == value_of(ground, set) }
  }
}

// The other blocks can only add so much to the one at `at`.
proof fn worth_is_bounded(values: [Int], set: [Bool], at: Int, end: Int) {
  require is_in(set, at), at < values.size, 0 <= end <= values.size
  require every value in values { value <= heaviest }
  claim worth(values[..end], set)
    <= end * heaviest + if at < end { values[at] - heaviest } else { 0 }

  if end > 0 { worth_is_bounded(values, set, at, end - 1) }
}
