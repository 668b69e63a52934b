// Chooses the set of free pockets that's worth the most. A set has a flag for each pocket.
part choosing_lemmas

import ./closure { is_closed }
import ./columns { are_links_of, are_lowest_costs }
import ./flag_sets { is_in, is_part_of, worth }
import ./ground { Ground }
import ./plans { is_trapped }
import ./pockets { Pocket }
import ./totals { Figure, Totals }

// What the pockets' ore earns, less the cost of each block of waste that any of them takes.
pub spec fn value_of(ground: Ground, pockets: [Pocket], set: [Bool]) -> Int {
  earnings(ground, pockets, set) + costs(ground, pockets, set)
}

spec fn earnings(ground: Ground, pockets: [Pocket], set: [Bool]) -> Int {
  range_list(0, pockets.size)
    .sum(index => if is_in(set, index) { ore_value(ground, pockets[index].blocks) } else { 0 })
}

spec fn costs(ground: Ground, pockets: [Pocket], set: [Bool]) -> Int {
  range_list(0, ground.blocks.size)
    .sum(at => if is_taken(ground, pockets, set, at) { cost(ground, at) } else { 0 })
}

pub spec fn value_alone(ground: Ground, targets: [Size]) -> Int {
  ore_value(ground, targets)
    + range_list(0, ground.blocks.size)
      .sum(at => if ground.takes(targets, at) { cost(ground, at) } else { 0 })
}

pub spec fn ore_value(ground: Ground, targets: [Size]) -> Int {
  targets.sum(at => Figure { rock: :ore, measure: :value }.at(ground, at))
}

spec fn cost(ground: Ground, at: Int) -> Int {
  Figure { rock: :waste, measure: :value }.at(ground, at)
}

spec fn is_taken(ground: Ground, pockets: [Pocket], set: [Bool], at: Int) -> Bool {
  any index in 0..pockets.size {
    is_in(set, index) and ground.takes(pockets[index].blocks, at)
  }
}

spec fn is_free(ground: Ground, pockets: [Pocket], set: [Bool]) -> Bool {
  set.size == pockets.size and every index in 0..set.size {
    if set[index] { not is_trapped(ground, pockets[index].blocks) }
  }
}

// Whether `winner` is free, and each other free set is either worth less or has all of it.
pub spec fn is_best(ground: Ground, pockets: [Pocket], winner: [Bool]) -> Bool {
  is_free(ground, pockets, winner) and every set: List<Bool> {
    if is_free(ground, pockets, set) { is_no_better(ground, pockets, set, winner) }
  }
}

spec fn is_no_better(ground: Ground, pockets: [Pocket], set: [Bool], winner: [Bool]) -> Bool {
  value_of(ground, pockets, set) <= value_of(ground, pockets, winner)
    and if value_of(ground, pockets, set) == value_of(ground, pockets, winner) {
      is_part_of(winner, set)
    }
}

// A graph for `closure.best`. It has a node for each block, and after those one for each pocket.
pub type Choice {
  pub readonly ground: read Ground,
  pub readonly pockets: ProofOnly<List<Pocket>> = proof_only([]),
  are_free: List<Bool> = [],
  needs: List<List<u32>>,
  values: List<Int>,
}
  claim @are_free.size == @pockets.size
  claim @needs.size == @ground.blocks.size + @pockets.size and @values.size == @needs.size
  claim every at in 0..@ground.blocks.size {
    @values[at] == cost(@ground, at) and are_links_of(@ground, at, @needs[at])
  }
  claim every index in 0..@pockets.size {
    node = @ground.blocks.size + index
    @are_free[index] == not is_trapped(@ground, @pockets[index].blocks)
      and if @are_free[index] {
        @values[node] == ore_value(@ground, @pockets[index].blocks)
          and are_lowest_costs(@ground, @pockets[index].blocks, @needs[node])
      } else {
        @values[node] == 0
      }
  }

pub fn Choice.new(ground: Ground) -> Choice {
  claim result.ground == ground and result.pockets.size == 0

  values = ground.blocks.map(block => min(block.value.units, 0))
  Choice { ground, needs: columns.links_upward(ground), values }
}

pub fn Choice.add(edit self, pocket: Pocket, dug: [Size], can_be_dug: Bool) {
  proved require @ground.is_needed_for(pocket.blocks, dug)
  proved require can_be_dug == not is_trapped(@ground, pocket.blocks)
  claim @ground == old @ground and @pockets == old @pockets + [pocket]

  links = if can_be_dug {
    columns.lowest_costs(@ground, proof_only(pocket.blocks), dug)
  } else {
    []
  }

  value = if can_be_dug { Totals.of_indexes(@ground, pocket.blocks).ore.value.units } else { 0 }
  @pockets = proof_only(@pockets + [pocket])
  @are_free.push(can_be_dug)
  @needs.push(links)
  @values.push(value)
}

pub fn Choice.best(self) -> List<Bool> {
  claim is_best(@ground, @pockets, result)

  nodes = closure.best(@needs, @values)
  winner =
    List.filled_by(@are_free.size, index => @are_free[index] and nodes[@ground.blocks.size + index])
  proof nodes_are_worth_no_more(self, nodes, winner)
  prove every set: List<Bool> {
    if is_free(@ground, @pockets, set) { is_no_better(@ground, @pockets, set, winner) }
  } by {
    pockets_make_a_closed_set(self, set, nodes_of(self, set))
  }

  winner
}

// The lowest cost that a pocket takes in each column.
pub fn Choice.lowest_costs(self, index: Size) -> [u32] { @needs[@ground.blocks.size + index] }
