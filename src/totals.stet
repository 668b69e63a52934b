// What a set of blocks adds up to. ground_sets.stet describes the shapes that a set comes in.
part totals_lemmas

import json { Json }
import ./flag_sets { is_in }
import ./ground { Block, Ground, Money, Tonnes, needed_is_taken }

pub data Tally is Json { blocks: Int = 0, tonnes: Tonnes = 0, value: Money = 0 }

fn Tally.add(edit self, block: Block) {
  @blocks += 1
  @tonnes += block.tonnes
  @value += block.value
}

pub data Totals is Json { all: Tally = Tally {}, ore: Tally = Tally {}, waste: Tally = Tally {} }

spec fn Tally.is_sum_of(self, blocks: [Block]) -> Bool {
  @blocks == blocks.size
    and @tonnes.units == blocks.sum(block => block.tonnes.units)
    and @value.units == blocks.sum(block => block.value.units)
}

// Whether these are the plain sums over a list of blocks. A plan claims this as well as
// `is_sum_where`, which says which blocks count but relies on `Figure.of` and `get` for what each
// adds. This uses neither, so a slip in them can't go unseen.
pub spec fn Totals.is_sum_of(self, blocks: [Block]) -> Bool {
  @all.is_sum_of(blocks)
    and @ore.is_sum_of(blocks.filter(block => block.value > 0))
    and @waste.is_sum_of(blocks.filter(block => block.value <= 0))
}

pub fn Totals.add(edit self, block: Block) {
  claim every figure: Figure { @get(figure) == (old self).get(figure) + figure.of(block) }

  @all.add(block)
  if block.is_ore() { @ore.add(block) } else { @waste.add(block) }
}

pub fn Totals.of_indexes(ground: Ground, indexes: [Size]) -> Totals {
  claim every figure: Figure {
    result.get(figure) == indexes.sum(at => figure.at(ground, at))
  }

  var totals = Totals {}
  for next in indexes { totals.add(ground.blocks[next]) }

  totals
}

pub fn Totals.of_flags(ground: Ground, flags: [Bool]) -> Totals {
  require flags.size == ground.blocks.size
  claim result.is_sum_where(ground, at => is_in(flags, at))

  var totals = Totals {}
  for next, block in ground.blocks {
    invariant every figure: Figure {
      totals.get(figure) == figure.sum_where(ground, next, at => is_in(flags, at))
    }

    if flags[next] { totals.add(block) }
  }

  totals
}

// Returns the totals of `dug`, which is all that the targets take.
pub fn Totals.taken(ground: Ground, targets: [Size], dug: [Size]) -> Totals {
  proved require ground.is_needed_for(targets, dug)
  claim result.is_sum_where(ground, at => ground.takes(targets, at))
  claim every figure: Figure { result.get(figure) == dug.sum(at => figure.at(ground, at)) }

  prove every figure: Figure {
    dug.sum(at => figure.at(ground, at))
      == figure.sum_where(ground, ground.blocks.size, at => ground.takes(targets, at))
  } by {
    prefix_adds_up(figure, ground, targets, dug, dug.size, ground.blocks.size)
  }

  Totals.of_indexes(ground, dug)
}

// ## Figures
// A figure is one of the nine numbers in a Totals, so that a claim can speak of them all.

pub type Rock = all | ore | waste
pub type Measure = blocks | tonnes | value
pub data Figure { rock: Rock, measure: Measure }

pub spec fn Totals.get(self, figure: Figure) -> Int {
  match figure.rock {
    :all => @all.get(figure.measure)
    :ore => @ore.get(figure.measure)
    :waste => @waste.get(figure.measure)
  }
}

pub spec fn Tally.get(self, measure: Measure) -> Int {
  match measure {
    :blocks => @blocks
    :tonnes => @tonnes.units
    :value => @value.units
  }
}

// What one block adds to the figure.
pub spec fn Figure.of(self, block: Block) -> Int {
  if (@rock is :ore and block.value <= 0) or (@rock is :waste and block.value > 0) { return 0 }
  match @measure {
    :blocks => 1
    :tonnes => block.tonnes.units
    :value => block.value.units
  }
}

pub spec fn Figure.at(self, ground: Ground, at: Int) -> Int {
  if 0 <= at < ground.blocks.size { @of(ground.blocks[at]) } else { 0 }
}

// Sums over the blocks before `end`, and counts each once if its index passes the test.
pub spec fn Figure.sum_where(self, ground: Ground, end: Int, is_counted: fn(Int) -> Bool) -> Int {
  range_list(0, end).sum(at => if is_counted(at) { @at(ground, at) } else { 0 })
}

// Whether these are the sums over the blocks that are counted, each once. The claims on replies use
// this, since it needs no list of the blocks, and lets the parts of a whole be added up.
pub spec fn Totals.is_sum_where(self, ground: Ground, is_counted: fn(Int) -> Bool) -> Bool {
  every figure: Figure {
    @get(figure) == figure.sum_where(ground, ground.blocks.size, is_counted)
  }
}
