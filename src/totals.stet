// What a set of blocks adds up to.
import json { Json }
import ./ground { Block, Ground, Money, Tonnes, needed_is_taken }

pub data Tally is Json { blocks: Int = 0, tonnes: Tonnes = 0, value: Money = 0 }

fn Tally.add(edit self, block: Block) {
  @blocks += 1
  @tonnes += block.tonnes
  @value += block.value
}

pub data Totals is Json { all: Tally = Tally {}, ore: Tally = Tally {}, waste: Tally = Tally {} }

spec fn Tally.is_sum_of(self, blocks: [Block]) -> Bool {
  @blocks == blocks.size
    and @tonnes.units == blocks.sum(block => block.tonnes.units)
    and @value.units == blocks.sum(block => block.value.units)
}

pub spec fn Totals.is_sum_of(self, blocks: [Block]) -> Bool {
  @all.is_sum_of(blocks)
    and @ore.is_sum_of(blocks.filter(block => block.value > 0))
    and @waste.is_sum_of(blocks.filter(block => block.value <= 0))
}

pub fn Totals.of(blocks: [Block]) -> Totals {
  claim result.is_sum_of(blocks)
  claim every figure: Figure { result.get(figure) == blocks.sum(block => figure.of(block)) }

  var totals = Totals {}
  for at, block in blocks {
    invariant totals.is_sum_of(blocks[..at])
    invariant every figure: Figure {
      totals.get(figure) == blocks[..at].sum(done => figure.of(done))
    }

    totals.add(block)
  }

  totals
}

pub fn Totals.add(edit self, block: Block) {
  claim every figure: Figure { @get(figure) == (old self).get(figure) + figure.of(block) }

  @all.add(block)
  if block.is_ore() { @ore.add(block) } else { @waste.add(block) }
}

// Returns the totals of `dug`, which is all that the targets take.
pub fn Totals.taken(ground: Ground, targets: [Size], dug: [Size]) -> Totals {
  proved require ground.is_needed_for(targets, dug)
  claim result.is_sum_where(ground, at => ground.takes(targets, at))

  blocks = ground.blocks_at(dug)
  proof taken_blocks_add_up(ground, targets, dug, blocks)
  Totals.of(blocks)
}

// ## Figures
// A figure is one of the nine numbers in a Totals, so that a claim can speak of them all.

pub type Rock = all | ore | waste
pub type Measure = blocks | tonnes | value
pub data Figure { rock: Rock, measure: Measure }

pub spec fn Totals.get(self, figure: Figure) -> Int {
  tally = match figure.rock {
    :all => @all
    :ore => @ore
    :waste => @waste
  }

  match figure.measure {
    :blocks => tally.blocks
    :tonnes => tally.tonnes.units
    :value => tally.value.units
  }
}

// What one block adds to the figure.
pub spec fn Figure.of(self, block: Block) -> Int {
  if (@rock is :ore and block.value <= 0) or (@rock is :waste and block.value > 0) { return 0 }
  match @measure {
    :blocks => 1
    :tonnes => block.tonnes.units
    :value => block.value.units
  }
}

pub spec fn Figure.at(self, ground: Ground, at: Int) -> Int {
  if 0 <= at < ground.blocks.size { @of(ground.blocks[at]) } else { 0 }
}

// Sums over the blocks before `end`, and counts each once if its index passes the test.
pub spec fn Figure.sum_where(self, ground: Ground, end: Int, is_counted: fn(Int) -> Bool) -> Int {
  range_list(0, end).sum(at => if is_counted(at) { @at(ground, at) } else { 0 })
}

pub spec fn Totals.is_sum_where(self, ground: Ground, is_counted: fn(Int) -> Bool) -> Bool {
  every figure: Figure {
    @get(figure) == figure.sum_where(ground, ground.blocks.size, is_counted)
  }
}

pub proof fn taken_blocks_add_up(ground: Ground, targets: [Size], dug: [Size], blocks: [Block]) {
  require ground.is_needed_for(targets, dug), blocks.size == dug.size
  require every i in 0..dug.size { blocks[i] == ground.blocks[dug[i]] }
  claim every figure: Figure {
    blocks.sum(block => figure.of(block))
      == figure.sum_where(ground, ground.blocks.size, at => ground.takes(targets, at))
  } by {
    prefix_adds_up(figure, ground, targets, dug, blocks, dug.size, ground.blocks.size)
  }
}

// The first `count` of `dug` are those that come before `end`.
proof fn prefix_adds_up(
  figure: Figure,
  ground: Ground,
  targets: [Size],
  dug: [Size],
  blocks: [Block],
  count: Int,
  end: Int,
) {
  require ground.is_needed_for(targets, dug), blocks.size == dug.size
  require every i in 0..dug.size { blocks[i] == ground.blocks[dug[i]] }
  require 0 <= count <= dug.size, 0 <= end <= ground.blocks.size
  require every i in 0..dug.size { (i < count) == (dug[i] < end) }
  decreases end
  claim blocks[..count].sum(block => figure.of(block))
    == figure.sum_where(ground, end, at => ground.takes(targets, at))

  needed_is_taken(ground, targets, dug, end)
  if end > 0 {
    if count > 0 and dug[count - 1] == end - 1 {
      prefix_adds_up(figure, ground, targets, dug, blocks, count - 1, end - 1)
    } else {
      prove not dug.has(end - 1)
      prefix_adds_up(figure, ground, targets, dug, blocks, count, end - 1)
    }
  }
}
