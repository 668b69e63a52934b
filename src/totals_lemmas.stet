// How sums over a list of blocks, over indexes and over the whole pit agree.
part of totals

// The first `count` of `dug` are those that come before `end`.
proof fn prefix_adds_up(
  figure: Figure,
  ground: Ground,
  targets: [Size],
  dug: [Size],
  count: Int,
  end: Int,
) {
  require ground.is_needed_for(targets, dug)
  require 0 <= count <= dug.size, 0 <= end <= ground.blocks.size
  require every i in 0..dug.size { (i < count) == (dug[i] < end) }
  decreases end
  claim dug[..count].sum(at => figure.at(ground, at))
    == figure.sum_where(ground, end, at => ground.takes(targets, at))

  needed_is_taken(ground, targets, dug, end)
  if end > 0 {
    if count > 0 and dug[count - 1] == end - 1 {
      prefix_adds_up(figure, ground, targets, dug, count - 1, end - 1)
    } else {
      prefix_adds_up(figure, ground, targets, dug, count, end - 1)
    }
  }
}

// ## From figures to plain sums
// The rest of this file checks `Figure` against `is_sum_of`, whose comment says why.

pub proof fn figures_are_sums(totals: Totals, ground: Ground, indexes: [Size], blocks: [Block]) {
  require blocks.size == indexes.size
  require every i in 0..indexes.size {
    indexes[i] < ground.blocks.size and blocks[i] == ground.blocks[indexes[i]]
  }

  require every figure: Figure {
    totals.get(figure) == indexes.sum(at => figure.at(ground, at))
  }

  claim totals.is_sum_of(blocks)

  prove every figure: Figure { totals.get(figure) == blocks.sum(block => figure.of(block)) }

  (ore, waste) = (blocks.filter(block => block.value > 0), blocks.filter(block => block.value <= 0))
  prove every measure: Measure {
    totals.all.get(measure) == sum_of(blocks, :all, measure)
      and totals.ore.get(measure) == sum_of(ore, :all, measure)
      and totals.waste.get(measure) == sum_of(waste, :all, measure)
  } by {
    filters_add_up(blocks, measure)
    prove totals.get(Figure { rock: :all, measure }) == sum_of(blocks, :all, measure)
    prove totals.get(Figure { rock: :ore, measure }) == sum_of(blocks, :ore, measure)
    prove totals.get(Figure { rock: :waste, measure }) == sum_of(blocks, :waste, measure)
  }

  tally_is_sum(totals.all, blocks)
}

spec fn sum_of(blocks: [Block], rock: Rock, measure: Measure) -> Int {
  blocks.sum(block => Figure { rock, measure }.of(block))
}

// A figure for ore or waste is the sum over just those blocks.
proof fn filters_add_up(blocks: [Block], measure: Measure) {
  claim sum_of(blocks, :ore, measure)
    == sum_of(blocks.filter(block => block.value > 0), :all, measure)
  claim sum_of(blocks, :waste, measure)
    == sum_of(blocks.filter(block => block.value <= 0), :all, measure)

  filter_sum(blocks, block => block.value > 0, block => Figure { rock: :all, measure }.of(block))
  filter_sum(blocks, block => block.value <= 0, block => Figure { rock: :all, measure }.of(block))
}

proof fn tally_is_sum(tally: Tally, blocks: [Block]) {
  require every measure: Measure { tally.get(measure) == sum_of(blocks, :all, measure) }
  claim tally.is_sum_of(blocks)
}
