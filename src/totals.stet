// What a set of blocks adds up to.
import json { Json }
import ./ground { Block, Money, Tonnes }

pub data Tally is Json { blocks: Int = 0, tonnes: Tonnes = 0, value: Money = 0 }

fn Tally.add(edit self, block: Block) {
  @blocks += 1
  @tonnes += block.tonnes
  @value += block.value
}

pub data Totals is Json { all: Tally = Tally {}, ore: Tally = Tally {}, waste: Tally = Tally {} }

spec fn Tally.is_sum_of(self, blocks: [Block]) -> Bool {
  @blocks == blocks.size
    and @tonnes.units == blocks.sum(block => block.tonnes.units)
    and @value.units == blocks.sum(block => block.value.units)
}

pub spec fn Totals.is_sum_of(self, blocks: [Block]) -> Bool {
  @all.is_sum_of(blocks)
    and @ore.is_sum_of(blocks.filter(block => block.value > 0))
    and @waste.is_sum_of(blocks.filter(block => block.value <= 0))
}

pub fn Totals.of(blocks: [Block]) -> Totals {
  claim result.is_sum_of(blocks)

  var totals = Totals {}
  for at, block in blocks {
    invariant totals.is_sum_of(blocks[..at])

    totals.all.add(block)
    if block.is_ore() { totals.ore.add(block) } else { totals.waste.add(block) }
  }

  totals
}
