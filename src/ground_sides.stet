// How wide a block's cone opens, given the rock at its sides.
part of ground

// The setback of the flattest rule among a block and those at its four sides.
spec fn flattest(blocks: [Block], block: Block) -> Setback {
  opaque

  claim result >= block.setback
  claim every side in blocks {
    if side.spot.is_beside(block.spot) { result >= side.setback }
  }

  claim is_rule_near(blocks, block, result)

  sides = blocks.filter(side => side.spot.is_beside(block.spot))
  max(block.setback, sides.map(side => side.setback).max() else block.setback)
}

// Whether `setback` is the block's own, or that of a block at its side.
spec fn is_rule_near(blocks: [Block], block: Block, setback: Setback) -> Bool {
  setback == block.setback
    or any side in blocks { side.spot.is_beside(block.spot) and side.setback == setback }
}

fn flattest_of_each(blocks: [Block]) -> List<Setback> {
  proved require are_in_order(blocks)
  claim result.size == blocks.size
  claim every at in 0..blocks.size { result[at] == flattest(blocks, blocks[at]) }

  left = with_side(blocks, Step { x: -1, y: 0 })
  right = with_side(blocks, Step { x: 1, y: 0 })
  front = with_side(blocks, Step { x: 0, y: -1 })
  back = with_side(blocks, Step { x: 0, y: 1 })
  List.filled_by(blocks.size, at => max(max(left[at], right[at]), max(front[at], back[at])))
}

// One cell along x or along y.
data Step { x: Int, y: Int } where x.abs() + y.abs() == 1

// Returns, for each block, the flatter of its own rule and that of any block a step away. A dig
// waits for this under its pit's lock, so it's one pass with no searching.
fn with_side(blocks: [Block], step: Step) -> List<Setback> {
  proved require are_in_order(blocks)
  claim result.size == blocks.size
  claim every at in 0..blocks.size { allows_for_side(blocks, blocks[at], step, result[at]) }

  ranks_ahead = step.y * max_side + step.x
  var setbacks = List<Setback>(), next: Size = 0
  for at, block in blocks {
    // `next` has only passed blocks that come before the last one that was wanted.
    invariant next <= blocks.size and every passed in 0..next {
      at > 0 and rank(blocks[passed].spot) < rank(blocks[at - 1].spot) + ranks_ahead
    }

    wanted = rank(block.spot) + ranks_ahead
    while next < blocks.size and rank(blocks[next].spot) < wanted { next += 1 }
    if blocks.get(next) is some(side) and step.leads(block.spot, side.spot) {
      setbacks.push(max(block.setback, side.setback))
    } else {
      setbacks.push(block.setback)
    }
  }

  setbacks
}

fn Step.leads(self, from: Spot, to: Spot) -> Bool {
  to.x - from.x == @x and to.y - from.y == @y and to.z == from.z
}

spec fn allows_for_side(blocks: [Block], block: Block, step: Step, setback: Setback) -> Bool {
  setback >= block.setback and is_rule_near(blocks, block, setback) and every side in blocks {
    if step.leads(block.spot, side.spot) { setback >= side.setback }
  }
}
