// A pocket is a body of remaining ore whose blocks touch face to face.
import ./geometry { Coordinate, Spot }
import ./ground { Ground }

// The first of `blocks` is the pocket's top, which it's known by.
pub data Pocket { blocks: List<Size> } where not blocks.is_empty()

pub fn Pocket.top(self, ground: Ground) -> Spot { ground.blocks[@blocks[0]].spot }

// `pocket_of` has each block's index in `all`, or none for waste.
pub data Pockets { all: List<Pocket>, pocket_of: List<Size?> }

pub spec fn is_ore(ground: Ground, at: Int) -> Bool {
  0 <= at < ground.blocks.size and ground.blocks[at].value > 0
}

// Whether both blocks are ore, and share a face.
spec fn are_joined(ground: Ground, a: Int, b: Int) -> Bool {
  if not is_ore(ground, a) or not is_ore(ground, b) { return false }
  (from, to) = (ground.blocks[a].spot, ground.blocks[b].spot)
  (from.x - to.x).abs() + (from.y - to.y).abs() + (from.z - to.z).abs() == 1
}

// Whether `blocks` are one body of ore, each listed once, with all the ore that it touches.
pub spec fn is_pocket(ground: Ground, blocks: [Size]) -> Bool {
  is_one_body(ground, blocks) and every at in blocks {
    every other in 0..ground.blocks.size {
      if are_joined(ground, at, other) { blocks.has(other) }
    }
  }
}

spec fn is_one_body(ground: Ground, blocks: [Size]) -> Bool {
  every j in 0..blocks.size {
    is_ore(ground, blocks[j])
      and (every i in 0..j { blocks[i] != blocks[j] })
      and (j == 0 or any i in 0..j { are_joined(ground, blocks[i], blocks[j]) })
  }
}

// Whether each block is in the pocket that `pocket_of` says, and in no other.
pub spec fn Pockets.are_of(self, ground: Ground) -> Bool {
  @pocket_of.size == ground.blocks.size
    and (every pocket in @all { is_pocket(ground, pocket.blocks) })
    and every at in 0..ground.blocks.size {
      (if @pocket_of[at] is some(index) { index < @all.size })
        and every index in 0..@all.size { @all[index].blocks.has(at) == (@pocket_of[at] == index) }
    }
}

// Returns the pockets from the highest down.
pub fn find(ground: Ground) -> Pockets {
  claim result.are_of(ground)
  claim every at in 0..ground.blocks.size {
    (result.pocket_of[at] is not none) == is_ore(ground, at)
  }

  var found = Pockets { all: [], pocket_of: List.filled(ground.blocks.size, none) }
  for top, block in reverse ground.blocks {
    // Each pocket is finished before the next is begun.
    invariant found.are_of(ground)

    // No ore is passed over.
    invariant every at in top..ground.blocks.size {
      if is_ore(ground, at) { found.pocket_of[at] is not none }
    }

    if not block.is_ore() or found.pocket_of[top] is not none { continue }
    blocks = spread(ground, edit found.pocket_of, top, found.all.size)
    found.all.push(Pocket { blocks })
  }

  found
}

// Whether no pocket has been left half found.
spec fn is_whole(ground: Ground, pocket_of: [Size?]) -> Bool {
  every a in 0..pocket_of.size {
    every b in 0..pocket_of.size {
      if are_joined(ground, a, b) { (pocket_of[a] is none) == (pocket_of[b] is none) }
    }
  }
}

// Returns the pocket that has the block at `top`, and marks its blocks with `index`.
fn spread(ground: Ground, edit pocket_of: [Size?], top: Size, index: Size) -> List<Size> {
  proved require pocket_of.size == ground.blocks.size and is_whole(ground, pocket_of)
  proved require is_ore(ground, top) and pocket_of[top] is none
  claim is_pocket(ground, result) and result.has(top)
  claim are_marked(old pocket_of, pocket_of, result, index)

  pocket_of[top] = index
  var blocks: List<Size> = [top], searched = 0
  while searched < blocks.size {
    invariant 0 <= searched <= blocks.size and blocks.has(top) and is_one_body(ground, blocks)
    invariant are_marked(old pocket_of, pocket_of, blocks, index)
    invariant every i in 0..searched {
      every other in 0..ground.blocks.size {
        if are_joined(ground, blocks[i], other) { blocks.has(other) }
      }
    }

    from = blocks[searched]
    joined = ore_beside(ground, from)
    for done, next in joined {
      invariant searched < blocks.size
        and blocks[searched] == from
        and blocks.has(top)
        and is_one_body(ground, blocks)
      invariant are_marked(old pocket_of, pocket_of, blocks, index)

      invariant every other in joined[..done] { blocks.has(other) }

      prove are_joined(ground, from, next) and (old pocket_of)[next] is none
      if pocket_of[next] is none {
        pocket_of[next] = index
        blocks.push(next)
      }
    }

    searched += 1
  }

  blocks
}

spec fn are_marked(before: [Size?], after: [Size?], blocks: [Size], index: Size) -> Bool {
  after.size == before.size and every at in 0..before.size {
    if blocks.has(at) { before[at] is none and after[at] == index } else { after[at] == before[at] }
  }
}

fn ore_beside(ground: Ground, at: Size) -> List<Size> {
  proved require is_ore(ground, at)
  claim every other in result { are_joined(ground, at, other) }
  claim every other in 0..ground.blocks.size {
    if are_joined(ground, at, other) { result.has(other) }
  }

  Spot { x, y, z } = ground.blocks[at].spot
  var found = List<Size>()
  add_ore_at(ground, edit found, x - 1, y, z)
  add_ore_at(ground, edit found, x + 1, y, z)
  add_ore_at(ground, edit found, x, y - 1, z)
  add_ore_at(ground, edit found, x, y + 1, z)
  add_ore_at(ground, edit found, x, y, z - 1)
  add_ore_at(ground, edit found, x, y, z + 1)
  found
}

fn add_ore_at(ground: Ground, edit found: List<Size>, x: Int, y: Int, z: Int) {
  claim every at: Size {
    found.has(at)
      == ((old found).has(at)
        or (is_ore(ground, at)
          and ground.blocks[at].spot.x == x
          and ground.blocks[at].spot.y == y
          and ground.blocks[at].spot.z == z))
  }

  spot = Spot {
    x: Coordinate.of(x) else return,
    y: Coordinate.of(y) else return,
    z: Coordinate.of(z) else return,
  }

  if ground.find(spot) is some(at) and ground.blocks[at].is_ore() { found.push(at) }
}
