// Finds blocks in a cone without trying them all. A deep cone has over 100,000 blocks, so there's
// no room to list what each block needs.
import ./geometry { Spot }
import ./ground { Ground }

// A binary tree over some blocks. Its root is node 1, and node n has 2n and 2n + 1 below it. The
// second half of the nodes are leaves, which stand for `blocks` in order.
pub type Candidates { ground: read Ground, blocks: List<Size>, bounds: List<Bounds?> }

// The blocks below a node lie in this rectangle, and on no bench above `top`.
data Bounds { left: u16, right: u16, front: u16, back: u16, top: u16 }

// Where a search of one cone has got to. It's at node 0 once it has ended.
pub type Cursor { node: Size = 1 }

pub fn Cursor.new() -> Cursor { Cursor {} }

pub fn Candidates.new(ground: Ground, take blocks: List<Size>) -> Candidates {
  blocks.sort_by_int(at => search_order(ground.blocks[at].spot))
  var leaf_count = 1
  while leaf_count < blocks.size { leaf_count *= 2 }

  var bounds: List<Bounds?> = List.filled(2 * leaf_count, none)
  for index, at in blocks {
    Spot { x, y, z } = ground.blocks[at].spot
    bounds[leaf_count + index] = Bounds {
      left: u16(x),
      right: u16(x),
      front: u16(y),
      back: u16(y),
      top: u16(z),
    }
  }

  for node in reverse 1..leaf_count {
    bounds[node] = around(bounds[2 * node], bounds[2 * node + 1])
  }

  Candidates { ground, blocks, bounds }
}

// Higher benches come first, which takes the best pit a third of the rounds that the opposite order
// does. On a bench, the bits of x and y alternate, so that a node's rectangle is nearly square.
fn search_order(spot: Spot) -> Int {
  var order = -spot.z
  for bit in reverse 0..10 {
    order = order * 4 + ((spot.y >> bit) & 1) * 2 + ((spot.x >> bit) & 1)
  }

  order
}

// Returns the first block in the cone of `lower` that's still wanted, and leaves the cursor at it.
// A block that isn't wanted is dropped for good, so that it doesn't slow later searches.
pub fn Candidates.find(
  edit self,
  lower: Size,
  edit cursor: Cursor,
  is_wanted: fn(Size) -> Bool,
) -> Size? {
  (apex, setback) = (@ground.blocks[lower].spot, @ground.cone_setbacks[lower])
  first_leaf = @bounds.size / 2
  while cursor.node > 0 {
    node = cursor.node
    may_have_one = @bounds[node] is some(bounds)
      and bounds.top > apex.z
      and @ground.grid.is_in_cone(apex, setback, bounds.nearest(apex))
    if not may_have_one {
      cursor.skip()
    } else if node < first_leaf {
      cursor.node *= 2
    } else if is_wanted(@blocks[node - first_leaf]) {
      return @blocks[node - first_leaf]
    } else {
      @drop(node)
    }
  }

  none
}

// Moves past a node and all that's below it.
fn Cursor.skip(edit self) {
  while @node % 2 == 1 { @node /= 2 }
  if @node > 0 { @node += 1 }
}

fn Candidates.drop(edit self, leaf: Size) {
  @bounds[leaf] = none
  var node = leaf / 2
  while node > 0 {
    bounds = around(@bounds[2 * node], @bounds[2 * node + 1])
    if replace(edit @bounds[node], bounds) == bounds { return }
    node /= 2
  }
}

// If a cone from `apex` has any cell within the bounds, it has this one.
fn Bounds.nearest(self, apex: Spot) -> Spot {
  Spot {
    x: max(Int(@left), min(apex.x, Int(@right))),
    y: max(Int(@front), min(apex.y, Int(@back))),
    z: Int(@top),
  }
}

fn around(first: Bounds?, second: Bounds?) -> Bounds? {
  a = first else return second
  b = second else return first
  Bounds {
    left: min(a.left, b.left),
    right: max(a.right, b.right),
    front: min(a.front, b.front),
    back: max(a.back, b.back),
    top: max(a.top, b.top),
  }
}
