// Finds a block with a low label in a cone, for pseudoflow.stet, without trying them all. A deep
// cone has over 100,000 blocks, so there's no room to list what each block needs.
import ./geometry { Spot, millimetres }
import ./ground { Ground }

// Some blocks, each with a label that starts at 0 and only rises. They're the leaves of a binary
// tree, whose root is node 0. A node's first child comes straight after it.
pub type Candidates {
  ground: read Ground,
  pub readonly labels: List<u32>,
  nodes: List<Node> = [],
  parents: List<u32> = [],
  leaves: List<u32>,
}

// The nodes below this one come before `end`. `block` is the first of their blocks.
data Node { bounds: Bounds, lowest_label: u32 = 0, end: u32 = 0, block: u32 }

// The blocks below a node lie in this box.
data Bounds { left: u16, right: u16, front: u16, back: u16, bottom: u16, top: u16 }

// Where a search of one cone has got to.
pub type Cursor { node: u32 = 0 }

pub fn Cursor.new() -> Cursor { Cursor {} }

pub fn Candidates.new(ground: Ground, take blocks: List<Size>) -> Candidates {
  zeros = List.filled(ground.blocks.size, u32(0))
  var tree = Candidates { ground, labels: zeros, leaves: zeros }
  if not blocks.is_empty() { tree.add_node(0, edit blocks) }
  tree
}

fn Candidates.add_node(edit self, parent: u32, edit blocks: [Size]) {
  (node, bounds) = (u32(@nodes.size), Bounds.around(@ground, blocks))
  @nodes.push(Node { bounds, block: u32(blocks[0]) })
  @parents.push(parent)
  if blocks.size == 1 {
    @leaves[blocks[0]] = node
  } else {
    var count = 0
    half = bounds.first_half(@ground.grid)
    for index in 0..blocks.size {
      if half.has(@ground.blocks[blocks[index]].spot) {
        blocks.swap(count, index)
        count += 1
      }
    }

    // allow(may-not-terminate): each step halves a side of the box, so there are at most 30
    @add_node(node, edit blocks[..count])
    @add_node(node, edit blocks[count..])
  }

  @nodes[node].end = u32(@nodes.size)
}

// Returns a block in the cone of `lower` whose label is less than its own, and leaves the cursor
// there. What the cursor has passed stays passed, until `lower` is raised.
pub fn Candidates.find(self, lower: Size, edit cursor: Cursor) -> Size? {
  (apex, setback) = (@ground.blocks[lower].spot, @ground.cone_setbacks[lower])
  label = @labels[lower]
  while @nodes.get(cursor.node) is some(node) {
    may_have_one = node.lowest_label < label
      and @ground.grid.is_in_cone(apex, setback, node.bounds.nearest(apex))
    if not may_have_one {
      cursor.node = node.end
    } else if node.end == cursor.node + 1 {
      return node.block
    } else {
      cursor.node += 1
    }
  }

  none
}

// Adds one to a block's label.
pub fn Candidates.raise(edit self, block: Size) {
  @labels[block] += 1
  var node = @leaves[block], lowest = @labels[block]
  while replace(edit @nodes[node].lowest_label, lowest) != lowest and node > 0 {
    node = @parents[node]
    first = @nodes[node + 1]
    lowest = min(first.lowest_label, @nodes[first.end].lowest_label)
  }
}

fn Bounds.around(ground: Ground, blocks: [Size]) -> Bounds {
  var bounds = Bounds { left: 999, right: 0, front: 999, back: 0, bottom: 999, top: 0 }
  for at in blocks {
    Spot { x, y, z } = ground.blocks[at].spot
    bounds = Bounds {
      left: min(bounds.left, u16(x)),
      right: max(bounds.right, u16(x)),
      front: min(bounds.front, u16(y)),
      back: max(bounds.back, u16(y)),
      bottom: min(bounds.bottom, u16(z)),
      top: max(bounds.top, u16(z)),
    }
  }

  bounds
}

// Halves the side that's longest in metres, since a cone's wall cuts through fewest boxes if
// they're nearly cubes. Money that goes to the lowest blocks first has less to be moved later.
fn Bounds.first_half(self, grid: geometry.Grid) -> Bounds {
  width = Int(@right - @left) * millimetres(grid.x_metres)
  depth = Int(@back - @front) * millimetres(grid.y_metres)
  height = Int(@top - @bottom) * millimetres(grid.z_metres)
  if height >= max(width, depth) { return Bounds { ..self, top: (@bottom + @top) / 2 } }
  if depth >= width { return Bounds { ..self, back: (@front + @back) / 2 } }
  Bounds { ..self, right: (@left + @right) / 2 }
}

fn Bounds.has(self, spot: Spot) -> Bool {
  @left <= spot.x <= @right and @front <= spot.y <= @back and @bottom <= spot.z <= @top
}

// If a cone from `apex` has any cell within the bounds, it has this one.
fn Bounds.nearest(self, apex: Spot) -> Spot {
  Spot {
    x: max(Int(@left), min(apex.x, Int(@right))),
    y: max(Int(@front), min(apex.y, Int(@back))),
    z: Int(@top),
  }
}
