// A pocket is a body of remaining ore whose blocks touch face to face.
import ./geometry { Coordinate, Spot }
import ./ground { Ground }

// The first of `blocks` is the pocket's top, which it's known by.
pub data Pocket { blocks: List<Size> } where not blocks.is_empty()

pub fn Pocket.top(self, ground: Ground) -> Spot { ground.blocks[@blocks[0]].spot }

// `pocket_of` has each block's index in `all`, or none for waste.
pub data Pockets { all: List<Pocket>, pocket_of: List<Size?> }

// Returns the pockets from the highest down.
pub fn find(ground: Ground) -> Pockets {
  var all = List<Pocket>(), pocket_of: List<Size?> = List.filled(ground.blocks.size, none)
  for top, block in reverse ground.blocks {
    if not block.is_ore() or pocket_of[top] is not none { continue }
    pocket_of[top] = all.size
    var blocks: List<Size> = [top], searched = 0
    while searched < blocks.size {
      for face in faces {
        next = beside(ground, blocks[searched], face) else continue
        if ground.blocks[next].is_ore() and pocket_of[next] is none {
          pocket_of[next] = all.size
          blocks.push(next)
        }
      }

      searched += 1
    }

    all.push(Pocket { blocks })
  }

  Pockets { all, pocket_of }
}

const faces: List<(Int, Int, Int)> = [
  (-1, 0, 0),
  (1, 0, 0),
  (0, -1, 0),
  (0, 1, 0),
  (0, 0, -1),
  (0, 0, 1),
]

fn beside(ground: Ground, at: Size, face: (Int, Int, Int)) -> Size? {
  from = ground.blocks[at].spot
  ground.find(Spot {
    x: try Coordinate.of(from.x + face.0),
    y: try Coordinate.of(from.y + face.1),
    z: try Coordinate.of(from.z + face.2),
  })
}
