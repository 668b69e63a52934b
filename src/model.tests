// A slow model of every answer that the service gives, written from the words of SPEC.md and
// README.md. It has cones, totals, the grid's edge, roads, pockets and the best pit, in that order.
// A set of blocks is a list of their indexes.
//
// It must not call the code that it checks, or one slip would change both.
import ./appraisal { Verdict, Worth }
import ./closure
import ./geometry { Degrees, Grid, Spot }
import ./ground { Block, Ground }
import ./leases { Lease }
import ./totals { Tally, Totals }

// ## Cones

// The fewest millimetres that keep a bench's wall from being steeper than `slope`.
pub fn setback_for(grid: Grid, slope: Degrees) -> Int {
  height = F64(grid.z_metres) * 1000.0
  var low = 0, high = 600_000
  while low < high {
    middle = (low + high) / 2
    is_steeper = height.atan2(F64(middle)).to_degrees() > F64(slope) + 1e-13
    if is_steeper { low = middle + 1 } else { high = middle }
  }

  low
}

// The flattest of a block's own rule, and those of the remaining blocks at its four sides.
pub fn cone_setback(pit: Ground, block: Block) -> Int {
  var flattest = block.setback
  for other in pit.blocks {
    step = (other.spot.x - block.spot.x, other.spot.y - block.spot.y, other.spot.z - block.spot.z)
    if [(1, 0, 0), (-1, 0, 0), (0, 1, 0), (0, -1, 0)].has(step) {
      flattest = max(flattest, other.setback)
    }
  }

  flattest
}

pub fn in_cone(grid: Grid, apex: Spot, setback: Int, spot: Spot) -> Bool {
  x = F64((spot.x - apex.x) * grid.x_metres.units)
  y = F64((spot.y - apex.y) * grid.y_metres.units)
  rise = spot.z - apex.z
  rise > 0 and 10.0 * (x * x + y * y).sqrt() <= F64(rise * setback)
}

pub fn needs(pit: Ground, lower: Block, upper: Block) -> Bool {
  in_cone(pit.grid, lower.spot, cone_setback(pit, lower), upper.spot)
}

pub fn needed(pit: Ground, targets: [Size]) -> List<Size> {
  var found = Set.of(targets), waiting = copy targets
  while waiting.pop() is some(lower) {
    (apex, setback) = (pit.blocks[lower].spot, cone_setback(pit, pit.blocks[lower]))
    for upper, block in pit.blocks {
      if in_cone(pit.grid, apex, setback, block.spot) and not found.has(upper) {
        found.add(upper)
        waiting.push(upper)
      }
    }
  }

  found.keys().sorted()
}

// ## Totals

fn tally(blocks: [Block]) -> Tally {
  Tally {
    blocks: blocks.size,
    tonnes: blocks.sum(block => ground.Tonnes(block.tonnes)),
    value: blocks.sum(block => ground.Money(block.value)),
  }
}

pub fn totals_of(pit: Ground, indexes: [Size]) -> Totals {
  blocks = indexes.map(at => pit.blocks[at])
  Totals {
    all: tally(blocks),
    ore: tally(blocks.filter(block => block.value > 0)),
    waste: tally(blocks.filter(block => block.value <= 0)),
  }
}

// ## The grid's edge

pub fn on_edge(pit: Ground, indexes: [Size]) -> Int {
  var edge = Set<Size>()
  for at in indexes {
    Spot { x, y, .. } = pit.blocks[at].spot
    for (place, count) in [(x, pit.grid.x_count), (y, pit.grid.y_count)] {
      if count > 1 and [0, count - 1].has(place) { edge.add(at) }
    }
  }

  edge.size
}

// Tries each cell just beyond the grid's sides. All are moved along by one, since none can be
// at -1.
pub fn past_edge(pit: Ground, indexes: [Size]) -> Bool {
  beyond = rim(pit.grid)
  indexes.any(at => {
    (apex, setback) = (moved_along(pit.blocks[at].spot), cone_setback(pit, pit.blocks[at]))
    beyond.any(spot => in_cone(pit.grid, apex, setback, spot))
  })
}

pub fn moved_along(spot: Spot) -> Spot { Spot { x: spot.x + 1, y: spot.y + 1, z: spot.z } }

pub fn rim(grid: Grid) -> List<Spot> {
  var spots = List<Spot>()
  for z in 0..grid.z_count {
    for y in -1..=grid.y_count {
      for x in -1..=grid.x_count {
        sides = [(x, grid.x_count), (y, grid.y_count)]
        if sides.any(((place, count)) => count > 1 and (place == -1 or place == count)) {
          spots.push(Spot { x: x + 1, y: y + 1, z })
        }
      }
    }
  }

  spots
}

// ## Roads

pub fn is_trapped(pit: Ground, targets: [Size]) -> Bool {
  needed(pit, targets).any(at => pit.blocks[at].is_protected)
}

pub fn is_below(lower: Spot, upper: Spot) -> Bool {
  lower.x == upper.x and lower.y == upper.y and lower.z < upper.z
}

pub fn is_under_road(pit: Ground, spot: Spot) -> Bool {
  pit.blocks.any(upper => upper.is_protected and is_below(spot, upper.spot))
}

// Whether `chain` leads from a target to the lowest protected block that's needed, and each of its
// blocks needs the next.
pub fn is_true_chain(pit: Ground, targets: [Size], chain: [Spot]) -> Bool {
  links = chain.filter_map(spot => pit.blocks.find_where(block => block.spot == spot))
  taken = needed(pit, targets)
  lowest = taken.first_where(at => pit.blocks[at].is_protected) else return false
  links.size == chain.size
    and targets.has(links[0])
    and links[links.size - 1] == lowest
    and every i in 1..links.size { needs(pit, pit.blocks[links[i - 1]], pit.blocks[links[i]]) }
}

// ## Pockets
// A pocket is a list of its blocks, from the highest down.

pub fn touches(a: Spot, b: Spot) -> Bool {
  (a.x - b.x).abs() + (a.y - b.y).abs() + (a.z - b.z).abs() == 1
}

pub fn pockets(pit: Ground) -> List<List<Size>> {
  var all = List<List<Size>>()
  for at, block in pit.blocks {
    if block.value <= 0 { continue }
    joined = all.filter(pocket => pocket.any(other => touches(pit.blocks[other].spot, block.spot)))
    all.retain(pocket => not joined.has(pocket))
    all.insert(0, [at] + joined.flat_map(pocket => copy pocket).sorted().reversed())
  }

  all
}

pub fn worth(pit: Ground, chosen: [List<Size>]) -> Worth {
  targets = chosen.flat_map(pocket => copy pocket)
  (ore, waste) = (totals_of(pit, targets).ore, totals_of(pit, needed(pit, targets)).waste)
  Worth { ore, waste, value: ore.value + waste.value }
}

// Tries every set. A set's subsets come before it, so the first of the best is the smallest.
pub fn best_pockets(pit: Ground, all: [List<Size>]) -> List<List<Size>> {
  free = all.filter(pocket => not is_trapped(pit, pocket))
  var winner = List<List<Size>>(), most = ground.Money(0)
  for bits in 0..1 << free.size {
    var chosen = List<List<Size>>()
    for index, pocket in free {
      if ((bits >> index) & 1) == 1 { chosen.push(pocket) }
    }

    value = worth(pit, chosen).value
    if value > most {
      winner = chosen
      most = value
    }
  }

  winner
}

pub fn verdict(pit: Ground, pocket: List<Size>, winners: [List<Size>]) -> Verdict {
  if is_trapped(pit, pocket) { return :trapped }
  if worth(pit, [pocket]).value > 0 { return :pays_alone }
  if winners.has(pocket) { :pays_together } else { :does_not_pay }
}

// ## The best pit

pub fn is_off_lease(pit: Ground, lease: Lease?, indexes: [Size]) -> Bool {
  Lease { x_from, x_to, y_from, y_to } = lease else return false
  spots = indexes.map(at => pit.blocks[at].spot)
  spots.any(spot => spot.x < x_from or spot.x > x_to or spot.y < y_from or spot.y > y_to)
}

pub fn can_be_dug(pit: Ground, lease: Lease?, set: List<Size>) -> Bool {
  needed(pit, set) == set and not is_trapped(pit, set) and not is_off_lease(pit, lease, set)
}

// Lists all that each block needs, and gives ore nothing if it needs a road or leaves the lease.
// It borrows the report's search, which the real best pit doesn't use.
pub fn best_pit(pit: Ground, lease: Lease? = none, percent: Int = 100) -> List<Size> {
  all = List.filled_by(pit.blocks.size, at => Size(at))
  lists = all.map(at => needed(pit, [at]).map(upper => u32(upper)))
  values = all.map(at => {
    is_free = lists[at].all(upper => not pit.blocks[upper].is_protected)
      and not is_off_lease(pit, lease, lists[at].map(upper => Size(upper)))
    cents = pit.blocks[at].value.units
    if cents <= 0 { cents * 100 } else if is_free { cents * percent } else { 0 }
  })

  set = closure.best(lists, values)
  all.filter(at => set[at])
}
