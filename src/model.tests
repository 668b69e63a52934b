// A slow model of totals, pockets and verdicts, written from README.md's words. A pocket is a list
// of its blocks, from the highest down.
import ./appraisal { Verdict, Worth }
import ./closure
import ./geometry { Grid, Spot }
import ./ground { Block, Ground }
import ./leases { Lease }
import ./samples { model_needed }
import ./totals { Tally, Totals }

fn tally(blocks: [Block]) -> Tally {
  Tally {
    blocks: blocks.size,
    tonnes: blocks.sum(block => ground.Tonnes(block.tonnes)),
    value: blocks.sum(block => ground.Money(block.value)),
  }
}

pub fn totals_of(pit: Ground, indexes: [Size]) -> Totals {
  blocks = indexes.map(at => pit.blocks[at])
  Totals {
    all: tally(blocks),
    ore: tally(blocks.filter(block => block.value > 0)),
    waste: tally(blocks.filter(block => block.value <= 0)),
  }
}

pub fn on_edge(pit: Ground, indexes: [Size]) -> Int {
  var edge = Set<Size>()
  for at in indexes {
    Spot { x, y, .. } = pit.blocks[at].spot
    for (place, count) in [(x, pit.grid.x_count), (y, pit.grid.y_count)] {
      if count > 1 and [0, count - 1].has(place) { edge.add(at) }
    }
  }

  edge.size
}

// Tries each cell just beyond the grid's sides. All are moved along by one, since none can be
// at -1.
pub fn past_edge(pit: Ground, indexes: [Size]) -> Bool {
  beyond = rim(pit.grid)
  indexes.any(at => {
    (apex, setback) = (moved_along(pit.blocks[at].spot), samples.model_cone(pit, pit.blocks[at]))
    beyond.any(spot => samples.model_in_cone(pit.grid, apex, setback, spot))
  })
}

pub fn moved_along(spot: Spot) -> Spot { Spot { x: spot.x + 1, y: spot.y + 1, z: spot.z } }

pub fn rim(grid: Grid) -> List<Spot> {
  var spots = List<Spot>()
  for z in 0..grid.z_count {
    for y in -1..=grid.y_count {
      for x in -1..=grid.x_count {
        sides = [(x, grid.x_count), (y, grid.y_count)]
        if sides.any(((place, count)) => count > 1 and (place == -1 or place == count)) {
          spots.push(Spot { x: x + 1, y: y + 1, z })
        }
      }
    }
  }

  spots
}

pub fn touches(a: Spot, b: Spot) -> Bool {
  (a.x - b.x).abs() + (a.y - b.y).abs() + (a.z - b.z).abs() == 1
}

pub fn pockets(pit: Ground) -> List<List<Size>> {
  var all = List<List<Size>>()
  for at, block in pit.blocks {
    if block.value <= 0 { continue }
    joined = all.filter(pocket => pocket.any(other => touches(pit.blocks[other].spot, block.spot)))
    all.retain(pocket => not joined.has(pocket))
    all.insert(0, [at] + joined.flat_map(pocket => copy pocket).sorted().reversed())
  }

  all
}

pub fn worth(pit: Ground, chosen: [List<Size>]) -> Worth {
  targets = chosen.flat_map(pocket => copy pocket)
  (ore, waste) = (totals_of(pit, targets).ore, totals_of(pit, model_needed(pit, targets)).waste)
  Worth { ore, waste, value: ore.value + waste.value }
}

pub fn is_trapped(pit: Ground, targets: [Size]) -> Bool {
  model_needed(pit, targets).any(at => pit.blocks[at].is_protected)
}

pub fn is_below(lower: Spot, upper: Spot) -> Bool {
  lower.x == upper.x and lower.y == upper.y and lower.z < upper.z
}

pub fn is_under_road(pit: Ground, spot: Spot) -> Bool {
  pit.blocks.any(upper => upper.is_protected and is_below(spot, upper.spot))
}

// Tries every set. A set's subsets come before it, so the first of the best is the smallest.
pub fn best(pit: Ground, all: [List<Size>]) -> List<List<Size>> {
  free = all.filter(pocket => not is_trapped(pit, pocket))
  var winner = List<List<Size>>(), most = ground.Money(0)
  for bits in 0..1 << free.size {
    var chosen = List<List<Size>>()
    for index, pocket in free {
      if ((bits >> index) & 1) == 1 { chosen.push(pocket) }
    }

    value = worth(pit, chosen).value
    if value > most {
      winner = chosen
      most = value
    }
  }

  winner
}

pub fn verdict(pit: Ground, pocket: List<Size>, winners: [List<Size>]) -> Verdict {
  if is_trapped(pit, pocket) { return :trapped }
  if worth(pit, [pocket]).value > 0 { return :pays_alone }
  if winners.has(pocket) { :pays_together } else { :does_not_pay }
}

// Whether `chain` leads from a target to the lowest protected block that's needed, and each of its
// blocks needs the next.
pub fn is_true_chain(pit: Ground, targets: [Size], chain: [Spot]) -> Bool {
  links = chain.filter_map(spot => pit.blocks.find_where(block => block.spot == spot))
  needed = model_needed(pit, targets)
  lowest = needed.first_where(at => pit.blocks[at].is_protected) else return false
  links.size == chain.size
    and targets.has(links[0])
    and links[links.size - 1] == lowest
    and every i in 1..links.size {
      samples.model_needs(pit, pit.blocks[links[i - 1]], pit.blocks[links[i]])
    }
}

pub fn is_off_lease(pit: Ground, lease: Lease?, indexes: [Size]) -> Bool {
  Lease { x_from, x_to, y_from, y_to } = lease else return false
  spots = indexes.map(at => pit.blocks[at].spot)
  spots.any(spot => spot.x < x_from or spot.x > x_to or spot.y < y_from or spot.y > y_to)
}

// Lists all that each block needs, and gives ore nothing if it needs a road or leaves the lease.
pub fn best_pit(pit: Ground, lease: Lease? = none, percent: Int = 100) -> List<Size> {
  all = List.filled_by(pit.blocks.size, at => Size(at))
  needs = all.map(at => model_needed(pit, [at]).map(upper => u32(upper)))
  values = all.map(at => {
    is_free = needs[at].all(upper => not pit.blocks[upper].is_protected)
      and not is_off_lease(pit, lease, needs[at].map(upper => Size(upper)))
    cents = pit.blocks[at].value.units
    if cents <= 0 { cents * 100 } else if is_free { cents * percent } else { 0 }
  })

  set = closure.best(needs, values)
  all.filter(at => set[at])
}
