// Whoever needs a block needs all those straight above it. So in each column, a pocket only has to
// be linked to the lowest block that it must pay for.
import ./closure
import ./flag_sets { is_in }
import ./geometry { Spot }
import ./ground { Ground, needed_is_taken }

pub fn column_of(ground: Ground, at: Size) -> Size {
  claim result == column(ground, at)

  Spot { x, y, .. } = ground.blocks[at].spot
  y * ground.grid.x_count + x
}

fn column_count(ground: Ground) -> Size { ground.grid.x_count * ground.grid.y_count }

pub spec fn has_cost(ground: Ground, at: Int) -> Bool {
  0 <= at < ground.blocks.size and ground.blocks[at].value < 0
}

spec fn column(ground: Ground, at: Int) -> Int {
  opaque
  if 0 <= at < ground.blocks.size {
    ground.blocks[at].spot.y * ground.grid.x_count + ground.blocks[at].spot.x
  } else {
    -1
  }
}

// Whether both blocks have a cost, and `lower` is `upper` or lies straight under it.
spec fn is_under(ground: Ground, lower: Int, upper: Int) -> Bool {
  has_cost(ground, lower)
    and has_cost(ground, upper)
    and lower <= upper
    and column(ground, lower) == column(ground, upper)
}

// Whether `links` are only to blocks that `at` needs, and lead on to each cost above it.
pub spec fn are_links_of(ground: Ground, at: Int, links: [u32]) -> Bool {
  (every next in links { ground.needs(at, next) }) and every upper in 0..ground.blocks.size {
    if at < upper and is_under(ground, at, upper) {
      any next in links { at < next and is_under(ground, next, upper) }
    }
  }
}

// Links each block that has a cost to the next such block above it.
pub fn links_upward(ground: Ground) -> List<List<u32>> {
  claim result.size == ground.blocks.size
  claim every at in 0..result.size { are_links_of(ground, at, result[at]) }

  var lowest: List<Size?> = List.filled(column_count(ground), none)
  var above = List.filled(ground.blocks.size, List<u32>())
  for at, block in reverse ground.blocks {
    // The blocks that have been passed are linked, and `lowest` has each column's latest cost.
    invariant every done in at..above.size { are_links_of(ground, done, above[done]) }
    invariant every place in 0..lowest.size {
      if lowest[place] is some(low) {
        low >= at and has_cost(ground, low) and column(ground, low) == place
      }
    }

    invariant every done in at..above.size {
      if has_cost(ground, done) {
        lowest.get(column(ground, done)) is some(some(low)) and low <= done
      }
    }

    if block.value >= 0 { continue }
    if replace(edit lowest[column_of(ground, at)], at) is some(next) {
      proof needs_what_is_straight_above(ground, at, next)
      above[at] = [u32(next)]
    }
  }

  above
}

// Whether `links` are only to blocks that the targets take, and lie under each cost that they take.
pub spec fn are_lowest_costs(ground: Ground, targets: [Size], links: [u32]) -> Bool {
  (every low in links { ground.takes(targets, low) }) and every at in 0..ground.blocks.size {
    if ground.takes(targets, at) and has_cost(ground, at) {
      any low in links { is_under(ground, low, at) }
    }
  }
}

pub fn lowest_costs(ground: Ground, targets: ProofOnly<[Size]>, dug: [Size]) -> List<u32> {
  proved require ground.is_needed_for(targets, dug)
  claim are_lowest_costs(ground, targets, result)

  proof needed_is_taken(ground, targets, dug, ground.blocks.size)
  var lowest = List<u32>(), is_found = List.filled(column_count(ground), false)
  for done, at in dug {
    invariant every low in lowest { dug[..done].has(low) and has_cost(ground, low) }
    invariant every place in 0..is_found.size {
      if is_found[place] {
        any low in lowest { column(ground, low) == place }
      }
    }

    invariant every i in 0..done {
      if has_cost(ground, dug[i]) {
        any low in lowest { is_under(ground, low, dug[i]) }
      }
    }

    if ground.blocks[at].value < 0 and not replace(edit is_found[column_of(ground, at)], true) {
      lowest.push(u32(at))
    }
  }

  lowest
}

proof fn needs_what_is_straight_above(ground: Ground, lower: Int, upper: Int) {
  require lower < upper, is_under(ground, lower, upper)
  claim ground.needs(lower, upper)

  // Blocks in one column differ only in height, so the upper is on the axis of the lower's cone.
  (a, b) = (ground.blocks[lower].spot, ground.blocks[upper].spot)
  prove a.y == b.y and a.x == b.x
}

// The shortcut loses nothing: a closed set that has a pocket's links has every cost that it takes.
pub proof fn links_reach_every_cost(
  ground: Ground,
  needs: [List<u32>],
  set: [Bool],
  targets: [Size],
  links: [u32],
) {
  require needs.size >= ground.blocks.size, closure.is_closed(needs, set)
  require every at in 0..ground.blocks.size { are_links_of(ground, at, needs[at]) }
  require are_lowest_costs(ground, targets, links), every low in links { is_in(set, low) }
  claim every at in 0..ground.blocks.size {
    if ground.takes(targets, at) and has_cost(ground, at) { is_in(set, at) }
  } by {
    if links.first_where(low => is_under(ground, low, at)) is some(low) {
      climb(ground, needs, set, low, at)
    }
  }
}

proof fn climb(ground: Ground, needs: [List<u32>], set: [Bool], lower: Int, upper: Int) {
  require needs.size >= ground.blocks.size, closure.is_closed(needs, set)
  require every at in 0..ground.blocks.size { are_links_of(ground, at, needs[at]) }
  require is_under(ground, lower, upper), is_in(set, lower)
  decreases upper - lower
  claim is_in(set, upper)

  if needs[lower].first_where(next => lower < next and is_under(ground, next, upper))
      is some(next) {
    climb(ground, needs, set, next, upper)
  }
}
