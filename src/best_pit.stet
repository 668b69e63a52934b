// The most valuable pit that can be dug. A pit is a set, with a flag for each block.
import ./flag_sets { is_in, is_part_of, worth }
import ./funding
import ./geometry { max_cells }
import ./ground { Block, Ground }
import ./leases { Lease, is_on_lease }
import ./totals { Totals }

// `freed` are the blocks whose roads are taken to be gone. A cone doesn't stop at the lease's line.
pub spec fn can_be_dug(ground: Ground, lease: Lease, freed: [Bool], set: [Bool]) -> Bool {
  ground.flags_have_whole_cones(set) and every at in 0..set.size {
    if set[at] { may_take(lease, ground.blocks[at], is_in(freed, at)) }
  }
}

spec fn may_take(lease: Lease, block: Block, is_freed: Bool) -> Bool {
  is_on_lease(lease, block.spot) and (not block.is_protected or is_freed)
}

pub type Percent = Int where 1 <= it <= 100

// In hundredths of a cent, so that nothing is rounded. Ore counts for `percent` of its value.
pub spec fn value_of(ground: Ground, percent: Percent, set: [Bool]) -> Int {
  range_list(0, ground.blocks.size).sum(at => {
    cents = if is_in(set, at) { ground.blocks[at].value.units } else { 0 }
    if cents > 0 { cents * percent } else { cents * 100 }
  })
}

// Whether `pit` can be dug, and each other set that can is either worth less or has all of it.
pub spec fn is_best(
  ground: Ground,
  lease: Lease,
  freed: [Bool],
  percent: Percent,
  pit: [Bool],
) -> Bool {
  opaque
  can_be_dug(ground, lease, freed, pit) and every set: List<Bool> {
    if can_be_dug(ground, lease, freed, set) {
      value_of(ground, percent, set) <= value_of(ground, percent, pit)
        and if value_of(ground, percent, set) == value_of(ground, percent, pit) {
          is_part_of(pit, set)
        }
    }
  }
}

pub type BestPit {
  pub readonly ground: read Ground,
  pub readonly lease: Lease,
  pub readonly percent: Percent,
  pub readonly flags: List<Bool>,
  weights: List<Int>,
}
  claim can_be_dug(@ground, @lease, [], @flags) and is_best(@ground, @lease, [], @percent, @flags)
  claim are_weights(@ground, @lease, [], @percent, @weights)
    and funding.is_best(@ground, @weights, @flags)

pub fn BestPit.new(ground: Ground, lease: Lease) -> BestPit {
  claim result.ground == ground and result.lease == lease and result.percent == 100

  weights = ground.blocks.map(block => weight(block, lease, 100))
  flags = funding.best(ground, weights)
  proof heaviest_is_best(ground, lease, [], 100, weights, flags)
  BestPit { ground, lease, percent: 100, flags, weights }
}

// The pit at a lower percent lies inside this one, which makes it quicker to find.
pub fn BestPit.at(self, percent: Percent) -> BestPit {
  require percent <= @percent
  claim result.ground == @ground and result.lease == @lease
  claim result.percent == percent and is_part_of(result.flags, @flags)

  best_inside(@ground, @lease, percent, @weights, @flags)
}

// What's known of the blocks that moving some roads would add.
pub data Gain { totals: Totals, past_edge: Bool }

// Whether the best pit without the roads on `freed` has all of `pit`, and `gain` is the rest of it.
pub spec fn is_gain(ground: Ground, lease: Lease, freed: [Bool], pit: [Bool], gain: Gain) -> Bool {
  any larger: List<Bool> {
    is_best(ground, lease, freed, 100, larger)
      and is_part_of(pit, larger)
      and gain.totals.is_sum_where(ground, at => is_in(larger, at) and not is_in(pit, at))
      and gain.past_edge == ground.is_past_edge(at => is_in(larger, at) and not is_in(pit, at))
  }
}

// The pit without those roads is found first, since the real one lies inside it.
pub fn with_gain(ground: Ground, lease: Lease, freed: [Bool]) -> (BestPit, Gain) {
  from ground
  require freed.size == ground.blocks.size
  claim result.0.ground == ground and result.0.lease == lease and result.0.percent == 100
  claim is_gain(ground, lease, freed, result.0.flags, result.1)

  richer = List.filled_by(freed.size, at => weight(ground.blocks[at], lease, 100, freed[at]))
  larger = funding.best(ground, richer)
  proof heaviest_is_best(ground, lease, freed, 100, richer, larger)
  pit = best_inside(ground, lease, 100, richer, larger)
  added = List.filled_by(freed.size, at => larger[at] and not pit.flags[at])
  (
    pit,
    Gain { totals: Totals.of_flags(ground, added), past_edge: ground.flags_are_past_edge(added) },
  )
}

fn best_inside(
  ground: Ground,
  lease: Lease,
  percent: Percent,
  richer: [Int],
  outer: List<Bool>,
) -> BestPit {
  from ground
  proved require richer.size == ground.blocks.size and funding.is_best(ground, richer, outer)
  proved require every at in 0..richer.size {
    weight(ground.blocks[at], lease, percent) <= richer[at]
  }

  claim result.ground == ground and result.lease == lease
  claim result.percent == percent and is_part_of(result.flags, outer)

  weights = ground.blocks.map(block => weight(block, lease, percent))
  flags = funding.best_inside(ground, weights, richer, outer)
  proof heaviest_is_best(ground, lease, [], percent, weights, flags)
  BestPit { ground, lease, percent, flags, weights }
}

// The weight of the richest ore, in hundredths of a cent.
const heaviest = 1_000_000_000 * 100 * 100

// What a block counts for in the search. One that's under a road or off the lease costs more than
// the rest of a grid could earn.
fn weight(block: Block, lease: Lease, percent: Percent, is_freed: Bool = false) -> Int {
  if (block.is_protected and not is_freed) or not lease.has(block.spot) {
    return -max_cells * heaviest
  }

  block.value.units * if block.is_ore() { percent } else { 100 }
}

spec fn are_weights(
  ground: Ground,
  lease: Lease,
  freed: [Bool],
  percent: Percent,
  weights: [Int],
) -> Bool {
  weights.size == ground.blocks.size and every at in 0..weights.size {
    weights[at] == weight(ground.blocks[at], lease, percent, is_in(freed, at))
  }
}

proof fn heaviest_is_best(
  ground: Ground,
  lease: Lease,
  freed: [Bool],
  percent: Percent,
  weights: [Int],
  pit: List<Bool>,
) {
  require are_weights(ground, lease, freed, percent, weights), funding.is_best(ground, weights, pit)
  claim can_be_dug(ground, lease, freed, pit) and is_best(ground, lease, freed, percent, pit)

  // A set with a block that has to stay is worth less than nothing.
  nothing = ground.blocks.map(_ => false)
  prove ground.flags_have_whole_cones(nothing) and worth(weights, nothing) == 0
  prove every at in 0..pit.size {
    if pit[at] { may_take(lease, ground.blocks[at], is_in(freed, at)) }
  } by {
    worth_is_bounded(weights, pit, at, weights.size)
  }

  prove every set: List<Bool> {
    if can_be_dug(ground, lease, freed, set) {
      worth(weights, set) == value_of(ground, percent, set)
    }
  }
}

// The other blocks can only add so much to the one at `at`.
proof fn worth_is_bounded(values: [Int], set: [Bool], at: Int, end: Int) {
  require is_in(set, at), at < values.size, 0 <= end <= values.size
  require every value in values { value <= heaviest }
  claim worth(values[..end], set)
    <= end * heaviest + if at < end { values[at] - heaviest } else { 0 }

  if end > 0 { worth_is_bounded(values, set, at, end - 1) }
}
