// Terms for claims about a set that has a flag for each of its possible members, which may be
// blocks, pockets or a graph's nodes.

pub spec fn is_in(set: [Bool], at: Int) -> Bool { 0 <= at < set.size and set[at] }

pub spec fn is_part_of(part: [Bool], whole: [Bool]) -> Bool {
  every at in 0..part.size {
    if part[at] { is_in(whole, at) }
  }
}

pub spec fn worth(values: [Int], set: [Bool]) -> Int {
  range_list(0, values.size).sum(at => if is_in(set, at) { values[at] } else { 0 })
}

// Whether `set` is worth less than `winner`, or else is worth the same and has all of it.
pub spec fn is_no_better(values: [Int], set: [Bool], winner: [Bool]) -> Bool {
  worth(values, set) <= worth(values, winner)
    and if worth(values, set) == worth(values, winner) { is_part_of(winner, set) }
}

pub proof fn worth_changes(before: [Int], after: [Int], at: Int, set: [Bool]) {
  require before.size == after.size, 0 <= at < before.size
  require every other in 0..before.size { other == at or before[other] == after[other] }
  claim worth(after, set)
    == worth(before, set) + if is_in(set, at) { after[at] - before[at] } else { 0 }
}
