// Why the payments' end shows which set of blocks is best.
part of funding

// No set's balances come to more than all the money that's left. Those of `reached` come to just
// that, and nothing has come into it.
proof fn settled_set_is_best(funding: Funding, reached: List<Bool>, set: List<Bool>) {
  require is_settled(funding.ground, funding.balances, funding.received, reached)
  require funding.ground.flags_have_whole_cones(set)
  require every at in 0..reached.size {
    if reached[at] { funding.balances[at] >= 0 }
  }

  claim worth(funding.values, set) <= worth(funding.values, reached)
  claim if worth(funding.values, set) == worth(funding.values, reached) {
    is_settled(funding.ground, funding.balances, funding.received, set)
  }

  inflow_is_a_cost(funding.received, set)
  inflow_is_a_cost(funding.received, reached)
  prove worth(funding.balances, set) <= worth(funding.balances, reached)
  prove every at in 0..set.size {
    if funding.balances[at] > 0 and not set[at] {
      worth(funding.balances, set) < worth(funding.balances, reached)
    }
  }
}

spec fn joined(a: [Bool], b: [Bool]) -> [Bool] {
  range_list(0, a.size).map(at => is_in(a, at) or is_in(b, at))
}

// If the part of `set` that's outside `outer` paid, then `outer` would have been better with it.
proof fn outside_adds_nothing(
  ground: Ground,
  values: [Int],
  richer: [Int],
  inside: [Int],
  outer: [Bool],
  set: [Bool],
  both: List<Bool>,
) {
  require is_best(ground, richer, outer),
    ground.flags_have_whole_cones(set),
    both == joined(outer, set)
  require values.size == outer.size, richer.size == outer.size, inside.size == outer.size
  require every at in 0..outer.size {
    values[at] <= richer[at] and inside[at] == if outer[at] { values[at] } else { 0 }
  }

  claim worth(values, set) <= worth(inside, set)

  prove ground.flags_have_whole_cones(both)
  prove worth(values, set) + worth(richer, outer) <= worth(inside, set) + worth(richer, both)
}
