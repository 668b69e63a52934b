// Why the payments' end shows which set of blocks is best.
part of funding

// No set's balances come to more than all the money that's left. Those of `reached` come to just
// that, and nothing has come into it.
proof fn settled_set_is_best(funding: Funding, reached: List<Bool>, set: List<Bool>) {
  require is_settled(funding.ground, funding.balances, funding.received, reached)
  require has_whole_cones(funding.ground, set)
  require every at in 0..reached.size {
    if reached[at] { funding.balances[at] >= 0 }
  }

  claim worth(funding.values, set) <= worth(funding.values, reached)
  claim if worth(funding.values, set) == worth(funding.values, reached) {
    is_settled(funding.ground, funding.balances, funding.received, set)
  }

  closure.inflow_is_a_cost(funding.received, set)
  closure.inflow_is_a_cost(funding.received, reached)
  prove worth(funding.balances, set) <= worth(funding.balances, reached)
  prove every at in 0..set.size {
    if funding.balances[at] > 0 and not set[at] {
      worth(funding.balances, set) < worth(funding.balances, reached)
    }
  }
}
