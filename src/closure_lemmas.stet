// Why the payments' end shows which set is best.
part of closure

// No set's balances come to more than all the money that's left. Those of `reached` come to just
// that, and nothing has come into it.
proof fn settled_set_is_best(payments: Payments, reached: List<Bool>, set: List<Bool>) {
  require payments.is_settled(reached), is_closed(payments.needs, set)
  require every node in 0..reached.size {
    if reached[node] { payments.balances[node] >= 0 }
  }

  claim worth(payments.values, set) <= worth(payments.values, reached)
  claim if worth(payments.values, set) == worth(payments.values, reached) {
    payments.is_settled(set)
  }

  inflow_is_a_cost(payments.received, set)
  inflow_is_a_cost(payments.received, reached)
  prove is_closed(payments.needs, reached)
  prove worth(payments.balances, set) <= worth(payments.balances, reached)
  prove every node in 0..set.size {
    if payments.balances[node] > 0 and not set[node] {
      worth(payments.balances, set) < worth(payments.balances, reached)
    }
  }
}
