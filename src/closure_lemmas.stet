// Why the payments' end shows which set is best.
part of closure

pub proof fn worth_changes(before: [Int], after: [Int], at: Int, set: [Bool]) {
  require before.size == after.size, 0 <= at < before.size
  require every node in 0..before.size { node == at or before[node] == after[node] }
  claim worth(after, set)
    == worth(before, set) + if is_in(set, at) { after[at] - before[at] } else { 0 }
}

pub proof fn inflow_changes(before: [List<Payment>], after: [List<Payment>], at: Int, set: [Bool]) {
  require before.size == after.size, 0 <= at < before.size
  require every node in 0..before.size { node == at or before[node] == after[node] }
  claim inflow(after, set)
    == inflow(before, set)
      + if is_in(set, at) {
        from_outside(after[at], set) - from_outside(before[at], set)
      } else {
        0
      }
}

// What comes in is never negative, and it's 0 just if no payment comes from outside.
pub proof fn inflow_is_a_cost(received: [List<Payment>], set: [Bool]) {
  claim inflow(received, set) >= 0
  claim (inflow(received, set) == 0) == every to in 0..received.size {
    if is_in(set, to) {
      every payment in received[to] { payment.amount == 0 or is_in(set, payment.from) }
    }
  }
}

// No set's balances come to more than all the money that's left. Those of `reached` come to just
// that, and nothing has come into it.
proof fn settled_set_is_best(payments: Payments, reached: List<Bool>, set: List<Bool>) {
  require payments.is_settled(reached), is_closed(payments.needs, set)
  require every node in 0..reached.size {
    if reached[node] { payments.balances[node] >= 0 }
  }

  claim worth(payments.values, set) <= worth(payments.values, reached)
  claim if worth(payments.values, set) == worth(payments.values, reached) {
    payments.is_settled(set)
  }

  inflow_is_a_cost(payments.received, set)
  inflow_is_a_cost(payments.received, reached)
  prove is_closed(payments.needs, reached)
  prove worth(payments.balances, set) <= worth(payments.balances, reached)
  prove every node in 0..set.size {
    if payments.balances[node] > 0 and not set[node] {
      worth(payments.balances, set) < worth(payments.balances, reached)
    }
  }
}
