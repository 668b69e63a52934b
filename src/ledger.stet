// The payments that a search records, and the sums over them that show its answer to be the best.
// closure.stet and funding.stet both use these terms, but share no code that runs.
import ./flag_sets { is_in }

pub type Amount = Int where it >= 0
pub data Payment { from: Size, amount: Amount }

// `received` has the payments that each node has had. This is what `set` had from outside.
pub spec fn inflow(received: [List<Payment>], set: [Bool]) -> Int {
  range_list(0, received.size)
    .sum(to => if is_in(set, to) { from_outside(received[to], set) } else { 0 })
}

spec fn from_outside(payments: [Payment], set: [Bool]) -> Int {
  payments.sum(payment => if is_in(set, payment.from) { 0 } else { Int(payment.amount) })
}

pub proof fn inflow_changes(before: [List<Payment>], after: [List<Payment>], at: Int, set: [Bool]) {
  require before.size == after.size, 0 <= at < before.size
  require every node in 0..before.size { node == at or before[node] == after[node] }
  claim inflow(after, set)
    == inflow(before, set)
      + if is_in(set, at) {
        from_outside(after[at], set) - from_outside(before[at], set)
      } else {
        0
      }
}

// What comes in is never negative, and it's 0 just if no payment comes from outside.
pub proof fn inflow_is_a_cost(received: [List<Payment>], set: [Bool]) {
  claim inflow(received, set) >= 0
  claim (inflow(received, set) == 0) == every to in 0..received.size {
    if is_in(set, to) {
      every payment in received[to] { payment.amount == 0 or is_in(set, payment.from) }
    }
  }
}
