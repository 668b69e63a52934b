// Finds the most valuable set of nodes that has everything its nodes need (a maximum closure). This
// is the search behind the report on pockets (README.md, "The two searches").
//
// Nodes with a gain pay the losses of the nodes that they need, by Dinic's maximum flow. When no
// more can be paid, the best set is the nodes with money left and all that they can reach.
// graph's own `max_flow` has 32-bit capacities, which can't hold a pocket's value in cents.
part closure_lemmas

import ./flag_sets { is_in, is_no_better, worth, worth_changes }
import ./ledger { Payment, inflow, inflow_changes, inflow_is_a_cost }

// `needs` lists the nodes that each node needs, and a set has a flag for each node.
pub spec fn is_closed(needs: [List<u32>], set: [Bool]) -> Bool {
  set.size == needs.size and every node in 0..set.size {
    if set[node] {
      every next in needs[node] { is_in(set, next) }
    }
  }
}

// Returns a flag for each node. If several sets are worth the most, it's the smallest of them.
pub fn best(needs: [List<u32>], values: [Int]) -> List<Bool> {
  require values.size == needs.size
  claim is_closed(needs, result)
  claim every set: List<Bool> {
    if is_closed(needs, set) { is_no_better(values, set, result) }
  }

  received = List.filled(values.size, List<Payment>())
  var payments = Payments { needs, values, balances: copy values, received }
  loop {
    levels = payments.levels()
    can_pay = any node in 0..values.size {
      levels[node] is not none and payments.balances[node] < 0
    }

    if not can_pay {
      reached = levels.map(level => level is not none)
      prove every set: List<Bool> {
        if is_closed(needs, set) { is_no_better(values, set, reached) }
      } by {
        settled_set_is_best(payments, reached, set)
      }

      return reached
    }

    var next_steps = List.filled(values.size, 0)
    for node in 0..values.size {
      while payments.balances[node] > 0 {
        path = payments.path_to_loss(levels, edit next_steps, node) else break
        payments.pay_along(next_steps, path)
      }
    }
  }
}

// Money takes a step either to a node that's needed, without limit, or back to a node that has paid
// this one, up to what that paid. A node's steps are numbered with the first kind first.
type Payments {
  needs: [List<u32>],
  values: [Int],
  balances: List<Int>,
  received: List<List<Payment>>,
}
  claim @values.size == @needs.size
    and @balances.size == @needs.size
    and @received.size == @needs.size
  // Payments only go to nodes that are needed.
  claim every to in 0..@received.size {
    every payment in @received[to] {
      payment.from < @needs.size and any next in @needs[payment.from] { next == to }
    }
  }
  // So none leaves a closed set, whose balances are its values plus what has come in from outside.
  claim every set: List<Bool> {
    if is_closed(@needs, set) {
      worth(@balances, set) == worth(@values, set) + inflow(@received, set)
    }
  }

// Whether `set` has every node with money, and no step leads out of it.
spec fn Payments.is_settled(self, set: [Bool]) -> Bool {
  @balances.size == @needs.size
    and @received.size == @needs.size
    and set.size == @needs.size
    and every node in 0..@needs.size {
      if set[node] { @steps_stay_in(set, node) } else { @balances[node] <= 0 }
    }
}

spec fn Payments.steps_stay_in(self, set: [Bool], node: Int) -> Bool {
  0 <= node < @needs.size
    and node < @received.size
    and (every next in @needs[node] { is_in(set, next) })
    and every payment in @received[node] { payment.amount == 0 or is_in(set, payment.from) }
}

spec fn flags(levels: [u32?]) -> [Bool] { levels.map(level => level is not none) }

fn Payments.step_count(self, node: Size) -> Int { @needs[node].size + @received[node].size }

// Returns where a step leads, unless it's back along a payment that has all been returned.
fn Payments.step(self, node: Size, step: Int) -> Size? {
  needed = @needs[node]
  if step < needed.size { return needed[step] }
  payment = @received[node][step - needed.size]
  if payment.amount > 0 { payment.from } else { none }
}

// Returns how many steps each node is from one that has money, or none if it can't be reached.
fn Payments.levels(self) -> List<u32?> {
  claim result.size == @needs.size and @is_settled(flags(result))
  claim @are_forced(result)

  var levels: List<u32?> = List.filled(@balances.size, none), queue = List<(Size, u32)>()
  for node, balance in @balances {
    invariant levels.size == @needs.size and is_queued(levels, queue) and @are_forced(levels)

    if balance > 0 {
      levels[node] = 0
      queue.push((node, 0))
    }
  }

  var searched = 0
  while searched < queue.size {
    invariant levels.size == @needs.size and is_queued(levels, queue) and @are_forced(levels)
    invariant every done in 0..@needs.size { @balances[done] <= 0 or levels[done] is not none }
    invariant every i in 0..searched { @steps_stay_in(flags(levels), queue[i].0) }

    (node, level) = queue[searched]
    for step in 0..@step_count(node) {
      invariant every i in 0..searched { @steps_stay_in(flags(levels), queue[i].0) }
      invariant every i in 0..min(step, @needs[node].size) { is_in(flags(levels), @needs[node][i]) }
      invariant every i in 0..step - @needs[node].size {
        @received[node][i].amount == 0 or is_in(flags(levels), @received[node][i].from)
      }

      if @step(node, step) is some(next) and levels[next] is none {
        levels[next] = level + 1
        queue.push((next, level + 1))
      }
    }

    searched += 1
  }

  levels
}

// Whether the nodes that have a level are those in the queue.
spec fn is_queued(levels: [u32?], queue: [(Size, u32)]) -> Bool {
  (every item in queue { item.0 < levels.size and levels[item.0] is not none })
    and every node in 0..levels.size {
      levels[node] is none or any item in queue { item.0 == node }
    }
}

// Whether each node that has a level is in every settled set.
spec fn Payments.are_forced(self, levels: [u32?]) -> Bool {
  every set: List<Bool> {
    if @is_settled(set) {
      every node in 0..levels.size { levels[node] is none or is_in(set, node) }
    }
  }
}

// Returns a path that rises a level at each step, to a node with a loss. `next_steps` skips the
// steps that have led nowhere, and is left at those of the path.
fn Payments.path_to_loss(self, levels: [u32?], edit next_steps: [Int], start: Size) -> List<Size>? {
  var path: List<Size> = [start]
  loop {
    node = try path.last()
    if @balances[node] < 0 { return path }

    if next_steps[node] == @step_count(node) {
      _ = path.pop()
      next_steps[try path.last()] += 1
    } else if @step(node, next_steps[node]) is some(next) and levels[next] == u32(path.size) {
      path.push(next)
    } else {
      next_steps[node] += 1
    }
  }
}

// Moves as much as it can from the path's first node to its last.
fn Payments.pay_along(edit self, steps: [Int], path: [Size]) {
  (first, last) = (path[0], path[path.size - 1])
  var amount = min(@balances[first], -@balances[last])
  for node in path[..path.size - 1] {
    back = steps[node] - @needs[node].size
    if back >= 0 { amount = min(amount, @received[node][back].amount) }
  }

  for node in path[..path.size - 1] {
    back = steps[node] - @needs[node].size
    if back >= 0 {
      @change(node, back, -amount)
    } else {
      to = @needs[node][steps[node]]
      @change(to, @payment_index(node, to), amount)
    }
  }
}

// Returns where the payment from `from` is among those that `to` has received. It starts at 0.
fn Payments.payment_index(edit self, from: Size, to: u32) -> Size {
  proved require from < @needs.size and @needs[from].has(to)

  if @received[to].find_where(payment => payment.from == from) is some(index) { return index }
  @received[to].push(Payment { from, amount: 0 })
  prove every set: List<Bool> { inflow(@received, set) == inflow(old @received, set) } by {
    inflow_changes(old @received, @received, to, set)
  }

  @received[to].size - 1
}

// Adds to one of the payments that `to` has received, and moves that money.
fn Payments.change(edit self, to: Size, index: Size, more: Int) {
  from = @received[to][index].from
  @received[to][index].amount += more
  @balances[from] -= more
  spec between = @balances
  @balances[to] += more
  prove every set: List<Bool> {
    if is_closed(@needs, set) {
      worth(@balances, set) == worth(@values, set) + inflow(@received, set)
    }
  } by {
    worth_changes(old @balances, between, from, set)  // The money leaves one node,
    worth_changes(between, @balances, to, set)        // and reaches the other.
    inflow_changes(old @received, @received, to, set)
  }
}
