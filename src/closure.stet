// Finds the most valuable set of nodes that has everything its nodes need (a maximum closure).
//
// Nodes with a gain pay the losses of the nodes that they need, by Dinic's maximum flow. When no
// more can be paid, the best set is the nodes with money left and all that they can reach.
// graph's own `max_flow` has 32-bit capacities, which can't hold a pocket's value in cents.
import graph { Graph }

// Returns a flag for each node. If several sets are worth the most, it's the smallest of them.
pub fn best(needs: Graph, values: [Int]) -> List<Bool> {
  require values.size == needs.node_count

  var payments = Payments { balances: copy values, received: List.filled(values.size, []) }
  loop {
    levels = payments.levels(needs)
    can_pay = any node in 0..values.size {
      levels[node] is not none and payments.balances[node] < 0
    }

    if not can_pay { return levels.map(level => level is not none) }

    var next_steps = List.filled(values.size, 0)
    for node in 0..values.size {
      while payments.balances[node] > 0 {
        path = payments.path_to_loss(needs, levels, edit next_steps, node) else break
        payments.pay_along(needs, next_steps, path)
      }
    }
  }
}

data Payment { from: Size, amount: Int }

// Money takes a step either to a node that's needed, without limit, or back to a node that has paid
// this one, up to what that paid. A node's steps are numbered with the first kind first.
type Payments { balances: List<Int>, received: List<List<Payment>> }

fn Payments.step_count(self, needs: Graph, node: Size) -> Int {
  needs.successors(node).size + @received[node].size
}

// Returns where a step leads, unless it's back along a payment that has all been returned.
fn Payments.step(self, needs: Graph, node: Size, step: Int) -> Size? {
  needed = needs.successors(node)
  if step < needed.size { return needed[step] }
  payment = @received[node][step - needed.size]
  if payment.amount > 0 { payment.from } else { none }
}

// Returns how many steps each node is from one that has money, or none if it can't be reached.
fn Payments.levels(self, needs: Graph) -> List<u32?> {
  var levels: List<u32?> = List.filled(@balances.size, none), queue = Deque<(Size, u32)>()
  for node, balance in @balances {
    if balance > 0 {
      levels[node] = 0
      queue.push_back((node, 0))
    }
  }

  while queue.pop_front() is some((node, level)) {
    for step in 0..@step_count(needs, node) {
      if @step(needs, node, step) is some(next) and levels[next] is none {
        levels[next] = level + 1
        queue.push_back((next, level + 1))
      }
    }
  }

  levels
}

// Returns a path that rises a level at each step, to a node with a loss. `next_steps` skips the
// steps that have led nowhere, and is left at those of the path.
fn Payments.path_to_loss(
  self,
  needs: Graph,
  levels: [u32?],
  edit next_steps: [Int],
  start: Size,
) -> List<Size>? {
  var path: List<Size> = [start]
  loop {
    node = try path.last()
    if @balances[node] < 0 { return path }

    if next_steps[node] == @step_count(needs, node) {
      _ = path.pop()
      next_steps[try path.last()] += 1
    } else if @step(needs, node, next_steps[node]) is some(next)
        and levels[next] == u32(path.size) {
      path.push(next)
    } else {
      next_steps[node] += 1
    }
  }
}

// Moves as much as it can from the path's first node to its last.
fn Payments.pay_along(edit self, needs: Graph, steps: [Int], path: [Size]) {
  (first, last) = (path[0], path[path.size - 1])
  var amount = min(@balances[first], -@balances[last])
  for node in path[..path.size - 1] {
    back = steps[node] - needs.successors(node).size
    if back >= 0 { amount = min(amount, @received[node][back].amount) }
  }

  @balances[first] -= amount
  @balances[last] += amount
  for position, node in path[..path.size - 1] {
    back = steps[node] - needs.successors(node).size
    if back >= 0 {
      @received[node][back].amount -= amount
    } else {
      @pay(node, path[position + 1], amount)
    }
  }
}

fn Payments.pay(edit self, from: Size, to: Size, amount: Int) {
  if edit @received[to].first_where(payment => payment.from == from) is some(earlier) {
    earlier.amount += amount
  } else {
    @received[to].push(Payment { from, amount })
  }
}
