import random

fn best_of(values: [Int], edges: [(Int, Int)]) -> List<Bool> {
  var needs = List.filled(values.size, List<u32>())
  for (from, to) in edges { needs[from].push(u32(to)) }
  best(needs, values)
}

test "two gains can pay for a loss that neither could alone, but breaking even isn't enough" {
  expect best_of([3, 3, -5], [(0, 2), (1, 2)]) == [true, true, true]
  expect best_of([3, 2, -5], [(0, 2), (1, 2)]) == [false, false, false]
  expect best_of([], []).is_empty()
}

test "a gain doesn't carry another that loses money" {
  expect best_of([100, 3, -5, -4], [(0, 2), (1, 2), (1, 3)]) == [true, false, true, false]
}

test "values may be too large for 32 bits" {
  expect best_of([(1 << 60) + 1, -(1 << 60)], [(0, 1)]) == [true, true]
}

test "the best set is the one found by trying them all" (seed: u64) {
  var rng = random.new(seed)
  count = 1 + rng.below(10)
  values = List.filled_by(count, _ => rng.below(21) - 10)
  edges = List.filled_by(rng.below(2 * count), _ => (Int(rng.below(count)), Int(rng.below(count))))

  // A set's subsets come before it, so the first of the best is the smallest.
  var winner = List.filled(count, false), most = 0
  for bits in 0..1 << count {
    has = List.filled_by(count, node => ((bits >> node) & 1) == 1)
    if edges.any(((from, to)) => has[from] and not has[to]) { continue }
    worth = List.filled_by(count, node => if has[node] { values[node] } else { 0 }).sum()
    if worth > most {
      winner = has
      most = worth
    }
  }

  expect best_of(values, edges) == winner
}
