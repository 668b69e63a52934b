// Why the best set of a Choice's nodes gives the best set of pockets.
part of choosing

// The pockets of `set`, and the blocks that they take.
spec fn nodes_of(choice: Choice, set: [Bool]) -> [Bool] {
  claim result.size == choice.ground.blocks.size + set.size

  range_list(0, choice.ground.blocks.size)
      .map(at => is_taken(choice.ground, choice.pockets, set, at))
    + set
}

proof fn pockets_make_a_closed_set(choice: Choice, set: [Bool], nodes: [Bool]) {
  require is_free(choice.ground, choice.pockets, set), nodes == nodes_of(choice, set)
  claim is_closed(choice.needs, nodes)
  claim worth(choice.values, nodes) == value_of(choice.ground, choice.pockets, set)

  (ground, count) = (choice.ground, choice.ground.blocks.size)
  prove every at in 0..count { nodes[at] == is_taken(ground, choice.pockets, set, at) }
  prove every index in 0..set.size { nodes[count + index] == set[index] }
  prove every at in 0..count {
    if nodes[at] {
      every next in choice.needs[at] { is_in(nodes, next) }
    }
  }

  prove every node in count..nodes.size {
    if nodes[node] {
      every next in choice.needs[node] { is_in(nodes, next) }
    }
  } by {
    prove is_in(set, node - count)
    prove are_lowest_costs(ground, choice.pockets[node - count].blocks, choice.needs[node])
  }

  worth_splits(choice, nodes, set, set.size)
}

proof fn nodes_are_worth_no_more(choice: Choice, nodes: [Bool], set: [Bool]) {
  require is_closed(choice.needs, nodes), is_pockets_of(choice, nodes, set)
  claim worth(choice.values, nodes) <= value_of(choice.ground, choice.pockets, set)

  (ground, count) = (choice.ground, choice.ground.blocks.size)
  prove every index in 0..set.size {
    if set[index] {
      every at in 0..count {
        if ground.takes(choice.pockets[index].blocks, at) and columns.has_cost(ground, at) {
          is_in(nodes, at)
        }
      }
    }
  } by {
    columns.links_reach_every_cost(
      ground,
      choice.needs,
      nodes,
      choice.pockets[index].blocks,
      choice.needs[count + index],
    )
  }

  worth_splits(choice, nodes, set, set.size)
  prove worth_before(choice, nodes, count) <= costs(ground, choice.pockets, set)
}

spec fn is_pockets_of(choice: Choice, nodes: [Bool], set: [Bool]) -> Bool {
  set.size == choice.pockets.size and every index in 0..set.size {
    set[index]
      == (is_in(choice.are_free, index) and is_in(nodes, choice.ground.blocks.size + index))
  }
}

spec fn worth_before(choice: Choice, nodes: [Bool], end: Int) -> Int {
  range_list(0, end)
    .sum(node => if is_in(nodes, node) { choice.values.get(node) else 0 } else { 0 })
}

proof fn worth_splits(choice: Choice, nodes: [Bool], set: [Bool], end: Int) {
  require is_pockets_of(choice, nodes, set), 0 <= end <= set.size
  claim worth_before(choice, nodes, choice.ground.blocks.size + end)
    == worth_before(choice, nodes, choice.ground.blocks.size)
      + range_list(0, end).sum(index => if is_in(set, index) {
        ore_value(choice.ground, choice.pockets[index].blocks)
      } else {
        0
      })

  if end > 0 { worth_splits(choice, nodes, set, end - 1) }
}

// Digging with others never costs a pocket more than digging alone.
pub proof fn paying_alone_is_best(ground: Ground, pockets: [Pocket], winner: [Bool], index: Int) {
  require is_best(ground, pockets, winner), 0 <= index < pockets.size <= 1 << 48
  require not is_trapped(ground, pockets[index].blocks),
    value_alone(ground, pockets[index].blocks) > 0
  claim winner[index]

  if not winner[index] {
    more = winner.with_item_at(index, true)
    targets = pockets[index].blocks
    sum_differs_at(
      range_list(0, pockets.size),
      index,
      other => if is_in(more, other) { ore_value(ground, pockets[other].blocks) } else { 0 },
      other => if is_in(winner, other) { ore_value(ground, pockets[other].blocks) } else { 0 },
    )
    prove earnings(ground, pockets, more)
      == earnings(ground, pockets, winner) + ore_value(ground, targets)

    prove value_of(ground, pockets, more)
      >= value_of(ground, pockets, winner) + value_alone(ground, targets)
  }
}
