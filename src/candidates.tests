import random
import ./model
import ./samples { at, section }

test "a search stays at a block until that's raised, and starts with the nearest bench" {
  pit = section([".", ".", "9"])
  var tree = Candidates(pit, [0, 1, 2]), cursor = Cursor()
  tree.raise(0)
  for z in [1, 2] {
    for _ in 0..2 { expect tree.find(0, edit cursor) == at(pit, 0, z) }
    tree.raise(at(pit, 0, z))
  }

  expect tree.find(0, edit cursor) is none
}

test "each search finds just what a slow model says is in its cone, with a lower label" (
  seed: u64,
) {
  pit = samples.random_pit(seed)
  var rng = random.new(seed), order = List.filled_by(pit.blocks.size, index => Size(index))
  rng.shuffle(edit order)
  held = order.filter(_ => rng.below(4) > 0)
  var tree = Candidates(pit, held), labels = List.filled(pit.blocks.size, 0)
  for lower in held + held {
    tree.raise(lower)
    labels[lower] += 1
    var expected = List<Size>(), found = List<Size>(), cursor = Cursor()
    for upper in held {
      if not model.needs(pit, pit.blocks[lower], pit.blocks[upper]) { continue }
      expected.grow_by(max(labels[lower] - labels[upper], 0), upper)
      labels[upper] = max(labels[upper], labels[lower])
    }

    while tree.find(lower, edit cursor) is some(upper) {
      found.push(upper)
      tree.raise(upper)
    }

    expect found.sorted() == expected.sorted()
  }
}
