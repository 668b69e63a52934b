import random
import ./samples { at, section }

// Finds every block in a cone, and then wants none of those again.
fn take_cone(edit tree: Candidates, lower: Size, edit taken: Set<Size>) -> List<Size> {
  var found = List<Size>(), cursor = Cursor()
  while tree.find(lower, edit cursor, upper => not taken.has(upper)) is some(upper) {
    found.push(upper)
    taken.add(upper)
  }

  found
}

test "a search stays at a block for as long as it's wanted, and starts with the top bench" {
  pit = section([".  ", " . ", " 9 "])
  var tree = Candidates(pit, [0, 1, 2]), cursor = Cursor()
  for _ in 0..2 { expect tree.find(0, edit cursor, _ => true) == at(pit, 0, 2) }
  expect tree.find(0, edit cursor, upper => upper != at(pit, 0, 2)) == at(pit, 1, 1)
  expect tree.find(0, edit cursor, _ => false) is none
}

test "each search finds just what a slow model says is left in its cone" (seed: u64) {
  pit = samples.random_pit(seed)
  var rng = random.new(seed), order = List.filled_by(pit.blocks.size, index => Size(index))
  rng.shuffle(edit order)
  held = order.filter(_ => rng.below(4) > 0)
  var tree = Candidates(pit, held), taken = Set<Size>()
  for lower in order {
    expected = held.filter(upper => {
      not taken.has(upper) and samples.model_needs(pit, pit.blocks[lower], pit.blocks[upper])
    })

    expect take_cone(edit tree, lower, edit taken).sorted() == expected.sorted()
  }
}
