import random
import ./closure
import ./model
import ./samples { drawn, section }

fn drawn_best(rows: [Str]) -> List<Text> {
  pit = section(rows)
  set = best(pit, pit.blocks.map(block => block.value.units))
  drawn(pit, samples.indexes_of(set))
}

test "blocks can pay together, but breaking even isn't enough" {
  expect drawn_best([".....", ".3.3."]) == ["#####", ".#.#."]
  expect drawn_best([".....", ".3.2."]) == [".....", "....."]
  expect drawn_best([" "]) == [" "]
}

test "rich ore doesn't carry poor ore that touches it" {
  expect drawn_best([".......", "...9...", "...1..."]) == ["..###..", "...#...", "......."]
}

test "ore pays for the wider cones of the weak rock above it" {
  expect drawn_best([".......", "  .~.  ", "   9   "]) == [".......", "  ...  ", "   .   "]
  expect drawn_best(["..1.1..", "  .~.  ", "   9   "]) == ["#######", "  ###  ", "   #   "]
}

fn expect_best_of_listed_needs(pit: Ground, values: [Int]) {
  needs = pit.blocks.map(lower => {
    List
      .filled_by(values.size, at => u32(at))
      .filter(upper => model.needs(pit, lower, pit.blocks[upper]))
  })

  expect best(pit, values) == closure.best(needs, values)
}

// Values that nearly balance make money take long paths, and small ones make ties.
test "the best set is the one found from a list of all that each block needs" (seed: u64) {
  pit = samples.random_pit(seed)
  var rng = random.new(seed)
  most = 2 + rng.below(30)
  values = pit.blocks.map(block => {
    if rng.below(2 + block.spot.z * 3) == 0 { rng.below(most) } else { -rng.below(4) }
  })

  expect_best_of_listed_needs(pit, values)
}

// Here money has to go up and back down many times to cross the pit.
test "the same goes for a long seam whose ore barely pays" (seed: u64) {
  var rng = random.new(seed)
  (length, height) = (20 + rng.below(30), 2 + rng.below(3))
  marks = List.filled_by(height, _ => List.filled_by(length, _ => "...........~ "[rng.below(13)]))
  pit = section(marks.map(row => row.utf8_lossy()).map(row => row[..]))
  fade = rng.below(7) - 3
  expect_best_of_listed_needs(pit, pit.blocks.map(block => {
    if block.spot.z > 0 { return -100 }
    100 * (height - 1) + fade * (block.spot.x - length / 2) + rng.below(60) - 20
  }))
}
