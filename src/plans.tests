import ./model
import ./samples { at, section }
import ./totals { Tally }

test "a block that two targets need counts once" {
  pit = section([".....", ".3.4."])
  (left, right) = (at(pit, 1, 0), at(pit, 3, 0))
  :planned(both) = plan(pit, [left, right, left]) else panic("nothing is protected")
  expect both.totals == Totals {
    all: Tally { blocks: 7, tonnes: 7, value: 2 },
    ore: Tally { blocks: 2, tonnes: 2, value: 7 },
    waste: Tally { blocks: 5, tonnes: 5, value: -5 },
  }
}

test "a target under a road is refused, with a block for each bench between them" {
  pit = section(["=......", ".......", ".......", "...9..9"])
  expect plan(pit, [at(pit, 6, 0), at(pit, 3, 0)])
    == :refused([at(pit, 3, 0), at(pit, 2, 1), at(pit, 1, 2), at(pit, 0, 3)])
  expect plan(pit, [at(pit, 6, 0)]) is :planned(_)
}

test "a chain may pass through weak rock, cross a gap, or be just the target" {
  weak = section(["=...", "..~.", "...9"])
  expect plan(weak, [at(weak, 3, 0)]) == :refused([at(weak, 3, 0), at(weak, 2, 1), at(weak, 0, 2)])

  gap = section(["=  ", "   ", "..9"])
  expect plan(gap, [at(gap, 2, 0)]) == :refused([at(gap, 2, 0), at(gap, 0, 2)])
  expect plan(gap, [at(gap, 0, 2)]) == :refused([at(gap, 0, 2)])
}

test "a plan agrees with a slow model" (pit_seed: u64, target_seed: u64) {
  pit = samples.random_pit(pit_seed)
  targets = samples.random_targets(pit, target_seed)
  needed = model.needed(pit, targets).map(index => pit.blocks[index])
  match plan(pit, targets) {
    :planned(made) => {
      expect made.blocks == needed and not needed.any(block => block.is_protected)
      expect made.totals.all.tonnes.units == needed.sum(block => block.tonnes.units)
    }
    :refused(chain) => {
      expect targets.has(chain[0]) and pit.blocks[chain[chain.size - 1]].is_protected
      expect model.is_true_chain(pit, targets, chain.map(index => pit.blocks[index].spot))
      for link in 1..chain.size {
        expect model.needs(pit, pit.blocks[chain[link - 1]], pit.blocks[chain[link]])
      }
    }
  }
}

test "no rock that stands beside a plan is left steeper than its rule" (seed: u64) {
  pit = samples.random_pit(seed)
  for target in 0..pit.blocks.size {
    :planned(made) = plan(pit, [target]) else continue
    left = pit.blocks.filter(block => not made.blocks.has(block))
    for taken in made.blocks {
      for wall in left {
        if wall.spot.z != taken.spot.z or not model.touches(wall.spot, taken.spot) { continue }
        expect not left.any(upper => {
          model.in_cone(pit.grid, taken.spot, wall.setback, upper.spot)
        })
      }
    }
  }
}
