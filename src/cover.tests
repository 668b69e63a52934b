import ./model
import ./samples { section }

const middle: List<Spot> = [Spot { x: 1, y: 0, z: 0 }]

test "a clear look stops holding once rock is put over the dig, or its slope is flattened" {
  look = Look(section(["   .", "...."]), middle)
  expect look.standing is none
  expect look.again(section(["    ", " .. "]), middle) is none
  expect look.again(section([". ..", "...."]), middle)
    == Standing { count: 2, highest: Spot { x: 2, y: 0, z: 1 } }
  expect look.again(section(["   .", ".~.."]), middle)
    == Standing { count: 1, highest: Spot { x: 3, y: 0, z: 1 } }
}

test "a clear look stops holding once weak rock is put beside the dig" {
  (with_clay, without) = (section(["   .", "~..."]), section(["   .", " ..."]))
  expect Look(without, middle).again(with_clay, middle)
    == Standing { count: 1, highest: Spot { x: 3, y: 0, z: 1 } }
  expect Look(with_clay, middle).again(without, middle) is none
  expect is_within(without, with_clay)
}

test "looking again finds what the model does, however the pit has changed" (seed: u64, gone: u64) {
  whole = samples.random_pit(seed)
  lost = model.needed(whole, samples.random_targets(whole, gone)).map(at => whole.blocks[at])
  less = Ground.of(whole.grid, whole.blocks.filter(block => not lost.has(block)))
    else panic("they're still in order")
  (earlier, later) = each((whole, less), (less, whole))

  dug = model.needed(earlier, samples.random_targets(earlier, seed))
  spots = dug.map(at => earlier.blocks[at].spot)
  taken = spots.filter_map(spot => later.find(spot))
  expect (Look(earlier, spots).again(later, spots)?.count else 0)
    == model.needed(later, taken).size - taken.size
}
