import ./model
import ./samples { at, section }

test "a target inside another's cone has no digging of its own" {
  pit = section([".....", ".2...", "..9.."])
  shares = divide(pit, [[at(pit, 1, 1)], [at(pit, 2, 0)]])
  expect shares.of_targets.map(share => (share.alone.all.blocks, share.own.all.blocks))
    == [(4, 0), (9, 5)]
  expect shares.shared.all.blocks == 4
}

fn model_tonnes(pit: Ground, targets: [Size]) -> Int {
  model.needed(pit, targets).sum(index => pit.blocks[index].tonnes.units)
}

test "the shares add up, and dropping a target saves its own" (pit_seed: u64, target_seed: u64) {
  pit = samples.random_pit(pit_seed)
  targets = samples.random_targets(pit, target_seed)
  shares = divide(pit, targets.map(target => [target]))
  whole = model_tonnes(pit, targets)
  expect shares.shared.all.tonnes.units + shares.of_targets.sum(share => share.own.all.tonnes.units)
    == whole

  for index, share in shares.of_targets {
    others = targets[..index] + targets[index + 1..]
    expect share.alone.all.tonnes.units == model_tonnes(pit, [targets[index]])
    expect share.own.all.tonnes.units == whole - model_tonnes(pit, others)
  }
}
