import ./pockets as finder
import ./samples { section }

fn appraise_all(pit: Ground) -> Appraisal { appraise(pit, finder.find(pit).all) }

// On one bench, pockets are listed from the right.
fn verdicts(rows: [Str]) -> List<Verdict> {
  appraise_all(section(rows)).pockets.map(pocket => pocket.verdict)
}

test "two pockets that lose alone pay together" {
  found = appraise_all(section([".......", ".......", "..7.7.."]))
  expect found.pockets.all(pocket => pocket.verdict is :pays_together and pocket.alone.value == -1)
  [group] = found.groups else panic("there's one group")
  expect group.members == [0, 1] and group.together.waste.blocks == 12
  expect group.together.value == 2 and group.saving == 4
}

test "breaking even doesn't pay" {
  expect verdicts(["...", ".3."]) == [:does_not_pay]
  expect verdicts([".......", ".......", "..6.6.."]) == [:does_not_pay, :does_not_pay]
}

test "three pockets may pay where no two do" {
  expect verdicts([".........", ".........", "..6.6.5.."]) == List.filled(3, Verdict.pays_together)
}

test "a rich pocket helps a neighbour only if that covers its own digging" {
  expect verdicts([".....", ".9.3."]) == [:pays_together, :pays_alone]
  expect verdicts([".....", ".9.2."]) == [:does_not_pay, :pays_alone]
  expect verdicts(["99999", ".....", "..1.."]) == [:pays_alone, :does_not_pay]
}

test "a trapped pocket helps nobody" {
  expect verdicts(["=....", ".9.3."]) == [:does_not_pay, :trapped]
}

test "pockets that share nothing are in different groups" {
  found = appraise_all(section(["..........", ".3.3..3.3."]))
  expect found.groups.map(group => copy group.members) == [[0, 1], [2, 3]]
}

fn model_value(pit: Ground, chosen: [Pocket]) -> Int {
  targets = chosen.flat_map(pocket => copy pocket.blocks)
  costs = samples.model_needed(pit, targets).sum(at => min(pit.blocks[at].value.units, 0))
  targets.sum(at => pit.blocks[at].value.units) + costs
}

fn model_is_trapped(pit: Ground, pocket: Pocket) -> Bool {
  samples.model_needed(pit, pocket.blocks).any(at => pit.blocks[at].is_protected)
}

// Tries every set. A set's subsets come before it, so the first of the best is the smallest.
fn model_best(pit: Ground, all: [Pocket]) -> List<Pocket> {
  free = all.filter(pocket => not model_is_trapped(pit, pocket))
  var winner = List<Pocket>(), most = 0
  for bits in 0..1 << free.size {
    var chosen = List<Pocket>()
    for index, pocket in free {
      if ((bits >> index) & 1) == 1 { chosen.push(pocket) }
    }

    value = model_value(pit, chosen)
    if value > most {
      winner = chosen
      most = value
    }
  }

  winner
}

// Returns how many groups the pit has.
fn compare_with_model(pit: Ground) -> Int {
  every_pocket = finder.find(pit).all
  all = every_pocket.first_items(7)
  (found, best) = (appraise(pit, all), model_best(pit, all))
  for index, pocket in found.pockets {
    alone = model_value(pit, [all[index]])
    expected: Verdict = if model_is_trapped(pit, all[index]) {
      :trapped
    } else if alone > 0 {
      :pays_alone
    } else if best.has(all[index]) {
      :pays_together
    } else {
      :does_not_pay
    }

    expect pocket.verdict == expected and pocket.alone.value.units == alone
    if expected is :pays_together {
      expect found.groups.count(group => group.members.has(index)) == 1
    }
  }

  for group in found.groups {
    members = group.members.map(member => all[member])
    value = model_value(pit, members)
    expect group.together.value.units == value and value > 0

    // The group shares no cost with the rest of the best set.
    rest = best.filter(pocket => not members.has(pocket))
    expect value + model_value(pit, rest) == model_value(pit, best)
  }

  found.groups.size
}

test "verdicts agree with trying every set of pockets" (seed: u64) {
  _ = compare_with_model(samples.random_pit(seed))
}

test "the random pits often have pockets that pay only together" {
  set_time_limit(120s)
  expect List.filled_by(600, seed => compare_with_model(samples.random_pit(u64(seed)))).sum() >= 20
}
