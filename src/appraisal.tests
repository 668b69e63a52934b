import ./model
import ./pockets as finder
import ./samples { section }

fn appraise_all(pit: Ground) -> Appraisal { appraise(pit, finder.find(pit).all) }

// On one bench, pockets are listed from the right.
fn verdicts(rows: [Str]) -> List<Verdict> {
  appraise_all(section(rows)).pockets.map(pocket => pocket.verdict)
}

test "two pockets that lose alone pay together" {
  found = appraise_all(section([".......", ".......", "..7.7.."]))
  expect found.pockets.all(pocket => pocket.verdict is :pays_together and pocket.alone.value == -1)
  [group] = found.groups else panic("there's one group")
  expect group.members == [0, 1] and group.together.waste.blocks == 12
  expect group.together.value == 2 and group.saving == 4
}

test "breaking even doesn't pay" {
  expect verdicts(["...", ".3."]) == [:does_not_pay]
  expect verdicts([".......", ".......", "..6.6.."]) == [:does_not_pay, :does_not_pay]
}

test "three pockets may pay where no two do" {
  expect verdicts([".........", ".........", "..6.6.5.."]) == List.filled(3, Verdict.pays_together)
}

test "a rich pocket helps a neighbour only if that covers its own digging" {
  expect verdicts([".....", ".9.3."]) == [:pays_together, :pays_alone]
  expect verdicts([".....", ".9.2."]) == [:does_not_pay, :pays_alone]
  expect verdicts(["99999", ".....", "..1.."]) == [:pays_alone, :does_not_pay]
}

test "a trapped pocket helps nobody" {
  expect verdicts(["=....", ".9.3."]) == [:does_not_pay, :trapped]
}

test "pockets that share nothing are in different groups" {
  found = appraise_all(section(["..........", ".3.3..3.3."]))
  expect found.groups.map(group => copy group.members) == [[0, 1], [2, 3]]
}

// Returns how many groups the pit has.
fn compare_with_model(pit: Ground) -> Int {
  every_pocket = finder.find(pit).all
  all = every_pocket.first_items(7)
  bodies = all.map(pocket => copy pocket.blocks)
  (found, best) = (appraise(pit, all), model.best_pockets(pit, bodies))
  for index, pocket in found.pockets {
    expect pocket.verdict == model.verdict(pit, bodies[index], best)
    expect pocket.alone == model.worth(pit, [bodies[index]])
    if pocket.verdict is :pays_together {
      expect found.groups.count(group => group.members.has(index)) == 1
    }
  }

  for group in found.groups {
    members = group.members.map(member => bodies[member])
    expect group.together == model.worth(pit, members) and group.together.value > 0

    // The group shares no cost with the rest of the best set.
    rest = best.filter(pocket => not members.has(pocket))
    expect group.together.value + model.worth(pit, rest).value == model.worth(pit, best).value

    // It can't be split in two that share none.
    for bits in 1..(1 << members.size) - 1 {
      var one = List<List<Size>>(), other = List<List<Size>>()
      for index, member in members {
        if ((bits >> index) & 1) == 1 { one.push(member) } else { other.push(member) }
      }

      expect model.worth(pit, one).value + model.worth(pit, other).value < group.together.value
    }
  }

  found.groups.size
}

test "verdicts agree with trying every set of pockets" (seed: u64) {
  _ = compare_with_model(samples.random_pit(seed))
}

test "the random pits often have pockets that pay only together" {
  set_time_limit(120s)
  expect List.filled_by(600, seed => compare_with_model(samples.random_pit(u64(seed)))).sum() >= 20
}

// 2,000 pockets may each need the same 50,000 blocks, which may each cost 1,000,000,000.
test "a saving that's too large to count is left out, and doesn't stop the report" {
  expect saving_of(1, List.filled(2_000, Money(-50_000_000_000_000))) is none
  expect saving_of(1, List.filled(1_000, Money(-50_000_000_000_000))) == 50_000_000_000_000_001
}
