// How a plan's digging divides among its targets.
import json { Json }
import ./ground { Ground }
import ./totals { Totals }

// `alone` is the plan for just this target. `own` is the part of it that no other target needs, so
// it's what dropping the target would take off the whole.
pub data Share is Json { alone: Totals, own: Totals }

// `shared` is what several targets need. With each target's `own`, it adds up to the whole plan.
pub data Shares { of_targets: List<Share>, shared: Totals }

type NeededBy = nobody | one(Size) | several

// Takes the blocks of each target.
pub fn divide(ground: Ground, targets: [List<Size>]) -> Shares {
  var alone = List<Totals>(), needed_by = List.filled(ground.blocks.size, NeededBy.nobody)
  for index, target in targets {
    dug = ground.needed_for(target)
    alone.push(Totals.of(ground.blocks_at(dug)))
    for at in dug {
      needed_by[at] = if needed_by[at] is :nobody { :one(index) } else { :several }
    }
  }

  var own = List.filled(targets.size, List<Size>()), shared = List<Size>()
  for at, users in needed_by {
    match users {
      :nobody => {}
      :one(index) => own[index].push(at)
      :several => shared.push(at)
    }
  }

  Shares {
    of_targets: List.filled_by(targets.size, index => Share {
      alone: alone[index],
      own: Totals.of(ground.blocks_at(own[index])),
    }),
    shared: Totals.of(ground.blocks_at(shared)),
  }
}
