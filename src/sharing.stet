// How a plan's digging divides among its targets.
import json { Json }
import ./ground { Ground }
import ./totals { Figure, Totals }

// `alone` is the plan for just this target. `own` is the part of it that no other target needs, so
// it's what dropping the target would take off the whole.
pub data Share is Json { alone: Totals, own: Totals }

// `shared` is what several targets need. With each target's `own`, it adds up to the whole plan.
pub data Shares { of_targets: List<Share>, shared: Totals }

pub spec fn is_taken(ground: Ground, targets: [List<Size>], at: Int) -> Bool {
  any target in targets { ground.takes(target, at) }
}

spec fn is_own(ground: Ground, targets: [List<Size>], index: Int, at: Int) -> Bool {
  0 <= index < targets.size
    and every other in 0..targets.size { ground.takes(targets[other], at) == (other == index) }
}

spec fn is_shared(ground: Ground, targets: [List<Size>], at: Int) -> Bool {
  any first in 0..targets.size {
    any second in 0..targets.size {
      first != second and ground.takes(targets[first], at) and ground.takes(targets[second], at)
    }
  }
}

// Whether each of the shares is the exact sum over the blocks that belong in it.
pub spec fn are_exact(
  ground: Ground,
  targets: [List<Size>],
  shares: [Share],
  shared: Totals,
) -> Bool {
  shares.size == targets.size
    and shared.is_sum_where(ground, at => is_shared(ground, targets, at))
    and every index in 0..targets.size {
      shares[index].alone.is_sum_where(ground, at => ground.takes(targets[index], at))
        and shares[index].own.is_sum_where(ground, at => is_own(ground, targets, index, at))
    }
}

// Takes the blocks of each target.
pub fn divide(ground: Ground, targets: [List<Size>]) -> Shares {
  claim are_exact(ground, targets, result.of_targets, result.shared)
  claim every figure: Figure {
    result.of_targets.sum(share => share.own.get(figure)) + result.shared.get(figure)
      == figure.sum_where(ground, ground.blocks.size, at => is_taken(ground, targets, at))
  }

  (alone, needed_by) = trace_each(ground, targets)
  var shares = alone.map(totals => Share { alone: totals, own: Totals {} }), shared = Totals {}
  for end, block in ground.blocks {
    invariant shares.size == targets.size
    invariant every index in 0..targets.size { shares[index].alone == alone[index] }
    invariant every figure: Figure {
      shared.get(figure) == figure.sum_where(ground, end, at => is_shared(ground, targets, at))
    }

    invariant every index in 0..targets.size {
      every figure: Figure {
        shares[index].own.get(figure)
          == figure.sum_where(ground, end, at => is_own(ground, targets, index, at))
      }
    }

    invariant every figure: Figure {
      shares.sum(share => share.own.get(figure)) + shared.get(figure)
        == figure.sum_where(ground, end, at => is_taken(ground, targets, at))
    }

    prove needed_by[end].is_right(ground, targets, targets.size, end)
    prove is_shared(ground, targets, end) == (needed_by[end] is :several)
    prove every index in 0..targets.size {
      is_own(ground, targets, index, end) == (needed_by[end] is :one(only) and only == index)
    }

    match needed_by[end] {
      :nobody => {}
      :one(index) => shares[index].own.add(block)
      :several => shared.add(block)
    }
  }

  Shares { of_targets: shares, shared }
}

type NeededBy = nobody | one(Size) | several

// Whether this says which of the first `count` targets take the block at `at`.
spec fn NeededBy.is_right(
  self,
  ground: Ground,
  targets: [List<Size>],
  count: Int,
  at: Int,
) -> Bool {
  0 <= count <= targets.size and match self {
    :nobody => every index in 0..count { not ground.takes(targets[index], at) }
    :one(only) => only < count
      and every index in 0..count { ground.takes(targets[index], at) == (index == only) }
    :several => is_shared(ground, targets, at)
  }
}

// Returns each target's totals alone, and who needs each block.
fn trace_each(ground: Ground, targets: [List<Size>]) -> (List<Totals>, List<NeededBy>) {
  claim result.0.size == targets.size and result.1.size == ground.blocks.size
  claim every index in 0..targets.size {
    result.0[index].is_sum_where(ground, at => ground.takes(targets[index], at))
  }

  claim every at in 0..ground.blocks.size {
    result.1[at].is_right(ground, targets, targets.size, at)
  }

  var alone = List<Totals>(), needed_by = List.filled(ground.blocks.size, NeededBy.nobody)
  for index, target in targets {
    invariant alone.size == index and needed_by.size == ground.blocks.size
    invariant every done in 0..index {
      alone[done].is_sum_where(ground, at => ground.takes(targets[done], at))
    }

    invariant every at in 0..ground.blocks.size {
      needed_by[at].is_right(ground, targets, index, at)
    }

    dug = ground.needed_for(target)
    alone.push(Totals.taken(ground, target, dug))
    prove every at in 0..ground.blocks.size {
      if dug.has(at) {
        needed_by[at].with_also(index).is_right(ground, targets, index + 1, at)
      }
    } by {
      one_more_taker(ground, targets, needed_by[at], index, at)
    }

    mark(edit needed_by, dug, index)
  }

  (alone, needed_by)
}

fn mark(edit needed_by: [NeededBy], dug: [Size], index: Size) {
  proved require every j in 0..dug.size {
    every i in 0..j { dug[i] < dug[j] }
  }

  claim every at in 0..needed_by.size {
    needed_by[at]
      == if dug.has(at) { (old needed_by)[at].with_also(index) } else { (old needed_by)[at] }
  }

  for next in dug { needed_by[next] = needed_by[next].with_also(index) }
}

fn NeededBy.with_also(self, index: Size) -> NeededBy {
  if self is :nobody { :one(index) } else { :several }
}

proof fn one_more_taker(
  ground: Ground,
  targets: [List<Size>],
  was: NeededBy,
  index: Size,
  at: Int,
) {
  require index < targets.size, was.is_right(ground, targets, index, at)
  require ground.takes(targets[index], at)
  claim was.with_also(index).is_right(ground, targets, index + 1, at)

  if was is :one(first) { prove ground.takes(targets[first], at) }
}
