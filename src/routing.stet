// Chooses the payments that funding.stet makes, much as a round of Dinic's maximum flow does. A
// path goes up within a level, or back down to the next level. If any loss can be reached, one is
// paid.
import ./candidates { Candidates, Cursor }
import ./funding { Funding }
import ./ground { Ground }

pub fn pay_round(edit funding: Funding) {
  claim funding.is_same_search(old funding)

  var round = Round(funding.ground, funding.levels)

  // Shallow ore goes first, since it has the least choice of what to pay for.
  for start in reverse 0..funding.balances.size {
    var path: List<Size> = [start]
    while funding.balances[start] > 0 and path.last() is some(end) {
      if funding.balances[end] < 0 {
        pay_along(edit funding, round.refunds, path)
        path.truncate(1)
      } else if round.step(funding, path) is some(next) {
        path.push(next)
      } else {
        round.is_dead_end[end] = true
        _ = path.pop()
      }
    }
  }
}

// Each block's `refunds` and `cursors` have passed the steps, down and up, that led nowhere.
type Round {
  by_level: List<Candidates>,
  refunds: List<Size>,
  cursors: List<Cursor>,
  is_dead_end: List<Bool>,
}

fn Round.new(ground: Ground, levels: [u32?]) -> Round {
  var members = List<List<Size>>()
  for at, reached in levels {
    level = Int(reached else continue)
    while members.size <= level { members.push([]) }
    members[level].push(at)
  }

  Round {
    by_level: members.map(blocks => Candidates(ground, blocks)),
    refunds: List.filled(levels.size, 0),
    cursors: List.filled(levels.size, Cursor()),
    is_dead_end: List.filled(levels.size, false),
  }
}

// Returns where a path can go next.
fn Round.step(edit self, funding: Funding, path: [Size]) -> Size? {
  end = path[path.size - 1]
  level = funding.levels[end] else panic("a path keeps to the blocks that money can reach")
  while funding.received[end].get(@refunds[end]) is some(payment) {
    is_onward = funding.levels[payment.from] == level + 1 and not @is_dead_end[payment.from]
    if payment.amount > 0 and is_onward { return payment.from }
    @refunds[end] += 1
  }

  // A cone that begins inside another that's at least as wide has nothing that the other lacks.
  if path is [.., last, _] and last < end {
    if funding.ground.cone_setbacks[last] >= funding.ground.cone_setbacks[end] { return none }
  }

  @by_level[level].find(end, edit @cursors[end], upper => not @is_dead_end[upper])
}

// Moves as much as it can from the path's first block to its last. Blocks are numbered from the
// bottom up, so a step to an earlier one is a refund.
fn pay_along(edit funding: Funding, refunds: [Size], path: [Size]) {
  claim funding.is_same_search(old funding)

  var amount = min(funding.balances[path[0]], -funding.balances[path[path.size - 1]])
  for step in 1..path.size {
    (from, to) = (path[step - 1], path[step])
    if to < from {
      amount = min(amount, funding.received[from][refunds[from]].amount)
    }
  }

  for step in 1..path.size {
    (from, to) = (path[step - 1], path[step])
    if to < from {
      funding.refund(from, refunds[from], amount)
    } else {
      funding.pay(from, to, amount)
    }
  }
}
