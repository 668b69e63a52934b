// Finds the most valuable set of blocks that has whole cones. A set has a flag for each block. This
// is the search behind the best pit (README.md, "The two searches").
//
// Blocks with a gain pay the losses of those that they need, until no more can be paid. Cones are
// far too large to list, so this works from their shapes. pseudoflow.stet chooses the payments, and
// this checks that no more could be made.
part funding_lemmas

import ./cones { Cones }
import ./flag_sets { is_in, is_no_better, is_part_of, worth, worth_changes }
import ./ground { Ground }
import ./ledger { Amount, Payment, inflow, inflow_changes, inflow_is_a_cost }
import ./pseudoflow

// Whether `winner` has whole cones, and each other set that does is worth less or has all of it.
pub spec fn is_best(ground: Ground, values: [Int], winner: [Bool]) -> Bool {
  ground.flags_have_whole_cones(winner) and every set: List<Bool> {
    if ground.flags_have_whole_cones(set) { is_no_better(values, set, winner) }
  }
}

pub fn best(ground: Ground, values: [Int]) -> List<Bool> {
  require values.size == ground.blocks.size
  claim is_best(ground, values, result)

  search(ground, values, List.filled(values.size, true))
}

// `outer` was best when no block was worth less than it is now, so nothing outside it is searched.
pub fn best_inside(ground: Ground, values: [Int], richer: [Int], outer: List<Bool>) -> List<Bool> {
  require values.size == ground.blocks.size, richer.size == values.size
  proved require is_best(ground, richer, outer)
  proved require every at in 0..values.size { values[at] <= richer[at] }
  claim is_best(ground, values, result) and is_part_of(result, outer)

  inside = List.filled_by(values.size, at => if outer[at] { values[at] } else { 0 })
  found = search(ground, inside, outer)
  prove worth(values, found) == worth(inside, found)
  prove every set: List<Bool> {
    if ground.flags_have_whole_cones(set) { worth(values, set) <= worth(inside, set) }
  } by {
    outside_adds_nothing(ground, values, richer, inside, outer, set, joined(outer, set))
  }

  found
}

fn search(ground: Ground, values: [Int], outer: [Bool]) -> List<Bool> {
  require values.size == ground.blocks.size
  proved require ground.flags_have_whole_cones(outer)
  proved require every at in 0..values.size { outer[at] or values[at] <= 0 }
  claim is_best(ground, values, result) and is_part_of(result, outer)

  received = List.filled(values.size, List<Payment>())
  var funding = Funding { ground, values, balances: copy values, received, reached: outer }

  // Before any payment, money reaches only the ore and what it needs. Leaving out the rest of the
  // pit gives the pseudoflow less to search.
  funding.narrow()
  pseudoflow.pay_all(edit funding)

  // What the unspent money reaches now is the answer, so long as none of it has a loss left to pay.
  funding.narrow()
  can_pay = any at in 0..values.size { funding.reached[at] and funding.balances[at] < 0 }
  if can_pay { panic("pseudoflow pays every loss that money can reach") }

  prove every set: List<Bool> {
    if ground.flags_have_whole_cones(set) { is_no_better(values, set, funding.reached) }
  } by {
    settled_set_is_best(funding, funding.reached, set)
  }

  funding.reached
}

// Money goes up to a block in the payer's cone, without limit, or back down to a block that has
// paid this one, up to what that paid. It can't get to a block that isn't `reached`, so such a
// block is never looked at again.
pub type Funding {
  pub readonly ground: read Ground,
  pub readonly values: [Int],
  pub readonly balances: List<Int>,
  received: List<List<Payment>>,
  pub readonly reached: List<Bool>,
}
  claim @values.size == @ground.blocks.size
    and @balances.size == @values.size
    and @received.size == @values.size
    and @reached.size == @values.size
  // Payments only go to blocks that are needed.
  claim every to in 0..@received.size {
    every payment in @received[to] { @ground.needs(payment.from, to) }
  }
  // So none leaves a set with whole cones, whose balances are its values plus what has come in.
  claim every set: List<Bool> {
    if @ground.flags_have_whole_cones(set) {
      worth(@balances, set) == worth(@values, set) + inflow(@received, set)
    }
  }
  claim is_settled(@ground, @balances, @received, @reached)

// Whether `set` has every block with money, and no money can leave it.
spec fn is_settled(
  ground: Ground,
  balances: [Int],
  received: [List<Payment>],
  set: [Bool],
) -> Bool {
  ground.flags_have_whole_cones(set)
    and balances.size == set.size
    and received.size == set.size
    and every at in 0..set.size {
      if set[at] { are_paid_from(received[at], set) } else { balances[at] <= 0 }
    }
}

spec fn are_paid_from(payments: [Payment], set: [Bool]) -> Bool {
  every payment in payments { payment.amount == 0 or is_in(set, payment.from) }
}

pub spec fn Funding.is_same_search(self, before: Funding) -> Bool {
  @ground == before.ground and @values == before.values and @reached == before.reached
}

// Whether each block of `blocks` is in every settled set.
spec fn Funding.are_forced(self, blocks: [Bool]) -> Bool {
  every set: List<Bool> {
    if is_settled(@ground, @balances, @received, set) { is_part_of(blocks, set) }
  }
}

// Shrinks `reached` to the blocks that money can get to, after the payments so far.
fn Funding.narrow(edit self) {
  claim @ground == old @ground and @values == old @values and @are_forced(@reached)
  claim is_part_of(@reached, old @reached)

  @reached = @reach()
}

// A sweep from the bottom up takes in whole cones. Each time that money goes back down takes
// another.
fn Funding.reach(self) -> List<Bool> {
  claim result.size == @values.size and is_settled(@ground, @balances, @received, result)
  claim @are_forced(result)

  var found = List.filled(@values.size, false), above = Cones(@ground.grid)
  var can_get_money = @balances.map(balance => balance > 0)
  var waiting = List.filled_by(@values.size, at => Size(at)).filter(at => @reached[at])
  loop {
    invariant @is_searched(found, above, can_get_money)
    invariant every at in waiting { at < @values.size }
    invariant every at in 0..@values.size { not @reached[at] or found[at] or waiting.has(at) }

    var has_grown = false
    for done, at in waiting {
      invariant @is_searched(found, above, can_get_money)
      invariant every other in 0..@values.size {
        not @reached[other] or found[other] or waiting.has(other)
      }

      invariant has_grown or every i in 0..done {
        not can_get_money[waiting[i]] and not above.has(@ground.blocks[waiting[i]].spot)
      }

      spot = @ground.blocks[at].spot
      if not can_get_money[at] and not above.has(spot) { continue }
      found[at] = true
      above.add(spot, @ground.cone_setbacks[at])
      mark_payers(@received[at], edit can_get_money)
      has_grown = true
    }

    if not has_grown { return found }
    waiting.retain(at => not found[at])
  }
}

// Whether `above` and `can_get_money` show all the places that money can go to in one step.
spec fn Funding.is_searched(self, found: [Bool], above: Cones, can_get_money: [Bool]) -> Bool {
  found.size == @values.size
    and can_get_money.size == @values.size
    and above.grid == @ground.grid
    and @are_forced(found)
    and @are_forced(can_get_money)
    and (every upper in 0..found.size {
      above.has(@ground.blocks[upper].spot)
        == any lower in 0..found.size { found[lower] and @ground.needs(lower, upper) }
    })
    and every at in 0..found.size {
      (can_get_money[at] or @balances[at] <= 0)
        and (not found[at] or are_paid_from(@received[at], can_get_money))
    }
}

fn mark_payers(payments: [Payment], edit marks: List<Bool>) {
  claim marks.size == old marks.size
  claim every at in 0..marks.size {
    marks[at]
      == ((old marks)[at] or any payment in payments { payment.amount > 0 and payment.from == at })
  }

  for payment in payments {
    if payment.amount > 0 { marks[payment.from] = true }
  }
}

pub fn Funding.pay(edit self, from: Size, to: Size, amount: Amount) {
  require @reached[from], @ground.is_in_cone(from, to)
  claim @is_same_search(old self)

  @received[to].push(Payment { from, amount })
  @balances[from] -= amount
  spec between = @balances
  @balances[to] += amount
  prove every set: List<Bool> {
    if @ground.flags_have_whole_cones(set) {
      worth(@balances, set) == worth(@values, set) + inflow(@received, set)
    }
  } by {
    worth_changes(old @balances, between, from, set)  // The money leaves one block,
    worth_changes(between, @balances, to, set)        // and reaches the other.
    inflow_changes(old @received, @received, to, set)
  }
}
