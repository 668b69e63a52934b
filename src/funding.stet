// Finds the most valuable set of blocks that has whole cones. A set has a flag for each block.
//
// As in closure.stet, blocks with a gain pay the losses of those that they need, until no more can
// be paid. But cones are far too large to list, so this works from their shapes. routing.stet
// chooses the payments, and only the time depends on how well it does.
part funding_lemmas

import ./closure {
  Amount, Payment, flags, inflow, inflow_changes, is_in, is_no_better, is_part_of, worth,
  worth_changes,
}
import ./cones { Cones }
import ./ground { Ground }
import ./routing

pub spec fn has_whole_cones(ground: Ground, set: [Bool]) -> Bool {
  set.size == ground.blocks.size and every lower in 0..set.size {
    every upper in 0..set.size {
      if set[lower] and ground.needs(lower, upper) { set[upper] }
    }
  }
}

// Whether `winner` has whole cones, and each other set that does is worth less or has all of it.
pub spec fn is_best(ground: Ground, values: [Int], winner: [Bool]) -> Bool {
  has_whole_cones(ground, winner) and every set: List<Bool> {
    if has_whole_cones(ground, set) { is_no_better(values, set, winner) }
  }
}

pub fn best(ground: Ground, values: [Int]) -> List<Bool> {
  require values.size == ground.blocks.size
  claim is_best(ground, values, result)

  search(ground, values, List.filled(values.size, true))
}

// `outer` was best when no block was worth less than it is now, so nothing outside it is searched.
pub fn best_inside(ground: Ground, values: [Int], richer: [Int], outer: List<Bool>) -> List<Bool> {
  require values.size == ground.blocks.size, richer.size == values.size
  proved require is_best(ground, richer, outer)
  proved require every at in 0..values.size { values[at] <= richer[at] }
  claim is_best(ground, values, result) and is_part_of(result, outer)

  inside = List.filled_by(values.size, at => if outer[at] { values[at] } else { 0 })
  found = search(ground, inside, outer)
  prove worth(values, found) == worth(inside, found)
  prove every set: List<Bool> {
    if has_whole_cones(ground, set) { worth(values, set) <= worth(inside, set) }
  } by {
    outside_adds_nothing(ground, values, richer, inside, outer, set, joined(outer, set))
  }

  found
}

fn search(ground: Ground, values: [Int], outer: [Bool]) -> List<Bool> {
  require values.size == ground.blocks.size
  proved require has_whole_cones(ground, outer)
  proved require every at in 0..values.size { outer[at] or values[at] <= 0 }
  claim is_best(ground, values, result) and is_part_of(result, outer)

  received = List.filled(values.size, List<Payment>())
  levels: List<u32?> = outer.map(is_inside => if is_inside { 0 } else { none })
  var funding = Funding { ground, values, balances: copy values, received, levels }
  loop {
    invariant is_part_of(flags(funding.levels), outer)

    funding.find_levels()
    can_pay = any at in 0..values.size {
      funding.levels[at] is not none and funding.balances[at] < 0
    }

    if not can_pay {
      reached = funding.levels.map(level => level is not none)
      prove every set: List<Bool> {
        if has_whole_cones(ground, set) { is_no_better(values, set, reached) }
      } by {
        settled_set_is_best(funding, reached, set)
      }

      return reached
    }

    routing.pay_round(edit funding)
  }
}

// Money goes up to a block in the payer's cone, without limit, or back down to a block that has
// paid this one, up to what that paid. A block's level is the fewest times that money has to go
// back down to reach it. Once it can't be reached it has none, and is never looked at again.
pub type Funding {
  pub readonly ground: read Ground,
  pub readonly values: [Int],
  pub readonly balances: List<Int>,
  pub readonly received: List<List<Payment>>,
  pub readonly levels: List<u32?>,
}
  claim @values.size == @ground.blocks.size
    and @balances.size == @values.size
    and @received.size == @values.size
    and @levels.size == @values.size
  // Payments only go to blocks that are needed.
  claim every to in 0..@received.size {
    every payment in @received[to] { @ground.needs(payment.from, to) }
  }
  // So none leaves a set with whole cones, whose balances are its values plus what has come in.
  claim every set: List<Bool> {
    if has_whole_cones(@ground, set) {
      worth(@balances, set) == worth(@values, set) + inflow(@received, set)
    }
  }
  claim is_settled(@ground, @balances, @received, flags(@levels))

// Whether `set` has every block with money, and no money can leave it.
spec fn is_settled(
  ground: Ground,
  balances: [Int],
  received: [List<Payment>],
  set: [Bool],
) -> Bool {
  has_whole_cones(ground, set)
    and balances.size == set.size
    and received.size == set.size
    and every at in 0..set.size {
      if set[at] { are_paid_from(received[at], set) } else { balances[at] <= 0 }
    }
}

spec fn are_paid_from(payments: [Payment], set: [Bool]) -> Bool {
  every payment in payments { payment.amount == 0 or is_in(set, payment.from) }
}

pub spec fn Funding.is_same_search(self, before: Funding) -> Bool {
  @ground == before.ground and @values == before.values and @levels == before.levels
}

// Whether each block of `blocks` is in every settled set.
spec fn Funding.are_forced(self, blocks: [Bool]) -> Bool {
  every set: List<Bool> {
    if is_settled(@ground, @balances, @received, set) { is_part_of(blocks, set) }
  }
}

fn Funding.find_levels(edit self) {
  claim @ground == old @ground and @values == old @values and @are_forced(flags(@levels))
  claim is_part_of(flags(@levels), flags(old @levels))

  @levels = @reach()
}

// Each level takes one sweep from the bottom up, which takes in whole cones.
fn Funding.reach(self) -> List<u32?> {
  claim result.size == @values.size and is_settled(@ground, @balances, @received, flags(result))
  claim @are_forced(flags(result))

  var levels: List<u32?> = List.filled(@values.size, none), above = Cones(@ground.grid)
  var can_get_money = @balances.map(balance => balance > 0)
  var waiting = List.filled_by(@values.size, at => Size(at)).filter(at => @levels[at] is not none)
  var level: u32 = 0
  loop {
    invariant @is_searched(levels, above, can_get_money)
    invariant every at in waiting { at < @values.size }
    invariant every at in 0..@values.size {
      @levels[at] is none or levels[at] is not none or waiting.has(at)
    }

    var has_grown = false
    for done, at in waiting {
      invariant @is_searched(levels, above, can_get_money)
      invariant every other in 0..@values.size {
        @levels[other] is none or levels[other] is not none or waiting.has(other)
      }

      invariant has_grown or every i in 0..done {
        not can_get_money[waiting[i]] and not above.has(@ground.blocks[waiting[i]].spot)
      }

      spot = @ground.blocks[at].spot
      if not can_get_money[at] and not above.has(spot) { continue }
      levels[at] = level
      above.add(spot, @ground.cone_setbacks[at])
      mark_payers(@received[at], edit can_get_money)
      has_grown = true
    }

    if not has_grown { return levels }
    waiting.retain(at => levels[at] is none)
    level += 1
  }
}

// Whether `above` and `can_get_money` show all the places that money can go to in one step.
spec fn Funding.is_searched(self, levels: [u32?], above: Cones, can_get_money: [Bool]) -> Bool {
  levels.size == @values.size
    and can_get_money.size == @values.size
    and above.grid == @ground.grid
    and @are_forced(flags(levels))
    and @are_forced(can_get_money)
    and (every upper in 0..levels.size {
      above.has(@ground.blocks[upper].spot)
        == any lower in 0..levels.size { levels[lower] is not none and @ground.needs(lower, upper) }
    })
    and every at in 0..levels.size {
      (can_get_money[at] or @balances[at] <= 0)
        and (levels[at] is none or are_paid_from(@received[at], can_get_money))
    }
}

fn mark_payers(payments: [Payment], edit marks: List<Bool>) {
  claim marks.size == old marks.size
  claim every at in 0..marks.size {
    marks[at]
      == ((old marks)[at] or any payment in payments { payment.amount > 0 and payment.from == at })
  }

  for payment in payments {
    if payment.amount > 0 { marks[payment.from] = true }
  }
}

// Looking only at the last payment keeps this quick for a road, which a whole pit may pay.
pub fn Funding.pay(edit self, from: Size, to: Size, amount: Amount) {
  require @levels[from] is not none, @ground.is_in_cone(from, to)
  claim @is_same_search(old self)

  if @received[to].last()?.from != from {
    @received[to].push(Payment { from, amount: 0 })
    prove every set: List<Bool> { inflow(@received, set) == inflow(old @received, set) } by {
      inflow_changes(old @received, @received, to, set)
    }
  }

  @change(to, @received[to].size - 1, amount)
}

// Returns part of one of the payments that `to` has received.
pub fn Funding.refund(edit self, to: Size, index: Size, amount: Amount) {
  require @levels[to] is not none, 0 < amount <= @received[to][index].amount
  claim @is_same_search(old self)

  @change(to, index, -amount)
}

fn Funding.change(edit self, to: Size, index: Size, more: Int) {
  proved require to < @received.size and index < @received[to].size
  proved require @levels[to] is not none and is_in(flags(@levels), @received[to][index].from)
  claim @is_same_search(old self)

  from = @received[to][index].from
  @received[to][index].amount += more
  @balances[from] -= more
  spec between = @balances
  @balances[to] += more
  prove every set: List<Bool> {
    if has_whole_cones(@ground, set) {
      worth(@balances, set) == worth(@values, set) + inflow(@received, set)
    }
  } by {
    worth_changes(old @balances, between, from, set)  // The money leaves one block,
    worth_changes(between, @balances, to, set)        // and reaches the other.
    inflow_changes(old @received, @received, to, set)
  }
}
