// Which pockets pay alone, which pay only together, and which are trapped under a road.
//
// A set of pockets is worth its own ore, less the cost of the waste that it needs. Other ore that
// comes out on the way counts as nothing, or a pocket would seem to pay just by lying under a rich
// one.
import graph { UnionFind }
import json { Json }
import ./choosing { Choice }
import ./columns { column_of }
import ./ground { Ground, Money, needed_is_taken }
import ./plans
import ./pockets { Pocket }
import ./totals { Figure, Measure, Tally, Totals }

pub data Worth is Json { ore: Tally, waste: Tally, value: Money }

// Whether it has the targets' own ore, and all the waste that they take.
pub spec fn Worth.is_of(self, ground: Ground, targets: [Size]) -> Bool {
  @value.units == @ore.value.units + @waste.value.units and every measure: Measure {
    @ore.get(measure) == targets.sum(at => Figure { rock: :ore, measure }.at(ground, at))
      and @waste.get(measure) == Figure { rock: :waste, measure }.sum_where(
        ground,
        ground.blocks.size,
        at => ground.takes(targets, at),
      )
  }
}

pub type Verdict = pays_alone | pays_together | does_not_pay | trapped
pub Verdict is Json

pub spec fn Verdict.pays(self) -> Bool { self is :pays_alone | :pays_together }

// A trapped pocket has a chain, and its `alone` is what it would be worth if no road were there.
pub data Appraised { verdict: Verdict, alone: Worth, past_edge: Bool, chain: List<Size>? }

pub spec fn Appraised.is_of(self, ground: Ground, targets: [Size]) -> Bool {
  is_judged(ground, targets, @verdict, @alone)
    and @past_edge == ground.is_past_edge(at => ground.takes(targets, at))
    and (@chain is not none) == (@verdict is :trapped)
    and if @chain is some(chain) { plans.is_chain_to_road(ground, targets, chain) }
}

// Whether a pocket is trapped just if it needs a protected block, and otherwise pays alone just if
// it's worth more than nothing.
pub spec fn is_judged(ground: Ground, targets: [Size], verdict: Verdict, alone: Worth) -> Bool {
  alone.is_of(ground, targets)
    and (verdict is :trapped) == plans.is_trapped(ground, targets)
    and (verdict is :pays_alone) == (verdict is not :trapped and alone.value > 0)
}

// Pockets that share waste and pay together, of which at least one doesn't pay alone. `saving` is
// the cost that they avoid by digging that waste once, or none if that's too large for Money.
pub data Group { members: List<Size>, together: Worth, saving: Money? }

// Whether its members are different pockets, whose worth is `together` and is more than nothing.
pub spec fn Group.pays(self, ground: Ground, pockets: [Pocket]) -> Bool {
  are_among(@members, pockets.size)
    and @together.is_of(ground, blocks_of(pockets, @members))
    and @together.value > 0
}

spec fn are_among(members: [Size], count: Int) -> Bool {
  every j in 0..members.size {
    members[j] < count and every i in 0..j { members[i] < members[j] }
  }
}

spec fn blocks_of(pockets: [Pocket], members: [Size]) -> [Size] {
  members.flat_map(member => if member < pockets.size { pockets[member].blocks } else { [] })
}

// `pockets` are in the order that they were given, and a group's members are indexes in it.
pub data Appraisal { pockets: List<Appraised>, groups: List<Group> }

pub fn appraise(ground: Ground, pockets: [Pocket]) -> Appraisal {
  claim result.pockets.size == pockets.size
  claim every index in 0..pockets.size {
    result.pockets[index].is_of(ground, pockets[index].blocks)
  }

  claim choosing.is_best(ground, pockets, result.pockets.map(pocket => pocket.verdict.pays()))
  claim every group in result.groups {
    group.pays(ground, pockets)
      and every member in group.members { result.pockets[member].verdict.pays() }
  }

  claim every index in 0..pockets.size {
    if result.pockets[index].verdict is :pays_together {
      any group in result.groups { group.members.has(index) }
    }
  }

  var appraised = List<Appraised>(), choice = Choice(ground)
  for done, pocket in pockets {
    invariant appraised.size == done
      and choice.ground == ground
      and choice.pockets == pockets[..done]
    invariant every index in 0..done {
      appraised[index].is_of(ground, pockets[index].blocks)
        and appraised[index].verdict is not :pays_together
    }

    dug = ground.needed_for(pocket.blocks)
    found = appraise_alone(ground, pocket.blocks, dug)
    choice.add(pocket, dug, found.verdict is not :trapped)
    appraised.push(found)
  }

  is_best = choice.best()
  prove every index in 0..pockets.size {
    if appraised[index].verdict is :pays_alone { is_best[index] }
  } by {
    worth_is_value_alone(appraised[index].alone, ground, pockets[index].blocks)
    choosing.paying_alone_is_best(ground, pockets, is_best, index)
  }

  for done in 0..pockets.size {
    if is_best[done] and appraised[done].verdict is :does_not_pay {
      appraised[done].verdict = :pays_together
    }
  }

  prove appraised.map(pocket => pocket.verdict.pays()) == is_best
  groups = groups_of(ground, pockets, appraised, sharing_sets(choice, is_best))
  Appraisal { pockets: appraised, groups }
}

fn appraise_alone(ground: Ground, targets: [Size], dug: [Size]) -> Appraised {
  proved require ground.is_needed_for(targets, dug)
  claim result.is_of(ground, targets) and result.verdict is not :pays_together

  proof needed_is_taken(ground, targets, dug, ground.blocks.size)
  alone = worth_of(ground, targets, Totals.taken(ground, targets, dug))
  chain = plans.chain_to_road(ground, targets, dug)
  verdict = verdict_alone(alone, chain is not none)
  Appraised { verdict, alone, past_edge: ground.indexes_are_past_edge(dug), chain }
}

fn verdict_alone(worth: Worth, is_trapped: Bool) -> Verdict {
  if is_trapped { :trapped } else if worth.value > 0 { :pays_alone } else { :does_not_pay }
}

fn worth_of(ground: Ground, targets: [Size], taken: Totals) -> Worth {
  proved require taken.is_sum_where(ground, at => ground.takes(targets, at))
  claim result.is_of(ground, targets)

  own = Totals.of_indexes(ground, targets)
  prove every measure: Measure {
    own.ore.get(measure) == own.get(Figure { rock: :ore, measure })
      and taken.waste.get(measure) == taken.get(Figure { rock: :waste, measure })
  }

  Worth { ore: own.ore, waste: taken.waste, value: own.ore.value + taken.waste.value }
}

proof fn worth_is_value_alone(worth: Worth, ground: Ground, targets: [Size]) {
  require worth.is_of(ground, targets)
  claim worth.value.units == choosing.value_alone(ground, targets)
}

// ## Groups

// Makes a group of each set that has a pocket which only pays together.
fn groups_of(
  ground: Ground,
  pockets: [Pocket],
  appraised: [Appraised],
  sets: [List<Size>],
) -> List<Group> {
  proved require appraised.size == pockets.size
    and every set in sets { are_among(set, pockets.size) }
  claim every group in result { group.pays(ground, pockets) and sets.has(group.members) }
  claim every set in sets {
    if any member in set { appraised[member].verdict is :pays_together } {
      any group in result { group.members == set }
    }
  }

  var groups = List<Group>()
  for members in sets {
    if not members.any(member => appraised[member].verdict is :pays_together) { continue }
    together = worth_together(ground, pockets, members)
    if together.value <= 0 { panic("each part of the best set pays") }
    saving = saving_of(together.value, members.map(member => appraised[member].alone.value))
    groups.push(Group { members, together, saving })
  }

  groups
}

// Asks for the group's plan afresh, so that its figures don't rest on the search.
fn worth_together(ground: Ground, pockets: [Pocket], members: [Size]) -> Worth {
  proved require are_among(members, pockets.size)
  claim result.is_of(ground, blocks_of(pockets, members))

  targets = members.flat_map(member => copy pockets[member].blocks)
  :planned(plan) = plans.plan(ground, targets) else panic("no member of a group is trapped")
  worth_of(ground, targets, plan.totals)
}

// This counts shared waste once for each pocket, so it can be more than the whole pit's cost.
fn saving_of(together: Money, alone: [Money]) -> Money? {
  claim if result is some(saving) {
    saving.units == together.units - alone.sum(value => value.units)
  }

  cents = i128(together.units) - alone.sum(value => i128(value.units))
  Money.units(try Int.of(cents))
}

// Splits the best pockets into sets that share no cost. Two that pay for anything in one column
// both pay for its highest cost.
fn sharing_sets(choice: Choice, is_best: [Bool]) -> List<List<Size>> {
  claim every set in result {
    are_among(set, is_best.size) and every member in set { is_best[member] }
  }

  claim every index in 0..is_best.size {
    if is_best[index] {
      any set in result { set.has(index) }
    }
  }

  var sets = UnionFind(), best = List<Size>(), first_payers = Map<Size, Size>()
  for pocket in 0..is_best.size {
    invariant are_among(best, pocket)
    invariant every index in 0..pocket { best.has(index) == is_best[index] }

    if not is_best[pocket] { continue }
    best.push(pocket)
    for at in choice.lowest_costs(pocket) {
      _ = sets.union(pocket, first_payers.get_or_insert(column_of(choice.ground, at), pocket))
    }
  }

  var roots = List<Int>()
  for pocket in 0..is_best.size { roots.push(sets.find(pocket)) }
  best.group_by(pocket => roots[pocket]).values()
}
