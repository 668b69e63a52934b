// Which pockets pay alone, which pay only together, and which are trapped under a road.
//
// A set of pockets is worth its own ore, less the cost of the waste that it needs. Other ore that
// comes out on the way counts as nothing, or a pocket would seem to pay just by lying under a rich
// one.
import graph { UnionFind }
import json { Json }
import ./closure
import ./columns { column_of }
import ./ground { Ground, Money }
import ./plans
import ./pockets { Pocket }
import ./totals { Tally, Totals }

pub data Worth is Json { ore: Tally, waste: Tally, value: Money }

pub type Verdict = pays_alone | pays_together | does_not_pay | trapped
pub Verdict is Json

// A trapped pocket has a chain, and its `alone` is what it would be worth if no road were there.
pub data Appraised { verdict: Verdict, alone: Worth, chain: List<Size>? }

// Pockets that share waste and pay together, of which at least one doesn't pay alone. `saving` is
// the cost that they avoid by digging that waste once.
pub data Group { members: List<Size>, together: Worth, saving: Money }

// `pockets` are in the order that they were given, and a group's members are indexes in it.
pub data Appraisal { pockets: List<Appraised>, groups: List<Group> }

pub fn appraise(ground: Ground, pockets: [Pocket]) -> Appraisal {
  var appraised = List<Appraised>(), needs = columns.links_upward(ground)
  var values = ground.blocks.map(block => min(block.value.units, 0))

  // In `needs` and `values`, the pockets come after the blocks.
  for pocket in pockets {
    dug = ground.needed_for(pocket.blocks)
    alone = worth_of(ground, pocket.blocks, dug)
    chain = plans.chain_to_road(ground, pocket.blocks, dug)
    needs.push(
      if chain is none { columns.lowest_costs(ground, proof_only(pocket.blocks), dug) } else { [] }
    )
    values.push(if chain is none { alone.ore.value.units } else { 0 })
    appraised.push(Appraised { verdict: verdict_alone(alone, chain is not none), alone, chain })
  }

  is_best = closure.best(needs, values)
  var groups = List<Group>()
  for members in sharing_sets(ground, needs, is_best) {
    helped = members.filter(member => appraised[member].verdict is :does_not_pay)
    for member in helped { appraised[member].verdict = :pays_together }
    if not helped.is_empty() { groups.push(group_of(ground, pockets, appraised, members)) }
  }

  Appraisal { pockets: appraised, groups }
}

fn verdict_alone(worth: Worth, is_trapped: Bool) -> Verdict {
  if is_trapped { :trapped } else if worth.value > 0 { :pays_alone } else { :does_not_pay }
}

fn worth_of(ground: Ground, targets: [Size], dug: [Size]) -> Worth {
  ore = Totals.of(ground.blocks_at(targets)).ore
  waste = Totals.of(ground.blocks_at(dug)).waste
  Worth { ore, waste, value: ore.value + waste.value }
}

// Asks for the group's plan afresh, so that its figures don't rest on the search.
fn group_of(ground: Ground, pockets: [Pocket], appraised: [Appraised], members: [Size]) -> Group {
  targets = members.flat_map(member => copy pockets[member].blocks)
  :planned(plan) = plans.plan(ground, targets) else panic("no member of a group is trapped")
  ore = Totals.of(ground.blocks_at(targets)).ore
  together = Worth { ore, waste: plan.totals.waste, value: ore.value + plan.totals.waste.value }
  if together.value <= 0 { panic("each part of the best set pays") }
  saving = together.value - members.sum(member => appraised[member].alone.value)
  Group { members: copy members, together, saving }
}

// Splits the best pockets into sets that share no cost. Two that pay for anything in one column
// both pay for its highest cost.
fn sharing_sets(ground: Ground, needs: [List<u32>], is_best: [Bool]) -> List<List<Size>> {
  var sets = UnionFind(), best = List<Size>(), first_payers = Map<Size, Size>()
  for node in ground.blocks.size..needs.size {
    if not is_best[node] { continue }
    pocket = node - ground.blocks.size
    best.push(pocket)
    for at in needs[node] {
      _ = sets.union(pocket, first_payers.get_or_insert(column_of(ground, at), pocket))
    }
  }

  var by_root = Map<Int, List<Size>>()
  for pocket in best { by_root.get_or_insert(sets.find(pocket), []).push(pocket) }
  by_root.values()
}
