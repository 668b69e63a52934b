// What it takes to reach some targets, or why they can't be reached.
import ./geometry { Spot }
import ./ground { Block, Ground }
import ./totals { Totals, figures_are_sums }

// `blocks` run from the bottom bench up.
pub type Plan {
  pub readonly blocks: List<Block>,
  pub readonly totals: Totals,
  pub readonly past_edge: Bool,
}
  claim every block in @blocks { not block.is_protected }
  claim every j in 0..@blocks.size {
    every i in 0..j { @blocks[i].spot != @blocks[j].spot }
  }
  claim every j in 0..@blocks.size {
    every i in 0..j { @blocks[i].spot.z <= @blocks[j].spot.z }
  }
  // The totals match this list. `plan` claims that they count just what the targets take.
  claim @totals.is_sum_of(@blocks)

// From the top bench down.
pub fn Plan.digging_order(self) -> List<Spot> {
  claim result.size == @blocks.size
  claim every i in 0..result.size { result[i] == @blocks[result.size - 1 - i].spot }
  claim every block in @blocks { result.has(block.spot) }

  @blocks.map(block => block.spot).reversed()
}

// A refusal has a chain of blocks, by their indexes.
pub type Outcome = planned(Plan) | refused(List<Size>)

pub fn plan(ground: Ground, targets: [Size]) -> Outcome {
  require targets.all(at => at < ground.blocks.size)
  claim if result is :planned(made) {
    every at in targets { made.blocks.has(ground.blocks[at]) }
  }

  // Nothing is left standing in the cone of a block that comes out.
  claim if result is :planned(made) {
    every lower in made.blocks {
      every upper in ground.blocks {
        if ground.is_above(lower, upper) { made.blocks.has(upper) }
      }
    }
  }

  // Nothing is dug that isn't there, or that no target needs.
  claim if result is :planned(made) {
    every upper in made.blocks {
      ground.blocks.has(upper)
        and ((any at in targets { ground.blocks[at] == upper })
          or any lower in made.blocks { ground.is_above(lower, upper) })
    }
  }

  claim if result is :planned(made) {
    made.totals.is_sum_where(ground, at => ground.takes(targets, at))
      and every at in 0..ground.blocks.size {
        made.blocks.has(ground.blocks[at]) == ground.takes(targets, at)
      }
  }

  claim if result is :planned(made) {
    made.past_edge == ground.is_past_edge(at => ground.takes(targets, at))
  }

  claim (result is :refused(_)) == is_trapped(ground, targets)
  claim if result is :refused(chain) { is_chain_to_road(ground, targets, chain) }

  dug = ground.needed_for(targets)
  if chain_to_road(ground, targets, dug) is some(chain) { return :refused(chain) }
  blocks = ground.blocks_at(dug)
  totals = Totals.taken(ground, targets, dug)
  proof figures_are_sums(totals, ground, dug, blocks)
  :planned(Plan { blocks, totals, past_edge: ground.indexes_are_past_edge(dug) })
}

pub spec fn is_trapped(ground: Ground, targets: [Size]) -> Bool {
  any at in 0..ground.blocks.size { ground.takes(targets, at) and ground.blocks[at].is_protected }
}

// Whether `chain` leads from a target to a protected block, and each of its blocks needs the next.
pub spec fn is_chain_to_road(ground: Ground, targets: [Size], chain: [Size]) -> Bool {
  chain.size > 0
    and (every at in chain { at < ground.blocks.size })
    and targets.has(chain[0])
    and ground.blocks[chain[chain.size - 1]].is_protected
    and every link in 1..chain.size { ground.needs(chain[link - 1], chain[link]) }
}

// Returns a chain to the lowest protected block of `dug`, if it has any.
pub fn chain_to_road(ground: Ground, targets: [Size], dug: [Size]) -> List<Size>? {
  proved require ground.is_needed_for(targets, dug)
  claim (result is not none) == any at in dug { ground.blocks[at].is_protected }
  claim if result is some(chain) { is_chain_to_road(ground, targets, chain) }

  end = try dug.find_where(at => ground.blocks[at].is_protected)

  // Working down, the first block to need the chain's lowest is on the nearest bench that has one.
  var chain: List<Size> = [dug[end]]
  for position in reverse 0..end {
    invariant chain.size > 0 and chain[chain.size - 1] == dug[end]
    invariant dug.has(chain[0])

    // No block that's been passed needs the chain's lowest, so at the end that has to be a target.
    invariant every passed in position..dug.size { not ground.needs(dug[passed], chain[0]) }

    if ground.is_in_cone(dug[position], chain[0]) { chain.insert(0, dug[position]) }
  }

  chain
}
