// Lists a pit's blocks stage by stage, in an order that they can be dug in.
import json { Json }
import ./best_pit { BestPit, Percent, can_be_dug }
import ./cover { can_be_dug_in_order }
import ./flag_sets { is_in, is_part_of }
import ./geometry { Spot }
import ./ground { Ground }
import ./leases { Lease }
import ./totals { Figure, Totals }

// `totals` cover only the blocks that the stage adds, at their full values.
pub data Stage is Json { percent: Percent, totals: Totals }

pub spec fn are_totals_of(ground: Ground, totals: Totals, spots: [Spot]) -> Bool {
  totals.is_sum_where(ground, at => is_in(ground.flags_of_spots(spots), at))
}

// Whether the stages' counts divide up `spots`, so that those up to each stage's end are the pit at
// its percent, and its totals are those of its own.
pub spec fn are_stages_of(ground: Ground, lease: Lease, stages: [Stage], spots: [Spot]) -> Bool {
  end_of(stages) == spots.size and every index in 0..stages.size {
    stages[index].lies_at(ground, lease, spots, end_of(stages[..index]))
  }
}

spec fn end_of(stages: [Stage]) -> Int { stages.sum(stage => stage.totals.all.blocks) }

spec fn Stage.lies_at(self, ground: Ground, lease: Lease, spots: [Spot], start: Int) -> Bool {
  opaque
  end = start + @totals.all.blocks
  0 <= start <= end <= spots.size
    and best_pit.is_best(ground, lease, [], @percent, ground.flags_of_spots(spots[..end]))
    and are_totals_of(ground, @totals, spots[start..end])
}

pub type Schedule {
  pub readonly ground: ProofOnly<Ground>,
  pub readonly lease: ProofOnly<Lease>,
  pub readonly blocks: List<Spot> = [],
  pub readonly stages: List<Stage> = [],
  pub readonly totals: Totals = Totals {},
  pub readonly taken: List<Bool>,
}
  claim @taken == @ground.flags_of_spots(@blocks)
  claim @ground.has_blocks_at(@blocks) and can_be_dug_in_order(@ground, @blocks)
  claim are_totals_of(@ground, @totals, @blocks)
  claim every figure: Figure {
    @stages.sum(stage => stage.totals.get(figure)) == @totals.get(figure)
  }
  claim are_stages_of(@ground, @lease, @stages, @blocks)

// Has a stage for each of `percents`, which rise, and then one for the rest of `pit`.
pub fn Schedule.new(pit: BestPit, percents: [Percent]) -> Schedule {
  decreases percents.size
  claim result.ground == pit.ground and result.lease == pit.lease and result.taken == pit.flags
  claim result.stages.map(stage => stage.percent) == percents + [pit.percent]

  var schedule = if percents.last() is some(percent) {
    // allow(deep-input): a request has at most five percents
    Schedule(pit.at(percent), percents[..percents.size - 1])
  } else {
    Schedule {
      ground: proof_only(pit.ground),
      lease: proof_only(pit.lease),
      taken: List.filled(pit.flags.size, false),
    }
  }

  schedule.add(pit)
  schedule
}

// Adds a stage that takes the rest of `pit`.
fn Schedule.add(edit self, pit: BestPit) {
  proved require pit.ground == @ground and pit.lease == @lease and is_part_of(@taken, pit.flags)
  claim @ground == old @ground and @lease == old @lease and @taken == pit.flags
  claim @stages.map(stage => stage.percent)
    == (old @stages).map(stage => stage.percent) + [pit.percent]

  ground = pit.ground
  added = List.filled_by(pit.flags.size, at => pit.flags[at] and not @taken[at])
  spots = spots_of_flags(ground, added)
  stage = Stage { percent: pit.percent, totals: Totals.of_flags(ground, added) }
  proof order_goes_on(ground, pit.lease, @blocks, spots, pit.flags)
  prove ground.flags_of_spots(@blocks + spots) == pit.flags
  prove stage.totals.get(count) == spots.size
  proof stages_go_on(ground, pit.lease, @stages, @blocks, stage, spots)
  @stages.push(stage)
  @blocks.extend(spots)
  @totals = Totals.of_flags(ground, pit.flags)
  @taken = pit.flags
}

const count = Figure { rock: :all, measure: :blocks }

// From the top bench down.
fn spots_of_flags(ground: Ground, flags: [Bool]) -> List<Spot> {
  require flags.size == ground.blocks.size
  claim ground.flags_of_spots(result) == flags
    and ground.has_blocks_at(result)
    and run_downward(result)
  claim result.size == count.sum_where(ground, flags.size, at => is_in(flags, at))

  var spots = List<Spot>()
  for next, block in reverse ground.blocks {
    invariant every at in 0..flags.size {
      spots.has(ground.blocks[at].spot) == (at >= next and flags[at])
    }

    invariant spots.size + count.sum_where(ground, next, at => is_in(flags, at))
      == count.sum_where(ground, flags.size, at => is_in(flags, at))

    if flags[next] { spots.push(block.spot) }
  }

  spots
}

spec fn run_downward(spots: [Spot]) -> Bool {
  every j in 0..spots.size {
    every i in 0..j { spots[i] != spots[j] and spots[i].z >= spots[j].z }
  }
}

// What's in a block's cone is either in an earlier stage, or higher up in its own.
proof fn order_goes_on(ground: Ground, lease: Lease, earlier: [Spot], added: [Spot], pit: [Bool]) {
  require can_be_dug_in_order(ground, earlier), can_be_dug(ground, lease, [], pit)
  require ground.has_blocks_at(added), run_downward(added)
  require every at in 0..pit.size {
    added.has(ground.blocks[at].spot) == (pit[at] and not earlier.has(ground.blocks[at].spot))
  }

  claim can_be_dug_in_order(ground, earlier + added)
}

// Adding blocks at the end leaves the earlier stages as they were.
proof fn stages_go_on(
  ground: Ground,
  lease: Lease,
  stages: [Stage],
  earlier: [Spot],
  stage: Stage,
  added: [Spot],
) {
  require are_stages_of(ground, lease, stages, earlier), stage.totals.all.blocks == added.size
  require best_pit.is_best(ground, lease, [], stage.percent, ground.flags_of_spots(earlier + added))
  require are_totals_of(ground, stage.totals, added)
  claim are_stages_of(ground, lease, stages + [stage], earlier + added)
}
