// Reads a pit out of the database, as it stands at one moment.
import json { Json }
import sql { Row }
import server/db { Tx }
import server/http { SignedIn }
import ./access { OpenPit }
import ./geometry { Spot }
import ./ground { Block, BlockTonnes, BlockValue, Ground }
import ./pits
import ./plans

// `roads` names a road for each protected block. Where roads cross, it's the first by name.
pub type Survey { pub readonly ground: Ground, roads: Map<Spot, Text> }

data BlockRow is Row { spot: Spot, tonnes: BlockTonnes, value: BlockValue, slope_id: Int }
data RoadRow is Row { spot: Spot, road: Text }

// The snapshot ends here, so that the work which follows doesn't hold a connection.
pub fn snapshot(caller: SignedIn<Text>, id: Int) -> Survey {
  db.snapshot(tx => load(edit tx, access.open_pit(caller, edit tx, id)))
}

pub fn load(edit tx: Tx, pit: OpenPit) -> Survey {
  slopes = pits.slopes_of(edit tx, pit)
  setbacks = Map.of(slopes, slope => (slope.id, pit.grid.setback(slope.degrees)))
  road_rows = tx.all<RoadRow>("""
    select x, y, z, min(road) as road from {pit.road_blocks()} group by z, y, x
    """)
  roads = Map.of(road_rows, row => (row.spot, copy row.road))

  rows = tx.all<BlockRow>("select * from {pit.blocks()} where is_remaining order by z, y, x")
  blocks = rows.map(row => Block {
    spot: row.spot,
    tonnes: row.tonnes,
    value: row.value,
    setback: setbacks.get(row.slope_id) else panic("a foreign key keeps a block's slope"),
    is_protected: roads.has(row.spot),
  })

  ground = Ground.of(pit.grid, blocks) else panic("uploads keep to the grid, and spots are a key")
  Survey { ground, roads }
}

// `chain` leads from a target up to a block of the road, and each of its blocks needs the next.
pub data Trap is Json { road: Text, chain: List<Spot> }

// Whether it shows a chain from one of the targets to a protected block, and that block's road.
pub spec fn Trap.is_true(self, survey: Survey, targets: [Size]) -> Bool {
  any chain: List<Size> {
    plans.is_chain_to_road(survey.ground, targets, chain) and @shows(survey, chain)
  }
}

pub spec fn Trap.shows(self, survey: Survey, chain: [Size]) -> Bool {
  @chain.size == chain.size
    and chain.size > 0
    and survey.roads.get(@chain[chain.size - 1]) == @road
    and every i in 0..chain.size {
      chain[i] < survey.ground.blocks.size and @chain[i] == survey.ground.blocks[chain[i]].spot
    }
}

pub fn Survey.trap(self, chain: [Size]) -> Trap {
  claim result.shows(self, chain)

  spots = chain.map(at => @ground.blocks[at].spot)
  road = @roads.get(spots[spots.size - 1]) else panic("a chain ends at a protected block")
  Trap { road, chain: spots }
}
