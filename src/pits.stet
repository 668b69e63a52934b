// The routes for pits and their slope rules.
import error
import json { Json }
import sql { Row }
import server/db { Page, Tx }
import server/http { Created, SignedIn }
import server/owned
import server/row_ids { Id }
import server/verbs { Verbs }
import ./access { OpenPit, Pits, Surveyor }
import ./geometry { Degrees, Grid }
import ./requests { Name }

pub fn add_routes(edit router: http.Router<Text>) {
  router.change("POST /pits", add_pit)
  router.read("GET /pits", list_pits)
  router.read("GET /pits/:id", show_pit)
  router.change("PUT /pits/:id/slopes/:name", set_slope)
  router.query("GET /pits/:id/slopes", list_slopes)
}

data NewPit is Json { name: Name, grid: Grid }
data Pit is Json, Row { id: Id<Pits>, name: Text, grid: Grid }

fn add_pit(surveyor: Surveyor, edit tx: Tx, new: NewPit) -> Created<Pit> {
  grid = new.grid
  Created(
    tx.execute_one<Pit>("""
      insert into {access.pits_to_add(surveyor)}
        (name, x_count, y_count, z_count, x_metres, y_metres, z_metres)
      values ({new.name}, {grid.x_count}, {grid.y_count}, {grid.z_count},
        {grid.x_metres}, {grid.y_metres}, {grid.z_metres})
      on conflict (name) do nothing returning *
      """)
      else fail error.conflict("another pit has that name", code: "name_taken")
  )
}

fn list_pits(caller: SignedIn<Text>, paging: owned.Wanted<100>) -> Page<Pit> {
  db.page<Pit>(access.pits(caller), "id", paging.page())
}

fn show_pit(caller: SignedIn<Text>, id: Int) -> Pit {
  error.found(db.find<Pit>(access.pits(caller), id))
}

// ## Slope rules

const max_slopes = 32

pub data Slope is Row { id: Int, name: Text, degrees: Degrees }

pub fn slopes_of(edit tx: Tx, pit: OpenPit) -> List<Slope> {
  tx.all<Slope>("select * from {pit.slopes()} order by name")
}

data NewSlope is Json { degrees: Degrees }

fn set_slope(surveyor: Surveyor, edit tx: Tx, id: Int, name: Name, new: NewSlope) {
  locked = access.lock_pit(surveyor, edit tx, id)
  if slopes_of(edit tx, locked.pit).count(slope => slope.name != name) >= max_slopes {
    fail error.conflict("a pit may have {max_slopes} slope rules", code: "too_many_slopes")
  }

  tx.execute("""
    insert into {locked.slopes()} (pit_id, name, degrees) values ({id}, {name}, {new.degrees})
    on conflict (pit_id, name) do update set degrees = excluded.degrees
    """)
}

data ShownSlope is Json { name: Text, degrees: Degrees }
data SlopeList is Json { items: List<ShownSlope> }

fn list_slopes(caller: SignedIn<Text>, edit tx: Tx, id: Int) -> SlopeList {
  slopes = slopes_of(edit tx, access.open_pit(caller, edit tx, id))
  SlopeList { items: slopes.map(slope => ShownSlope { name: slope.name, degrees: slope.degrees }) }
}
