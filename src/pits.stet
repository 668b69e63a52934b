// The routes for pits.
import error
import json { Json }
import sql { Row }
import server/db { Tx }
import server/http { Created }
import server/row_ids { Id }
import server/verbs { Verbs }
import ./access { Pits, Surveyor }
import ./geometry { Grid }

pub fn add_routes(edit router: http.Router<Text>) { router.change("POST /pits", add_pit) }

pub type Name = Text where 1 <= it.char_count() <= 100

data NewPit is Json { name: Name, grid: Grid }
data Pit is Json, Row { id: Id<Pits>, name: Text, grid: Grid }

fn add_pit(surveyor: Surveyor, edit tx: Tx, new: NewPit) -> Created<Pit> {
  grid = new.grid
  Created(
    tx.execute_one<Pit>("""
      insert into {access.pits_to_add(surveyor)}
        (name, x_count, y_count, z_count, x_metres, y_metres, z_metres)
      values ({new.name}, {grid.x_count}, {grid.y_count}, {grid.z_count},
        {grid.x_metres}, {grid.y_metres}, {grid.z_metres})
      on conflict (name) do nothing returning *
      """)
      else fail error.conflict("another pit has that name", code: "name_taken")
  )
}
