// A service that follows which blocks of an open pit must come out before others. Any number of
// copies can share the database. NOTES.md lists what must always hold.

import cores
import keys
import settings
import system
import server/config
import server/db { Db, Tx }
import server/http
import server/verbs { Verbs }
import ./access { Role }
import ./accounts
import ./best_pit_route
import ./blocks
import ./database
import ./digs
import ./pits
import ./plan_route
import ./pockets_route
import ./refusals
import ./roads

fn add_routes(edit router: http.Router<Text>) {
  // No write is let off its idempotency key.
  claim before Verbs.change(_, _, _, key) { key is not :ignored }
  claim before Verbs.change_after(_, _, _, _, key) { key is not :ignored }
  claim http.Router.ignore_idempotency_keys never called and Verbs.write never called

  accounts.add_routes(edit router)
  pits.add_routes(edit router)
  blocks.add_routes(edit router)
  roads.add_routes(edit router)
  digs.add_routes(edit router)
  plan_route.add_routes(edit router)
  pockets_route.add_routes(edit router)
  best_pit_route.add_routes(edit router)
  router.health("/healthz", () => true)
}

// HOSTS lists the names that the server answers to, and DATABASE_URL names the database.
fn main() {
  system.private_file_modes()  // so that this machine's other users can't read what it saves
  host = settings.host("HOST") else "127.0.0.1"
  port = settings.port("PORT") else 8080
  admin_token = Keys.get("ADMIN_TOKEN") else fail config.invalid("ADMIN_TOKEN", "it isn't set")
  if not keys.has_min_size(admin_token, 16) {
    fail config.invalid("ADMIN_TOKEN", "it's under 16 bytes, so it could be guessed")
  }

  http_config = http.Config { max_body: 65_536, staff_role: Int(Role.admin) }

  // Check the settings first, since a migration can't be undone.
  http_config.validate(host)

  // A pit's writes take turns by its lock (access.LockedPit), and its reads use one snapshot.
  var opened = db.open_from_settings(db.all_read_committed())

  // If a pit has gained rock while a dig was checked, that's done again between two statements.
  opened.idle_transaction_timeout = 15s
  opened.migrate<database.Migrations>()

  // Up to four cores serve requests. They share what's created above, and the database's
  // connections.
  cores.each(config.core_count(port), _ => {
    with Db = opened {
      http.serve(
        host,
        port,
        http_config,
        request => access.sign_in(request, admin_token),
        refusals.reply,
        add_routes,
      )
    }
  })
}
