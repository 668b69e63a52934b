// Who is calling, and what they may change. The service is one mine's, so everyone who is signed in
// may read every pit. A statement takes each table from one of these functions.

import error
import json { Json }
import keys
import sql { Row }
import server/auth
import server/db { Tx }
import server/http { SignedIn, Staff }
import server/row_ids { Id }
import server/tables
import server/verbs
import ./geometry { Grid }

// ## Callers

// In order of rank, since the library knows a role by its number.
pub type Role = planner | surveyor | admin
pub Role is Json
pub Role is Row

// A surveyor or an admin.
pub type Surveyor = verbs.HasRole<Text, 1>

expect Int(Role.surveyor) == 1

pub fn account_id(surveyor: Surveyor) -> Int {
  surveyor.caller.id.to_int() else panic("sign_in names a caller by their account's id")
}

// The first migration adds this account, whose only token is ADMIN_TOKEN.
pub const first_admin_id = 1

data TokenOwner is Row { id: Int, role: Role }

// The admin's token is a setting. Every other is stored, as its hash.
pub fn sign_in(request: http.SignInRequest, admin_token: keys.Key) -> auth.SignIn<Text> {
  proof = auth.verify_key("ADMIN_TOKEN", request.bearer(), admin_token) catch e {
    return auth.key_unavailable(e)
  }

  if proof is not none {
    return auth.by_proof_lookup(proof, _ => :found("{first_admin_id}", Int(Role.admin)))
  }

  auth.by_hash(request.bearer(), hash => {
    owner = Accounts.whole().find_by_token<TokenOwner>("token_hash", hash) else return :unknown
    :found("{owner.id}", Int(owner.role))
  })
}

// ## Tables

pub type Accounts {}

Accounts is tables.OfMember {
  name = "account"
  member_column = "id"
}

pub fn accounts_for_admin(admin: Staff<Text>) -> sql.Writable<Accounts, sql.Everyone> {
  Accounts.whole().for_staff(admin)
}

pub type Pits {}
Pits is tables.Shared { name = "pit" }

pub Pits is row_ids.Table {
  Key = Int
  fn column() -> row_ids.Column { Pits.whole().ids_in("id") }
}

pub fn pits_to_add(_: Surveyor) -> sql.Writable<Pits, sql.Everyone> { Pits.rows() }

pub fn pits(_: SignedIn<Text>) -> sql.Rows<Pits> { Pits.rows().read_only() }

// ## One pit's rows

data PitRow is Row { id: Int, grid: Grid }

// A pit that the caller may read.
pub check OpenPit { pub readonly id: Int, pub readonly grid: Grid }

pub fn open_pit(caller: SignedIn<Text>, edit tx: Tx, id: Int) -> OpenPit {
  found = error.found(tx.find<PitRow>(pits(caller), id))
  OpenPit { id: found.id, grid: found.grid }
}

// A pit that the caller may change. Every write to a pit's rows needs one, and it holds the pit's
// lock, so what a handler has checked is still true when it commits.
pub check LockedPit { pub readonly pit: OpenPit }

pub fn lock_pit(_: Surveyor, edit tx: Tx, id: Int) -> LockedPit {
  found = error.found(tx.find_for_update<PitRow>(Pits.rows(), id))

  // Postgres takes a pit that it hasn't analyzed for an empty one, and would then join its blocks
  // to a request's spots by trying every pair. This lasts until the transaction ends.
  tx.execute("set local enable_nestloop = off")
  LockedPit { pit: OpenPit { id: found.id, grid: found.grid } }
}

pub type Slopes {}

Slopes is tables.Shared {
  name = "slope"
  fixed = ["pit_id"]
}

pub fn OpenPit.slopes(self) -> sql.Rows<Slopes> {
  Slopes.rows().where("pit_id = {@id}").read_only()
}

pub fn LockedPit.slopes(self) -> sql.Writable<Slopes, sql.Everyone> {
  Slopes.rows().where("pit_id = {@pit.id}")
}

pub type Blocks {}

Blocks is tables.Shared {
  name = "block"
  fixed = ["pit_id"]
}

pub fn OpenPit.blocks(self) -> sql.Rows<Blocks> {
  Blocks.rows().where("pit_id = {@id}").read_only()
}

pub fn LockedPit.blocks(self) -> sql.Writable<Blocks, sql.Everyone> {
  Blocks.rows().where("pit_id = {@pit.id}")
}

pub type RoadBlocks {}

RoadBlocks is tables.Shared {
  name = "road_block"
  fixed = ["pit_id"]
}

pub fn OpenPit.road_blocks(self) -> sql.Rows<RoadBlocks> {
  RoadBlocks.rows().where("pit_id = {@id}").read_only()
}

pub fn LockedPit.road_blocks(self) -> sql.Writable<RoadBlocks, sql.Everyone> {
  RoadBlocks.rows().where("pit_id = {@pit.id}")
}

pub type Digs {}

Digs is tables.Shared {
  name = "dig"
  fixed = ["pit_id"]
}

pub fn OpenPit.digs(self) -> sql.Rows<Digs> { Digs.rows().where("pit_id = {@id}").read_only() }

pub fn LockedPit.digs(self) -> sql.Writable<Digs, sql.Everyone> {
  Digs.rows().where("pit_id = {@pit.id}")
}
