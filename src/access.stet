// Who is calling, and what they may change. The service is one mine's, so everyone who is signed in
// may read every pit. A statement takes each table from one of these functions.

import json { Json }
import keys
import sql { Row }
import server/auth
import server/http { SignedIn, Staff }
import server/row_ids { Id }
import server/tables
import server/verbs

// ## Callers

// In order of rank, since the library knows a role by its number.
pub type Role = planner | surveyor | admin
pub Role is Json
pub Role is Row

// A surveyor or an admin.
pub type Surveyor = verbs.HasRole<Text, 1>

expect Int(Role.surveyor) == 1

// The first migration adds this account.
const admin_id: Str = "1"

data TokenOwner is Row { id: Int, role: Role }

// The admin's token is a setting. Every other is stored, as its hash.
pub fn sign_in(request: http.SignInRequest, admin_token: keys.Key) -> auth.SignIn<Text> {
  proof = auth.verify_key("ADMIN_TOKEN", request.bearer(), admin_token) catch e {
    return auth.key_unavailable(e)
  }

  if proof is not none {
    return auth.by_proof_lookup(proof, _ => :found(copy admin_id, Int(Role.admin)))
  }

  auth.by_hash(request.bearer(), hash => {
    owner = Accounts.whole().find_by_token<TokenOwner>("token_hash", hash) else return :unknown
    :found("{owner.id}", Int(owner.role))
  })
}

// ## Tables

pub type Accounts {}

Accounts is tables.OfMember {
  name = "account"
  member_column = "id"
}

pub fn accounts_for_admin(admin: Staff<Text>) -> sql.Writable<Accounts, sql.Everyone> {
  Accounts.whole().for_staff(admin)
}

pub type Pits {}
Pits is tables.Shared { name = "pit" }

pub Pits is row_ids.Table {
  Key = Int
  fn column() -> row_ids.Column { Pits.whole().ids_in("id") }
}

pub fn pits_to_add(_: Surveyor) -> sql.Writable<Pits, sql.Everyone> { Pits.rows() }
