// Who is calling, and which rows they may reach. A statement takes each table from one of these
// functions, and the library adds the owner's condition, so a handler can't forget it.

import json { Json }
import keys
import sql { Row }
import server/auth
import server/http { Staff }
import server/row_ids { Id }
import server/tables
import ./money { Percent }
import ./quote { Tier }

// ## Callers

// In order of rank, since the library knows a role by its number. The restorer is its Staff.
pub type Role = collector | restorer
pub Role is Json
pub Role is Row

// The first migration adds this account, which is a restorer's.
const admin_id: Str = "1"

data TokenOwner is Row { id: Int, role: Role }

// The admin's token is a setting. Every other is stored, as its hash.
pub fn sign_in(request: http.SignInRequest, admin_token: keys.Key) -> auth.SignIn<Text> {
  proof = auth.verify_key("ADMIN_TOKEN", request.bearer(), admin_token) catch e {
    return auth.key_unavailable(e)
  }

  if proof is not none {
    return auth.by_proof_lookup(proof, _ => :found(copy admin_id, Int(Role.restorer)))
  }

  auth.by_hash(request.bearer(), hash => {
    owner = Accounts.whole().find_by_token<TokenOwner>("token_hash", hash) else return :unknown
    :found("{owner.id}", Int(owner.role))
  })
}

// ## Tables

pub type Accounts {}

Accounts is tables.OfMember {
  name = "account"
  member_column = "id"
}

pub fn accounts_for_staff(staff: Staff<Text>) -> sql.Writable<Accounts, sql.Everyone> {
  Accounts.whole().for_staff(staff)
}

// ## Runs
// Anyone who's signed in may read these, and only the restorer writes them. A table's line for
// `row_ids.Table` allows an Id, which a change needs in order to reply with a row's text.

pub type RunStatus = open
pub RunStatus is Json
pub RunStatus is Row

pub type Runs {}
pub data Run is Json, Row { id: Id<Runs>, title: Text, deposit_percent: Percent, status: RunStatus }

Runs is tables.Unowned {
  name = "run"
  Public = Run
}

pub Runs is row_ids.Table {
  Key = Int
  fn column() -> row_ids.Column { Runs.whole().ids_in("id") }
}

pub type Parts {}
pub data Part is Row { id: Id<Parts>, run_id: Int, name: Text }

Parts is tables.Unowned {
  name = "part"
  Public = Part
}

pub Parts is row_ids.Table {
  Key = Int
  fn column() -> row_ids.Column { Parts.whole().ids_in("id") }
}

pub type Tiers {}
pub data PartTier is Row { part_id: Int, tier: Tier }

Tiers is tables.Unowned {
  name = "tier"
  Public = PartTier
}

pub fn runs() -> sql.Rows<Run> { Runs.readable() }
pub fn parts() -> sql.Rows<Part> { Parts.readable() }
pub fn tiers() -> sql.Rows<PartTier> { Tiers.readable() }

pub fn runs_for_staff(staff: Staff<Text>) -> sql.Writable<Runs, sql.Everyone> {
  Runs.whole().for_staff(staff)
}

pub fn parts_for_staff(staff: Staff<Text>) -> sql.Writable<Parts, sql.Everyone> {
  Parts.whole().for_staff(staff)
}

pub fn tiers_for_staff(staff: Staff<Text>) -> sql.Writable<Tiers, sql.Everyone> {
  Tiers.whole().for_staff(staff)
}
