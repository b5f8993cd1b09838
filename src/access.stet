// Who is calling, and which rows they may reach. A statement takes each table from one of these
// functions, and the library adds the owner's condition, so a handler can't forget it.

import error
import json { Json }
import keys
import sql { Row }
import server/auth
import server/db { Tx }
import server/http { MaybeStaff, SignedIn, Staff }
import server/row
import server/row_ids { Id }
import server/tables
import ./filling { Progress }
import ./money { Percent, Price }
import ./orders { is_committed }
import ./quote { Tier }

// ## Callers

// In order of rank, since the library knows a role by its number. The restorer is its Staff.
pub type Role = collector | restorer
pub Role is Json
pub Role is Row

// The first migration adds this account, which is a restorer's.
pub const admin_id = 1

data TokenOwner is Row { id: Int, role: Role }

// The admin's token is a setting. Every other is stored, as its hash.
pub fn sign_in(request: http.SignInRequest, admin_token: keys.Key) -> auth.SignIn<Text> {
  proof = auth.verify_key("ADMIN_TOKEN", request.bearer(), admin_token) catch e {
    return auth.key_unavailable(e)
  }

  if proof is not none {
    return auth.by_proof_lookup(proof, _ => :found("{admin_id}", Int(Role.restorer)))
  }

  auth.by_hash(request.bearer(), hash => {
    owner = Accounts.whole().find_by_token<TokenOwner>("token_hash", hash) else return :unknown
    :found("{owner.id}", Int(owner.role))
  })
}

// ## Tables

pub type Accounts {}

Accounts is tables.OfMember {
  name = "account"
  member_column = "id"
  fixed = ["role"]
}

pub fn accounts_for_staff(staff: Staff<Text>) -> sql.Rows<Accounts> {
  Accounts.whole().for_staff(staff).read_only()
}

// Only the admin may add a restorer, or change one's token. Anyone else's write fails with 403.
pub fn accounts_to_change(staff: Staff<Text>) -> sql.Writable<Accounts, sql.Everyone> {
  accounts = Accounts.whole().for_staff(staff)
  if staff.id == "{admin_id}" { return accounts }
  accounts.restrict_to("true", after_write: "role = 'collector'")
}

// ## Runs
// Anyone who's signed in may read these, and only the restorer writes them. A table's line for
// `row_ids.Table` allows an Id, which a change needs in order to reply with a row's text.

pub type RunStatus = open | started | canceled | closed
pub RunStatus is Json
pub RunStatus is Row

pub type Runs {}
pub data Run is Json, Row { id: Id<Runs>, title: Text, deposit_percent: Percent, status: RunStatus }

Runs is tables.Unowned {
  name = "run"
  Public = Run
}

pub Runs is row_ids.Table {
  Key = Int
  fn column() -> row_ids.Column { Runs.whole().ids_in("id") }
}

pub type Parts {}

pub data Part is Row {
  id: Id<Parts>,
  run_id: Int,
  name: Text,
  unit_price: Price?,
  progress: Progress,
}

Parts is tables.Unowned {
  name = "part"
  Public = Part
}

pub Parts is row_ids.Table {
  Key = Int
  fn column() -> row_ids.Column { Parts.whole().ids_in("id") }
}

pub type Tiers {}
pub data PartTier is Row { part_id: Int, tier: Tier }

Tiers is tables.Unowned {
  name = "tier"
  Public = PartTier
}

pub fn runs() -> sql.Rows<Run> { Runs.readable() }
pub fn parts() -> sql.Rows<Part> { Parts.readable() }
pub fn tiers() -> sql.Rows<PartTier> { Tiers.readable() }

pub fn runs_for_staff(staff: Staff<Text>) -> sql.Writable<Runs, sql.Everyone> {
  Runs.whole().for_staff(staff)
}

pub fn parts_to_change(staff: Staff<Text>, _: Locked) -> sql.Writable<Parts, sql.Everyone> {
  Parts.whole().for_staff(staff)
}

pub fn tiers_for_staff(staff: Staff<Text>) -> sql.Writable<Tiers, sql.Everyone> {
  Tiers.whole().for_staff(staff)
}

// ## Locks
// The writes to one run take turns, across all copies of the server, and other runs don't wait for
// them. What a handler reads after it has the lock is still true when it commits, so take it first.

// Nothing can change a run's parts, pledges, lines, batches or shipments without one of these.
pub check Locked { pub run: Run }

// Each of these waits for the run's lock, and keeps it until the commit.
pub fn lock_run(edit tx: Tx, id: Int) -> Locked {
  // Only rows that can be written can be locked, and a collector's writes need the lock too.
  Locked { run: error.found(tx.find_for_update<Run>(Runs.whole().shared(), id)) }
}

pub fn lock_run_of_part(edit tx: Tx, part_id: Int) -> Locked {
  lock_run(edit tx, error.found(tx.one<Int>("select run_id from {parts()} where id = {part_id}")))
}

// `pledges` are those that the caller may see.
pub fn lock_run_of_pledge(edit tx: Tx, pledges: sql.Rows<Pledges>, id: Int) -> Locked {
  lock_run(edit tx, error.found(tx.one<Int>("select run_id from {pledges} where id = {id}")))
}

// ## Pledges
// A collector reaches their own, and the restorer everyone's.

pub type Pledges {}

Pledges is tables.OfMember {
  name = "pledge"
  member_column = "collector_id"
  fixed = ["run_id"]
}

pub Pledges is row_ids.Table {
  Key = Int
  fn column() -> row_ids.Column { Pledges.whole().ids_in("id") }
}

pub type Lines {}

Lines is tables.OfParent {
  Parent = Pledges
  name = "line"
  parent_column = "pledge_id"
  fixed = ["part_id", "quantity", "top_price", "set_number"]
}

pub fn own_pledges(collector: SignedIn<Text>) -> sql.Rows<Pledges> {
  Pledges.readable(collector.owner())
}

pub fn own_pledges_to_change(collector: SignedIn<Text>, _: Locked) -> sql.Writable<Pledges> {
  Pledges.writable(collector.owner())
}

pub fn own_lines_to_change(
  collector: SignedIn<Text>,
  _: Locked,
  pledge_id: Int,
) -> sql.Writable<Lines> {
  Lines.under(Pledges.as_parents(collector.owner())).writable().under_parent(pledge_id)
}

pub fn pledges_for_staff(staff: Staff<Text>) -> sql.Rows<Pledges> {
  Pledges.whole().for_staff(staff).read_only()
}

pub fn pledges_to_change(staff: Staff<Text>, _: Locked) -> sql.Writable<Pledges, sql.Everyone> {
  Pledges.whole().for_staff(staff)
}

pub fn lines_for_staff(staff: Staff<Text>) -> sql.Rows<Lines> {
  Lines.whole(Pledges.whole()).for_staff(staff).read_only()
}

pub fn lines_to_change(staff: Staff<Text>, _: Locked) -> sql.Writable<Lines, sql.Everyone> {
  Lines.whole(Pledges.whole()).for_staff(staff)
}

pub fn visible_pledges(user: MaybeStaff<Text>) -> sql.Rows<Pledges> {
  if user.staff is some(staff) { return pledges_for_staff(staff) }
  own_pledges(user.caller)
}

pub fn set_address(edit tx: Tx, user: MaybeStaff<Text>, locked: Locked, id: Int, address: Str) {
  if user.staff is some(staff) {
    tx.must_change(
      "update {pledges_to_change(staff, locked)} set address = {address} where id = {id}"
    )
  } else {
    own = own_pledges_to_change(user.caller, locked)
    tx.must_change("update {own} set address = {address} where id = {id}")
  }
}

pub fn visible_lines(user: MaybeStaff<Text>) -> sql.Rows<Lines> {
  if user.staff is some(staff) { return lines_for_staff(staff) }
  Lines.under(Pledges.as_parents(user.caller.owner())).readable()
}

data PledgeStatus is Row { id: Int, status: Text }

// This counts everyone's.
pub fn count_waiting_pledges(edit tx: Tx, run_id: Int) -> Int {
  waiting = Pledges.whole().any_owner_read<PledgeStatus>("run_id = {run_id} and status = 'pledged'")
  row.required(tx.one<Int>("select count(*) from {waiting}"))
}

data QueuedLine is Row {
  pledge_id: Int,
  part_id: Int,
  quantity: Int,
  filled: Int,
  unit_price: Price?,
}

pub data Ahead is Row { part_id: Int, collectors: Int, pieces: Int }

// Returns who is still waiting ahead of a pledge, for each of its run's parts that has anyone. It
// reads other collectors' lines, so it only gives totals.
pub fn ahead_of(edit tx: Tx, run_id: Int, pledge_id: Int) -> List<Ahead> {
  earlier = Pledges.whole().any_owner_read<PledgeStatus>("run_id = {run_id} and id < {pledge_id}")
  lines = Lines.whole(Pledges.whole()).any_owner_read<QueuedLine>("filled < quantity")
  tx.all<Ahead>("""
    select line.part_id, count(*) as collectors, sum(line.quantity - line.filled) as pieces
    from {lines} join {earlier} on pledge.id = line.pledge_id
    where pledge.status = 'pledged' or {is_committed}
    group by line.part_id
    """)
}

// ## Batches
// Only the restorer reaches these.

pub type Batches {}

Batches is tables.Unowned { name = "batch" }

pub fn batches_for_staff(staff: Staff<Text>) -> sql.Rows<Batches> {
  Batches.whole().for_staff(staff).read_only()
}

pub fn batches_to_change(staff: Staff<Text>, _: Locked) -> sql.Writable<Batches, sql.Everyone> {
  Batches.whole().for_staff(staff)
}

// ## Shipments
// A collector reads those of their own pledges that were sent to them, and not to someone who had
// the pledge before. Only the restorer writes them.

pub type Shipments {}

Shipments is tables.OfParent {
  Parent = Pledges
  name = "shipment"
  parent_column = "pledge_id"
}

pub Shipments is row_ids.Table {
  Key = Int
  fn column() -> row_ids.Column { Shipments.whole(Pledges.whole()).ids_in("id") }
}

pub type ShipmentLines {}

ShipmentLines is tables.OfParent {
  Parent = Pledges
  name = "shipment_line"
  parent_column = "pledge_id"
}

pub fn visible_shipments(user: MaybeStaff<Text>) -> sql.Rows<Shipments> {
  if user.staff is some(staff) {
    return Shipments.whole(Pledges.whole()).for_staff(staff).read_only()
  }

  Shipments.under(Pledges.as_parents(user.caller.owner()))
    .readable()
    .where("collector_id::text = {user.caller.id}")
}

pub fn visible_shipment_lines(user: MaybeStaff<Text>) -> sql.Rows<ShipmentLines> {
  if user.staff is some(staff) {
    return ShipmentLines.whole(Pledges.whole()).for_staff(staff).read_only()
  }

  ShipmentLines.under(Pledges.as_parents(user.caller.owner()))
    .readable()
    .where("shipment_id in (select id from {visible_shipments(user)})")
}

pub fn shipments_to_change(staff: Staff<Text>, _: Locked) -> sql.Writable<Shipments, sql.Everyone> {
  Shipments.whole(Pledges.whole()).for_staff(staff)
}

pub fn shipment_lines_to_change(
  staff: Staff<Text>,
  _: Locked,
) -> sql.Writable<ShipmentLines, sql.Everyone> {
  ShipmentLines.whole(Pledges.whole()).for_staff(staff)
}
