// The restorer is told what to pack, and records each parcel that goes. One that was recorded by
// mistake, or came back, is voided.
import error
import format
import json { Json }
import sql { Row }
import server/db { Page, Tx }
import server/http { Created, MaybeStaff, Staff }
import server/row
import server/row_ids { Id }
import server/verbs { Verbs }
import ./access { Locked, Part, Shipments }
import ./batches
import ./money { Money }
import ./orders { CommittedLine, is_committed }
import ./packing { Count, Refusal }
import ./paging { Paging }
import ./pledges { AddressedPledge, Pledge }
import ./runs

pub fn add_routes(edit router: http.Router<Text>) {
  router.query("GET /runs/:id/packing", list_packing)

  // Two parcels may be alike, so only a key can tell a retry from a second one.
  router.change("POST /pledges/:id/shipments", add_shipment, key: :required)
  router.change("POST /pledges/:id/shipments/:shipment_id/void", void_shipment)
  router.query("GET /pledges/:id/shipments", list_shipments)
}

// ## The packing list

data ReadyOrder is Row { pledge: Pledge, address: Text?, name: Text }
data ReadyLine { part_id: Int, name: Text, ready: Int }

data ToPack is Json {
  pledge_id: Int,
  collector: Text,
  address: Text?,
  to_pay: Money,
  lines: List<ReadyLine>,
}

fn list_packing(staff: Staff<Text>, edit tx: Tx, id: Int, paging: Paging) -> Page<ToPack> {
  _ = runs.find(edit tx, id)
  lines = access.lines_for_staff(staff)

  // These are the orders in which `packing.ready` finds a piece.
  rows: sql.Rows<ReadyOrder> = """
    select pledge.*, account.name from {access.pledges_for_staff(staff)}
    join {access.accounts_for_staff(staff)} on account.id = pledge.collector_id
    where pledge.run_id = {id} and exists (
      select 1 from {lines} where line.pledge_id = pledge.id group by line.set_number
      having sum(line.filled) > sum(line.shipped)
        and (line.set_number is null or sum(line.filled) = sum(line.quantity)))
    """

  page = tx.page<ReadyOrder>(rows, "id", paging.page())
  orders = tx.all<CommittedLine>("""
    select * from {lines}
    where pledge_id = any({page.items.map(one => one.pledge.id)}) and {is_committed}
    order by part_id
    """)
    .group_by(line => line.pledge_id)

  names = Map.of(runs.parts_of(edit tx, id), part => (part.id.value, part.name))
  Page { items: page.items.map(one => one.to_pack(orders[one.pledge.id], names)), next: page.next }
}

fn ReadyOrder.to_pack(self, order: [CommittedLine], part_names: Map<Int, Text>) -> ToPack {
  lines = order.map(line => ReadyLine {
    part_id: line.part_id,
    name: part_names[line.part_id],
    ready: packing.ready(order, line),
  })

  ToPack {
    pledge_id: @pledge.id,
    collector: @name,
    address: @address,
    to_pay: packing.to_pay(order, @pledge.funds.statement().applied),
    lines: lines.filter(line => line.ready > 0),
  }
}

// ## Shipments

data Item is Json, Row { part_id: Int, quantity: Count }

type Items = List<Item>
  where it.size >= 1 and Set.of(it.map(item => item.part_id)).size == it.size,
    "must have one or more lines, for different parts"

type Tracking = Text where it.char_count() <= 100, "must have up to 100 characters"

data NewShipment is Json { lines: Items, tracking: Tracking? = none }

data Shipment is Json, Row {
  id: Id<Shipments>,
  tracking: Text?,
  address: Text,
  shipped_at: Moment,
  is_void: Bool,
}

data ShipmentLine is Row { pledge_id: Int, shipment_id: Int, item: Item }
data ShipmentView is Json { shipment: format.Flat<Shipment>, lines: List<Item> }

fn add_shipment(
  staff: Staff<Text>,
  edit tx: Tx,
  id: Int,
  new: NewShipment,
) -> Created<ShipmentView> {
  locked = access.lock_run_of_pledge(edit tx, access.pledges_for_staff(staff), id)
  AddressedPledge { pledge, address } =
    error.found(tx.find<AddressedPledge>(access.pledges_for_staff(staff), id))
  order = tx.all<CommittedLine>("""
    select * from {access.lines_for_staff(staff)}
    where pledge_id = {id} and {is_committed} order by part_id
    """)

  refusal = packing.refusal(
    order,
    Map.of(new.lines, item => (item.part_id, item.quantity)),
    has_address: address is not none,
    applied: pledge.funds.statement().applied,
  )
  if refusal is some(why) { fail conflict_for(why) }

  shipment = row.required(tx.execute_one<Shipment>("""
    insert into {access.shipments_to_change(staff, locked)} (pledge_id, collector_id, tracking, address)
    values ({id}, {pledge.collector_id}, {new.tracking}, {address}) returning *
    """))

  lines = new.lines.sorted_by(item => item.part_id)
  _ = tx.insert_all(
    access.shipment_lines_to_change(staff, locked),
    lines.map(item => ShipmentLine { pledge_id: id, shipment_id: shipment.id.value, item }),
  )

  for item in lines {
    add_to_shipped(staff, locked, edit tx, id, item.part_id, item.quantity)
  }

  Created(ShipmentView { shipment: format.Flat(shipment), lines })
}

fn conflict_for(refusal: Refusal) -> error.Error {
  match refusal {
    :not_ready => error.conflict("That's more than this pledge has ready.", code: "not_ready")
    :split_set => error.conflict("A set has to be shipped whole.", code: "split_set")
    :no_address => error.conflict("This pledge has no address.", code: "no_address")
    :not_paid => error.conflict("These pieces haven't been paid for.", code: "not_paid")
  }
}

fn void_shipment(staff: Staff<Text>, edit tx: Tx, id: Int, shipment_id: Int) -> ShipmentView {
  locked = access.lock_run_of_pledge(edit tx, access.pledges_for_staff(staff), id)
  shipments = access.shipments_to_change(staff, locked).where("pledge_id = {id}")
  shipment = error.found(tx.find<Shipment>(shipments, shipment_id))
  if shipment.is_void {
    fail error.conflict("This shipment is already void.", code: "already_void")
  }

  voided = Shipment { ..shipment, is_void: true }
  tx.save(shipments, shipment, voided)
  lines = tx.all<Item>("""
    select * from {access.shipment_lines_to_change(staff, locked)}
    where pledge_id = {id} and shipment_id = {shipment_id} order by part_id
    """)

  for item in lines {
    add_to_shipped(staff, locked, edit tx, id, item.part_id, -item.quantity)

    // Until a close, the pieces go back to whoever is first in line.
    if locked.run.status == :started {
      part = row.required(tx.find<Part>(access.parts(), item.part_id))
      _ = batches.fill_orders(staff, locked, edit tx, item.part_id, part.progress.good)
    }
  }

  ShipmentView { shipment: format.Flat(voided), lines }
}

fn add_to_shipped(
  staff: Staff<Text>,
  locked: Locked,
  edit tx: Tx,
  pledge_id: Int,
  part_id: Int,
  pieces: Int,
) {
  tx.must_change("""
    update {access.lines_to_change(staff, locked)} set shipped = shipped + {pieces}
    where pledge_id = {pledge_id} and part_id = {part_id}
    """)
}

fn list_shipments(
  user: MaybeStaff<Text>,
  edit tx: Tx,
  id: Int,
  paging: Paging,
) -> Page<ShipmentView> {
  _ = error.found(tx.find<Pledge>(access.visible_pledges(user), id))
  page =
    tx.page<Shipment>(access.visible_shipments(user).where("pledge_id = {id}"), "id", paging.page())
  lines = tx.all<ShipmentLine>("""
    select * from {access.visible_shipment_lines(user)}
    where pledge_id = {id} and shipment_id = any({page.items.map(one => one.id.value)}) order by part_id
    """)
    .group_by(line => line.shipment_id)

  items = page.items.map(shipment => ShipmentView {
    shipment: format.Flat(shipment),
    lines: lines[shipment.id.value].map(line => line.item),
  })

  Page { items, next: page.next }
}
