// The restorer is told what to pack.
import json { Json }
import sql { Row }
import server/db { Page, Tx }
import server/http { Staff }
import server/verbs { Verbs }
import ./access
import ./dealing { Line }
import ./money { Money }
import ./packing
import ./pledges { Pledge }
import ./runs { Paging }

pub fn add_routes(edit router: http.Router<Text>) {
  router.query("GET /runs/:id/packing", list_packing)
}

data ReadyOrder is Row { pledge: Pledge, address: Text?, name: Text }
data ReadyLine { part_id: Int, name: Text, ready: Int }

data ToPack is Json {
  pledge_id: Int,
  collector: Text,
  address: Text?,
  to_pay: Money,
  lines: List<ReadyLine>,
}

fn list_packing(staff: Staff<Text>, edit tx: Tx, id: Int, paging: Paging) -> Page<ToPack> {
  _ = runs.find(edit tx, id)
  lines = access.lines_for_staff(staff)

  // These are the orders in which `packing.ready` finds a piece.
  rows: sql.Rows<ReadyOrder> = """
    select pledge.*, account.name from {access.pledges_for_staff(staff)}
    join {access.accounts_for_staff(staff)} on account.id = pledge.collector_id
    where pledge.run_id = {id} and exists (
      select 1 from {lines} where line.pledge_id = pledge.id group by line.set_number
      having sum(line.filled) > sum(line.shipped)
        and (line.set_number is null or sum(line.filled) = sum(line.quantity)))
    """

  page = tx.page<ReadyOrder>(rows, "id", paging.page())
  orders = tx.all<Line>("""
    select * from {lines}
    where pledge_id = any({page.items.map(one => one.pledge.id)}) and unit_price is not null
    order by part_id
    """)
    .group_by(line => line.pledge_id)

  names = Map.of(runs.parts_of(edit tx, id), part => (part.id.value, part.name))
  Page { items: page.items.map(one => one.to_pack(orders[one.pledge.id], names)), next: page.next }
}

fn ReadyOrder.to_pack(self, order: [Line], part_names: Map<Int, Text>) -> ToPack {
  lines = order.map(line => ReadyLine {
    part_id: line.part_id,
    name: part_names[line.part_id],
    ready: packing.ready(order, line),
  })

  ToPack {
    pledge_id: @pledge.id,
    collector: @name,
    address: @address,
    to_pay: packing.to_pay(order, @pledge.funds.statement().applied),
    lines: lines.filter(line => line.ready > 0),
  }
}
