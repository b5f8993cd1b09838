import keys
import tasks
import server/scenarios { TestClient }
import ./filling { Batch }
import ./scene {
  add_collector, amount, cancel, close, deliver, hand_over, is_refused, offer_to_three, one_ramp,
  outstanding, pay, place_of, ramp, restorer, set_address, ship, start, void_shipment, with_server,
  withdraw,
}

with scenarios
with Keys, KeyChecks = scene.fake_keys()

const ann_id = 2
const bo_id = 3
const cy_id = 4
const di_id = 5

// Ann, Bo and Cy have pledges 1, 2 and 3, and Di has none.
data People { ann: TestClient, bo: TestClient, cy: TestClient, di: TestClient }

fn gather() -> People {
  (ann, bo, cy) = offer_to_three()
  People { ann, bo, cy, di: add_collector("di") }
}

fn gather_and_start() -> People {
  people = gather()
  expect start().status() == 200
  people
}

fn pledge_ids(collector: TestClient) -> List<Int> {
  listed = collector.get("/pledges")
  List.filled_by(listed.int_at("items.size"), i => listed.int_at("items.{i}.id"))
}

test "an order goes to its new collector, with its place in line and its money" {
  with_server(() => {
    People { bo, cy, di, .. } = gather_and_start()
    (order, report) = (bo.get("/pledges/2"), outstanding())

    handed = hand_over(2, di_id)
    expect handed.status() == 200 and handed.int_at("collector_id") == di_id
    expect ["total", "applied", "balance_due"].map(field => handed.json_at("money.{field}"))
      == ["180.00", "40.00", "140.00"]
    expect di.get("/pledges").json_at("items") == "[{handed.body}]"
    expect di.get("/pledges/2").body == order.body.replace(`"collector_id":3`, `"collector_id":5`)

    expect pledge_ids(bo) == [] and bo.get("/pledges/2").status() == 404
    expect bo.get("/pledges/2/shipments").status() == 404
    expect set_address(2, "Bo's house", by: bo).status() == 404
    expect withdraw(2, by: bo).status() == 404

    expect place_of(di, 2) == some((2, 1)) and place_of(cy, 3) == some((3, 3))
    expect outstanding().json_at("balances.1")
      == `{"pledge_id":2,"collector":"di","deposit_due":0.00,"balance_due":140.00,"refund_due":0.00}`
    expect outstanding().body == report.body.replace(`"bo"`, `"di"`)

    expect set_address(2, "Di's house", by: di).status() == 200
    shown = di.get("/pledges/2").body
    again = hand_over(2, di_id)
    expect again.status() == 200
      and again.body == handed.body
      and di.get("/pledges/2").body == shown
  })
}

test "an order's pieces and payments go with it, and its new collector is sent them" {
  with_server(() => {
    di = gather_and_start().di
    _ = (deliver(ramp, Batch { good: 2 }, key: "a"), pay(2, 50, key: "b"))
    expect hand_over(2, di_id).status() == 200

    shown = di.get("/pledges/2")
    expect shown.int_at("lines.0.filled") == 1 and shown.int_at("lines.0.ready") == 1
    expect shown.json_at("to_pay") == "0.00" and shown.json_at("money.balance_due") == "90.00"
    expect place_of(di, 2) == some((1, 0))
    expect restorer().get("/runs/1/packing").json_at("items")
      == `[{"pledge_id":2,"collector":"di","to_pay":0.00,"lines":[{"part_id":1,"name":"Ramp","ready":1}]}]`

    expect set_address(2, "Di's house", by: di).status() == 200
    sent = ship(2, one_ramp, key: "c")
    expect sent.status() == 201 and sent.text_at("address") == "Di's house"
    expect di.get("/pledges/2/shipments").json_at("items") == "[{sent.body}]"
  })
}

test "a collector can have two orders in a run, each at its own place, and hand one back" {
  with_server(() => {
    People { ann, bo, cy, .. } = gather_and_start()
    expect hand_over(3, ann_id).status() == 200 and pledge_ids(ann) == [1, 3]
    expect [1, 3].map(id => ann.get("/pledges/{id}").json_at("money.total")) == ["100.00", "90.00"]
    expect place_of(ann, 1) == some((1, 0)) and place_of(ann, 3) == some((3, 3))

    _ = deliver(ramp, Batch { good: 2 }, key: "a")
    shown = [ann.get("/pledges/1"), bo.get("/pledges/2"), ann.get("/pledges/3")]
    expect shown.map(one => one.int_at("lines.0.filled")) == [1, 1, 0]

    expect hand_over(3, cy_id).status() == 200
    expect place_of(cy, 3) == some((2, 1)) and pledge_ids(ann) == [1]
  })
}

test "a refund that falls due later is the new collector's" {
  with_server(() => {
    _ = (gather_and_start(), hand_over(2, di_id))
    expect cancel().status() == 200
    report = outstanding()
    owed = List.filled_by(report.int_at("balances.size"), i => {
      (report.text_at("balances.{i}.collector"), report.json_at("balances.{i}.refund_due"))
    })

    expect owed == [("ann", "24.00"), ("di", "40.00"), ("cy", "20.00")]
    expect is_refused(hand_over(2, bo_id), "not_ordered")
    expect is_refused(hand_over(2, di_id), "not_ordered")
  })
}

test "an order in a closed run can be handed over, but not one that the close canceled" {
  with_server(() => {
    di = gather_and_start().di
    _ = (deliver(ramp, Batch { good: 2 }, key: "a"), close())
    expect hand_over(2, di_id).status() == 200
    shown = di.get("/pledges/2")
    expect shown.int_at("lines.0.ready") == 2 and shown.json_at("money.total") == "180.00"
    expect shown.json_at("to_pay") == "140.00"
    expect is_refused(hand_over(3, di_id), "not_ordered")
  })
}

test "only the restorer hands over, and only an order, to an account that exists" {
  with_server(() => {
    People { bo, di, .. } = gather()
    expect is_refused(hand_over(2, di_id), "not_ordered")
    for _ in 0..2 {
      for account in [999, 0, -1, Int.max_value()] {
        refusal = hand_over(2, account)
        expect refusal.status() == 400 and refusal.text_at("code") == "unknown_account"
      }

      _ = start()
    }

    expect [bo, di].map(by => hand_over(2, di_id, by).status()) == [403, 403]
    expect restorer().post("/pledges/2/handover", "\{}").status() == 400
    expect [di_id, 999].map(account => hand_over(999, account).status()) == [404, 404]
    expect bo.get("/pledges/2").text_at("status") == "ordered" and pledge_ids(di) == []

    expect hand_over(2, access.admin_id).int_at("collector_id") == access.admin_id
  })
}

test "a collector's address and shipments don't go with their order" {
  with_server(() => {
    People { bo, di, .. } = gather_and_start()
    _ = (deliver(ramp, Batch { good: 4 }, key: "a"), pay(2, 140, key: "b"))
    _ = set_address(2, "Bo's house", by: bo)
    to_bo = ship(2, one_ramp, key: "c", tracking: "1Z999")

    expect hand_over(2, di_id).status() == 200
    shown = di.get("/pledges/2")
    expect not shown.contains("address") and shown.int_at("lines.0.shipped") == 1
    expect di.get("/pledges/2/shipments").json_at("items") == "[]"
    expect not restorer().get("/runs/1/packing").contains("Bo's house")
    expect is_refused(ship(2, one_ramp, key: "d"), "no_address")

    _ = set_address(2, "Di's house", by: di)
    to_di = ship(2, one_ramp, key: "d")
    expect di.get("/pledges/2/shipments?limit=1").json_at("items") == "[{to_di.body}]"

    expect hand_over(2, bo_id).status() == 200 and not bo.get("/pledges/2").contains("address")
    expect bo.get("/pledges/2/shipments").json_at("items") == "[{to_bo.body}]"
    expect di.get("/pledges/2/shipments").status() == 404
    expect restorer().get("/pledges/2/shipments").json_at("items") == "[{to_bo.body},{to_di.body}]"

    // Di's parcel comes back, so that ramp is ready for Bo.
    expect void_shipment(2, 2).status() == 200 and bo.get("/pledges/2").int_at("lines.0.ready") == 1
    expect bo.get("/pledges/2/shipments").json_at("items") == "[{to_bo.body}]"
  })
}

// ## Races, repeats and failures

test "two handovers and a payment that come at once are all taken, and leave one collector" {
  with_server(() => {
    People { bo, cy, di, .. } = gather_and_start()
    statuses = simulate(only: [], () => tasks.map_index(3, i => match i {
      0 => hand_over(2, di_id).status()
      1 => hand_over(2, cy_id).status()
      else => pay(2, 140, key: "a").status()
    }))

    expect statuses == [200, 200, 200] and bo.get("/pledges/2").status() == 404
    expect [cy, di].map(one => one.get("/pledges/2").status()).sorted() == [200, 404]
    expect amount(2, "balance_due") == 0
  })
}

test "an address or a shipment that races a handover is never left with the new collector" {
  with_server(() => {
    People { bo, di, .. } = gather_and_start()
    _ = (deliver(ramp, Batch { good: 4 }, key: "a"), pay(2, 140, key: "b"))
    _ = set_address(2, "Bo's house", by: bo)
    replies = simulate(only: [], () => tasks.map_index(3, i => match i {
      0 => set_address(2, "Bo's shop", by: bo)
      1 => hand_over(2, di_id)
      else => ship(2, one_ramp, key: "c")
    }))

    expect replies[0].status() is 200 | 404 and replies[1].status() == 200
    expect replies[2].status() == 201 or is_refused(replies[2], "no_address")
    shown = di.get("/pledges/2")
    expect shown.int_at("lines.0.shipped") == if replies[2].status() == 201 { 1 } else { 0 }
    expect not shown.contains("address") and di.get("/pledges/2/shipments").json_at("items") == "[]"
  })
}

test "a handover that races a cancel is wholly before it or refused" {
  with_server(() => {
    _ = gather_and_start()
    replies = simulate(only: [], () => tasks.map_index(2, i => {
      if i == 0 { hand_over(2, di_id) } else { cancel() }
    }))

    is_handed = replies[0].status() == 200
    expect replies[1].status() == 200 and (is_handed or is_refused(replies[0], "not_ordered"))
    expect outstanding().text_at("balances.1.collector") == if is_handed { "di" } else { "bo" }
    expect amount(2, "refund_due") == 40
  })
}

test "a request from before a handover does nothing if it's repeated under its key afterward" {
  with_server(() => {
    People { bo, di, .. } = gather_and_start()
    _ = deliver(ramp, Batch { good: 4 }, key: "a")
    keyed_bo = bo.with_header("idempotency-key", "b")
    keyed_restorer = restorer().with_header("idempotency-key", "c")
    expect set_address(2, "Bo's house", by: keyed_bo).status() == 200
    expect pay(2, 140, key: "d").status() == 200 and ship(2, one_ramp, key: "e").status() == 201
    expect hand_over(2, cy_id, by: keyed_restorer).status() == 200

    _ = (hand_over(2, di_id), set_address(2, "Di's house", by: di))
    before = di.get("/pledges/2").body
    repeats = [
      set_address(2, "Bo's house", by: keyed_bo),
      pay(2, 140, key: "d"),
      ship(2, one_ramp, key: "e"),
      hand_over(2, cy_id, by: keyed_restorer),
    ]

    expect di.get("/pledges/2").body == before
    expect repeats[1].status() == 200 and repeats[3].status() == 200

    // The first replies to these two had Bo's address, and aren't sent again.
    expect is_refused(repeats[0], "already_done") and is_refused(repeats[2], "already_done")
  })
}

test "whatever fails, an order has one collector, and only the first has the first's address" {
  set_time_limit(5m)
  with_server(() => {
    People { bo, di, .. } = gather_and_start()
    _ = set_address(2, "Bo's house", by: bo)
    reply = simulate(() => hand_over(2, di_id))
    shown = restorer().get("/pledges/2")
    expect shown.int_at("collector_id") == if shown.contains("Bo's house") { bo_id } else { di_id }
    expect shown.int_at("collector_id") == di_id or reply.end is not :status(200)

    expect hand_over(2, di_id).status() == 200
    expect pledge_ids(bo) == [] and pledge_ids(di) == [2] and amount(2, "balance_due") == 140
  })
}
