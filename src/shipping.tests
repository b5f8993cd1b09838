import keys
import tasks
import server/scenarios
import ./filling { Batch }
import ./scene {
  all_ramps, amount, cancel, close, correct, count_on, deliver, flap, is_refused, one_ramp,
  outstanding, packed, pay, ramp, restorer, set_address, ship, start_addressed_orders,
  start_three_orders, void_batch, with_server,
}

with scenarios
with Keys, KeyChecks = scene.fake_keys()

fn packing_list() -> Text { restorer().get("/runs/1/packing").json_at("items") }

test "the packing list has each order with a ready piece, in pledge order, a page at a time" {
  with_server(() => {
    ann = start_three_orders()
    expect packing_list() == "[]"
    expect ann.get("/runs/1/packing").status() == 403
    expect restorer().get("/runs/2/packing").status() == 404

    _ = (set_address(2, "Bo's house"), deliver(ramp, Batch { good: 4 }, key: "a"))
    first = restorer().get("/runs/1/packing?limit=1")
    expect first.json_at("items")
      == `[{"pledge_id":2,"collector":"bo","address":"Bo's house","to_pay":140.00,`
        + `"lines":[{"part_id":1,"name":"Ramp","ready":2}]}]`
    expect restorer().get("/runs/1/packing?limit=1&after={first.text_at("next")}").json_at("items")
      == `[{"pledge_id":3,"collector":"cy","to_pay":70.00,"lines":[{"part_id":1,"name":"Ramp","ready":1}]}]`

    _ = deliver(flap, Batch { good: 1 }, key: "b")
    expect restorer().get("/runs/1/packing").json_at("items.0")
      == `{"pledge_id":1,"collector":"ann","to_pay":76.00,`
        + `"lines":[{"part_id":1,"name":"Ramp","ready":1},{"part_id":2,"name":"Flap","ready":1}]}`
  })
}

fn to_pay(pledge_id: Int) -> Text { restorer().get("/pledges/{pledge_id}").json_at("to_pay") }
fn shipments(pledge_id: Int) -> scenarios.Reply { restorer().get("/pledges/{pledge_id}/shipments") }

test "a piece is shipped once it's ready and paid for, and only once" {
  with_server(() => {
    _ = (start_addressed_orders(), deliver(ramp, Batch { good: 2 }, key: "a"))
    expect count_on(1, "filled") == 1 and count_on(1, "ready") == 0 and to_pay(1) == "0.00"
    expect packing_list()
      == `[{"pledge_id":2,"collector":"bo","address":"2 Elm St","to_pay":50.00,`
        + `"lines":[{"part_id":1,"name":"Ramp","ready":1}]}]`

    expect is_refused(ship(1, one_ramp, key: "b"), "not_ready")
    expect is_refused(ship(2, [packed(ramp, 2)], key: "c"), "not_ready")
    expect is_refused(ship(2, one_ramp, key: "d"), "not_paid")
    expect pay(2, 50, key: "e").status() == 200
    sent = ship(2, one_ramp, key: "d")
    expect sent.status() == 201 and ship(2, one_ramp, key: "d").body == sent.body
    expect shipments(2).json_at("items") == "[{sent.body}]" and not sent.contains("tracking")

    expect count_on(2, "shipped") == 1
      and count_on(2, "ready") == 0
      and count_on(2, "place.number") == 1
    expect to_pay(2) == "0.00" and amount(2, "balance_due") == 90 and packing_list() == "[]"
    expect outstanding().int_at("parts.0.shipped") == 1
  })
}

test "a set is shipped whole, and its shipment keeps the address that it went to" {
  with_server(() => {
    ann = start_addressed_orders()
    _ = (deliver(ramp, Batch { good: 1 }, key: "a"), deliver(flap, Batch { good: 1 }, key: "b"))
    expect packing_list()
      == `[{"pledge_id":1,"collector":"ann","address":"1 Elm St","to_pay":76.00,`
        + `"lines":[{"part_id":1,"name":"Ramp","ready":1},{"part_id":2,"name":"Flap","ready":1}]}]`
    expect pay(1, 76, key: "c").status() == 200

    both = [packed(flap, 1), packed(ramp, 1)]
    expect is_refused(ship(1, one_ramp, key: "d"), "split_set")
    sent = ship(1, both, key: "e", tracking: "1Z999")
    expect sent.status() == 201
      and is_refused(ship(1, both, key: "f", tracking: "1Z999"), "not_ready")
    expect sent.body
      == `{"id":1,"tracking":"1Z999","address":"1 Elm St","shipped_at":`
        + sent.json_at("shipped_at")
        + `,"is_void":false,"lines":[{"part_id":1,"quantity":1},{"part_id":2,"quantity":1}]}`

    expect set_address(1, "9 Oak St", by: ann).status() == 200
    expect ann.get("/pledges/1/shipments").json_at("items") == "[{sent.body}]"
  })
}

test "a closed run ships, and a correction is still taken afterward" {
  with_server(() => {
    _ = (start_addressed_orders(), deliver(ramp, Batch { good: 2 }, key: "a"), close())
    expect packing_list()
      == `[{"pledge_id":2,"collector":"bo","address":"2 Elm St","to_pay":140.00,`
        + `"lines":[{"part_id":1,"name":"Ramp","ready":2}]}]`
    expect pay(2, 140, key: "b").status() == 200
      and ship(2, [packed(ramp, 2)], key: "c").status() == 201

    expect correct(2, 126, key: "d").status() == 200 and count_on(2, "shipped") == 2
    expect amount(2, "balance_due") == 126 and to_pay(2) == "126.00" and packing_list() == "[]"
  })
}

test "a shipment needs an address, and one that makes no sense is refused" {
  with_server(() => {
    _ = (start_three_orders(), deliver(ramp, Batch { good: 4 }, key: "a"))
    expect is_refused(ship(3, [packed(flap, 1)], key: "b"), "not_ready")
    expect is_refused(ship(3, one_ramp, key: "b"), "no_address")
    expect set_address(3, " ").status() == 400 and set_address(3, "3 Elm St").status() == 200
    expect is_refused(ship(3, one_ramp, key: "b"), "not_paid")

    expect pay(3, 70, key: "c").status() == 200
    expect ship(3, [], key: "b").status() == 400
      and ship(3, [packed(ramp, 0)], key: "b").status() == 400
    expect ship(3, [packed(ramp, 1), packed(ramp, 1)], key: "b").status() == 400
    expect ship(3, one_ramp, key: "b", tracking: "é".repeat(101)).status() == 400
    keyless = restorer().post("/pledges/3/shipments", `{"lines":[{"part_id":1,"quantity":1}]}`)
    expect keyless.status() == 400 and ship(4, one_ramp, key: "b").status() == 404
    expect is_refused(ship(3, [packed(ramp, Int.max_value())], key: "b"), "not_ready")
    expect is_refused(ship(3, List.filled_by(2000, i => packed(i + 1, 1)), key: "b"), "not_ready")

    expect shipments(3).json_at("items") == "[]" and count_on(3, "shipped") == 0
    expect ship(3, one_ramp, key: "b", tracking: "é".repeat(100)).status() == 201
  })
}

test "a pledge's shipments are listed oldest first, and only for its collector and the restorer" {
  with_server(() => {
    ann = start_addressed_orders()
    _ = (deliver(ramp, Batch { good: 4 }, key: "a"), pay(2, 140, key: "b"))
    sent = ["c", "d"].map(key => ship(2, one_ramp, key).body)
    first = restorer().get("/pledges/2/shipments?limit=1")
    expect first.json_at("items") == "[{sent[0]}]"
    expect restorer().get("/pledges/2/shipments?after={first.text_at("next")}").json_at("items")
      == "[{sent[1]}]"

    expect ann.get("/pledges/1/shipments").json_at("items") == "[]"
    expect ann.get("/pledges/2/shipments").status() == 404 and shipments(4).status() == 404
    body = `{"lines":[{"part_id":1,"quantity":1}]}`
    expect ann.with_header("idempotency-key", "e").post("/pledges/1/shipments", body).status()
      == 403
  })
}

// ## Voids

// Three ramps come, but are typed as four, and Cy is sent one before that's mended. Returns Ann.
fn ship_out_of_turn() -> scenarios.TestClient {
  ann = start_addressed_orders()
  _ = (deliver(ramp, Batch { good: 4 }, key: "typo"), pay(3, 70, key: "a"))
  expect ship(3, one_ramp, key: "b").status() == 201
  expect is_refused(void_batch(ramp, 1), "already_shipped") and all_ramps("filled") == [1, 2, 1]

  expect deliver(ramp, Batch { good: 3 }, key: "right").status() == 201
  expect void_batch(ramp, 1).int_at("to_come") == 1
  ann
}

test "a shipped piece stays with its buyer until its own shipment is voided" {
  with_server(() => {
    ann = ship_out_of_turn()
    expect all_ramps("filled") == [1, 1, 1] and count_on(2, "place.number") == 1
    expect ann.post("/pledges/3/shipments/1/void", "").status() == 403
    expect scene.void_shipment(2, 1).status() == 404 and scene.void_shipment(3, 2).status() == 404

    voided = scene.void_shipment(3, 1)
    expect voided.status() == 200 and voided.json_at("is_void") == "true"
    expect all_ramps("filled") == [1, 2, 0] and all_ramps("shipped") == [0, 0, 0]
    expect count_on(3, "place.number") == 1 and shipments(3).json_at("items") == "[{voided.body}]"
    expect is_refused(scene.void_shipment(3, 1), "already_void")
      and scene.void_shipment(2, 1).status() == 404

    // A late retry of the voided shipment doesn't bring it back.
    expect ship(3, one_ramp, key: "b").status() == 201 and count_on(3, "shipped") == 0
  })
}

test "a close leaves a shipped piece with its buyer, and a void after it changes no fill or bill" {
  with_server(() => {
    _ = (ship_out_of_turn(), deliver(flap, Batch { good: 1 }, key: "c"))
    expect close().status() == 200
    expect all_ramps("filled") == [1, 1, 1]
      and [1, 2, 3].map(id => amount(id, "total")) == [100, 90, 90]
    expect [1, 2, 3].map(id => to_pay(id)) == ["76.00", "50.00", "0.00"]

    expect scene.void_shipment(3, 1).status() == 200 and count_on(3, "ready") == 1
    expect all_ramps("filled") == [1, 1, 1]
      and [1, 2, 3].map(id => amount(id, "total")) == [100, 90, 90]
    expect ship(3, one_ramp, key: "again").status() == 201
  })
}

test "a run can be canceled once its shipments and its good pieces are all voided" {
  with_server(() => {
    _ = ship_out_of_turn()
    expect is_refused(void_batch(ramp, 2), "already_shipped")
    expect scene.void_shipment(3, 1).status() == 200 and void_batch(ramp, 2).status() == 200
    expect cancel().status() == 200 and amount(3, "refund_due") == 90
    expect is_refused(ship(3, one_ramp, key: "c"), "not_ready")
    expect shipments(3).int_at("items.size") == 1
  })
}

// ## Races and failures

test "of two shipments of the same pieces that come at once, one is refused" {
  with_server(() => {
    _ = (
      start_addressed_orders(),
      deliver(ramp, Batch { good: 4 }, key: "a"),
      pay(2, 140, key: "b"),
    )
    replies =
      simulate(only: [], () => tasks.map_index(2, i => ship(2, [packed(ramp, 2)], key: "{i}")))
    expect replies.count(reply => reply.status() == 201) == 1
    expect replies.count(reply => is_refused(reply, "not_ready")) == 1
    expect count_on(2, "shipped") == 2 and shipments(2).int_at("items.size") == 1
  })
}

test "a shipment that races its batch's void and a correction is wholly before them or refused" {
  with_server(() => {
    _ = (start_addressed_orders(), deliver(ramp, Batch { good: 4 }, key: "a"), pay(3, 70, key: "b"))
    replies = simulate(only: [], () => tasks.map_index(3, i => match i {
      0 => ship(3, one_ramp, key: "c")
      1 => void_batch(ramp, 1)
      else => correct(3, 70, key: "d")
    }))

    expect replies[2].status() == 200
    if replies[0].status() == 201 {
      expect is_refused(replies[1], "already_shipped") and all_ramps("shipped") == [0, 0, 1]
    } else {
      expect is_refused(replies[0], "not_ready") or is_refused(replies[0], "not_paid")
      expect replies[1].status() == 200 and all_ramps("filled") == [0, 0, 0]
    }
  })
}

test "two voids of a shipment that race a close take it out once, wholly before or after" {
  with_server(() => {
    _ = (ship_out_of_turn(), deliver(flap, Batch { good: 1 }, key: "c"))
    statuses = simulate(only: [], () => tasks.map_index(3, i => {
      if i == 0 { close().status() } else { scene.void_shipment(3, 1).status() }
    }))

    expect statuses[0] == 200 and statuses.sorted() == [200, 200, 409]
    is_kept = count_on(3, "filled") == 1
    expect all_ramps("filled") == if is_kept { [1, 1, 1] } else { [1, 2, 0] }
    expect all_ramps("shipped") == [0, 0, 0] and amount(3, "total") == if is_kept { 90 } else { 0 }
  })
}

test "whatever fails, a shipment that's sent again is recorded once" {
  set_time_limit(5m)
  with_server(() => {
    _ = (
      start_addressed_orders(),
      deliver(ramp, Batch { good: 4 }, key: "a"),
      pay(2, 140, key: "b"),
    )
    reply = simulate(() => ship(2, one_ramp, key: "c"))
    expect count_on(2, "shipped") == shipments(2).int_at("items.size")
    expect count_on(2, "shipped") == 1 or reply.end is not :status(201)

    expect ship(2, one_ramp, key: "c").status() == 201
    expect count_on(2, "shipped") == 1 and shipments(2).int_at("items.size") == 1
  })
}
