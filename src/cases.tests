// Worked cases that cross several features. Each begins from `scene.offer_to_three`, in which Ann,
// Bo and Cy have pledges 1, 2 and 3.
import keys
import server/scenarios
import ./filling { Batch }
import ./scene {
  add_account, add_backer, add_collector, all_ramps, amount, cancel, close, correct, deliver,
  deposit, flap, hand_over, is_refused, offer_to_three, one_ramp, outstanding, pay, pledge, ramp,
  refund, restorer, set_address, ship, start, start_with, status_of, void_batch, void_shipment,
  want, with_server, withdraw,
}

with scenarios
with Keys, KeyChecks = scene.fake_keys()

// Di's account comes after the admin's and those of the three.
const di_id = 5

test "an order whose ramp is left out is billed for its flaps, and only those are ready" {
  with_server(() => {
    (_, bo, cy) = offer_to_three()
    di = add_backer("di", [want(ramp, 1, 100), want(flap, 2, 20)])
    expect amount(4, "received") == 28
    expect withdraw(2, by: bo).status() == 200
    expect withdraw(3, by: cy).status() == 200
    expect start_with("0,2").status() == 200
    expect deliver(flap, Batch { good: 2 }, key: "a").status() == 201

    shown = di.get("/pledges/4")
    expect amount(4, "total") == 20 and amount(4, "refund_due") == 8
    expect shown.json_at("to_pay") == "0.00"
    expect shown.int_at("lines.1.filled") == 2 and shown.int_at("lines.1.ready") == 2
    expect shown.json_at("lines.0")
      == `{"part_id":1,"quantity":1,"top_price":100.00,"filled":0,"shipped":0,"ready":0}`
    expect is_refused(ship(4, one_ramp, key: "b"), "not_ready")

    expect status_of(1) == "left_out"
    corrected = correct(1, 24, key: "c")
    expect corrected.status() == 200 and corrected.text_at("status") == "left_out"
    expect amount(1, "received") == 0 and amount(1, "refund_due") == 0
  })
}

test "a lapsed pledge stays lapsed through a cancel, and takes no late payment" {
  with_server(() => {
    (_, di) = (offer_to_three(), add_collector("di"))
    expect pledge(di, [want(ramp, 1, 100)]).status() == 201 and start().status() == 200
    expect deposit(4, 20).status() == 200
    expect cancel().status() == 200

    expect di.get("/pledges/4").text_at("status") == "lapsed" and amount(4, "refund_due") == 20
    expect is_refused(pay(4, 1, key: "a"), "wrong_amount")
    expect correct(4, 20, key: "b").status() == 200 and amount(4, "refund_due") == 0
  })
}

test "the admin pledges like anyone else, and can't withdraw another's pledge" {
  with_server(() => {
    _ = offer_to_three()
    expect pledge(restorer(), [want(flap, 1, 20)]).status() == 201
    expect deposit(4, 4).status() == 200
    expect withdraw(2, by: restorer()).status() == 404

    expect start_with("4,2").status() == 200
    expect amount(4, "total") == 10 and amount(4, "balance_due") == 6
    expect restorer().get("/pledges/4").json_at("lines.0.place") == `{"number":2,"pieces_ahead":1}`
  })
}

test "a key only stops a repeat by the restorer who sent it" {
  with_server(() => {
    (_, ed) = (offer_to_three(), add_account("ed", :restorer))
    expect ed.post("/runs/1/start?run_sizes=4,1", "").status() == 200
    for _ in 0..2 { expect pay(2, 50, key: "a").status() == 200 }
    expect amount(2, "received") == 90

    again = ed.with_header("idempotency-key", "a").post("/pledges/2/payments", `{"amount":50}`)
    expect again.status() == 200
    expect amount(2, "received") == 140 and amount(2, "balance_due") == 40
  })
}

test "late payments on an order that was closed and handed over are owed to its new collector" {
  with_server(() => {
    _ = (offer_to_three(), add_collector("di"), start())
    _ = (deliver(ramp, Batch { good: 2 }, key: "a"), deliver(flap, Batch { good: 1 }, key: "b"))
    expect close().status() == 200 and amount(2, "total") == 90
    expect hand_over(2, di_id).status() == 200

    expect is_refused(pay(2, 160.01, key: "c"), "wrong_amount")
    expect pay(2, 100, key: "d").status() == 200 and pay(2, 60, key: "e").status() == 200
    expect outstanding().json_at("balances.1")
      == `{"pledge_id":2,"collector":"di","deposit_due":0.00,"balance_due":0.00,"refund_due":110.00}`
    expect is_refused(refund(2, 50, key: "f"), "wrong_amount")
    expect refund(2, 110, key: "g").status() == 200
  })
}

test "a voided shipment whose piece passes to someone ahead can't be recorded again" {
  with_server(() => {
    (_, _, cy) = offer_to_three()
    _ = start()
    _ = (deliver(ramp, Batch { good: 3 }, key: "a"), deliver(ramp, Batch { good: 1 }, key: "b"))
    _ = (pay(3, 70, key: "c"), set_address(3, "3 Elm St", by: cy))
    expect ship(3, one_ramp, key: "d").status() == 201

    expect void_batch(ramp, 2).status() == 200 and all_ramps("filled") == [1, 1, 1]
    expect void_shipment(3, 1).status() == 200 and all_ramps("filled") == [1, 2, 0]
    expect is_refused(ship(3, one_ramp, key: "e"), "not_ready")
  })
}

test "a shipment is saved under the address and the collector of the moment when it's recorded" {
  with_server(() => {
    ((_, bo, _), di) = (offer_to_three(), add_collector("di"))
    _ = (start(), deliver(ramp, Batch { good: 4 }, key: "a"), pay(2, 140, key: "b"))
    _ = set_address(2, "Old St", by: bo)
    expect restorer().get("/runs/1/packing").text_at("items.0.address") == "Old St"
    _ = set_address(2, "New St", by: bo)
    expect ship(2, one_ramp, key: "c").text_at("address") == "New St"

    expect hand_over(2, di_id).status() == 200
    voided = void_shipment(2, 1)
    expect voided.status() == 200 and voided.json_at("is_void") == "true"
    expect is_refused(ship(2, one_ramp, key: "d"), "no_address")
    _ = set_address(2, "Oak St", by: di)
    sent = ship(2, one_ramp, key: "d")
    expect sent.status() == 201 and sent.text_at("address") == "Oak St"

    expect di.get("/pledges/2/shipments").json_at("items") == "[{sent.body}]"
    expect restorer().get("/pledges/2/shipments").json_at("items") == "[{voided.body},{sent.body}]"
  })
}
