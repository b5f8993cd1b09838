import json
import keys
import tasks
import server/scenarios { Reply }
import ./filling { Batch }
import ./money { Money }
import ./scene {
  add_backer, add_collector, add_dearest_run, add_run, amount, cancel, close, correct,
  dearest_lines, deliver, deposit, flap, is_refused, offer_to_three, outstanding, pay, pledge, ramp,
  refund, restorer, start, start_three_orders, status_of, want, with_server, withdraw,
}

with scenarios
with Keys, KeyChecks = scene.fake_keys()

fn without_a_key(kind: Str, pledge_id: Int, sent: Money) -> Reply {
  restorer().post("/pledges/{pledge_id}/{kind}", json.object().put("amount", sent).finish())
}

test "a deposit is recorded once, held, and refunded in full after a withdrawal" {
  with_server(() => {
    (ann, _) = (add_collector("ann"), add_run())
    _ = pledge(ann, [want(ramp, 2, 100)])
    expect ann.post("/pledges/1/deposit", `{"amount":40}`).status() == 403
    expect deposit(1, 0).status() == 400 and deposit(2, 40).status() == 404
    expect is_refused(deposit(1, 39.99), "wrong_amount")
    expect deposit(1, 40).json_at("money.held") == "40.00"
    expect is_refused(deposit(1, 40), "no_deposit_due")
    expect is_refused(refund(1, 40, key: "early"), "no_refund_due")

    expect withdraw(1, by: ann).json_at("money.refund_due") == "40.00"
    expect is_refused(refund(1, 20, key: "half"), "wrong_amount")
    expect without_a_key("refunds", 1, 40).status() == 400
    statuses = tasks.map_index(2, i => refund(1, 40, key: "racing {i}").status())
    expect statuses.sorted() == [200, 409]
    expect amount(1, "refunded") == 40 and amount(1, "refund_due") == 0
  })
}

test "a deposit that crosses a withdrawal is owed back, whichever comes first" {
  with_server(() => {
    (ann, _) = (add_collector("ann"), add_run())
    _ = pledge(ann, [want(ramp, 2, 100)])
    replies = tasks.map_index(2, i => {
      if i == 0 { withdraw(1, by: ann) } else { deposit(1, 40) }
    })

    expect replies.all(reply => reply.status() == 200) and amount(1, "refund_due") == 40
  })
}

test "a balance is paid in parts once the run has started, and never overpaid" {
  with_server(() => {
    _ = (add_run(), add_backer("ann", [want(ramp, 3, 100)]))
    expect is_refused(pay(1, 10, key: "early"), "wrong_amount")
    _ = start()
    expect without_a_key("payments", 1, 10).status() == 400
    expect pay(1, 10, key: "a").json_at("money.balance_due") == "200.00"

    statuses = tasks.map_index(2, i => pay(1, 150, key: "racing {i}").status())
    expect statuses.sorted() == [200, 409]
    expect pay(1, 50, key: "b").json_at("money.balance_due") == "0.00"
    expect amount(1, "received") == 270 and amount(1, "applied") == 270
  })
}

test "whatever fails, a payment that's sent again is counted once" {
  with_server(() => {
    _ = (add_run(), add_backer("ann", [want(ramp, 3, 100)]), start())
    _ = simulate(() => pay(1, 10, key: "a"))
    expect pay(1, 10, key: "a").status() == 200
    expect amount(1, "balance_due") == 200
  })
}

test "a refund that's sent again after a cancel doesn't pass for a second one" {
  with_server(() => {
    // Ann's deposit of 540 is twice her order, so she's owed 270 at the start and 270 at a cancel.
    _ = (add_run(deposit_percent: 100), add_backer("ann", [want(ramp, 3, 180)]), start())
    client = if each(true, false) {
      restorer().with_header("idempotency-key", "a")
    } else {
      restorer()
    }

    _ = client.post("/pledges/1/refunds", `{"amount":270}`)
    refunded = amount(1, "refunded")

    expect cancel().status() == 200
    _ = client.post("/pledges/1/refunds", `{"amount":270}`)
    expect amount(1, "refunded") == refunded and amount(1, "refund_due") == 540 - refunded
  })
}

test "a payment that was typed too high is corrected, once, and the rest can then be paid" {
  with_server(() => {
    ann = start_three_orders()
    expect pay(2, 140, key: "typo").status() == 200
    corrected = correct(2, 126, key: "a")
    expect corrected.status() == 200
    expect corrected.json_at("money")
      == `{"deposit_due":0.00,"received":54.00,"held":0.00,"applied":54.00,"refund_due":0.00,`
        + `"refunded":0.00,"total":180.00,"balance_due":126.00,"corrected":126.00}`

    expect correct(2, 126, key: "a").body == corrected.body
    totals = outstanding()
    expect totals.json_at("money.received") == "98.00"
      and totals.json_at("money.corrected") == "126.00"

    expect is_refused(correct(2, 14.01, key: "b"), "wrong_amount")
    expect is_refused(correct(1, 0.01, key: "c"), "wrong_amount")  // Ann has only paid her deposit.
    expect without_a_key("corrections", 2, 1).status() == 400
    expect correct(2, 0, key: "d").status() == 400 and correct(4, 1, key: "e").status() == 404
    expect ann.with_header("idempotency-key", "f")
        .post("/pledges/1/corrections", `{"amount":1}`)
        .status()
      == 403
    expect pay(2, 126, key: "rest").json_at("money.balance_due") == "0.00"
  })
}

test "a correction and a refund that race never give back money that didn't come" {
  with_server(() => {
    _ = (start_three_orders(), pay(2, 140, key: "typo"), cancel())
    replies = simulate(only: [], () => tasks.map_index(2, i => {
      if i == 0 { correct(2, 126, key: "a") } else { refund(2, 180, key: "b") }
    }))

    if replies[0].status() == 200 {
      expect is_refused(replies[1], "wrong_amount") and amount(2, "refund_due") == 54
    } else {
      expect is_refused(replies[0], "already_refunded") and amount(2, "refunded") == 180
    }
  })
}

test "the largest balance can be paid again after it's corrected" {
  with_server(() => {
    _ = (
      add_dearest_run(deposit_percent: 0),
      pledge(add_collector("ann"), dearest_lines()),
      start(),
    )
    for i in 0..2 {
      expect pay(1, 2_000_000_000, key: "pay {i}").status() == 200
      expect correct(1, 2_000_000_000, key: "correct {i}").status() == 200
    }

    expect amount(1, "corrected") == 4_000_000_000 and amount(1, "received") == 0
  })
}

// ## A deposit that never came

test "a deposit is taken back whole, and can then be recorded again, until it's an order's" {
  with_server(() => {
    (_, bo, _) = offer_to_three()
    expect is_refused(correct(2, 39, key: "a"), "wrong_amount")
    expect correct(2, 40, key: "b").status() == 200
    expect ["received", "held", "corrected", "deposit_due"].map(field => amount(2, field))
      == [0, 0, 40, 40]
    shown = bo.get("/pledges/2")
    expect shown.text_at("status") == "pledged" and shown.int_at("lines.0.place.number") == 2

    expect is_refused(correct(2, 40, key: "c"), "wrong_amount")
    forecast = restorer().get("/runs/1/forecast")
    expect forecast.json_at("is_viable") == "false" and forecast.int_at("awaiting_deposit") == 1

    expect deposit(2, 40).status() == 200
    expect amount(2, "received") == 40 and amount(2, "corrected") == 40
    started = start()
    expect started.int_at("parts.0.run_size") == 4 and started.int_at("parts.1.run_size") == 1
    expect amount(2, "balance_due") == 140
    expect is_refused(correct(2, 40, key: "d"), "wrong_amount")
  })
}

test "a deposit that was taken back isn't ordered on, or owed back" {
  with_server(() => {
    _ = offer_to_three()
    expect correct(3, 20, key: "a").status() == 200
    started = start()
    expect started.int_at("parts.0.run_size") == 3 and started.int_at("parts.1.run_size") == 1
    expect status_of(3) == "lapsed"
    expect amount(3, "refund_due") == 0

    expect cancel().status() == 200
    expect correct(2, 40, key: "b").text_at("status") == "canceled"
    report = outstanding()
    expect report.json_at("money.received") == "24.00"
      and report.json_at("money.corrected") == "60.00"
    expect report.json_at("balances")
      == `[{"pledge_id":1,"collector":"ann","deposit_due":0.00,"balance_due":0.00,"refund_due":24.00}]`
  })
}

test "a deposit can only be taken back after the payments, and not once it has been refunded" {
  with_server(() => {
    _ = (start_three_orders(), pay(2, 10, key: "a"), cancel())
    expect is_refused(correct(2, 40, key: "b"), "wrong_amount")
    expect is_refused(correct(2, 50, key: "c"), "wrong_amount")
    expect correct(2, 10, key: "d").status() == 200 and correct(2, 40, key: "e").status() == 200
    expect is_refused(refund(2, 40, key: "f"), "no_refund_due")
    expect deposit(2, 40).json_at("money.refund_due") == "40.00"

    expect refund(2, 40, key: "g").status() == 200
    expect is_refused(correct(2, 40, key: "h"), "already_refunded")
  })
}

test "a deposit and its correction each count once, however late they're retried under their keys" {
  with_server(() => {
    (ann, _) = (add_collector("ann"), add_run())
    _ = pledge(ann, [want(ramp, 2, 100)])
    keyed = restorer().with_header("idempotency-key", "a")
    expect keyed.post("/pledges/1/deposit", `{"amount":40}`).status() == 200
    _ = simulate(() => correct(1, 40, key: "b"))
    expect correct(1, 40, key: "b").status() == 200

    expect keyed.post("/pledges/1/deposit", `{"amount":40}`).status() == 200
    expect amount(1, "received") == 0
    expect deposit(1, 40).status() == 200 and correct(1, 40, key: "b").status() == 200
    expect amount(1, "received") == 40 and amount(1, "corrected") == 40
  })
}

test "a deposit isn't both taken back and refunded, even if the two race" {
  with_server(() => {
    (_, bo, _) = offer_to_three()
    expect withdraw(2, by: bo).status() == 200
    replies = simulate(only: [], () => tasks.map_index(2, i => {
      if i == 0 { correct(2, 40, key: "a") } else { refund(2, 40, key: "b") }
    }))

    if replies[0].status() == 200 {
      expect is_refused(replies[1], "no_refund_due") and amount(2, "received") == 0
    } else {
      expect is_refused(replies[0], "already_refunded") and amount(2, "refunded") == 40
    }
  })
}

// ## Money that crosses with a cancel or a close

test "a payment after a cancel is owed back, and can be corrected even after a refund" {
  with_server(() => {
    _ = (start_three_orders(), cancel())
    expect pay(2, 140, key: "a").status() == 200 and amount(2, "refund_due") == 180
    expect is_refused(pay(2, 20.01, key: "b"), "wrong_amount")
    expect refund(2, 180, key: "c").status() == 200

    expect pay(2, 20, key: "d").status() == 200 and amount(2, "refund_due") == 20
    expect is_refused(correct(2, 21, key: "e"), "already_refunded")
    expect correct(2, 20, key: "f").json_at("money")
      == `{"deposit_due":0.00,"received":180.00,"held":0.00,"applied":0.00,"refund_due":0.00,`
        + `"refunded":180.00,"total":0.00,"balance_due":0.00,"corrected":20.00}`
  })
}

test "a payment after a close goes toward the lower bill, and the rest is owed back" {
  with_server(() => {
    _ = start_three_orders()
    expect is_refused(pay(2, 140.01, key: "a"), "wrong_amount")
    _ = (deliver(ramp, Batch { good: 2 }, key: "b"), deliver(flap, Batch { good: 1 }, key: "c"))
    expect close().status() == 200 and amount(2, "total") == 90
    expect status_of(3) == "canceled"

    expect pay(2, 140, key: "d").status() == 200
    expect ["applied", "refund_due", "balance_due"].map(field => amount(2, field)) == [90, 90, 0]
    expect pay(3, 70, key: "e").status() == 200 and amount(3, "refund_due") == 90
  })
}

test "a late payment may reach the whole pledge at its top prices, if it was cut short with its deposit" {
  with_server(() => {
    // Ann's flap is left out, and so is Bo's whole pledge. Cy withdraws, and Di's deposit is late.
    _ = (add_run(), add_backer("ann", [want(ramp, 3, 100), want(flap, 1, 20)]))
    _ = add_backer("bo", [want(ramp, 1, 70)])
    _ = withdraw(3, by: add_backer("cy", [want(ramp, 1, 100)]))
    _ = (pledge(add_collector("di"), [want(ramp, 1, 100)]), start(), deposit(4, 20))
    _ = deliver(ramp, Batch { good: 3 }, key: "a")
    expect close().status() == 200
    for id in 2..=4 { expect is_refused(pay(id, 0.01, key: "b"), "wrong_amount") }

    expect is_refused(pay(1, 256.01, key: "c"), "wrong_amount")
    statuses = tasks.map_index(2, i => pay(1, 256, key: "racing {i}").status())
    expect statuses.sorted() == [200, 409]
    expect amount(1, "received") == 320 and amount(1, "refund_due") == 50
  })
}

test "a canceled pledge takes no payment while its deposit hasn't come, or has been taken back" {
  with_server(() => {
    _ = (add_run(), pledge(add_collector("ann"), [want(ramp, 1, 100)]))
    expect cancel().status() == 200
    expect is_refused(pay(1, 20, key: "a"), "wrong_amount")
    expect deposit(1, 20).status() == 200 and pay(1, 80, key: "b").status() == 200
    expect correct(1, 80, key: "c").status() == 200 and correct(1, 20, key: "d").status() == 200
    expect is_refused(pay(1, 20, key: "e"), "wrong_amount")
  })
}

test "after a refund, a correction still can't reach into an order's deposit" {
  with_server(() => {
    // Ann's deposit of 540 is twice her order, and the close then leaves her one ramp.
    _ = (add_run(deposit_percent: 100), add_backer("ann", [want(ramp, 3, 180)]), start())
    _ = (refund(1, 270, key: "a"), deliver(ramp, Batch { good: 1 }, key: "b"), close())
    expect is_refused(correct(1, 180, key: "c"), "wrong_amount")
    expect is_refused(correct(1, 180.01, key: "d"), "already_refunded")
  })
}
