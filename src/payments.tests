import keys
import tasks
import server/scenarios
import ./scene {
  add_backer, add_collector, pay, restorer, start_run, add_run, amount, is_refused, pledge, ramp,
  record, refund, want, with_server,
}

with scenarios
with Keys, KeyChecks = scene.fake_keys()

test "a deposit is recorded once, held, and refunded in full after a withdrawal" {
  with_server(() => {
    (ann, _) = (add_collector("ann"), add_run())
    _ = pledge(ann, [want(ramp, 2, 100)])
    expect ann.post("/pledges/1/deposit", `{"amount":40}`).status() == 403
    expect record("deposit", 1, 0).status() == 400 and record("deposit", 2, 40).status() == 404
    expect is_refused(record("deposit", 1, 39.99), "wrong_amount")
    expect record("deposit", 1, 40).json_at("money.held") == "40.00"
    expect is_refused(record("deposit", 1, 40), "no_deposit_due")
    expect is_refused(refund(1, 40, key: "early"), "no_refund_due")

    expect ann.post("/pledges/1/withdraw", "").json_at("money.refund_due") == "40.00"
    expect is_refused(refund(1, 20, key: "half"), "wrong_amount")
    expect record("refunds", 1, 40).status() == 400  // It has no key.
    statuses = tasks.map_index(2, i => refund(1, 40, key: "racing {i}").status())
    expect statuses.sorted() == [200, 409]
    expect amount(1, "refunded") == 40 and amount(1, "refund_due") == 0
  })
}

test "a deposit that crosses a withdrawal is owed back, whichever comes first" {
  with_server(() => {
    (ann, _) = (add_collector("ann"), add_run())
    _ = pledge(ann, [want(ramp, 2, 100)])
    replies = tasks.map_index(2, i => {
      if i == 0 { ann.post("/pledges/1/withdraw", "") } else { record("deposit", 1, 40) }
    })

    expect replies.all(reply => reply.status() == 200) and amount(1, "refund_due") == 40
  })
}

test "a balance is paid in parts once the run has started, and never overpaid" {
  with_server(() => {
    _ = (add_run(), add_backer("ann", [want(ramp, 3, 100)]))
    expect is_refused(pay(1, 10, key: "early"), "wrong_amount")
    _ = start_run()
    expect record("payments", 1, 10).status() == 400  // It has no key.
    expect pay(1, 10, key: "a").json_at("money.balance_due") == "200.00"

    statuses = tasks.map_index(2, i => pay(1, 150, key: "racing {i}").status())
    expect statuses.sorted() == [200, 409]
    expect pay(1, 50, key: "b").json_at("money.balance_due") == "0.00"
    expect amount(1, "received") == 270 and amount(1, "applied") == 270
  })
}

test "whatever fails, a payment that's sent again is counted once" {
  with_server(() => {
    _ = (add_run(), add_backer("ann", [want(ramp, 3, 100)]), start_run())
    _ = simulate(() => pay(1, 10, key: "a"))
    expect pay(1, 10, key: "a").status() == 200
    expect amount(1, "balance_due") == 200
  })
}

test "a refund that's sent again after a cancel doesn't pass for a second one" {
  with_server(() => {
    // Ann's deposit of 540 is twice her order, so she's owed 270 at the start and 270 at a cancel.
    _ = (add_run(deposit_percent: 100), add_backer("ann", [want(ramp, 3, 180)]), start_run())
    client = if each(true, false) {
      restorer().with_header("idempotency-key", "a")
    } else {
      restorer()
    }

    _ = client.post("/pledges/1/refunds", `{"amount":270}`)
    refunded = amount(1, "refunded")

    expect restorer().post("/runs/1/cancel", "").status() == 200
    _ = client.post("/pledges/1/refunds", `{"amount":270}`)
    expect amount(1, "refunded") == refunded and amount(1, "refund_due") == 540 - refunded
  })
}
