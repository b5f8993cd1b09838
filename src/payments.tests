import keys
import tasks
import server/scenarios
import ./scene {
  add_collector, add_run, amount, is_refused, pledge, ramp, record, want, with_server,
}

with scenarios
with Keys, KeyChecks = scene.fake_keys()

test "a deposit is recorded once, held, and refunded in full after a withdrawal" {
  with_server(() => {
    (ann, _) = (add_collector("ann"), add_run())
    _ = pledge(ann, [want(ramp, 2, 100)])
    expect ann.post("/pledges/1/deposit", `{"amount":40}`).status() == 403
    expect record("deposit", 1, 0).status() == 400 and record("deposit", 2, 40).status() == 404
    expect is_refused(record("deposit", 1, 39.99), "wrong_amount")
    expect record("deposit", 1, 40).json_at("money.held") == "40.00"
    expect is_refused(record("deposit", 1, 40), "no_deposit_due")
    expect is_refused(record("refunds", 1, 40), "no_refund_due")

    expect ann.post("/pledges/1/withdraw", "").json_at("money.refund_due") == "40.00"
    expect is_refused(record("refunds", 1, 20), "wrong_amount")
    statuses = tasks.map_index(2, _ => record("refunds", 1, 40).status())
    expect statuses.sorted() == [200, 409]
    expect amount(1, "refunded") == 40 and amount(1, "refund_due") == 0
  })
}

test "a deposit that crosses a withdrawal is owed back, whichever comes first" {
  with_server(() => {
    (ann, _) = (add_collector("ann"), add_run())
    _ = pledge(ann, [want(ramp, 2, 100)])
    replies = tasks.map_index(2, i => {
      if i == 0 { ann.post("/pledges/1/withdraw", "") } else { record("deposit", 1, 40) }
    })

    expect replies.all(reply => reply.status() == 200) and amount(1, "refund_due") == 40
  })
}
