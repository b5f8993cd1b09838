import keys
import tasks
import server/scenarios
import ./filling { Batch }
import ./scene {
  add_backer, add_run, amount, cancel, deliver, is_refused, pay, pledge, ramp, refund, start,
  status_of, want, with_server,
}

with scenarios
with Keys, KeyChecks = scene.fake_keys()

test "canceling an open run owes every deposit back" {
  with_server(() => {
    (_, ann) = (add_run(), add_backer("ann", [want(ramp, 3, 100)]))
    expect cancel().text_at("status") == "canceled"
    expect status_of(1) == "canceled" and amount(1, "refund_due") == 60
    expect is_refused(cancel(), "already_canceled") and is_refused(start(), "not_open")
    expect is_refused(pledge(ann, [want(ramp, 1, 100)]), "not_open")
  })
}

test "canceling a run that has started owes back all that hasn't been refunded" {
  with_server(() => {
    _ = add_run()
    _ = add_backer("ann", [want(ramp, 3, 100)])
    _ = add_backer("bo", [want(ramp, 1, 1000)])
    _ = (start(), pay(1, 100, key: "a"), refund(2, 110, key: "refund"))
    _ = deliver(ramp, Batch { good: 0, rejected: 4 }, key: "b")

    expect cancel().int_at("parts.0.run_size") == 0
    expect amount(1, "refund_due") == 160 and amount(1, "balance_due") == 0
    expect amount(2, "refund_due") == 90 and amount(2, "refunded") == 110
    expect is_refused(deliver(ramp, Batch { good: 1 }, key: "c"), "not_being_made")
  })
}

test "a run isn't both canceled and filled, even if the two race" {
  with_server(() => {
    _ = (add_run(), add_backer("ann", [want(ramp, 3, 100)]), start())
    replies = simulate(only: [], () => tasks.map_index(2, i => {
      if i == 0 { cancel() } else { deliver(ramp, Batch { good: 1 }, key: "a") }
    }))

    if replies[0].status() == 200 {
      expect is_refused(replies[1], "not_being_made") and status_of(1) == "canceled"
    } else {
      expect is_refused(replies[0], "already_filling") and status_of(1) == "ordered"
    }
  })
}

test "a payment and a refund that race a cancel leave the right amounts owed back" {
  with_server(() => {
    // Ann has 210 to pay, and Bo's deposit of 200 is 110 more than his order.
    _ = (
      add_run(),
      add_backer("ann", [want(ramp, 3, 100)]),
      add_backer("bo", [want(ramp, 1, 1000)]),
    )
    _ = start()
    replies = simulate(only: [], () => tasks.map_index(3, i => match i {
      0 => cancel()
      1 => pay(1, 100, key: "a")
      else => refund(2, 110, key: "refund")
    }))

    has_refund = replies[2].status() == 200
    expect replies[0].status() == 200 and replies[1].status() == 200
    expect has_refund or is_refused(replies[2], "wrong_amount")
    expect amount(1, "refund_due") == 160
    expect amount(2, "refund_due") == if has_refund { 90 } else { 200 }
  })
}

test "a run can't be canceled once a good piece has come" {
  with_server(() => {
    _ = (add_run(), add_backer("ann", [want(ramp, 3, 100)]), start())
    _ = deliver(ramp, Batch { good: 1 }, key: "a")
    expect is_refused(cancel(), "already_filling")
  })
}
