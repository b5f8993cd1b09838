import keys
import tasks
import server/scenarios
import ./filling { Batch }
import ./scene {
  add_run, amount, cancel, close, correct, count_on, deliver, flap, is_refused, outstanding, pay,
  pledge, ramp, refund, restorer, start, start_three_orders, status_of, void_batch, want,
  with_server,
}

with scenarios
with Keys, KeyChecks = scene.fake_keys()

fn ramp_report() -> Text { outstanding().json_at("parts.0") }

test "a close passes the pieces of a set that can't be finished to those behind" {
  with_server(() => {
    _ = (start_three_orders(), deliver(ramp, Batch { good: 2 }, key: "a"))
    closed = close()
    expect closed.status() == 200 and closed.text_at("status") == "closed"
    expect closed.int_at("parts.0.run_size") == 4
      and closed.json_at("parts.0.unit_price") == "90.00"

    expect [1, 2, 3].map(id => status_of(id)) == ["canceled", "ordered", "canceled"]
    expect restorer().get("/pledges/1").json_at("lines.0")
      == `{"part_id":1,"quantity":1,"top_price":100.00,"set_number":1,"unit_price":90.00,"filled":0,"shipped":0,"ready":0}`
    expect count_on(2, "filled") == 2
      and amount(2, "total") == 180
      and amount(2, "balance_due") == 140
    expect amount(1, "refund_due") == 24 and amount(3, "refund_due") == 20
    expect ramp_report()
      == `{"part_id":1,"name":"Ramp","run_size":4,"good":2,"rejected":0,"to_come":0,"remakes":0,"spare":0,"shipped":0}`
    expect pay(2, 140, key: "b").status() == 200
  })
}

test "a close bills for what was filled, and then the run takes nothing but money" {
  with_server(() => {
    ann = start_three_orders()
    _ = (pay(2, 140, key: "a"), deliver(ramp, Batch { good: 2, rejected: 1 }, key: "b"))
    _ = deliver(flap, Batch { good: 1 }, key: "c")
    expect close().status() == 200

    expect [count_on(1, "filled"), count_on(1, "filled", line: 1)] == [1, 1]
    expect amount(1, "total") == 100 and amount(1, "balance_due") == 76
    expect status_of(2) == "ordered" and amount(2, "total") == 90 and amount(2, "refund_due") == 90
    expect restorer().get("/pledges/2").json_at("lines.0")
      == `{"part_id":1,"quantity":2,"top_price":100.00,"unit_price":90.00,"filled":1,"shipped":0,"ready":1}`
    expect amount(3, "refund_due") == 20 and ramp_report().contains(`"to_come":0,"remakes":0`)

    expect is_refused(deliver(ramp, Batch { good: 1 }, key: "d"), "not_being_made")
    expect is_refused(void_batch(ramp, 1), "not_started") and is_refused(close(), "not_started")
    expect is_refused(cancel(), "already_closed") and is_refused(start(), "not_open")
    expect is_refused(pledge(ann, [want(ramp, 1, 100)]), "not_open")
    expect refund(2, 90, key: "e").status() == 200
    expect is_refused(correct(2, 1, key: "f"), "already_refunded")
  })
}

test "the good pieces that nobody takes at a close are spare" {
  with_server(() => {
    _ = (start_three_orders(), deliver(ramp, Batch { good: 4 }, key: "a"), close())
    expect status_of(1) == "canceled" and amount(1, "refund_due") == 24
    expect [1, 2, 3].map(id => (count_on(id, "filled"), amount(id, "total")))
      == [(0, 0), (2, 180), (1, 90)]
    expect ramp_report().contains(`"to_come":0,"remakes":0,"spare":1`)
  })
}

test "only the restorer closes a run, and only one that stands as started" {
  with_server(() => {
    ann = start_three_orders()
    expect ann.post("/runs/1/close", "").status() == 403
    expect close(2).status() == 404

    _ = add_run()
    expect is_refused(close(2), "not_started")
    expect cancel(2).status() == 200
    expect is_refused(close(2), "not_started")

    // With no good piece, a close owes everything back, and a cancel can't follow it.
    expect close().status() == 200 and is_refused(cancel(), "already_closed")
    expect [1, 2, 3].map(id => amount(id, "refund_due")) == [24, 40, 20]
  })
}

test "a batch and a void that race a close are wholly before it or refused, and a payment is taken" {
  with_server(() => {
    _ = (start_three_orders(), deliver(ramp, Batch { good: 1 }, key: "a"))
    statuses = simulate(only: [], () => tasks.map_index(4, i => match i {
      0 => close().status()
      1 => deliver(ramp, Batch { good: 1 }, key: "b").status()
      2 => void_batch(ramp, 1).status()
      else => pay(3, 70, key: "c").status()
    }))

    expect statuses[0] == 200 and statuses[1] is 201 | 409
    expect statuses[2] is 200 | 409 and statuses[3] == 200
    ramps = (if statuses[1] == 201 { 1 } else { 0 }) + (if statuses[2] == 200 { 0 } else { 1 })
    expect count_on(2, "filled") == ramps and amount(2, "total").units == 9000 * ramps
    expect amount(3, "refund_due") == 90
  })
}

test "whatever fails, a run closes for everyone or for nobody" {
  set_time_limit(5m)
  with_server(() => {
    _ = (start_three_orders(), deliver(ramp, Batch { good: 2 }, key: "a"))
    reply = simulate(() => close())
    is_closed = restorer().get("/runs/1").text_at("status") == "closed"
    expect is_closed or reply.end is not :status(200)
    expect [count_on(1, "filled"), count_on(2, "filled")] == if is_closed { [0, 2] } else { [1, 1] }
    expect close().status() == if is_closed { 409 } else { 200 }
    expect amount(1, "refund_due") == 24
  })
}
