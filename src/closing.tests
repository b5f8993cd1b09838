import keys
import tasks
import server/scenarios
import ./filling { Batch }
import ./scene {
  add_backer, deliver, pay, add_collector, add_run, amount, flap, is_refused, pledge, ramp, record,
  refund, restorer, start_run, close, correct, offer_to_three, start_with, start_three_orders, void,
  want, with_server,
}

with scenarios
with Keys, KeyChecks = scene.fake_keys()

fn status_of(pledge_id: Int) -> Text { restorer().get("/pledges/{pledge_id}").text_at("status") }

test "a run stays open until enough deposits have come" {
  with_server(() => {
    (ann, _) = (add_collector("ann"), add_run())
    _ = pledge(ann, [want(ramp, 3, 100)])
    expect restorer().get("/runs/1/forecast").int_at("awaiting_deposit") == 1
    expect restorer().get("/runs/1/forecast").json_at("is_viable") == "false"
    expect is_refused(start_run(), "not_viable") and status_of(1) == "pledged"

    _ = record("deposit", 1, 60)
    expect restorer().get("/runs/1/forecast").json_at("is_viable") == "true"
    expect start_run().text_at("status") == "started"

    expect is_refused(start_run(), "not_open")
      and is_refused(restorer().get("/runs/1/forecast"), "not_open")
    expect is_refused(pledge(ann, [want(ramp, 1, 100)]), "not_open")
    expect is_refused(ann.post("/pledges/1/withdraw", ""), "not_pledged")
  })
}

test "starting a run makes orders of the pledges that accept its price, and frees the rest" {
  with_server(() => {
    _ = add_run()
    ann = add_backer("ann", [want(ramp, 3, 95)])
    _ = add_backer("bo", [want(ramp, 1, 60, set_number: 1), want(flap, 1, 20, set_number: 1)])
    cy = add_backer("cy", [want(ramp, 1, 80), want(flap, 2, 12.50)])
    _ = add_backer("di", [want(ramp, 10, 69), want(flap, 1, 15)])
    _ = pledge(add_collector("ed"), [want(ramp, 5, 100)])

    // Bo and Di refuse 70. Without their ramps it's 90, which Cy refuses.
    expect restorer().get("/runs/1/forecast").json_at("parts.0")
      == `{"part_id":1,"pledged":15,"run_size":3,"unit_price":90.00}`
    started = start_run()
    expect started.int_at("parts.0.run_size") == 3
      and started.json_at("parts.0.unit_price") == "90.00"
    expect started.int_at("parts.1.run_size") == 3
      and started.json_at("parts.1.unit_price") == "12.50"

    expect [1, 2, 3, 4, 5].map(id => status_of(id))
      == ["ordered", "left_out", "ordered", "ordered", "lapsed"]
    expect ann.get("/pledges/1").json_at("lines.0.unit_price") == "90.00"
    expect cy.get("/pledges/3").json_at("lines.0")
      == `{"part_id":1,"quantity":1,"top_price":80.00,"filled":0,"shipped":0,"ready":0}`

    expect amount(1, "applied") == 57 and amount(1, "balance_due") == 213
    expect amount(2, "applied") == 0 and amount(2, "refund_due") == 16
    expect amount(3, "applied") == 21 and amount(3, "balance_due") == 4
    expect amount(4, "applied") == 12.50 and amount(4, "refund_due") == 128.50
    expect record("deposit", 5, 100).json_at("money.refund_due") == "100.00"
  })
}

test "a run that asks for no deposit counts every pledge, and only its own" {
  with_server(() => {
    (ann, _, _) = (add_collector("ann"), add_run(deposit_percent: 0), add_run(deposit_percent: 0))
    _ = pledge(ann, [want(ramp, 5, 100)])
    _ = pledge(ann, [want(3, 5, 100)], run_id: 2)
    expect start_run().int_at("parts.1.run_size") == 0
    expect amount(1, "balance_due") == 350 and status_of(2) == "pledged"
  })
}

test "a withdrawal and a pledge that race the start are each wholly before it or refused" {
  with_server(() => {
    (ann, bo, cy) = (add_collector("ann"), add_collector("bo"), add_collector("cy"))
    _ = add_run(deposit_percent: 0)
    _ = (pledge(ann, [want(ramp, 3, 90)]), pledge(bo, [want(ramp, 2, 90)]))
    replies = simulate(only: [], () => tasks.map_index(3, i => match i {
      0 => start_run()
      1 => bo.post("/pledges/2/withdraw", "")
      else => pledge(cy, [want(ramp, 1, 90)])
    }))

    (has_left, has_joined) =
      (not is_refused(replies[1], "not_pledged"), not is_refused(replies[2], "not_open"))
    size = 3 + (if has_left { 0 } else { 2 }) + (if has_joined { 1 } else { 0 })
    expect replies[0].int_at("parts.0.run_size") == size
    expect amount(1, "total") == if size >= 5 { 210 } else { 270 }
    expect status_of(2) == if has_left { "withdrawn" } else { "ordered" }
    if has_joined { expect status_of(replies[2].int_at("id")) == "ordered" }
  })
}

test "a deposit that races the start either counts toward the run or is owed back" {
  with_server(() => {
    _ = (add_run(), add_backer("ann", [want(ramp, 3, 100)]))
    _ = pledge(add_collector("bo"), [want(ramp, 2, 100)])
    replies = simulate(only: [], () => tasks.map_index(2, i => {
      if i == 0 { start_run() } else { record("deposit", 2, 40) }
    }))

    is_in_time = replies[1].text_at("status") == "pledged"
    expect replies[0].int_at("parts.0.run_size") == if is_in_time { 5 } else { 3 }
    expect status_of(2) == if is_in_time { "ordered" } else { "lapsed" }
    expect amount(2, if is_in_time { "applied" } else { "refund_due" }) == 40
  })
}

test "whatever fails, a run starts for everyone or for nobody" {
  set_time_limit(5m)
  with_server(() => {
    _ = (add_run(), add_backer("ann", [want(ramp, 3, 100)]), add_backer("bo", [want(ramp, 1, 50)]))
    reply = simulate(() => start_run())
    has_started = restorer().get("/runs/1").text_at("status") == "started"
    expect has_started or reply.end is not :status(200)
    expect [status_of(1), status_of(2)]
      == if has_started { ["ordered", "left_out"] } else { ["pledged", "pledged"] }

    expect start_run().status() == if has_started { 409 } else { 200 }
    expect amount(1, "balance_due") == 210 and amount(2, "refund_due") == 10
  })
}

// ## A start that names its run sizes

fn run_status() -> Text { restorer().get("/runs/1").text_at("status") }

test "a start is refused if a withdrawal has changed the forecast that it names" {
  with_server(() => {
    (_, bo, _) = offer_to_three()
    _ = add_backer("di", [want(flap, 1, 20)])
    expect bo.post("/pledges/2/withdraw", "").status() == 200
    for sizes in ["4,2", "0", "1,0"] { expect is_refused(start_with(sizes), "forecast_changed") }
    expect start_with("0,x").status() == 400 and run_status() == "open"

    started = start_with("0,1")
    expect started.int_at("parts.0.run_size") == 0 and started.int_at("parts.1.run_size") == 1
    expect status_of(4) == "ordered" and is_refused(start_with("4,2"), "not_open")
  })
}

test "run sizes are whole numbers with commas between, and are compared before viability" {
  with_server(() => {
    _ = add_run()
    for sizes in [
      "", ",", "0,", ",0", "0,,0", "-0,0", "%2B0,0", "0,%200", "0.0,0", "0;0", "%D9%A0,0",
      "0,0&run_sizes=0,0",
    ] {
      expect start_with(sizes).status() == 400
    }

    for sizes in ["3,0", "0", "0,0,0", "0,18446744073709551616"] {
      expect is_refused(start_with(sizes), "forecast_changed")
    }

    for sizes in ["0,0", "0%2C0", "0," + "0".repeat(30)] {
      expect is_refused(start_with(sizes), "not_viable")
    }
  })
}

test "a start and a deposit's correction that race are never both taken" {
  with_server(() => {
    _ = offer_to_three()
    replies = simulate(only: [], () => tasks.map_index(2, i => {
      if i == 0 { start_with("4,1") } else { correct(2, 40, key: "a") }
    }))

    if replies[0].status() == 200 {
      expect is_refused(replies[1], "wrong_amount") and amount(2, "applied") == 40
    } else {
      expect is_refused(replies[0], "forecast_changed") and replies[1].status() == 200
      expect run_status() == "open" and amount(2, "received") == 0
    }
  })
}

// ## Canceling

fn cancel() -> scenarios.Reply { restorer().post("/runs/1/cancel", "") }

test "canceling an open run owes every deposit back" {
  with_server(() => {
    (_, ann) = (add_run(), add_backer("ann", [want(ramp, 3, 100)]))
    expect cancel().text_at("status") == "canceled"
    expect status_of(1) == "canceled" and amount(1, "refund_due") == 60
    expect is_refused(cancel(), "already_canceled") and is_refused(start_run(), "not_open")
    expect is_refused(pledge(ann, [want(ramp, 1, 100)]), "not_open")
  })
}

test "canceling a run that has started owes back all that hasn't been refunded" {
  with_server(() => {
    _ = add_run()
    _ = add_backer("ann", [want(ramp, 3, 100)])
    _ = add_backer("bo", [want(ramp, 1, 1000)])
    _ = (start_run(), pay(1, 100, key: "a"), refund(2, 110, key: "refund"))
    _ = deliver(ramp, Batch { good: 0, rejected: 4 }, key: "b")

    expect cancel().int_at("parts.0.run_size") == 0
    expect amount(1, "refund_due") == 160 and amount(1, "balance_due") == 0
    expect amount(2, "refund_due") == 90 and amount(2, "refunded") == 110
    expect is_refused(deliver(ramp, Batch { good: 1 }, key: "c"), "not_being_made")
  })
}

test "a run isn't both canceled and filled, even if the two race" {
  with_server(() => {
    _ = (add_run(), add_backer("ann", [want(ramp, 3, 100)]), start_run())
    replies = simulate(only: [], () => tasks.map_index(2, i => {
      if i == 0 { cancel() } else { deliver(ramp, Batch { good: 1 }, key: "a") }
    }))

    if replies[0].status() == 200 {
      expect is_refused(replies[1], "not_being_made") and status_of(1) == "canceled"
    } else {
      expect is_refused(replies[0], "already_filling") and status_of(1) == "ordered"
    }
  })
}

test "a payment and a refund that race a cancel leave the right amounts owed back" {
  with_server(() => {
    // Ann has 210 to pay, and Bo's deposit of 200 is 110 more than his order.
    _ = (
      add_run(),
      add_backer("ann", [want(ramp, 3, 100)]),
      add_backer("bo", [want(ramp, 1, 1000)]),
    )
    _ = start_run()
    replies = simulate(only: [], () => tasks.map_index(3, i => match i {
      0 => cancel()
      1 => pay(1, 100, key: "a")
      else => refund(2, 110, key: "refund")
    }))

    has_refund = replies[2].status() == 200
    expect replies[0].status() == 200 and replies[1].status() == 200
    expect has_refund or is_refused(replies[2], "wrong_amount")
    expect amount(1, "refund_due") == 160
    expect amount(2, "refund_due") == if has_refund { 90 } else { 200 }
  })
}

test "a run can't be canceled once a good piece has come" {
  with_server(() => {
    _ = (add_run(), add_backer("ann", [want(ramp, 3, 100)]), start_run())
    _ = deliver(ramp, Batch { good: 1 }, key: "a")
    expect is_refused(cancel(), "already_filling")
  })
}

// ## Closing

fn filled(pledge_id: Int, line: Int = 0) -> Int {
  restorer().get("/pledges/{pledge_id}").int_at("lines.{line}.filled")
}

fn ramp_report() -> Text { restorer().get("/runs/1/outstanding").json_at("parts.0") }

test "a close passes the pieces of a set that can't be finished to those behind" {
  with_server(() => {
    _ = (start_three_orders(), deliver(ramp, Batch { good: 2 }, key: "a"))
    closed = close()
    expect closed.status() == 200 and closed.text_at("status") == "closed"
    expect closed.int_at("parts.0.run_size") == 4
      and closed.json_at("parts.0.unit_price") == "90.00"

    expect [1, 2, 3].map(id => status_of(id)) == ["canceled", "ordered", "canceled"]
    expect restorer().get("/pledges/1").json_at("lines.0")
      == `{"part_id":1,"quantity":1,"top_price":100.00,"set_number":1,"unit_price":90.00,"filled":0,"shipped":0,"ready":0}`
    expect filled(2) == 2 and amount(2, "total") == 180 and amount(2, "balance_due") == 140
    expect amount(1, "refund_due") == 24 and amount(3, "refund_due") == 20
    expect ramp_report()
      == `{"part_id":1,"name":"Ramp","run_size":4,"good":2,"rejected":0,"to_come":0,"remakes":0,"spare":0,"shipped":0}`
    expect pay(2, 140, key: "b").status() == 200
  })
}

test "a close bills for what was filled, and then the run takes nothing but money" {
  with_server(() => {
    ann = start_three_orders()
    _ = (pay(2, 140, key: "a"), deliver(ramp, Batch { good: 2, rejected: 1 }, key: "b"))
    _ = deliver(flap, Batch { good: 1 }, key: "c")
    expect close().status() == 200

    expect [filled(1), filled(1, line: 1)] == [1, 1]
    expect amount(1, "total") == 100 and amount(1, "balance_due") == 76
    expect status_of(2) == "ordered" and amount(2, "total") == 90 and amount(2, "refund_due") == 90
    expect restorer().get("/pledges/2").json_at("lines.0")
      == `{"part_id":1,"quantity":2,"top_price":100.00,"unit_price":90.00,"filled":1,"shipped":0,"ready":1}`
    expect amount(3, "refund_due") == 20 and ramp_report().contains(`"to_come":0,"remakes":0`)

    expect is_refused(deliver(ramp, Batch { good: 1 }, key: "d"), "not_being_made")
    expect is_refused(void(ramp, 1), "not_started") and is_refused(close(), "not_started")
    expect is_refused(cancel(), "already_closed") and is_refused(start_run(), "not_open")
    expect is_refused(pledge(ann, [want(ramp, 1, 100)]), "not_open")
    expect refund(2, 90, key: "e").status() == 200
    expect is_refused(correct(2, 1, key: "f"), "already_refunded")
  })
}

test "the good pieces that nobody takes at a close are spare" {
  with_server(() => {
    _ = (start_three_orders(), deliver(ramp, Batch { good: 4 }, key: "a"), close())
    expect status_of(1) == "canceled" and amount(1, "refund_due") == 24
    expect [1, 2, 3].map(id => (filled(id), amount(id, "total"))) == [(0, 0), (2, 180), (1, 90)]
    expect ramp_report().contains(`"to_come":0,"remakes":0,"spare":1`)
  })
}

test "only the restorer closes a run, and only one that stands as started" {
  with_server(() => {
    ann = start_three_orders()
    expect ann.post("/runs/1/close", "").status() == 403
    expect close(2).status() == 404

    _ = add_run()
    expect is_refused(close(2), "not_started")
    expect restorer().post("/runs/2/cancel", "").status() == 200
    expect is_refused(close(2), "not_started")

    // With no good piece, a close owes everything back, and a cancel can't follow it.
    expect close().status() == 200 and is_refused(cancel(), "already_closed")
    expect [1, 2, 3].map(id => amount(id, "refund_due")) == [24, 40, 20]
  })
}

test "a batch and a void that race a close are wholly before it or refused, and a payment is taken" {
  with_server(() => {
    _ = (start_three_orders(), deliver(ramp, Batch { good: 1 }, key: "a"))
    statuses = simulate(only: [], () => tasks.map_index(4, i => match i {
      0 => close().status()
      1 => deliver(ramp, Batch { good: 1 }, key: "b").status()
      2 => void(ramp, 1).status()
      else => pay(3, 70, key: "c").status()
    }))

    expect statuses[0] == 200 and statuses[1] is 201 | 409
    expect statuses[2] is 200 | 409 and statuses[3] == 200
    ramps = (if statuses[1] == 201 { 1 } else { 0 }) + (if statuses[2] == 200 { 0 } else { 1 })
    expect filled(2) == ramps and amount(2, "total").units == 9000 * ramps
    expect amount(3, "refund_due") == 90
  })
}

test "whatever fails, a run closes for everyone or for nobody" {
  set_time_limit(5m)
  with_server(() => {
    _ = (start_three_orders(), deliver(ramp, Batch { good: 2 }, key: "a"))
    reply = simulate(() => close())
    is_closed = restorer().get("/runs/1").text_at("status") == "closed"
    expect is_closed or reply.end is not :status(200)
    expect [filled(1), filled(2)] == if is_closed { [0, 2] } else { [1, 1] }
    expect close().status() == if is_closed { 409 } else { 200 }
    expect amount(1, "refund_due") == 24
  })
}
