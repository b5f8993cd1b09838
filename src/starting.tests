import keys
import tasks
import server/scenarios
import ./scene {
  add_backer, add_collector, add_run, amount, correct, deposit, flap, is_refused, offer_to_three,
  pledge, ramp, restorer, start, start_with, status_of, want, with_server, withdraw,
}

with scenarios
with Keys, KeyChecks = scene.fake_keys()

test "a run stays open until enough deposits have come" {
  with_server(() => {
    (ann, _) = (add_collector("ann"), add_run())
    _ = pledge(ann, [want(ramp, 3, 100)])
    expect restorer().get("/runs/1/forecast").int_at("awaiting_deposit") == 1
    expect restorer().get("/runs/1/forecast").json_at("is_viable") == "false"
    expect is_refused(start(), "not_viable") and status_of(1) == "pledged"

    _ = deposit(1, 60)
    expect restorer().get("/runs/1/forecast").json_at("is_viable") == "true"
    expect start().text_at("status") == "started"

    expect is_refused(start(), "not_open")
      and is_refused(restorer().get("/runs/1/forecast"), "not_open")
    expect is_refused(pledge(ann, [want(ramp, 1, 100)]), "not_open")
    expect is_refused(withdraw(1, by: ann), "not_pledged")
  })
}

test "starting a run makes orders of the pledges that accept its price, and frees the rest" {
  with_server(() => {
    _ = add_run()
    ann = add_backer("ann", [want(ramp, 3, 95)])
    _ = add_backer("bo", [want(ramp, 1, 60, set_number: 1), want(flap, 1, 20, set_number: 1)])
    cy = add_backer("cy", [want(ramp, 1, 80), want(flap, 2, 12.50)])
    _ = add_backer("di", [want(ramp, 10, 69), want(flap, 1, 15)])
    _ = pledge(add_collector("ed"), [want(ramp, 5, 100)])

    // Bo and Di refuse 70. Without their ramps it's 90, which Cy refuses.
    expect restorer().get("/runs/1/forecast").json_at("parts.0")
      == `{"part_id":1,"pledged":15,"run_size":3,"unit_price":90.00}`
    started = start()
    expect started.int_at("parts.0.run_size") == 3
      and started.json_at("parts.0.unit_price") == "90.00"
    expect started.int_at("parts.1.run_size") == 3
      and started.json_at("parts.1.unit_price") == "12.50"

    expect [1, 2, 3, 4, 5].map(id => status_of(id))
      == ["ordered", "left_out", "ordered", "ordered", "lapsed"]
    expect ann.get("/pledges/1").json_at("lines.0.unit_price") == "90.00"
    expect cy.get("/pledges/3").json_at("lines.0")
      == `{"part_id":1,"quantity":1,"top_price":80.00,"filled":0,"shipped":0,"ready":0}`

    expect amount(1, "applied") == 57 and amount(1, "balance_due") == 213
    expect amount(2, "applied") == 0 and amount(2, "refund_due") == 16
    expect amount(3, "applied") == 21 and amount(3, "balance_due") == 4
    expect amount(4, "applied") == 12.50 and amount(4, "refund_due") == 128.50
    expect deposit(5, 100).json_at("money.refund_due") == "100.00"
  })
}

test "a run that asks for no deposit counts every pledge, and only its own" {
  with_server(() => {
    (ann, _, _) = (add_collector("ann"), add_run(deposit_percent: 0), add_run(deposit_percent: 0))
    _ = pledge(ann, [want(ramp, 5, 100)])
    _ = pledge(ann, [want(3, 5, 100)], run_id: 2)
    expect start().int_at("parts.1.run_size") == 0
    expect amount(1, "balance_due") == 350 and status_of(2) == "pledged"
  })
}

test "a withdrawal and a pledge that race the start are each wholly before it or refused" {
  with_server(() => {
    (ann, bo, cy) = (add_collector("ann"), add_collector("bo"), add_collector("cy"))
    _ = add_run(deposit_percent: 0)
    _ = (pledge(ann, [want(ramp, 3, 90)]), pledge(bo, [want(ramp, 2, 90)]))
    replies = simulate(only: [], () => tasks.map_index(3, i => match i {
      0 => start()
      1 => withdraw(2, by: bo)
      else => pledge(cy, [want(ramp, 1, 90)])
    }))

    (has_left, has_joined) =
      (not is_refused(replies[1], "not_pledged"), not is_refused(replies[2], "not_open"))
    size = 3 + (if has_left { 0 } else { 2 }) + (if has_joined { 1 } else { 0 })
    expect replies[0].int_at("parts.0.run_size") == size
    expect amount(1, "total") == if size >= 5 { 210 } else { 270 }
    expect status_of(2) == if has_left { "withdrawn" } else { "ordered" }
    if has_joined { expect status_of(replies[2].int_at("id")) == "ordered" }
  })
}

test "a deposit that races the start either counts toward the run or is owed back" {
  with_server(() => {
    _ = (add_run(), add_backer("ann", [want(ramp, 3, 100)]))
    _ = pledge(add_collector("bo"), [want(ramp, 2, 100)])
    replies = simulate(only: [], () => tasks.map_index(2, i => {
      if i == 0 { start() } else { deposit(2, 40) }
    }))

    is_in_time = replies[1].text_at("status") == "pledged"
    expect replies[0].int_at("parts.0.run_size") == if is_in_time { 5 } else { 3 }
    expect status_of(2) == if is_in_time { "ordered" } else { "lapsed" }
    expect amount(2, if is_in_time { "applied" } else { "refund_due" }) == 40
  })
}

test "whatever fails, a run starts for everyone or for nobody" {
  set_time_limit(5m)
  with_server(() => {
    _ = (add_run(), add_backer("ann", [want(ramp, 3, 100)]), add_backer("bo", [want(ramp, 1, 50)]))
    reply = simulate(() => start())
    has_started = restorer().get("/runs/1").text_at("status") == "started"
    expect has_started or reply.end is not :status(200)
    expect [status_of(1), status_of(2)]
      == if has_started { ["ordered", "left_out"] } else { ["pledged", "pledged"] }

    expect start().status() == if has_started { 409 } else { 200 }
    expect amount(1, "balance_due") == 210 and amount(2, "refund_due") == 10
  })
}

// ## A start that names its run sizes

fn run_status() -> Text { restorer().get("/runs/1").text_at("status") }

test "a start is refused if a withdrawal has changed the forecast that it names" {
  with_server(() => {
    (_, bo, _) = offer_to_three()
    _ = add_backer("di", [want(flap, 1, 20)])
    expect withdraw(2, by: bo).status() == 200
    for sizes in ["4,2", "0", "1,0"] { expect is_refused(start_with(sizes), "forecast_changed") }
    expect start_with("0,x").status() == 400 and run_status() == "open"

    started = start_with("0,1")
    expect started.int_at("parts.0.run_size") == 0 and started.int_at("parts.1.run_size") == 1
    expect status_of(4) == "ordered" and is_refused(start_with("4,2"), "not_open")
  })
}

test "run sizes are whole numbers with commas between, and are compared before viability" {
  with_server(() => {
    _ = add_run()
    for sizes in [
      "", ",", "0,", ",0", "0,,0", "-0,0", "%2B0,0", "0,%200", "0.0,0", "0;0", "%D9%A0,0",
      "0,0&run_sizes=0,0",
    ] {
      expect start_with(sizes).status() == 400
    }

    for sizes in ["3,0", "0", "0,0,0", "0,18446744073709551616"] {
      expect is_refused(start_with(sizes), "forecast_changed")
    }

    for sizes in ["0,0", "0%2C0", "0," + "0".repeat(30)] {
      expect is_refused(start_with(sizes), "not_viable")
    }
  })
}

test "a start and a deposit's correction that race are never both taken" {
  // Only a few orders are tried, and the start wins nearly all of them unless it's sent later.
  delay = each(0ms, 1ms, 100ms)
  with_server(() => {
    _ = offer_to_three()
    replies = simulate(only: [], () => tasks.map_index(2, i => {
      if i == 1 { return correct(2, 40, key: "a") }
      if delay > 0ms { _ = tasks.sleep(delay) }
      start_with("4,1")
    }))

    if replies[0].status() == 200 {
      expect is_refused(replies[1], "wrong_amount") and amount(2, "applied") == 40
    } else {
      expect is_refused(replies[0], "forecast_changed") and replies[1].status() == 200
      expect run_status() == "open" and amount(2, "received") == 0
    }
  })
}
