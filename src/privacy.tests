// Top prices, addresses and shipments are private. Each of these plays a scene twice, with
// different ones for Ann, and fails if another collector is sent anything different, by any route.
import keys
import server/scenarios { Reply, TestClient, anonymous }
import server/two_worlds
import ./filling { Batch }
import ./money { Money }
import ./scene {
  add_backer, add_collector, add_run, amount, deliver, deposit, flap, hand_over, one_ramp, pledge,
  ramp, set_address, ship, start, want, with_server, withdraw,
}

with scenarios
with Keys, KeyChecks = scene.fake_keys()

// Ann's is pledge 2, for a set of three ramps and a flap.
fn pledge_at(ann: TestClient, ramp_price: Money, flap_price: Money) -> Reply {
  added = pledge(ann, [
    want(ramp, 3, ramp_price, set_number: 1),
    want(flap, 1, flap_price, set_number: 1),
  ])
  expect added.int_at("id") == 2
  added
}

fn pay_anns_deposit() { expect deposit(2, amount(2, "deposit_due")).status() == 200 }

type Stage = unpaid | paid | withdrawn

test "before the start, nothing that a collector is told depends on another's top price" {
  set_time_limit(5m)
  stage = each(Stage.all)
  two_worlds.run(with_server, worlds => {
    // Bo is ahead of Ann, and Cy behind her. Di hasn't pledged, so she can try to.
    _ = add_run()
    bo = add_backer("bo", [want(ramp, 1, 80)])
    (ann, cy, di) = (add_collector("ann"), add_collector("cy"), add_collector("di"))

    // One is the least that's taken, and under everyone else's price, and the other is over them.
    // Once Ann has paid, that decides whether the run is viable, and whether Bo and Cy are in it.
    _ = worlds.secretly_either(
      owner: ann,
      outsiders: [bo, cy, di, anonymous()],
      () => pledge_at(ann, 50, 10),
      () => pledge_at(ann, 100_000, 100_000),
    )

    if stage != :unpaid { pay_anns_deposit() }
    expect pledge(cy, [want(ramp, 1, 75), want(flap, 1, 15)]).int_at("id") == 3
    expect deposit(3, 18).status() == 200
    if stage == :withdrawn { expect withdraw(2, by: ann).status() == 200 }

    expect cy.get("/pledges/3").int_at("lines.0.place.number")
      == if stage == :withdrawn { 2 } else { 3 }
    expect pledge(di, [want(ramp, 1, 90)]).int_at("id") == 4
    expect di.get("/pledges/4").status() == 200 and withdraw(4, by: di).status() == 200
  })
}

test "after the start, others can't tell one top price from another that ends the same way" {
  set_time_limit(5m)
  is_ordered = each(true, false)
  two_worlds.run(with_server, worlds => {
    _ = add_run()
    bo = add_backer("bo", [want(ramp, 3, 95), want(flap, 2, 15)])
    (ann, cy) = (add_collector("ann"), add_collector("cy"))
    _ = worlds.secretly_either(
      owner: ann,
      outsiders: [bo, cy, anonymous()],
      () => if is_ordered { pledge_at(ann, 70, 12.50) } else { pledge_at(ann, 69.99, 500) },
      () => if is_ordered { pledge_at(ann, 500, 500) } else { pledge_at(ann, 500, 12.49) },
    )

    pay_anns_deposit()
    expect pledge(cy, [want(ramp, 1, 90)]).int_at("id") == 3 and deposit(3, 18).status() == 200
    expect start().int_at("parts.0.run_size") == if is_ordered { 7 } else { 4 }
    expect deliver(ramp, Batch { good: 3, rejected: 1 }, key: "a").status() == 201
    expect cy.get("/pledges/3").int_at("lines.0.place.pieces_ahead")
      == if is_ordered { 3 } else { 0 }
    for id in 1..=3 { _ = [bo, cy].map(outsider => withdraw(id, by: outsider)) }
  })
}

test "nothing that a collector is told depends on another's address or tracking" {
  set_time_limit(5m)
  two_worlds.run(with_server, worlds => {
    _ = add_run(deposit_percent: 100)
    (ann, bo) = (add_backer("ann", [want(ramp, 2, 90)]), add_backer("bo", [want(ramp, 1, 90)]))
    _ = (start(), deliver(ramp, Batch { good: 3 }, key: "a"), set_address(2, "Bo's house"))
    _ = worlds.secretly_either(
      owner: ann,
      outsiders: [bo, anonymous()],
      () => send_ann_a_ramp("1 Elm St", tracking: "1Z999"),
      () => send_ann_a_ramp("Flat 2, 9 Oak St", tracking: "RR12"),
    )

    expect ship(2, one_ramp, key: "c").status() == 201
    expect bo.get("/pledges/2/shipments").int_at("items.size") == 1
    expect bo.get("/pledges/1/shipments").status() == 404
    expect set_address(1, "Bo's house", by: bo).status() == 404
    expect withdraw(1, by: bo).status() == 404
  })
}

test "nothing that an order's new collector is told depends on the last one's address or tracking" {
  set_time_limit(5m)
  two_worlds.run(with_server, worlds => {
    _ = add_run(deposit_percent: 100)
    (ann, bo) = (add_backer("ann", [want(ramp, 3, 90)]), add_collector("bo"))
    _ = (start(), deliver(ramp, Batch { good: 3 }, key: "a"))
    _ = worlds.secretly_either(
      owner: ann,
      outsiders: [bo],
      () => send_ann_a_ramp("1 Elm St", tracking: "1Z999"),
      () => send_ann_a_ramp("Flat 2, 9 Oak St", tracking: "RR12"),
    )

    expect ann.get("/pledges/1/shipments").int_at("items.size") == 1
    expect hand_over(1, collector_id: 3).status() == 200
    expect bo.get("/pledges/1").int_at("lines.0.shipped") == 1
    expect bo.get("/pledges/1/shipments").status() == 200
    expect withdraw(1, by: bo).status() == 409
  })
}

fn send_ann_a_ramp(address: Str, tracking: Str) -> Reply {
  expect set_address(1, address).status() == 200
  sent = ship(1, one_ramp, key: "b", tracking)
  expect sent.status() == 201
  sent
}
