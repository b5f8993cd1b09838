import keys
import tasks
import server/scenarios
import ./filling { Batch }
import ./scene {
  add_backer, add_collector, add_dearest_run, add_run, cancel, dearest_lines, deliver, flap,
  is_refused, offer_to_three, place_of, pledge, ramp, restorer, set_address, start, want,
  with_server,
}

with scenarios
with Keys, KeyChecks = scene.fake_keys()

test "a pledge asks for a share of its top prices, and only its collector and the restorer see it" {
  with_server(() => {
    (ann, bo, _) = (add_collector("ann"), add_collector("bo"), add_run())
    added = pledge(ann, [want(ramp, 2, 80, set_number: 1), want(flap, 1, 15.01, set_number: 1)])
    expect added.status() == 201 and added.text_at("status") == "pledged"
    expect added.json_at("money.deposit_due") == "35.01"

    shown = ann.get("/pledges/1")
    expect shown.json_at("money") == added.json_at("money")
      and shown.int_at("lines.1.set_number") == 1
    expect restorer().get("/pledges/1").body == shown.body
    expect bo.get("/pledges/1").status() == 404 and bo.get("/pledges").int_at("items.size") == 0
    expect scene.withdraw(1, by: bo).status() == 404
    expect restorer().get("/pledges?run_id=1").int_at("items.size") == 1
    expect restorer().get("/pledges?run_id=2").int_at("items.size") == 0
  })
}

test "a deposit is rounded up for the whole pledge, and not for each line" {
  lines = [ramp, flap].map(part_id => WantedLine { part_id, quantity: 1, top_price: 0.01 })
  expect opening_funds(lines, 50).deposit_asked == 0.01
  expect opening_funds(lines, 51).deposit_asked == 0.02
}

test "the dearest pledge that the limits allow can be ordered" {
  with_server(() => {
    _ = add_dearest_run(deposit_percent: 100)
    ann = add_backer("ann", dearest_lines())
    expect start().status() == 200
    expect ann.get("/pledges/1").json_at("money.applied") == "2000000000.00"
  })
}

test "a pledge that makes no sense is refused" {
  with_server(() => {
    (ann, _, _) = (add_collector("ann"), add_run(), add_run())
    expect pledge(ann, []).status() == 400
    expect pledge(ann, [want(ramp, 1, 80), want(ramp, 1, 90)]).status() == 400
    another_runs_part = 3
    for line in [
      want(ramp, 0, 80),
      want(ramp, 1001, 80),
      want(ramp, 1, 0),
      want(another_runs_part, 1, 80),
    ] {
      expect pledge(ann, [line]).status() == 400
    }

    expect pledge(ann, [want(ramp, 1, 80)], run_id: 3).status() == 404
    expect ann.get("/pledges").int_at("items.size") == 0
  })
}

fn is_bad(reply: scenarios.Reply, code: Str) -> Bool {
  reply.status() == 400 and reply.text_at("code") == code
}

test "a top price below every tier is refused, and one at the cheapest is taken" {
  with_server(() => {
    (_, di) = (offer_to_three(), add_collector("di"))
    expect is_bad(pledge(di, [want(ramp, 1, 89.99), want(flap, 1, 20)]), "below_every_tier")
    expect di.get("/pledges").int_at("items.size") == 0

    added = pledge(di, [want(ramp, 1, 90), want(flap, 1, 20)])
    expect added.status() == 201 and added.json_at("money.deposit_due") == "22.00"
  })
}

test "top prices are checked after the run and the parts, and before the room for a pledge" {
  with_server(() => {
    (ann, _, _) = offer_to_three()
    expect is_bad(pledge(ann, [want(ramp, 1, 9), want(3, 1, 20)]), "unknown_part")
    expect is_bad(pledge(ann, [want(ramp, 1, 90), want(flap, 1, 9.99)]), "below_every_tier")
    expect start().status() == 200
    expect is_refused(pledge(ann, [want(ramp, 1, 9)]), "not_open")
  })
}

test "a collector has one pledge at a time in a run, even if they send two at once" {
  with_server(() => {
    (ann, _) = (add_collector("ann"), add_run())
    replies = tasks.map_index(2, _ => pledge(ann, [want(ramp, 1, 80)]))
    expect replies.map(reply => reply.status()).sorted() == [201, 409]
  })
}

test "a collector can withdraw and pledge again, but not without end" {
  with_server(() => {
    (ann, _) = (add_collector("ann"), add_run())
    for id in 1..=max_pledges_each {
      expect pledge(ann, [want(ramp, 1, 80)]).int_at("id") == id
      expect is_refused(pledge(ann, [want(flap, 1, 20)]), "already_pledged")
      expect scene.withdraw(id, by: ann).text_at("status") == "withdrawn"
    }

    expect is_refused(scene.withdraw(1, by: ann), "not_pledged")
    expect is_refused(pledge(ann, [want(ramp, 1, 80)]), "too_many_pledges")
  })
}

test "a collector moves up as those ahead withdraw, are left out and are filled" {
  with_server(() => {
    _ = add_run()
    ann = add_backer("ann", [want(ramp, 1, 90)])
    bo = add_backer("bo", [want(ramp, 2, 50), want(flap, 2, 20)])
    cy = add_backer("cy", [want(ramp, 4, 90)])
    di = add_backer("di", [want(ramp, 1, 90), want(flap, 1, 20)])
    expect place_of(ann, 1) == some((1, 0)) and place_of(di, 4) == some((4, 7))
    expect place_of(di, 4, line: 1) == some((2, 2))

    _ = scene.withdraw(1, by: ann)
    expect place_of(ann, 1) is none and place_of(di, 4) == some((3, 6))

    _ = start()
    expect place_of(bo, 2) is none and place_of(di, 4) == some((2, 4))

    _ = deliver(ramp, Batch { good: 3, rejected: 1 }, key: "a")
    expect place_of(cy, 3) == some((1, 0)) and place_of(di, 4) == some((2, 1))

    _ = deliver(ramp, Batch { good: 1 }, key: "b")
    expect place_of(cy, 3) is none and place_of(di, 4) == some((1, 0))
    expect place_of(di, 4, line: 1) == some((2, 2))
  })
}

test "a pledge's collector or the restorer sets its address, at any time, and nobody else" {
  with_server(() => {
    (ann, bo, _) = (add_collector("ann"), add_collector("bo"), add_run())
    _ = (pledge(ann, [want(ramp, 1, 80)]), pledge(bo, [want(ramp, 1, 80)]))
    expect not ann.get("/pledges/1").contains("address")

    set = set_address(1, " 1 Elm St\nYork", by: ann)
    expect set.status() == 200 and set.text_at("address") == " 1 Elm St\nYork"
    expect set_address(1, "Bo's", by: bo).status() == 404
      and set_address(3, "Nobody's").status() == 404
    expect ann.get("/pledges/1").text_at("address") == " 1 Elm St\nYork"
    expect not bo.get("/pledges/2").contains("address")

    expect cancel().status() == 200
    expect set_address(1, "2 Oak St").status() == 200
    expect ann.get("/pledges/1").text_at("address") == "2 Oak St"
  })
}

test "an address has 1 to 500 characters, not all white space" {
  with_server(() => {
    (ann, _) = (add_collector("ann"), add_run())
    _ = pledge(ann, [want(ramp, 1, 80)])
    expect set_address(1, "é".repeat(500)).status() == 200
    for address in ["", " ", "\t\n\u{3000}", "a\u{0}", "a".repeat(501)] {
      expect set_address(1, address).status() == 400
    }

    expect ann.post("/pledges/1/address", "\{}").status() == 400
    expect ann.get("/pledges/1").text_at("address") == "é".repeat(500)
  })
}
