import keys
import tasks
import server/scenarios
import ./scene {
  add_backer, add_collector, add_run, all_ramps, amount, cancel, deliver, flap, is_refused,
  outstanding, pledge, ramp, restorer, start, start_three_orders, want, with_server,
}

with scenarios
with Keys, KeyChecks = scene.fake_keys()

// Pledges 1, 3 and 4 order 2, 3 and 1 ramps. Pledge 2 is left out, and no flaps are made.
fn start_six_ramps() {
  _ = add_run()
  _ = add_backer("ann", [want(ramp, 2, 90)])
  _ = add_backer("bo", [want(ramp, 1, 50)])
  _ = add_backer("cy", [want(ramp, 3, 500)])
  _ = add_backer("di", [want(ramp, 1, 70)])
  expect start().int_at("parts.0.run_size") == 6
}

test "uneven batches fill the orders in the order of their pledges" {
  with_server(() => {
    start_six_ramps()
    expect deliver(ramp, Batch { good: 3, rejected: 2 }, key: "a").body
      == `{"fills":[{"pledge_id":1,"pieces":2},{"pledge_id":3,"pieces":1}],"to_come":3,"remakes":2,"spare":0}`
    expect all_ramps("filled") == [2, 0, 1, 0]

    expect deliver(ramp, Batch { good: 1, rejected: 1, is_remake: true }, key: "b").body
      == `{"fills":[{"pledge_id":3,"pieces":1}],"to_come":2,"remakes":1,"spare":0}`
    expect deliver(ramp, Batch { good: 0, rejected: 1 }, key: "c").body
      == `{"fills":[],"to_come":2,"remakes":2,"spare":0}`

    last = deliver(ramp, Batch { good: 5 }, key: "d")
    expect last.int_at("spare") == 3
      and last.int_at("remakes") == 0
      and all_ramps("filled") == [2, 0, 3, 1]
    expect deliver(ramp, Batch { good: 1 }, key: "e").int_at("spare") == 4

    listed = restorer().get("/parts/1/batches")
    expect listed.int_at("items.size") == 5 and listed.int_at("items.0.rejected") == 2
    expect restorer().get("/parts/2/batches").int_at("items.size") == 0
  })
}

test "a batch that makes no sense is refused" {
  with_server(() => {
    start_six_ramps()
    expect deliver(ramp, Batch { good: 0 }, key: "a").status() == 400
    expect deliver(9, Batch { good: 1 }, key: "b").status() == 404
    expect is_refused(deliver(flap, Batch { good: 1 }, key: "c"), "not_being_made")
    expect restorer().post("/parts/1/batches", `{"good":1}`).status() == 400  // It has no key.
    expect deliver(ramp, Batch { good: 0, rejected: 1_000_000_000 }, key: "d").status() == 201
    expect is_refused(deliver(ramp, Batch { good: 1, rejected: 1 }, key: "e"), "too_many_pieces")
    expect all_ramps("filled") == [0, 0, 0, 0]
  })
}

test "whatever fails, two batches that come at once are each counted once" {
  set_time_limit(120s)
  with_server(() => {
    (ann, _) = (add_collector("ann"), add_run(deposit_percent: 0))
    _ = (pledge(ann, [want(ramp, 9, 90)]), start())
    _ = simulate(() => tasks.map_index(2, i => deliver(ramp, Batch { good: 2 }, key: "{i}")))
    for i in 0..2 {
      expect deliver(ramp, Batch { good: 2 }, key: "{i}").status() == 201
    }

    expect ann.get("/pledges/1").int_at("lines.0.filled") == 4
  })
}

test "the rejects in a box of remakes are outstanding, even if it held more than was owed" {
  with_server(() => {
    start_six_ramps()
    expect deliver(ramp, Batch { good: 1, rejected: 1 }, key: "a").int_at("remakes") == 1

    // The maker sends that remake with the last four ramps, so all six have now been tried.
    mixed = deliver(ramp, Batch { good: 2, rejected: 3, is_remake: true }, key: "b")
    expect mixed.int_at("to_come") == 3 and mixed.int_at("remakes") == 3
  })
}

test "after a void, all is as if only the other batches had come" {
  with_server(() => {
    ann = start_three_orders()
    _ = deliver(ramp, Batch { good: 1, rejected: 2 }, key: "a")
    _ = deliver(ramp, Batch { good: 10 }, key: "typo")
    _ = deliver(ramp, Batch { good: 1, is_remake: true }, key: "b")
    expect ann.post("/parts/1/batches/2/void", "").status() == 403
    voided = scene.void_batch(ramp, 2)
    expect voided.status() == 200 and voided.body == `{"to_come":2,"remakes":1,"spare":0}`
    expect is_refused(scene.void_batch(ramp, 2), "already_void")
    expect scene.void_batch(flap, 1).status() == 404 and scene.void_batch(ramp, 4).status() == 404

    // A late retry of the voided batch doesn't bring it back.
    expect deliver(ramp, Batch { good: 10 }, key: "typo").status() == 201
    expect outstanding().json_at("parts.0")
      == `{"part_id":1,"name":"Ramp","run_size":4,"good":2,"rejected":2,"to_come":2,"remakes":1,"spare":0,"shipped":0}`

    shown = [1, 2, 3].map(id => restorer().get("/pledges/{id}"))
    expect shown.map(one => one.int_at("lines.0.filled")) == [1, 1, 0]
    expect shown[1].json_at("lines.0.place") == `{"number":1,"pieces_ahead":0}`
    expect shown[2].json_at("lines.0.place") == `{"number":2,"pieces_ahead":1}`

    listed = restorer().get("/parts/1/batches")
    expect listed.int_at("items.size") == 3 and listed.int_at("items.1.good") == 10
    expect [0, 1, 2].map(i => listed.json_at("items.{i}.is_void")) == ["false", "true", "false"]
  })
}

test "a run can be canceled again once its only good pieces are voided" {
  with_server(() => {
    _ = (start_three_orders(), deliver(ramp, Batch { good: 20 }, key: "typo"))
    _ = deliver(flap, Batch { good: 0, rejected: 1 }, key: "a")
    expect is_refused(cancel(), "already_filling")
    expect scene.void_batch(ramp, 1).status() == 200 and cancel().status() == 200
    expect [1, 2, 3].map(id => amount(id, "refund_due")) == [24, 40, 20]
    expect is_refused(scene.void_batch(flap, 2), "not_started")
  })
}

test "two voids of a batch that race another batch take it out just once" {
  with_server(() => {
    start_six_ramps()
    _ = deliver(ramp, Batch { good: 4 }, key: "typo")
    statuses = simulate(only: [], () => tasks.map_index(3, i => {
      if i == 0 {
        deliver(ramp, Batch { good: 3 }, key: "a").status()
      } else {
        scene.void_batch(ramp, 1).status()
      }
    }))

    expect statuses.sorted() == [200, 201, 409] and all_ramps("filled") == [2, 0, 1, 0]
  })
}
