// These find each route by themselves, including any that's added later.
import keys
import server/access_test { Customer }
import server/request_search
import server/scenarios
import server/test_db
import ./filling { Batch }
import ./scene {
  add_account, add_collector, add_run, correct, deliver, deposit, hand_over, packed, pay, pledge,
  refund, restorer, set_address, ship, start_with, void_batch, void_shipment, want, with_server,
  withdraw,
}

with scenarios
with Keys, KeyChecks = scene.fake_keys()

// The collector has an order in one run, and a pledge that's waiting in another.
fn set_up_collector(name: Str) -> Customer {
  collector = add_collector(name)
  for is_started in [true, false] {
    run = add_run()
    (run_id, part_id) = (run.int_at("id"), run.int_at("parts.0.id"))
    added = pledge(collector, [want(part_id, 3, 100)], run_id)
    id = added.int_at("id")
    _ = (deposit(id, 60), set_address(id, "{name}'s house", by: collector))
    if is_started {
      _ = (
        start_with("3,0", run_id),
        pay(id, 10, key: "pay {name}"),
        correct(id, 1, key: "correct {name}"),
      )
      _ = deliver(part_id, Batch { good: 1, rejected: 1 }, key: "batch {name}")
      _ = deliver(part_id, Batch { good: 40 }, key: "typo {name}")
      expect void_batch(part_id, restorer().get("/parts/{part_id}/batches").int_at("items.1.id"))
          .status()
        == 200

      expect hand_over(id, added.int_at("collector_id")).status() == 200

      // One of their two ramps has gone, and the other is ready and paid for.
      _ = (
        deliver(part_id, Batch { good: 1 }, key: "second {name}"),
        pay(id, 150, key: "more {name}"),
      )
      returned = ship(id, [packed(part_id, 1)], key: "returned {name}").int_at("id")
      expect void_shipment(id, returned).status() == 200
      expect ship(id, [packed(part_id, 1)], key: "ship {name}", tracking: "{name}'s parcel")
          .status()
        == 201
    }
  }

  // They also have a withdrawn pledge, whose deposit has been refunded.
  run = add_run()
  id = pledge(collector, [want(run.int_at("parts.0.id"), 1, 100)], run.int_at("id")).int_at("id")
  _ = (deposit(id, 20), withdraw(id, by: collector))
  expect refund(id, 20, key: "refund {name}").status() == 200

  _ = collector.get("/pledges?after={collector.get("/pledges?limit=1").text_at("next")}")

  // Whatever a restorer who isn't the admin sends, the restorers and their tokens stay as they are.
  helper = add_account("{name}'s restorer", :restorer)
  Customer {
    people: [collector],
    staff: [restorer(), helper],
    never_changes: [([helper], "select id, token_hash::text from account where role = 'restorer'")],
    staff_only: [
      "/accounts/*",
      "POST /runs",
      "/runs/:id/forecast",
      "/runs/:id/start",
      "/runs/:id/cancel",
      "/runs/:id/close",
      "/runs/:id/outstanding",
      "/runs/:id/packing",
      "/pledges/:id/deposit",
      "/pledges/:id/payments",
      "/pledges/:id/refunds",
      "/pledges/:id/corrections",
      "/pledges/:id/handover",
      "POST /pledges/:id/shipments",
      "/pledges/:id/shipments/:shipment_id/void",
      "/parts/*",
    ],
  }
}

test "each route keeps collectors apart, and out of the restorer's work" {
  set_time_limit(5m)
  access_test.run(
    with_server,
    set_up_collector,
    [
      :shared("/runs"),
      :shared("/runs/:id"),
      :shared_input("POST /runs/:run_id/pledges", "run_id"),
      :shared_input("POST /runs/:run_id/pledges", "part_id"),
    ],
    read_rows: test_db.rows,
  )
}

test "no sequence of requests breaks a rule or gets a 500" (seed: request_search.Seed) {
  set_time_limit(5m)
  request_search.run(with_server, seed, set_up_collector, requests: 150)
}
