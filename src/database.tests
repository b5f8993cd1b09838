// No route should ever break one of the database's rules, so these send the bad writes themselves.
import keys
import sql
import server/db { Db }
import server/scenarios
import server/test_db
import ./filling { Batch }
import ./scene {
  add_backer, add_run, cancel, close, correct, deliver, flap, offer_to_three, one_ramp, pay, ramp,
  refund, ship, start, start_addressed_orders, start_three_orders, void_batch, void_shipment, want,
  with_server,
}

with scenarios
with Keys, KeyChecks = scene.fake_keys()

fn expect_broken(rule: Str, statements: [Sql]) {
  with db.Pool = db.new_pool(), Db = test_db.of_scene() {
    db.transaction(tx => {
      for statement in statements { tx.execute(db.unchecked(copy statement)) }
    }) catch e {
      expect "{e.detail()}".contains(rule)
      return
    }
  }

  panic("a write that breaks a rule was saved")
}

test "the database refuses a write that breaks a rule" {
  with_server(() => {
    // Five ramps are made at 70 and three flaps at 12.50. Cy is left out, and Ann has one ramp.
    _ = add_run()
    _ = add_backer("ann", [want(ramp, 3, 100), want(flap, 2, 20)])
    _ = add_backer("bo", [want(ramp, 2, 100, set_number: 1), want(flap, 1, 20, set_number: 1)])
    _ = add_backer("cy", [want(ramp, 1, 60)])
    _ = (start(), deliver(ramp, Batch { good: 1 }, key: "a"))

    expect_broken("within_top_price", ["update line set unit_price = 70 where pledge_id = 3"])
    expect_broken("one_price_for_all", ["update line set unit_price = 50 where pledge_id = 3"])
    expect_broken("price_is_earned", ["update part set run_size = 6 where id = 1"])
    expect_broken("price_is_earned", ["update tier set min_quantity = 6 where min_quantity = 5"])
    expect_broken("sets_stay_together", [
      "update line set unit_price = null where pledge_id = 2 and part_id = 2",
      "update part set run_size = 2 where id = 2",
      "update pledge set total = 140 where id = 2",
    ])
    expect_broken("total_is_for_its_pieces", ["update pledge set total = total + 1 where id = 1"])
    expect_broken("deposit_is_whole", ["update pledge set deposit = 1 where id = 1"])
    expect_broken("refunds_were_owed", ["update pledge set refunded = 1 where id = 1"])
    expect_broken("refunds_were_owed", ["update pledge set refunded = 12.01 where id = 3"])
    expect_broken("held_only_while_pledged", ["update pledge set total = null where id = 3"])
    expect_broken("only_orders_are_charged", ["update pledge set status = 'canceled' where id = 1"])
    expect_broken("no_deposit_is_stranded", [
      "update pledge set status = 'pledged', total = null where id = 3",
    ])
    expect_broken("filled_as_ordered", ["update line set filled = 1 where pledge_id = 3"])
    expect_broken("shipped_pieces_are_filled", ["update line set shipped = 2 where filled = 1"])

    another_ramp: Sql =
      "insert into batch (part_id, good, rejected, is_remake) values (1, 1, 0, false)"
    expect_broken("good_pieces_are_filled_or_spare", [
      another_ramp,
      "update part set good = 2 where id = 1",
    ])
    expect_broken("unshipped_pieces_go_in_line", [
      another_ramp,
      "update part set good = 2 where id = 1",
      "update line set filled = 1 where pledge_id = 2 and part_id = 1",
    ])
  })
}

test "the database ties orders to deposits, lines to runs, and counts to batches" {
  with_server(() => {
    // Run 1 makes Ann's three ramps, of which one is good and one has to be remade. Bo is left out,
    // and has his refund. Run 2, of parts 3 and 4, is open.
    _ = (add_run(), add_run())
    _ = add_backer("ann", [want(ramp, 3, 100)])
    _ = add_backer("bo", [want(ramp, 1, 60)])
    _ = (start(), deliver(ramp, Batch { good: 1, rejected: 1 }, key: "a"))
    expect pay(1, 10, key: "b").status() == 200 and refund(2, 12, key: "refund").status() == 200

    expect_broken("orders_have_their_deposits", ["update pledge set deposit = 0 where id = 1"])

    expect_broken("lines_are_for_its_own_run", [
      "insert into line (pledge_id, part_id, quantity, top_price) values (1, 3, 1, 100)",
    ])
    expect_broken("lines_are_for_its_own_run", ["update line set part_id = 3 where pledge_id = 2"])
    expect_broken("lines_are_for_its_own_run", ["update pledge set run_id = 2 where id = 1"])
    expect_broken("lines_are_for_its_own_run", [
      "update line set part_id = 2 where pledge_id = 2",
      "update part set run_id = 2, name = 'Moved' where id = 2",
    ])

    expect_broken("counts_are_its_valid_batches", ["update part set rejected = 2 where id = 1"])
    expect_broken("counts_are_its_valid_batches", ["update batch set good = 2"])
    expect_broken("counts_are_its_valid_batches", ["delete from batch"])
    expect_broken("counts_are_its_valid_batches", [
      "insert into batch (part_id, good, rejected, is_remake) values (1, 0, 1, false)",
    ])

    expect_broken("remakes_are_awaited_rejects", ["update part set remakes = 2 where id = 1"])
    expect_broken("remakes_are_awaited_rejects", ["update part set remakes = -1 where id = 1"])
    expect_broken("remakes_are_awaited_rejects", [
      "update part set rejected = 3, remakes = 3 where id = 1",
    ])

    expect_broken("parts_follow_their_run", ["update run set status = 'canceled' where id = 1"])
    expect_broken("parts_follow_their_run", ["update run set status = 'open' where id = 1"])
    expect_broken("parts_follow_their_run", ["update run set status = 'started' where id = 2"])

    expect_broken("money_stays_on_record", ["update pledge set refunded = 0 where id = 2"])
    expect_broken("money_stays_on_record", ["update pledge set payments = 0 where id = 1"])
    expect_broken("money_stays_on_record", [
      "update pledge set deposit_asked = 70, deposit = 70 where id = 1",
    ])

    _ = add_backer("cy", [want(3, 1, 100)], run_id: 2)
    expect_broken("money_stays_on_record", ["update pledge set deposit = 0 where id = 3"])
  })
}

test "the database keeps each correction, and only takes one off payments that are still there" {
  with_server(() => {
    _ = (start_three_orders(), pay(2, 140, key: "a"), correct(2, 126, key: "b"))
    expect_broken("only_payments_are_corrected", ["update pledge set corrected = 141 where id = 2"])
    expect_broken("corrections_are_never_forgotten", ["update pledge set corrected = 0"])

    expect cancel().status() == 200
    expect_broken("refunds_were_owed", ["update pledge set refunded = 54.01 where id = 2"])
  })
}

test "the database only lets a deposit go as a correction, and not an order's or ahead of a payment" {
  with_server(() => {
    _ = (start_three_orders(), pay(2, 140, key: "a"))
    expect_broken("orders_have_their_deposits", [
      "update pledge set deposit = 0, payments = 20, corrected = 20 where id = 3",
    ])
    expect_broken("money_stays_on_record", [
      "update pledge set deposit = 0, payments = 20, corrected = 20, status = 'canceled', total = 0 where id = 3",
      "update line set unit_price = null where pledge_id = 3",
      "update part set run_size = 3 where id = 1",
    ])

    expect cancel().status() == 200
    expect_broken("money_stays_on_record", [
      "update pledge set deposit = 0, payments = 20 where id = 3",
    ])
    expect_broken("money_stays_on_record", [
      "update pledge set deposit = 0, payments = 19, corrected = 19 where id = 3",
    ])
    expect_broken("money_stays_on_record", [
      "update pledge set deposit = 0, payments = 180, corrected = 180 where id = 2",
    ])
  })
}

test "the database keeps each batch as it was recorded, and a void one void" {
  with_server(() => {
    _ = (start_three_orders(), deliver(ramp, Batch { good: 0, rejected: 1 }, key: "a"))
    expect_broken("counts_are_its_valid_batches", ["update batch set is_void = true"])

    expect void_batch(ramp, 1).status() == 200
    expect_broken("a_batch_is_never_deleted", ["delete from batch"])
    expect_broken("a_batch_is_only_ever_voided", ["update batch set rejected = 2"])
    expect_broken("a_batch_is_only_ever_voided", [
      "update part set rejected = 1 where id = 1",
      "update batch set is_void = false",
    ])
  })
}

test "the database keeps a closed run's bills to its pieces, and its sets whole" {
  with_server(() => {
    // Ann's set is passed over, Bo has two ramps and Cy one, and one is spare.
    _ = (start_three_orders(), deliver(ramp, Batch { good: 4, rejected: 1 }, key: "a"))
    expect_broken("parts_follow_their_run", ["update part set taken = 4 where id = 1"])
    expect close().status() == 200

    expect_broken("parts_follow_their_run", ["update part set taken = null where id = 2"])
    expect_broken("closed_parts_await_nothing", ["update part set taken = 1 where id = 2"])
    expect_broken("good_pieces_are_filled_or_spare", ["update part set taken = 4 where id = 1"])
    expect_broken("total_is_for_its_pieces", [
      "update pledge set status = 'ordered', total = 100 where id = 1",
    ])
    expect_broken("closed_sets_are_whole", [
      "update line set filled = 1 where pledge_id = 1 and part_id = 1",
      "update part set taken = 4 where id = 1",
      "update pledge set status = 'ordered', total = 90 where id = 1",
    ])
    expect_broken("unshipped_pieces_go_in_line", [
      "update line set filled = 0 where pledge_id = 3",
      "update part set taken = 2 where id = 1",
      "update pledge set status = 'canceled', total = 0 where id = 3",
    ])
  })
}

test "the database only takes a shipment that's paid for and splits no set, and then keeps it" {
  with_server(() => {
    // Every piece has come. Ann has paid for her set, and Bo for the one ramp that he's been sent.
    _ = (start_addressed_orders(), pay(1, 76, key: "a"), pay(2, 50, key: "b"))
    _ = (deliver(ramp, Batch { good: 4 }, key: "c"), deliver(flap, Batch { good: 1 }, key: "d"))
    expect ship(2, one_ramp, key: "e").status() == 201

    expect_broken("shipments_hold_whole_sets", [
      "insert into shipment (id, pledge_id, collector_id, address) values (9, 1, 2, 'Here')",
      "insert into shipment_line values (1, 9, 1, 1)",
      "update line set shipped = 1 where pledge_id = 1 and part_id = 1",
    ])
    expect_broken("shipments_are_paid_for", [
      "insert into shipment (id, pledge_id, collector_id, address) values (9, 2, 3, 'Here')",
      "insert into shipment_line values (2, 9, 1, 1)",
      "update line set shipped = 2 where pledge_id = 2",
    ])

    expect_broken("shipped_pieces_are_filled", ["update line set filled = 0 where pledge_id = 2"])
    expect_broken("shipped_is_its_valid_shipments", ["update line set shipped = 0"])
    expect_broken("shipped_is_its_valid_shipments", ["update shipment set is_void = true"])
    expect_broken("a_shipment_only_changes_by_its_void", ["update shipment set address = 'There'"])

    unshipped: Sql = "update line set shipped = 0"
    expect_broken("shipment_lines_are_never_deleted", [unshipped, "delete from shipment_line"])
    expect_broken("shipment_lines_never_change", [
      "update shipment_line set quantity = 2",
      "update line set shipped = 2 where pledge_id = 2",
    ])
    expect_broken("a_shipment_is_never_deleted", [
      "insert into shipment (id, pledge_id, collector_id, address) values (9, 1, 2, 'Here')",
      "delete from shipment where id = 9",
    ])

    expect void_shipment(2, 1).status() == 200
    expect_broken("a_shipment_only_changes_by_its_void", [
      "update line set shipped = 1 where pledge_id = 2",
      "update shipment set is_void = false",
    ])
  })
}

test "the database records a shipment under its pledge's collector, and keeps it there" {
  with_server(() => {
    // Ann's is account 2, and Bo's is 3.
    _ = (start_addressed_orders(), deliver(ramp, Batch { good: 4 }, key: "a"), pay(2, 50, key: "b"))
    expect ship(2, one_ramp, key: "c").status() == 201

    expect_broken("shipments_go_to_their_collectors", [
      "insert into shipment (id, pledge_id, collector_id, address) values (9, 2, 2, 'Here')",
    ])
    expect_broken("a_shipment_only_changes_by_its_void", [
      "update line set shipped = 0",
      "update shipment set is_void = true, collector_id = 2",
    ])
  })
}

test "the database lets only a shipped piece be out of turn, or one that was shipped at the close" {
  with_server(() => {
    // Cy is sent a ramp, and then it turns out that only three came.
    _ = (start_addressed_orders(), deliver(ramp, Batch { good: 4 }, key: "a"), pay(3, 70, key: "b"))
    _ = (ship(3, one_ramp, key: "c"), deliver(ramp, Batch { good: 3 }, key: "d"))
    expect void_batch(ramp, 1).status() == 200
    expect_broken("unshipped_pieces_go_in_line", [
      "update shipment set is_void = true",
      "update line set shipped = 0",
    ])

    _ = deliver(flap, Batch { good: 1 }, key: "e")
    expect close().status() == 200
    expect_broken("unshipped_pieces_go_in_line", ["update line set shipped_at_close = 0"])
  })
}

test "the database only lets an order change hands, with its money and without its address" {
  with_server(() => {
    // Bo has the only order that the close leaves, and Ann's is account 2.
    _ = (start_addressed_orders(), deliver(ramp, Batch { good: 2 }, key: "a"), close())
    expect_broken("only_orders_change_hands", [
      "update pledge set collector_id = 2, address = null where id = 3",
    ])
    expect_broken("only_orders_change_hands", ["update pledge set collector_id = 2 where id = 2"])
    expect_broken("only_orders_change_hands", [
      "update pledge set collector_id = 2, address = null, payments = 0.01 where id = 2",
    ])
  })
}

test "the database takes no new line whose top price is below every tier" {
  with_server(() => {
    _ = offer_to_three()
    expect_broken("top_prices_can_be_met", [
      "insert into line (pledge_id, part_id, quantity, top_price) values (2, 2, 1, 9.99)",
    ])
  })
}

test "the database stores no token for the admin" {
  with_server(() => {
    expect_broken("admin_has_no_stored_token", ["update account set token_hash = 'a' where id = 1"])
  })
}
