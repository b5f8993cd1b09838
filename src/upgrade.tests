// Each of these starts today's server on the tables and rows that an older build left.
import keys
import sql
import server/scenarios
import server/test_db
import ./database { Migrations }
import ./main
import ./scene { correct, deposit, refund, restorer, start_with, with_token }

with scenarios
with Keys, KeyChecks = scene.fake_keys()

// The first build that could ship had this many migrations.
const first_shipping_steps = 50

// Ann has been sent one of her two ramps. Bo's parcel was recorded by mistake, and is void.
// The rules only hold once all of these rows are in, so they're one statement.
const first_shipping_rows: Sql = """
  do $$ begin
  insert into account (id, name, role) values (7, 'ann', 'collector'), (8, 'bo', 'collector');
  insert into run (title, deposit_percent, status) values ('Fathom', 100, 'started');
  insert into part (run_id, name, run_size, unit_price, good) values (1, 'Ramp', 3, 90, 3);
  insert into tier values (1, 3, 90);
  insert into pledge (run_id, collector_id, status, deposit_asked, deposit, total, payments, refunded)
  values (1, 7, 'ordered', 180, 180, 180, 0, 0), (1, 8, 'ordered', 90, 90, 90, 0, 0);
  insert into line (pledge_id, part_id, quantity, top_price, unit_price, filled, shipped)
  values (1, 1, 2, 90, 90, 2, 1), (2, 1, 1, 90, 90, 1, 0);
  insert into batch (part_id, good, rejected, is_remake) values (1, 3, 0, false);
  insert into shipment (pledge_id, address, is_void) values (2, '2 Elm St', true), (1, '1 Elm St', false);
  insert into shipment_line values (1, 2, 1, 1);
  end $$
  """

test "the shipments that an older build recorded stay with their pledges' collectors" {
  test_db.run(
    main.main,
    Migrations.steps[..first_shipping_steps],
    inserts: [first_shipping_rows],
    () => {
      token = restorer().post("/accounts/7/token", "").text_at("token")
      listed = with_token("ann", token).get("/pledges/1/shipments")
      expect listed.text_at("items.0.address") == "1 Elm St"
      expect listed.json_at("items.0.lines") == `[{"part_id":1,"quantity":1}]`
      expect test_db.rows("select collector_id from shipment order by id") == [["8"], ["7"]]
    },
  )
}

// The first build that could hand an order over had this many migrations.
const first_handover_steps = 56

// It took a name that's a space, and a top price below every tier. Both deposits have come.
const first_handover_rows: Sql = """
  do $$ begin
  insert into account (id, name, role) values (7, 'ann', 'collector'), (8, ' ', 'collector');
  insert into run (title, deposit_percent) values ('Fathom', 100);
  insert into part (run_id, name) values (1, 'Ramp');
  insert into tier values (1, 3, 90);
  insert into pledge (run_id, collector_id, status, deposit_asked, deposit, payments, refunded)
  values (1, 7, 'pledged', 270, 270, 0, 0), (1, 8, 'pledged', 9, 9, 0, 0);
  insert into line (pledge_id, part_id, quantity, top_price) values (1, 1, 3, 90), (2, 1, 1, 9);
  end $$
  """

test "a name and a top price that an older build took still work, and its deposits can be taken back" {
  steps = Migrations.steps[..first_handover_steps]
  test_db.run(main.main, steps, inserts: [first_handover_rows], () => {
    expect restorer().get("/accounts").text_at("items.2.name") == " "
    expect correct(2, 9, key: "a").text_at("status") == "pledged"
    expect deposit(2, 9).status() == 200

    expect start_with("3").status() == 200
    shown = restorer().get("/pledges/2")
    expect shown.text_at("status") == "left_out" and shown.json_at("lines.0.top_price") == "9.00"
    expect refund(2, 9, key: "b").status() == 200
  })
}
