import keys
import server/scenarios
import ./filling { Batch }
import ./scene {
  add_backer, add_collector, add_run, deliver, outstanding, pay, pledge, ramp, refund, restorer,
  start, want, with_server,
}

with scenarios
with Keys, KeyChecks = scene.fake_keys()

test "the restorer sees what's outstanding until everything is settled" {
  with_server(() => {
    _ = add_run()
    ann = add_backer("ann", [want(ramp, 3, 100)])
    _ = add_backer("bo", [want(ramp, 1, 50)])
    _ = pledge(add_collector("cy"), [want(ramp, 1, 100)])
    expect ann.get("/runs/1/outstanding").status() == 403
    expect restorer().get("/runs/2/outstanding").status() == 404
    expect outstanding().json_at("money.held") == "70.00"
      and outstanding().json_at("money.deposit_due") == "20.00"
    expect outstanding().json_at("balances")
      == `[{"pledge_id":3,"collector":"cy","deposit_due":20.00,"balance_due":0.00,"refund_due":0.00}]`

    _ = (start(), deliver(ramp, Batch { good: 1, rejected: 1 }, key: "a"))
    expect outstanding().json_at("parts.0")
      == `{"part_id":1,"name":"Ramp","run_size":3,"good":1,"rejected":1,"to_come":2,"remakes":1,"spare":0,"shipped":0}`
    expect outstanding().json_at("balances.0.balance_due") == "210.00"
      and outstanding().json_at("money.balance_due") == "210.00"
    expect outstanding().json_at("balances.1.refund_due") == "10.00"
      and outstanding().json_at("money.refund_due") == "10.00"

    _ = (
      pay(1, 210, key: "b"),
      refund(2, 10, key: "refund"),
      deliver(ramp, Batch { good: 2 }, key: "c"),
    )
    expect outstanding().json_at("balances") == "[]"
      and outstanding().json_at("parts.0.remakes") == "0"
    expect outstanding().json_at("money")
      == `{"deposit_due":0.00,"received":280.00,"held":0.00,"applied":270.00,"refund_due":0.00,`
        + `"refunded":10.00,"total":270.00,"balance_due":0.00,"corrected":0.00}`
  })
}
