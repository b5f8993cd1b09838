import keys
import server/scenarios
import ./filling { Batch }
import ./scene { deliver, flap, ramp, restorer, set_address, start_three_orders, with_server }

with scenarios
with Keys, KeyChecks = scene.fake_keys()

fn packing_list() -> Text { restorer().get("/runs/1/packing").json_at("items") }

test "the packing list has each order with a ready piece, in pledge order, a page at a time" {
  with_server(() => {
    ann = start_three_orders()
    expect packing_list() == "[]"
    expect ann.get("/runs/1/packing").status() == 403
    expect restorer().get("/runs/2/packing").status() == 404

    _ = (set_address(2, "Bo's house"), deliver(ramp, Batch { good: 4 }, key: "a"))
    first = restorer().get("/runs/1/packing?limit=1")
    expect first.json_at("items")
      == `[{"pledge_id":2,"collector":"bo","address":"Bo's house","to_pay":140.00,`
        + `"lines":[{"part_id":1,"name":"Ramp","ready":2}]}]`
    expect restorer().get("/runs/1/packing?limit=1&after={first.text_at("next")}").json_at("items")
      == `[{"pledge_id":3,"collector":"cy","to_pay":70.00,"lines":[{"part_id":1,"name":"Ramp","ready":1}]}]`

    _ = deliver(flap, Batch { good: 1 }, key: "b")
    expect restorer().get("/runs/1/packing").json_at("items.0")
      == `{"pledge_id":1,"collector":"ann","to_pay":76.00,`
        + `"lines":[{"part_id":1,"name":"Ramp","ready":1},{"part_id":2,"name":"Flap","ready":1}]}`
  })
}
