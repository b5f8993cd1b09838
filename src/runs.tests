import keys
import server/scenarios { anonymous }
import ./scene { add_collector, restorer, with_server }

with scenarios
with Keys, KeyChecks = scene.fake_keys()

const ramp: Str = `{"name":"Ramp","tiers":[{"min_quantity":3,"unit_price":90}]}`

fn run_of(parts: Str) -> Text {
  `{"title":"Fathom","deposit_percent":20,"parts":[` + parts + "]}"
}

test "the restorer offers a run, and collectors see its quotes" {
  with_server(() => {
    ann = add_collector("ann")
    expect ann.post("/runs", run_of(ramp)).status() == 403
    added = scene.add_run()

    shown = ann.get("/runs/1")
    expect shown.body == added.body and shown.text_at("status") == "open"
    expect shown.json_at("parts.0.tiers.1") == `{"min_quantity":5,"unit_price":70.00}`
    expect shown.json_at("parts.1.tiers")
      == `[{"min_quantity":2,"unit_price":12.50},{"min_quantity":9000,"unit_price":10.00}]`
    expect ann.get("/runs").text_at("items.0.title") == "Fathom"
    expect ann.get("/runs/2").status() == 404 and anonymous().get("/runs/1").status() == 401
  })
}

test "a run that makes no sense is refused" {
  with_server(() => {
    for body in [
      run_of(""),
      run_of("{ramp},{ramp}"),
      run_of(ramp.replace("90", "0")),
      run_of(ramp.replace("90", "90.005")),
      run_of(ramp.replace("3", "0")),
      run_of(ramp.replace("Ramp", " ")),
      run_of(ramp.replace("]", `,{"min_quantity":9,"unit_price":95}]`)),
      run_of(ramp).replace("20", "101"),
    ] {
      expect restorer().post("/runs", body).status() == 400
    }

    expect restorer().get("/runs").int_at("items.size") == 0
    expect restorer().post("/runs", run_of(ramp)).status() == 201
  })
}
