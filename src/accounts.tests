import keys
import server/scenarios { anonymous }
import ./scene { add_collector, restorer, with_server }

with scenarios
with Keys, keys.KeyChecks = scene.fake_keys()

test "only the restorer hands out tokens, and a new token ends the last one" {
  with_server(() => {
    ann = add_collector("ann")
    expect anonymous().post("/accounts/2/token", "").status() == 401
    expect ann.post("/accounts/2/token", "").status() == 403
    expect restorer().post("/accounts/2/token", "").status() == 201
    expect ann.post("/accounts/2/token", "").status() == 401
  })
}

test "nobody is given a second token for the admin, which would outlast ADMIN_TOKEN" {
  with_server(() => {
    expect scene.is_refused(restorer().post("/accounts/1/token", ""), "token_is_a_setting")
  })
}
