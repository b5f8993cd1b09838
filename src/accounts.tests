import keys
import server/scenarios { TestClient, anonymous }
import ./scene { add_collector, is_refused, restorer, with_server, with_token }

with scenarios
with Keys, keys.KeyChecks = scene.fake_keys()

test "only the restorer hands out tokens, and a new token ends the last one" {
  with_server(() => {
    ann = add_collector("ann")
    expect anonymous().post("/accounts/2/token", "").status() == 401
    expect ann.post("/accounts/2/token", "").status() == 403
    expect restorer().post("/accounts/2/token", "").status() == 201
    expect ann.post("/accounts/2/token", "").status() == 401
  })
}

test "nobody is given a second token for the admin, which would outlast ADMIN_TOKEN" {
  with_server(() => {
    expect is_refused(restorer().post("/accounts/1/token", ""), "token_is_a_setting")
  })
}

test "whoever asks, and whoever it's for, an account has just one token that works" {
  (asker, owner) = (each(0..3), each(0..3))
  with_server(() => {
    // These are accounts 1 to 3.
    holders = [restorer(), scene.add_account("bo", :restorer), add_collector("cy")]
    reply = holders[asker].post("/accounts/{owner + 1}/token", "")
    var clients: List<TestClient> = [holders[owner]]
    if reply.status() == 201 { clients.push(with_token("new", reply.text_at("token"))) }

    expect clients.map(client => client.get("/runs").status())
      == if reply.status() == 201 { [401, 200] } else { [200] }
  })
}
