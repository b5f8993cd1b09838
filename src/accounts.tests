import json
import keys
import server/scenarios { Reply, TestClient, anonymous }
import ./scene { add_collector, is_refused, restorer, with_server, with_token }

with scenarios
with Keys, keys.KeyChecks = scene.fake_keys()

test "only the restorer hands out tokens, and a new token ends the last one" {
  with_server(() => {
    ann = add_collector("ann")
    expect anonymous().post("/accounts/2/token", "").status() == 401
    expect ann.post("/accounts/2/token", "").status() == 403
    expect restorer().post("/accounts/2/token", "").status() == 201
    expect ann.post("/accounts/2/token", "").status() == 401
  })
}

test "nobody is given a second token for the admin, which would outlast ADMIN_TOKEN" {
  with_server(() => {
    expect is_refused(restorer().post("/accounts/1/token", ""), "token_is_a_setting")
  })
}

test "whoever asks, and whoever it's for, an account has just one token that works" {
  (asker, owner) = (each(0..3), each(0..3))
  with_server(() => {
    // These are accounts 1 to 3.
    holders = [restorer(), scene.add_account("bo", :restorer), add_collector("cy")]
    reply = holders[asker].post("/accounts/{owner + 1}/token", "")
    var clients: List<TestClient> = [holders[owner]]
    if reply.status() == 201 { clients.push(with_token("new", reply.text_at("token"))) }

    expect clients.map(client => client.get("/runs").status())
      == if reply.status() == 201 { [401, 200] } else { [200] }
  })
}

fn add(by: TestClient, name: Str, role: Role) -> Reply {
  by.post("/accounts", json.object().text("name", name).text("role", role.name).finish())
}

test "only the admin adds a restorer, or takes a token for one" {
  with_server(() => {
    // Ed's is account 2, and Flo's is 3.
    ed = scene.add_account("Ed", :restorer)
    expect add(restorer(), "Flo", :restorer).int_at("id") == 3
    expect add(ed, "Gil", :collector).int_at("id") == 4
    token = ed.post("/accounts/4/token", "").text_at("token")
    expect with_token("gil", token).get("/runs").status() == 200

    expect add(ed, "Hal", :restorer).status() == 403
    expect ed.post("/accounts/3/token", "").status() == 403
    expect ed.post("/accounts/2/token", "").status() == 403 and ed.get("/runs").status() == 200
    expect is_refused(ed.post("/accounts/1/token", ""), "token_is_a_setting")
    expect ed.post("/accounts/9/token", "").status() == 404
  })
}

test "any restorer sees each account's id, name and role, a page at a time" {
  with_server(() => {
    ed = scene.add_account("Ed", :restorer)
    _ = add(restorer(), "Flo", :restorer)
    expect add_collector("Ann").get("/accounts").status() == 403

    first = ed.get("/accounts?limit=3")
    expect first.json_at("items")
      == `[{"id":1,"name":"admin","role":"restorer"},{"id":2,"name":"Ed","role":"restorer"},`
        + `{"id":3,"name":"Flo","role":"restorer"}]`
    expect ed.get("/accounts?after={first.text_at("next")}").body
      == `{"items":[{"id":4,"name":"Ann","role":"collector"}]}`
  })
}

test "a new account's name has 1 to 100 characters, not all white space" {
  with_server(() => {
    for name in ["", " ", "\t\n\u{3000}", "a".repeat(101)] {
      expect add(restorer(), name, :collector).status() == 400
    }

    expect add(restorer(), " " + "é".repeat(99), :collector).status() == 201
  })
}

// `by` picks one of the tokens that have been gathered so far.
type Few = Int where 0 <= it <= 6
type Try = add(by: Few, role: Role) | take_token(by: Few, id: Few)

test "whatever a restorer has tried, replacing their token shuts them out" (tries: List<Try>) {
  with_server(() => {
    // These are accounts 2 to 4.
    var gathered: List<TestClient> = [scene.add_account("ed", :restorer)]
    (flo, _) = (scene.add_account("flo", :restorer), add_collector("ann"))
    for one in tries {
      match one {
        :add(by, role) => _ = add(gathered[by % gathered.size], "spare", role)
        :take_token(by, id) => {
          reply = gathered[by % gathered.size].post("/accounts/{id}/token", "")
          if reply.status() == 201 { gathered.push(with_token("ed", reply.text_at("token"))) }
        }
      }
    }

    expect restorer().post("/accounts/2/token", "").status() == 201
    for client in gathered {
      expect add(client, "spare", :collector).status() is 401 | 403
    }

    expect add(flo, "spare", :collector).status() == 201
  })
}
