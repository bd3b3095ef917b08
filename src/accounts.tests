import keys { KeyChecks }
import tasks
import server/scenarios { wait }
import ./scene { admin, new_farm, new_user, with_server, with_token }

with scenarios, Keys, KeyChecks = scene.fake_keys()

test "only a manager hands out tokens, and one ends when it's replaced or revoked" {
  with_server(() => {
    driver = new_user("dara", :driver)
    expect driver.get("/farms").status() == 200
    expect driver.post("/accounts/2/token", "").status() == 403

    replaced = with_token("dara", admin().post("/accounts/2/token", "").text_at("token"))
    expect driver.get("/farms").status() == 401 and replaced.get("/farms").status() == 200
    expect admin().delete("/accounts/2/token").status() == 204
    expect replaced.get("/farms").status() == 401
  })
}

test "a manager who's revoked can't get a new token by a request that they'd already begun" {
  with_server(() => {
    maeve = new_user("maeve", :manager).with_slow_body(1s)
    statuses = tasks.map_index(2, task => {
      if task == 0 { return maeve.post("/accounts/2/token", `{}`).status() }
      wait(300ms)
      admin().delete("/accounts/2/token").status()
    })

    expect statuses == [401, 204]
  })
}

test "ADMIN_TOKEN is a setting, so a request to revoke or replace it is refused" {
  with_server(() => {
    refused = new_user("maeve", :manager).call(each("DELETE", "POST"), "/accounts/1/token", "")
    expect refused.status() == 409 and refused.text_at("code") == "token_is_a_setting"
  })
}

test "whoever's token it is, it has ended just when a manager is told so" {
  ending = each("DELETE", "POST")
  with_server(() => {
    (maeve, farm_id) = (new_user("maeve", :manager), new_farm("101"))
    var holders: List<(Int, scenarios.TestClient)> = [(1, admin())]
    for at, role in Role.all {
      holders.push(
        (3 + at, new_user(role.name, role, if role == :farmer { some(farm_id) } else { none }))
      )
    }

    holders.push((2, copy maeve))
    expect maeve.get("/accounts").int_at("items.size") == holders.size
    for (id, holder) in holders {
      has_ended = maeve.call(ending, "/accounts/{id}/token", "").status() < 300
      expect (id, holder.get("/months").status()) == (id, if has_ended { 401 } else { 200 })
    }
  })
}

test "a farmer's account has a farm, and no other does" {
  with_server(() => {
    expect new_farm("101") == 1
    for refused in [
      `{"name":"a","role":"farmer"}`,
      `{"name":"a","role":"farmer","farm_id":2}`,
      `{"name":"a","role":"lab","farm_id":1}`,
    ] {
      expect admin().post("/accounts", refused).status() == 400
    }

    _ = new_user("aoife", :farmer, 1)
    listed = admin().get("/accounts")
    expect listed.int_at("items.size") == 2
    expect listed.json_at("items.1") == `{"id":2,"name":"aoife","role":"farmer","farm_id":1}`
  })
}
