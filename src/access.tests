import keys { KeyChecks }
import tasks
import server/access_test { Customer }
import server/request_search
import server/scenarios { anonymous, wait }
import server/two_worlds
import ./scene {
  accept, admin, close_month, new_farm, new_load, new_tanker, new_user, post_collection, post_load,
  reject, send_result, with_cooperative, with_server,
}

with scenarios, Keys, KeyChecks = scene.fake_keys()

// Who may use each route, besides a manager.
const routes: List<(Text, List<Role>)> = [
  ("GET /accounts", []),
  ("POST /accounts", []),
  ("POST /accounts/99/token", []),
  ("DELETE /accounts/99/token", []),
  ("GET /farms", [:farmer, :driver, :creamery]),
  ("POST /farms", []),
  ("PUT /farms/1/vat", []),
  ("GET /tankers", [:driver, :creamery]),
  ("POST /tankers", []),
  ("GET /loads", [:driver, :creamery]),
  ("POST /loads", [:driver]),
  ("GET /loads/99", [:driver, :creamery]),
  ("PUT /loads/99/intake", [:creamery]),
  ("GET /loads/99/collections", [:driver, :creamery]),
  ("POST /loads/99/collections", [:driver]),
  ("GET /collections", [:farmer]),
  ("GET /collections/99", [:farmer]),
  ("PATCH /collections/99", []),
  ("DELETE /collections/99", []),
  ("POST /collections/99/release", []),
  ("POST /results", [:lab]),
  ("DELETE /results/S99", [:lab]),
  ("GET /months", [:farmer, :driver, :creamery, :lab]),
  ("GET /months/2027-01", [:farmer, :driver, :creamery, :lab]),
  ("PUT /months/2027-01/price", []),
  ("POST /months/2027-01/close", []),
  ("GET /months/2027-01/payments", []),
  ("POST /farms/1/charges", []),
  ("GET /charges", [:farmer]),
  ("GET /charges/99", [:farmer]),
  ("PATCH /charges/99", []),
  ("DELETE /charges/99", []),
  ("GET /statements", [:farmer]),
  ("GET /statements/99", [:farmer]),
  ("GET /reports/untested", []),
  ("GET /reports/unmatched-results", [:lab]),
  ("GET /reports/meters", []),
]

test "each route is for just the roles that need it" {
  with_cooperative(() => {
    for role in Role.all {
      user = new_user(role.name, role, if role == :farmer { some(1) } else { none })
      for (route, roles) in routes {
        [method, path] = route.split(' ').list() else panic("that's a route")
        is_refused = user.call(method, path, "").status() == 403
        expect (route, role, is_refused) == (route, role, role != :manager and not roles.has(role))
        if role == :manager { expect anonymous().call(method, path, "").status() == 401 }
      }
    }
  })
}

test "no write runs once its token has ended, even if its request had begun" {
  role: Role = each(:driver, :creamery, :lab, :manager)
  (ending, ended) = each(("DELETE", 204), ("POST", 201))
  writes = routes.filter(
    ((route, roles)) => not route.starts_with("GET") and (role == :manager or roles.has(role))
  )
  with_cooperative(() => {
    user = new_user(role.name, role)
    _ = tasks.map_index(writes.size + 1, task => {
      if writes.get(task) is some((route, _)) {
        [method, path] = route.split(' ').list() else panic("that's a route")
        expect (route, user.with_slow_body(1s).call(method, path, `{}`).status()) == (route, 401)
      } else {
        wait(500ms)
        expect admin().call(ending, "/accounts/2/token", "").status() == ended
      }
    })
  })
}

// Each farm gets a month of its own, since one can only be closed once.
fn set_up_farm(name: Str) -> Customer {
  code = name.upper_ascii()
  farm_id = new_farm(code)
  (farmer, tanker_id) = (new_user(name, :farmer, farm_id), new_tanker(code))
  for role in [Role.driver, :creamery, :lab, :manager] { _ = new_user("{name} {role.name}", role) }
  month = "2026-{farm_id.zero_pad(2)}"
  accept(new_load("{month}-01", [(farm_id, "{code}-1"), (farm_id, "{code}-2")], tanker_id), 1900)
  reject(new_load("{month}-02", [(farm_id, "{code}-3")], tanker_id))
  send_result("{code}-1", 4, passed: true)
  charge = scene.post_charge(code, 500, month, 200, farm_id)
  expect charge.status() == 201
  close_month(month)
  expect admin().patch("/charges/{charge.int_at("id")}", `{"amount":600}`).status() == 200
  _ = farmer.get("/collections?after={farmer.get("/collections?limit=1").text_at("next")}")
  Customer {
    people: [farmer],
    staff: [admin()],
    staff_only: [
      "/accounts/*",
      "/tankers",
      "/loads/*",
      "/results/*",
      "/reports/*",
      "PATCH DELETE /collections/:id",
      "/collections/:id/release",
      "POST /farms",
      "/farms/:id/vat",
      "/farms/:id/charges",
      "PATCH DELETE /charges/:id",
      "/months/:month/payments",
    ],
  }
}

// This finds each route by itself, including any that's added later.
test "each route keeps farms apart" {
  set_time_limit(10m)
  access_test.run(with_server, set_up_farm, [
    :shared("/months"),
    :shared("/months/:month"),
    :shared("/months/:month/price"),
    :shared("/months/:month/close"),
  ])
}

const prying_reads: List<Text> = [
  "/charges?farm_id=2",
  "/charges?limit=1",
  "/charges/1",
  "/charges/2",
  "/collections?farm_id=2",
  "/collections?limit=1",
  "/collections?from=2027-01-10&to=2027-01-10",
  "/collections/3",
  "/statements?farm_id=2",
  "/statements?limit=1",
  "/statements?month=2027-01",
  "/statements/1",
  "/statements/2",
]

// Farm 2's rows come last, since a gap in the ids does show that someone has a row (NOTES.md).
test "a farmer can't tell whether a neighbor has a collection or a statement" {
  set_time_limit(10m)
  two_worlds.run(with_cooperative, worlds => {
    (aoife, brid) = (new_user("aoife", :farmer, 1), new_user("brid", :farmer, 2))
    load_id = new_load("2027-01-10", [(1, "S1"), (1, "S2")])
    send_result("S3", 5)
    _ = worlds.secretly(
      owner: brid,
      outsiders: [aoife, anonymous()],
      () => post_collection(admin(), load_id, 2, 1234, "S3"),
    )
    close_month("2027-01")
    worlds.also_get(prying_reads)
  })
}

test "a farmer can't tell whether a neighbor has a charge" {
  set_time_limit(10m)
  two_worlds.run(with_cooperative, worlds => {
    (aoife, brid) = (new_user("aoife", :farmer, 1), new_user("brid", :farmer, 2))
    for farm_id in 1..=2 { scene.collect_standard("2027-01-10", farm_id) }
    expect scene.post_charge("A", 100).status() == 201
    _ = worlds.secretly(
      owner: brid,
      outsiders: [aoife, anonymous()],
      () => scene.post_charge("B", 200, farm_id: 2),
    )
    close_month("2027-01")
    worlds.also_get(prying_reads)
  })
}

// Farm 1 shares the rejected load, and has an estimate that farm 2's test could leak into.
test "no neighbor, driver or creamery can tell a farm's results or its pay" {
  set_time_limit(10m)
  two_worlds.run(with_cooperative, worlds => {
    (brid, dara) = (new_user("brid", :farmer, 2), new_user("dara", :driver))
    outsiders = [new_user("aoife", :farmer, 1), dara, new_user("cian", :creamery)]
    load_id = post_load(dara, 1, "2027-01-10").int_at("id")
    for (farm_id, sample) in [(1, "S1"), (1, "S2"), (2, "S3")] {
      expect post_collection(dara, load_id, farm_id, 1000, sample).status() == 201
    }

    reject(load_id)
    send_result("S1", 4, passed: true)
    send_result("S2", passed: true)
    _ = worlds.secretly_either(
      owner: brid,
      outsiders: outsiders,
      () => admin().post("/results", `{"sample":"S3","passed":true,"fat":5,"protein":3.9}`),
      () => admin().post("/results", `{"sample":"S3","passed":false}`),
    )
    close_month("2027-01")
    worlds.also_get(prying_reads)
  })
}

test "no request gets a 500 or breaks one of the database's rules" (seed: request_search.Seed) {
  set_time_limit(10m)
  request_search.run(with_server, seed, name => {
    farm = set_up_farm(name)
    Customer { people: farm.staff + farm.people }
  }, requests: 200)
}

test "a day in the year 0, which Postgres doesn't have, is refused" {
  with_cooperative(() => {
    expect post_load(admin(), 1, "0000-01-01").status() == 400
    expect admin().put("/farms/1/vat", `{"registered_from":"0000-01-01"}`).status() == 400
    for path in [
      "/loads?day=0000-01-01", "/collections?from=0000-01-01", "/collections?to=0000-01-01",
    ] {
      expect admin().get(path).status() == 400
    }

    scene.set_price("0000-01")
    expect scene.answer_of(scene.post_close("0000-01")) == "out_of_order"
  })
}
