import keys { KeyChecks }
import server/scenarios
import ./scene { accept, admin, column, new_load, new_tanker, reject, with_cooperative }

with scenarios, Keys, KeyChecks = scene.fake_keys()

// The tanker's meter reads 1,000 liters for each load, and the creamery's reads these.
fn deliver(tanker_id: Int, day: Str, readings: [Int]) {
  for at, liters in readings {
    accept(new_load(day, [(1, "T{tanker_id}-{day}-{at}")], tanker_id), liters)
  }
}

fn suspects(query: Str = "") -> List<Text> {
  column(admin().get("/reports/meters?{query}"), "registration")
}

test "a tanker is listed once three loads disagree, in either direction" {
  with_cooperative(() => {
    deliver(new_tanker("T2"), "2027-02-01", [900, 1000, 1000])
    deliver(1, "2027-02-01", [995, 996, 1005, 1006])
    expect suspects().is_empty()

    deliver(1, "2027-02-02", [990])
    expect admin().get("/reports/meters").json_at("items")
      == `[{"tanker_id":1,"registration":"T1","loads_compared":5,"loads_over":2,"loads_under":1,`
        + `"tanker_liters":5000,"creamery_liters":4992}]`
    expect suspects("at_least=1") == ["T1", "T2"]
    expect suspects("at_least=1&percent=5") == ["T2"]
    expect admin().get("/reports/meters?last=2").status() == 400
  })
}

test "a mended meter drops off the list, by the loads' days and not the order of entry" {
  with_cooperative(() => {
    deliver(1, "2027-02-20", [1000; 7])
    deliver(1, "2027-02-01", [900; 3])
    expect suspects() == ["T1"]
    deliver(1, "2027-02-21", [1000])
    expect suspects().is_empty()
  })
}

test "a load that's unmeasured, has no dockets or is just at the tolerance doesn't disagree" {
  with_cooperative(() => {
    _ = new_load("2027-02-01", [(1, "S1")])
    reject(new_load("2027-02-01", [(1, "S2")]))
    accept(new_load("2027-02-01", []), 1000)
    deliver(1, "2027-02-01", [800])
    expect suspects("at_least=1&percent=25").is_empty()
    expect suspects("at_least=1&percent=24.99") == ["T1"]
  })
}

test "a load that has only some of its dockets disagrees until the rest come" {
  with_cooperative(() => {
    load_id = new_load("2026-01-10", [(1, "A")])
    accept(load_id, 2000)
    fields = "registration loads_compared loads_over loads_under"
    expect scene.rows_at(admin().get("/reports/meters?at_least=1"), "items", fields) == ["T1 1 0 1"]

    expect scene.post_collection(admin(), load_id, 2, 1000, "B").status() == 201
    expect suspects("at_least=1").is_empty()
  })
}
