import keys { KeyChecks }
import server/scenarios
import ./scene { accept, admin, column, new_load, new_user, reject, send_result, with_cooperative }

with scenarios, Keys, KeyChecks = scene.fake_keys()

test "a farmer sees their own collections, each with its intake and its result" {
  with_cooperative(() => {
    send_result("S1", 4.2, passed: true)
    accept(new_load("2027-02-27", [(1, "S1"), (2, "S2")]), 2000)
    _ = new_load("2027-02-28", [(1, "S3")])

    aoife = new_user("aoife", :farmer, 1)
    expect column(aoife.get("/collections"), "sample") == ["S3", "S1"]
    expect column(aoife.get("/collections"), "load_status") == ["awaiting_intake", "accepted"]
    expect aoife.get("/collections/1").json_at("fat") == "4.20"
    expect aoife.get("/collections/2").status() == 404
    expect aoife.get("/collections?farm_id=2").int_at("items.size") == 0
    expect column(admin().get("/collections?to=2027-02-27"), "sample") == ["S2", "S1"]
    expect column(admin().get("/collections?farm_id=1&from=2027-02-28"), "sample") == ["S3"]
  })
}

fn untested(query: Str = "") -> List<Text> {
  column(admin().get("/reports/untested?{query}"), "sample")
}

test "a collection is untested until it has its contents" {
  with_cooperative(() => {
    _ = new_load("2027-02-28", [(1, "S1"), (2, "S2")])
    _ = new_load("2027-02-26", [(1, "S3")])
    send_result("S1", passed: true)
    expect untested() == ["S3", "S1", "S2"]
    send_result("S1", 4.2)
    send_result("S3", 4.2)
    expect untested() == ["S2"]
  })
}

test "the untested report is found by farm and by day, and comes in pages" {
  with_cooperative(() => {
    _ = new_load("2026-01-12", [(1, "A")])
    _ = new_load("2026-01-10", [(2, "B")])
    _ = new_load("2026-01-14", [(1, "C")])
    expect untested("farm_id=1") == ["A", "C"]
    expect untested("from=2026-01-12&to=2026-01-12") == ["A"]

    first = admin().get("/reports/untested?limit=2")
    expect column(first, "sample") == ["B", "A"]
    expect untested("limit=2&after={first.text_at("next")}") == ["C"]
  })
}

test "on a rejected load it also needs a verdict, or a manager's release" {
  with_cooperative(() => {
    load_id = new_load("2027-02-28", [(1, "S1"), (2, "S2")])
    for sample in ["S1", "S2"] { send_result(sample, 4.2) }
    expect admin().post("/collections/1/release", "").text_at("code") == "not_held"

    reject(load_id)
    expect untested() == ["S1", "S2"]
    send_result("S2", passed: false)
    expect admin().post("/collections/2/release", "").text_at("code") == "not_held"
    expect admin().post("/collections/1/release", "").json_at("is_released") == "true"
    expect untested().is_empty()
  })
}
