import keys { KeyChecks }
import server/scenarios
import ./scene { accept, admin, new_tanker, new_user, post_load, reject, with_server }

with scenarios, Keys, KeyChecks = scene.fake_keys()

test "a driver begins a load in a known tanker, and only sees their own" {
  with_server(() => {
    (dara, eoin) = (new_user("dara", :driver), new_user("eoin", :driver))
    tanker_id = new_tanker("231-C-1")
    expect admin().post("/tankers", `{"registration":"231-C-1"}`).status() == 409
    expect dara.get("/tankers").text_at("items.0.registration") == "231-C-1"
    expect post_load(dara, tanker_id + 1, "2027-03-01").text_at("field") == "tanker_id"
    expect post_load(dara, tanker_id, "2027-03-02").text_at("code") == "future_day"

    id = post_load(dara, tanker_id, "2027-03-01").int_at("id")
    expect dara.get("/loads/{id}").text_at("status") == "awaiting_intake"
    expect eoin.get("/loads/{id}").status() == 404
    expect eoin.get("/loads").int_at("items.size") == 0
  })
}

test "the creamery measures a load, and can correct its intake" {
  with_server(() => {
    creamery = new_user("cait", :creamery)
    path = "/loads/{post_load(admin(), new_tanker("T1"), "2027-03-01").int_at("id")}/intake"
    expect creamery.put(path, `{"outcome":"accepted"}`).text_at("field") == "liters"
    expect creamery.put(path, `{"outcome":"accepted","liters":0}`).status() == 400
    expect creamery.put("/loads/9/intake", `{"outcome":"rejected"}`).status() == 404
    expect creamery.put(path, `{"outcome":"accepted","liters":900}`).int_at("creamery_liters")
      == 900

    corrected = creamery.put(path, `{"outcome":"rejected"}`)
    expect corrected.text_at("status") == "rejected"
    expect corrected.json_at("creamery_liters") == "null"
  })
}

test "loads are found by tanker, day and status" {
  with_server(() => {
    (first, second) = (new_tanker("T1"), new_tanker("T2"))
    accept(post_load(admin(), first, "2027-02-27").int_at("id"), 900)
    reject(post_load(admin(), first, "2027-02-28").int_at("id"))
    _ = post_load(admin(), second, "2027-02-28")
    for (query, id) in [("tanker_id=2", 3), ("day=2027-02-27", 1), ("status=rejected", 2)] {
      found = admin().get("/loads?{query}")
      expect found.int_at("items.size") == 1 and found.int_at("items.0.id") == id
    }
  })
}
