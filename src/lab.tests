import keys { KeyChecks }
import server/scenarios
import ./scene {
  admin, new_farm, new_tanker, new_user, post_collection, post_load, send_result, with_server,
}

with scenarios, Keys, KeyChecks = scene.fake_keys()

test "a verdict and a test come apart, and a retest replaces only what it gives" {
  with_server(() => {
    lab = new_user("liam", :lab)
    expect lab.post("/results", `{"sample":"S1","passed":false}`).json_at("fat") == "null"
    expect lab.post("/results", `{"sample":"S1","fat":4.2,"protein":3.5}`).json_at("passed")
      == "false"
    expect lab.post("/results", `{"sample":"S1","passed":true}`).body
      == `{"id":1,"sample":"S1","passed":true,"fat":4.20,"protein":3.50}`
    expect lab.post("/results", `{"sample":"S1","fat":4.3,"protein":3.4}`).body
      == `{"id":1,"sample":"S1","passed":true,"fat":4.30,"protein":3.40}`
  })
}

test "a result that says nothing, or can't be true of milk, is refused" {
  with_server(() => {
    for refused in [
      `{"sample":"S1"}`,
      `{"sample":"S1","passed":true,"fat":4.2}`,
      `{"sample":"S1","fat":42,"protein":3.5}`,
      `{"sample":"S1","fat":0,"protein":0}`,
      `{"sample":"S1","fat":4.205,"protein":3.5}`,
    ] {
      expect admin().post("/results", refused).status() == 400
    }
  })
}

test "a result is listed as unmatched until its collection comes or it's withdrawn" {
  with_server(() => {
    for sample in ["S1", "S2"] { send_result(sample, 4.2) }
    expect admin().get("/reports/unmatched-results").int_at("items.size") == 2

    load_id = post_load(admin(), new_tanker("T1"), "2027-03-01").int_at("id")
    _ = post_collection(admin(), load_id, new_farm("101"), 1200, "S1")
    expect admin().get("/reports/unmatched-results").text_at("items.0.sample") == "S2"
    expect admin().delete("/results/S2").status() == 204
    expect admin().delete("/results/S2").status() == 404
    expect admin().get("/reports/unmatched-results").int_at("items.size") == 0
  })
}
