import keys { KeyChecks }
import tasks
import server/scenarios { TestClient, kill, start }
import ./scene {
  accept, admin, answer_of, change_barcode, close_month, close_month_at, column, lines_of, new_farm,
  new_load, new_tanker, new_user, post_collection, post_load, send_result, usual_price,
  with_cooperative, with_server,
}

with scenarios, Keys, KeyChecks = scene.fake_keys()

test "a load's collections add up beside the creamery's figure, whichever comes first" {
  with_server(() => {
    dara = new_user("dara", :driver)
    load_id = post_load(dara, new_tanker("T1"), "2027-03-01").int_at("id")
    expect post_collection(dara, load_id, new_farm("101"), 1200, "S1").status() == 201
    accept(load_id, 1990)
    expect post_collection(dara, load_id, new_farm("102"), 800, "S2").status() == 201

    load = dara.get("/loads/{load_id}")
    expect load.int_at("tanker_liters") == 2000 and load.int_at("creamery_liters") == 1990
    expect dara.get("/loads/{load_id}/collections").text_at("items.1.sample") == "S2"
  })
}

test "a collection needs the driver's own load, a farm, some milk and a barcode" {
  with_server(() => {
    (dara, eoin, farm_id) = (new_user("dara", :driver), new_user("eoin", :driver), new_farm("101"))
    load_id = post_load(dara, new_tanker("T1"), "2027-03-01").int_at("id")
    expect post_collection(eoin, load_id, farm_id, 1200, "S1").status() == 404
    expect eoin.get("/loads/{load_id}/collections").status() == 404
    expect post_collection(dara, load_id, farm_id + 1, 1200, "S1").text_at("field") == "farm_id"
    for liters in [-1, 0, 100_001] {
      expect post_collection(dara, load_id, farm_id, liters, "S1").text_at("field") == "liters"
    }

    expect post_collection(dara, load_id, farm_id, 1200, "s 1").text_at("field") == "sample"
  })
}

test "a docket that's sent twice at once is recorded once" {
  with_server(() => {
    farm_id = new_farm("101")
    load_id = post_load(admin(), new_tanker("T1"), "2027-03-01").int_at("id")
    statuses =
      tasks.map_index(2, _ => post_collection(admin(), load_id, farm_id, 1200, "S1").status())
    expect statuses.sorted() == [201, 409]
    expect admin().get("/loads/{load_id}").int_at("tanker_liters") == 1200
  })
}

test "mended liters and barcodes are corrected on the next statement" {
  with_cooperative(() => {
    _ = new_load("2027-01-10", [(1, "S1"), (2, "TYPO")])
    for sample in ["S1", "S2"] { send_result(sample, 4) }
    close_month("2027-01")
    expect lines_of(2, "2027-01") == ["collection 2 awaiting_test 0.00"]

    expect admin().patch("/collections/1", `{"liters":1500}`).text_at("sample") == "S1"
    expect admin().patch("/collections/2", `{"sample":"S1"}`).text_at("code") == "sample_taken"
    expect admin().patch("/collections/2", `{"sample":"S2"}`).int_at("liters") == 1000
    close_month("2027-02")
    expect lines_of(1, "2027-02") == ["correction 1 tested 206.00"]
    expect lines_of(2, "2027-02") == ["correction 2 tested 412.00"]
  })
}

test "a docket for the wrong farm is canceled, and recorded again for the right one" {
  with_cooperative(() => {
    load_id = new_load("2027-01-10", [(1, "S1"), (1, "S2")])
    send_result("S1", 4)
    expect admin().delete("/collections/2").status() == 204
    expect admin().delete("/collections/2").status() == 404
    close_month("2027-01")
    expect lines_of(1, "2027-01") == ["collection 1 tested 412.00"]

    expect admin().delete("/collections/1").status() == 204
    expect admin().patch("/collections/1", `{"liters":5}`).text_at("code") == "canceled"
    expect post_collection(admin(), load_id, 2, 1000, "S1").status() == 201
    expect column(admin().get("/reports/untested"), "sample").is_empty()
    close_month("2027-02")
    expect lines_of(1, "2027-02") == ["correction 1 canceled -412.00"]
    expect lines_of(2, "2027-02") == ["collection 3 tested 412.00"]
  })
}

test "a driver can't flood a farm with dockets" {
  with_cooperative(() => {
    dara = new_user("dara", :driver)
    load_id = post_load(dara, 1, "2027-01-10").int_at("id")
    for at in 0..10 {
      expect post_collection(dara, load_id, 1, 100_000, "S{at}").status() == 201
    }

    expect post_collection(dara, load_id, 1, 1, "S10").status() == 409
    expect dara.get("/loads/{load_id}").int_at("tanker_liters") == 1_000_000

    // A handheld that sends one again is still told that it has been recorded.
    expect post_collection(dara, load_id, 1, 100_000, "S9").text_at("code") == "sample_taken"
  })
}

test "a farm has ten collections a day at most, whoever records them and however they overlap" {
  with_cooperative(() => {
    drivers = [new_user("dara", :driver), new_user("eoin", :driver), admin()]
    load_ids = drivers.map(driver => post_load(driver, 1, "2027-01-10").int_at("id"))
    _ = new_load("2027-01-09", [(1, "EARLIER")])
    _ = new_load("2027-01-10", [(2, "NEIGHBOR")])
    _ = new_load("2027-01-11", [(1, "LATER")])
    replies = tasks.map_index(
      12,
      at => post_collection(drivers[at % 3], load_ids[at % 3], 1, 1000, "S{at}"),
    )
    recorded = replies.filter(reply => reply.status() == 201)
    expect recorded.size == 10
    expect replies.count(reply => reply.contains("too_many_collections")) == 2

    // One that's canceled makes room, even if it's kept for its statement.
    close_month("2027-01")
    expect admin().delete("/collections/{recorded[0].int_at("id")}").status() == 204
    _ = new_load("2027-01-10", [(1, "AGAIN")])
  })
}

// The driver has recorded collection 1, which is farm 1's, on load 1.
fn with_docket(sample: Str, scene: fn(TestClient)) {
  with_cooperative(() => {
    dara = new_user("dara", :driver)
    expect post_load(dara, 1, "2026-01-10").int_at("id") == 1
    expect post_collection(dara, 1, 1, 1000, sample).int_at("id") == 1
    scene(dara)
  })
}

test "a resent docket is refused for every barcode that its collection has had" {
  with_docket("A1", dara => {
    expect change_barcode(1, "A2").status() == 200
    send_result("A2", 4, protein: 3.3)
    expect answer_of(post_collection(dara, 1, 1, 1000, "A1")) == "docket_withdrawn"
    close_month_at("2026-01", usual_price)
    expect lines_of(1, "2026-01") == ["collection 1 tested 383.33"]

    expect change_barcode(1, "A3").status() == 200
    kill()
    start([])
    expect answer_of(post_collection(dara, 1, 1, 1000, "A1")) == "docket_withdrawn"
    expect answer_of(post_collection(dara, 1, 1, 1000, "A2")) == "docket_withdrawn"
    expect answer_of(post_collection(dara, 1, 1, 1000, "A3")) == "sample_taken"
  })
}

test "a canceled docket can't be resent with any liters, but a manager may record it" {
  with_docket("B1", dara => {
    expect admin().delete("/collections/1").status() == 204
    expect answer_of(post_collection(dara, 1, 1, 900, "B1")) == "docket_withdrawn"
    expect post_collection(admin(), 1, 1, 900, "B1").status() == 201
  })
}

test "a resent docket whose barcode has gone to the right farm is told that it's taken" {
  with_docket("C1", dara => {
    expect admin().delete("/collections/1").status() == 204
    expect post_collection(dara, 1, 2, 1000, "C1").status() == 201
    expect answer_of(post_collection(dara, 1, 1, 1000, "C1")) == "sample_taken"
  })
}

test "a docket that's canceled after its statement can't be resent, except on another load" {
  with_docket("D1", dara => {
    close_month_at("2026-01", usual_price)
    expect admin().delete("/collections/1").status() == 204
    expect answer_of(post_collection(dara, 1, 1, 1000, "D1")) == "docket_withdrawn"
    other_load_id = post_load(dara, 1, "2026-01-10").int_at("id")
    expect post_collection(dara, other_load_id, 1, 1000, "D1").status() == 201
  })
}
