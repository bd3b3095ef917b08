import keys { KeyChecks }
import tasks
import server/scenarios
import ./scene {
  accept, admin, close_month, column, lines_of, new_farm, new_load, new_tanker, new_user,
  post_collection, post_load, send_result, with_cooperative, with_server,
}

with scenarios, Keys, KeyChecks = scene.fake_keys()

test "a load's collections add up beside the creamery's figure, whichever comes first" {
  with_server(() => {
    dara = new_user("dara", :driver)
    load_id = post_load(dara, new_tanker("T1"), "2027-03-01").int_at("id")
    expect post_collection(dara, load_id, new_farm("101"), 1200, "S1").status() == 201
    accept(load_id, 1990)
    expect post_collection(dara, load_id, new_farm("102"), 800, "S2").status() == 201

    load = dara.get("/loads/{load_id}")
    expect load.int_at("tanker_liters") == 2000 and load.int_at("creamery_liters") == 1990
    expect dara.get("/loads/{load_id}/collections").text_at("items.1.sample") == "S2"
  })
}

test "a collection needs the driver's own load, a farm, some milk and a barcode" {
  with_server(() => {
    (dara, eoin, farm_id) = (new_user("dara", :driver), new_user("eoin", :driver), new_farm("101"))
    load_id = post_load(dara, new_tanker("T1"), "2027-03-01").int_at("id")
    expect post_collection(eoin, load_id, farm_id, 1200, "S1").status() == 404
    expect eoin.get("/loads/{load_id}/collections").status() == 404
    expect post_collection(dara, load_id, farm_id + 1, 1200, "S1").text_at("field") == "farm_id"
    for liters in [-1, 0, 100_001] {
      expect post_collection(dara, load_id, farm_id, liters, "S1").text_at("field") == "liters"
    }

    expect post_collection(dara, load_id, farm_id, 1200, "s 1").text_at("field") == "sample"
  })
}

test "a docket that's sent twice at once is recorded once" {
  with_server(() => {
    farm_id = new_farm("101")
    load_id = post_load(admin(), new_tanker("T1"), "2027-03-01").int_at("id")
    statuses =
      tasks.map_index(2, _ => post_collection(admin(), load_id, farm_id, 1200, "S1").status())
    expect statuses.sorted() == [201, 409]
    expect admin().get("/loads/{load_id}").int_at("tanker_liters") == 1200
  })
}

test "mended liters and barcodes are corrected on the next statement" {
  with_cooperative(() => {
    _ = new_load("2027-01-10", [(1, "S1"), (2, "TYPO")])
    for sample in ["S1", "S2"] { send_result(sample, 4) }
    close_month("2027-01")
    expect lines_of(2, "2027-01") == ["collection 2 awaiting_test 0.00"]

    expect admin().patch("/collections/1", `{"liters":1500}`).text_at("sample") == "S1"
    expect admin().patch("/collections/2", `{"sample":"S1"}`).text_at("code") == "sample_taken"
    expect admin().patch("/collections/2", `{"sample":"S2"}`).int_at("liters") == 1000
    close_month("2027-02")
    expect lines_of(1, "2027-02") == ["correction 1 tested 206.00"]
    expect lines_of(2, "2027-02") == ["correction 2 tested 412.00"]
  })
}

test "a docket for the wrong farm is canceled, and recorded again for the right one" {
  with_cooperative(() => {
    load_id = new_load("2027-01-10", [(1, "S1"), (1, "S2")])
    send_result("S1", 4)
    expect admin().delete("/collections/2").status() == 204
    expect admin().delete("/collections/2").status() == 404
    close_month("2027-01")
    expect lines_of(1, "2027-01") == ["collection 1 tested 412.00"]

    expect admin().delete("/collections/1").status() == 204
    expect admin().patch("/collections/1", `{"liters":5}`).text_at("code") == "canceled"
    expect post_collection(admin(), load_id, 2, 1000, "S1").status() == 201
    expect column(admin().get("/reports/untested"), "sample").is_empty()
    close_month("2027-02")
    expect lines_of(1, "2027-02") == ["correction 1 canceled -412.00"]
    expect lines_of(2, "2027-02") == ["collection 3 tested 412.00"]
  })
}

test "a driver can't flood a farm with dockets" {
  with_cooperative(() => {
    dara = new_user("dara", :driver)
    load_id = post_load(dara, 1, "2027-01-10").int_at("id")
    for at in 0..10 {
      expect post_collection(dara, load_id, 1, 100_000, "S{at}").status() == 201
    }

    expect post_collection(dara, load_id, 1, 1, "S10").status() == 409
    expect dara.get("/loads/{load_id}").int_at("tanker_liters") == 1_000_000

    // A handheld that sends one again is still told that it has been recorded.
    expect post_collection(dara, load_id, 1, 100_000, "S9").text_at("code") == "sample_taken"
  })
}

test "a farm has ten collections a day at most, whoever records them and however they overlap" {
  with_cooperative(() => {
    drivers = [new_user("dara", :driver), new_user("eoin", :driver), admin()]
    load_ids = drivers.map(driver => post_load(driver, 1, "2027-01-10").int_at("id"))
    _ = new_load("2027-01-09", [(1, "EARLIER")])
    _ = new_load("2027-01-10", [(2, "NEIGHBOR")])
    _ = new_load("2027-01-11", [(1, "LATER")])
    replies = tasks.map_index(
      12,
      at => post_collection(drivers[at % 3], load_ids[at % 3], 1, 1000, "S{at}"),
    )
    recorded = replies.filter(reply => reply.status() == 201)
    expect recorded.size == 10
    expect replies.count(reply => reply.contains("too_many_collections")) == 2

    // One that's canceled makes room, even if it's kept for its statement.
    close_month("2027-01")
    expect admin().delete("/collections/{recorded[0].int_at("id")}").status() == 204
    _ = new_load("2027-01-10", [(1, "AGAIN")])
  })
}
