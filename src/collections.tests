import keys { KeyChecks }
import tasks
import server/scenarios
import ./scene {
  accept, admin, new_farm, new_tanker, new_user, post_collection, post_load, with_server,
}

with scenarios, Keys, KeyChecks = scene.fake_keys()

test "a load's collections add up beside the creamery's figure, whichever comes first" {
  with_server(() => {
    dara = new_user("dara", :driver)
    load_id = post_load(dara, new_tanker("T1"), "2027-03-01").int_at("id")
    expect post_collection(dara, load_id, new_farm("101"), 1200, "S1").status() == 201
    accept(load_id, 1990)
    expect post_collection(dara, load_id, new_farm("102"), 800, "S2").status() == 201

    load = dara.get("/loads/{load_id}")
    expect load.int_at("tanker_liters") == 2000 and load.int_at("creamery_liters") == 1990
    expect dara.get("/loads/{load_id}/collections").text_at("items.1.sample") == "S2"
  })
}

test "a collection needs the driver's own load, a farm, some milk and a barcode" {
  with_server(() => {
    (dara, eoin, farm_id) = (new_user("dara", :driver), new_user("eoin", :driver), new_farm("101"))
    load_id = post_load(dara, new_tanker("T1"), "2027-03-01").int_at("id")
    expect post_collection(eoin, load_id, farm_id, 1200, "S1").status() == 404
    expect eoin.get("/loads/{load_id}/collections").status() == 404
    expect post_collection(dara, load_id, farm_id + 1, 1200, "S1").text_at("field") == "farm_id"
    for liters in [-1, 0, 100_001] {
      expect post_collection(dara, load_id, farm_id, liters, "S1").text_at("field") == "liters"
    }

    expect post_collection(dara, load_id, farm_id, 1200, "s 1").text_at("field") == "sample"
  })
}

test "a docket that's sent twice at once is recorded once" {
  with_server(() => {
    farm_id = new_farm("101")
    load_id = post_load(admin(), new_tanker("T1"), "2027-03-01").int_at("id")
    statuses =
      tasks.map_index(2, _ => post_collection(admin(), load_id, farm_id, 1200, "S1").status())
    expect statuses.sorted() == [201, 409]
    expect admin().get("/loads/{load_id}").int_at("tanker_liters") == 1200
  })
}
