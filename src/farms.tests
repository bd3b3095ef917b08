import keys { KeyChecks }
import server/scenarios { anonymous }
import ./scene { admin, new_farm, new_user, with_server }

with scenarios, Keys, KeyChecks = scene.fake_keys()

test "a manager adds a farm, under a supplier number of its own" {
  with_server(() => {
    _ = new_farm("101")
    farm = `{"supplier_number":"102","name":"Ó Súilleabháin"}`
    expect anonymous().post("/farms", farm).status() == 401
    expect admin().post("/farms", farm).text_at("name") == "Ó Súilleabháin"
    expect admin().post("/farms", farm).text_at("code") == "supplier_number_taken"
    expect admin().post("/farms", `{"supplier_number":"103","name":" "}`).status() == 400
  })
}

test "a driver sees every farm, and a farmer only their own" {
  with_server(() => {
    (_, farm_id) = (new_farm("101"), new_farm("102"))
    expect new_user("dara", :driver).get("/farms").int_at("items.size") == 2
    seen = new_user("aoife", :farmer, farm_id).get("/farms")
    expect seen.int_at("items.size") == 1 and seen.int_at("items.0.id") == farm_id
  })
}

test "a farm shows the day that it's registered for VAT from, until that's set to null" {
  with_server(() => {
    for number in ["101", "102"] { _ = new_farm(number) }
    registered = `{"registered_from":"2026-01-15"}`
    expect admin().put("/farms/2/vat", registered).text_at("registered_from") == "2026-01-15"
    expect admin().put("/farms/3/vat", registered).status() == 404
    for body in [`{}`, `{"registered_from":"2026-02-30"}`] {
      expect admin().put("/farms/2/vat", body).status() == 400
    }

    expect scene.rows_at(admin().get("/farms"), "items", "registered_from")
      == ["null", "2026-01-15"]
    expect admin().put("/farms/2/vat", `{"registered_from":null}`).json_at("registered_from")
      == "null"
  })
}
