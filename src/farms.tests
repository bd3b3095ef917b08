import keys { KeyChecks }
import server/scenarios { anonymous }
import ./scene { new_farm, admin, with_server }

with scenarios, Keys, KeyChecks = scene.fake_keys()

test "a manager adds a farm, under a supplier number of its own" {
  with_server(() => {
    _ = new_farm("101")
    farm = `{"supplier_number":"102","name":"Ó Súilleabháin"}`
    expect anonymous().post("/farms", farm).status() == 401
    expect admin().post("/farms", farm).text_at("name") == "Ó Súilleabháin"
    expect admin().post("/farms", farm).text_at("code") == "supplier_number_taken"
    expect admin().post("/farms", `{"supplier_number":"103","name":" "}`).status() == 400
  })
}
