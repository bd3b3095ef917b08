import keys { KeyChecks }
import server/scenarios
import ./scene { admin, column, new_user, set_fat_price, with_cooperative }

with scenarios, Keys, KeyChecks = scene.fake_keys()

test "a manager sets a month's price, which farmers can read" {
  with_cooperative(() => {
    for month in ["2027-01", "2027-02"] { set_fat_price(month) }
    set_fat_price("2027-01", 4.5123)
    aoife = new_user("aoife", :farmer, 1)
    expect column(aoife.get("/months"), "id") == ["2027-02", "2027-01"]
    expect aoife.get("/months/2027-01").json_at("price.fat_per_kg") == "4.5123"
    expect aoife.get("/months/2027-03").status() == 404

    negative = `{"protein_per_kg":7,"fat_per_kg":-1,"charge_per_liter":0}`
    expect admin().put("/months/2027-01/price", negative).text_at("field") == "fat_per_kg"
  })
}
