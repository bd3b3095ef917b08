import keys { KeyChecks }
import server/scenarios
import ./scene { admin, answer_of, close_month, rows_at, taxed_price, with_cooperative }

with scenarios, Keys, KeyChecks = scene.fake_keys()

test "the bank's list waits until every farm has been issued" {
  with_cooperative(() => {
    scene.collect_standard("2026-01-10", farm_id: 2)
    path = "/months/2026-01/payments"
    expect answer_of(admin().get(path)) == "not_issued"
    scene.set_price("2026-01", scene.taxed_price)
    expect answer_of(admin().get(path)) == "not_issued"
    expect scene.post_close("2026-01").status() == 202
    expect answer_of(admin().get(path)) == "not_issued"

    scene.await_statements("2026-01")
    expect admin().get(path).json_at("items")
      == `[{"farm_id":2,"supplier_number":"102","name":"Farm 102","statement_id":1,"payment":397.08}]`
  })
}

test "the bank's list has the payments above €0, and the month's total on every page" {
  set_time_limit(10m)
  with_cooperative(() => {
    load_id = scene.new_load("2026-01-10", [])
    for farm_id in 1..=250 {
      if farm_id > 3 { expect scene.new_farm("10{farm_id}") == farm_id }
      expect scene.post_collection(admin(), load_id, farm_id, 1000, "S{farm_id}").status() == 201
      scene.send_result("S{farm_id}", 4, protein: 3.3)
    }

    _ = scene.post_charge("A", 500)
    expect answer_of(admin().get("/months/2026-01/payments")) == "not_issued"
    for month in ["2026-01", "2026-02"] { close_month(month, taxed_price) }

    first = admin().get("/months/2026-01/payments")
    second = admin().get("/months/2026-01/payments?after={first.text_at("next")}")
    expect rows_at(first, "items", "farm_id payment")
      == List.filled_by(200, at => "{at + 2} 397.08")
    expect rows_at(second, "items", "farm_id payment")
      == List.filled_by(49, at => "{at + 202} 397.08")
    expect first.json_at("total") == "98872.92" and second.json_at("total") == "98872.92"

    empty = admin().get("/statements?month=2026-02").body
    expect admin().get("/months/2026-02/payments").body == empty.replace(`}`, `,"total":0.00}`)
  })
}
