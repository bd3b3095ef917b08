import keys { KeyChecks }
import server/scenarios
import ./scene {
  admin, close_month, column, lines_of, new_load, new_user, reject, send_result, statement_of,
  with_cooperative,
}

with scenarios, Keys, KeyChecks = scene.fake_keys()

test "a missing test is paid on an estimate, and the late result adds the difference" {
  with_cooperative(() => {
    _ = new_load("2027-01-29", [(1, "S1"), (2, "S2")])
    _ = new_load("2027-01-31", [(1, "S3")])
    _ = new_load("2027-02-01", [(1, "S4")])
    send_result("S1", 4)
    send_result("S2", 6)
    send_result("S4", 5)
    close_month("2027-01")
    expect lines_of(1, "2027-01") == ["collection 1 tested 412.00", "collection 3 estimated 412.00"]
    january = statement_of(1, "2027-01")
    expect january.json_at("lines.1.valuation.estimated_from") == "[1]"
    expect january.json_at("totals.payment") == "824.00"

    send_result("S3", 4.5)
    close_month("2027-02", fat_per_kg: 20)
    expect lines_of(1, "2027-02") == ["collection 4 tested 1030.00", "correction 3 tested 51.50"]
    expect statement_of(1, "2027-02").json_at("totals.payment") == "1081.50"
    expect statement_of(1, "2027-01").body == january.body

    // Farm 2 has nothing new, and farm 3 has never had milk.
    expect column(new_user("brid", :farmer, 2).get("/statements"), "month") == ["2027-01"]
    expect admin().get("/statements?farm_id=3").int_at("items.size") == 0
  })
}

test "on a rejected load, a farm is paid in full once its own sample passes" {
  with_cooperative(() => {
    reject(new_load("2027-01-10", [(1, "S1"), (2, "S2"), (3, "S3")]))
    send_result("S1", 4, passed: true)
    send_result("S2", 4, passed: false)
    send_result("S3", 4)
    close_month("2027-01")
    expect lines_of(1, "2027-01") == ["collection 1 tested 412.00"]
    expect lines_of(2, "2027-01") == ["collection 2 rejected 0.00"]
    expect lines_of(3, "2027-01") == ["collection 3 awaiting_verdict 0.00"]

    send_result("S3", passed: true)
    close_month("2027-02")
    expect lines_of(3, "2027-02") == ["correction 3 tested 412.00"]
  })
}

test "what's taken back from a farm with no milk comes off its next payment" {
  with_cooperative(() => {
    _ = new_load("2026-11-30", [(1, "S1")])
    _ = new_load("2027-02-01", [(1, "S2")])
    for sample in ["S1", "S2"] { send_result(sample, 4) }
    close_month("2026-11")
    send_result("S1", 3)
    for month in ["2026-12", "2027-01", "2027-02"] { close_month(month) }
    expect statement_of(1, "2026-12").json_at("totals.payment") == "0.00"
    expect statement_of(1, "2027-02").json_at("totals") == """
      \{"brought_forward":-103.00,"collections":412.00,"corrections":0.00,"payment":309.00,"carried_forward":0.00}
      """
  })
}
