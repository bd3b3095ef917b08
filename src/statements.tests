import keys { KeyChecks }
import server/scenarios
import ./pricing { Price }
import ./scene {
  admin, close_month, collect_standard, column, has_statement, lines_of, new_load, new_user, reject,
  rows_at, send_result, statement_of, taxed_price, totals_of, untaxed_price, with_cooperative,
}

with scenarios, Keys, KeyChecks = scene.fake_keys()

// Other fields for `lines_of` to show.
const with_sources: Text = "{scene.line_summary} valuation.estimated_from"
const with_vat_and_levy: Text = "kind day amount vat levy"

test "a missing test is paid on an estimate, and the late result adds the difference" {
  with_cooperative(() => {
    _ = new_load("2027-01-29", [(1, "S1"), (2, "S2")])
    _ = new_load("2027-01-31", [(1, "S3")])
    _ = new_load("2027-02-01", [(1, "S4")])
    send_result("S1", 4)
    send_result("S2", 6)
    send_result("S4", 5)
    close_month("2027-01")
    expect lines_of(1, "2027-01") == ["collection 1 tested 412.00", "collection 3 estimated 412.00"]
    january = statement_of(1, "2027-01")
    expect january.json_at("lines.1.valuation.estimated_from") == "[1]"
    expect january.json_at("totals.payment") == "824.00"

    send_result("S3", 4.5)
    close_month("2027-02", Price { ..scene.fat_only_price, fat_per_kg: 20 })
    expect lines_of(1, "2027-02") == ["collection 4 tested 1030.00", "correction 3 tested 51.50"]
    expect statement_of(1, "2027-02").json_at("totals.payment") == "1081.50"
    expect statement_of(1, "2027-01").body == january.body

    // Farm 2 has nothing new, and farm 3 has never had milk.
    expect column(new_user("brid", :farmer, 2).get("/statements"), "month") == ["2027-01"]
    expect admin().get("/statements?farm_id=3").int_at("items.size") == 0
  })
}

test "on a rejected load, a farm is paid in full once its own sample passes" {
  with_cooperative(() => {
    reject(new_load("2027-01-10", [(1, "S1"), (2, "S2"), (3, "S3")]))
    send_result("S1", 4, passed: true)
    send_result("S2", 4, passed: false)
    send_result("S3", 4)
    close_month("2027-01")
    expect lines_of(1, "2027-01") == ["collection 1 tested 412.00"]
    expect lines_of(2, "2027-01") == ["collection 2 rejected 0.00"]
    expect lines_of(3, "2027-01") == ["collection 3 awaiting_verdict 0.00"]

    send_result("S3", passed: true)
    close_month("2027-02")
    expect lines_of(3, "2027-02") == ["correction 3 tested 412.00"]
  })
}

test "what's taken back from a farm with no milk comes off its next payment" {
  with_cooperative(() => {
    _ = new_load("2026-11-30", [(1, "S1")])
    _ = new_load("2027-02-01", [(1, "S2")])
    for sample in ["S1", "S2"] { send_result(sample, 4) }
    close_month("2026-11")
    send_result("S1", 3)
    for month in ["2026-12", "2027-01", "2027-02"] { close_month(month) }
    expect statement_of(1, "2026-12").json_at("totals.payment") == "0.00"
    expect statement_of(1, "2027-02").json_at("totals") == """
      \{"brought_forward":-103.00,"collections":412.00,"corrections":0.00,"vat":0.00,"levies":0.00,"charges":0.00,"payment":309.00,"carried_forward":0.00}
      """
  })
}

// Each is one of farm 1's collections, and has its day for a barcode.
fn collect_on(days: [Str]) {
  for day in days { _ = new_load(day, [(1, day)]) }
}

// Collection 1 is the farm's last before it dries off, and is rich.
fn with_dry_december(scene: fn()) {
  with_cooperative(() => {
    collect_on(["2025-11-28"])
    send_result("2025-11-28", 6, protein: 4.2)
    close_month("2025-11", untaxed_price)
    expect lines_of(1, "2025-11", with_sources) == ["collection 1 tested 540.92 []"]
    close_month("2025-12", untaxed_price)
    expect admin().get("/statements?month=2025-12").int_at("items.size") == 0
    scene()
  })
}

test "an estimate on last autumn's test moves to a nearer one when that comes" {
  with_dry_december(() => {
    collect_on(["2026-01-29", "2026-01-31"])
    close_month("2026-01", untaxed_price)
    expect lines_of(1, "2026-01", with_sources)
      == ["collection 2 estimated 540.92 [1]", "collection 3 estimated 540.92 [1]"]
    january = statement_of(1, "2026-01")

    send_result("2026-01-31", 4, protein: 3.3)
    close_month("2026-02", untaxed_price)
    expect lines_of(1, "2026-02", with_sources)
      == ["correction 2 estimated -157.59 [3]", "correction 3 tested -157.59 []"]
    february = statement_of(1, "2026-02")
    expect february.json_at("totals.payment") == "0.00"
    expect february.json_at("totals.carried_forward") == "-315.18"
    expect statement_of(1, "2026-01").body == january.body
    close_month("2026-03", untaxed_price)
    expect admin().get("/statements?month=2026-03").int_at("items.size") == 0
  })
}

test "a stand-in moves to the farm's recent tests, and then keeps them" {
  with_dry_december(() => {
    collect_on(["2026-01-25", "2026-01-27", "2026-01-31"])
    close_month("2026-01", untaxed_price)
    expect lines_of(1, "2026-01", with_sources) == [
      "collection 2 estimated 540.92 [1]",
      "collection 3 estimated 540.92 [1]",
      "collection 4 estimated 540.92 [1]",
    ]

    send_result("2026-01-25", 4, protein: 3.3)
    collect_on(["2026-02-01"])
    send_result("2026-02-01", 5, protein: 3.3)
    close_month("2026-02", untaxed_price)
    expect lines_of(1, "2026-02", with_sources) == [
      "collection 5 tested 429.68 []",
      "correction 2 tested -157.59 []",
      "correction 3 estimated -157.59 [2]",
      "correction 4 estimated -157.59 [2]",
    ]

    send_result("2026-01-27", 4.4, protein: 3.3)
    close_month("2026-03", untaxed_price)
    expect lines_of(1, "2026-03", with_sources) == ["correction 3 tested 18.54 []"]
  })
}

test "an estimate keeps a test from 29 days before, but not one from 30" {
  with_cooperative(() => {
    collect_on(["2026-01-01", "2026-01-20", "2026-01-30", "2026-01-31"])
    send_result("2026-01-01", 4, protein: 3.3)
    close_month("2026-01", untaxed_price)
    expect lines_of(1, "2026-01", with_sources) == [
      "collection 1 tested 383.33 []",
      "collection 2 estimated 383.33 [1]",
      "collection 3 estimated 383.33 [1]",
      "collection 4 estimated 383.33 [1]",
    ]

    send_result("2026-01-20", 4.4, protein: 3.3)
    close_month("2026-02", untaxed_price)
    expect lines_of(1, "2026-02", with_sources)
      == ["correction 2 tested 18.54 []", "correction 4 estimated 18.54 [2]"]
  })
}

test "a stand-in that moves to a test with the same figures has a correction of €0" {
  with_dry_december(() => {
    collect_on(["2026-01-29", "2026-01-31"])
    close_month("2026-01", untaxed_price)
    send_result("2026-01-31", 6, protein: 4.2)
    close_month("2026-02", untaxed_price)
    expect lines_of(1, "2026-02", with_sources)
      == ["correction 2 estimated 0.00 [3]", "correction 3 tested 0.00 []"]
  })
}

test "a late result corrects VAT at the rate for the month of collection" {
  with_cooperative(() => {
    collect_standard("2025-12-30")
    collect_on(["2025-12-31"])
    close_month("2025-12", Price { ..taxed_price, vat_percent: 5.1 })
    expect totals_of(1, "2025-12", "collections vat levies payment") == "766.66 39.10 7.00 798.76"

    send_result("2025-12-31", 4.4, protein: 3.3)
    close_month("2026-01", taxed_price)
    expect lines_of(1, "2026-01", with_vat_and_levy) == ["correction 2025-12-31 18.54 0.95 0.00"]
    expect totals_of(1, "2026-01", "payment") == "19.49"
    expect scene.fields_at(statement_of(1, "2026-01"), "lines.0.valuation", "value vat levy")
      == "401.87 20.50 3.50"
  })
}

test "only milk that's paid for has VAT and a levy" {
  with_cooperative(() => {
    reject(new_load("2026-01-10", [(1, "S1"), (2, "S2"), (3, "S3")]))
    accepted = new_load("2026-01-10", [])
    expect scene.post_collection(admin(), accepted, scene.new_farm("104"), 1010, "S4").status()
      == 201
    scene.accept(accepted, 1010)
    for sample in ["S1", "S2", "S3", "S4"] { send_result(sample, 4, protein: 3.3) }
    send_result("S1", passed: true)
    send_result("S2", passed: false)
    close_month("2026-01", taxed_price)
    expect [1, 2, 3, 4].map(farm => totals_of(farm, "2026-01", "collections vat levies payment"))
      == [
        "383.33 17.25 3.50 397.08",
        "0.00 0.00 0.00 0.00",
        "0.00 0.00 0.00 0.00",
        "387.16 17.42 3.54 401.04",
      ]

    expect admin().post("/collections/3/release", "").status() == 200
    close_month("2026-02", taxed_price)
    expect totals_of(3, "2026-02", "payment") == "397.08"
  })
}

test "a new levy or VAT rate for a closed month is a correction only if it changes a cent" {
  with_cooperative(() => {
    collect_standard("2026-01-10")
    close_month("2026-01", taxed_price)
    scene.set_price("2026-01", Price { ..taxed_price, vat_percent: 5.1 })
    close_month("2026-02", taxed_price)
    expect lines_of(1, "2026-02", with_vat_and_levy) == ["correction 2026-01-10 0.00 2.30 0.00"]

    expect admin().patch("/collections/1", `{"liters":1}`).status() == 200
    close_month("2026-03", taxed_price)
    expect lines_of(1, "2026-03", with_vat_and_levy)
      == ["correction 2026-01-10 -382.95 -19.53 -3.50"]
    scene.set_price("2026-01", Price { ..taxed_price, levy_per_liter: 0.0045 })
    close_month("2026-04", taxed_price)
    expect not has_statement(1, "2026-04")
  })
}

test "a VAT registration and a new levy each correct milk that's already on a statement" {
  with_cooperative(() => {
    for day in ["2026-01-14", "2026-01-15"] { collect_standard(day) }
    collect_standard("2026-01-15", farm_id: 2)
    close_month("2026-01", taxed_price)
    expect totals_of(1, "2026-01", "payment") == "794.16"

    expect admin().put("/farms/1/vat", `{"registered_from":"2026-01-15"}`).status() == 200
    close_month("2026-02", taxed_price)
    expect lines_of(1, "2026-02", with_vat_and_levy) == ["correction 2026-01-15 0.00 -17.25 0.00"]
    expect totals_of(1, "2026-02", "payment carried_forward") == "0.00 -17.25"
    expect not has_statement(2, "2026-02")

    expect admin().put("/farms/1/vat", `{"registered_from":null}`).status() == 200
    close_month("2026-03", taxed_price)
    expect lines_of(1, "2026-03", with_vat_and_levy) == ["correction 2026-01-15 0.00 17.25 0.00"]
    expect totals_of(1, "2026-03", "payment carried_forward") == "0.00 0.00"

    old_fields = `{"protein_per_kg":7,"fat_per_kg":4.5,"charge_per_liter":0.04`
    expect admin().put("/months/2026-01/price", old_fields + `}`).status() == 200
    close_month("2026-04", taxed_price)
    expect not has_statement(1, "2026-04")

    expect admin().put("/months/2026-01/price", old_fields + `,"levy_per_liter":0.0045}`).status()
      == 200
    close_month("2026-05", taxed_price)
    expect lines_of(1, "2026-05", with_vat_and_levy)
      == ["correction 2026-01-14 0.00 0.00 1.00", "correction 2026-01-15 0.00 0.00 1.00"]
    expect totals_of(1, "2026-05", "payment carried_forward") == "0.00 -2.00"
  })
}

// Farms 1 and 2 each have three collections in January, and 1's are numbered 1 to 3. Each farm's
// third was estimated from its first. Then both second samples came back thin, and farm 1's third
// load was rejected.
fn with_estimate_rejected(scene: fn()) {
  with_cooperative(() => {
    for farm_id in 1..=2 {
      collect_standard("2026-01-10", farm_id)
      _ = new_load("2026-01-12", [(farm_id, "SECOND-{farm_id}")])
      _ = new_load("2026-01-14", [(farm_id, "THIRD-{farm_id}")])
    }

    close_month("2026-01", taxed_price)
    expect [1, 2].map(farm_id => totals_of(farm_id, "2026-01", "payment")) == ["1191.24", "1191.24"]
    reject(3)
    for farm_id in 1..=2 { send_result("SECOND-{farm_id}", 3, protein: 3) }
    scene()
  })
}

type Clearing = passes | is_released | fails_and_then_passes | load_is_accepted

test "milk that was held or rejected is paid again on the estimate that it had" {
  clearing = each(Clearing.all)
  with_estimate_rejected(() => {
    has_failed = clearing == :fails_and_then_passes
    if has_failed { send_result("THIRD-1", passed: false) }
    close_month("2026-02", taxed_price)
    withheld = if has_failed { "rejected" } else { "awaiting_verdict" }
    expect lines_of(1, "2026-02", with_sources)
      == ["correction 2 tested -67.98 []", "correction 3 {withheld} -383.33 []"]
    expect lines_of(2, "2026-02") == ["correction 5 tested -67.98"]
    expect [1, 2].map(farm_id => totals_of(farm_id, "2026-02", "carried_forward"))
      == ["-468.12", "-71.04"]

    match clearing {
      :passes | :fails_and_then_passes => send_result("THIRD-1", passed: true)
      :is_released => expect admin().post("/collections/3/release", "").status() == 200
      :load_is_accepted => scene.accept(3, 1000)
    }

    send_result("THIRD-2", passed: true)
    close_month("2026-03", taxed_price)
    expect lines_of(1, "2026-03", with_sources) == ["correction 3 estimated 383.33 [1]"]
    expect totals_of(1, "2026-03", "carried_forward") == "-71.04"
    expect not has_statement(2, "2026-03")
  })
}

test "held milk is estimated afresh if the test that it was paid on is withdrawn" {
  with_estimate_rejected(() => {
    close_month("2026-02", taxed_price)
    expect admin().delete("/results/1-2026-01-10").status() == 204
    send_result("THIRD-1", passed: true)
    close_month("2026-03", taxed_price)
    expect lines_of(1, "2026-03", with_sources)
      == ["correction 1 estimated -67.98 [2]", "correction 3 estimated 315.35 [2]"]
  })
}

test "a release counts again once a failed result is withdrawn" {
  with_cooperative(() => {
    collect_standard("2026-01-10")
    reject(new_load("2026-01-12", [(1, "B")]))
    expect admin().post("/collections/2/release", "").status() == 200
    close_month("2026-01", taxed_price)
    expect totals_of(1, "2026-01", "payment") == "794.16"

    send_result("B", passed: false)
    close_month("2026-02", taxed_price)
    expect lines_of(1, "2026-02") == ["correction 2 rejected -383.33"]
    expect totals_of(1, "2026-02", "carried_forward") == "-397.08"

    expect admin().delete("/results/B").status() == 204
    close_month("2026-03", taxed_price)
    expect lines_of(1, "2026-03", with_sources) == ["correction 2 estimated 383.33 [1]"]
    expect totals_of(1, "2026-03", "payment carried_forward") == "0.00 0.00"
  })
}

test "the test of milk that's waiting for a verdict counts toward estimates until it fails" {
  with_cooperative(() => {
    reject(new_load("2026-01-10", [(1, "A")]))
    send_result("A", 2, protein: 2)
    collect_on(["2026-01-12"])
    close_month("2026-01", taxed_price)
    expect lines_of(1, "2026-01", with_sources)
      == ["collection 1 awaiting_verdict 0.00 []", "collection 2 estimated 196.90 [1]"]
    expect totals_of(1, "2026-01", "payment") == "202.26"

    send_result("A", passed: false)
    close_month("2026-02", taxed_price)
    expect lines_of(1, "2026-02")
      == ["correction 1 rejected 0.00", "correction 2 awaiting_test -196.90"]
    expect totals_of(1, "2026-02", "carried_forward") == "-202.26"
  })
}

test "a canceled collection that an estimate names is kept, and stated once" {
  with_cooperative(() => {
    collect_on(["2026-10-31"])
    collect_standard("2026-11-02")
    collect_on(["2026-11-04"])
    close_month("2026-10", taxed_price)
    expect lines_of(1, "2026-10", with_sources) == ["collection 1 estimated 383.33 [2]"]
    expect totals_of(1, "2026-10", "payment") == "397.08"

    for id in [2, 3] { expect admin().delete("/collections/{id}").status() == 204 }
    aoife = new_user("aoife", :farmer, 1)
    expect aoife.get("/collections/2").status() == 200
    expect aoife.get("/collections/2").int_at("liters") == 0
    expect aoife.get("/collections/3").status() == 404

    close_month("2026-11", taxed_price)
    expect lines_of(1, "2026-11")
      == ["collection 2 canceled 0.00", "correction 1 awaiting_test -383.33"]
    expect totals_of(1, "2026-11", "payment carried_forward") == "0.00 -397.08"
    close_month("2026-12", taxed_price)
    expect not has_statement(1, "2026-12")
  })
}
