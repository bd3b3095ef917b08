import keys { KeyChecks }
import server/scenarios
import ./scene {
  admin, close_month, close_month_at, column, lines_of, new_load, new_user, reject, send_result,
  statement_of, usual_price, with_cooperative,
}

with scenarios, Keys, KeyChecks = scene.fake_keys()

test "a missing test is paid on an estimate, and the late result adds the difference" {
  with_cooperative(() => {
    _ = new_load("2027-01-29", [(1, "S1"), (2, "S2")])
    _ = new_load("2027-01-31", [(1, "S3")])
    _ = new_load("2027-02-01", [(1, "S4")])
    send_result("S1", 4)
    send_result("S2", 6)
    send_result("S4", 5)
    close_month("2027-01")
    expect lines_of(1, "2027-01") == ["collection 1 tested 412.00", "collection 3 estimated 412.00"]
    january = statement_of(1, "2027-01")
    expect january.json_at("lines.1.valuation.estimated_from") == "[1]"
    expect january.json_at("totals.payment") == "824.00"

    send_result("S3", 4.5)
    close_month("2027-02", fat_per_kg: 20)
    expect lines_of(1, "2027-02") == ["collection 4 tested 1030.00", "correction 3 tested 51.50"]
    expect statement_of(1, "2027-02").json_at("totals.payment") == "1081.50"
    expect statement_of(1, "2027-01").body == january.body

    // Farm 2 has nothing new, and farm 3 has never had milk.
    expect column(new_user("brid", :farmer, 2).get("/statements"), "month") == ["2027-01"]
    expect admin().get("/statements?farm_id=3").int_at("items.size") == 0
  })
}

test "on a rejected load, a farm is paid in full once its own sample passes" {
  with_cooperative(() => {
    reject(new_load("2027-01-10", [(1, "S1"), (2, "S2"), (3, "S3")]))
    send_result("S1", 4, passed: true)
    send_result("S2", 4, passed: false)
    send_result("S3", 4)
    close_month("2027-01")
    expect lines_of(1, "2027-01") == ["collection 1 tested 412.00"]
    expect lines_of(2, "2027-01") == ["collection 2 rejected 0.00"]
    expect lines_of(3, "2027-01") == ["collection 3 awaiting_verdict 0.00"]

    send_result("S3", passed: true)
    close_month("2027-02")
    expect lines_of(3, "2027-02") == ["correction 3 tested 412.00"]
  })
}

test "what's taken back from a farm with no milk comes off its next payment" {
  with_cooperative(() => {
    _ = new_load("2026-11-30", [(1, "S1")])
    _ = new_load("2027-02-01", [(1, "S2")])
    for sample in ["S1", "S2"] { send_result(sample, 4) }
    close_month("2026-11")
    send_result("S1", 3)
    for month in ["2026-12", "2027-01", "2027-02"] { close_month(month) }
    expect statement_of(1, "2026-12").json_at("totals.payment") == "0.00"
    expect statement_of(1, "2027-02").json_at("totals") == """
      \{"brought_forward":-103.00,"collections":412.00,"corrections":0.00,"payment":309.00,"carried_forward":0.00}
      """
  })
}

// Each is one of farm 1's collections, and has its day for a barcode.
fn collect_on(days: [Str]) {
  for day in days { _ = new_load(day, [(1, day)]) }
}

// Closes the month, and returns farm 1's lines, with the collections that each is estimated from.
fn lines_at_close(month: Str) -> List<Text> {
  close_month_at(month, usual_price)
  if admin().get("/statements?month={month}").int_at("items.size") == 0 { return [] }
  statement = statement_of(1, month)
  var lines = lines_of(1, month)
  for at, edit line in lines {
    line.add(" {statement.json_at("lines.{at}.valuation.estimated_from")}")
  }

  lines
}

// Collection 1 is the farm's last before it dries off, and is rich.
fn with_dry_december(scene: fn()) {
  with_cooperative(() => {
    collect_on(["2025-11-28"])
    send_result("2025-11-28", 6, protein: 4.2)
    expect lines_at_close("2025-11") == ["collection 1 tested 540.92 []"]
    expect lines_at_close("2025-12").is_empty()
    scene()
  })
}

test "an estimate on last autumn's test moves to a nearer one when that comes" {
  with_dry_december(() => {
    collect_on(["2026-01-29", "2026-01-31"])
    expect lines_at_close("2026-01")
      == ["collection 2 estimated 540.92 [1]", "collection 3 estimated 540.92 [1]"]
    january = statement_of(1, "2026-01")

    send_result("2026-01-31", 4, protein: 3.3)
    expect lines_at_close("2026-02")
      == ["correction 2 estimated -157.59 [3]", "correction 3 tested -157.59 []"]
    february = statement_of(1, "2026-02")
    expect february.json_at("totals.payment") == "0.00"
    expect february.json_at("totals.carried_forward") == "-315.18"
    expect statement_of(1, "2026-01").body == january.body
    expect lines_at_close("2026-03").is_empty()
  })
}

test "a stand-in moves to the farm's recent tests, and then keeps them" {
  with_dry_december(() => {
    collect_on(["2026-01-25", "2026-01-27", "2026-01-31"])
    expect lines_at_close("2026-01") == [
      "collection 2 estimated 540.92 [1]",
      "collection 3 estimated 540.92 [1]",
      "collection 4 estimated 540.92 [1]",
    ]

    send_result("2026-01-25", 4, protein: 3.3)
    collect_on(["2026-02-01"])
    send_result("2026-02-01", 5, protein: 3.3)
    expect lines_at_close("2026-02") == [
      "collection 5 tested 429.68 []",
      "correction 2 tested -157.59 []",
      "correction 3 estimated -157.59 [2]",
      "correction 4 estimated -157.59 [2]",
    ]

    send_result("2026-01-27", 4.4, protein: 3.3)
    expect lines_at_close("2026-03") == ["correction 3 tested 18.54 []"]
  })
}

test "an estimate keeps a test from 29 days before, but not one from 30" {
  with_cooperative(() => {
    collect_on(["2026-01-01", "2026-01-20", "2026-01-30", "2026-01-31"])
    send_result("2026-01-01", 4, protein: 3.3)
    expect lines_at_close("2026-01") == [
      "collection 1 tested 383.33 []",
      "collection 2 estimated 383.33 [1]",
      "collection 3 estimated 383.33 [1]",
      "collection 4 estimated 383.33 [1]",
    ]

    send_result("2026-01-20", 4.4, protein: 3.3)
    expect lines_at_close("2026-02")
      == ["correction 2 tested 18.54 []", "correction 4 estimated 18.54 [2]"]
  })
}

test "a stand-in that moves to a test with the same figures has a correction of €0" {
  with_dry_december(() => {
    collect_on(["2026-01-29", "2026-01-31"])
    close_month_at("2026-01", usual_price)
    send_result("2026-01-31", 6, protein: 4.2)
    expect lines_at_close("2026-02")
      == ["correction 2 estimated 0.00 [3]", "correction 3 tested 0.00 []"]
  })
}
