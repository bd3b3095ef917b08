import keys { KeyChecks }
import tasks
import server/scenarios
import ./scene {
  admin, answer_of, close_at_full_price, collect_standard, column, has_statement, new_user,
  post_charge, rows_at, statement_of, totals_of, with_cooperative,
}

with scenarios, Keys, KeyChecks = scene.fake_keys()

test "a manager makes a charge, which only its own farm's farmer can read" {
  with_cooperative(() => {
    made = post_charge("A", 500, per_month: 200)
    expect made.status() == 201 and post_charge("B", 300, farm_id: 2).json_at("per_month") == "null"
    expect made.body
      == `{"id":1,"farm_id":1,"reference":"A","description":"Feed A","amount":500.00,`
        + `"from_month":"2026-01","per_month":200.00,"is_canceled":false,"taken":0.00,"owed":500.00}`
    expect post_charge("C", 1, farm_id: 4).status() == 404
    expect column(admin().get("/charges"), "reference") == ["A", "B"]
    expect column(admin().get("/charges?farm_id=2"), "reference") == ["B"]

    aoife = new_user("aoife", :farmer, 1)
    expect aoife.get("/charges/1").body == made.body and aoife.get("/charges/2").status() == 404
    expect column(aoife.get("/charges"), "reference") == ["A"]
    expect aoife.get("/charges?farm_id=2").int_at("items.size") == 0
    expect aoife.delete("/charges/1").status() == 403
  })
}

test "a charge's fields are checked" {
  with_cooperative(() => {
    body = `{"reference":"A","description":"Feed","amount":1000000,"from_month":"2026-01","per_month":0.01}`
    for sum in ["0", "-1", "1.005", "1000000.01"] {
      for field in ["1000000", "0.01"] {
        expect admin().post("/farms/1/charges", body.replace(field, sum)).status() == 400
      }
    }

    wrong: List<(Text, Text)> = [
      ("A", "a"),
      ("Feed", ""),
      ("Feed", "é".repeat(101)),
      ("2026-01", "2026-13"),
    ]
    for (field, value) in wrong {
      expect admin().post("/farms/1/charges", body.replace(field, value)).status() == 400
    }

    expect admin().post("/farms/1/charges", body.replace("Feed", "é".repeat(100))).status() == 201
  })
}

test "a reference is given once, even to requests that race, and a cancellation doesn't free it" {
  with_cooperative(() => {
    answers = tasks.map_index(3, task => answer_of(post_charge("A", 500, farm_id: task + 1)))
    expect answers.sorted() == ["201", "reference_taken", "reference_taken"]

    id = admin().get("/charges").int_at("items.0.id")
    for _ in 0..2 { expect admin().delete("/charges/{id}").status() == 204 }
    expect rows_at(admin().get("/charges"), "items", "is_canceled owed") == ["true 0.00"]
    expect answer_of(post_charge("A", 500)) == "reference_taken"
    expect admin().delete("/charges/99").status() == 404
  })
}

// Returns the charges on farm 1's statement.
fn charged_in(month: Str) -> List<Text> {
  rows_at(statement_of(1, month), "charges", "reference taken owed")
}

fn balances() -> List<Text> {
  rows_at(admin().get("/charges"), "items", "reference taken owed")
}

test "charges take turns by their first month and then their id, and don't catch up" {
  with_cooperative(() => {
    _ = post_charge("A", 500, per_month: 200)
    _ = post_charge("B", 300)
    _ = post_charge("C", 50, "2025-12")
    _ = post_charge("D", 20, "2026-04")
    for day in ["2026-01-10", "2026-03-10", "2026-04-10"] { collect_standard(day) }
    for month in 1..=4 { close_at_full_price("2026-0{month}") }

    expect charged_in("2026-01") == ["C 50.00 0.00", "A 200.00 300.00", "B 147.08 152.92"]
    expect statement_of(1, "2026-01").json_at("charges.0")
      == `{"charge_id":3,"reference":"C","description":"Feed C","taken":50.00,"owed":0.00}`
    expect totals_of(1, "2026-01", "charges payment carried_forward") == "397.08 0.00 0.00"
    expect not has_statement(1, "2026-02")
    expect charged_in("2026-03") == ["A 200.00 100.00", "B 152.92 0.00"]
    expect totals_of(1, "2026-03", "payment") == "44.16"
    expect charged_in("2026-04") == ["A 100.00 0.00", "D 20.00 0.00"]
    expect totals_of(1, "2026-04", "payment") == "277.08"
    expect balances() == ["A 500.00 0.00", "B 300.00 0.00", "C 50.00 0.00", "D 20.00 0.00"]
  })
}

test "what was taken stays taken when the milk is canceled, and the debt comes before a charge" {
  with_cooperative(() => {
    _ = post_charge("A", 1000)
    for day in ["2026-01-10", "2026-03-10", "2026-03-11"] { collect_standard(day) }
    close_at_full_price("2026-01")
    expect charged_in("2026-01") == ["A 397.08 602.92"]

    expect admin().delete("/collections/1").status() == 204
    close_at_full_price("2026-02")
    expect totals_of(1, "2026-02", "corrections vat levies charges carried_forward")
      == "-383.33 -17.25 -3.50 0.00 -397.08"
    expect balances() == ["A 397.08 602.92"]

    close_at_full_price("2026-03")
    expect totals_of(1, "2026-03", "charges payment carried_forward") == "397.08 0.00 0.00"
    expect balances() == ["A 794.16 205.84"]
  })
}

test "a canceled charge is refunded once, on a statement of its own if need be" {
  with_cooperative(() => {
    collect_standard("2026-01-10")
    _ = post_charge("E", 100)
    _ = post_charge("F", 400)
    close_at_full_price("2026-01")
    expect charged_in("2026-01") == ["E 100.00 0.00", "F 297.08 102.92"]
    january = statement_of(1, "2026-01")

    for _ in 0..2 { expect admin().delete("/charges/1").status() == 204 }
    close_at_full_price("2026-02")
    expect scene.lines_of(1, "2026-02").is_empty()
    expect charged_in("2026-02") == ["E -100.00 0.00", "F 100.00 2.92"]
    expect totals_of(1, "2026-02", "charges payment") == "0.00 0.00"

    for id in 1..=2 { expect admin().delete("/charges/{id}").status() == 204 }
    expect balances() == ["E 0.00 0.00", "F 397.08 0.00"]
    close_at_full_price("2026-03")
    expect charged_in("2026-03") == ["F -397.08 0.00"]
    expect totals_of(1, "2026-03", "charges payment") == "-397.08 397.08"

    close_at_full_price("2026-04")
    expect not has_statement(1, "2026-04")
    expect statement_of(1, "2026-01").body == january.body
    for farm_id in 1..=2 {
      expect answer_of(post_charge("E", 100, farm_id: farm_id)) == "reference_taken"
    }
  })
}

test "a statement has its refunds by id and then what it took, for its own farm alone" {
  with_cooperative(() => {
    collect_standard("2026-01-10")
    _ = post_charge("A", 100, "2025-10", per_month: 10)
    _ = post_charge("B", 20, "2025-12")
    _ = post_charge("C", 30, "2025-11")
    _ = post_charge("D", 40, farm_id: 2)
    close_at_full_price("2026-01")
    for id in [4, 3, 2] { expect admin().delete("/charges/{id}").status() == 204 }
    close_at_full_price("2026-02")
    expect charged_in("2026-02") == ["B -20.00 0.00", "C -30.00 0.00", "A 10.00 80.00"]
    expect new_user("aoife", :farmer, 1).get("/statements/2").body
      == statement_of(1, "2026-02").body
    expect admin().get("/statements?farm_id=2").int_at("items.size") == 0
  })
}
