import keys { KeyChecks }
import tasks
import server/scenarios
import ./scene {
  admin, answer_of, close_month, collect_standard, column, has_statement, new_user, post_charge,
  rows_at, statement_of, taxed_price, totals_of, with_cooperative,
}

with scenarios, Keys, KeyChecks = scene.fake_keys()

test "a manager makes a charge, which only its own farm's farmer can read" {
  with_cooperative(() => {
    made = post_charge("A", 500, per_month: 200)
    expect made.status() == 201 and post_charge("B", 300, farm_id: 2).json_at("per_month") == "null"
    expect made.body
      == `{"id":1,"farm_id":1,"reference":"A","description":"Feed A","amount":500.00,`
        + `"from_month":"2026-01","per_month":200.00,"is_canceled":false,"taken":0.00,"owed":500.00}`
    expect post_charge("C", 1, farm_id: 4).status() == 404
    expect column(admin().get("/charges"), "reference") == ["A", "B"]
    expect column(admin().get("/charges?farm_id=2"), "reference") == ["B"]

    aoife = new_user("aoife", :farmer, 1)
    expect aoife.get("/charges/1").body == made.body and aoife.get("/charges/2").status() == 404
    expect column(aoife.get("/charges"), "reference") == ["A"]
    expect aoife.get("/charges?farm_id=2").int_at("items.size") == 0
    expect aoife.delete("/charges/1").status() == 403
  })
}

test "a charge's fields are checked" {
  with_cooperative(() => {
    body = `{"reference":"A","description":"Feed","amount":1000000,"from_month":"2026-01","per_month":0.01}`
    for sum in ["0", "-1", "1.005", "1000000.01"] {
      for field in ["1000000", "0.01"] {
        expect admin().post("/farms/1/charges", body.replace(field, sum)).status() == 400
      }
    }

    wrong: List<(Text, Text)> = [
      ("A", "a"),
      ("Feed", ""),
      ("Feed", "é".repeat(101)),
      ("2026-01", "2026-13"),
    ]
    for (field, value) in wrong {
      expect admin().post("/farms/1/charges", body.replace(field, value)).status() == 400
    }

    expect admin().post("/farms/1/charges", body.replace("Feed", "é".repeat(100))).status() == 201
  })
}

test "a reference is given once, even to requests that race, and a cancellation doesn't free it" {
  with_cooperative(() => {
    answers = tasks.map_index(3, task => answer_of(post_charge("A", 500, farm_id: task + 1)))
    expect answers.sorted() == ["201", "reference_taken", "reference_taken"]

    id = admin().get("/charges").int_at("items.0.id")
    for _ in 0..2 { expect admin().delete("/charges/{id}").status() == 204 }
    expect rows_at(admin().get("/charges"), "items", "is_canceled owed") == ["true 0.00"]
    expect answer_of(post_charge("A", 500)) == "reference_taken"
    expect admin().delete("/charges/99").status() == 404
  })
}

// Returns the charges on farm 1's statement.
fn charged_in(month: Str) -> List<Text> {
  rows_at(statement_of(1, month), "charges", "reference taken owed")
}

fn balances() -> List<Text> {
  rows_at(admin().get("/charges"), "items", "reference taken owed")
}

test "charges take turns by their first month and then their id, and don't catch up" {
  with_cooperative(() => {
    _ = post_charge("A", 500, per_month: 200)
    _ = post_charge("B", 300)
    _ = post_charge("C", 50, "2025-12")
    _ = post_charge("D", 20, "2026-04")
    for day in ["2026-01-10", "2026-03-10", "2026-04-10"] { collect_standard(day) }
    for month in 1..=4 { close_month("2026-0{month}", taxed_price) }

    expect charged_in("2026-01") == ["C 50.00 0.00", "A 200.00 300.00", "B 147.08 152.92"]
    expect statement_of(1, "2026-01").json_at("charges.0")
      == `{"charge_id":3,"reference":"C","description":"Feed C","taken":50.00,"owed":0.00}`
    expect totals_of(1, "2026-01", "charges payment carried_forward") == "397.08 0.00 0.00"
    expect not has_statement(1, "2026-02")
    expect charged_in("2026-03") == ["A 200.00 100.00", "B 152.92 0.00"]
    expect totals_of(1, "2026-03", "payment") == "44.16"
    expect charged_in("2026-04") == ["A 100.00 0.00", "D 20.00 0.00"]
    expect totals_of(1, "2026-04", "payment") == "277.08"
    expect balances() == ["A 500.00 0.00", "B 300.00 0.00", "C 50.00 0.00", "D 20.00 0.00"]
  })
}

test "what was taken stays taken when the milk is canceled, and the debt comes before a charge" {
  with_cooperative(() => {
    _ = post_charge("A", 1000)
    for day in ["2026-01-10", "2026-03-10", "2026-03-11"] { collect_standard(day) }
    close_month("2026-01", taxed_price)
    expect charged_in("2026-01") == ["A 397.08 602.92"]

    expect admin().delete("/collections/1").status() == 204
    close_month("2026-02", taxed_price)
    expect totals_of(1, "2026-02", "corrections vat levies charges carried_forward")
      == "-383.33 -17.25 -3.50 0.00 -397.08"
    expect balances() == ["A 397.08 602.92"]

    close_month("2026-03", taxed_price)
    expect totals_of(1, "2026-03", "charges payment carried_forward") == "397.08 0.00 0.00"
    expect balances() == ["A 794.16 205.84"]
  })
}

test "a canceled charge is refunded once, on a statement of its own if need be" {
  with_cooperative(() => {
    collect_standard("2026-01-10")
    _ = post_charge("E", 100)
    _ = post_charge("F", 400)
    close_month("2026-01", taxed_price)
    expect charged_in("2026-01") == ["E 100.00 0.00", "F 297.08 102.92"]
    january = statement_of(1, "2026-01")

    for _ in 0..2 { expect admin().delete("/charges/1").status() == 204 }
    close_month("2026-02", taxed_price)
    expect scene.lines_of(1, "2026-02").is_empty()
    expect charged_in("2026-02") == ["E -100.00 0.00", "F 100.00 2.92"]
    expect totals_of(1, "2026-02", "charges payment") == "0.00 0.00"

    for id in 1..=2 { expect admin().delete("/charges/{id}").status() == 204 }
    expect balances() == ["E 0.00 0.00", "F 397.08 0.00"]
    close_month("2026-03", taxed_price)
    expect charged_in("2026-03") == ["F -397.08 0.00"]
    expect totals_of(1, "2026-03", "charges payment") == "-397.08 397.08"

    close_month("2026-04", taxed_price)
    expect not has_statement(1, "2026-04")
    expect statement_of(1, "2026-01").body == january.body
    for farm_id in 1..=2 {
      expect answer_of(post_charge("E", 100, farm_id: farm_id)) == "reference_taken"
    }
  })
}

test "a statement has its refunds by id and then what it took, for its own farm alone" {
  with_cooperative(() => {
    collect_standard("2026-01-10")
    _ = post_charge("A", 100, "2025-10", per_month: 10)
    _ = post_charge("B", 20, "2025-12")
    _ = post_charge("C", 30, "2025-11")
    _ = post_charge("D", 40, farm_id: 2)
    close_month("2026-01", taxed_price)
    for id in [4, 3, 2] { expect admin().delete("/charges/{id}").status() == 204 }
    close_month("2026-02", taxed_price)
    expect charged_in("2026-02") == ["B -20.00 0.00", "C -30.00 0.00", "A 10.00 80.00"]
    expect new_user("aoife", :farmer, 1).get("/statements/2").body
      == statement_of(1, "2026-02").body
    expect admin().get("/statements?farm_id=2").int_at("items.size") == 0
  })
}

fn send_mend(body: Str) -> scenarios.Reply { admin().patch("/charges/1", body) }

// Mends charge 1, and returns the named fields of the reply.
fn mended(body: Str, fields: Str = "amount per_month taken owed") -> Text {
  reply = send_mend(body)
  expect reply.status() == 200 and reply.body == admin().get("/charges/1").body
  fields.words().map(field => reply.json_at(field)).join(" ")
}

// Closes a month in which farm 1's milk brings €397.08, and returns its charges and its payment.
fn milk_month(month: Str) -> (List<Text>, Text) {
  collect_standard("{month}-10")
  close_month(month, taxed_price)
  (charged_in(month), totals_of(1, month, "payment"))
}

test "a charge that's mended before a close is taken as mended" {
  with_cooperative(() => {
    meal = `{"reference":"A","description":"Meal, 2 tons","amount":300,"from_month":"2026-01"}`
    expect admin().post("/farms/1/charges", meal).int_at("id") == 1
    expect mended(`{"amount":250,"description":"Meal, 1.5 tons"}`, "id reference taken owed")
      == `1 "A" 0.00 250.00`
    expect milk_month("2026-01") == (["A 250.00 0.00"], "147.08")
    expect statement_of(1, "2026-01").text_at("charges.0.description") == "Meal, 1.5 tons"
  })
}

test "a mend's amount is the whole bill, however often it's sent" {
  with_cooperative(() => {
    _ = post_charge("A", 500, per_month: 200)
    expect milk_month("2026-01") == (["A 200.00 300.00"], "197.08")
    for _ in 0..2 {
      expect mended(`{"amount":350}`) == "350.00 200.00 200.00 150.00"
    }

    expect milk_month("2026-02") == (["A 150.00 0.00"], "247.08")
    expect milk_month("2026-03") == ([], "397.08")
  })
}

test "installments can be lowered, and ended" {
  with_cooperative(() => {
    _ = post_charge("A", 1000, per_month: 300)
    expect milk_month("2026-01") == (["A 300.00 700.00"], "97.08")
    expect mended(`{"per_month":100}`) == "1000.00 100.00 300.00 700.00"
    expect milk_month("2026-02") == (["A 100.00 600.00"], "297.08")
    expect mended(`{"per_month":null}`) == "1000.00 null 400.00 600.00"
    expect milk_month("2026-03") == (["A 397.08 202.92"], "0.00")
  })
}

test "a charge that was paid off can owe again, and keeps its turn" {
  with_cooperative(() => {
    _ = post_charge("A", 100)
    _ = post_charge("B", 600)
    expect milk_month("2026-01") == (["A 100.00 0.00", "B 297.08 302.92"], "0.00")
    other = admin().get("/charges/2")
    expect mended(`{"amount":220}`) == "220.00 null 100.00 120.00"
    expect admin().get("/charges/2").body == other.body
    close_month("2026-02", taxed_price)
    expect not has_statement(1, "2026-02")
    expect milk_month("2026-03") == (["A 120.00 0.00", "B 277.08 25.84"], "0.00")
  })
}

test "a mended charge that's canceled is refunded in full, and can't be mended again" {
  with_cooperative(() => {
    _ = post_charge("A", 300, per_month: 100)
    expect milk_month("2026-01") == (["A 100.00 200.00"], "297.08")
    expect mended(`{"amount":400,"per_month":150}`) == "400.00 150.00 100.00 300.00"
    expect milk_month("2026-02") == (["A 150.00 150.00"], "247.08")

    expect admin().delete("/charges/1").status() == 204
    canceled = admin().get("/charges/1")
    for body in [`{"amount":500}`, `{"amount":1}`, `{}`] {
      expect answer_of(send_mend(body)) == "canceled"
    }

    expect admin().get("/charges/1").body == canceled.body
    expect milk_month("2026-03") == (["A -250.00 0.00"], "647.08")
  })
}

test "a mend that's malformed, or isn't a manager's, changes nothing" {
  with_cooperative(() => {
    made = post_charge("A", 300, per_month: 100)
    for body in [
      `{"amount":0}`,
      `{"amount":1.005}`,
      `{"amount":1000000.01}`,
      `{"amount":null}`,
      `{"per_month":0}`,
      `{"per_month":1.005}`,
      `{"per_month":1000000.01}`,
      `{"description":""}`,
      `{"description":" "}`,
      `{"description":null}`,
      `{"reference":"B"}`,
      `{"reference":null}`,
      `{"from_month":"2026-02"}`,
      `{"farm_id":2}`,
      `{"is_canceled":true}`,
      `{"amount":200,"per_month":0}`,
      `{"amount":200,"description":"a\u0000"}`,
    ] {
      expect (body, send_mend(body).status()) == (body, 400)
    }

    expect send_mend(json.object().put("description", "é".repeat(101)).finish()).status() == 400
    for user in [
      new_user("aoife", :farmer, 1),
      new_user("dara", :driver),
      new_user("cian", :creamery),
      new_user("lia", :lab),
    ] {
      expect user.patch("/charges/1", `{"amount":200}`).status() == 403
    }

    expect admin().patch("/charges/99", `{"amount":200}`).status() == 404
    unchanged = send_mend(`{}`)
    expect unchanged.status() == 200 and unchanged.body == made.body
  })
}

test "an amount can be mended down to what was taken, and no further" {
  with_cooperative(() => {
    _ = post_charge("A", 500, per_month: 200)
    expect milk_month("2026-01") == (["A 200.00 300.00"], "197.08")
    before = admin().get("/charges/1")
    expect answer_of(send_mend(`{"amount":199.99,"per_month":5,"description":"Lime"}`))
      == "below_taken"
    expect admin().get("/charges/1").body == before.body
    expect mended(`{"amount":200}`) == "200.00 200.00 200.00 0.00"
    expect milk_month("2026-02") == ([], "397.08")
  })
}

test "a mend changes no statement that's been issued" {
  with_cooperative(() => {
    _ = post_charge("A", 500, per_month: 200)
    _ = milk_month("2026-01")
    january = statement_of(1, "2026-01")
    _ = mended(`{"amount":900,"per_month":50,"description":"Lime"}`)
    _ = milk_month("2026-02")
    _ = mended(`{"description":"Seed"}`)
    expect admin().delete("/charges/1").status() == 204
    close_month("2026-03", taxed_price)

    expect statement_of(1, "2026-01").body == january.body
    expect statement_of(1, "2026-02").text_at("charges.0.description") == "Lime"
    expect statement_of(1, "2026-03").text_at("charges.0.description") == "Seed"
  })
}

test "managers who mend different fields at once don't undo each other" {
  set_time_limit(10m)
  bodies = [`{"amount":400}`, `{"per_month":null}`, `{"description":"Lime"}`]
  with_cooperative(() => {
    _ = post_charge("A", 500, per_month: 200)
    simulate(only: [], () => {
      expect tasks.map_index(bodies.size, task => send_mend(bodies[task]).status())
        == [200, 200, 200]
    })

    expect mended(`{}`, "amount per_month description") == `400.00 null "Lime"`
  })
}
