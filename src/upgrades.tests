// Each test starts today's server on a database that an earlier release left, and so upgrades it.
import format { Flat }
import keys { KeyChecks }
import sql
import server/db { Schema }
import server/scenarios
import server/test_db
import ./database { Migrations }
import ./main
import ./pricing { Percent, Price }
import ./rows { DeductionRow, LineRow, StatementRow, outcome_of }
import ./scene {
  admin, close_month, fat_only_price, lines_of, rows_at, send_result, statement_of, taxed_price,
  untaxed_price, with_token,
}

with scenarios, Keys, KeyChecks = scene.fake_keys()

// Each is named for what the next release added. It ran the first `step_count` of today's steps,
// which end with the one in its comment.
table Release              | step_count: Size {
  before_rules_on_closing  | 20  // line_is_kept
  before_admin_token_rule  | 35  // constrain_line_kinds
  before_withdrawn_dockets | 36  // admin_has_no_stored_token
  before_levies_and_vat    | 39  // deleted_docket_is_withdrawn
  before_charge_mends      | 62  // canceled_charge_is_refunded
  before_held_estimates    | 69  // the drop of charge_is_only_canceled
}

// The scene adds that release's rows, and then calls `upgrade`.
fn with_database_from(release: Release, scene: fn()) {
  steps = Migrations.steps[..release.step_count]
  test_db.run(main.main, steps, autostart: false, settings: ["PORT=8090"], scene: scene)
}

// On the simulated network, many migrations take longer than `scenarios.start` would wait.
fn upgrade() {
  _server = scenarios.start_command("")
  scenarios.wait(30s)
}

fn save(statements: [Sql]) { expect outcome_of(statements) == "saved" }

// Call this before there's a farm, which would have to be listed as due.
fn add_closed_months(months: [Str], price: Price) {
  save([
    """
      insert into month (id, protein_per_kg, fat_per_kg, charge_per_liter)
      select unnest({months}::text[]), {price.protein_per_kg}, {price.fat_per_kg},
        {price.charge_per_liter}
      """,
  ])
  save(["update month set is_closed = true"])
}

fn add_farm_and_tanker() {
  save([
    "insert into farm (supplier_number, name) values ('101', 'Farm')",
    "insert into tanker (registration) values ('T1')",
  ])
}

// It has a load of its own. Account 1 is the admin's.
fn add_collection(day: Str, sample: Str, driver_id: Int = 1) {
  save([
    "insert into load (tanker_id, driver_id, day) values (1, {driver_id}, {day}::date)",
    """
      insert into collection (load_id, farm_id, liters, sample)
      select max(id), 1, 1000, {sample} from load
      """,
  ])
}

fn add_test(sample: Str, fat: Percent, protein: Percent) {
  save([
    "insert into lab_result (sample, passed, fat, protein) values ({sample}, true, {fat}, {protein})",
  ])
}

fn add_statement(statement: StatementRow, lines: [LineRow], deductions: [DeductionRow] = []) {
  var inserts: List<Sql> = [statement.insert(), "select setval('statement_id_seq', {statement.id})"]
  for line in lines { inserts.push(line.insert()) }
  for deduction in deductions { inserts.push(deduction.insert()) }
  save(inserts)
}

test "the later rules can be added to a database that's partway through a close" {
  november = LineRow {
    statement_id: 1,
    collection_id: 1,
    day: "2026-11-10",
    amount: 412,
    basis: "tested",
    fat: 4,
    protein: 3.5,
    price: Flat(fat_only_price),
    value: 412,
  }

  december = LineRow {
    ..november,
    statement_id: 2,
    kind: "correction",
    amount: -103,
    fat: 3,
    value: 309,
  }

  with_database_from(:before_rules_on_closing, () => {
    add_closed_months(["2026-11", "2026-12", "2027-01"], fat_only_price)
    add_farm_and_tanker()
    add_collection("2026-11-10", "S1")
    add_collection("2027-01-10", "S2")
    add_test("S1", 3, 3.5)
    add_statement(StatementRow { id: 1, month: "2026-11", collections: 412, payment: 412 }, [
      november,
    ])
    add_statement(
      StatementRow { id: 2, month: "2026-12", corrections: -103, carried_forward: -103 },
      [december],
    )
    save(["insert into due_statement (farm_id, month) values (1, '2027-01')"])

    upgrade()
    scene.await_statements("2027-01")
    expect lines_of(1, "2027-01") == ["collection 2 estimated 309.00"]
    expect statement_of(1, "2027-01").json_at("totals.payment") == "206.00"
    expect outcome_of(["update month set is_closed = false"]).contains("month_stays_closed")
  })
}

test "a token that an earlier release gave the admin's account ends" {
  with_database_from(:before_admin_token_rule, () => {
    save([
      "insert into account (name, role) values ('maeve', 'manager')",
      "update account set token_hash = sha256(name::bytea)",
    ])

    upgrade()
    expect with_token("maeve", "maeve").get("/accounts").status() == 200
    expect with_token("stale", "admin").get("/accounts").status() == 401
    expect admin().get("/accounts").status() == 200
    expect outcome_of(["update account set token_hash = 'x' where id = 1"])
      .contains("admin_has_no_stored_token")
  })
}

test "a docket that an earlier release recorded can't be resent once it's mended" {
  with_database_from(:before_withdrawn_dockets, () => {
    save(["insert into account (name, role, token_hash) values ('dara', 'driver', sha256('dara'))"])
    add_farm_and_tanker()
    add_collection("2027-01-10", "A1", driver_id: 2)

    upgrade()
    expect scene.change_barcode(1, "A2").status() == 200
    resent = scene.post_collection(with_token("dara", "dara"), 1, 1, 1000, "A1")
    expect scene.answer_of(resent) == "docket_withdrawn"
  })
}

fn add_first_collection() {
  add_farm_and_tanker()
  add_collection("2026-01-10", "S1")
  add_test("S1", 4, 3.3)
}

// It pays for that collection on the first statement.
const first_line = LineRow {
  statement_id: 1,
  collection_id: 1,
  day: "2026-01-10",
  amount: 383.33,
  basis: "tested",
  fat: 4,
  protein: 3.3,
  price: Flat(untaxed_price),
  value: 383.33,
}

test "a statement from before levies and VAT keeps its figures until its month is given them" {
  with_database_from(:before_levies_and_vat, () => {
    add_closed_months(["2026-01"], untaxed_price)
    add_first_collection()
    add_statement(StatementRow { id: 1, month: "2026-01", collections: 383.33, payment: 383.33 }, [
      first_line,
    ])

    upgrade()
    january = statement_of(1, "2026-01")
    expect scene.fields_at(january, "totals", "collections vat levies charges payment")
      == "383.33 0.00 0.00 0.00 383.33"
    expect january.json_at("charges") == "[]"
    expect lines_of(1, "2026-01", "amount vat levy valuation.vat valuation.levy")
      == ["383.33 0.00 0.00 0.00 0.00"]
    close_month("2026-02", taxed_price)
    expect not scene.has_statement(1, "2026-02")

    scene.set_price("2026-01", taxed_price)
    close_month("2026-03", taxed_price)
    expect lines_of(1, "2026-03", "kind amount vat levy") == ["correction 0.00 17.25 3.50"]
    expect scene.totals_of(1, "2026-03", "payment") == "13.75"
    expect statement_of(1, "2026-01").body == january.body
  })
}

test "a statement from before charges could be mended keeps their descriptions" {
  with_database_from(:before_charge_mends, () => {
    add_closed_months(["2026-01"], untaxed_price)
    add_first_collection()
    save([
      """
        insert into charge (farm_id, reference, description, amount, from_month, per_month)
        values (1, 'A', 'Meal', 100, '2026-01', 60), (1, 'B', 'Lime', 30, '2026-01', null)
        """,
    ])
    add_statement(
      StatementRow { id: 1, month: "2026-01", collections: 383.33, charges: 90, payment: 293.33 },
      [first_line],
      [
        DeductionRow { statement_id: 1, charge_id: 1, taken: 60, owed: 40 },
        DeductionRow { statement_id: 1, charge_id: 2, taken: 30, owed: 0 },
      ],
    )

    upgrade()
    january = statement_of(1, "2026-01")
    expect rows_at(january, "charges", "reference description taken owed")
      == ["A Meal 60.00 40.00", "B Lime 30.00 0.00"]
    expect admin().patch("/charges/1", `{"amount":70,"description":"Nuts"}`).status() == 200
    scene.collect_standard("2026-02-10")
    close_month("2026-02", taxed_price)
    expect rows_at(statement_of(1, "2026-02"), "charges", "description taken owed")
      == ["Nuts 10.00 0.00"]
    expect statement_of(1, "2026-01").body == january.body
    expect outcome_of(["update deduction set description = 'X'"]).contains("deduction_is_final")
  })
}

// The first close was of December, which has no milk. January estimated collections 2 and 3 from 1,
// and February held 3.
test "milk that an earlier release held is paid on the estimate that it had" {
  second = LineRow { ..first_line, collection_id: 2, basis: "estimated", estimated_from: [1] }
  third = LineRow { ..second, collection_id: 3, day: "2026-01-14" }
  held = LineRow {
    statement_id: 2,
    collection_id: 3,
    kind: "correction",
    day: "2026-01-14",
    amount: -383.33,
    basis: "awaiting_verdict",
    price: Flat(untaxed_price),
  }

  with_database_from(:before_held_estimates, () => {
    add_closed_months(["2025-12", "2026-01", "2026-02"], untaxed_price)
    add_first_collection()
    add_collection("2026-01-10", "S2")
    add_collection("2026-01-14", "S3")
    add_statement(
      StatementRow { id: 1, month: "2026-01", collections: 1149.99, payment: 1149.99 },
      [first_line, second, third],
    )
    save(["insert into intake (load_id, outcome) values (3, 'rejected')"])
    add_statement(
      StatementRow { id: 2, month: "2026-02", corrections: -383.33, carried_forward: -383.33 },
      [held],
    )

    upgrade()
    send_result("S2", 3, protein: 3)
    send_result("S3", passed: true)
    close_month("2026-03", taxed_price)
    expect lines_of(1, "2026-03") == ["correction 2 tested -67.98", "correction 3 estimated 383.33"]
  })
}
