// No route should be able to break these rules, so the tests write to the database themselves.
import format { Flat }
import keys { KeyChecks }
import sql
import server/scenarios
import ./pricing { Euros, Percent, Price }
import ./rows { DeductionRow, LineRow, StatementRow, outcome_of }
import ./scene {
  close_month, collect_standard, fat_only_price, new_load, post_charge, reject, send_result,
  set_price, with_cooperative,
}

with scenarios, Keys, KeyChecks = scene.fake_keys()

// Farm 1 has been paid €412 for each of the collections 1 and 2, and 2 is untested. Collection 3 is
// farm 2's, and is tested. Collection 4 is farm 3's, and is unpaid. They're all January's.
fn with_january_closed(scene: fn()) {
  with_cooperative(() => {
    _ = new_load("2027-01-10", [(1, "S1"), (1, "S2"), (2, "S3"), (3, "S4")])
    for sample in ["S1", "S3"] { send_result(sample, 4) }
    close_month("2027-01")
    set_price("2027-02")
    scene()
  })
}

const close_february: Sql = "update month set is_closed = true where id = '2027-02'"

// They're due in a year, so that the server's job leaves them to the test.
const list_every_farm: Sql = """
  insert into due_statement (farm_id, month, due_at) select id, '2027-02', '2028-03-01' from farm
  """

fn with_february_due(scene: fn()) {
  with_january_closed(() => {
    expect outcome_of([close_february, list_every_farm]) == "saved"
    scene()
  })
}

// Farm 1's statement for February, with one line about collection 2, which is now worth €500.
data Forged {
  kind: Text = "correction",
  amount: Euros = 88,
  day: Text = "2027-01-10",
  liters: Int = 1000,
  basis: Text = "estimated",
  fat: Percent = 4,
  protein: Percent = 3.5,
  estimated_from: List<Int> = [1],
  price: Price = fat_only_price,
  total: Euros = 88,
  payment: Euros = 88,
  levy: Figure = Figure {},
  vat: Figure = Figure {},
}

// A levy or VAT, as it is on the valuation, on the line and in the statement's totals.
data Figure { whole: Euros = 0, added: Euros = 0, total: Euros = 0 }

fn throughout(euros: Euros) -> Figure { Figure { whole: euros, added: euros, total: euros } }

fn Forged.outcome(self) -> Text {
  statement = StatementRow {
    id: 9,
    month: "2027-02",
    collections: if @kind == "collection" { @total } else { 0 },
    corrections: if @kind == "collection" { 0 } else { @total },
    vat: @vat.total,
    levies: @levy.total,
    payment: @payment,
  }

  line = LineRow {
    statement_id: 9,
    collection_id: 2,
    kind: @kind,
    day: @day,
    amount: @amount,
    levy_added: @levy.added,
    vat_added: @vat.added,
    liters: @liters,
    basis: @basis,
    fat: @fat,
    protein: @protein,
    estimated_from: @estimated_from,
    price: Flat(@price),
    value: 500,
    levy: @levy.whole,
    vat: @vat.whole,
  }

  outcome_of([statement.insert(), line.insert()])
}

test "the database refuses a statement that breaks a rule" {
  with_february_due(() => {
    expect Forged { kind: "collection" }.outcome().contains("collection_is_stated_once")
    expect Forged { amount: 500, total: 500, payment: 500 }.outcome()
      .contains("line_adds_each_difference")
    expect Forged { total: 89, payment: 89 }.outcome().contains("statement_adds_up")
    expect Forged { payment: 89 }.outcome().contains("payment_adds_up")
    expect Forged { kind: "bonus", total: 0, payment: 0 }.outcome()
      .contains("line_has_a_known_kind")
    expect Forged {}.outcome() == "saved"
  })
}

test "the database refuses a line that isn't its docket's milk at its own month's price" {
  with_february_due(() => {
    february_price = Price { ..fat_only_price, fat_per_kg: 20 }
    set_price("2027-02", february_price)
    for forged in [
      Forged { price: february_price },
      Forged { price: february_price, day: "2027-02-10" },
      Forged { price: Price { ..fat_only_price, protein_per_kg: 1 } },
      Forged { price: Price { ..fat_only_price, charge_per_liter: 1 } },
      Forged { liters: 999 },
    ] {
      expect forged.outcome().contains("milk_has_its_own_months_rates")
    }

    expect Forged {}.outcome() == "saved"
  })
}

test "the database refuses a levy or VAT that's wrong, or doesn't add up" {
  with_february_due(() => {
    price = Price { ..fat_only_price, levy_per_liter: 0.003, vat_percent: 2 }
    set_price("2027-01", price)
    right = Forged { price, levy: throughout(3), vat: throughout(10), payment: 95 }
    for forged in [
      Forged { ..right, price: Price { ..price, levy_per_liter: 0 }, levy: Figure {}, payment: 98 },
      Forged { ..right, price: Price { ..price, vat_percent: 0 }, vat: Figure {}, payment: 85 },
    ] {
      expect forged.outcome().contains("milk_has_its_own_months_rates")
    }

    for (forged, rule) in [
      (Forged { ..right, levy: throughout(4), payment: 94 }, "levy_and_vat_follow_the_rates"),
      (Forged { ..right, vat: Figure {}, payment: 85 }, "levy_and_vat_follow_the_rates"),
      (Forged { ..right, levy: Figure { whole: 3 }, payment: 98 }, "line_adds_each_difference"),
      (Forged { ..right, vat: Figure { whole: 10 }, payment: 85 }, "line_adds_each_difference"),
      (Forged { ..right, levy: Figure { whole: 3, added: 3 }, payment: 98 }, "levies_and_vat"),
      (Forged { ..right, vat: Figure { whole: 10, added: 10 }, payment: 85 }, "levies_and_vat"),
      (Forged { ..right, payment: 88 }, "payment_adds_up"),
    ] {
      expect forged.outcome().contains(rule)
    }

    expect outcome_of(["update farm set registered_from = '2027-01-10'"]) == "saved"
    expect right.outcome().contains("levy_and_vat_follow_the_rates")
    expect outcome_of(["update farm set registered_from = '2027-01-11' where id = 1"]) == "saved"
    expect right.outcome() == "saved"
  })
}

fn on_basis(basis: Str) -> Forged { Forged { basis, estimated_from: [] } }
fn Forged.defies_its_sample(self) -> Bool { @outcome().contains("line_follows_its_own_sample") }

test "the database refuses a line that ignores its own sample" {
  with_february_due(() => {
    for basis in ["tested", "rejected", "awaiting_verdict", "canceled"] {
      expect on_basis(basis).defies_its_sample()
    }

    reject(1)
    expect Forged {}.defies_its_sample() and on_basis("rejected").defies_its_sample()
    send_result("S2", passed: false)
    expect Forged {}.defies_its_sample() and on_basis("awaiting_verdict").defies_its_sample()

    send_result("S2", 4, passed: true)
    for forged in [
      Forged {},
      on_basis("rejected"),
      on_basis("awaiting_verdict"),
      on_basis("awaiting_test"),
      Forged { ..on_basis("tested"), fat: 4.01 },
      Forged { ..on_basis("tested"), protein: 3.49 },
    ] {
      expect forged.defies_its_sample()
    }

    expect Forged { basis: "tested" }.outcome().contains("estimate_averages_own_tests")
    expect on_basis("tested").outcome() == "saved"
  })
}

test "the database refuses an estimate that isn't the average of the real tests that it names" {
  with_february_due(() => {
    _ = new_load("2027-03-01", [(1, "S5"), (1, "S6")])
    send_result("S5", 4, passed: false)
    send_result("S6", 4.25, passed: true)
    for forged in [
      Forged { estimated_from: [] },
      Forged { estimated_from: [2] },  // untested
      Forged { estimated_from: [3] },  // another farm's
      Forged { estimated_from: [5] },  // failed
      Forged { estimated_from: [1, 5] },
      Forged { estimated_from: [1, 1] },
      Forged { estimated_from: [1, 6], fat: 4.12 },
      Forged { fat: 4.01 },
      Forged { protein: 3.49 },
    ] {
      expect forged.outcome().contains("estimate_averages_own_tests")
    }

    expect Forged { estimated_from: [1, 6], fat: 4.13 }.outcome() == "saved"
  })
}

test "the database refuses a statement that misses a collection" {
  with_february_due(() => {
    _ = new_load("2027-02-28", [(1, "S5")])
    expect Forged {}.outcome().contains("no_collection_is_missed")
  })
}

test "the database refuses to change a statement" {
  with_january_closed(() => {
    expect outcome_of(["update statement set issued_at = now()"])
      .contains("statement_never_changes")
    expect outcome_of(["update statement_line set liters = 1"]).contains("line_never_changes")
    expect outcome_of(["delete from statement_line"]).contains("statement_adds_up")
    expect outcome_of(["delete from statement_line", "delete from statement"])
      .contains("statement_is_kept")
    expect outcome_of(["delete from statement_line where amount = 0"]).contains("line_is_kept")
  })
}

test "the database refuses a new line on an issued statement, even of €0" {
  with_january_closed(() => {
    _ = new_load("2027-01-11", [(3, "S5")])
    late = LineRow {
      statement_id: scene.statement_of(3, "2027-01").int_at("id"),
      collection_id: 5,
      farm_id: 3,
      day: "2027-01-11",
      basis: "awaiting_test",
      price: Flat(fat_only_price),
    }

    expect outcome_of([late.insert()]).contains("line_comes_with_its_statement")
  })
}

test "the database refuses to leave a farm's milk without a statement for a closed month" {
  with_january_closed(() => {
    _ = new_load("2027-02-28", [(1, "S5")])
    _ = new_load("2027-01-31", [(2, "S6")])
    _ = new_load("2027-03-01", [(3, "S7")])
    expect outcome_of([close_february]).contains("close_lists_every_farm")
    expect outcome_of([close_february, "{list_every_farm} where id <> 1"])
      .contains("close_lists_every_farm")
    expect outcome_of([close_february, list_every_farm]) == "saved"

    expect outcome_of(["update due_statement set month = '2027-01'"])
      .contains("due_farm_stays_listed")
    for farm_id in [1, 2] {
      expect outcome_of(["delete from due_statement where farm_id = {farm_id}"])
        .contains("farm_with_milk_gets_a_statement")
    }

    expect outcome_of(["delete from due_statement where farm_id = 3"]) == "saved"
  })
}

test "the database refuses any other way into or out of a closed month" {
  with_cooperative(() => {
    // January has no statement, whose foreign key would refuse these first.
    collect_standard("2026-12-10")
    for month in ["2026-12", "2027-01"] { close_month(month) }
    already_closed: Sql = """
      insert into month (id, protein_per_kg, fat_per_kg, charge_per_liter, is_closed)
      values ('2027-02', 0, 10, 0, true)
      """
    expect outcome_of([already_closed]).contains("month_begins_open")
    expect outcome_of(["update month set is_closed = false"]).contains("month_stays_closed")
    expect outcome_of(["update month set id = '2027-02' where id = '2027-01'"])
      .contains("month_stays_closed")
    expect outcome_of(["delete from month where id = '2027-01'"]).contains("closed_month_is_kept")
  })
}

test "the database refuses to free a barcode unless its docket is remembered" {
  freeing: Sql = each(
    "update collection set sample = 'S2'",
    "update collection set liters = 0, sample = null",
    "delete from collection",
  )
  with_cooperative(() => {
    _ = new_load("2027-01-10", [(1, "S1")])
    _ = new_load("2027-01-11", [])
    remember: Sql = "insert into withdrawn_docket (load_id, farm_id, sample) values"
    others: Sql = "{remember} (2, 1, 'S1'), (1, 2, 'S1'), (1, 1, 'S2')"
    expect outcome_of([others, freeing]).contains("_is_withdrawn")
    expect outcome_of(["{remember} (1, 1, 'S1')", freeing]) == "saved"
  })
}

test "the database refuses to delete a collection that an estimate names" {
  with_cooperative(() => {
    _ = new_load("2027-01-31", [(1, "S1")])
    for day in ["2027-02-01", "2027-02-02"] { collect_standard(day) }
    close_month("2027-01")
    withdraw: Sql = "insert into withdrawn_docket select load_id, farm_id, sample from collection"
    expect outcome_of([withdraw, "delete from collection where id = 2"])
      .contains("named_collection_is_kept")
    expect outcome_of([withdraw, "delete from collection where id = 3"]) == "saved"
  })
}

// A statement for farm 1 that only passes on a debt.
fn outcome_of_bringing(debt: Euros, month: Str, id: Int = 9) -> Text {
  statement = StatementRow {
    id,
    month,
    brought_forward: -debt,
    payment: max(-debt, 0),
    carried_forward: min(-debt, 0),
  }

  outcome_of([statement.insert()])
}

test "the database refuses a debt that's dropped, changed, made up or another farm's" {
  with_cooperative(() => {
    _ = new_load("2026-10-10", [(1, "S1"), (2, "S2")])
    for sample in ["S1", "S2"] { send_result(sample, 4) }
    close_month("2026-10")
    send_result("S1", 3)
    close_month("2026-11")
    send_result("S1", 2)
    close_month("2026-12")

    // Farm 1 owes €206, and gets no statement for January, when farm 2 comes to owe €309.
    send_result("S2", 1)
    for month in ["2027-01", "2027-02"] { close_month(month) }
    wrong_debts: List<Euros> = [-1, 0, 103, 207, 309]
    for debt in wrong_debts {
      expect outcome_of_bringing(debt, "2027-02").contains("debt_is_brought_forward")
    }

    expect outcome_of_bringing(206, "2027-02") == "saved"
  })
}

test "the database refuses a statement that's early or out of order" {
  with_cooperative(() => {
    collect_standard("2026-11-10", farm_id: 2)
    for month in ["2026-11", "2026-12", "2027-01"] { close_month(month) }
    set_price("2027-02")
    expect outcome_of_bringing(1, "2026-12").contains("debt_is_brought_forward")
    expect outcome_of_bringing(0, "2026-12", id: 5) == "saved"

    expect outcome_of_bringing(0, "2026-11").contains("statements_come_in_order")
    expect outcome_of_bringing(0, "2027-01", id: 4).contains("statements_come_in_order")
    expect outcome_of_bringing(0, "2027-02").contains("statement_is_for_a_closed_month")
    expect outcome_of_bringing(0, "2027-01") == "saved"
  })
}

// January has taken €60 for charge 1, which is €100 at €60 a month, and all €30 of charge 2.
// Charge 3 is €100 at €5 a month from February, and 4 begins in March. Those are farm 1's, and 5 is
// farm 2's.
fn with_charges_due(scene: fn()) {
  with_cooperative(() => {
    collect_standard("2027-01-10")
    _ = post_charge("A", 100, per_month: 60)
    _ = post_charge("B", 30)
    _ = post_charge("C", 100, "2027-02", per_month: 5)
    _ = post_charge("D", 100, "2027-03")
    _ = post_charge("E", 100, farm_id: 2)
    close_month("2027-01")
    set_price("2027-02")
    expect outcome_of([close_february, list_every_farm]) == "saved"
    scene()
  })
}

// Farm 1's statement for February, which has a correction of `earned`, and one charge.
data Charging {
  charge_id: Int,
  taken: Euros,
  owed: Euros,
  earned: Euros = 50,
  total: Euros? = none,
}

fn Charging.outcome(self) -> Text {
  charges = @total else @taken
  statement = StatementRow {
    id: 9,
    month: "2027-02",
    corrections: @earned,
    charges,
    payment: max(@earned - charges, 0),
    carried_forward: min(@earned - charges, 0),
  }

  line = LineRow {
    statement_id: 9,
    collection_id: 1,
    kind: "correction",
    day: "2027-01-10",
    amount: @earned,
    basis: "tested",
    fat: 4,
    protein: 3.3,
    price: Flat(fat_only_price),
    value: @earned + 412,
  }

  deduction = DeductionRow { statement_id: 9, charge_id: @charge_id, taken: @taken, owed: @owed }
  outcome_of([statement.insert(), line.insert(), deduction.insert()])
}

test "the database refuses to take more than a charge allows, or than a statement would pay" {
  with_charges_due(() => {
    for charging in [
      Charging { charge_id: 1, taken: 41, owed: 0 },
      Charging { charge_id: 1, taken: 30, owed: 0 },
      Charging { charge_id: 1, taken: -60, owed: 100 },
      Charging { charge_id: 3, taken: 6, owed: 94 },
      Charging { charge_id: 4, taken: 5, owed: 95 },
    ] {
      expect charging.outcome().contains("deduction_fits_its_charge")
    }

    right = Charging { charge_id: 1, taken: 40, owed: 0 }
    expect Charging { ..right, taken: 41, owed: -1 }.outcome().contains("deduction_owed_check")
    expect Charging { ..right, taken: 0, owed: 40 }.outcome().contains("deduction_taken_check")
    expect Charging { ..right, charge_id: 5, owed: 60 }.outcome().contains("charge_id_fkey")
    expect Charging { ..right, earned: 39 }.outcome().contains("charges_cause_no_debt")
    expect Charging { ..right, total: 41 }.outcome().contains("charges_add_up")
    expect right.outcome() == "saved"
  })
}

test "the database refuses to finish a farm's month without a whole refund for a canceled charge" {
  with_charges_due(() => {
    expect scene.admin().delete("/charges/1").status() == 204
    finish: Sql = "delete from due_statement where farm_id = 1"
    expect outcome_of([finish]).contains("canceled_charge_is_refunded")
    wrong_refunds: List<(Euros, Euros)> = [(40, 0), (-59, 0), (-120, 0), (-60, 100)]
    for (taken, owed) in wrong_refunds {
      expect Charging { charge_id: 1, taken, owed }.outcome().contains("deduction_fits_its_charge")
    }

    expect Charging { charge_id: 1, taken: -60, owed: 0 }.outcome() == "saved"
    expect outcome_of([finish]) == "saved"
  })
}

test "the database allows a charge only a mend, and none once it's canceled" {
  with_charges_due(() => {
    expect scene.admin().delete("/charges/4").status() == 204
    moves: List<Sql> = ["id = 9", "farm_id = 2", "reference = 'X'", "from_month = '2027-01'"]
    for move in moves {
      expect outcome_of(["update charge set {move} where id = 3"])
        .contains("charge_keeps_its_place")
      expect outcome_of(["update charge set {move} where id = 4"])
        .contains("charge_keeps_its_place")
    }

    mends: List<Sql> = ["description = 'X'", "amount = 1", "per_month = 1", "is_canceled = false"]
    for mend in mends {
      expect outcome_of(["update charge set {mend} where id = 3"]) == "saved"
      expect outcome_of(["update charge set {mend} where id = 4"])
        .contains("canceled_charge_is_final")
    }

    expect outcome_of(["update charge set amount = 59.99 where id = 1"])
      .contains("amount_covers_what_was_taken")
    expect outcome_of(["update charge set amount = 60 where id = 1"]) == "saved"
  })
}

test "the database refuses to delete a charge, or change what a statement took for it" {
  with_charges_due(() => {
    expect scene.admin().delete("/charges/4").status() == 204
    expect outcome_of(["delete from charge where id = 4"]).contains("charge_is_kept")
    expect outcome_of(["update deduction set owed = 1"]).contains("deduction_is_final")
    expect outcome_of(["update deduction set description = 'X'"]).contains("deduction_is_final")
    expect outcome_of(["delete from deduction"]).contains("deduction_is_kept")
    expect post_charge("F", 10).int_at("id") == 6
    late = DeductionRow { statement_id: 1, charge_id: 6, taken: 10, owed: 0 }
    expect outcome_of([late.insert()]).contains("deduction_comes_with_its_statement")
  })
}
