// What goes on a farm's next statement.
//
// Nothing tracks what has changed since the last one. Each statement values all of the farm's
// collections afresh, and has a line for each that differs from what the farmer was last told. So
// no late fact can be missed, whatever kind it is and whenever it comes.

import json { Json }
import sql { Row }
import time { Date, YearMonth }
import ./deductions { Charge, Deduction, deduct }
import ./estimates
import ./history { History }
import ./milk { Collection, has_distinct_ids }
import ./pricing { Euros, Price }
import ./valuation { Valuation }

pub type Kind = collection | correction
pub Kind is Json
pub Kind is Row

// `amount`, `levy` and `vat` are what this line adds to its collection's value, levy and VAT.
pub data Line {
  kind: Kind,
  collection_id: Int,
  day: Date,
  amount: Euros,
  levy: Euros,
  vat: Euros,
  valuation: Valuation,
}

pub Line is Json

pub Line is Row {
  levy as "levy_added"
  vat as "vat_added"
}

// All that's known of one farm.
pub data Ledger {
  history: History,
  // It has the month of each collection that's due on a statement.
  prices: Map<YearMonth, Price>,
  // The valuation on each collection's latest line, by the collection's id.
  stated: Map<Int, Valuation>,
  // For milk that's been held or rejected since it was last paid, the tests that it was paid on.
  withheld: Map<Int, List<Int>>,
}

// Returns the lines of the statement for the month that ends on `last_day`.
pub fn Ledger.lines_through(self, last_day: Date) -> List<Line> {
  // It introduces just the collections that are due and on no statement yet, and each of them once.
  claim introduced(result) == @unstated(@history.collections, last_day)

  // A line adds only the difference from what its collection has been credited.
  claim every line in result {
    @credited(line.collection_id) + line.amount == line.valuation.value
  }

  claim every line in result {
    if @stated.get(line.collection_id) is some(earlier) {
      earlier.levy + line.levy == line.valuation.levy
        and earlier.vat + line.vat == line.valuation.vat
    } else {
      line.levy == line.valuation.levy and line.vat == line.valuation.vat
    }
  }

  claim every line in result {
    any each in @history.collections {
      each.id == line.collection_id and line.day == each.day and line.valuation == @value_now(each)
    }
  }

  // It has one line for each due collection that there's news of, and no others.
  claim result.map(line => line.collection_id) == @with_news(@history.collections, last_day)
  claim every line in result {
    (line.kind == :correction) == @stated.has(line.collection_id)
  }

  // So no collection is corrected twice, and no correction just repeats the last line.
  claim if has_distinct_ids(@history.collections) {
    every later in 0..result.size {
      every earlier in 0..later { result[earlier].collection_id != result[later].collection_id }
    }
  }

  claim every line in result { @stated.get(line.collection_id) != some(line.valuation) }

  // Milk has the price of the month that it was collected in.
  claim every line in result {
    @prices.get(YearMonth { year: line.day.year, month: line.day.month })
      == some(line.valuation.price)
  }

  // Nothing that's due is left at a value that's out of date.
  claim every each in @history.collections {
    if each.day <= last_day and @credited(each.id) != @value_now(each).value {
      any line in result {
        line.collection_id == each.id and line.valuation == @value_now(each)
      }
    }
  }

  var lines = List<Line>()
  for at, collection in @history.collections {
    invariant introduced(lines) == @unstated(@history.collections[..at], last_day)
    invariant lines.map(line => line.collection_id)
      == @with_news(@history.collections[..at], last_day)

    if collection.day <= last_day and @line_for(collection) is some(line) { lines.push(line) }
  }

  lines
}

spec fn introduced(lines: [Line]) -> [Int] {
  lines.filter(line => line.kind == :collection).map(line => line.collection_id)
}

spec fn Ledger.unstated(self, collections: [Collection], last_day: Date) -> [Int] {
  collections.filter(each => each.day <= last_day and not @stated.has(each.id)).map(each => each.id)
}

spec fn Ledger.with_news(self, collections: [Collection], last_day: Date) -> [Int] {
  collections.filter(each => each.day <= last_day and @has_news(each)).map(each => each.id)
}

// It's on no statement, or something other than its price has changed since its last line.
spec fn Ledger.has_news(self, collection: Collection) -> Bool {
  earlier = @stated.get(collection.id) else return true
  now = @value_now(collection)
  now.value != earlier.value
    or now.levy != earlier.levy
    or now.vat != earlier.vat
    or now.liters != earlier.liters
    or now.basis != earlier.basis
    or now.fat != earlier.fat
    or now.protein != earlier.protein
    or now.estimated_from != earlier.estimated_from
}

spec fn Ledger.credited(self, collection_id: Int) -> Euros {
  if @stated.get(collection_id) is some(earlier) { earlier.value } else { 0 }
}

fn Ledger.line_for(self, collection: Collection) -> Line? {
  (collection_id, day, now) = (collection.id, collection.day, @value_now(collection))
  earlier = @stated.get(collection_id) else return Line {
    kind: :collection,
    collection_id,
    day,
    amount: now.value,
    levy: now.levy,
    vat: now.vat,
    valuation: now,
  }

  // A new price isn't news unless it changes the value, the levy or the VAT.
  if Valuation { ..now, price: earlier.price } == earlier { return none }
  Line {
    kind: :correction,
    collection_id,
    day,
    amount: now.value - earlier.value,
    levy: now.levy - earlier.levy,
    vat: now.vat - earlier.vat,
    valuation: now,
  }
}

// Milk is paid at the price for the month that it was collected in, however late that's done.
fn Ledger.value_now(self, collection: Collection) -> Valuation {
  // So a new price for that month is always noticed.
  claim @prices.get(YearMonth { year: collection.day.year, month: collection.day.month })
    == some(result.price)

  // It's valued against all of the farm's collections, with the tests that its last line named,
  // or else any that it was paid on before a hold.
  claim if @stated.get(collection.id) is some(earlier) and earlier.basis == :estimated {
    result
      == valuation.value_of(collection, @history.collections, result.price, earlier.estimated_from)
  } else if @withheld.get(collection.id) is some(paid_on) {
    result == valuation.value_of(collection, @history.collections, result.price, paid_on)
  } else {
    result == valuation.value_of(collection, @history.collections, result.price, [])
  }

  price =
    @prices.get(collection.day.year_month()) else panic("a month is priced before it's closed")
  used_before = @used_before(collection.id)
  nearby = @history.near(collection)
  proof valuation.only_the_chosen_tests_matter(
    collection, nearby, @history.collections, price, used_before,
  )
  valuation.value_of(collection, nearby, price, used_before)
}

// A line that holds or rejects milk names no tests, so those are found on the last that paid it.
fn Ledger.used_before(self, collection_id: Int) -> List<Int> {
  if @stated.get(collection_id) is some(earlier) and earlier.basis == :estimated {
    return earlier.estimated_from
  }

  @withheld.get(collection_id) else []
}

// While the tests that milk was paid on are recent and stand, a hold costs it nothing. Once it's
// due payment again, it has the very valuation that it had, whatever other results have come.
pub proof fn a_hold_costs_no_estimate(before: Ledger, after: Ledger, paid: Collection) {
  spec first = before.value_now(paid)
  spec kept = before.history.collections.filter(
    each => first.estimated_from.has(each.id) and estimates.has_recent_test(each, paid)
  )

  require has_distinct_ids(before.history.collections) and identical(after.prices, before.prices)
  require not kept.is_empty()
  require kept == after.history.collections.filter(
    each => first.estimated_from.has(each.id) and estimates.has_recent_test(each, paid)
  )

  require after.stated.get(paid.id) is some(last) and last.basis is :awaiting_verdict | :rejected
  require after.withheld.get(paid.id) == some(first.estimated_from)

  claim after.value_now(Collection { ..paid, is_load_rejected: true, passed: true }) == first
  claim if paid.passed is none {
    after.value_now(Collection { ..paid, is_load_rejected: true, is_released: true }) == first
  }

  valuation.valuing_again_changes_nothing(
    paid,
    before.history.collections,
    first.price,
    before.used_before(paid.id),
  )
  valuation.other_results_leave_an_estimate_alone(
    paid, before.history.collections, after.history.collections, first.price, first.estimated_from,
  )
}

// Once a statement's lines have been saved, there's nothing more to say until a fact changes.
pub proof fn no_change_means_no_lines(before: Ledger, after: Ledger, last_day: Date) {
  require has_distinct_ids(before.history.collections)
  require after.history.collections == before.history.collections
    and identical(after.prices, before.prices)

  spec saved = before.lines_through(last_day)

  require every line in saved { after.stated.get(line.collection_id) == some(line.valuation) }
  require every each in before.history.collections {
    saved.any(line => line.collection_id == each.id)
      or (after.stated.get(each.id) == before.stated.get(each.id)
        and after.withheld.get(each.id) == before.withheld.get(each.id))
  }

  // `lines_through` makes these calls itself, so this only leaves out a run that panics.
  require every each in before.history.collections {
    if each.day <= last_day {
      before.value_now(each) returns _ and after.value_now(each) returns _
    }
  }

  claim after.lines_through(last_day).is_empty()

  prove every each in before.history.collections {
    if each.day <= last_day { not after.has_news(each) }
  } by {
    if saved.first_where(line => line.collection_id == each.id) is some(line) {
      prove line.valuation == before.value_now(each)
      valuation.valuing_again_changes_nothing(
        each,
        before.history.collections,
        line.valuation.price,
        before.used_before(each.id),
      )
      prove after.value_now(each) == line.valuation
    } else {
      prove not saved.map(line => line.collection_id).has(each.id)
      prove not before.has_news(each)
      prove after.value_now(each) == before.value_now(each)
    }
  }

  prove after.with_news(after.history.collections, last_day).is_empty()
}

// After a close, no estimate rests on a test that isn't recent if the farm has a recent one. That
// goes for the statement's lines, and for each earlier line that it leaves as it was.
pub proof fn a_close_leaves_no_stale_estimate(ledger: Ledger, last_day: Date, due: Collection) {
  spec collections = ledger.history.collections

  require has_distinct_ids(collections) and collections.has(due) and due.day <= last_day

  // `lines_through` calls `value_now` itself, so this only leaves out a run that panics.
  require ledger.lines_through(last_day) returns _ and ledger.value_now(due) returns _

  spec lines = ledger.lines_through(last_day)
  claim every line in lines {
    if line.collection_id == due.id {
      estimates.are_recent_if_possible(line.valuation.estimated_from, due, collections)
    }
  }

  claim lines.any(line => line.collection_id == due.id)
    or (ledger.stated.get(due.id) is some(earlier)
      and estimates.are_recent_if_possible(earlier.estimated_from, due, collections))

  if not lines.any(line => line.collection_id == due.id) {
    prove not lines.map(line => line.collection_id).has(due.id)
    prove not ledger.has_news(due)  // So its last line names the tests that it would have now.
  }
}

pub data Statement { lines: List<Line>, deductions: List<Deduction>, totals: Totals }

// Returns none if the farm gets no statement for the month.
pub fn settle(
  take lines: List<Line>,
  brought_forward: Euros,
  charges: [Charge],
  month: YearMonth,
) -> Statement? {
  spec balance = before_charges(old lines, brought_forward)

  // A line or a refund causes a statement, and a charge that's owed doesn't.
  claim (result is not none)
    == ((old lines).size > 0 or charges.any(each => each.is_canceled and each.taken > 0))
  claim if result is some(made) {
    made.lines == old lines
      and made.deductions == deduct(charges, month, balance)
      and made.totals == totals(old lines, made.deductions, brought_forward)
  }

  // Charges get only what would otherwise be paid. They never cause a debt, or add to one.
  claim if result is some(made) {
    made.totals.carried_forward == min(balance + deductions.refunds_due(charges), 0)
  }

  deducted = deduct(charges, month, before_charges(lines, brought_forward))
  if lines.is_empty() and not deducted.any(each => each.taken < 0) { return none }
  Statement { totals: totals(lines, deducted, brought_forward), lines, deductions: deducted }
}

fn before_charges(lines: [Line], brought_forward: Euros) -> Euros {
  brought_forward
    + lines.sum(line => line.amount)
    + lines.sum(line => line.vat)
    - lines.sum(line => line.levy)
}

// If corrections take back more than a month earns, nothing is paid, and the rest is carried to the
// next statement. So `brought_forward` and `carried_forward` are never above zero.
pub data Totals {
  brought_forward: Euros,
  collections: Euros,
  corrections: Euros,
  vat: Euros,
  levies: Euros,
  // What's taken for charges, less refunds.
  charges: Euros,
  payment: Euros,
  carried_forward: Euros,
}

pub Totals is Json
pub Totals is Row

fn totals(lines: [Line], deductions: [Deduction], brought_forward: Euros) -> Totals {
  claim result.brought_forward == brought_forward
  claim result.collections
    == lines.filter(line => line.kind == :collection).sum(line => line.amount)
  claim result.corrections
    == lines.filter(line => line.kind == :correction).sum(line => line.amount)
  claim result.vat == lines.sum(line => line.vat) and result.levies == lines.sum(line => line.levy)
  claim result.charges == deductions.sum(each => each.taken)
  claim result.payment + result.carried_forward
    == brought_forward
      + lines.sum(line => line.amount)
      + result.vat
      - result.levies
      - result.charges

  // A farmer is never billed, and nothing that they're owed is held over.
  claim result.payment >= 0 and result.carried_forward <= 0
  claim result.payment == 0 or result.carried_forward == 0

  all_lines = lines.sum(line => line.amount)
  corrections = lines.filter(line => line.kind == :correction).sum(line => line.amount)
  (vat, levies) = (lines.sum(line => line.vat), lines.sum(line => line.levy))
  charges = deductions.sum(each => each.taken)
  balance = before_charges(lines, brought_forward) - charges
  Totals {
    brought_forward,
    collections: all_lines - corrections,
    corrections,
    vat,
    levies,
    charges,
    payment: max(balance, 0),
    carried_forward: min(balance, 0),
  }
}
