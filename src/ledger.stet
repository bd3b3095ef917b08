// Chooses the lines of a farm's next statement.
//
// Nothing tracks what has changed since the last one. Each statement values all of the farm's
// collections afresh, and has a line for each that differs from what the farmer was last told. So
// no late fact can be missed, whatever kind it is and whenever it comes.
part proofs/ledger

import json { Json }
import sql { Row }
import time { Date, YearMonth }
import ./estimates
import ./history { History }
import ./milk { Collection, has_distinct_ids }
import ./pricing { Euros, Price }
import ./valuation { Valuation }

pub type Kind = collection | correction
pub Kind is Json
pub Kind is Row

// `amount`, `levy` and `vat` are what this line adds to its collection's value, levy and VAT.
pub data Line {
  kind: Kind,
  collection_id: Int,
  day: Date,
  amount: Euros,
  levy: Euros,
  vat: Euros,
  valuation: Valuation,
}

pub Line is Json

pub Line is Row {
  levy as "levy_added"
  vat as "vat_added"
}

// All that's known of one farm.
pub data Ledger {
  history: History,
  // It has the month of each collection that's due on a statement.
  prices: Map<YearMonth, Price>,
  // The valuation on each collection's latest line, by the collection's id.
  stated: Map<Int, Valuation>,
  // The `estimated_from` of the line that last paid a collection, by the collection's id. It's here
  // only if a later line has shown that milk as `awaiting_verdict` or `rejected`.
  tests_before_hold: Map<Int, List<Int>>,
}

// Returns the lines of the statement for the month that ends on `last_day`.
pub fn Ledger.lines_through(self, last_day: Date) -> List<Line> {
  // Which collections have a line: each due one that there's news of, once, and no others.
  claim result.map(line => line.collection_id) == @with_news(@history.collections, last_day)

  // What a line shows: its collection's day and value now, as a correction if it's been stated.
  claim every line in result {
    any each in @history.collections {
      each.id == line.collection_id and line.day == each.day and line.valuation == @value_now(each)
    }
  }

  claim every line in result {
    (line.kind == :correction) == @stated.has(line.collection_id)
  }

  // Its price is that of the month that the milk was collected in.
  claim every line in result {
    @prices.get(YearMonth { year: line.day.year, month: line.day.month })
      == some(line.valuation.price)
  }

  // What a line adds: only the difference from its collection's last value, levy and VAT.
  claim every line in result {
    @credited(line.collection_id) + line.amount == line.valuation.value
  }

  claim every line in result {
    if @stated.get(line.collection_id) is some(earlier) {
      earlier.levy + line.levy == line.valuation.levy
        and earlier.vat + line.vat == line.valuation.vat
    } else {
      line.levy == line.valuation.levy and line.vat == line.valuation.vat
    }
  }

  // The last three don't use `has_news`, so they'd catch a slip in it. First, no collection that's
  // due is missed, or introduced twice.
  claim introduced(result) == @unstated(@history.collections, last_day)

  // No correction just repeats the last line.
  claim every line in result { @stated.get(line.collection_id) != some(line.valuation) }

  // Nothing that's due is left at a value that's out of date.
  claim every each in @history.collections {
    if each.day <= last_day and @credited(each.id) != @value_now(each).value {
      any line in result {
        line.collection_id == each.id and line.valuation == @value_now(each)
      }
    }
  }

  var lines = List<Line>()
  for at, collection in @history.collections {
    invariant introduced(lines) == @unstated(@history.collections[..at], last_day)
    invariant lines.map(line => line.collection_id)
      == @with_news(@history.collections[..at], last_day)

    if collection.day <= last_day and @line_for(collection) is some(line) { lines.push(line) }
  }

  lines
}

spec fn introduced(lines: [Line]) -> [Int] {
  lines.filter(line => line.kind == :collection).map(line => line.collection_id)
}

spec fn Ledger.unstated(self, collections: [Collection], last_day: Date) -> [Int] {
  collections.filter(each => each.day <= last_day and not @stated.has(each.id)).map(each => each.id)
}

spec fn Ledger.with_news(self, collections: [Collection], last_day: Date) -> [Int] {
  collections.filter(each => each.day <= last_day and @has_news(each)).map(each => each.id)
}

// It's on no statement, or something other than its price has changed since its last line.
spec fn Ledger.has_news(self, collection: Collection) -> Bool {
  earlier = @stated.get(collection.id) else return true
  now = @value_now(collection)
  now.value != earlier.value
    or now.levy != earlier.levy
    or now.vat != earlier.vat
    or now.liters != earlier.liters
    or now.basis != earlier.basis
    or now.fat != earlier.fat
    or now.protein != earlier.protein
    or now.estimated_from != earlier.estimated_from
}

spec fn Ledger.credited(self, collection_id: Int) -> Euros {
  if @stated.get(collection_id) is some(earlier) { earlier.value } else { 0 }
}

fn Ledger.line_for(self, collection: Collection) -> Line? {
  (collection_id, day, now) = (collection.id, collection.day, @value_now(collection))
  earlier = @stated.get(collection_id) else return Line {
    kind: :collection,
    collection_id,
    day,
    amount: now.value,
    levy: now.levy,
    vat: now.vat,
    valuation: now,
  }

  // A new price isn't news unless it changes the value, the levy or the VAT.
  if Valuation { ..now, price: earlier.price } == earlier { return none }
  Line {
    kind: :correction,
    collection_id,
    day,
    amount: now.value - earlier.value,
    levy: now.levy - earlier.levy,
    vat: now.vat - earlier.vat,
    valuation: now,
  }
}

// Milk is paid at the price for the month that it was collected in, however late that's done.
fn Ledger.value_now(self, collection: Collection) -> Valuation {
  // So a new price for that month is always noticed.
  claim @prices.get(YearMonth { year: collection.day.year, month: collection.day.month })
    == some(result.price)

  // It's valued against all of the farm's collections, with the tests that its last line named,
  // or else any that it was paid on before a hold.
  claim if @stated.get(collection.id) is some(earlier) and earlier.basis == :estimated {
    result
      == valuation.value_of(collection, @history.collections, result.price, earlier.estimated_from)
  } else if @tests_before_hold.get(collection.id) is some(paid_on) {
    result == valuation.value_of(collection, @history.collections, result.price, paid_on)
  } else {
    result == valuation.value_of(collection, @history.collections, result.price, [])
  }

  price =
    @prices.get(collection.day.year_month()) else panic("a month is priced before it's closed")
  used_before = @used_before(collection.id)
  nearby = @history.near(collection)
  proof valuation.only_the_chosen_tests_matter(
    collection, nearby, @history.collections, price, used_before,
  )
  valuation.value_of(collection, nearby, price, used_before)
}

// Returns the tests that an estimate should keep, if they're recent and still stand.
fn Ledger.used_before(self, collection_id: Int) -> List<Int> {
  if @stated.get(collection_id) is some(earlier) and earlier.basis == :estimated {
    return earlier.estimated_from
  }

  @tests_before_hold.get(collection_id) else []
}
