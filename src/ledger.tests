import ./scene { fat_only_price }
import ./settlement

const march = YearMonth { year: 2027, month: 3 }
const april = YearMonth { year: 2027, month: 4 }

// At March's price, each point of fat in 1,000 liters is worth €103. April's is twice that.
fn ledger_of(collections: [Collection]) -> Ledger {
  april_price = Price { ..fat_only_price, fat_per_kg: 20 }
  prices = Map.of_pairs([(march, fat_only_price), (april, april_price)])
  Ledger {
    history: History(1, collections.sorted_by(each => each.day)),
    prices,
    stated: Map(),
    tests_before_hold: Map(),
  }
}

fn collected(id: Int, day: Date, fat: pricing.Percent?) -> Collection {
  Collection { id, farm_id: 1, day, liters: 1000, fat, protein: 3.5 }
}

// Adds the collection, or replaces the one that has its id.
fn Ledger.put(edit self, new: Collection) {
  ledger = ledger_of(@history.collections.filter(each => each.id != new.id) + [new])
  @history = ledger.history
}

fn Ledger.issue(edit self, month: YearMonth) -> List<(Kind, Int, Euros)> {
  lines = @lines_through(month.last_day())
  for line in lines { @stated[line.collection_id] = line.valuation }
  lines.map(line => (line.kind, line.collection_id, line.amount))
}

test "a collection is on its own month's statement, or on the next if it's recorded late" {
  var ledger = ledger_of([collected(1, march.last_day(), 4), collected(2, april.first_day(), 4)])
  expect ledger.issue(march) == [(:collection, 1, 412)]
  ledger.put(collected(3, march.first_day(), 5))
  expect ledger.issue(april) == [(:collection, 3, 515), (:collection, 2, 824)]
  expect ledger.issue(april).is_empty()
}

test "a late result corrects its own collection, at that month's price, and no other" {
  day = march.first_day()
  var ledger = ledger_of([collected(1, day, 4), collected(2, day, none), collected(3, day, none)])
  expect ledger.issue(march)
    == [(:collection, 1, 412), (:collection, 2, 412), (:collection, 3, 412)]
  ledger.put(collected(2, day, 3))
  expect ledger.issue(april) == [(:correction, 2, -103)]

  // One that confirms the estimate adds nothing, but the farmer is told.
  ledger.put(collected(3, day, 4))
  expect ledger.issue(april) == [(:correction, 3, 0)]
}

type Few = Int where 0 <= it <= 60
data Drawn { day: Few, fat: pricing.Percent?, passed: Bool?, is_load_rejected: Bool }

test "a second statement has no lines if nothing has changed" (drawn: List<Drawn>) {
  var collections = List<Collection>()
  for id, each in drawn {
    day = march.first_day().plus_days(each.day) else panic("that's a date")
    collections.push(Collection {
      ..collected(id, day, each.fat),
      passed: each.passed,
      is_load_rejected: each.is_load_rejected,
    })
  }

  var ledger = ledger_of(collections)
  expect ledger.issue(april).size == drawn.size
  expect ledger.issue(april).is_empty()
}

// The job that issues a statement is stopped after a few seconds. Work that grew with the square
// of the history would run past this test's limit too.
test "a long history is settled in good time, wherever its tests are" {
  set_time_limit(30s)
  size = 150_000
  (first, end, step) = each((0, size, 7), (0, size / 2, 1), (size / 2, size, 1), (0, 0, 1))
  var ledger = ledger_of([]), collections = List<Collection>()
  for id in 0..size {
    day = march.first_day().plus_days((id - size) / 10) else panic("that's a date")
    is_tested = first <= id < end and id % step == 0
    collections.push(collected(id, day, if is_tested { some(4) } else { none }))
    ledger.prices[day.year_month()] = fat_only_price
  }

  ledger.history = History(1, collections)
  worth: Euros = if end == 0 { 0 } else { 412 }
  expect ledger.issue(march).count(line => line.2 == worth) == size
  expect ledger.issue(april).is_empty()
}

test "an overpayment is carried forward until it's been earned" {
  var ledger = ledger_of([collected(1, march.first_day(), 4), collected(2, april.first_day(), 0.5)])
  _ = ledger.issue(march)
  ledger.put(collected(1, march.first_day(), 1))
  lines = ledger.lines_through(april.last_day())
  expect settlement.settle(lines, -6, [], april)?.totals == settlement.Totals {
    brought_forward: -6,
    collections: 103,
    corrections: -309,
    vat: 0,
    levies: 0,
    charges: 0,
    payment: 0,
    carried_forward: -212,
  }
}
