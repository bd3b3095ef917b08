// Issues a closed month's statements in the background. Each farm's is one transaction, which also
// takes the farm off the list, so a crash or a second server can't skip or repeat it.
//
// It runs at read committed. A large statement takes many seconds, and a serializable transaction
// would keep losing to writes that merely share a table or an index page with it. If the farm's own
// records change so that the statement no longer fits them, the database refuses it
// (database.stet), and it's made again.
//
// So a request isn't run again just because it read statements while one was being saved. See
// statement_lock.stet for one that has to be.

import settings
import sql { Row }
import time { YearMonth }
import server/db { Db, Tx }
import server/row
import ./access { Books }
import ./deductions { Charge, Deduction }
import ./history { History }
import ./ledger { Ledger, Line }
import ./milk { Collection }
import ./pricing { Euros, Price }
import ./settlement { Statement }
import ./statement_lock
import ./valuation { Valuation }

pub fn run() {
  read_committed = settings.Given<db.Database>.get()
  with db.Pool = db.new_pool(), Db = read_committed { access.due_times().when_due(issue) }
}

data Due is Row { farm_id: Int, month: YearMonth }

fn issue(_: Text, edit tx: Tx, due_id: Str) {
  due = row.required(
    tx.one<Due>("select * from {access.due_statements()} where id = {due_id}::int8")
  )
  books = access.books_of(due.farm_id)
  lines = read_ledger(edit tx, books, due.farm_id).lines_through(due.month.last_day())
  charges = tx.all<Charge>("select * from {books.charges} order by from_month, id")

  // A farm's first statement has nothing to bring forward.
  brought_forward = tx.one<Euros>(
    "select carried_forward from {books.statements} order by month desc limit 1"
  ) else 0
  if settlement.settle(lines, brought_forward, charges, due.month) is some(statement) {
    save(edit tx, books, due, statement)
  }

  tx.must_change("delete from {books.due} where id = {due_id}::int8")
}

data Priced is Row { id: YearMonth, price: Price }
data Stated is Row { collection_id: Int, valuation: Valuation }

fn read_ledger(edit tx: Tx, books: Books, farm_id: Int) -> Ledger {
  collections = tx.all<Collection>("""
    select *, load_status = 'rejected' as is_load_rejected,
      (select registered_from from {books.farm}) as registered_from
    from {books.matches} order by day, id
    """)
  prices = tx.all<Priced>("select * from {access.months()} where is_closed")
  stated = tx.all<Stated>("""
    select distinct on (collection_id) * from {books.lines}
    order by collection_id, statement_id desc
    """)
  Ledger {
    history: History(farm_id, collections),
    prices: Map.of(prices, month => (month.id, month.price)),
    stated: Map.of(stated, line => (line.collection_id, copy line.valuation)),
    tests_before_hold: read_tests_before_holds(edit tx, books),
  }
}

data LastPaid is Row { collection_id: Int, estimated_from: List<Int> }

// A line that holds or rejects milk names no tests, so this looks further back for them.
//
// `hold` is any such line. It needn't be its collection's latest, which may have gone on to show
// `awaiting_test`. `paid` is the last line that paid the same collection, so milk that was never
// paid drops out. The last `where` drops milk that's been paid again since the hold, and `distinct`
// leaves one row for milk that has several holds. Canceled milk isn't looked for, since it's never
// paid again.
fn read_tests_before_holds(edit tx: Tx, books: Books) -> Map<Int, List<Int>> {
  last_paid = tx.all<LastPaid>("""
    select distinct hold.collection_id, paid.estimated_from
    from (select * from {books.lines} where basis in ('awaiting_verdict', 'rejected')) hold,
      lateral (
        select * from {books.lines}
        where collection_id = hold.collection_id and basis in ('tested', 'estimated')
        order by statement_id desc limit 1) paid
    where paid.statement_id < hold.statement_id
    """)
  Map.of(last_paid, paid => (paid.collection_id, copy paid.estimated_from))
}

data SavedLine is Row { statement_id: Int, farm_id: Int, line: Line }
data SavedDeduction is Row { statement_id: Int, farm_id: Int, deduction: Deduction }

fn save(edit tx: Tx, books: Books, due: Due, statement: Statement) {
  (farm_id, totals) = (due.farm_id, statement.totals)
  statement_id = row.required(tx.execute_one<Int>("""
    insert into {books.statements}
      (farm_id, month, brought_forward, collections, corrections, vat, levies, charges, payment,
        carried_forward)
    values ({farm_id}, {due.month}, {totals.brought_forward}, {totals.collections},
      {totals.corrections}, {totals.vat}, {totals.levies}, {totals.charges}, {totals.payment},
      {totals.carried_forward})
    returning id
    """))

  // The lock has to come before the lines, whose foreign key locks their collections. Otherwise a
  // cancellation could hold the farm and wait for a collection, while this did the opposite. It
  // comes no sooner, so a cancellation can get through until then. test/docket-cancel-race.py stops
  // the job at the insert above, and relies on that.
  statement_lock.hold_off_cancellations(edit tx, books)
  lines = statement.lines.map(line => SavedLine { statement_id, farm_id, line })
  _ = tx.insert_all(books.lines, lines)
  deductions =
    statement.deductions.map(deduction => SavedDeduction { statement_id, farm_id, deduction })
  _ = tx.insert_all(books.deductions, deductions)
}
