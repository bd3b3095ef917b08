// Each month has its own price, which a board usually sets once it has ended. Closing the month
// then issues its statements.

import error
import json { Json }
import sql { Row, Rows }
import time { YearMonth }
import server/db { Page, Tx }
import server/http { Accepted }
import server/verbs { Verbs }
import ./access { Manager, User }
import ./calendar
import ./paging { Paging }
import ./pricing { LevyRate, Price, Rate, VatRate }

pub fn add_routes(edit router: http.Router<access.Bearer>) {
  router.query("GET /months", list_months)
  router.query("GET /months/:month", find)
  router.change("PUT /months/:month/price", set_price)
  router.change("POST /months/:month/close", close)
}

data Month is Json, Row { id: YearMonth, price: Price, is_closed: Bool, farms_waiting: Int }

fn months() -> Rows<Month> {
  """
    select month.*,
      (select count(*) from {access.due_statements()} where due_statement.month = month.id)
        as farms_waiting
    from {access.months()}
    """
}

fn list_months(_: User, edit tx: Tx, paging: Paging) -> Page<Month> {
  tx.page<Month>(months(), "id desc", paging.page())
}

fn find(_: User, edit tx: Tx, month: YearMonth) -> Month {
  error.found(tx.find<Month>(months(), month))
}

// A levy or a VAT rate that's left out keeps the month's figure.
data NewPrice {
  protein_per_kg: Rate,
  fat_per_kg: Rate,
  charge_per_liter: Rate,
  levy_per_liter: LevyRate? = none,
  vat_percent: VatRate? = none,
}

NewPrice is Json { null_is_none = false }

// If the month is closed, a new price is paid as corrections on the next statements.
fn set_price(manager: Manager, edit tx: Tx, month: YearMonth, price: NewPrice) -> Month {
  tx.execute("""
    insert into {access.editable_months(manager)} (id, protein_per_kg, fat_per_kg, charge_per_liter)
    values ({month}, {price.protein_per_kg}, {price.fat_per_kg}, {price.charge_per_liter})
    on conflict (id) do update set
      protein_per_kg = excluded.protein_per_kg,
      fat_per_kg = excluded.fat_per_kg,
      charge_per_liter = excluded.charge_per_liter
    """)
  tx.must_change("""
    update {access.editable_months(manager)} set
      levy_per_liter = coalesce({price.levy_per_liter}, levy_per_liter),
      vat_percent = coalesce({price.vat_percent}, vat_percent)
    where id = {month}
    """)
  find(manager.user, edit tx, month)
}

// The statements are issued in the background, one farm at a time (issuing.stet).
fn close(manager: Manager, edit tx: Tx, month: YearMonth) -> Accepted<Month> {
  found = tx.find<Month>(months(), month)
    else fail error.conflict("Set the month's price first.", code: "no_price")
  if found.is_closed {
    fail error.conflict("That month is already closed.", code: "already_closed")
  }

  if calendar.day_at(Clock.now()) <= month.last_day() {
    fail error.conflict("That month hasn't ended.", code: "not_ended")
  }

  check_is_next(manager, edit tx, month)
  tx.must_change("update {access.editable_months(manager)} set is_closed = true where id = {month}")
  tx.execute("""
    insert into {access.editable_due_statements(manager)} (farm_id, month)
    select farm.id, {month} from {access.visible_farms(manager.user)} order by farm.id
    """)
  Accepted(find(manager.user, edit tx, month))
}

// Months close in order, from the first that has milk. With `check_can_be_priced`, that gives every
// collection on a statement a price for its own month.
fn check_is_next(manager: Manager, edit tx: Tx, month: YearMonth) {
  if tx.one<Month>("select * from {months()} where is_closed order by id desc limit 1")
      is some(last) {
    if last.id.months_until(month) != 1 {
      fail error.conflict(
        "Close the month after the last one that was closed.",
        code: "out_of_order",
      )
    }

    if last.farms_waiting > 0 {
      fail error.conflict("Last month's statements are still being issued.", code: "still_issuing")
    }

    return
  }

  matches = access.visible_matches(manager.user)
  earliest = tx.one<time.Date>("select day from {matches} order by day limit 1")
  if earliest.map(day => day.year_month()) != some(month) {
    fail error.conflict("Close the month of the earliest collection first.", code: "out_of_order")
  }
}

// A month before the first that was closed never can be, so its milk would never be paid for.
pub fn check_can_be_priced(edit tx: Tx, day: time.Date) {
  first = tx.one<YearMonth>("select id from {access.months()} where is_closed order by id limit 1")
  if first is some(month) and day < month.first_day() {
    fail error.conflict(
      "That load is from before the first statements.",
      code: "before_first_month",
    )
  }
}

pub fn check_is_issued(edit tx: Tx, month: YearMonth) {
  is_issued =
    tx.find<Month>(months(), month) is some(found) and found.is_closed and found.farms_waiting == 0
  if not is_issued {
    fail error.conflict("That month's statements haven't all been issued.", code: "not_issued")
  }
}
