// Farmers read their own statements, and managers read everyone's.
import error
import format { Flat }
import json { Json }
import sql { Row }
import time { YearMonth }
import server/db { Page, Tx }
import server/http
import server/verbs { Verbs }
import ./access { User }
import ./ledger { Line }
import ./paging { Paging }
import ./pricing { Euros }
import ./settlement { Totals }

pub fn add_routes(edit router: http.Router<access.Bearer>) {
  router.query("GET /statements", list_statements)

  // A statement comes whole, and may correct every collection that its farm has ever had.
  router.with(
    http.Options { cpu: 10s },
    group => group.query("GET /statements/:id", show_statement),
  )
}

data Summary is Json, Row {
  id: Int,
  farm_id: Int,
  month: YearMonth,
  issued_at: Moment,
  totals: Totals,
}

data Filter is http.Query { farm_id: Int? = none, month: YearMonth? = none }

fn list_statements(user: User, edit tx: Tx, filter: Filter, paging: Paging) -> Page<Summary> {
  claim if succeeds {
    every shown in result.items { access.may_see(user, shown.farm_id) }
  }

  var rows = access.visible_statements(user)
  if filter.farm_id is some(farm_id) { rows = rows.where("farm_id = {farm_id}") }
  if filter.month is some(month) { rows = rows.where("month = {month}") }
  page = tx.page<Summary>(rows, "month desc, id desc", paging.page())
  for shown in page.items { access.confirm_visible(user, shown.farm_id) }
  page
}

data Statement is Json { summary: Flat<Summary>, lines: List<Line>, charges: List<Charged> }

fn show_statement(user: User, edit tx: Tx, id: Int) -> Statement {
  claim if succeeds { access.may_see(user, result.summary.value.farm_id) }
  claim if succeeds {
    any lines_on(asker, _, _) returned checked {
      asker == user and result.lines == checked.map(each => each.line)
    }
  }

  claim if succeeds {
    any charges_on(asker, _, _) returned checked {
      asker == user and result.charges == checked.map(each => each.charged)
    }
  }

  summary = error.found(tx.find<Summary>(access.visible_statements(user), id))
  access.confirm_visible(user, summary.farm_id)
  Statement {
    summary: Flat(summary),
    lines: lines_on(user, edit tx, id).map(each => copy each.line),
    charges: charges_on(user, edit tx, id).map(each => copy each.charged),
  }
}

data FarmLine is Row { farm_id: Int, line: Line }

fn lines_on(user: User, edit tx: Tx, statement_id: Int) -> List<FarmLine> {
  claim if succeeds {
    every shown in result { access.may_see(user, shown.farm_id) }
  }

  lines = tx.all<FarmLine>("""
    select * from {access.visible_lines(user)} where statement_id = {statement_id}
    order by kind, day, collection_id
    """)
  for shown in lines { access.confirm_visible(user, shown.farm_id) }
  lines
}

data Charged is Json, Row {
  charge_id: Int,
  reference: Text,
  description: Text,
  taken: Euros,
  owed: Euros,
}

data FarmCharged is Row { farm_id: Int, charged: Charged }

// Refunds come first, by id, and then what was taken, in the order that it was.
fn charges_on(user: User, edit tx: Tx, statement_id: Int) -> List<FarmCharged> {
  claim if succeeds {
    every shown in result { access.may_see(user, shown.farm_id) }
  }

  charges = tx.all<FarmCharged>("""
    select deduction.*, charge.reference
    from {access.visible_deductions(user)}
    join {access.visible_charges(user)} charge on charge.id = deduction.charge_id
    where deduction.statement_id = {statement_id}
    order by case when deduction.taken > 0 then charge.from_month end nulls first, charge.id
    """)
  for shown in charges { access.confirm_visible(user, shown.farm_id) }
  charges
}
