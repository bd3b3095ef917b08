// Farmers read their own statements, and managers read everyone's.
import error
import format { Flat }
import json { Json }
import sql { Row }
import time { YearMonth }
import server/db { Page, Tx }
import server/http
import server/verbs { Verbs }
import ./access { User }
import ./paging { Paging }
import ./settlement { Line, Totals }

pub fn add_routes(edit router: http.Router<Text>) {
  router.query("GET /statements", list_statements)
  router.query("GET /statements/:id", show_statement)
}

data Summary is Json, Row {
  id: Int,
  farm_id: Int,
  month: YearMonth,
  issued_at: Moment,
  totals: Totals,
}

data Filter is http.Query { farm_id: Int? = none, month: YearMonth? = none }

fn list_statements(user: User, edit tx: Tx, filter: Filter, paging: Paging) -> Page<Summary> {
  var rows = access.visible_statements(user)
  if filter.farm_id is some(farm_id) { rows = rows.where("farm_id = {farm_id}") }
  if filter.month is some(month) { rows = rows.where("month = {month}") }
  tx.page<Summary>(rows, "month desc, id desc", paging.page())
}

data Statement is Json { summary: Flat<Summary>, lines: List<Line> }

fn show_statement(user: User, edit tx: Tx, id: Int) -> Statement {
  summary = error.found(tx.find<Summary>(access.visible_statements(user), id))
  lines = tx.all<Line>("""
    select * from {access.visible_lines(user)} where statement_id = {id}
    order by kind, day, collection_id
    """)
  Statement { summary: Flat(summary), lines }
}
