// The list that goes to the bank: what each farm is paid for a month.
import format { Flat }
import json { Json }
import sql { Row, Rows }
import time { YearMonth }
import server/db { Page, Tx }
import server/http
import server/row
import server/verbs { Verbs }
import ./access { Manager }
import ./months
import ./paging { Paging }
import ./pricing { Euros }

pub fn add_routes(edit router: http.Router<access.Bearer>) {
  router.query("GET /months/:month/payments", list_payments)
}

data Payment is Json, Row {
  farm_id: Int,
  supplier_number: Text,
  name: Text,
  statement_id: Int,
  payment: Euros,
}

// `total` is the whole month's, and not just this page's.
data Payments is Json { page: Flat<Page<Payment>>, total: Euros }

fn list_payments(manager: Manager, edit tx: Tx, month: YearMonth, paging: Paging) -> Payments {
  months.check_is_issued(edit tx, month)
  rows: Rows<Payment> = """
    select statement.farm_id, farm.supplier_number, farm.name, statement.id as statement_id,
      statement.payment
    from {access.visible_statements(manager.user)}
    join {access.visible_farms(manager.user)} on farm.id = statement.farm_id
    where statement.month = {month} and statement.payment > 0
    """
  Payments {
    page: Flat(tx.page<Payment>(rows, "farm_id", paging.page())),
    total: row.required(tx.one<Euros>("select coalesce(sum(payment), 0) from {rows}")),
  }
}
