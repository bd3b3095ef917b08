// Each month has its own price, which a board usually sets once it has ended.
import error
import json { Json }
import sql { Row }
import time { YearMonth }
import server/db { Page, Tx }
import server/http
import server/verbs { Verbs }
import ./access { Manager, User }
import ./paging { Paging }
import ./pricing { Price }

pub fn add_routes(edit router: http.Router<Text>) {
  router.query("GET /months", list_months)
  router.query("GET /months/:month", find)
  router.change("PUT /months/:month/price", set_price)
}

data Month is Json, Row { id: YearMonth, price: Price }

fn list_months(_: User, edit tx: Tx, paging: Paging) -> Page<Month> {
  tx.page<Month>(access.months(), "id desc", paging.page())
}

fn find(_: User, edit tx: Tx, month: YearMonth) -> Month {
  error.found(tx.find<Month>(access.months(), month))
}

fn set_price(manager: Manager, edit tx: Tx, month: YearMonth, price: Price) -> Month {
  tx.execute("""
    insert into {access.editable_months(manager)} (id, protein_per_kg, fat_per_kg, charge_per_liter)
    values ({month}, {price.protein_per_kg}, {price.fat_per_kg}, {price.charge_per_liter})
    on conflict (id) do update set
      protein_per_kg = excluded.protein_per_kg,
      fat_per_kg = excluded.fat_per_kg,
      charge_per_liter = excluded.charge_per_liter
    """)
  find(manager.user, edit tx, month)
}
