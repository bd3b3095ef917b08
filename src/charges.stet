// A charge is a farm's bill, as for feed. Managers make and cancel them, and statements take them
// from the farm's pay.

import error
import json { Json }
import sql { Row }
import time { YearMonth }
import server/db { Page, Tx }
import server/http { Created }
import server/row_ids { Id }
import server/verbs { Verbs }
import ./access { Charges, Manager, User }
import ./labels { Code, Name }
import ./paging { Paging }
import ./pricing { Billed, Euros }

pub fn add_routes(edit router: http.Router<access.Bearer>) {
  router.query("GET /charges", list_charges)
  router.query("GET /charges/:id", find)
  router.change("POST /farms/:id/charges", add_charge)
  router.change("DELETE /charges/:id", cancel)
}

data Charge {
  id: Id<Charges>,
  farm_id: Int,
  reference: Text,
  description: Text,
  amount: Euros,
  from_month: YearMonth,
  per_month: Euros?,
  is_canceled: Bool,
  taken: Euros,
  owed: Euros,
}

Charge is Json { writes_null = true }
Charge is Row

fn seen_by(user: User) -> sql.Rows<Charge> {
  """
    select *, 0 as taken, case when is_canceled then 0 else amount end as owed
    from {access.visible_charges(user)}
    """
}

data Filter is http.Query { farm_id: Int? = none }

fn list_charges(user: User, edit tx: Tx, filter: Filter, paging: Paging) -> Page<Charge> {
  claim if succeeds {
    every shown in result.items { access.may_see(user, shown.farm_id) }
  }

  var rows = seen_by(user)
  if filter.farm_id is some(farm_id) { rows = rows.where("farm_id = {farm_id}") }
  page = tx.page<Charge>(rows, "id", paging.page())
  for shown in page.items { access.confirm_visible(user, shown.farm_id) }
  page
}

fn find(user: User, edit tx: Tx, id: Int) -> Charge {
  claim if succeeds { access.may_see(user, result.farm_id) }

  found = error.found(tx.find<Charge>(seen_by(user), id))
  access.confirm_visible(user, found.farm_id)
  found
}

data NewCharge is Json {
  reference: Code,
  description: Name,
  amount: Billed,
  from_month: YearMonth,
  per_month: Billed? = none,
}

fn add_charge(manager: Manager, edit tx: Tx, id: Int, new: NewCharge) -> Created<Charge> {
  farm_id =
    error.found(tx.one<Int>("select id from {access.visible_farms(manager.user)} where id = {id}"))
  charge_id = tx.execute_one<Int>("""
    insert into {access.editable_charges(manager)}
      (farm_id, reference, description, amount, from_month, per_month)
    values ({farm_id}, {new.reference}, {new.description}, {new.amount}, {new.from_month},
      {new.per_month})
    on conflict (reference) do nothing returning id
    """)
    else fail error.conflict("Another charge has had that reference.", code: "reference_taken")
  Created(find(manager.user, edit tx, charge_id))
}

// The row is kept, and so its reference stays taken.
fn cancel(manager: Manager, edit tx: Tx, id: Int) {
  tx.must_change("update {access.editable_charges(manager)} set is_canceled = true where id = {id}")
}
