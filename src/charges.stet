// A charge is a farm's bill, as for feed. Managers make and cancel them, and statements take them
// from the farm's pay (deductions.stet).

import error
import json { Json }
import time { YearMonth }
import server/db { Page, Tx }
import server/http { Created }
import server/verbs { Verbs }
import ./access { ChargeBalance, Manager, User }
import ./labels { Code, Name }
import ./paging { Paging }
import ./pricing { Billed }

pub fn add_routes(edit router: http.Router<access.Bearer>) {
  router.query("GET /charges", list_charges)
  router.query("GET /charges/:id", find)
  router.change("POST /farms/:id/charges", add_charge)
  router.change("DELETE /charges/:id", cancel)
}

data Filter is http.Query { farm_id: Int? = none }

fn list_charges(user: User, edit tx: Tx, filter: Filter, paging: Paging) -> Page<ChargeBalance> {
  claim if succeeds {
    every shown in result.items { access.may_see(user, shown.farm_id) }
  }

  var rows = access.visible_charges(user)
  if filter.farm_id is some(farm_id) { rows = rows.where("farm_id = {farm_id}") }
  page = tx.page<ChargeBalance>(rows, "id", paging.page())
  for shown in page.items { access.confirm_visible(user, shown.farm_id) }
  page
}

fn find(user: User, edit tx: Tx, id: Int) -> ChargeBalance {
  claim if succeeds { access.may_see(user, result.farm_id) }

  found = error.found(tx.find<ChargeBalance>(access.visible_charges(user), id))
  access.confirm_visible(user, found.farm_id)
  found
}

data NewCharge is Json {
  reference: Code,
  description: Name,
  amount: Billed,
  from_month: YearMonth,
  per_month: Billed? = none,
}

fn add_charge(manager: Manager, edit tx: Tx, id: Int, new: NewCharge) -> Created<ChargeBalance> {
  farm_id =
    error.found(tx.one<Int>("select id from {access.visible_farms(manager.user)} where id = {id}"))
  charge_id = tx.execute_one<Int>("""
    insert into {access.editable_charges(manager)}
      (farm_id, reference, description, amount, from_month, per_month)
    values ({farm_id}, {new.reference}, {new.description}, {new.amount}, {new.from_month},
      {new.per_month})
    on conflict (reference) do nothing returning id
    """)
    else fail error.conflict("Another charge has had that reference.", code: "reference_taken")
  Created(find(manager.user, edit tx, charge_id))
}

// It records no refund, since a statement that's being issued may still take more. Each statement
// refunds whatever it finds has been taken for a canceled charge.
fn cancel(manager: Manager, edit tx: Tx, id: Int) {
  tx.must_change("update {access.editable_charges(manager)} set is_canceled = true where id = {id}")
}
