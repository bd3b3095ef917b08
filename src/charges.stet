// A charge is a farm's bill, as for feed. Managers make, mend and cancel them, and statements take
// them from the farm's pay (deductions.stet).

import error
import json { Json }
import time { YearMonth }
import server/db { Page, Tx }
import server/http { Created }
import server/verbs { Verbs }
import ./access { ChargeBalance, Manager, User }
import ./labels { Code, Name }
import ./paging { Paging }
import ./pricing { Billed, Euros }

pub fn add_routes(edit router: http.Router<access.Bearer>) {
  router.query("GET /charges", list_charges)
  router.query("GET /charges/:id", find)
  router.change("POST /farms/:id/charges", add_charge)
  router.change("PATCH /charges/:id", mend_charge)
  router.change("DELETE /charges/:id", cancel)
}

data Filter is http.Query { farm_id: Int? = none }

fn list_charges(user: User, edit tx: Tx, filter: Filter, paging: Paging) -> Page<ChargeBalance> {
  claim if succeeds {
    every shown in result.items { access.may_see(user, shown.farm_id) }
  }

  var rows = access.visible_charges(user)
  if filter.farm_id is some(farm_id) { rows = rows.where("farm_id = {farm_id}") }
  page = tx.page<ChargeBalance>(rows, "id", paging.page())
  for shown in page.items { access.confirm_visible(user, shown.farm_id) }
  page
}

fn find(user: User, edit tx: Tx, id: Int) -> ChargeBalance {
  claim if succeeds { access.may_see(user, result.farm_id) }

  found = error.found(tx.find<ChargeBalance>(access.visible_charges(user), id))
  access.confirm_visible(user, found.farm_id)
  found
}

data NewCharge is Json {
  reference: Code,
  description: Name,
  amount: Billed,
  from_month: YearMonth,
  per_month: Billed? = none,
}

fn add_charge(manager: Manager, edit tx: Tx, id: Int, new: NewCharge) -> Created<ChargeBalance> {
  farm_id =
    error.found(tx.one<Int>("select id from {access.visible_farms(manager.user)} where id = {id}"))
  charge_id = tx.execute_one<Int>("""
    insert into {access.editable_charges(manager)}
      (farm_id, reference, description, amount, from_month, per_month)
    values ({farm_id}, {new.reference}, {new.description}, {new.amount}, {new.from_month},
      {new.per_month})
    on conflict (reference) do nothing returning id
    """)
    else fail error.conflict("Another charge has had that reference.", code: "reference_taken")
  Created(find(manager.user, edit tx, charge_id))
}

// A field that's left out keeps its value. Only `per_month` may be null, which ends installments.
data Mend { description: Name? = none, amount: Billed? = none, per_month: Billed?? = none }
Mend is Json { null_is_none = false }

// A statement that's being issued can't take more than a new amount. The database's rules about
// charges have the two commit in turn, and whichever is second is run again.
fn mend_charge(manager: Manager, edit tx: Tx, id: Int, mend: Mend) -> ChargeBalance {
  terms = mend.applied_to(find(manager.user, edit tx, id))
  tx.must_change("""
    update {access.editable_charges(manager)}
    set description = {terms.description}, amount = {terms.amount}, per_month = {terms.per_month}
    where id = {id}
    """)
  find(manager.user, edit tx, id)
}

data Terms { description: Text, amount: Euros, per_month: Euros? }

fn Mend.applied_to(self, charge: ChargeBalance) -> Terms {
  claim succeeds == (not charge.is_canceled and (@amount else charge.amount) >= charge.taken)

  // It changes the fields that were sent, and no others.
  claim if succeeds {
    result.description == (if @description is some(sent) { sent } else { charge.description })
      and result.amount == (if @amount is some(sent) { sent } else { charge.amount })
      and result.per_month == (if @per_month is some(sent) { sent } else { charge.per_month })
  }

  // No farmer is left having paid more than their bill.
  claim if succeeds { charge.taken <= result.amount }

  if charge.is_canceled {
    fail error.conflict("That charge is canceled.", code: "canceled")
  }

  amount: Euros = @amount else charge.amount
  if amount < charge.taken {
    fail error.conflict("More than that has already been taken for it.", code: "below_taken")
  }

  Terms {
    description: @description else charge.description,
    amount,
    per_month: @per_month else charge.per_month,
  }
}

// It records no refund, since a statement that's being issued may still take more. Each statement
// refunds whatever it finds has been taken for a canceled charge.
fn cancel(manager: Manager, edit tx: Tx, id: Int) {
  tx.must_change("update {access.editable_charges(manager)} set is_canceled = true where id = {id}")
}
