// Shows collections beside their intakes and results, and finds those that the lab hasn't tested.
import error
import sql { Rows }
import time { Date }
import server/db { Page, Tx }
import server/http
import server/verbs { Verbs }
import ./access { Manager, Matched, User }
import ./paging { Paging }

pub fn add_routes(edit router: http.Router<access.Bearer>) {
  router.query("GET /collections", list_collections)
  router.query("GET /collections/:id", find)
  router.query("GET /reports/untested", list_untested)
  router.change("POST /collections/:id/release", release)
}

data Filter is http.Query { farm_id: Int? = none, from: Date? = none, to: Date? = none }

fn filtered(user: User, filter: Filter) -> Rows<Matched> {
  var rows = access.visible_matches(user)
  if filter.farm_id is some(farm_id) { rows = rows.where("farm_id = {farm_id}") }
  if filter.from is some(first_day) { rows = rows.where("day >= {first_day}") }
  if filter.to is some(last_day) { rows = rows.where("day <= {last_day}") }
  rows
}

fn list_collections(user: User, edit tx: Tx, filter: Filter, paging: Paging) -> Page<Matched> {
  claim if succeeds {
    every shown in result.items { access.may_see(user, shown.farm_id) }
  }

  page = tx.page<Matched>(filtered(user, filter), "day desc, id desc", paging.page())
  for shown in page.items { access.confirm_visible(user, shown.farm_id) }
  page
}

pub fn find(user: User, edit tx: Tx, id: Int) -> Matched {
  claim if succeeds { access.may_see(user, result.farm_id) }

  found = error.found(tx.find<Matched>(access.visible_matches(user), id))
  access.confirm_visible(user, found.farm_id)
  found
}

// These have no fat and protein, or are held for want of a verdict. The oldest come first.
fn list_untested(manager: Manager, edit tx: Tx, filter: Filter, paging: Paging) -> Page<Matched> {
  rows = filtered(manager.user, filter).where("""
    sample is not null
    and (fat is null or (load_status = 'rejected' and passed is null and not is_released))
    """)
  tx.page<Matched>(rows, "day, id", paging.page())
}

// Without this, a farm on a rejected load would never be paid if the lab lost its sample.
fn release(manager: Manager, edit tx: Tx, id: Int) -> Matched {
  found = find(manager.user, edit tx, id)
  if found.sample is none or found.load_status != :rejected or found.passed is not none {
    fail error.conflict("That collection isn't waiting for a verdict.", code: "not_held")
  }

  dockets = access.collections_editable_by_manager(manager)
  tx.must_change("update {dockets} set is_released = true where id = {id}")
  find(manager.user, edit tx, id)
}
