// At each farm, the driver records the liters on the tanker's meter and the barcode of a sample.
import error
import json { Json }
import sql { Row }
import server/db { Page, Tx }
import server/http { Created }
import server/row
import server/row_ids { Id }
import server/verbs { Verbs }
import ./access { Collections, Driver, Manager, User }
import ./farms
import ./labels { Code }
import ./loads { Measured }
import ./months
import ./paging { Paging }
import ./statement_lock

pub fn add_routes(edit router: http.Router<access.Bearer>) {
  router.query("GET /loads/:load_id/collections", list_on_load)
  router.change("POST /loads/:load_id/collections", record)
  router.change("PATCH /collections/:id", mend_docket)
  router.change("DELETE /collections/:id", cancel)
}

data Docket { id: Id<Collections>, load_id: Int, farm_id: Int, liters: Int, sample: Text? }
Docket is Json { writes_null = true }
Docket is Row

fn list_on_load(user: User, edit tx: Tx, load_id: Int, paging: Paging) -> Page<Docket> {
  load = loads.find(user, edit tx, load_id)
  rows = access.collections_on_loads(user).where("load_id = {load.id}")
  tx.page<Docket>(rows, "id", paging.page())
}

// For each farm. It keeps a statement small enough to issue, which the next month's close waits
// for.
const most_in_a_day = 10

data NewDocket is Json { farm_id: Int, liters: Measured, sample: Code }

// It may come after the load's intake or its sample's result, as from a handheld that had no
// signal. A driver can only record it once, so sending it again neither pays it twice nor undoes
// what a manager has done with it.
fn record(driver: Driver, edit tx: Tx, load_id: Int, new: NewDocket) -> Created<Docket> {
  load = loads.find(driver.user, edit tx, load_id)
  farms.check_exists(edit tx, driver.user, new.farm_id)
  if access.is_resent(driver, edit tx, load.id, new.farm_id, new.sample) {
    if access.is_sample_held(driver, edit tx, new.sample) { fail sample_taken() }
    fail error.conflict(
      "A manager has canceled that docket or changed its barcode.",
      code: "docket_withdrawn",
    )
  }

  months.check_can_be_priced(edit tx, load.day)
  docket = tx.execute_one<Docket>("""
    insert into {access.collections_editable_by_driver(driver)} (load_id, farm_id, liters, sample)
    values ({load.id}, {new.farm_id}, {new.liters}, {new.sample})
    on conflict (sample) do nothing returning *
    """)
    else fail sample_taken()
  if access.count_collections(driver, edit tx, new.farm_id, load.day) > most_in_a_day {
    fail error.conflict(
      "That farm has too many collections on that day.",
      code: "too_many_collections",
    )
  }

  Created(docket)
}

data Mend { liters: Measured? = none, sample: Code? = none }
Mend is Json { null_is_none = false }

// Mends a slip on a docket. If it's already on a statement, the next one has the difference.
fn mend_docket(manager: Manager, edit tx: Tx, id: Int, mend: Mend) -> Docket {
  dockets = access.collections_editable_by_manager(manager)
  docket = error.found(tx.find<Docket>(dockets, id))
  if docket.sample is none {
    fail error.conflict("That collection is canceled.", code: "canceled")
  }

  holder = tx.one<Int>("select id from {dockets} where sample = {mend.sample}")
  if holder is some(other) and other != id { fail sample_taken() }
  if mend.sample is not none and holder is none { remember_barcode(manager, edit tx, id) }
  row.required(tx.execute_one<Docket>("""
    update {dockets}
    set liters = coalesce({mend.liters}, liters), sample = coalesce({mend.sample}, sample)
    where id = {id} returning *
    """))
}

// For a docket that shouldn't exist, as when it has the wrong farm or load. One that a statement
// has or names is kept, with no milk, so that the farmer can look it up and the next statement
// takes back anything that was paid. Either way, its barcode is free for another farm or load.
fn cancel(manager: Manager, edit tx: Tx, id: Int) {
  remember_barcode(manager, edit tx, id)
  dockets = access.collections_editable_by_manager(manager)
  farm_id = error.found(tx.find<Docket>(dockets, id)).farm_id
  statement_lock.hold_off_statements(manager, edit tx, farm_id)
  mentions = row.required(tx.one<Int>("""
    select count(*) from {access.visible_lines(manager.user)}
    where farm_id = {farm_id} and (collection_id = {id} or {id} = any(estimated_from))
    """))
  if mentions == 0 {
    tx.must_change("delete from {dockets} where id = {id}")
  } else {
    tx.must_change("update {dockets} set liters = 0, sample = null where id = {id}")
  }
}

// Call this before a collection gives up its barcode, so that its docket is refused from then on.
fn remember_barcode(manager: Manager, edit tx: Tx, id: Int) {
  tx.execute("""
    insert into {access.editable_withdrawn_dockets(manager)} (load_id, farm_id, sample)
    select collection.load_id, collection.farm_id, collection.sample
    from {access.collections_editable_by_manager(manager)}
    where collection.id = {id} and collection.sample is not null
    on conflict do nothing
    """)
}

fn sample_taken() -> error.Error {
  error.conflict("Another collection has that sample.", code: "sample_taken")
}
