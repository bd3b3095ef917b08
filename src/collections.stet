// At each farm, the driver records the liters on the tanker's meter and the barcode of a sample.
import error
import json { Json }
import sql { Row }
import server/db { Page, Tx }
import server/http { Created }
import server/row_ids { Id }
import server/verbs { Verbs }
import ./access { Collections, Driver, User }
import ./farms
import ./labels { Code }
import ./loads { Measured }
import ./months
import ./paging { Paging }

pub fn add_routes(edit router: http.Router<Text>) {
  router.query("GET /loads/:load_id/collections", list_on_load)
  router.change("POST /loads/:load_id/collections", record)
}

data Docket { id: Id<Collections>, load_id: Int, farm_id: Int, liters: Int, sample: Text? }
Docket is Json { writes_null = true }
Docket is Row

fn list_on_load(user: User, edit tx: Tx, load_id: Int, paging: Paging) -> Page<Docket> {
  load = loads.find(user, edit tx, load_id)
  rows = access.collections_on_loads(user).where("load_id = {load.id}")
  tx.page<Docket>(rows, "id", paging.page())
}

data NewDocket is Json { farm_id: Int, liters: Measured, sample: Code }

// It may come after the load's intake or its sample's result, as from a handheld that had no
// signal. A barcode is only taken once, so a docket that's sent twice isn't paid twice.
fn record(driver: Driver, edit tx: Tx, load_id: Int, new: NewDocket) -> Created<Docket> {
  load = loads.find(driver.user, edit tx, load_id)
  farms.check_exists(edit tx, driver.user, new.farm_id)
  months.check_can_be_priced(edit tx, load.day)
  Created(
    tx.execute_one<Docket>("""
      insert into {access.editable_collections(driver)} (load_id, farm_id, liters, sample)
      values ({load.id}, {new.farm_id}, {new.liters}, {new.sample})
      on conflict (sample) do nothing returning *
      """)
      else fail sample_taken()
  )
}

fn sample_taken() -> error.Error {
  error.conflict("Another collection has that sample.", code: "sample_taken")
}
