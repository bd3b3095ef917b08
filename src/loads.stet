// A load is one tanker's round of farms. Its driver begins it, and the creamery measures it whole
// and accepts or rejects it.

import error
import json { Json }
import sql { Row, Rows }
import time { Date }
import server/db { Page, Tx }
import server/http { Created }
import server/row
import server/verbs { Verbs }
import ./access { Creamery, Driver, User }
import ./calendar
import ./paging { Paging }
import ./pricing { Liters }
import ./tankers

pub fn add_routes(edit router: http.Router<access.Bearer>) {
  router.query("GET /loads", list_loads)
  router.change("POST /loads", begin_load)
  router.query("GET /loads/:id", find)
  router.change("PUT /loads/:id/intake", record_intake)
}

pub type Status = awaiting_intake | accepted | rejected
pub Status is Json
pub Status is Row

pub data Load {
  id: Int,
  tanker_id: Int,
  driver_id: Int,
  day: Date,
  status: Status,
  // The sum of its collections, by the tanker's meter.
  tanker_liters: Int,
  creamery_liters: Int?,
}

pub Load is Json { writes_null = true }
pub Load is Row

pub fn seen_by(user: User) -> Rows<Load> {
  """
    select load.*, coalesce(intake.outcome, 'awaiting_intake') as status,
      intake.liters as creamery_liters,
      coalesce(
        (select sum(collection.liters) from {access.collections_on_loads(user)}
          where collection.load_id = load.id),
        0)::bigint as tanker_liters
    from {access.visible_loads(user)}
    left join {access.visible_intakes(user)} on intake.load_id = load.id
    """
}

pub fn find(user: User, edit tx: Tx, id: Int) -> Load {
  error.found(tx.find<Load>(seen_by(user), id))
}

data Filter is http.Query { tanker_id: Int? = none, day: Date? = none, status: Status? = none }

fn list_loads(user: User, edit tx: Tx, filter: Filter, paging: Paging) -> Page<Load> {
  var rows = seen_by(user)
  if filter.tanker_id is some(tanker_id) { rows = rows.where("tanker_id = {tanker_id}") }
  if filter.day is some(day) { rows = rows.where("day = {day}") }
  if filter.status is some(status) { rows = rows.where("status = {status}") }
  tx.page<Load>(rows, "day desc, id desc", paging.page())
}

data NewLoad is Json { tanker_id: Int, day: Date }

fn begin_load(driver: Driver, edit tx: Tx, new: NewLoad) -> Created<Load> {
  if new.day > calendar.day_at(Clock.now()) {
    fail error.bad_request("That day hasn't come yet.", code: "future_day")
  }

  tankers.check_exists(edit tx, driver.user, new.tanker_id)
  id = row.required(tx.execute_one<Int>("""
    insert into {access.editable_loads(driver)} (tanker_id, driver_id, day)
    values ({new.tanker_id}, {driver.user.id}, {new.day}) returning id
    """))
  Created(find(driver.user, edit tx, id))
}

type Outcome = accepted | rejected
Outcome is Row

pub type Measured = Liters where it >= 1

// A rejected load may never be pumped through the creamery's meter.
data Intake is Json { outcome: Outcome, liters: Measured? = none }

// A second intake replaces the first.
fn record_intake(creamery: Creamery, edit tx: Tx, id: Int, intake: Intake) -> Load {
  _ = find(creamery.user, edit tx, id)
  if intake.outcome == :accepted {
    _ = error.check_field("liters", intake.liters, "is needed for an accepted load")
  }

  tx.execute("""
    insert into {access.editable_intakes(creamery)} (load_id, outcome, liters)
    values ({id}, {intake.outcome}, {intake.liters})
    on conflict (load_id) do update set outcome = excluded.outcome, liters = excluded.liters
    """)
  find(creamery.user, edit tx, id)
}
