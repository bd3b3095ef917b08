// Finds the tankers whose meters keep disagreeing with the creamery's. It doesn't affect anyone's
// pay, which goes by the liters on their own dockets.

import error
import json { Json }
import sql { Row, Rows }
import server/db { Page, Tx }
import server/http
import server/verbs { Verbs }
import ./access { Manager }
import ./loads
import ./paging { Paging }
import ./pricing { Hundredths }

pub fn add_routes(edit router: http.Router<access.Bearer>) {
  router.query("GET /reports/meters", list_suspects)
}

type LoadCount = Int where 1 <= it <= 1000
type Tolerance = Hundredths where 0 <= it <= 100

// A tanker is listed if `at_least` of its `last` measured loads differ from the creamery's figure
// by more than `percent` of that.
data Threshold is http.Query {
  last: LoadCount = 10,
  at_least: LoadCount = 3,
  percent: Tolerance = 0.5,
}

// Errors in both directions can cancel out in the liters, so each direction has its own count.
data Suspect is Json, Row {
  tanker_id: Int,
  registration: Text,
  loads_compared: Int,
  loads_over: Int,
  loads_under: Int,
  tanker_liters: Int,
  creamery_liters: Int,
}

fn list_suspects(
  manager: Manager,
  edit tx: Tx,
  threshold: Threshold,
  paging: Paging,
) -> Page<Suspect> {
  if threshold.at_least > threshold.last {
    fail error.bad_request("at_least can't be more than last.")
  }

  // A load whose dockets haven't come in says nothing about the meter.
  compared: Rows<Suspect> = """
    select tanker.id as tanker_id, tanker.registration,
      count(*) as loads_compared,
      count(*) filter (where excess > allowed) as loads_over,
      count(*) filter (where excess < -allowed) as loads_under,
      coalesce(sum(recent.tanker_liters), 0)::bigint as tanker_liters,
      coalesce(sum(recent.creamery_liters), 0)::bigint as creamery_liters
    from {access.visible_tankers(manager.user)}
    cross join lateral (
      select measured.tanker_liters, measured.creamery_liters,
        measured.tanker_liters - measured.creamery_liters as excess,
        measured.creamery_liters * {threshold.percent}::numeric / 100 as allowed
      from (select * from {loads.seen_by(manager.user)}) measured
      where measured.tanker_id = tanker.id
        and measured.creamery_liters is not null and measured.tanker_liters > 0
      order by measured.day desc, measured.id desc limit {threshold.last}) recent
    group by tanker.id, tanker.registration
    """
  suspects = compared.where("loads_over + loads_under >= {threshold.at_least}")
  tx.page<Suspect>(suspects, "tanker_id", paging.page())
}
