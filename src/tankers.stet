// The cooperative's tankers, each of which has its own meter.
import error
import json { Json }
import sql { Row }
import server/db { Page, Tx }
import server/http { Created }
import server/row_ids { Id }
import server/verbs { Verbs }
import ./access { Manager, Tankers, User }
import ./labels { Code }
import ./paging { Paging }

pub fn add_routes(edit router: http.Router<access.Bearer>) {
  router.query("GET /tankers", list_tankers)
  router.change("POST /tankers", add_tanker)
}

data NewTanker is Json { registration: Code }
data Tanker is Json, Row { id: Id<Tankers>, registration: Text }

fn list_tankers(user: User, edit tx: Tx, paging: Paging) -> Page<Tanker> {
  tx.page<Tanker>(access.visible_tankers(user), "id", paging.page())
}

fn add_tanker(manager: Manager, edit tx: Tx, new: NewTanker) -> Created<Tanker> {
  Created(
    tx.execute_one<Tanker>("""
      insert into {access.editable_tankers(manager)} (registration) values ({new.registration})
      on conflict (registration) do nothing returning *
      """)
      else fail error.conflict("Another tanker has that registration.", code: "registration_taken")
  )
}

// For a request whose body has a `tanker_id`.
pub fn check_exists(edit tx: Tx, user: User, id: Int) {
  found = tx.find<Tanker>(access.visible_tankers(user), id)
  _ = error.check_field("tanker_id", found, "isn't a tanker")
}
