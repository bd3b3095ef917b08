// The farms that supply the cooperative.
import error
import json { Json }
import sql { Row }
import server/db { Page, Tx }
import server/http { Created }
import server/row_ids { Id }
import server/verbs { Verbs }
import ./access { Farms, Manager, User }
import ./labels { Code, Name }
import ./paging { Paging }

pub fn add_routes(edit router: http.Router<access.Bearer>) {
  router.query("GET /farms", list_farms)
  router.change("POST /farms", add_farm)
}

data NewFarm is Json { supplier_number: Code, name: Name }
data Farm is Json, Row { id: Id<Farms>, supplier_number: Text, name: Text }

fn list_farms(user: User, edit tx: Tx, paging: Paging) -> Page<Farm> {
  tx.page<Farm>(access.visible_farms(user), "id", paging.page())
}

fn add_farm(manager: Manager, edit tx: Tx, new: NewFarm) -> Created<Farm> {
  Created(
    tx.execute_one<Farm>("""
      insert into {access.editable_farms(manager)} (supplier_number, name)
      values ({new.supplier_number}, {new.name})
      on conflict (supplier_number) do nothing returning *
      """)
      else fail error.conflict("Another farm has that number.", code: "supplier_number_taken")
  )
}

// For a request whose body has a `farm_id`.
pub fn check_exists(edit tx: Tx, user: User, id: Int) {
  _ = error.check_field("farm_id", tx.find<Farm>(access.visible_farms(user), id), "isn't a farm")
}
