// The farms that supply the cooperative.
import error
import json { Json }
import sql { Row }
import time { Date }
import server/db { Page, Tx }
import server/http { Created }
import server/row_ids { Id }
import server/verbs { Verbs }
import ./access { Farms, Manager, User }
import ./labels { Code, Name }
import ./paging { Paging }

pub fn add_routes(edit router: http.Router<access.Bearer>) {
  router.query("GET /farms", list_farms)
  router.change("POST /farms", add_farm)
  router.change("PUT /farms/:id/vat", set_registration)
}

data NewFarm is Json { supplier_number: Code, name: Name }

data Farm { id: Id<Farms>, supplier_number: Text, name: Text, registered_from: Date? }
Farm is Json { writes_null = true }
Farm is Row

fn list_farms(user: User, edit tx: Tx, paging: Paging) -> Page<Farm> {
  tx.page<Farm>(access.visible_farms(user), "id", paging.page())
}

fn add_farm(manager: Manager, edit tx: Tx, new: NewFarm) -> Created<Farm> {
  Created(
    tx.execute_one<Farm>("""
      insert into {access.editable_farms(manager)} (supplier_number, name)
      values ({new.supplier_number}, {new.name})
      on conflict (supplier_number) do nothing returning *
      """)
      else fail error.conflict("Another farm has that number.", code: "supplier_number_taken")
  )
}

// It has to be sent, even as a null, so that an empty body can't end a registration.
data Registration is Json { registered_from: Date?? }

// If that changes the VAT of milk that's already on a statement, the next one has the difference.
fn set_registration(manager: Manager, edit tx: Tx, id: Int, new: Registration) -> Farm {
  first_day = error.check_field("registered_from", new.registered_from, "is needed")
  error.found(tx.execute_one<Farm>("""
    update {access.editable_farms(manager)} set registered_from = {first_day}
    where id = {id} returning *
    """))
}

// For a request whose body has a `farm_id`.
pub fn check_exists(edit tx: Tx, user: User, id: Int) {
  _ = error.check_field("farm_id", tx.find<Farm>(access.visible_farms(user), id), "isn't a farm")
}
