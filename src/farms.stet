// The farms that supply the cooperative.
import error
import json { Json }
import sql { Row }
import server/db { Tx }
import server/http { Created }
import server/row_ids { Id }
import server/verbs { Verbs }
import ./access { Farms, Manager }
import ./labels { Code, Name }

pub fn add_routes(edit router: http.Router<Text>) { router.change("POST /farms", add_farm) }

data NewFarm is Json { supplier_number: Code, name: Name }
data Farm is Json, Row { id: Id<Farms>, supplier_number: Text, name: Text }

fn add_farm(manager: Manager, edit tx: Tx, new: NewFarm) -> Created<Farm> {
  Created(
    tx.execute_one<Farm>("""
      insert into {access.farms_for(manager)} (supplier_number, name)
      values ({new.supplier_number}, {new.name})
      on conflict (supplier_number) do nothing returning *
      """)
      else fail error.conflict("Another farm has that number.", code: "supplier_number_taken")
  )
}
