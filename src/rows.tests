// Helpers for the tests that write to the database themselves.
import format { Flat }
import json { Json }
import sql
import server/db
import server/test_db
import ./pricing { Euros, Percent, Price }

// Runs them in one transaction. Returns why that failed, or "saved".
pub fn outcome_of(statements: [Sql]) -> Text {
  with db.Pool = db.new_pool(), db.Db = test_db.of_scene() {
    db.transaction(
      tx => for statement in statements { tx.execute(db.unchecked(copy statement)) }
    ) catch e {
      return "{e.detail()}"
    }
  }

  "saved"
}

// Each field of these rows goes to the column that has its name. It's left out if the database is
// from a release that didn't have that column yet.
pub data StatementRow is Json {
  id: Int,
  farm_id: Int = 1,
  month: Text,
  brought_forward: Euros = 0,
  collections: Euros = 0,
  corrections: Euros = 0,
  vat: Euros = 0,
  levies: Euros = 0,
  charges: Euros = 0,
  payment: Euros = 0,
  carried_forward: Euros = 0,
}

pub data LineRow is Json {
  statement_id: Int,
  collection_id: Int,
  farm_id: Int = 1,
  kind: Text = "collection",
  day: Text,
  amount: Euros = 0,
  levy_added: Euros = 0,
  vat_added: Euros = 0,
  liters: Int = 1000,
  basis: Text,
  fat: Percent? = none,
  protein: Percent? = none,
  estimated_from: List<Int> = [],
  price: Flat<Price>,
  value: Euros = 0,
  levy: Euros = 0,
  vat: Euros = 0,
}

pub data DeductionRow is Json {
  statement_id: Int,
  charge_id: Int,
  farm_id: Int = 1,
  description: Text = "Feed",
  taken: Euros,
  owed: Euros,
}

pub fn StatementRow.insert(self) -> Sql {
  """
    insert into statement select * from jsonb_populate_record(
      null::statement, {json.encode(self)}::text::jsonb || jsonb_build_object('issued_at', now()))
    """
}

pub fn LineRow.insert(self) -> Sql {
  """
    insert into statement_line
    select * from jsonb_populate_record(null::statement_line, {json.encode(self)}::text::jsonb)
    """
}

pub fn DeductionRow.insert(self) -> Sql {
  """
    insert into deduction
    select * from jsonb_populate_record(null::deduction, {json.encode(self)}::text::jsonb)
    """
}
