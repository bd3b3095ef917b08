// Has a cancellation of a collection take turns with the saving of its farm's statement.
//
// A cancellation deletes its collection only if no statement has or names it. Being serializable
// doesn't protect that check, since statements are saved at read committed (issuing.stet). So both
// sides lock the farm's row, until they commit.
// - If the cancellation is first, the database refuses a statement that no longer fits, and the job
//   makes it again.
// - If the statement is first, the cancellation is run again, and then sees it.
//
// Any other request that relies on what a farm's statements don't have needs this too, or else a
// rule in db_rules. test/docket-cancel-race.py forces both orders.

import server/db { Tx }
import ./access { Books, Manager }

// After this, the transaction sees all of the farm's statements, and no other is saved until it
// ends. It waits for one that's being saved.
pub fn hold_off_statements(manager: Manager, edit tx: Tx, farm_id: Int) {
  tx.execute("select 1 from {access.editable_farms(manager)} where id = {farm_id} for share")
}

// It has to write the row, although nothing changes. Postgres makes a serializable transaction run
// again if it locks a row that was updated after it began. If the row had merely been locked, the
// cancellation would wait, and then carry on without seeing the statement.
//
// `name` is in no key, so this doesn't hold up a new docket, which only refers to the farm.
pub fn hold_off_cancellations(edit tx: Tx, books: Books) {
  tx.must_change("update {books.farm} set name = name")
}
