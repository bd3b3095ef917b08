// Managers add accounts, and hand out their tokens.
import error
import json { Json }
import sql { Row }
import server/auth
import server/db { Page, Tx }
import server/http { Created }
import server/row
import server/row_ids { Id }
import server/verbs { Verbs }
import ./access { Accounts, Manager, Role }
import ./farms
import ./labels { Name }
import ./paging { Paging }

pub fn add_routes(edit router: http.Router<access.Bearer>) {
  router.query("GET /accounts", list_accounts)
  router.change("POST /accounts", add_account)

  // A token is never stored, so a retry can't be sent the same one. It gets a new one.
  router.change("POST /accounts/:id/token", replace_token, key: :ignored)
  router.change("DELETE /accounts/:id/token", revoke_token)
}

data NewAccount is Json { name: Name, role: Role, farm_id: Int? = none }
data Account is Json, Row { id: Id<Accounts>, name: Text, role: Role, farm_id: Int? }

fn list_accounts(manager: Manager, edit tx: Tx, paging: Paging) -> Page<Account> {
  tx.page<Account>(access.editable_accounts(manager), "id", paging.page())
}

fn add_account(manager: Manager, edit tx: Tx, new: NewAccount) -> Created<Account> {
  if (new.role == :farmer) != (new.farm_id is not none) {
    fail error.bad_request("A farmer needs a farm_id, and nobody else has one.")
  }

  if new.farm_id is some(farm_id) { farms.check_exists(edit tx, manager.user, farm_id) }
  Created(row.required(tx.execute_one<Account>("""
    insert into {access.editable_accounts(manager)} (name, role, farm_id)
    values ({new.name}, {new.role}, {new.farm_id}) returning *
    """)))
}

// The account's last token stops working.
fn replace_token(manager: Manager, edit tx: Tx, id: Int) -> http.Response {
  check_token_is_stored(id)
  token = auth.new_token()
  tx.must_change(
    "update {access.editable_accounts(manager)} set token_hash = {token.hash} where id = {id}"
  )
  http.json_with_token(201, "token", token)
}

fn revoke_token(manager: Manager, edit tx: Tx, id: Int) {
  check_token_is_stored(id)
  tx.must_change("update {access.editable_accounts(manager)} set token_hash = null where id = {id}")
}

fn check_token_is_stored(account_id: Int) {
  if account_id == access.admin_id {
    fail error.conflict(
      "To end the admin's token, change ADMIN_TOKEN and restart.",
      code: "token_is_a_setting",
    )
  }
}
