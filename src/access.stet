// Who is calling, and which rows they may reach. A statement can only take a table from one of
// these functions, so a handler can't forget the rule.

import error
import json { Json }
import keys
import sql { Everyone, Row, Rows, Writable }
import server/auth
import server/db { Tx }
import server/http { SignedIn }
import server/row
import server/row_ids { Id }
import server/tables
import server/verbs

// ## Callers

pub type Role = farmer | driver | creamery | lab | manager
pub Role is Json
pub Role is Row

data Account is Row { id: Int, role: Role, farm_id: Int? }

// The migration that creates the accounts adds this one, which is a manager.
const admin_id: Str = "1"

// The admin's token is a setting. Every other is stored, as its hash.
pub fn sign_in(request: http.SignInRequest, admin_token: keys.Key) -> auth.SignIn<Text> {
  proof = auth.verify_key("ADMIN_TOKEN", request.bearer(), admin_token) catch e {
    return auth.key_unavailable(e)
  }

  if proof is not none {
    return auth.by_proof_lookup(proof, _ => :found(copy admin_id, Int(Role.manager)))
  }

  auth.by_hash(request.bearer(), hash => {
    owner = Accounts.whole().find_by_token<Account>("token_hash", hash) else return :unknown
    :found("{owner.id}", Int(owner.role))
  })
}

// Anyone who has an account. What they see depends on their role.
pub check User { id: Int, role: Role, farm_id: Int? }

pub User is verbs.Caller<Text> {
  checks = ["account"]
  fn admit(take by: SignedIn<Text>, _: (), edit tx: Tx) -> User {
    admit_any_of(edit tx, by, Role.all)
  }
}

pub check Manager { pub readonly user: User }

pub Manager is verbs.Caller<Text> {
  checks = ["manager"]
  fn admit(take by: SignedIn<Text>, _: (), edit tx: Tx) -> Manager {
    Manager { user: admit_any_of(edit tx, by, [:manager]) }
  }
}

fn admit_any_of(edit tx: Tx, by: SignedIn<Text>, roles: [Role]) -> User {
  id = by.id.to_int() else panic("sign_in gives an account's id")
  account = row.required(tx.find<Account>(Accounts.rows(), id))
  if not roles.has(account.role) { fail error.forbidden() }
  User { id, role: account.role, farm_id: account.farm_id }
}

// ## Accounts

pub type Accounts {}

Accounts is tables.Shared {
  name = "account"
  fixed = ["role", "farm_id"]
}

pub Accounts is row_ids.Table {
  Key = Int
  fn column() -> row_ids.Column { Accounts.whole().ids_in("id") }
}

pub fn editable_accounts(_: Manager) -> Writable<Accounts, Everyone> { Accounts.rows() }

// ## Farms

pub type Farms {}
Farms is tables.Shared { name = "farm" }

pub Farms is row_ids.Table {
  Key = Int
  fn column() -> row_ids.Column { Farms.whole().ids_in("id") }
}

pub fn editable_farms(_: Manager) -> Writable<Farms, Everyone> { Farms.rows() }

pub fn visible_farms(user: User) -> Rows<Farms> {
  match user.role {
    :manager | :driver | :creamery => Farms.rows().read_only()
    :farmer => Farms.rows().where("id = {user.farm_id}").read_only()
    :lab => fail error.forbidden()
  }
}
