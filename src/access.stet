// Who is calling, and which rows they may reach. A statement can only take a table from one of
// these functions, so a handler can't forget the rule.

import json { Json }
import keys
import sql { Everyone, Row, Writable }
import server/auth
import server/http { Staff }
import server/row_ids { Id }
import server/tables

// ## Callers

// The library knows a role by its position, and takes the last one for its staff.
pub type Role = farmer | driver | creamery | lab | manager
pub Role is Json
pub Role is Row

pub type Manager = Staff<Text>

const admin_id: Str = "1"

pub fn sign_in(request: http.SignInRequest, admin_token: keys.Key) -> auth.SignIn<Text> {
  proof = auth.verify_key("ADMIN_TOKEN", request.bearer(), admin_token) catch e {
    return auth.key_unavailable(e)
  }

  auth.by_proof_lookup(proof, _ => :found(copy admin_id, Int(Role.manager)))
}

// ## Farms

pub type Farms {}
Farms is tables.Shared { name = "farm" }

pub Farms is row_ids.Table {
  Key = Int
  fn column() -> row_ids.Column { Farms.whole().ids_in("id") }
}

pub fn farms_for(_: Manager) -> Writable<Farms, Everyone> { Farms.rows() }
