// Who is calling, and which rows they may reach. A statement takes each table from one of these
// functions.

import keys
import sql { Everyone }
import server/auth
import server/http { SignedIn }
import server/row_ids
import server/tables

pub fn sign_in(request: http.SignInRequest, admin_token: keys.Key) -> auth.SignIn<Text> {
  proof = auth.verify_key("ADMIN_TOKEN", request.bearer(), admin_token) catch e {
    return auth.key_unavailable(e)
  }

  auth.by_proof_lookup(proof, _ => :found("admin", 0))
}

// ## Tables
// The planners work for one line and share all of its voyages, so no row has an owner.

pub type Voyages {}

Voyages is tables.Shared {
  name = "voyage"
  fixed = ["route"]
}

pub Voyages is row_ids.Table {
  Key = Int
  fn column() -> row_ids.Column { Voyages.whole().ids_in("id") }
}

pub fn voyages_for_planner(_: SignedIn<Text>) -> sql.Writable<Voyages, Everyone> { Voyages.rows() }
