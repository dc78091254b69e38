// Who is calling, and which rows they may reach. A statement takes each table from one of these
// functions.

import sql { Everyone }
import server/api_keys_sql
import server/auth
import server/db { Tx }
import server/http
import server/members_sql
import server/row_ids
import server/tables

// ## Callers
// Every account is a planner's. An admin is a planner who also manages the accounts.

pub type Planner = http.SignedIn<Text>
pub type Admin = http.Staff<Text>

// The shore office's feed, signed in by one of its keys.
pub check Feed {}

// Revoking the key waits for `tx` to end, so nothing that it saves can commit afterward.
pub fn admit_feed(edit tx: Tx, caller: http.SignedIn<Text>) -> Feed {
  _ = api_keys_sql.lock_device(edit tx, caller)
  Feed {}
}

pub const admin_role = 1
pub const accounts: members_sql.Accounts = members_sql.Accounts {}

// A feed's key only works on routes that list its kind, and a planner's session on all the others.
pub fn sign_in(request: http.SignInRequest) -> auth.SignIn<Text> {
  by_session = members_sql.identify_caller(request, accounts)
  if by_session is :known(_) | :down | :failed(_) { return by_session }
  api_keys_sql.by_api_key(request.bearer(), members_sql.account_of)
}

// ## Tables
// The planners work for one line and share all of its voyages, so no row has an owner.

pub type Voyages {}
Voyages is tables.Shared { name = "voyage" }

pub Voyages is row_ids.Table {
  Key = Int
  fn column() -> row_ids.Column { Voyages.whole().ids_in("id") }
}

pub fn voyages() -> sql.Rows<Voyages> { Voyages.rows().read_only() }
pub fn voyages_for_planner(_: Planner) -> sql.Writable<Voyages, Everyone> { Voyages.rows() }

pub type Stows {}
Stows is tables.Shared { name = "stow" }

pub fn stows() -> sql.Rows<Stows> { Stows.rows().read_only() }
pub fn stows_for_planner(_: Planner) -> sql.Writable<Stows, Everyone> { Stows.rows() }

pub type Forecasts {}
Forecasts is tables.Shared { name = "forecast" }

pub fn forecasts() -> sql.Rows<Forecasts> { Forecasts.rows().read_only() }
pub fn forecasts_for_feed(_: Feed) -> sql.Writable<Forecasts, Everyone> { Forecasts.rows() }

pub type Rechecks {}

Rechecks is tables.Shared {
  name = "recheck"
  fixed = ["voyage_id", "revision", "route", "version"]
}

pub fn rechecks() -> sql.Rows<Rechecks> { Rechecks.rows().read_only() }

// package.stet lets only rechecks.stet call this.
pub fn rechecks_to_run() -> sql.Writable<Rechecks, Everyone> { Rechecks.rows() }
