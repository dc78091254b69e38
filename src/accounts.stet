// Planners log in with a password. An admin adds and removes their accounts.
import backoff
import error
import json { Json }
import server/account { Password }
import server/db { Tx }
import server/http { Anyone, NoLimit, Request, Response }
import server/idempotency_sql
import server/members { Member }
import server/members_sql
import server/verbs { Verbs }
import ./access { Admin, Planner, accounts }

pub fn add_routes(edit router: http.Router<Text>) {
  router.with(members.slow, group => {
    group.write("POST /login", log_in)
    group.write("POST /password", change_password)
    group.write("POST /planners", add_planner)
  })

  router.write("POST /logout", log_out)
  router.read("GET /planners", list_planners)
  router.change("DELETE /planners/:id", remove_planner)
}

// This runs at every start, so a dropped connection mustn't stop a replica from coming back. A name
// is only ever added once, so it's safe to repeat even if the last try's outcome is unknown.
pub fn add_first_admin() {
  backoff.retry(
    () => members.add_admin_from_env("ADMIN_NAME", "ADMIN_PASSWORD", accounts, access.admin_role),
    should_retry: failure => failure.status >= 500,
    max_attempts: 10,
  )
}

// The library slows down whoever guesses at passwords.
fn log_in(_: Anyone<NoLimit>, request: Request) -> Response {
  members.log_in_by_name(request, accounts)
}

fn log_out(planner: Planner, request: Request) -> Response {
  members.log_out(request, planner, accounts)
}

data PasswordChange is Json { old_password: Password, new_password: Password }

fn change_password(planner: Planner, request: Request, change: PasswordChange) -> Response {
  members.new_password(
    request,
    planner,
    change.old_password,
    change.new_password,
    accounts,
    (_, member) => member.to_response(),
  )
}

data NewPlanner is Json { name: Text, password: Text }

fn add_planner(admin: Admin, request: Request, new: NewPlanner) -> Response {
  hash = members.hash_password(new.password, accounts)
  idempotency_sql.write(request, http.caller_of_staff(admin), tx => {
    members.add_account(edit tx, new.name, hash, accounts).to_member().to_response(201)
  })
}

data Planners is Json { items: List<Member> }

fn list_planners(_: Admin) -> Planners { Planners { items: members_sql.list().items } }

// The library's own permission for staff doesn't reach another admin. The transaction checks
// the caller's session again, so of two admins who remove each other, the second gets 401.
fn remove_planner(admin: Admin, edit tx: Tx, id: Str) {
  if id == admin.id { fail error.forbidden(code: "outranked") }
  members.remove_account(edit tx, id, members.allowed_by_app(), accounts)
}
