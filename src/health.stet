// A load balancer asks whether this replica can serve, which it can't without its database.
import tasks
import server/db
import server/http

// A database that stays connected and never answers has to count as unreachable too.
const time_allowed = 4s

pub fn add_routes(edit router: http.Router<Text>) { router.health("/healthz", reaches_database) }

// The pool keeps connections for statements outside a transaction, so this doesn't wait for those.
fn reaches_database() -> Bool {
  _ = tasks.limit_waits(time_allowed, () => db.one<Int>("select 1")) catch _ { return false }
  true
}
