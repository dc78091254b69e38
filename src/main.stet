// A service that keeps voyages' stows, and rechecks the forces on their stacks whenever a forecast
// arrives. Any number of replicas can share the database. NOTES.md has the rules that must hold.

import cores
import settings
import system
import server/config
import server/db { Db, Tx }
import server/http
import server/session
import server/session_sql
import ./access
import ./accounts
import ./advice
import ./database
import ./feed_keys
import ./forecasts
import ./health
import ./newest
import ./rechecks
import ./results
import ./status
import ./stows
import ./voyages

fn add_routes(edit router: http.Router<Text>) {
  // Only these two routes are open to someone who hasn't signed in.
  claim before http.Router.adds(_, route, _) {
    route.entry is :credential | :staff
      or route.text == "POST /login"
      or route.text == "GET /healthz"
  }

  accounts.add_routes(edit router)
  advice.add_routes(edit router)
  feed_keys.add_routes(edit router)
  forecasts.add_routes(edit router)
  health.add_routes(edit router)
  results.add_routes(edit router)
  status.add_routes(edit router)
  stows.add_routes(edit router)
  voyages.add_routes(edit router)
  router.background(rechecks.run)
}

// HOSTS lists the names that the server answers to, and DATABASE_URL names the database.
fn main() {
  system.private_file_modes()  // so that this machine's other users can't read what it saves
  host = settings.host("HOST") else "127.0.0.1"
  port = settings.port("PORT") else 8080
  http_config = http.Config { max_body: 65_536, staff_role: access.admin_role }

  // Check the settings first, since a migration can't be undone.
  http_config.validate(host)
  freshness = newest.Freshness.from_settings()

  // Transactions behave as if they ran one at a time, across all copies of the server. So what a
  // handler has checked is still true when it commits.
  var opened = db.open_from_settings(db.all_serializable())
  opened.migrate<database.Migrations>()
  with Db = opened { accounts.add_first_admin() }

  // Up to four cores serve requests. They share what's created above, and the database's
  // connections. Each has its own copy of anything that's created inside this call.
  cores.each(config.core_count(port), _ => {
    with Db = opened,
        session.Sessions = session_sql.in_db(),
        settings.Given = settings.give(freshness) {
      http.serve(host, port, http_config, access.sign_in, http.json_errors, add_routes)
    }
  })
}
