// Advice on speed and course, for a voyage's latest stow under its route's highest version. It's
// worked out afresh for each request, so it doesn't wait for a recheck, and saves nothing.
import error
import json { Json }
import tasks
import server/db { Tx }
import server/http
import server/row
import server/verbs { Verbs }
import ./access { Planner }
import ./newest
import ./plan { Plan }
import ./remedies { Remedy }
import ./voyages

const time_allowed = 30s

pub fn add_routes(edit router: http.Router<Text>) {
  // The library's own limit gives 504, so it comes later than ours.
  router.with(http.Options { time_limit: 2 * time_allowed }, group => {
    group.read("GET /voyages/:id/advice", show_advice)
  })
}

data Advice is Json { revision: Int, version: Int, is_stale: Bool, waypoints: List<Remedy> }

fn show_advice(_: Planner, request: http.Request, id: Int) -> Advice {
  tasks.limit_waits(time_allowed, () => {
    Basis { revision, plan_json, forecast } = db.snapshot(tx => basis_of(edit tx, id))

    // On a thread of its own, and with no connection held, so that it holds up no other request.
    // Even decoding a large stow would. If time runs out, this fails with 503.
    waypoints = request.compute(() => {
      stow = json.decode<Plan>(plan_json) catch why {
        fail error.other("a stow can't be read: {why}")
      }

      remedies.for_stow(stow, forecast.points.value)
    })

    is_stale = forecast.newest.is_older_than(newest.allowed_age())
    Advice { revision, version: forecast.newest.version, is_stale, waypoints }
  })
}

data Basis { revision: Int, plan_json: Text, forecast: newest.WithPoints }

fn basis_of(edit tx: Tx, voyage_id: Int) -> Basis {
  voyage = voyages.get(edit tx, voyage_id)
  voyage.check_is_open()
  revision = voyage.revision else fail voyages.no_stow()
  forecast = tx.one<newest.WithPoints>("select * from {newest.on_route(voyage.route)}")
    else fail error.conflict("The voyage's route has no forecast.", code: "no_forecast")

  plan_json = row.required(tx.one<Text>("""
    select plan::text from {access.stows()} where voyage_id = {voyage_id} and revision = {revision}
    """))

  Basis { revision, plan_json, forecast }
}
