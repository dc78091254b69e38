// Advice on speed and course, for a voyage's latest stow under its route's highest version. It's
// worked out afresh for each request, so it doesn't wait for a recheck, and saves nothing.
import error
import json { AsText, Json }
import sql { Row }
import tasks
import server/db { Tx }
import server/http
import server/row
import server/verbs { Verbs }
import ./access { Planner }
import ./plan { Plan }
import ./remedies { Remedy }
import ./results
import ./sea { Points }
import ./standing
import ./voyages

const time_allowed = 30s

pub fn add_routes(edit router: http.Router<Text>) {
  // The library's own limit gives 504, so it comes later than ours.
  router.with(http.Options { time_limit: 2 * time_allowed }, group => {
    group.read("GET /voyages/:id/advice", show_advice)
  })
}

data Advice is Json { revision: Int, version: Int, is_stale: Bool, waypoints: List<Remedy> }

fn show_advice(_: Planner, request: http.Request, id: Int) -> Advice {
  tasks.limit_waits(time_allowed, () => {
    Basis { revision, plan_json, forecast } = db.snapshot(tx => basis_of(edit tx, id))

    // On a thread of its own, and with no connection held, so that it holds up no other request.
    // Even decoding a large stow would. If time runs out, this fails with 503.
    waypoints = request.compute(() => {
      stow = json.decode<Plan>(plan_json) catch why {
        fail error.other("a stow can't be read: {why}")
      }

      remedies.for_stow(stow, forecast.points.value)
    })

    is_stale = forecast.is_older_than(results.max_forecast_age())
    Advice { revision, version: forecast.version, is_stale, waypoints }
  })
}

// The last two are by the database's clock, as a standing's are.
data Newest is Row {
  version: Int,
  points: AsText<Points>,
  issued_at: Moment?,
  received_at: Moment,
  read_at: Moment,
}

fn Newest.is_older_than(self, max_age: Duration) -> Bool {
  spec was_issued_earlier = @issued_at is some(issued_at) and @read_at - issued_at > max_age
  claim result == (was_issued_earlier or @read_at - @received_at > max_age)

  standing.age_at(@read_at, @issued_at, @received_at) > max_age
}

data Basis { revision: Int, plan_json: Text, forecast: Newest }

fn basis_of(edit tx: Tx, voyage_id: Int) -> Basis {
  voyage = voyages.get(edit tx, voyage_id)
  voyage.check_is_open()
  revision = voyage.revision else fail voyages.no_stow()
  forecast = tx.one<Newest>("""
    select version, points, issued_at, received_at, now() as read_at from {access.forecasts()}
    where route = {voyage.route} order by version desc limit 1
    """)
    else fail error.conflict("The voyage's route has no forecast.", code: "no_forecast")

  plan_json = row.required(tx.one<Text>("""
    select plan::text from {access.stows()} where voyage_id = {voyage_id} and revision = {revision}
    """))

  Basis { revision, plan_json, forecast }
}
