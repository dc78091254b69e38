// What planners see of the rechecks: a voyage's list of them, and each one's outcome.
import error
import json { AsText, Json }
import sql { Row }
import server/db { Page, Tx }
import server/http
import server/owned
import server/verbs { Verbs }
import ./access { Planner }
import ./plan { Passage }
import ./report { StackReport }
import ./sea { Points }
import ./voyages

// The largest result takes most of the usual 250 ms to read and write.
pub const room_for_a_result: http.Options = http.Options { cpu: 2s }

pub fn add_routes(edit router: http.Router<Text>) {
  router.query("GET /voyages/:id/rechecks", list_rechecks)
  router.with(room_for_a_result, group => group.query("GET /rechecks/:id", show_recheck))
}

pub type Paging = owned.Wanted<100>

// The last two are null until it has run.
pub data Recheck {
  id: Int,
  voyage_id: Int,
  revision: Int,
  route: Text,
  version: Int,
  checked_at: Moment?,
  flagged_count: Int?,
}

Recheck is Json { writes_null = true }
Recheck is Row

fn list_rechecks(_: Planner, edit tx: Tx, id: Int, paging: Paging) -> Page<Recheck> {
  _ = voyages.get(edit tx, id)
  tx.page<Recheck>(
    access.rechecks().where("voyage_id = {id}"),
    "revision desc, version desc, id desc",
    paging.page(),
  )
}

pub data Forecast {
  route: Text,
  version: Int,
  issued_at: Moment?,
  received_at: Moment,
  points: Points,
}

Forecast is Json { writes_null = true }

// The forecast is whole, as the feed sent it, whatever the stow's passage made of it.
pub data Outcome {
  recheck: Recheck,
  forecast: Forecast,
  passage: Passage?,
  stacks: List<StackReport>?,
}

pub Outcome is Json { writes_null = true }

data StoredOutcome is Row {
  recheck: Recheck,
  issued_at: Moment?,
  received_at: Moment,
  points: AsText<Points>,
  passage: AsText<Passage>?,
  stacks: AsText<List<StackReport>>?,
}

// Fails with 404 if there's no such recheck.
pub fn outcome_of(edit tx: Tx, recheck_id: Int) -> Outcome {
  claim if succeeds {
    any Tx.one<StoredOutcome>(_, _) returned some(stored) {
      identical(result.recheck, stored.recheck)
        and result.stacks == stored.stacks?.value
        and result.forecast.route == stored.recheck.route
        and result.forecast.version == stored.recheck.version
        and identical(result.forecast.points, stored.points.value)
        and identical(result.passage, stored.passage?.value)
    }
  }

  StoredOutcome { recheck, issued_at, received_at, points, passage, stacks } = error.found(
    tx.one<StoredOutcome>("""
      select recheck.*, issued_at, received_at, points, plan -> 'passage' as passage
      from {access.rechecks()} join {access.forecasts()} using (route, version)
        join {access.stows()} using (voyage_id, revision)
      where recheck.id = {recheck_id}
      """)
  )

  forecast = Forecast {
    route: recheck.route,
    version: recheck.version,
    issued_at,
    received_at,
    points: points.value,
  }

  Outcome { recheck, forecast, passage: passage?.value, stacks: stacks?.value }
}

fn show_recheck(_: Planner, edit tx: Tx, id: Int) -> Outcome { outcome_of(edit tx, id) }
