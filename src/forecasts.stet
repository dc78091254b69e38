// The shore feed posts each version of a route's forecast, and numbers the versions itself.
import error
import json { AsText, Json }
import sql { Row }
import time
import server/db { Tx }
import server/http { Response, SignedIn }
import server/row
import server/verbs { Verbs }
import ./access
import ./names { RouteName }
import ./newest
import ./rechecks
import ./sea { Points }

pub fn add_routes(edit router: http.Router<Text>) {
  router.with(http.Options { caller_kinds: ["device"], max_body: 1 << 20 }, group => {
    // The route and the version already tell a repeat, however late it comes.
    group.change("POST /forecasts", post_forecast, key: :ignored)
  })
}

// The largest is the last whole number that any JSON reader keeps exact.
type Version = Int where 1 <= it < 1 << 53

type TimeText = Text
  where is_rfc_3339(it), "must be an RFC 3339 time with its offset, such as 2027-01-07T06:00:00Z"

// The library would also take a space for the T, and an offset that has no colon.
fn is_rfc_3339(text: Str) -> Bool {
  time.parse(text) is not none
    and text.get(10) is some('T' | 't')
    and (text.get(text.size - 1) is some('Z' | 'z') or text.get(text.size - 3) is some(':'))
}

data NewForecast is Json {
  route: RouteName,
  version: Version,
  issued_at: TimeText? = none,
  points: Points,
}

fn NewForecast.issue_time(self) -> Moment? { time.parse(try @issued_at) }

// `newest_version` tells the feed when what it sent was already out of date.
data Receipt is Json { version: Int, newest_version: Int, rechecks_scheduled: Int }

fn post_forecast(caller: SignedIn<Text>, edit tx: Tx, new: NewForecast) -> Response {
  forecasts = access.forecasts_for_feed(access.admit_feed(edit tx, caller))
  added_id = tx.execute_one<Int>("""
    insert into {forecasts} (route, version, issued_at, points)
    values ({new.route}, {new.version}, {new.issue_time()}, {AsText(new.points)})
    on conflict (route, version) do nothing returning id
    """)

  is_new = added_id is not none
  if not is_new { check_is_repeat(edit tx, new) }
  scheduled = if is_new {
    rechecks.schedule_for_forecast(edit tx, new.route, new.version)
  } else {
    0
  }

  newest_version = row.required(tx.one<Int>("select version from {newest.on_route(new.route)}"))
  receipt = Receipt { version: new.version, newest_version, rechecks_scheduled: scheduled }
  http.json(if is_new { 201 } else { 200 }, json.encode(receipt))
}

data Posted is Row { issued_at: Moment?, points: AsText<Points> }

fn check_is_repeat(edit tx: Tx, new: NewForecast) {
  stored = row.required(tx.one<Posted>("""
    select issued_at, points from {access.forecasts()}
    where route = {new.route} and version = {new.version}
    """))

  if stored.points.value != new.points or stored.issued_at != new.issue_time() {
    fail error.conflict(
      "That version was already posted, with other points or another issued_at.",
      code: "version_taken",
    )
  }
}
