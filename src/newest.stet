// A route's newest forecast is its highest version, whenever that arrived. A pass lasts only until
// that forecast is over the allowed age.
import json { AsText }
import settings
import sql { Row }
import ./access
import ./sea { Points }

// `received_at` and `read_at` are by the database's clock, so replicas agree on a forecast's age.
pub data Newest { version: Int, issued_at: Moment?, received_at: Moment, read_at: Moment }
pub Newest is Row

// ## Finding it

// A lateral join can't call `on_route`, since rows can't refer to an outer table. It uses these
// two.
pub const columns: Sql = "version, issued_at, received_at, now() as read_at"
pub const highest_only: Sql = "order by version desc limit 1"

pub data WithPoints { newest: Newest, points: AsText<Points> }
pub WithPoints is Row

// It has one row, or none if the route has no forecast.
pub fn on_route(route: Str) -> sql.Rows<WithPoints> {
  "select {columns}, points from {access.forecasts()} where route = {route} {highest_only}"
}

// A row can't hold a `Newest?`, so this reads one from a left join, whose columns may all be null.
pub type Joined { version: Int?, issued_at: Moment?, received_at: Moment?, read_at: Moment? }
pub Joined is Row

pub fn Joined.found(self) -> Newest? {
  claim match result {
    some(found) => @version == some(found.version)
      and @issued_at == found.issued_at
      and @received_at == some(found.received_at)
      and @read_at == some(found.read_at)
    none => @version is none or @received_at is none or @read_at is none
  }

  Newest {
    version: try @version,
    issued_at: @issued_at,
    received_at: try @received_at,
    read_at: try @read_at,
  }
}

// ## Its age

// It was neither received nor issued longer ago than that.
pub spec fn Newest.is_within(self, max_age: Duration) -> Bool {
  @read_at - @received_at <= max_age
    and not (@issued_at is some(issued_at) and @read_at - issued_at > max_age)
}

pub fn Newest.is_older_than(self, max_age: Duration) -> Bool {
  claim result == not @is_within(max_age)

  @read_at - min(@issued_at else @received_at, @received_at) > max_age
}

// How long a pass lasts after its forecast was issued or received.
pub data Freshness { max_age: Duration }

pub fn Freshness.from_settings() -> Freshness {
  // The library would take an empty value as unset, and so allow a longer age than may be meant.
  if Env.get("FORECAST_MAX_AGE_S") == some("") {
    fail settings.invalid("FORECAST_MAX_AGE_S", "it's empty, and has to be a number of seconds")
  }

  seconds = settings.int("FORECAST_MAX_AGE_S", min: 1)
  Freshness { max_age: seconds.map(n => Duration.from_seconds(n)) else 24h }
}

pub fn allowed_age() -> Duration { settings.Given<Freshness>.get().max_age }
