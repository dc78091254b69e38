// Steps that the scenes share. A scene runs the real server beside an empty database, on a
// simulated network and clock.
import json
import sql
import server/scenarios { Reply, TestClient, anonymous, as_user, becomes_true, start }
import server/test_db
import ./database
import ./main
import ./plan { Passage, Plan }
import ./samples
import ./sea { Point }

// ## The server

pub const settings: [Str] = ["ADMIN_NAME=admin", "ADMIN_PASSWORD=the password of admin"]

pub fn with_server(scene: fn()) {
  test_db.run(main.main, database.Migrations.steps, settings: settings, scene)
}

// The database begins as the first release left it, with these rows, and the server migrates it.
pub fn with_first_release(rows: Sql, scene: fn()) {
  test_db.run(main.main, database.first_release, settings: settings, inserts: [rows], scene)
}

// ## Callers

pub fn password_of(name: Str) -> Text { "the password of {name}" }

pub fn login_body(name: Str) -> Text {
  json.object().put("name", name).put("password", password_of(name)).finish()
}

pub fn logged_in(name: Str) -> TestClient {
  as_user(name).with_login(anonymous().post("/login", login_body(name)))
}

pub fn new_planner(name: Str) -> TestClient {
  expect logged_in("admin").post("/planners", login_body(name)).status() == 201
  logged_in(name)
}

// Only a start adds an admin.
pub fn new_admin(name: Str) -> TestClient {
  start(["ADMIN_NAME={name}", "ADMIN_PASSWORD={password_of(name)}"])
  logged_in(name)
}

pub fn key_body(name: Str) -> Text {
  json.object().put("label", "shore office").put("password", password_of(name)).finish()
}

pub fn new_feed() -> TestClient {
  key = logged_in("admin").post("/feed-keys", key_body("admin")).text_at("key")
  as_user("feed").with_header("authorization", "Bearer {key}")
}

// ## Forecasts

pub fn point_json(waypoint: Str, height_m: F64) -> Text {
  json.object()
    .put("waypoint", waypoint)
    .put("wave_height_m", height_m)
    .put("wave_period_s", 12)
    .put("wave_heading_deg", 90)
    .finish()
}

// `issued_at` is JSON, and may be of any kind. With none, the field is left out.
pub fn forecast_json(
  version: Int,
  points: [Point],
  route: Str = "pacific",
  issued_at: Str? = none,
) -> Text {
  var body = json.object().put("route", route).put("version", version).put("points", points)
  if issued_at is some(value) { body = body.raw("issued_at", value) }
  body.finish()
}

pub fn post_forecast(
  feed: TestClient,
  version: Int,
  points: [Point],
  route: Str = "pacific",
  issued_at: Str? = none,
) -> Reply {
  feed.post("/forecasts", forecast_json(version, points, route, issued_at))
}

// ## Voyages

pub fn post_voyage(planner: TestClient, name: Str, route: Str = "pacific") -> Reply {
  planner.post("/voyages", json.object().put("name", name).put("route", route).finish())
}

// Returns the voyage's path.
pub fn new_voyage(planner: TestClient, name: Str, route: Str = "pacific") -> Text {
  "/voyages/{post_voyage(planner, name, route).int_at("id")}"
}

// Returns the path of a new voyage, which has that stow as its revision 1.
pub fn stowed_voyage(
  planner: TestClient,
  stow: Plan,
  name: Str = "Aurora",
  route: Str = "pacific",
) -> Text {
  voyage = new_voyage(planner, name, route)
  expect put_stow(planner, voyage, 1, stow).status() == 201
  voyage
}

// Returns the path of a voyage whose first stow is README.md's, checked under `three_points`.
pub fn stormy_voyage(planner: TestClient, feed: TestClient) -> Text {
  voyage = stowed_voyage(planner, samples.readme_plan())
  expect post_forecast(feed, 1, samples.three_points()).status() == 201
  wait_for_rechecks()
  voyage
}

pub fn put_route(planner: TestClient, voyage: Str, from: Str, route: Str) -> Reply {
  planner.put("{voyage}/route", json.object().put("from", from).put("route", route).finish())
}

pub fn put_stow(planner: TestClient, voyage: Str, revision: Int, stow: Plan) -> Reply {
  planner.put("{voyage}/stows/{revision}", json.encode(stow))
}

pub fn put_passage(planner: TestClient, voyage: Str, revision: Int, passage: Passage) -> Reply {
  planner.put("{voyage}/passages/{revision}", json.encode(passage))
}

// ## What comes of them

// As in "201" or "409 voyage_closed".
pub fn answer_in(reply: Reply) -> Text {
  if reply.status() == 409 { "409 {reply.text_at("code")}" } else { "{reply.status()}" }
}

// The reply has to be a 400.
pub fn refused_field(reply: Reply) -> Text {
  expect reply.status() == 400
  reply.text_at("field")
}

// Long enough for another replica to take over from one that has died.
pub fn wait_for_rechecks() {
  expect becomes_true(
    2m,
    () => test_db.rows("select 1 from recheck where checked_at is null").is_empty(),
  )
}

// Returns the voyage's standing once its rechecks have run, and then its one stack's breaches.
pub fn verdict(planner: TestClient, voyage: Str) -> List<Text> {
  wait_for_rechecks()
  seen = planner.get("{voyage}/flags")
  var lines: List<Text> = [seen.text_at("standing")]
  if seen.int_at("flags.stacks.size") == 0 { return lines }
  for at in 0..seen.int_at("flags.stacks.0.breaches.size") {
    fields = ["force", "value", "waypoint"]
    lines.push(fields.map(field => seen.text_at("flags.stacks.0.breaches.{at}.{field}")).join(" "))
  }

  lines
}

// Each is "voyage/revision@version on route".
pub fn stored_rechecks() -> List<Text> {
  sorted_rows(
    "select voyage_id || '/' || revision || '@' || version || ' on ' || route from recheck"
  )
}

// Each is "voyage on route".
pub fn stored_voyages() -> List<Text> { sorted_rows("select id || ' on ' || route from voyage") }

fn sorted_rows(query: Sql) -> List<Text> {
  test_db.rows(query).map(cells => cells[0] else panic("none of those is null")).sorted()
}
