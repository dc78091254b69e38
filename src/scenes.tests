// Steps that the scenes share. A scene runs the real server beside an empty database, on a
// simulated network and clock.
import json
import server/db { Schema }
import server/scenarios { Reply, TestClient, anonymous, as_user, becomes_true, start }
import server/test_db
import ./database
import ./main
import ./plan { Passage, Plan }
import ./sea { Point }

pub const settings: [Str] = ["ADMIN_NAME=admin", "ADMIN_PASSWORD=the password of admin"]

pub fn with_server(scene: fn()) {
  test_db.run(main.main, database.Migrations.steps, settings: settings, scene)
}

pub fn password_of(name: Str) -> Text { "the password of {name}" }

pub fn login_body(name: Str) -> Text {
  json.object().put("name", name).put("password", password_of(name)).finish()
}

pub fn logged_in(name: Str) -> TestClient {
  as_user(name).with_login(anonymous().post("/login", login_body(name)))
}

pub fn new_planner(name: Str) -> TestClient {
  expect logged_in("admin").post("/planners", login_body(name)).status() == 201
  logged_in(name)
}

// Only a start adds an admin.
pub fn new_admin(name: Str) -> TestClient {
  start(["ADMIN_NAME={name}", "ADMIN_PASSWORD={password_of(name)}"])
  logged_in(name)
}

pub fn key_body(name: Str) -> Text {
  json.object().put("label", "shore office").put("password", password_of(name)).finish()
}

pub fn new_feed() -> TestClient {
  key = logged_in("admin").post("/feed-keys", key_body("admin")).text_at("key")
  as_user("feed").with_header("authorization", "Bearer {key}")
}

pub fn point_json(waypoint: Str, height_m: F64) -> Text {
  json.object()
    .put("waypoint", waypoint)
    .put("wave_height_m", height_m)
    .put("wave_period_s", 12)
    .put("wave_heading_deg", 90)
    .finish()
}

// `issued_at` is JSON, and may be of any kind. With none, the field is left out.
pub fn forecast_json(
  version: Int,
  points: [Point],
  route: Str = "pacific",
  issued_at: Str? = none,
) -> Text {
  var body = json.object().put("route", route).put("version", version).put("points", points)
  if issued_at is some(value) { body = body.raw("issued_at", value) }
  body.finish()
}

pub fn post_forecast(
  feed: TestClient,
  version: Int,
  points: [Point],
  route: Str = "pacific",
  issued_at: Str? = none,
) -> Reply {
  feed.post("/forecasts", forecast_json(version, points, route, issued_at))
}

// Returns the voyage's path.
pub fn new_voyage(planner: TestClient, name: Str, route: Str = "pacific") -> Text {
  body = json.object().put("name", name).put("route", route).finish()
  "/voyages/{planner.post("/voyages", body).int_at("id")}"
}

pub fn put_route(planner: TestClient, voyage: Str, from: Str, route: Str) -> Reply {
  planner.put("{voyage}/route", json.object().put("from", from).put("route", route).finish())
}

pub fn put_stow(planner: TestClient, voyage: Str, revision: Int, stow: Plan) -> Reply {
  planner.put("{voyage}/stows/{revision}", json.encode(stow))
}

pub fn put_passage(planner: TestClient, voyage: Str, revision: Int, passage: Passage) -> Reply {
  planner.put("{voyage}/passages/{revision}", json.encode(passage))
}

// As in "201" or "409 voyage_closed".
pub fn answer_in(reply: Reply) -> Text {
  if reply.status() == 409 { "409 {reply.text_at("code")}" } else { "{reply.status()}" }
}

// Long enough for another replica to take over from one that has died.
pub fn wait_for_rechecks() {
  expect becomes_true(
    2m,
    () => test_db.rows("select 1 from recheck where checked_at is null").is_empty(),
  )
}

// Each is "voyage/revision@version".
pub fn stored_rechecks() -> List<Text> {
  test_db.rows("select voyage_id || '/' || revision || '@' || version from recheck order by 1")
    .map(cells => cells[0] else panic("none of those is null"))
}
