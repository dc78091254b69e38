// A plain model of the service, written from README.md and NOTES.md, for the server to be compared
// with. It calls none of the service's code, and knows which stacks fail without working out a
// force.
import json
import time
import server/scenarios { Reply, TestClient, kill, move_clock, start }
import ./plan { Passage, Plan }
import ./samples { beam_sea, lashing, order, plan_of, stack }
import ./scenes {
  new_feed, new_planner, new_voyage, post_forecast, put_passage, put_route, put_stow,
  stored_rechecks, stored_voyages, wait_for_rechecks, with_server,
}

with scenarios

pub type Route = pacific | suez | indian

pub table Voyage | first_route: Route {
  aurora         | :pacific
  borealis       | :pacific
  corona         | :suez
}

fn Voyage.id(self) -> Int { Int(self) + 1 }
fn Voyage.path(self) -> Text { "/voyages/{@id()}" }

pub table Sea | height_m: F64 {
  calm        | 1.0
  gale        | 9.0
}

// Row 1 always holds. Row 2 is tall, and fails in a gale. Row 3 is over its weight in any sea.
pub type Load = light | tall | overweight

// What a stow's passage says of a forecast's one point. Turning there saves row 2. Having passed it
// doesn't, since no other point would be left. One that's cleared names no waypoint.
pub type Course = turned | passed | cleared

fn Course.passage(self) -> Passage {
  match self {
    :turned => Passage { orders: [order("dateline", 18.0, 30)] }
    :passed => Passage { passed: ["dateline"] }
    :cleared => Passage {}
  }
}

table rows_that_fail(load: Load, sea: Sea, is_turned: Bool) -> List<Int> {
  :light      | _     | _     => []
  :tall       | :gale | false => [2]
  :tall       | _     | _     => []
  :overweight | :gale | false => [2, 3]
  :overweight | _     | _     => [3]
}

fn flagged_rows(stow: Stow, sea: Sea) -> List<Int> {
  rows_that_fail(stow.load, sea, stow.course == some(:turned))
}

// Each whole stow's first stack has a weight of its own, so a result shows which stow it's of.
fn marked_weight(voyage: Voyage, revision: Int) -> Int { 1_000 * voyage.id() + revision }

fn plan_for(voyage: Voyage, revision: Int, load: Load) -> Plan {
  stacks = [
    stack(1, [marked_weight(voyage, revision)]),
    stack(2, [30_000, 28_000, 26_000, 24_000, 22_000], [lashing(1)]),
    stack(3, [90_000, 90_000]),
  ]

  plan_of(copy stacks[..=Int(load)])
}

// When a forecast says that it was issued, counting from the start of the scene.
pub table Issue | time: Duration {
  long_before   | -30h
  just_before   | -12h
  later         | 20h
}

// Every scene's simulated clock begins just after this (`stet doc SCENARIO-TESTS`). It's fixed
// here, and not read from that clock, so that a repeat gives the same instant.
const scene_start: Moment = time.parse("2027-03-01T09:00:00Z") else panic("that's a time")

fn issue_json(given: Issue?) -> Text { json.encode(given.map(issue => scene_start + issue.time)) }

pub type Request =
  | stow(Voyage, Int, Load)
  | passage(Voyage, Int, Course)
  | forecast(Route, Int, Sea, Issue?)
  | reroute(Voyage, from: Route, to: Route)
  | close(Voyage)

// ## The model

// `stowed_in` is the revision that its boxes were last sent in.
data Stow { voyage: Voyage, revision: Int, load: Load, stowed_in: Int, course: Course? = none }

data Forecast { route: Route, version: Int, sea: Sea, issue: Issue? }
data Recheck { stow: Stow, forecast: Forecast }

pub type Model {
  stows: List<Stow> = [],
  forecasts: List<Forecast> = [],
  closed: List<Voyage> = [],
  changed_routes: Map<Voyage, Route> = Map(),
  rechecks: List<Recheck> = [],
  quiet_for: Map<Route, Duration> = Map(),  // since each route last got a new highest version
  elapsed: Duration = 0s,
}

pub fn Model.new() -> Model { Model {} }

fn Model.route(self, voyage: Voyage) -> Route {
  @changed_routes.get(voyage) else voyage.first_route
}

fn Model.latest_stow(self, voyage: Voyage) -> Stow? {
  copy @stows.last_where(stow => stow.voyage == voyage)
}

fn Model.newest_forecast(self, route: Route) -> Forecast? {
  copy @forecasts.filter(forecast => forecast.route == route).max_by(forecast => forecast.version)
}

fn Model.next_revision(self, voyage: Voyage) -> Int {
  @stows.count(stow => stow.voyage == voyage) + 1
}

fn Model.next_version(self, route: Route) -> Int { (@newest_forecast(route)?.version else 0) + 1 }

// Returns the status. A forecast that's taken also has how many rechecks it scheduled, and a change
// of route that's refused has why.
pub fn Model.answer(edit self, request: Request) -> Text {
  match request {
    :stow(voyage, revision, load) => @add_stow(Stow { voyage, revision, load, stowed_in: revision })
    :passage(voyage, revision, course) => {
      previous = @stows.first_where(stow => stow.voyage == voyage and stow.revision + 1 == revision)
        else return "409"
      @add_stow(Stow { ..previous, revision, course })
    }
    :forecast(route, version, sea, issue) => {
      @add_forecast(Forecast { route, version, sea, issue })
    }
    :reroute(voyage, from, route) => @change_route(voyage, from, route)
    :close(voyage) => {
      @closed.push(voyage)
      "204"
    }
  }
}

fn Model.add_stow(edit self, stow: Stow) -> Text {
  if @stows.has(stow) { return "204" }
  if @closed.has(stow.voyage) or stow.revision != @next_revision(stow.voyage) { return "409" }
  @stows.push(stow)
  if @newest_forecast(@route(stow.voyage)) is some(forecast) {
    @rechecks.push(Recheck { stow, forecast })
  }

  "201"
}

fn Model.add_forecast(edit self, forecast: Forecast) -> Text {
  if @forecasts.has(forecast) { return "200 0" }
  if @forecasts.any(other => other.route == forecast.route and other.version == forecast.version) {
    return "409"
  }

  @forecasts.push(forecast)
  if @newest_forecast(forecast.route) == some(forecast) { @quiet_for[forecast.route] = 0s }
  affected = Voyage.all
    .filter(voyage => @route(voyage) == forecast.route and not @closed.has(voyage))
    .filter_map(voyage => @latest_stow(voyage))
  for stow in affected { @rechecks.push(Recheck { stow, forecast }) }
  "201 {affected.size}"
}

fn Model.change_route(edit self, voyage: Voyage, from: Route, route: Route) -> Text {
  if @closed.has(voyage) { return "409 voyage_closed" }
  if @route(voyage) == route { return "204" }
  if @route(voyage) != from { return "409 wrong_route" }
  if @latest_stow(voyage)?.course is some(:turned | :passed) { return "409 has_passage" }
  @changed_routes[voyage] = route
  if @latest_stow(voyage) is some(stow) and @newest_forecast(route) is some(forecast) {
    @rechecks.push_unique(Recheck { stow, forecast })
  }

  "204"
}

fn Model.let_pass(edit self, gap: Duration) {
  for route in @quiet_for.keys() { @quiet_for[route] += gap }
  @elapsed += gap
}

fn Model.is_stale(self, newest: Forecast) -> Bool {
  @quiet_for[newest.route] > 24h or (newest.issue is some(issue) and @elapsed - issue.time > 24h)
}

// In the forms of `stored_voyages` and `stored_rechecks`.
pub fn Model.rows(self) -> List<Text> {
  voyages = Voyage.all.map(voyage => "{voyage.id()} on {@route(voyage).name}")
  rechecks = @rechecks.map(recheck => {
    Recheck { stow, forecast } = recheck
    "{stow.voyage.id()}/{stow.revision}@{forecast.version} on {forecast.route.name}"
  })

  voyages + rechecks.sorted()
}

// Both are as they'll be once every recheck has run.
fn Model.shown(self, voyage: Voyage) -> Recheck? {
  stow = try @latest_stow(voyage)
  copy @rechecks
    .filter(recheck => recheck.stow == stow and recheck.forecast.route == @route(voyage))
    .max_by(recheck => recheck.forecast.version)
}

fn Model.standing(self, voyage: Voyage) -> Text {
  if @closed.has(voyage) { return "closed" }
  stow = @latest_stow(voyage) else return "no_stow"
  forecast = @newest_forecast(@route(voyage)) else return "no_forecast"
  if not flagged_rows(stow, forecast.sea).is_empty() { return "flagged" }
  if @is_stale(forecast) { "stale" } else { "passes" }
}

// ## The server

pub data Clients { planner: TestClient, feed: TestClient }

// Adds each Voyage.
pub fn set_up() -> Clients {
  planner = new_planner("ann")
  for voyage in Voyage.all {
    expect new_voyage(planner, voyage.name, voyage.first_route.name) == voyage.path()
  }

  Clients { planner, feed: new_feed() }
}

// Returns what `Model.answer` should.
pub fn Clients.send(self, request: Request) -> Text {
  match request {
    :stow(voyage, revision, load) => {
      "{put_stow(@planner, voyage.path(), revision, plan_for(voyage, revision, load)).status()}"
    }
    :passage(voyage, revision, course) => {
      "{put_passage(@planner, voyage.path(), revision, course.passage()).status()}"
    }
    :forecast(route, version, sea, issue) => {
      issued_at = issue.map(given => issue_json(given))
      receipt_in(post_forecast(@feed, version, beam_sea(sea.height_m), route.name, issued_at))
    }
    :reroute(voyage, from, route) => {
      scenes.answer_in(put_route(@planner, voyage.path(), from.name, route.name))
    }
    :close(voyage) => "{@planner.post("{voyage.path()}/close", "").status()}"
  }
}

fn receipt_in(reply: Reply) -> Text {
  if reply.status() >= 300 { return "{reply.status()}" }
  "{reply.status()} {reply.int_at("rechecks_scheduled")}"
}

// Waits for the rechecks, and compares all that a planner sees with the model.
pub fn Clients.expect_settles_as(self, model: Model) {
  wait_for_rechecks()
  expect stored_voyages() + stored_rechecks() == model.rows()

  listed = @planner.get("/voyages")
  for at, voyage in Voyage.all.reversed() {
    seen = @planner.get("{voyage.path()}/flags")
    expect seen.text_at("standing") == model.standing(voyage)
    expect listed.text_at("items.{at}.standing") == model.standing(voyage)
    expect seen.text_at("voyage.route") == model.route(voyage).name
    expect listed.json_at("items.{at}.voyage") == seen.json_at("voyage")
    received_at = seen.json_at("newest_received_at")
    expect listed.json_at("items.{at}.newest_received_at") == received_at
    newest = model.newest_forecast(model.route(voyage))
    expect (received_at == "null") == (newest is none)
    issued_at = issue_json(newest?.issue)
    expect seen.json_at("newest_issued_at") == issued_at
    expect listed.json_at("items.{at}.newest_issued_at") == issued_at
    Recheck { stow, forecast } = model.shown(voyage) else {
      expect seen.json_at("flags") == "null"
      continue
    }

    rows =
      List.filled_by(seen.int_at("flags.stacks.size"), i => seen.int_at("flags.stacks.{i}.row"))
    expect rows == flagged_rows(stow, forecast.sea)
    expect seen.int_at("flags.recheck.flagged_count") == rows.size
    expect seen.text_at("flags.forecast.route") == forecast.route.name
    expect seen.int_at("flags.forecast.version") == forecast.version
    expect seen.json_at("flags.forecast.issued_at") == issue_json(forecast.issue)
    expect seen.json_at("flags.forecast.points.0")
      == scenes.point_json("dateline", forecast.sea.height_m)

    expect seen.json_at("flags.passage")
      == (stow.course.map(course => json.encode(course.passage())) else "null")

    whole = @planner.get("/rechecks/{seen.int_at("flags.recheck.id")}")
    expect whole.int_at("stacks.size") == Int(stow.load) + 1
    expect whole.int_at("stacks.0.weight_kg") == marked_weight(voyage, stow.stowed_in)
  }
}

// Advice doesn't wait for a recheck, so it's right at any time.
fn Clients.expect_advice_as(self, model: Model, voyage: Voyage) {
  advice = @planner.get("{voyage.path()}/advice")
  standing = model.standing(voyage)
  if standing is "closed" | "no_stow" | "no_forecast" {
    expect scenes.answer_in(advice) == "409 {standing.replace("closed", "voyage_closed")}"
    return
  }

  Recheck { stow, forecast } = model.shown(voyage) else panic("it has a stow and a forecast")
  expect advice.int_at("revision") == stow.revision and advice.int_at("version") == forecast.version
  expect advice.json_at("is_stale") == "{model.is_stale(forecast)}"
  expect advice.int_at("waypoints.0.flagged_count") == flagged_rows(stow, forecast.sea).size
  expect (advice.json_at("waypoints.0.best") == "null") == (stow.load == :overweight)
}

// ## Comparing the two

// No sum of these is near 24 hours, or 24 hours after an Issue, so the time that the other steps
// take can't matter.
table Gap | time: Duration {
  short   | 13h
  long    | 25h
}

type Version = Int where 1 <= it <= 4

type Step =
  | stow_next(Voyage, Load)
  | stow_first(Voyage, Load)  // After the first time, that's a repeat or a conflict.
  | passage_next(Voyage, Course)
  | passage_second(Voyage, Course)  // The same goes for this one.
  | advise(Voyage)
  | forecast_next(Route, Sea, Issue?)
  | forecast(Route, Version, Sea, Issue?)  // This one may also be late, a repeat or a conflict.
  | reroute(Voyage, Route)                 // from the route that it's on
  | reroute_from(Voyage, Route, Route)
  | close(Voyage)
  | settle
  | crash
  | pass_time(Gap)

type Steps = List<Step> where it.size <= 24

fn compare(steps: [Step]) {
  with_server(() => {
    clients = set_up()
    var model = Model()
    for step in steps {
      request: Request = match step {
        :stow_next(voyage, load) => :stow(voyage, model.next_revision(voyage), load)
        :stow_first(voyage, load) => :stow(voyage, 1, load)
        :passage_next(voyage, course) => :passage(voyage, model.next_revision(voyage), course)
        :passage_second(voyage, course) => :passage(voyage, 2, course)
        :forecast_next(route, sea, issue) => :forecast(route, model.next_version(route), sea, issue)
        :forecast(route, version, sea, issue) => :forecast(route, version, sea, issue)
        :reroute(voyage, route) => :reroute(voyage, model.route(voyage), route)
        :reroute_from(voyage, from, route) => :reroute(voyage, from, route)
        :close(voyage) => :close(voyage)
        :advise(voyage) => {
          clients.expect_advice_as(model, voyage)
          continue
        }
        :settle => {
          clients.expect_settles_as(model)
          continue
        }
        :crash => {
          kill()
          start([])
          continue
        }
        :pass_time(gap) => {
          move_clock(gap.time)
          model.let_pass(gap.time)
          continue
        }
      }

      expect clients.send(request) == model.answer(request)

      // While rechecks are due, a standing may be withheld, but it's never a wrong one.
      listed = clients.planner.get("/voyages")
      for at, voyage in Voyage.all.reversed() {
        (seen, settled) = (listed.text_at("items.{at}.standing"), model.standing(voyage))
        expect seen == settled
          or (seen == "rechecking" and settled is "passes" | "flagged" | "stale")
      }
    }

    clients.expect_settles_as(model)
  })
}

test "the server agrees with the model" (steps: Steps) {
  set_time_limit(5m)
  compare(steps)
}

// Generated steps seldom give every voyage and route the same numbers, with different contents.
test "stows and forecasts that share their numbers aren't mixed up" {
  compare([
    :stow_next(:aurora, :light),
    :stow_next(:borealis, :overweight),
    :stow_next(:corona, :tall),
    :forecast(:pacific, 2, :calm, none),
    :forecast(:suez, 2, :gale, none),
    :settle,
    :stow_next(:aurora, :tall),
    :forecast(:pacific, 3, :gale, none),
    :forecast(:suez, 4, :calm, none),
    :forecast(:pacific, 1, :calm, none),
    :crash,
    :settle,
    :close(:borealis),
    :forecast(:pacific, 4, :calm, none),
    :stow_first(:aurora, :light),
    :stow_next(:corona, :overweight),
  ])
}

test "passages and advice aren't mixed up between voyages, revisions or routes" {
  compare([
    :stow_next(:aurora, :tall),
    :stow_next(:borealis, :overweight),
    :stow_next(:corona, :tall),
    :forecast(:pacific, 2, :gale, none),
    :forecast(:suez, 3, :calm, none),
    :passage_next(:aurora, :turned),
    :passage_next(:borealis, :passed),
    :advise(:aurora),
    :advise(:borealis),
    :settle,
    :pass_time(:long),
    :forecast(:pacific, 1, :calm, none),
    :forecast(:suez, 4, :gale, none),
    :stow_next(:aurora, :tall),
    :passage_second(:aurora, :turned),
    :passage_next(:borealis, :turned),
    :crash,
    :advise(:aurora),
    :advise(:corona),
  ])
}

test "a voyage that leaves a route and comes back is checked once under its newest version" {
  while_away: Step = each(
    :settle,
    :forecast(:pacific, 3, :gale, none),
    :forecast(:pacific, 1, :gale, none),
    :forecast(:suez, 4, :gale, none),
    :stow_next(:aurora, :overweight),
    :passage_next(:aurora, :turned),
    :passage_next(:aurora, :cleared),
    :pass_time(:long),
    :close(:aurora),
    :crash,
  )

  compare([
    :stow_next(:aurora, :tall),
    :stow_next(:borealis, :tall),
    :stow_next(:corona, :light),
    :forecast(:pacific, 2, :calm, none),
    :forecast(:suez, 1, :calm, none),
    :forecast(:suez, 2, :gale, none),
    :reroute(:aurora, :suez),
    :advise(:aurora),
    while_away,
    :reroute(:aurora, :pacific),
    :advise(:aurora),
    :settle,
    :reroute(:aurora, :suez),
  ])
}

test "a voyage only leaves the route that a change names, wherever it has got to since" {
  compare([
    :stow_next(:aurora, :tall),
    :forecast(:pacific, 1, :calm, none),
    :forecast(:suez, 1, :calm, none),
    :forecast(:indian, 1, :gale, none),
    :reroute(:aurora, :indian),
    :reroute_from(:aurora, each(Route.all), each(Route.all)),
  ])
}

test "only the passage of a voyage's own latest stow keeps it on its route" {
  afterward: Step = each(
    :settle,
    :passage_next(:aurora, :cleared),
    :stow_next(:aurora, :tall),
    :passage_next(:borealis, :turned),
    :close(:aurora),
  )

  compare([
    :stow_next(:aurora, :tall),
    :stow_next(:borealis, :tall),
    :forecast(:pacific, 1, :calm, none),
    :forecast(:suez, 1, :gale, none),
    :passage_next(:aurora, each(Course.all)),
    afterward,
    :reroute_from(:aurora, :indian, :suez),
    :reroute_from(:aurora, :indian, :pacific),
    :reroute(:aurora, :suez),
  ])
}

// Nor do they often put each kind of write between a pass and the end of its 24 hours.
test "only a new highest version on its own route keeps a pass fresh" {
  between: Step = each(
    :forecast(:pacific, 3, :calm, none),
    :forecast(:pacific, 2, :calm, none),
    :forecast(:pacific, 2, :gale, none),
    :forecast(:pacific, 1, :calm, none),
    :forecast(:suez, 3, :calm, none),
    :stow_next(:aurora, :light),
    :passage_next(:aurora, :turned),
    :reroute(:corona, :pacific),
    :crash,
  )

  compare([
    :stow_next(:aurora, :light),
    :stow_next(:borealis, :overweight),
    :forecast(:pacific, 2, :calm, none),
    :pass_time(:short),
    between,
    :settle,
    :pass_time(:short),
  ])
}

test "a forecast goes stale 24 hours after the earlier of its issue and its receipt" {
  (before, afterward): (Step, Step) = (each(:settle, :pass_time(:long)), :pass_time(each(Gap.all)))
  compare([
    :stow_next(:aurora, :light),
    :stow_next(:borealis, :overweight),
    :forecast(:pacific, 1, :calm, none),
    before,
    :forecast(:pacific, 3, :calm, each(Issue.all)),
    :forecast(:pacific, 2, :calm, :later),
    :advise(:aurora),
    :settle,
    afterward,
    :advise(:aurora),
  ])
}

test "a closed voyage's result has its own forecast's issued_at, and not the newest's" {
  compare([
    :stow_next(:corona, :overweight),
    :forecast(:suez, 1, :gale, :later),
    :close(:corona),
    :forecast(:suez, 2, :gale, :just_before),
  ])
}
