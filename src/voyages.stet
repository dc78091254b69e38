// A voyage is one trip along a route, and is what planners build a stow for.
import error
import json { AsText, Json }
import sql { Row }
import server/db { Tx }
import server/http { Created }
import server/row_ids { Id }
import server/verbs { Verbs }
import ./access { Planner, Voyages }
import ./names { Label, RouteName }
import ./plan { Passage }
import ./rechecks

pub fn add_routes(edit router: http.Router<Text>) {
  router.change("POST /voyages", add_voyage)
  router.change("PUT /voyages/:id/route", change_route)
  router.change("POST /voyages/:id/close", close_voyage)
}

// `revision` is that of its latest stow, if it has one.
pub data Voyage { id: Id<Voyages>, name: Text, route: Text, is_open: Bool, revision: Int? }
pub Voyage is Json { writes_null = true }
pub Voyage is Row

// Fails with 404 if there's no such voyage.
pub fn get(edit tx: Tx, id: Int) -> Voyage { error.found(tx.find<Voyage>(access.voyages(), id)) }

pub fn Voyage.check_is_open(self) {
  if not @is_open {
    fail error.conflict("The voyage is closed.", code: "voyage_closed")
  }
}

pub fn no_stow() -> error.Error { error.conflict("The voyage has no stow.", code: "no_stow") }

pub fn set_revision(edit tx: Tx, planner: Planner, id: Int, revision: Int) {
  tx.must_change(
    "update {access.voyages_for_planner(planner)} set revision = {revision} where id = {id}"
  )
}

data NewVoyage is Json { name: Label, route: RouteName }

fn add_voyage(planner: Planner, edit tx: Tx, new: NewVoyage) -> Created<Voyage> {
  added = tx.execute_one<Voyage>("""
    insert into {access.voyages_for_planner(planner)} (name, route)
    values ({new.name}, {new.route})
    on conflict (name) where is_open do nothing returning *
    """)

  Created(added else fail error.conflict("An open voyage has that name.", code: "name_taken"))
}

data NewRoute is Json { from: RouteName, route: RouteName }

// Its results on the route that it leaves stay, and rechecks that are due there still run.
fn change_route(planner: Planner, edit tx: Tx, id: Int, new: NewRoute) {
  // It can't write to the stows, and only writes to the voyages once it has found this one open,
  // and on the route that the planner means to leave.
  claim access.stows_for_planner never called
  claim before access.voyages_for_planner(_) {
    any get(_, wanted) returned found { wanted == id and found.is_open and found.route == new.from }
  }

  voyage = get(edit tx, id)
  voyage.check_is_open()
  if voyage.route == new.route { return }
  if voyage.route != new.from { fail wrong_route(voyage) }
  if voyage.revision is some(revision) { check_names_no_waypoint(edit tx, id, revision) }

  tx.must_change(
    "update {access.voyages_for_planner(planner)} set route = {new.route} where id = {id}"
  )
  if voyage.revision is some(revision) {
    rechecks.schedule_for_stow(edit tx, new.route, id, revision)
  }
}

// A message may be logged. A route's name is safe there, since it's only letters, digits and
// hyphens.
fn wrong_route(voyage: Voyage) -> error.Error {
  error.conflict(error.any_text("The voyage is on the route {voyage.route}."), code: "wrong_route")
}

// A waypoint of that name on the new route might be another place.
fn check_names_no_waypoint(edit tx: Tx, voyage_id: Int, revision: Int) {
  passage = tx.one<AsText<Passage>>("""
    select plan -> 'passage' from {access.stows()}
    where voyage_id = {voyage_id} and revision = {revision} and plan -> 'passage' is not null
    """)
    else return

  if passage.value.names_a_waypoint() {
    fail error.conflict(
      "The voyage's passage names a waypoint. Save an empty passage first.",
      code: "has_passage",
    )
  }
}

// Later forecasts pass it by. Its stows and results stay, and rechecks that are due still run.
fn close_voyage(planner: Planner, edit tx: Tx, id: Int) {
  tx.must_change("update {access.voyages_for_planner(planner)} set is_open = false where id = {id}")
}
