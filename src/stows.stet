// A stow never changes. To alter a voyage's, a planner saves its next revision.
import error
import json { AsText, Json }
import server/db { Tx }
import server/http { Response }
import server/verbs { Verbs }
import ./access { Planner }
import ./plan { Passage, Plan }
import ./rechecks
import ./voyages { Voyage }

pub fn add_routes(edit router: http.Router<Text>) {
  router.with(http.Options { max_body: 16 << 20, cpu: 2s }, group => {
    // The revision already tells a repeat, however late it comes.
    group.change("PUT /voyages/:voyage_id/stows/:revision", save_stow, key: :ignored)
    group.change("PUT /voyages/:voyage_id/passages/:revision", save_passage, key: :ignored)
    group.query("GET /voyages/:voyage_id/stows/:revision", show_stow)
  })
}

fn find_plan(edit tx: Tx, voyage_id: Int, revision: Int) -> Plan? {
  stored = try tx.one<AsText<Plan>>("""
    select plan from {access.stows()} where voyage_id = {voyage_id} and revision = {revision}
    """)

  stored.value
}

fn show_stow(_: Planner, edit tx: Tx, voyage_id: Int, revision: Int) -> Plan {
  error.found(find_plan(edit tx, voyage_id, revision))
}

// The planner names the revision, so one who hasn't seen a colleague's can't replace it unawares.
fn save_stow(planner: Planner, edit tx: Tx, voyage_id: Int, revision: Int, new: Plan) -> Response {
  voyage = voyages.get(edit tx, voyage_id)
  if find_plan(edit tx, voyage_id, revision) is some(stored) {
    if stored == new { return http.empty(204) }
    fail error.conflict(
      "That revision was already saved, with another plan.",
      code: "revision_taken",
    )
  }

  check_is_next(voyage, revision)
  tx.execute("""
    insert into {access.stows_for_planner(planner)} (voyage_id, revision, plan)
    values ({voyage_id}, {revision}, {AsText(new)})
    """)
  voyages.set_revision(edit tx, planner, voyage_id, revision)
  rechecks.schedule_for_stow(edit tx, voyage.route, voyage_id, revision)
  http.empty(201)
}

fn check_is_next(voyage: Voyage, revision: Int) {
  voyage.check_is_open()
  next_revision = (voyage.revision else 0) + 1
  if revision != next_revision {
    fail error.conflict("The next revision is {next_revision}.", code: "wrong_revision")
  }
}

// It starts from the revision before the one that's named, and not from the latest, so that a late
// repeat is still the same plan.
fn save_passage(
  planner: Planner,
  edit tx: Tx,
  voyage_id: Int,
  revision: Int,
  new: Passage,
) -> Response {
  previous = (if revision > 1 { find_plan(edit tx, voyage_id, revision - 1) } else { none }) else {
    check_is_next(voyages.get(edit tx, voyage_id), revision)
    fail voyages.no_stow()
  }

  save_stow(planner, edit tx, voyage_id, revision, Plan { ..previous, passage: new })
}
