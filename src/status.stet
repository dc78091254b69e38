// Where each voyage stands, and its flags. Every result is kept, and none is marked as the current
// one. That's chosen by its version when it's read, so the order that rechecks end in can't matter.
import error
import format
import json { Json }
import sql { Row }
import server/db { Page, Tx }
import server/http
import server/verbs { Verbs }
import ./access { Planner }
import ./newest
import ./results { Outcome, Paging }
import ./standing { Standing }
import ./voyages { Voyage }

pub fn add_routes(edit router: http.Router<Text>) {
  router.query("GET /voyages", list_voyages)
  router.with(results.room_for_a_result, group => group.query("GET /voyages/:id/flags", show_flags))
}

// ## Standings

data Progress is Row {
  voyage: Voyage,
  newest: newest.Joined,
  recheck_id: Int?,
  checked_version: Int?,
  flagged_count: Int?,
}

// An earlier stow's results are left out, since they say nothing about the boxes now on board. So
// are those on a route that the voyage has left, whose versions are numbered apart from this one's.
fn progress() -> sql.Rows<Progress> {
  """
    select voyage.*, latest.id as recheck_id, latest.version as checked_version,
      latest.flagged_count, newest.*
    from {access.voyages()} left join lateral (
      select {newest.columns} from {access.forecasts()}
      where forecast.route = voyage.route {newest.highest_only}) newest on true
    left join lateral (
      select id, version, flagged_count from {access.rechecks()}
      where recheck.voyage_id = voyage.id and recheck.revision = voyage.revision
        and recheck.route = voyage.route and checked_at is not null
      order by version desc limit 1) latest on true
    """
}

data Status {
  voyage: Voyage,
  standing: Standing,
  newest_version: Int?,
  newest_issued_at: Moment?,
  newest_received_at: Moment?,
}

Status is Json { writes_null = true }

spec fn Progress.is_up_to_date(self) -> Bool {
  @voyage.is_open
    and @voyage.revision is not none
    and @checked_version is not none
    and @checked_version == @newest.found()?.version
}

// The voyage passes, or is flagged, just when the newest version's result says so. But a pass is
// stale once that version is too old.
spec fn Status.is_true_of(self, found: Progress, max_age: Duration) -> Bool {
  is_clear = found.is_up_to_date() and found.flagged_count == some(0)
  forecast = found.newest.found()
  is_fresh = forecast is some(known) and known.is_within(max_age)
  identical(@voyage, found.voyage)
    and @newest_version == forecast?.version
    and @newest_issued_at == forecast?.issued_at
    and @newest_received_at == forecast?.received_at
    and (@standing == :passes) == (is_clear and is_fresh)
    and (@standing == :stale) == (is_clear and not is_fresh)
    and (@standing == :flagged)
      == (found.is_up_to_date() and found.flagged_count is some(count) and count != 0)
}

fn Progress.status(self, max_age: Duration) -> Status {
  claim result.is_true_of(self, max_age)

  facts = standing.Facts {
    is_open: @voyage.is_open,
    has_stow: @voyage.revision is not none,
    newest: @newest.found(),
    latest: @latest(),
  }

  Status {
    voyage: @voyage,
    standing: standing.of(facts, max_age),
    newest_version: facts.newest?.version,
    newest_issued_at: facts.newest?.issued_at,
    newest_received_at: facts.newest?.received_at,
  }
}

fn Progress.latest(self) -> standing.Latest? {
  standing.Latest { version: try @checked_version, flagged_count: try @flagged_count }
}

data Filter is http.Query { is_open: Bool? = none }

fn list_voyages(_: Planner, edit tx: Tx, filter: Filter, paging: Paging) -> Page<Status> {
  claim if succeeds {
    any Tx.page<Progress>(_, _, _, _) returned found {
      result.items.size == found.items.size and every at, status in result.items {
        any newest.allowed_age() returned max_age { status.is_true_of(found.items[at], max_age) }
      }
    }
  }

  var rows = progress()
  if filter.is_open is some(is_open) { rows = rows.where("is_open = {is_open}") }
  page = tx.page<Progress>(rows, "id desc", paging.page())
  max_age = newest.allowed_age()
  Page { items: page.items.map(found => found.status(max_age)), next: page.next }
}

// ## Flags

// With no result, `flags` is null, since an empty list would look like a pass.
data VoyageFlags { status: format.Flat<Status>, flags: Outcome? }
VoyageFlags is Json { writes_null = true }

// It has each of the result's stacks that failed, as it was saved, and none that passed.
spec fn has_the_flags_of(flags: Outcome, whole: Outcome) -> Bool {
  identical(flags.recheck, whole.recheck)
    and identical(flags.forecast, whole.forecast)
    and identical(flags.passage, whole.passage)
    and match whole.stacks {
      some(all) => flags.stacks is some(shown) and shown == all.filter(stack => not stack.passes)
      none => flags.stacks is none
    }
}

fn show_flags(_: Planner, edit tx: Tx, id: Int) -> VoyageFlags {
  // The standing and the flags come from one and the same recheck.
  claim if succeeds {
    any Tx.find<Progress>(_, _, _) returned some(found) {
      (any newest.allowed_age() returned max_age { result.status.value.is_true_of(found, max_age) })
        and match result.flags {
          some(shown) => any results.outcome_of(_, recheck_id) returned whole {
            found.recheck_id == some(recheck_id) and has_the_flags_of(shown, whole)
          }
          none => found.recheck_id is none
        }
    }
  }

  found = error.found(tx.find<Progress>(progress(), id))
  status = format.Flat(found.status(newest.allowed_age()))
  var flags =
    results.outcome_of(edit tx, found.recheck_id else return VoyageFlags { status, flags: none })
  if edit flags.stacks is some(stacks) { stacks.retain(stack => not stack.passes) }
  VoyageFlags { status, flags }
}
