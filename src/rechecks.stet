// A recheck is one stow under one version of a forecast. Its row is added in the transaction that
// brings the two together, and stays due until some replica has saved its result.
import cores
import error
import json { AsText }
import sql { Row }
import tasks
import server/db { Tx }
import server/jobs
import server/jobs_sql
import server/row
import ./access
import ./newest
import ./plan { Plan }
import ./report { StackReport }
import ./sea { Points }

// ## Scheduling
// A stow and a forecast that come to a route together each look for the other. Transactions are
// serializable, so one of the two finds it.

// Schedules the latest stow of each open voyage on the route, and returns how many there are.
pub fn schedule_for_forecast(edit tx: Tx, route: Str, version: Int) -> Int {
  tx.execute_and_count("""
    insert into {access.rechecks_to_run()} (voyage_id, revision, route, version)
    select id, revision, route, {version} from {access.voyages()}
    where route = {route} and is_open and revision is not null
    """)
}

// Schedules a stow under the route's newest forecast, if it has one. If the voyage has come back to
// the route, that recheck may be there already.
pub fn schedule_for_stow(edit tx: Tx, route: Str, voyage_id: Int, revision: Int) {
  tx.execute("""
    insert into {access.rechecks_to_run()} (voyage_id, revision, route, version)
    select {voyage_id}, {revision}, {route}, version from {newest.on_route(route)}
    on conflict (voyage_id, revision, version, route) do nothing
    """)
}

// ## Running

data Due is Row { id: Int, voyage_id: Int, revision: Int, route: Text, version: Int }

pub fn run() {
  jobs_sql.run_due(
    "rechecks",
    () => access.rechecks_to_run().where("checked_at is null"),
    none,
    once_per: "id",
    begin,
    job => compute(job.value),
    save,
    // The work is all CPU time, so more at once would only take more memory.
    jobs.Options { max_concurrent: 4, limits: tasks.Limits { cpu: :total(1m) }, try_timeout: 5m },
  )
}

// A try that a crash cuts short is made again. That's harmless, since it saves nothing until it
// ends, and its stow and its forecast never change.
fn begin(edit _tx: Tx, due: Due, _was_cut_short: Bool) -> Due? { copy due }

fn compute(due: Due) -> List<StackReport> {
  // A try that's cut short fails. It never gives a shorter list, which could look like a pass.
  claim if succeeds {
    any db.one<AsText<Plan>>(_) returned some(stow) {
      any db.one<AsText<Points>>(_) returned some(points) {
        identical(result, report.check_stow(stow.value, points.value))
      }
    }
  }

  stow = row.required(db.one<AsText<Plan>>("""
    select plan from {access.stows()}
    where voyage_id = {due.voyage_id} and revision = {due.revision}
    """))

  points = row.required(db.one<AsText<Points>>("""
    select points from {access.forecasts()} where route = {due.route} and version = {due.version}
    """))

  // These two steps tell the prover which reads the claim's `stow` and `points` come from.
  prove any db.one<AsText<Plan>>(_) returned some(found) { identical(found, stow) }
  prove any db.one<AsText<Points>>(_) returned some(found) { identical(found, points) }

  // On a thread of its own, so that a large stow holds up neither requests nor the job's lease.
  stacks = cores.compute(() => report.check_stow(stow.value, points.value))
    else fail error.unavailable("the recheck was canceled, or found no free thread")
  prove identical(stacks, report.check_stow(stow.value, points.value))
  stacks
}

// `rules.result_follows_passage` refuses a result for a stow with a passage unless it sets
// `knew_of_passages`, which keeps out those of a build that would ignore the passage.
fn save(edit tx: Tx, found: Due?, stacks: List<StackReport>) {
  due = found else return
  tx.execute("""
    update {access.rechecks_to_run()}
    set checked_at = now(), flagged_count = {stacks.count(stack => not stack.passes)},
      stacks = {AsText(stacks)}, knew_of_passages = true
    where id = {due.id} and checked_at is null
    """)
}
