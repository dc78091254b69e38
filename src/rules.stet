// The rules that are in force in the database, which checks them on every write from any program.
// Its keys, and the constraint `result_is_whole`, are with the tables in database.stet.
//
// Each is a migration that has run, so never edit one. To change a rule, move it to database.stet's
// ended rules, drop it in a new step, and add another under a new name.
import server/db { Step }
import server/db_rules

// ## Stows, forecasts and results never change

pub const forecast_is_final: Step = db_rules.on_update("forecast_is_final", "forecast", "false")

pub const stow_is_final: Step = db_rules.on_update("stow_is_final", "stow", "false")

pub const result_is_final: Step =
  db_rules.on_update("result_is_final", "recheck", "old.checked_at is null")

pub const recheck_keeps_its_inputs: Step = db_rules.on_update(
  "recheck_keeps_its_inputs",
  "recheck",
  """
    (new.id, new.voyage_id, new.revision, new.route, new.version)
      = (old.id, old.voyage_id, old.revision, old.route, old.version)
    """,
)

// A row that could be deleted could be added again, and so be changed or rechecked after all.
pub const forecast_is_kept: Step = db_rules.on_delete("forecast_is_kept", "forecast", "false")

pub const stow_is_kept: Step = db_rules.on_delete("stow_is_kept", "stow", "false")

pub const recheck_is_kept: Step = db_rules.on_delete("recheck_is_kept", "recheck", "false")

// ## Each stow is rechecked once per version

// At most once. Each route numbers its own versions, so the key is a voyage, a revision, a version
// and a route. Its index is `index_recheck_by_route_too`, in database.stet.
pub const once_per_version_of_each_route: Step = db.step(
  "once_per_version_of_each_route",
  """
    alter table recheck
      drop constraint once_per_version,
      add constraint once_per_version unique using index once_per_route_version
    """,
)

// At least once, whether the forecast, the stow or the change of route comes last.
pub const forecast_is_rechecked_on_its_route: Step = db_rules.on_insert(
  "forecast_is_rechecked_on_its_route",
  "forecast",
  """
    not exists (
      select 1 from voyage
      where route = new.route and is_open and revision is not null and not exists (
        select 1 from recheck
        where voyage_id = voyage.id and revision = voyage.revision
          and route = new.route and version = new.version))
    """,
)

pub const stow_is_rechecked: Step = db_rules.on_insert(
  "stow_is_rechecked",
  "stow",
  """
    (select max(version) from recheck where voyage_id = new.voyage_id and revision = new.revision)
      is not distinct from (
        select (select max(version) from forecast where route = voyage.route)
        from voyage where id = new.voyage_id)
    """,
)

pub const new_route_is_rechecked: Step = db_rules.on_update(
  "new_route_is_rechecked",
  "voyage",
  """
    new.route = old.route or new.revision is null or (
      select max(version) from recheck
      where voyage_id = new.id and revision = new.revision and route = new.route
    ) is not distinct from (select max(version) from forecast where route = new.route)
    """,
)

// And only of an open voyage's latest stow, on its own route.
pub const recheck_is_called_for: Step = db_rules.on_insert(
  "recheck_is_called_for",
  "recheck",
  """
    new.checked_at is null and exists (
      select 1 from voyage
      where id = new.voyage_id and is_open and revision = new.revision and route = new.route)
    """,
)

// ## What a result has to say

// A voyage's standing goes by `flagged_count` alone, and its flags go by each stack's `passes`.
pub const add_count_matches_stacks: Step = db.step(
  "add_count_matches_stacks",
  """
    alter table recheck add constraint count_matches_stacks check (
      flagged_count
        = jsonb_array_length(jsonb_path_query_array(stacks, '$[*].passes ? (@ == false)'))
    ) not valid
    """,
)

pub const validate_count_matches_stacks: Step = db.step(
  "validate_count_matches_stacks",
  "alter table recheck validate constraint count_matches_stacks",
)

// A result is final, so a replica of a build that doesn't check lift mustn't save one during a
// deploy. Its recheck stays due for a newer replica. The results already saved are left alone.
pub const result_has_lift: Step = db_rules.on_update(
  "result_has_lift",
  "recheck",
  "new.stacks is null or not jsonb_path_exists(new.stacks, '$[*] ? (!exists(@.lift_kn))')",
)

// A build from before passages reads a stow as if it had none, and so could pass one for good whose
// orders overload it. It doesn't set `knew_of_passages`, so the recheck stays due for a newer one.
// This doesn't name `stacks`, since a rule with a subquery copies each column that it names.
pub const result_follows_passage: Step = db_rules.on_update(
  "result_follows_passage",
  "recheck",
  """
    new.checked_at is null or new.knew_of_passages or not exists (
      select 1 from stow
      where voyage_id = new.voyage_id and revision = new.revision and plan -> 'passage' is not null)
    """,
)

// ## Voyages

// Stows are kept, so a revision can't go back either, to one that passed.
pub const voyage_has_its_latest_stow: Step = db_rules.always(
  "voyage_has_its_latest_stow",
  "voyage",
  "revision is not distinct from (select max(revision) from stow where voyage_id = voyage.id)",
)

pub const closing_is_final: Step = db_rules.on_update(
  "closing_is_final",
  "voyage",
  "old.is_open or (not new.is_open and new.revision is not distinct from old.revision)",
)

pub const closed_voyage_keeps_its_route: Step = db_rules.on_update(
  "closed_voyage_keeps_its_route",
  "voyage",
  "old.is_open or new.route = old.route",
)

// Nothing tells whether a name is the same place on two routes.
pub const passage_stays_on_its_route: Step = db_rules.on_update(
  "passage_stays_on_its_route",
  "voyage",
  """
    new.route = old.route or not exists (
      select 1 from stow
      where voyage_id = new.id and revision = new.revision
        and jsonb_path_exists(plan, '$.passage.*[*]'))
    """,
)

// ## Accounts

// Role 1 is `access.admin_role`.
pub const an_admin_is_left: Step = db_rules.on_delete(
  "an_admin_is_left",
  "st_member",
  "old.role < 1 or exists (select 1 from st_member where role >= 1)",
)
