// The tables, and the order in which the migrations run. The rules in force are in rules.stet.
import server/api_keys_sql
import server/db { Step }
import server/db_rules
import server/idempotency_sql
import server/jobs_sql
import server/members_sql
import server/session_sql
import ./rules

// ## The tables

// `create_stow` adds its `revision`.
const create_voyage: Step = db.step(
  "create_voyage",
  """
    create table voyage (
      id bigserial primary key,
      name text not null,
      route text not null,
      is_open boolean not null default true);
    create unique index open_voyage_by_name on voyage (name) where is_open
    """,
)

const create_forecast: Step = db.step(
  "create_forecast",
  """
    create table forecast (
      id bigserial primary key,
      route text not null,
      version bigint not null,
      points jsonb not null,
      received_at timestamptz not null default now(),
      unique (route, version))
    """,
)

const add_issued_at: Step =
  db.step("add_issued_at", "alter table forecast add column issued_at timestamptz")

const create_stow: Step = db.step(
  "create_stow",
  """
    create table stow (
      id bigserial primary key,
      voyage_id bigint not null references voyage,
      revision bigint not null,
      plan jsonb not null,
      unique (voyage_id, revision));
    alter table voyage
      add column revision bigint,
      add foreign key (id, revision) references stow (voyage_id, revision)
    """,
)

// Its `once_per_version` has been replaced, by `rules.once_per_version_of_each_route`.
const create_recheck: Step = db.step(
  "create_recheck",
  """
    create table recheck (
      id bigserial primary key,
      voyage_id bigint not null,
      revision bigint not null,
      route text not null,
      version bigint not null,
      checked_at timestamptz,
      flagged_count bigint,
      stacks jsonb,
      foreign key (voyage_id, revision) references stow (voyage_id, revision),
      foreign key (route, version) references forecast (route, version),
      constraint once_per_version unique (voyage_id, revision, version),
      constraint result_is_whole check (num_nulls(checked_at, flagged_count, stacks) in (0, 3)));
    create index due_recheck on recheck (id) where checked_at is null;
    create index open_voyage_by_route on voyage (route) where is_open
    """,
)

// This column is for `rules.result_follows_passage`.
const add_knew_of_passages: Step = db.step(
  "add_knew_of_passages",
  "alter table recheck add column knew_of_passages boolean not null default false",
)

const index_recheck_by_route_too: Step = db.step(
  "index_recheck_by_route_too",
  """
    create unique index concurrently if not exists once_per_route_version
    on recheck (voyage_id, revision, version, route)
    """,
)

// ## Rules that have ended
// A new database still adds each of these, and then drops it.

// A voyage may now change its route, within rules.stet's rules on that.
const voyage_keeps_its_route: Step =
  db_rules.on_update("voyage_keeps_its_route", "voyage", "new.route = old.route")

// This counted a recheck under any route's version of that number, and has been replaced by
// `rules.forecast_is_rechecked_on_its_route`.
const forecast_is_rechecked: Step = db_rules.on_insert(
  "forecast_is_rechecked",
  "forecast",
  """
    not exists (
      select 1 from voyage
      where route = new.route and is_open and revision is not null and not exists (
        select 1 from recheck
        where voyage_id = voyage.id and revision = voyage.revision and version = new.version))
    """,
)

// ## The order

pub const first_release: List<Step> = [
  // Another app has another id, so neither starts on the other's database. Only change it if you
  // copy this project to begin a new app.
  db.app_id("1138aa8d41634d9a"),
  idempotency_sql.create_table,
  members_sql.create_table,
  session_sql.create_table,
  api_keys_sql.create_table,
  create_voyage,
  create_forecast,
  rules.forecast_is_final,
  create_stow,
  rules.stow_is_final,
  jobs_sql.create_calls_table,
  create_recheck,
  rules.result_is_final,
]

pub type Migrations {}

// At startup the server runs any of these that it hasn't run before. To change a table, add a step
// at the end, and never edit one that has run. A step is `ignorable` if the builds before it
// already kept its rule, so that it's safe to go back to one of them.
pub Migrations is db.Schema {
  steps = first_release + [
    rules.forecast_is_kept.ignorable(),
    rules.stow_is_kept.ignorable(),
    rules.recheck_is_kept.ignorable(),
    rules.recheck_keeps_its_inputs.ignorable(),
    rules.voyage_has_its_latest_stow.ignorable(),
    voyage_keeps_its_route.ignorable(),
    rules.closing_is_final.ignorable(),
    forecast_is_rechecked.ignorable(),
    rules.stow_is_rechecked.ignorable(),
    rules.recheck_is_called_for.ignorable(),
    rules.add_count_matches_stacks.ignorable(),
    rules.validate_count_matches_stacks.ignorable(),
    rules.result_has_lift,
    rules.an_admin_is_left.ignorable(),
    add_knew_of_passages,
    rules.result_follows_passage,
    index_recheck_by_route_too,
    rules.once_per_version_of_each_route,
    rules.forecast_is_rechecked_on_its_route,
    db_rules.drop("forecast_is_rechecked"),
    rules.new_route_is_rechecked,
    rules.closed_voyage_keeps_its_route,

    // An older build could pass a voyage on a result from the route that it left, so it mustn't
    // start.
    db_rules.drop("voyage_keeps_its_route").block_rollback(),
    rules.passage_stays_on_its_route,

    // An older build would pass a voyage on a forecast that was issued too long ago, so it mustn't
    // start.
    add_issued_at.block_rollback(),
  ]
}
