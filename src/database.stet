// The tables.
import server/api_keys_sql
import server/db
import server/db_rules
import server/idempotency_sql
import server/jobs_sql
import server/members_sql
import server/session_sql

pub const first_release: List<db.Step> = [
  // Another app has another id, so neither starts on the other's database. Only change it if you
  // copy this project to begin a new app.
  db.app_id("1138aa8d41634d9a"),
  idempotency_sql.create_table,
  members_sql.create_table,
  session_sql.create_table,
  api_keys_sql.create_table,
  db.step(
    "create_voyage",
    """
      create table voyage (
        id bigserial primary key,
        name text not null,
        route text not null,
        is_open boolean not null default true);
      create unique index open_voyage_by_name on voyage (name) where is_open
      """,
  ),
  db.step(
    "create_forecast",
    """
      create table forecast (
        id bigserial primary key,
        route text not null,
        version bigint not null,
        points jsonb not null,
        received_at timestamptz not null default now(),
        unique (route, version))
      """,
  ),
  db_rules.on_update("forecast_is_final", "forecast", "false"),
  db.step(
    "create_stow",
    """
      create table stow (
        id bigserial primary key,
        voyage_id bigint not null references voyage,
        revision bigint not null,
        plan jsonb not null,
        unique (voyage_id, revision));
      alter table voyage
        add column revision bigint,
        add foreign key (id, revision) references stow (voyage_id, revision)
      """,
  ),
  db_rules.on_update("stow_is_final", "stow", "false"),
  jobs_sql.create_calls_table,
  db.step(
    "create_recheck",
    """
      create table recheck (
        id bigserial primary key,
        voyage_id bigint not null,
        revision bigint not null,
        route text not null,
        version bigint not null,
        checked_at timestamptz,
        flagged_count bigint,
        stacks jsonb,
        foreign key (voyage_id, revision) references stow (voyage_id, revision),
        foreign key (route, version) references forecast (route, version),
        constraint once_per_version unique (voyage_id, revision, version),
        constraint result_is_whole check (num_nulls(checked_at, flagged_count, stacks) in (0, 3)));
      create index due_recheck on recheck (id) where checked_at is null;
      create index open_voyage_by_route on voyage (route) where is_open
      """,
  ),
  db_rules.on_update("result_is_final", "recheck", "old.checked_at is null"),
]

pub type Migrations {}

// At startup the server runs any of these that it hasn't run before. To change a table, add a step
// at the end, and never edit one that has run.
pub Migrations is db.Schema {
  steps = first_release + [
    // The steps that are `ignorable` add rules that the builds before them already kept.

    // A row that could be deleted could be added again, and so be changed or rechecked after all.
    db_rules.on_delete("forecast_is_kept", "forecast", "false").ignorable(),
    db_rules.on_delete("stow_is_kept", "stow", "false").ignorable(),
    db_rules.on_delete("recheck_is_kept", "recheck", "false").ignorable(),
    db_rules.on_update(
      "recheck_keeps_its_inputs",
      "recheck",
      """
        (new.id, new.voyage_id, new.revision, new.route, new.version)
          = (old.id, old.voyage_id, old.revision, old.route, old.version)
        """,
    ).ignorable(),

    // Stows are kept, so a revision can't go back either, to one that passed.
    db_rules.always(
      "voyage_has_its_latest_stow",
      "voyage",
      "revision is not distinct from (select max(revision) from stow where voyage_id = voyage.id)",
    ).ignorable(),

    // Otherwise it would have missed forecasts, or have results from another route's.
    db_rules.on_update("voyage_keeps_its_route", "voyage", "new.route = old.route").ignorable(),
    db_rules.on_update(
      "closing_is_final",
      "voyage",
      "old.is_open or (not new.is_open and new.revision is not distinct from old.revision)",
    ).ignorable(),

    // `once_per_version` is "at most once". These are "at least once", and "of the right stow".
    db_rules.on_insert(
      "forecast_is_rechecked",
      "forecast",
      """
        not exists (
          select 1 from voyage
          where route = new.route and is_open and revision is not null and not exists (
            select 1 from recheck
            where voyage_id = voyage.id and revision = voyage.revision and version = new.version))
        """,
    ).ignorable(),
    db_rules.on_insert(
      "stow_is_rechecked",
      "stow",
      """
        (select max(version) from recheck where voyage_id = new.voyage_id and revision = new.revision)
          is not distinct from (
            select (select max(version) from forecast where route = voyage.route)
            from voyage where id = new.voyage_id)
        """,
    ).ignorable(),
    db_rules.on_insert(
      "recheck_is_called_for",
      "recheck",
      """
        new.checked_at is null and exists (
          select 1 from voyage
          where id = new.voyage_id and is_open and revision = new.revision and route = new.route)
        """,
    ).ignorable(),

    // A voyage's standing goes by `flagged_count` alone, and its flags go by each stack's `passes`.
    db.step(
      "add_count_matches_stacks",
      """
        alter table recheck add constraint count_matches_stacks check (
          flagged_count
            = jsonb_array_length(jsonb_path_query_array(stacks, '$[*].passes ? (@ == false)'))
        ) not valid
        """,
    ).ignorable(),
    db.step(
      "validate_count_matches_stacks",
      "alter table recheck validate constraint count_matches_stacks",
    ).ignorable(),

    // A result is final, so a replica of a build that doesn't check lift mustn't save one during a
    // deploy. Its recheck stays due for a newer replica. The results already saved are left alone.
    db_rules.on_update(
      "result_has_lift",
      "recheck",
      "new.stacks is null or not jsonb_path_exists(new.stacks, '$[*] ? (!exists(@.lift_kn))')",
    ),

    // Role 1 is `access.admin_role`.
    db_rules.on_delete(
      "an_admin_is_left",
      "st_member",
      "old.role < 1 or exists (select 1 from st_member where role >= 1)",
    ).ignorable(),

    // A build from before passages reads a stow as if it had none, and so could pass one for good
    // whose orders overload it. It doesn't set this column, so the recheck stays due for a newer
    // one.
    db.step(
      "add_knew_of_passages",
      "alter table recheck add column knew_of_passages boolean not null default false",
    ),

    // It doesn't name `stacks`, since a rule with a subquery copies each column that it names.
    db_rules.on_update(
      "result_follows_passage",
      "recheck",
      """
        new.checked_at is null or new.knew_of_passages or not exists (
          select 1 from stow
          where voyage_id = new.voyage_id and revision = new.revision and plan -> 'passage' is not null)
        """,
    ),

    // A voyage can now change its route. Each route numbers its own versions, so a stow may have
    // several rechecks under one number, and the rules on versions have to name the route too.
    db.step(
      "index_recheck_by_route_too",
      """
        create unique index concurrently if not exists once_per_route_version
        on recheck (voyage_id, revision, version, route)
        """,
    ),
    db.step(
      "once_per_version_of_each_route",
      """
        alter table recheck
          drop constraint once_per_version,
          add constraint once_per_version unique using index once_per_route_version
        """,
    ),
    db_rules.on_insert(
      "forecast_is_rechecked_on_its_route",
      "forecast",
      """
        not exists (
          select 1 from voyage
          where route = new.route and is_open and revision is not null and not exists (
            select 1 from recheck
            where voyage_id = voyage.id and revision = voyage.revision
              and route = new.route and version = new.version))
        """,
    ),
    db_rules.drop("forecast_is_rechecked"),
    db_rules.on_update(
      "new_route_is_rechecked",
      "voyage",
      """
        new.route = old.route or new.revision is null or (
          select max(version) from recheck
          where voyage_id = new.id and revision = new.revision and route = new.route
        ) is not distinct from (select max(version) from forecast where route = new.route)
        """,
    ),
    db_rules.on_update(
      "closed_voyage_keeps_its_route",
      "voyage",
      "old.is_open or new.route = old.route",
    ),

    // An older build could pass a voyage on a result from the route that it left, so it mustn't
    // start.
    db_rules.drop("voyage_keeps_its_route").block_rollback(),

    // Nothing tells whether a name is the same place on two routes.
    db_rules.on_update(
      "passage_stays_on_its_route",
      "voyage",
      """
        new.route = old.route or not exists (
          select 1 from stow
          where voyage_id = new.id and revision = new.revision
            and jsonb_path_exists(plan, '$.passage.*[*]'))
        """,
    ),

    // An older build would pass a voyage on a forecast that was issued too long ago, so it mustn't
    // start.
    db.step("add_issued_at", "alter table forecast add column issued_at timestamptz")
      .block_rollback(),
  ]
}
