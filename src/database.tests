// No route sends these statements. The database has to refuse them from any program.
import sql { Statement }
import server/db { Db }
import server/scenarios { kill }
import server/test_db
import ./samples { beam_sea, two_stacks }
import ./scenes {
  new_feed, new_planner, new_voyage, post_forecast, put_stow, wait_for_rechecks, with_first_release,
  with_server,
}

with scenarios

// Sends the statements in one transaction, and returns why the database refused it, if it did.
fn refusal(statements: [Statement]) -> Text? {
  with db.Pool = db.new_pool(), Db = test_db.of_scene() {
    db.transaction(tx => for statement in statements { tx.execute(statement) }) catch failure {
      return "{failure.detail()}"
    }
  }

  none
}

// It names the rule, so that no test passes because of a typo or of some other rule.
fn expect_refused(rule: Str, statements: [Statement]) {
  expect (refusal(statements) else "it was saved").contains(rule)
}

// Voyage 1 is on the pacific route, and has two stows. Recheck 1 is its second stow under version
// 1, and has flagged a stack. Recheck 2 is under version 2, and stays due, as the server is down.
// Voyage 2 has a stow and no forecast, and the suez route has a forecast and no voyage.
fn with_rows(scene: fn()) {
  with_server(() => {
    (ann, feed) = (new_planner("ann"), new_feed())
    aurora = new_voyage(ann, "Aurora")
    for revision in [1, 2] { _ = put_stow(ann, aurora, revision, two_stacks()) }
    _ = put_stow(ann, new_voyage(ann, "Borealis", "baltic"), 1, two_stacks())
    _ = post_forecast(feed, 1, beam_sea(9.0), "suez")
    _ = post_forecast(feed, 1, beam_sea(9.0))
    wait_for_rechecks()
    _ = post_forecast(feed, 2, beam_sea(9.0))
    kill()
    expect test_db.rows("select id from recheck where checked_at is null") == [["2"]]
    scene()
  })
}

test "the database refuses a second recheck, and any change to a result or its inputs" {
  with_rows(() => {
    expect refusal(["update voyage set name = 'Corona' where id = 1"]) is none
    expect_refused("once_per_version", [
      "insert into recheck (voyage_id, revision, route, version) values (1, 2, 'pacific', 1)",
    ])
    expect_refused("result_is_final", [
      "update recheck set flagged_count = 0, stacks = '[]' where id = 1",
    ])
    expect_refused("result_is_final", [
      "update recheck set checked_at = null, flagged_count = null, stacks = null where id = 1",
    ])
    expect_refused("stow_is_final", ["update stow set plan = 'null'"])
    expect_refused("forecast_is_final", ["update forecast set points = '[]'"])
  })
}

test "the database refuses to delete a recheck, a stow or a forecast, even to add it again" {
  with_rows(() => {
    expect_refused("recheck_is_kept", ["delete from recheck where checked_at is null"])
    expect_refused("recheck_is_kept", [
      "delete from recheck where id = 1",
      "insert into recheck (voyage_id, revision, route, version) values (1, 2, 'pacific', 1)",
    ])
    expect_refused("stow_is_kept", ["delete from stow where voyage_id = 1 and revision = 1"])
    expect_refused("forecast_is_kept", ["delete from forecast where route = 'suez'"])
    expect_refused("it failed", ["truncate recheck"])
    expect test_db.rows("select id from recheck").size == 2
  })
}

test "the database refuses to point a recheck that's due at another stow or forecast" {
  with_rows(() => {
    expect_refused("recheck_keeps_its_inputs", ["update recheck set revision = 1 where id = 2"])
    expect_refused("recheck_keeps_its_inputs", ["update recheck set id = 3 where id = 2"])
    expect refusal(["update recheck set revision = 2 where id = 2"]) is none
  })
}

test "the database refuses to take a voyage back to an earlier stow, or leave it behind a new one" {
  with_rows(() => {
    rule = "voyage_has_its_latest_stow"
    expect_refused(rule, ["update voyage set revision = 1 where id = 1"])
    expect_refused(rule, ["update voyage set revision = null where id = 1"])
    expect_refused(rule, ["insert into stow (voyage_id, revision, plan) values (2, 2, 'null')"])
    expect refusal([
      "insert into stow (voyage_id, revision, plan) values (2, 2, 'null')",
      "update voyage set revision = 2 where id = 2",
    ]) is none
  })
}

test "the database refuses to reroute, reopen or restow a closed voyage" {
  with_rows(() => {
    expect refusal(["update voyage set route = 'indian' where id = 2"]) is none
    expect refusal(["update voyage set is_open = false where id = 2"]) is none
    expect_refused("closed_voyage_keeps_its_route", [
      "update voyage set route = 'baltic' where id = 2",
    ])
    expect_refused("closing_is_final", ["update voyage set is_open = true where id = 2"])
    expect_refused("closing_is_final", [
      "insert into stow (voyage_id, revision, plan) values (2, 2, 'null')",
      "update voyage set revision = 2 where id = 2",
    ])
  })
}

test "the database refuses a forecast that leaves an open voyage's latest stow unchecked" {
  with_rows(() => {
    forecast: Statement =
      "insert into forecast (route, version, points) values ('pacific', 3, '[]')"
    expect_refused("forecast_is_rechecked_on_its_route", [forecast])
    expect refusal([
      forecast,
      "insert into recheck (voyage_id, revision, route, version) values (1, 2, 'pacific', 3)",
    ]) is none
  })
}

test "the database refuses a change of route that isn't checked under that route's newest" {
  with_rows(() => {
    rule = "new_route_is_rechecked"
    expect_refused(rule, [
      "update voyage set route = 'pacific' where id = 2",
      "insert into recheck (voyage_id, revision, route, version) values (2, 1, 'pacific', 1)",
    ])

    // Voyage 1's rechecks under the pacific route's versions 1 and 2 don't count for these.
    expect refusal(["insert into forecast (route, version, points) values ('suez', 2, '[]')"])
      is none
    to_suez: Statement = "update voyage set route = 'suez' where id = 1"
    expect_refused(rule, [to_suez])
    expect refusal([
      to_suez,
      "insert into recheck (voyage_id, revision, route, version) values (1, 2, 'suez', 2)",
    ]) is none

    // It has been checked under this one's newest already.
    expect refusal(["update voyage set route = 'pacific' where id = 1"]) is none
  })
}

test "the database refuses a change of route while the latest stow's passage names a waypoint" {
  (passage, is_refused): (Str, Bool) = each(
    (`{"passed":["wp1"]}`, true),
    (`{"passed":[],"orders":[{"waypoint":"wp1","speed_knots":18,"turn_deg":30}]}`, true),
    (`{"passed":[],"orders":[]}`, false),
    (`{}`, false),
  )

  with_rows(() => {
    plan = "\{\"passage\":{passage}}"
    expect refusal([
      "insert into stow (voyage_id, revision, plan) values (2, 2, {plan}::text::jsonb)",
      "update voyage set revision = 2 where id = 2",
    ]) is none

    to_indian: Statement = "update voyage set route = 'indian' where id = 2"
    if is_refused {
      expect_refused("passage_stays_on_its_route", [to_indian])
    } else {
      expect refusal([to_indian]) is none
    }

    // Neither another voyage's passage nor an earlier revision's counts.
    expect refusal(["update voyage set route = 'indian' where id = 1"]) is none
    expect refusal([
      "insert into stow (voyage_id, revision, plan) values (2, 3, 'null')",
      "update voyage set revision = 3 where id = 2",
      to_indian,
    ]) is none
  })
}

test "the database doesn't take a recheck on the route that a voyage left for one on its own" {
  with_rows(() => {
    expect refusal(["update voyage set route = 'indian' where id = 1"]) is none
    forecast: Statement = "insert into forecast (route, version, points) values ('indian', 2, '[]')"
    expect_refused("forecast_is_rechecked_on_its_route", [forecast])
    expect refusal([
      forecast,
      "insert into recheck (voyage_id, revision, route, version) values (1, 2, 'indian', 2)",
    ]) is none
  })
}

test "the database refuses a stow that isn't checked under its route's newest forecast" {
  with_rows(() => {
    stow: Statement = "insert into stow (voyage_id, revision, plan) values (1, 3, 'null')"
    voyage: Statement = "update voyage set revision = 3 where id = 1"
    expect_refused("stow_is_rechecked", [stow, voyage])
    expect_refused("stow_is_rechecked", [
      stow,
      voyage,
      "insert into recheck (voyage_id, revision, route, version) values (1, 3, 'pacific', 1)",
    ])
    expect refusal([
      stow,
      voyage,
      "insert into recheck (voyage_id, revision, route, version) values (1, 3, 'pacific', 2)",
    ]) is none
  })
}

test "the database refuses a recheck of a replaced stow, a closed voyage or another route's sea" {
  with_rows(() => {
    rule = "recheck_is_called_for"
    expect_refused(rule, [
      "insert into recheck (voyage_id, revision, route, version) values (1, 1, 'pacific', 2)",
    ])
    expect_refused(rule, [
      "insert into recheck (voyage_id, revision, route, version) values (2, 1, 'suez', 1)",
    ])

    expect refusal(["update voyage set is_open = false where id = 1"]) is none
    expect_refused(rule, [
      "insert into forecast (route, version, points) values ('pacific', 3, '[]')",
      "insert into recheck (voyage_id, revision, route, version) values (1, 2, 'pacific', 3)",
    ])
  })
}

test "the database refuses a recheck that comes with its result, and so would never be run" {
  with_rows(() => expect_refused("recheck_is_called_for", [
    "insert into forecast (route, version, points) values ('pacific', 3, '[]')",
    """
      insert into recheck (voyage_id, revision, route, version, checked_at, flagged_count, stacks)
      values (1, 2, 'pacific', 3, now(), 0, '[]')
      """,
  ]))
}

// Saves recheck 1's stacks, of which one is flagged, as the result of recheck 2.
fn result_with_count(count: Int) -> Statement {
  """
    update recheck
    set checked_at = now(), flagged_count = {count}, stacks = (select stacks from recheck where id = 1)
    where id = 2
    """
}

test "the database refuses a result whose count isn't that of its flagged stacks" {
  with_rows(() => {
    for wrong in [0, 2] {
      expect_refused("count_matches_stacks", [result_with_count(wrong)])
    }

    expect_refused("result_is_whole", [
      "update recheck set checked_at = now(), flagged_count = 0 where id = 2",
    ])
    expect refusal([result_with_count(1)]) is none
  })
}

test "the database refuses a new result in which a stack has no figure for lift" {
  with_rows(() => {
    without_lift: Statement = """
      update recheck set checked_at = now(), flagged_count = 1,
        stacks = (select stacks #- array[{each("0", "1")}, 'lift_kn'] from recheck where id = 1)
      where id = 2
      """

    expect_refused("result_has_lift", [without_lift])
  })
}

test "the database refuses a result for a stow with a passage, from a build that ignores those" {
  with_rows(() => {
    stow: Statement = `insert into stow (voyage_id, revision, plan) values (1, 3, '{"passage":{}}')`
    expect refusal([
      stow,
      "update voyage set revision = 3 where id = 1",
      "insert into recheck (voyage_id, revision, route, version) values (1, 3, 'pacific', 2)",
    ]) is none

    expect_refused("result_follows_passage", [
      "update recheck set checked_at = now(), flagged_count = 0, stacks = '[]' where id = 3",
    ])
    expect refusal([
      """
        update recheck set checked_at = now(), flagged_count = 0, stacks = '[]', knew_of_passages = true
        where id = 3
        """,
    ]) is none

    // Such a build is still right about a stow that has none.
    expect refusal([result_with_count(1)]) is none
  })
}

test "the database refuses to delete the last admin, though a planner is left" {
  with_server(() => {
    _ = (new_planner("ann"), scenes.new_admin("second"))
    expect_refused("an_admin_is_left", ["delete from st_member where name <> 'ann'"])
    expect refusal(["delete from st_member where name = 'admin'"]) is none
    expect_refused("an_admin_is_left", ["delete from st_member where name = 'second'"])
  })
}

test "the rules can be added to the first release's rows, and its due recheck still runs" {
  rows: Sql = `
    insert into voyage (name, route, is_open) values ('Aurora', 'pacific', false), ('Corona', 'suez', true);
    insert into forecast (route, version, points) values ('pacific', 1,
      '[{"waypoint":"dateline","wave_height_m":9,"wave_period_s":12,"wave_heading_deg":90}]');
    insert into stow (voyage_id, revision, plan) select 1, revision,
      '{"ship":{"length_m":330,"beam_m":48,"gm_m":2.5,"speed_knots":18},"bays":[]}'
      from generate_series(1, 2) revision;
    update voyage set revision = 2 where id = 1;
    insert into recheck (voyage_id, revision, route, version, checked_at, flagged_count, stacks)
      values (1, 1, 'pacific', 1, now(), 0, '[]'), (1, 2, 'pacific', 1, null, null, null)
    `

  with_first_release(rows, () => {
    wait_for_rechecks()
    expect scenes.stored_rechecks() == ["1/1@1 on pacific", "1/2@1 on pacific"]
    expect_refused("recheck_is_kept", ["delete from recheck"])
  })
}
