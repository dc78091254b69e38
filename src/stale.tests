// A pass lasts only while its forecast is fresh.
import json
import server/scenarios { TestClient, move_clock, run_command, start, wait }
import server/test_db
import ./main
import ./samples { beam_sea, readme_plan }
import ./scenes {
  new_feed, new_planner, post_forecast, put_stow, stowed_voyage, wait_for_rechecks, with_server,
}

with scenarios

// The list and the flags have to agree on it. The voyage is the only one.
fn shown(planner: TestClient, voyage: Str, field: Str) -> Text {
  in_flags = planner.get("{voyage}/flags").text_at(field)
  expect planner.get("/voyages").text_at("items.0.{field}") == in_flags
  in_flags
}

test "a pass goes stale once the feed has been quiet for 24 hours" {
  with_server(() => {
    (ann, feed) = (new_planner("ann"), new_feed())
    voyage = stowed_voyage(ann, readme_plan())
    _ = post_forecast(feed, 1, beam_sea(1.0))
    wait_for_rechecks()

    move_clock(24h - 1m)
    expect shown(ann, voyage, "standing") == "passes"
    move_clock(1m)
    expect shown(ann, voyage, "standing") == "stale"
  })
}

test "FORECAST_MAX_AGE_S sets the age, which only a new highest version starts again" {
  with_server(() => {
    start(["FORECAST_MAX_AGE_S=60"])
    (ann, feed) = (new_planner("ann"), new_feed())
    voyage = stowed_voyage(ann, readme_plan())
    _ = post_forecast(feed, 5, beam_sea(1.0))
    wait_for_rechecks()
    expect shown(ann, voyage, "standing") == "passes"
    received_at = ann.get("{voyage}/flags").text_at("flags.forecast.received_at")

    wait(61s)
    expect_stale_under_5(ann, voyage, received_at)
    expect post_forecast(feed, 5, beam_sea(1.0)).status() == 200
    expect_stale_under_5(ann, voyage, received_at)
    expect post_forecast(feed, 4, beam_sea(1.0)).status() == 201
    expect_stale_under_5(ann, voyage, received_at)
    expect put_stow(ann, voyage, 2, readme_plan()).status() == 201
    expect_stale_under_5(ann, voyage, received_at)

    _ = post_forecast(feed, 6, beam_sea(1.0))
    wait_for_rechecks()
    expect shown(ann, voyage, "standing") == "passes"
    expect shown(ann, voyage, "newest_received_at") > received_at
  })
}

fn expect_stale_under_5(planner: TestClient, voyage: Str, received_at: Str) {
  wait_for_rechecks()
  expect shown(planner, voyage, "standing") == "stale"
  expect shown(planner, voyage, "newest_received_at") == received_at
  seen = planner.get("{voyage}/flags")
  expect seen.int_at("flags.forecast.version") == 5 and seen.int_at("flags.stacks.size") == 0
}

test "an old forecast that's delivered late gives no fresh pass" {
  with_server(() => {
    (ann, feed) = (new_planner("ann"), new_feed())
    voyage = stowed_voyage(ann, readme_plan())
    old_time = json.encode(Clock.now() - 25h)
    expect post_forecast(feed, 1, beam_sea(1.0), issued_at: old_time).status() == 201
    wait_for_rechecks()
    expect shown(ann, voyage, "standing") == "stale"
    expect ann.get("{voyage}/advice").json_at("is_stale") == "true"
    expect json.encode(shown(ann, voyage, "newest_issued_at")) == old_time
    expect ann.get("{voyage}/flags").json_at("flags.forecast.issued_at") == old_time

    // The highest version decides, whenever it was issued.
    later_ones = [
      (3, 1.0, 23h, "passes"),
      (4, 1.0, 25h, "stale"),
      (2, 1.0, 0s, "stale"),
      (5, 9.0, 25h, "flagged"),
    ]

    for (version, height_m, age, standing) in later_ones {
      expect post_forecast(
        feed,
        version,
        beam_sea(height_m),
        issued_at: json.encode(Clock.now() - age),
      ).status() == 201
      wait_for_rechecks()
      expect shown(ann, voyage, "standing") == standing
      expect ann.get("{voyage}/advice").json_at("is_stale") == "{standing != "passes"}"
    }
  })
}

test "an issued_at that's ahead of its receipt earns no more time than none does" {
  is_dated = each(true, false)
  with_server(() => {
    start(["FORECAST_MAX_AGE_S=60"])
    (ann, feed) = (new_planner("ann"), new_feed())
    voyage = stowed_voyage(ann, readme_plan())
    issued_at: Text = if is_dated { json.encode(Clock.now() + 1h) } else { "null" }
    expect post_forecast(feed, 1, beam_sea(1.0), issued_at: issued_at).status() == 201
    wait_for_rechecks()
    expect shown(ann, voyage, "standing") == "passes"
    expect ann.get("{voyage}/flags").json_at("newest_issued_at") == issued_at

    wait(61s)
    expect shown(ann, voyage, "standing") == "stale"
  })
}

test "a voyage that has no forecast, or is flagged, stays so past the allowed age" {
  with_server(() => {
    start(["FORECAST_MAX_AGE_S=60"])
    (ann, feed) = (new_planner("ann"), new_feed())
    voyage = stowed_voyage(ann, readme_plan())
    wait(61s)
    expect shown(ann, voyage, "standing") == "no_forecast"
    expect ann.get("{voyage}/flags").json_at("newest_received_at") == "null"

    _ = post_forecast(feed, 1, beam_sea(9.0))
    wait(61s)
    expect shown(ann, voyage, "standing") == "flagged"
  })
}

test "a whole number of seconds may be written with a point or an exponent" {
  age = each("6e0", "6.0")
  with_server(() => {
    start(["FORECAST_MAX_AGE_S={age}"])
    (ann, feed) = (new_planner("ann"), new_feed())
    voyage = stowed_voyage(ann, readme_plan())
    _ = post_forecast(feed, 1, beam_sea(1.0))
    wait_for_rechecks()
    expect shown(ann, voyage, "standing") == "passes"
    wait(7s)
    expect shown(ann, voyage, "standing") == "stale"
  })
}

test "the service doesn't start with an age that isn't a whole number of seconds, at least 1" {
  age = each("0", "-1", "1.5", "60s", "soon", "")
  test_db.run(main.main, [], autostart: false, settings: scenes.settings, () => {
    ended = run_command("FORECAST_MAX_AGE_S={age}")
    expect ended.exit_code == 2 and ended.stderr.contains("FORECAST_MAX_AGE_S")
    expect test_db.rows("select 1 from pg_tables where tablename = 'voyage'").is_empty()
  })
}
