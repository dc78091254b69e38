import json
import server/scenarios { anonymous }
import server/test_db
import ./samples { beam_sea }
import ./scenes {
  answer_in, forecast_json, logged_in, new_feed, new_planner, point_json, refused_field,
  stowed_voyage, verdict, with_first_release, with_server,
}

with scenarios

test "only a live key of the feed's posts a forecast" {
  with_server(() => {
    (admin, feed) = (logged_in("admin"), new_feed())
    for client in [anonymous(), new_planner("ann"), logged_in("admin")] {
      expect scenes.post_forecast(client, 1, beam_sea(2.0)).status() == 401
    }

    expect scenes.post_forecast(feed, 1, beam_sea(2.0)).status() == 201
    _ = admin.delete("/feed-keys/{admin.get("/feed-keys").text_at("items.0.id")}")
    expect scenes.post_forecast(feed, 2, beam_sea(2.0)).status() == 401
  })
}

test "a version may be sent again, but not changed" {
  with_server(() => {
    feed = new_feed()
    expect scenes.post_forecast(feed, 7, beam_sea(0.1 + 0.2)).status() == 201
    expect scenes.post_forecast(feed, 7, beam_sea(0.1 + 0.2)).status() == 200
    expect scenes.post_forecast(feed, 7, beam_sea(0.3)).status() == 409
    expect scenes.post_forecast(feed, 7, beam_sea(0.3), "suez").status() == 201
    expect test_db.rows("select id from forecast").size == 2
  })
}

test "the feed is told when its version is already out of date" {
  with_server(() => {
    feed = new_feed()
    expect scenes.post_forecast(feed, 10, beam_sea(2.0)).body
      == `{"version":10,"newest_version":10,"rechecks_scheduled":0}`
    expect scenes.post_forecast(feed, 9, beam_sea(2.0)).body
      == `{"version":9,"newest_version":10,"rechecks_scheduled":0}`
  })
}

test "the receipt shows when no voyage goes by a storm, as under the highest version there can be" {
  with_server(() => {
    (ann, feed, highest) = (new_planner("ann"), new_feed(), 9_007_199_254_740_991)
    voyage = stowed_voyage(ann, samples.readme_plan())
    expect refused_field(scenes.post_forecast(feed, highest + 1, beam_sea(1.0))) == "version"
    expect scenes.post_forecast(feed, highest, beam_sea(1.0)).status() == 201

    hidden = scenes.post_forecast(feed, 2, beam_sea(9.0))
    expect hidden.status() == 201 and hidden.int_at("newest_version") == highest
    expect hidden.int_at("rechecks_scheduled") == 1
    expect verdict(ann, voyage) == ["passes"]
    rechecks = ann.get("{voyage}/rechecks")
    expect rechecks.int_at("items.1.version") == 2 and rechecks.int_at("items.1.flagged_count") == 1

    astray = scenes.post_forecast(feed, 1, beam_sea(9.0), "pacfic")
    expect astray.status() == 201 and astray.int_at("rechecks_scheduled") == 0
  })
}

test "a forecast of 201 points is refused, by name" {
  with_server(() => {
    points = List.filled_by(201, at => beam_sea(1.0, "wp{at}")[0])
    expect refused_field(scenes.post_forecast(new_feed(), 1, points)) == "points"
  })
}

test "a forecast that makes no sense is refused" {
  with_server(() => {
    (feed, good, point) = (new_feed(), forecast_json(1, beam_sea(2.0)), point_json("dateline", 2.0))
    bad_ones = [
      forecast_json(0, beam_sea(2.0)),
      good.replace(point, point_json("dateline", -0.5)),
      good.replace(point, point_json("dateline", 30.5)),
      forecast_json(1, beam_sea(2.0), "North Pacific"),
      good.replace(`"wave_period_s":12`, `"wave_period_s":0`),
      good.replace(`"wave_heading_deg":90`, `"wave_heading_deg":361`),
      forecast_json(1, []),
      forecast_json(1, beam_sea(2.0) + beam_sea(2.0)),
    ]

    for bad in bad_ones { expect feed.post("/forecasts", bad).status() == 400 }
    expect feed.post("/forecasts", good).status() == 201
  })
}

test "a repeat has to give the same issued_at, in any offset, or none if the first gave none" {
  with_server(() => {
    feed = new_feed()
    expect scenes.post_forecast(feed, 1, beam_sea(2.0), issued_at: `"2027-01-07T06:00:00Z"`)
        .status()
      == 201
    for same in [
      `"2027-01-07T06:00:00Z"`,
      `"2027-01-07T15:00:00+09:00"`,
      `"2027-01-07t06:00:00.0z"`,
    ] {
      expect scenes.post_forecast(feed, 1, beam_sea(2.0), issued_at: same).status() == 200
    }

    for other in [`"2027-01-07T07:00:00Z"`, `"2027-01-07T06:00:00.000001Z"`, "null"] {
      expect answer_in(scenes.post_forecast(feed, 1, beam_sea(2.0), issued_at: other))
        == "409 version_taken"
    }

    expect answer_in(scenes.post_forecast(feed, 1, beam_sea(2.0))) == "409 version_taken"
    expect answer_in(
      scenes.post_forecast(feed, 1, beam_sea(3.0), issued_at: `"2027-01-07T06:00:00Z"`)
    ) == "409 version_taken"

    expect scenes.post_forecast(feed, 2, beam_sea(2.0)).status() == 201
    expect scenes.post_forecast(feed, 2, beam_sea(2.0), issued_at: "null").status() == 200
    expect answer_in(
      scenes.post_forecast(feed, 2, beam_sea(2.0), issued_at: `"2027-01-07T06:00:00Z"`)
    ) == "409 version_taken"
  })
}

test "an issued_at that isn't an RFC 3339 time with its offset is refused, by name" {
  with_server(() => {
    feed = new_feed()
    bad_ones = [
      `"yesterday"`,
      `""`,
      `"2027-01-07"`,
      `"2027-01-07T06:00:00"`,
      `"2027-01-07 06:00:00Z"`,
      `"2027-01-07T15:00:00+09"`,
      `"2027-01-07T15:00:00+0900"`,
      `"2027-02-30T06:00:00Z"`,
      `"9999-12-31T23:59:59-01:00"`,
      `1799301600`,
      `false`,
    ]

    for bad in bad_ones {
      refused = scenes.post_forecast(feed, 1, beam_sea(2.0), issued_at: bad)
      expect refused_field(refused) == "issued_at"
    }

    expect test_db.rows("select id from forecast").is_empty()
  })
}

test "an issued_at at the ends of its range, or finer than the database's, is shown and known again" {
  (sent, shown): (Str, Str) = each(
    ("0000-01-01T00:00:00Z", "0000-01-01T00:00:00.000Z"),
    ("9999-12-31T23:59:59.999999999Z", "9999-12-31T23:59:59.999999Z"),
    ("1969-12-31T19:29:59.1234567-04:30", "1969-12-31T23:59:59.123456Z"),
    ("2016-12-31T23:59:60Z", "2017-01-01T00:00:00.000Z"),
  )

  with_server(() => {
    (ann, feed) = (new_planner("ann"), new_feed())
    voyage = scenes.new_voyage(ann, "Aurora")
    for status in [201, 200] {
      expect scenes.post_forecast(feed, 1, beam_sea(2.0), issued_at: json.quote(sent)).status()
        == status
    }

    expect ann.get("{voyage}/flags").text_at("newest_issued_at") == shown
  })
}

test "a forecast from before issued_at reads back with none, and may be sent again as it was" {
  rows: Sql = `
    insert into voyage (name, route) values ('Aurora', 'pacific');
    insert into forecast (route, version, points) values ('pacific', 1,
      '[{"waypoint":"dateline","wave_height_m":2,"wave_period_s":12,"wave_heading_deg":90}]')
    `

  with_first_release(rows, () => {
    ann = new_planner("ann")
    _ = scenes.put_stow(ann, "/voyages/1", 1, samples.readme_plan())
    scenes.wait_for_rechecks()
    seen = ann.get("/voyages/1/flags")
    expect seen.text_at("standing") == "passes" and seen.json_at("newest_issued_at") == "null"
    expect seen.json_at("flags.forecast.issued_at") == "null"
    expect scenes.post_forecast(new_feed(), 1, beam_sea(2.0)).status() == 200
  })
}
