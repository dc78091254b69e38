import server/scenarios { anonymous }
import server/test_db
import ./scenes { forecast_json, logged_in, new_feed, new_planner, point_json, with_server }

with scenarios

test "only a live key of the feed's posts a forecast" {
  with_server(() => {
    (admin, feed) = (logged_in("admin"), new_feed())
    for client in [anonymous(), new_planner("ann"), logged_in("admin")] {
      expect scenes.post_forecast(client, 1, 2.0).status() == 401
    }

    expect scenes.post_forecast(feed, 1, 2.0).status() == 201
    _ = admin.delete("/feed-keys/{admin.get("/feed-keys").text_at("items.0.id")}")
    expect scenes.post_forecast(feed, 2, 2.0).status() == 401
  })
}

test "a version may be sent again, but not changed" {
  with_server(() => {
    feed = new_feed()
    expect scenes.post_forecast(feed, 7, 0.1 + 0.2).status() == 201
    expect scenes.post_forecast(feed, 7, 0.1 + 0.2).status() == 200
    expect scenes.post_forecast(feed, 7, 0.3).status() == 409
    expect scenes.post_forecast(feed, 7, 0.3, "suez").status() == 201
    expect test_db.rows("select id from forecast").size == 2
  })
}

test "the feed is told when its version is already out of date" {
  with_server(() => {
    feed = new_feed()
    expect scenes.post_forecast(feed, 10, 2.0).body
      == `{"version":10,"newest_version":10,"rechecks_scheduled":0}`
    expect scenes.post_forecast(feed, 9, 2.0).body
      == `{"version":9,"newest_version":10,"rechecks_scheduled":0}`
  })
}

test "a forecast that makes no sense is refused" {
  with_server(() => {
    (feed, good, point) = (new_feed(), forecast_json(1, 2.0), point_json("dateline", 2.0))
    bad_ones = [
      forecast_json(0, 2.0),
      forecast_json(1, -0.5),
      forecast_json(1, 30.5),
      forecast_json(1, 2.0, "North Pacific"),
      good.replace(`"wave_period_s":12`, `"wave_period_s":0`),
      good.replace(`"wave_heading_deg":90`, `"wave_heading_deg":361`),
      good.replace(point, ""),
      good.replace(point, "{point},{point}"),
    ]

    for bad in bad_ones { expect feed.post("/forecasts", bad).status() == 400 }
    expect feed.post("/forecasts", good).status() == 201
  })
}
