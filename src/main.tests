import json
import server/access_test { Customer }
import server/scenarios
import ./samples { lashing, plan_of, stack }
import ./scenes {
  logged_in, new_feed, new_planner, new_voyage, post_forecast, put_stow, wait_for_rechecks,
  with_server,
}

with scenarios

fn set_up_planner(name: Str) -> Customer {
  (admin, planner, feed) = (logged_in("admin"), new_planner(name), new_feed())
  stow = plan_of([stack(1, [30_000, 28_000], [lashing(1), lashing(2)]), stack(2, [9_000])])
  _ = put_stow(planner, new_voyage(planner, name, name), 1, stow)
  _ = post_forecast(feed, 1, 9.0, name)
  wait_for_rechecks()

  password = scenes.password_of("{name}2")
  change = json.object().put("old_password", password).put("new_password", "{password}!").finish()
  expect new_planner("{name}2").post("/password", change).status() == 200

  Customer {
    people: [admin, planner, feed],
    refused: [
      (feed, "/* except /forecasts /login /healthz"),
      (planner, "/forecasts"),
      (planner, "/planners/*"),
      (planner, "/feed-keys/*"),
      (admin, "/forecasts"),
    ],
  }
}

// This finds each route by itself, so it covers those that are added later.
test "the feed, planners and admins each keep to their own routes" {
  set_time_limit(5m)
  access_test.run(with_server, set_up_planner, [:shared("/*")])
}
