import json
import server/access_test { Customer }
import server/scenarios { anonymous, wait }
import server/two_worlds
import ./plan { Limits, Passage, Plan, Stack }
import ./samples { beam_sea, lashing, plan_of, stack }
import ./scenes {
  logged_in, new_feed, new_planner, new_voyage, post_forecast, put_stow, wait_for_rechecks,
  with_server,
}

with scenarios

fn set_up_planner(name: Str) -> Customer {
  (admin, planner, feed) = (logged_in("admin"), new_planner(name), new_feed())
  rated = Stack { ..stack(2, [9_000]), limits: Limits { ..samples.limits, lift_kn: 300 } }
  stow = plan_of([stack(1, [30_000, 28_000], [lashing(1), lashing(2)]), rated])
  voyage = new_voyage(planner, name, name)
  passage = Passage { ..samples.safe_passage(), passed: ["tokyo", "sendai"] }
  _ = put_stow(planner, voyage, 1, Plan { ..stow, passage })
  _ = scenes.put_passage(planner, voyage, 2, passage)
  _ = post_forecast(feed, 1, beam_sea(9.0), name)
  _ = scenes.put_passage(planner, voyage, 3, Passage {})
  expect scenes.put_route(planner, voyage, name, "indian").status() == 204
  _ = scenes.put_route(planner, voyage, "indian", name)
  _ = scenes.put_passage(planner, voyage, 4, passage)
  wait_for_rechecks()

  password = scenes.password_of("{name}2")
  change = json.object().put("old_password", password).put("new_password", "{password}!").finish()
  expect new_planner("{name}2").post("/password", change).status() == 200

  (removed_planner, revoked_feed) = (new_planner("{name}3"), new_feed())
  for list in ["/planners", "/feed-keys"] {
    items = admin.get(list)
    newest = items.text_at("items.{items.int_at("items.size") - 1}.id")
    expect admin.delete("{list}/{newest}").status() == 204
  }

  Customer {
    people: [admin, planner, feed],
    refused: [
      (feed, "/* except /forecasts /login /healthz"),
      (planner, "/forecasts"),
      (planner, "/planners/*"),
      (planner, "/feed-keys/*"),
      (admin, "/forecasts"),
      (removed_planner, "/* except /login /healthz"),
      (revoked_feed, "/* except /login /healthz"),
    ],
  }
}

// This finds each route by itself, so it covers those that are added later.
test "the feed, planners and admins each keep to their own routes" {
  set_time_limit(5m)
  access_test.run(with_server, set_up_planner, [:shared("/*")])
}

// The feed's receipt counts the stows on a route, so it's only what's in one that's kept from it.
test "neither the feed nor a stranger can tell what's in a stow, or whether it passed" {
  set_time_limit(5m)
  two_worlds.run(with_server, worlds => {
    (ann, feed) = (new_planner("ann"), new_feed())
    voyage = new_voyage(ann, "Aurora")
    _ = worlds.secretly_either(
      owner: ann,
      outsiders: [feed, anonymous()],
      () => put_stow(ann, voyage, 1, plan_of([stack(1, [9_000])])),
      () => put_stow(ann, voyage, 1, plan_of([stack(1, [90_000, 90_000]), stack(2, [9_000])])),
    )

    for outsider in [feed, anonymous()] { _ = scenes.put_passage(outsider, voyage, 2, Passage {}) }

    // A new version, a repeat and a conflict, and then one more once there are results.
    for (version, height_m) in [(1, 9.0), (1, 9.0), (1, 2.0), (2, 2.0)] {
      _ = post_forecast(feed, version, beam_sea(height_m))
      wait(5s)
    }
  })
}
