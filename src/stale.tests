// A pass lasts only while its forecast is fresh.
import server/scenarios { TestClient, move_clock }
import ./samples { plan_of, readme_stack }
import ./scenes {
  new_feed, new_planner, new_voyage, post_forecast, put_stow, wait_for_rechecks, with_server,
}

with scenarios

// Stows README.md's stack, and returns the voyage's path.
fn stowed_voyage(planner: TestClient) -> Text {
  voyage = new_voyage(planner, "Aurora")
  expect put_stow(planner, voyage, 1, plan_of([readme_stack()])).status() == 201
  voyage
}

// The list and the flags have to agree on it. The voyage is the only one.
fn shown(planner: TestClient, voyage: Str, field: Str) -> Text {
  in_flags = planner.get("{voyage}/flags").text_at(field)
  expect planner.get("/voyages").text_at("items.0.{field}") == in_flags
  in_flags
}

test "a pass goes stale once the feed has been quiet for 24 hours" {
  with_server(() => {
    (ann, feed) = (new_planner("ann"), new_feed())
    voyage = stowed_voyage(ann)
    _ = post_forecast(feed, 1, 1.0)
    wait_for_rechecks()

    move_clock(24h - 1m)
    expect shown(ann, voyage, "standing") == "passes"
    move_clock(1m)
    expect shown(ann, voyage, "standing") == "stale"
  })
}
