// What a planner sees of a stack whose corner lifts.
import json
import server/scenarios { TestClient }
import ./samples { light_stack, plan_of, point }
import ./scenes { new_feed, new_planner, new_voyage, put_stow, wait_for_rechecks, with_server }
import ./sea { Point }

with scenarios

fn quartering_gale() -> Point { Point { ..point(9.0, 14.0, 45.0), waypoint: "aleutians" } }

// Posts a forecast of one point, and waits for its rechecks.
fn forecast(feed: TestClient, version: Int, only: Point) {
  body = json.object().put("route", "pacific").put("version", version).put("points", [only])
  expect feed.post("/forecasts", body.finish()).status() == 201
  wait_for_rechecks()
}

const light_stacks_breaches: Str =
  `[{"force":"lift","value":412,"limit":250,"unit":"kn","tier":1,"waypoint":"aleutians"}]`

test "a tall, light stack is flagged in a sea that lifts its corner, and passes in a calm" {
  with_server(() => {
    (ann, feed) = (new_planner("ann"), new_feed())
    voyage = new_voyage(ann, "Aurora")
    _ = put_stow(ann, voyage, 1, plan_of([light_stack()]))
    forecast(feed, 1, quartering_gale())

    seen = ann.get("{voyage}/flags")
    expect seen.text_at("standing") == "flagged"
    expect seen.int_at("flags.stacks.0.racking_kn") == 76
    expect seen.int_at("flags.stacks.0.corner_post_kn") == 657
    expect seen.int_at("flags.stacks.0.lift_kn") == 412
    expect seen.json_at("flags.stacks.0.breaches") == light_stacks_breaches

    forecast(feed, 2, Point { ..quartering_gale(), wave_height_m: 0.0 })
    calm = ann.get("{voyage}/flags")
    expect calm.text_at("standing") == "passes"
    expect ann.get("/rechecks/{calm.int_at("flags.recheck.id")}").int_at("stacks.0.lift_kn") == 0
  })
}

test "a stack's own limit on lift takes the place of the usual one" {
  with_server(() => {
    (ann, feed) = (new_planner("ann"), new_feed())
    voyage = new_voyage(ann, "Aurora")
    forecast(feed, 1, quartering_gale())
    usual = json.encode(plan_of([light_stack()]))
    for wrong in [0, 10_001] {
      refused = ann.put("{voyage}/stows/1", with_lift_limit(usual, wrong))
      expect refused.status() == 400 and refused.contains("bays[0].stacks[0].limits.lift_kn")
    }

    expect ann.put("{voyage}/stows/1", with_lift_limit(usual, 412)).status() == 201
    wait_for_rechecks()
    expect ann.get("{voyage}/flags").text_at("standing") == "passes"
    expect ann.get("{voyage}/stows/1").body == with_lift_limit(usual, 412)

    expect ann.put("{voyage}/stows/1", with_lift_limit(usual, 411)).status() == 409
    expect ann.put("{voyage}/stows/2", with_lift_limit(usual, 411)).status() == 201
    wait_for_rechecks()
    seen = ann.get("{voyage}/flags")
    expect seen.text_at("standing") == "flagged"
    expect seen.json_at("flags.stacks.0.breaches") == light_stacks_breaches.replace("250", "411")
  })
}

fn with_lift_limit(stow: Str, kn: Int) -> Text {
  stow.replace(`"corner_post_kn":848`, "\"corner_post_kn\":848,\"lift_kn\":{kn}")
}
