// What a planner sees of a voyage whose stow has a passage.
import json
import server/scenarios { TestClient }
import ./plan { Passage }
import ./samples { readme_plan, safe_passage, three_points }
import ./scenes {
  new_feed, new_planner, new_voyage, post_points, put_stow, wait_for_rechecks, with_server,
}

with scenarios

// Returns the path of a voyage whose first stow is README.md's, checked under `three_points`.
pub fn stormy_voyage(planner: TestClient, feed: TestClient) -> Text {
  voyage = new_voyage(planner, "Aurora")
  expect put_stow(planner, voyage, 1, readme_plan()).status() == 201
  post_points(feed, 1, three_points())
  wait_for_rechecks()
  voyage
}

// Returns the voyage's standing once its rechecks have run, and then its one stack's breaches.
pub fn verdict(planner: TestClient, voyage: Str) -> List<Text> {
  wait_for_rechecks()
  seen = planner.get("{voyage}/flags")
  var lines: List<Text> = [seen.text_at("standing")]
  if seen.int_at("flags.stacks.size") == 0 { return lines }
  for at in 0..seen.int_at("flags.stacks.0.breaches.size") {
    fields = ["force", "value", "waypoint"]
    lines.push(fields.map(field => seen.text_at("flags.stacks.0.breaches.{at}.{field}")).join(" "))
  }

  lines
}

pub const flagged_at_kuril: List<Text> = [
  "flagged",
  "racking 181 kuril",
  "corner_post 1117 kuril",
  "lift 405 kuril",
]

test "flags and rechecks give their own stow's passage, beside the whole forecast" {
  with_server(() => {
    ann = new_planner("ann")
    voyage = stormy_voyage(ann, new_feed())
    expect verdict(ann, voyage) == flagged_at_kuril
    expect ann.get("{voyage}/flags").json_at("flags.passage") == "null"
    first = ann.get("/rechecks/1")
    expect first.json_at("passage") == "null"

    _ = put_stow(ann, voyage, 2, readme_plan(Passage { passed: ["kuril"] }))
    expect ann.get("/rechecks/2").json_at("passage") == `{"passed":["kuril"]}`
    expect verdict(ann, voyage) == ["flagged", "corner_post 1018 aleutians", "lift 329 aleutians"]
    seen = ann.get("{voyage}/flags")
    expect seen.json_at("flags.passage") == `{"passed":["kuril"]}`
    expect seen.json_at("flags.forecast.points") == json.encode(three_points())
    expect ann.get("/rechecks/1").body == first.body
  })
}

test "a passage holds only for its own voyage and revision" {
  with_server(() => {
    ann = new_planner("ann")
    (aurora, borealis) = (stormy_voyage(ann, new_feed()), new_voyage(ann, "Borealis"))
    _ = put_stow(ann, aurora, 2, readme_plan(Passage { passed: ["kuril", "aleutians"] }))
    for revision in [1, 2] { _ = put_stow(ann, borealis, revision, readme_plan()) }
    expect verdict(ann, aurora) == ["passes"] and verdict(ann, borealis) == flagged_at_kuril
    expect ann.get("{borealis}/flags").json_at("flags.passage") == "null"

    _ = put_stow(ann, aurora, 3, readme_plan())
    expect verdict(ann, aurora) == flagged_at_kuril
    _ = put_stow(ann, aurora, 4, readme_plan(safe_passage()))
    expect verdict(ann, aurora) == ["passes"]
  })
}
