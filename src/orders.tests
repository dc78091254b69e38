// What a planner sees of a voyage whose stow has a passage.
import json
import server/scenarios
import ./plan { Passage }
import ./samples { plan_of, readme_plan, safe_passage, three_points }
import ./scenes {
  answer_in, new_feed, new_planner, new_voyage, post_forecast, put_passage, put_stow,
  stored_rechecks, stormy_voyage, verdict, with_server,
}

with scenarios

const flagged_at_kuril: List<Text> = [
  "flagged",
  "racking 181 kuril",
  "corner_post 1117 kuril",
  "lift 405 kuril",
]

test "flags and rechecks give their own stow's passage, beside the whole forecast" {
  with_server(() => {
    ann = new_planner("ann")
    voyage = stormy_voyage(ann, new_feed())
    expect verdict(ann, voyage) == flagged_at_kuril
    expect ann.get("{voyage}/flags").json_at("flags.passage") == "null"
    first = ann.get("/rechecks/1")
    expect first.json_at("passage") == "null"

    _ = put_stow(ann, voyage, 2, readme_plan(Passage { passed: ["kuril"] }))
    expect ann.get("/rechecks/2").json_at("passage") == `{"passed":["kuril"]}`
    expect verdict(ann, voyage) == ["flagged", "corner_post 1018 aleutians", "lift 329 aleutians"]
    seen = ann.get("{voyage}/flags")
    expect seen.json_at("flags.passage") == `{"passed":["kuril"]}`
    expect seen.json_at("flags.forecast.points") == json.encode(three_points())
    expect ann.get("/rechecks/1").body == first.body
  })
}

test "a passage holds only for its own voyage and revision" {
  with_server(() => {
    ann = new_planner("ann")
    (aurora, borealis) = (stormy_voyage(ann, new_feed()), new_voyage(ann, "Borealis"))
    _ = put_stow(ann, aurora, 2, readme_plan(Passage { passed: ["kuril", "aleutians"] }))
    for revision in [1, 2] { _ = put_stow(ann, borealis, revision, readme_plan()) }
    expect verdict(ann, aurora) == ["passes"] and verdict(ann, borealis) == flagged_at_kuril
    expect ann.get("{borealis}/flags").json_at("flags.passage") == "null"

    _ = put_stow(ann, aurora, 3, readme_plan())
    expect verdict(ann, aurora) == flagged_at_kuril
    _ = put_stow(ann, aurora, 4, readme_plan(safe_passage()))
    expect verdict(ann, aurora) == ["passes"]
  })
}

test "a passage alone is saved as the next revision, and its orders clear the flag" {
  with_server(() => {
    (ann, feed) = (new_planner("ann"), new_feed())
    voyage = stormy_voyage(ann, feed)
    first = ann.get("/rechecks/1").body
    expect put_passage(feed, voyage, 2, safe_passage()).status() == 401
    expect put_passage(ann, voyage, 2, safe_passage()).status() == 201
    expect verdict(ann, voyage) == ["passes"]

    seen = ann.get("{voyage}/flags")
    expect seen.json_at("flags.passage") == json.encode(safe_passage())
    expect seen.int_at("flags.forecast.points.1.wave_heading_deg") == 90
    expect ann.get("/rechecks/2").json_at("stacks.0")
      == `{"bay":14,"row":2,"passes":true,"weight_kg":130000,"racking_kn":109,`
        + `"corner_post_kn":846,"lift_kn":167,"lashings_kn":[134],"breaches":[]}`
    expect ann.get("{voyage}/stows/2").body == json.encode(readme_plan(safe_passage()))
    expect ann.get("/rechecks/1").body == first

    expect put_passage(ann, voyage, 2, safe_passage()).status() == 204
    expect put_stow(ann, voyage, 2, readme_plan(safe_passage())).status() == 204
    expect answer_in(put_passage(ann, voyage, 2, Passage {})) == "409 revision_taken"
    expect answer_in(put_passage(ann, voyage, 4, safe_passage())) == "409 wrong_revision"
    expect stored_rechecks() == ["1/1@1 on pacific", "1/2@1 on pacific"]

    // The orders stand under the next version, in which the sea comes from the other side.
    var backed = three_points()
    backed[1].wave_heading_deg = 270.0
    expect post_forecast(feed, 2, backed).status() == 201
    expect verdict(ann, voyage) == ["flagged", "corner_post 945 aleutians", "lift 268 aleutians"]
  })
}

test "a passage replaces the last one whole, and a late repeat is still a repeat" {
  with_server(() => {
    ann = new_planner("ann")
    voyage = stormy_voyage(ann, new_feed())
    astern = Passage { passed: ["gulf"] }
    _ = put_passage(ann, voyage, 2, safe_passage())
    expect put_passage(ann, voyage, 3, astern).status() == 201
    expect ann.get("{voyage}/stows/3").body == json.encode(readme_plan(astern))

    _ = put_stow(ann, voyage, 4, plan_of([]))
    _ = ann.post("{voyage}/close", "")
    expect put_passage(ann, voyage, 2, safe_passage()).status() == 204
    expect answer_in(put_passage(ann, voyage, 5, astern)) == "409 voyage_closed"
  })
}

test "a passage needs a previous revision" {
  with_server(() => {
    ann = new_planner("ann")
    (aurora, borealis) = (new_voyage(ann, "Aurora"), new_voyage(ann, "Borealis"))
    expect put_passage(ann, "/voyages/99", 1, Passage {}).status() == 404
    expect answer_in(put_passage(ann, aurora, 1, Passage {})) == "409 no_stow"
    _ = ann.post("{aurora}/close", "")
    expect answer_in(put_passage(ann, aurora, 1, Passage {})) == "409 voyage_closed"

    _ = put_stow(ann, borealis, 1, readme_plan(Passage {}))
    for wrong in [Int.min_value(), 0, 1, 3, Int.max_value()] {
      expect answer_in(put_passage(ann, borealis, wrong, Passage {})) == "409 wrong_revision"
    }
  })
}
