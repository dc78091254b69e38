import server/scenarios
import ./samples { beam_sea, plan_of, readme_plan, stack, two_stacks }
import ./scenes {
  new_feed, new_planner, new_voyage, post_forecast, put_stow, stowed_voyage, verdict,
  wait_for_rechecks, with_server,
}

with scenarios

test "planners see the flagged stacks, and the forecast that flagged them" {
  with_server(() => {
    (ann, feed) = (new_planner("ann"), new_feed())
    voyage = stowed_voyage(ann, two_stacks())
    _ = post_forecast(feed, 7, beam_sea(9.0))
    wait_for_rechecks()

    seen = new_planner("bo").get("{voyage}/flags")
    expect seen.text_at("standing") == "flagged"
    expect seen.int_at("flags.forecast.version") == 7
    expect seen.json_at("flags.forecast.points.0") == scenes.point_json("dateline", 9.0)
    expect seen.int_at("flags.stacks.size") == 1

    // The forces were worked out separately, by relaxing the springs until they settled.
    expect seen.json_at("flags.stacks.0")
      == `{"bay":14,"row":2,"passes":false,"weight_kg":130000,`
        + `"racking_kn":128,"corner_post_kn":1009,"lift_kn":320,"lashings_kn":[156],"breaches":[`
        + `{"force":"corner_post","value":1009,"limit":848,"unit":"kn","tier":1,"waypoint":"dateline"},`
        + `{"force":"lift","value":320,"limit":250,"unit":"kn","tier":1,"waypoint":"dateline"}]}`

    whole = ann.get("/rechecks/{seen.int_at("flags.recheck.id")}")
    expect whole.int_at("stacks.size") == 2 and whole.int_at("stacks.0.weight_kg") == 12_000
    for missing in ["/rechecks/99", "/voyages/99/flags", "/voyages/99/rechecks"] {
      expect ann.get(missing).status() == 404
    }
  })
}

test "a version that comes late is rechecked, but a newer one's result stays" {
  with_server(() => {
    (ann, feed) = (new_planner("ann"), new_feed())
    voyage = stowed_voyage(ann, two_stacks())
    for (version, height_m) in [(10, 9.0), (9, 1.0)] {
      _ = post_forecast(feed, version, beam_sea(height_m))
      wait_for_rechecks()
      seen = ann.get("{voyage}/flags")
      expect seen.text_at("standing") == "flagged" and seen.int_at("flags.forecast.version") == 10
    }

    first = ann.get("{voyage}/rechecks?limit=1")
    second = ann.get("{voyage}/rechecks?after={first.text_at("next")}")
    expect first.int_at("items.0.version") == 10 and first.int_at("items.0.flagged_count") == 1
    expect second.int_at("items.0.version") == 9 and second.int_at("items.0.flagged_count") == 0
  })
}

test "a voyage only passes on its latest stow, under its newest forecast" {
  with_server(() => {
    (ann, feed) = (new_planner("ann"), new_feed())
    voyage = new_voyage(ann, "Aurora")
    expect ann.get("{voyage}/flags").text_at("standing") == "no_stow"
    _ = put_stow(ann, voyage, 1, two_stacks())
    expect ann.get("{voyage}/flags").text_at("standing") == "no_forecast"
    _ = post_forecast(feed, 1, beam_sea(1.0))
    wait_for_rechecks()
    expect ann.get("{voyage}/flags").text_at("standing") == "passes"

    // Until a newer forecast's result is in, the last one is still shown.
    _ = post_forecast(feed, 2, beam_sea(2.0))
    seen = ann.get("{voyage}/flags")
    expect seen.text_at("standing") == "rechecking" and seen.int_at("newest_version") == 2
    expect seen.int_at("flags.forecast.version") == 1
    wait_for_rechecks()
    expect ann.get("/voyages").text_at("items.0.standing") == "passes"

    // An earlier stow's isn't.
    _ = put_stow(ann, voyage, 2, plan_of([stack(1, [90_000, 90_000])]))
    changed = ann.get("{voyage}/flags")
    expect changed.text_at("standing") == "rechecking" and changed.json_at("flags") == "null"
    wait_for_rechecks()
    expect ann.get("{voyage}/flags").text_at("flags.stacks.0.breaches.0.force") == "weight"
  })
}

test "a waypoint that a later version leaves out loses its flag" {
  with_server(() => {
    (ann, feed) = (new_planner("ann"), new_feed())
    voyage = stowed_voyage(ann, readme_plan())
    _ = post_forecast(feed, 1, beam_sea(9.0, "a") + beam_sea(1.0, "b"))
    expect verdict(ann, voyage) == ["flagged", "corner_post 1018 a", "lift 329 a"]
    first = ann.get("/rechecks/1")

    _ = post_forecast(feed, 2, beam_sea(1.0, "b"))
    expect verdict(ann, voyage) == ["passes"]
    expect ann.get("/rechecks/2").int_at("stacks.0.corner_post_kn") == 397
    advice = ann.get("{voyage}/advice")
    expect advice.int_at("waypoints.size") == 1 and advice.text_at("waypoints.0.waypoint") == "b"
    expect first.int_at("recheck.flagged_count") == 1 and ann.get("/rechecks/1").body == first.body
  })
}
