// What a planner sees of a voyage whose route is changed.
import json
import server/scenarios { TestClient, anonymous }
import ./plan { Passage }
import ./samples { beam_sea, order, readme_plan }
import ./sea { Point }
import ./scenes {
  answer_in, new_feed, new_planner, new_voyage, post_forecast, put_passage, put_route, put_stow,
  stored_rechecks, stowed_voyage, verdict, wait_for_rechecks, with_server,
}

with scenarios

const storm: List<Point> = beam_sea(9.0, "aleutians")
const calm: List<Point> = beam_sea(1.0, "aleutians")
const flagged: List<Text> = ["flagged", "corner_post 1018 aleutians", "lift 329 aleutians"]

fn settled_standing(planner: TestClient, voyage: Str) -> Text {
  wait_for_rechecks()
  planner.get("{voyage}/flags").text_at("standing")
}

test "a voyage whose route is corrected goes by the forecast that's already there" {
  with_server(() => {
    (ann, feed) = (new_planner("ann"), new_feed())
    expect post_forecast(feed, 1, storm, "north-pacific").status() == 201
    voyage = stowed_voyage(ann, readme_plan(), "Aurora", "north-pacfic")
    expect settled_standing(ann, voyage) == "no_forecast"

    expect put_route(ann, voyage, "north-pacfic", "north-pacific").status() == 204
    expect verdict(ann, voyage) == flagged
    expect ann.get("{voyage}/advice").json_at("waypoints")
      == `[{"waypoint":"aleutians","flagged_count":1,"best":{"speed_knots":18,"turn_deg":30}}]`

    seen = ann.get("{voyage}/flags")
    expect seen.json_at("voyage")
      == `{"id":1,"name":"Aurora","route":"north-pacific","is_open":true,"revision":1}`
    expect ann.get("/voyages").json_at("items.0.voyage") == seen.json_at("voyage")
    expect ann.get("{voyage}/stows/1").body == json.encode(readme_plan())

    // The same change again does nothing.
    expect put_route(ann, voyage, "north-pacfic", "north-pacific").status() == 204
    expect ann.get("{voyage}/flags").body == seen.body
    expect stored_rechecks() == ["1/1@1 on north-pacific"]
    expect put_stow(ann, voyage, 2, readme_plan()).status() == 201
  })
}

test "a voyage that's sent another way keeps its history, and leaves the other voyage behind" {
  with_server(() => {
    (ann, feed) = (new_planner("ann"), new_feed())
    aurora = stowed_voyage(ann, readme_plan(), "Aurora", "north-pacific")
    borealis = stowed_voyage(ann, readme_plan(), "Borealis", "north-pacific")
    expect post_forecast(feed, 1, storm, "north-pacific").status() == 201
    expect post_forecast(feed, 5, calm, "south-pacific").status() == 201
    expect verdict(ann, aurora) == flagged and verdict(ann, borealis) == flagged
    earlier_path = "/rechecks/{ann.get("{aurora}/flags").int_at("flags.recheck.id")}"
    (earlier, other) = (ann.get(earlier_path), ann.get("{borealis}/flags"))

    expect put_route(ann, aurora, "north-pacific", "south-pacific").status() == 204
    expect verdict(ann, aurora) == ["passes"]
    seen = ann.get("{aurora}/flags")
    expect seen.int_at("newest_version") == 5
    whole = ann.get("/rechecks/{seen.int_at("flags.recheck.id")}")
    expect whole.int_at("stacks.0.corner_post_kn") == 397
    expect ann.get("{aurora}/rechecks").int_at("items.size") == 2
    expect ann.get(earlier_path).body == earlier.body
    expect earlier.text_at("forecast.route") == "north-pacific"
    expect ann.get("{borealis}/flags").body == other.body
    expect other.text_at("voyage.route") == "north-pacific"

    expect post_forecast(feed, 2, storm, "north-pacific").int_at("rechecks_scheduled") == 1
    expect verdict(ann, aurora) == ["passes"]
    expect post_forecast(feed, 6, storm, "south-pacific").int_at("rechecks_scheduled") == 1
    expect verdict(ann, aurora) == flagged
  })
}

test "a route can be changed before there's a stow, or to one that has no forecast yet" {
  with_server(() => {
    (ann, feed) = (new_planner("ann"), new_feed())
    expect post_forecast(feed, 1, storm, "north-pacific").status() == 201
    aurora = new_voyage(ann, "Aurora", "north-pacfic")
    expect put_route(ann, aurora, "north-pacfic", "north-pacific").status() == 204
    expect settled_standing(ann, aurora) == "no_stow" and stored_rechecks().is_empty()
    _ = put_stow(ann, aurora, 1, readme_plan())
    expect verdict(ann, aurora) == flagged

    borealis = stowed_voyage(ann, readme_plan(), "Borealis", "north-pacfic")
    expect put_route(ann, borealis, "north-pacfic", "indian").status() == 204
    expect settled_standing(ann, borealis) == "no_forecast"
    expect post_forecast(feed, 1, calm, "indian").int_at("rechecks_scheduled") == 1
    expect verdict(ann, borealis) == ["passes"]
  })
}

test "a change of route needs a planner, good names and an open voyage" {
  with_server(() => {
    (ann, feed) = (new_planner("ann"), new_feed())
    voyage = stowed_voyage(ann, readme_plan(), "Aurora", "north-pacific")
    before = ann.get("{voyage}/flags")
    bad_ones = [
      `{"from": "north-pacific", "route": "North Pacific"}`,
      `{"from": "north-pacific", "route": ""}`,
      `{"from": "north-pacific"}`,
      `{"from": "North Pacific", "route": "north-pacific"}`,
      `{"from": null, "route": "indian"}`,
      `{"route": "indian"}`,
      `{}`,
    ]

    for bad in bad_ones {
      for path in [voyage, "/voyages/999999"] {
        expect ann.put("{path}/route", bad).status() == 400
      }
    }

    expect put_route(ann, "/voyages/999999", "north-pacific", "indian").status() == 404
    for outsider in [feed, anonymous()] {
      expect put_route(outsider, voyage, "north-pacific", "indian").status() == 401
    }

    expect ann.get("{voyage}/flags").body == before.body

    _ = ann.post("{voyage}/close", "")
    for from in ["north-pacific", "suez"] {
      for route in ["north-pacific", "indian"] {
        expect answer_in(put_route(ann, voyage, from, route)) == "409 voyage_closed"
      }
    }

    expect put_route(ann, voyage, "north-pacific", "Indian").status() == 400
    expect ann.get("{voyage}/flags").text_at("voyage.route") == "north-pacific"
  })
}

test "a pass on the route that it left isn't shown, whichever route's version is higher" {
  version = each(1, 2, 3)
  with_server(() => {
    (ann, feed) = (new_planner("ann"), new_feed())
    voyage = stowed_voyage(ann, readme_plan(), "Aurora", "south-pacific")
    expect post_forecast(feed, 2, calm, "south-pacific").status() == 201
    expect post_forecast(feed, version, storm, "north-pacific").status() == 201
    expect verdict(ann, voyage) == ["passes"]

    changes = [
      ("south-pacific", "indian", "no_forecast"),
      ("indian", "north-pacific", "rechecking"),
    ]
    for (from, route, standing) in changes {
      _ = put_route(ann, voyage, from, route)
      seen = ann.get("{voyage}/flags")
      expect seen.text_at("standing") == standing and seen.json_at("flags") == "null"
    }

    expect verdict(ann, voyage) == flagged
  })
}

test "the list of rechecks pages through those that share a revision and a version" {
  with_server(() => {
    (ann, feed) = (new_planner("ann"), new_feed())
    voyage = stowed_voyage(ann, readme_plan(), "Aurora", "suez")
    expect post_forecast(feed, 1, calm, "suez").status() == 201
    for (from, route) in [("suez", "baltic"), ("baltic", "indian")] {
      expect post_forecast(feed, 1, calm, route).status() == 201
      _ = put_route(ann, voyage, from, route)
    }

    var page = ann.get("{voyage}/rechecks?limit=1")
    for route in ["indian", "baltic"] {
      expect page.text_at("items.0.route") == route
      page = ann.get("{voyage}/rechecks?limit=1&after={page.text_at("next")}")
    }

    expect page.text_at("items.0.route") == "suez"
  })
}

// Both routes have a wp1 and a wp2, and only the south's wp1 is a storm.
fn forecast_east_and_south(feed: TestClient) {
  for (route, height_m) in [("east", 1.0), ("south", 9.0)] {
    points = beam_sea(height_m, "wp1") + beam_sea(1.0, "wp2")
    expect post_forecast(feed, 1, points, route).status() == 201
  }
}

const flagged_at_wp1: List<Text> = ["flagged", "corner_post 1018 wp1", "lift 329 wp1"]

test "a change of route that's sent again late, with no key, doesn't undo a colleague's" {
  with_server(() => {
    (ann, bo) = (new_planner("ann"), new_planner("bo"))
    forecast_east_and_south(new_feed())
    voyage = stowed_voyage(ann, readme_plan(), "Aurora", "indian")
    expect put_route(ann, voyage, "indian", "east").status() == 204
    expect put_route(bo, voyage, "east", "south").status() == 204
    expect verdict(ann, voyage) == flagged_at_wp1

    late = put_route(ann, voyage, "indian", "east")
    expect verdict(ann, voyage) == flagged_at_wp1
    expect answer_in(late) == "409 wrong_route" and late.text_at("error").contains("south")
    expect ann.get("{voyage}/flags").text_at("voyage.route") == "south"
    expect put_route(bo, voyage, "east", "south").status() == 204

    expect put_passage(bo, voyage, 2, Passage { passed: ["wp2"] }).status() == 201
    expect answer_in(put_route(ann, voyage, "indian", "east")) == "409 wrong_route"
  })
}

test "wrong_route names the voyage's route in full, however long that is" {
  with_server(() => {
    (ann, longest) = (new_planner("ann"), "far-".repeat(25))
    refused = put_route(ann, new_voyage(ann, "Aurora", longest), "indian", "east")
    expect answer_in(refused) == "409 wrong_route" and refused.text_at("error").contains(longest)
  })
}

test "a waypoint that was passed on the old route doesn't hide a storm on the new one" {
  with_server(() => {
    ann = new_planner("ann")
    forecast_east_and_south(new_feed())
    voyage = stowed_voyage(ann, readme_plan(), "Aurora", "east")
    astern = Passage { passed: ["wp1"] }
    expect put_passage(ann, voyage, 2, astern).status() == 201
    expect verdict(ann, voyage) == ["passes"]
    before = ann.get("{voyage}/flags")

    refused = put_route(ann, voyage, "east", "south")
    expect answer_in(refused) == "409 has_passage"
    expect refused.text_at("error").contains("Save an empty passage first")
    expect ann.get("{voyage}/flags").body == before.body
    expect stored_rechecks() == ["1/1@1 on east", "1/2@1 on east"]

    expect put_passage(ann, voyage, 3, Passage {}).status() == 201
    expect put_route(ann, voyage, "east", "south").status() == 204
    expect verdict(ann, voyage) == flagged_at_wp1
    expect ann.get("{voyage}/advice").int_at("waypoints.size") == 2

    // Now it's the south's wp1 that's passed.
    expect put_passage(ann, voyage, 4, astern).status() == 201
    expect verdict(ann, voyage) == ["passes"]
    (seen, rechecks) = (ann.get("{voyage}/flags"), stored_rechecks())
    whole = ann.get("/rechecks/{seen.int_at("flags.recheck.id")}")
    expect whole.int_at("stacks.0.corner_post_kn") == 397

    expect put_route(ann, voyage, "east", "south").status() == 204
    expect ann.get("{voyage}/flags").body == seen.body and stored_rechecks() == rechecks
  })
}

test "a passage that names any waypoint stops a change of route, however it was saved" {
  (passage, answer): (Passage, Str) = each(
    (Passage { orders: [order("wp1", 18.0, 30)] }, "409 has_passage"),
    (Passage { passed: [], orders: [order("nowhere", 18.0, 0)] }, "409 has_passage"),
    (Passage { passed: ["nowhere"] }, "409 has_passage"),
    (Passage { passed: [], orders: [] }, "204"),
  )

  is_in_a_whole_stow = each(false, true)
  with_server(() => {
    ann = new_planner("ann")
    forecast_east_and_south(new_feed())
    voyage = stowed_voyage(ann, readme_plan(), "Aurora", "east")
    saved = if is_in_a_whole_stow {
      put_stow(ann, voyage, 2, readme_plan(passage))
    } else {
      put_passage(ann, voyage, 2, passage)
    }

    expect saved.status() == 201
    expect answer_in(put_route(ann, voyage, "east", "south")) == answer
    expect verdict(ann, voyage) == if answer == "204" { flagged_at_wp1 } else { ["passes"] }
    expect ann.get("{voyage}/flags").json_at("flags.passage") == json.encode(passage)
  })
}
