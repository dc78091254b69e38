import json
import server/scenarios { TestClient, set_peer, start, wait }
import ./plan { Passage, Plan, Ship }
import ./samples { beam_sea, order, plan_of, readme_plan, safe_passage, stack, three_points }
import ./scenes {
  answer_in, new_feed, new_planner, new_voyage, post_forecast, put_passage, put_stow,
  stored_rechecks, stormy_voyage, stowed_voyage, verdict, with_server,
}

with scenarios

// The advice for README.md's stack under `three_points`, with that many flagged in its two storms.
fn usual_waypoints(flagged_count: Int) -> Text {
  (
    `[{"waypoint":"kuril","flagged_count":N,"best":{"speed_knots":16,"turn_deg":0}},`
      + `{"waypoint":"aleutians","flagged_count":N,"best":{"speed_knots":18,"turn_deg":30}},`
      + `{"waypoint":"gulf","flagged_count":0,"best":{"speed_knots":18,"turn_deg":0}}]`
  ).replace("N", "{flagged_count}")
}

test "advice saves nothing, and following it clears the flag" {
  with_server(() => {
    (ann, feed) = (new_planner("ann"), new_feed())
    voyage = stormy_voyage(ann, feed)
    expect feed.get("{voyage}/advice").status() == 401
    advice = ann.get("{voyage}/advice")
    expect advice.body
      == `{"revision":1,"version":1,"is_stale":false,"waypoints":` + usual_waypoints(1) + "}"
    expect stored_rechecks() == ["1/1@1 on pacific"]

    advised = List.filled_by(
      3,
      at => order(
        advice.text_at("waypoints.{at}.waypoint"),
        F64(advice.int_at("waypoints.{at}.best.speed_knots")),
        advice.int_at("waypoints.{at}.best.turn_deg"),
      ),
    )

    expect put_passage(ann, voyage, 2, Passage { orders: advised }).status() == 201
    expect verdict(ann, voyage) == ["passes"]
    expect ann.get("{voyage}/advice").json_at("waypoints") == usual_waypoints(0)
  })
}

test "a ship that steers east is advised to turn away from a storm's waves, from either side" {
  with_server(() => {
    (ann, feed) = (new_planner("ann"), new_feed())
    voyage = new_voyage(ann, "Aurora")
    _ = put_stow(ann, voyage, 1, readme_plan())

    // From the north is from port, and from the south is from starboard.
    for (version, bearing, heading, turn) in [(1, 0, 90.0, 30), (2, 180, 270.0, -30)] {
      expect samples.heading_of(bearing, course_deg: 90) == heading
      expect post_forecast(feed, version, [samples.point(9.0, 12.0, heading)]).status() == 201
      expect ann.get("{voyage}/advice").json_at("waypoints.0.best")
        == "\{\"speed_knots\":18,\"turn_deg\":{turn}}"

      _ = put_passage(ann, voyage, version + 1, Passage { orders: [order("dateline", 18.0, turn)] })
      expect verdict(ann, voyage) == ["passes"]
      recheck = ann.get("{voyage}/flags").int_at("flags.recheck.id")
      expect ann.get("/rechecks/{recheck}").int_at("stacks.0.corner_post_kn") == 846
    }

    _ = put_passage(ann, voyage, 4, Passage { orders: [order("dateline", 18.0, 30)] })
    expect verdict(ann, voyage) == ["flagged", "corner_post 945 dateline", "lift 268 dateline"]
  })
}

test "a stow that passes in a following sea can be flagged at a lower speed" {
  with_server(() => {
    ann = new_planner("ann")
    faster = Plan { ..readme_plan(), ship: Ship { ..samples.ship, speed_knots: 22.0 } }
    voyage = stowed_voyage(ann, faster)
    _ = post_forecast(new_feed(), 1, [samples.point(9.0, 9.0, 0.0)])
    expect verdict(ann, voyage) == ["passes"]
    passed = ann.get("/rechecks/1")
    expect passed.int_at("stacks.0.corner_post_kn") == 808
      and passed.int_at("stacks.0.lift_kn") == 125
    expect ann.get("{voyage}/advice").json_at("waypoints.0.best")
      == `{"speed_knots":22,"turn_deg":0}`

    _ = put_stow(ann, voyage, 2, readme_plan())
    expect verdict(ann, voyage) == [
      "flagged",
      "racking 371 dateline",
      "corner_post 1893 dateline",
      "lift 1104 dateline",
      "lashing 455 dateline",
    ]
    expect ann.get("{voyage}/flags").int_at("flags.stacks.0.breaches.0.tier") == 2
    expect ann.get("{voyage}/advice").json_at("waypoints.0.best")
      == `{"speed_knots":13,"turn_deg":0}`
  })
}

test "once every point is passed, advice is followed by taking its waypoints off `passed`" {
  with_server(() => {
    ann = new_planner("ann")
    voyage = stormy_voyage(ann, new_feed())
    astern = Passage { passed: ["kuril", "aleutians", "gulf"] }
    expect put_passage(ann, voyage, 2, astern).status() == 201
    expect ann.get("{voyage}/advice").json_at("waypoints") == usual_waypoints(1)

    advised = Passage {
      orders: [order("kuril", 16.0, 0), order("aleutians", 18.0, 30), order("gulf", 18.0, 0)],
    }

    both = json.encode(advised).replace(`"orders"`, `"passed":["kuril"],"orders"`)
    expect ann.put("{voyage}/passages/3", both).status() == 400
    expect put_passage(ann, voyage, 3, advised).status() == 201
    expect verdict(ann, voyage) == ["passes"]
    expect ann.get("{voyage}/advice").json_at("waypoints") == usual_waypoints(0)
  })
}

test "advice is for the latest stow under the highest version, even while that's being rechecked" {
  with_server(() => {
    (ann, feed) = (new_planner("ann"), new_feed())
    voyage = stormy_voyage(ann, feed)
    _ = put_passage(ann, voyage, 2, safe_passage())
    var backed = three_points()
    backed[1].wave_heading_deg = 270.0
    expect post_forecast(feed, 3, backed).status() == 201
    expect post_forecast(feed, 2, three_points()).status() == 201
    _ = post_forecast(feed, 4, beam_sea(1.0), "suez")

    advice = ann.get("{voyage}/advice")
    expect ann.get("{voyage}/flags").text_at("standing") == "rechecking"
    expect advice.int_at("revision") == 2 and advice.int_at("version") == 3
    expect advice.json_at("waypoints.1")
      == `{"waypoint":"aleutians","flagged_count":1,"best":{"speed_knots":18,"turn_deg":-30}}`

    _ = put_stow(ann, voyage, 3, plan_of([stack(1, [90_000, 90_000]), stack(2, [99_000, 99_000])]))
    expect ann.get("{voyage}/advice").json_at("waypoints.2")
      == `{"waypoint":"gulf","flagged_count":2,"best":null}`
  })
}

test "advice is refused for the first of a closed voyage, no stow and no forecast" {
  with_server(() => {
    (ann, feed) = (new_planner("ann"), new_feed())
    (aurora, borealis) = (new_voyage(ann, "Aurora"), new_voyage(ann, "Borealis"))
    expect ann.get("/voyages/99/advice").status() == 404
    expect answer_in(ann.get("{aurora}/advice")) == "409 no_stow"
    _ = put_stow(ann, aurora, 1, readme_plan())
    expect answer_in(ann.get("{aurora}/advice")) == "409 no_forecast"

    expect post_forecast(feed, 1, three_points()).status() == 201
    expect answer_in(ann.get("{borealis}/advice")) == "409 no_stow"
    for voyage in [aurora, borealis] {
      _ = ann.post("{voyage}/close", "")
      expect answer_in(ann.get("{voyage}/advice")) == "409 voyage_closed"
    }
  })
}

test "advice on an old forecast says so, and following it gives no fresh pass" {
  with_server(() => {
    start(["FORECAST_MAX_AGE_S=60"])
    ann = new_planner("ann")
    voyage = stormy_voyage(ann, new_feed())
    expect ann.get("{voyage}/advice").json_at("is_stale") == "false"

    wait(61s)
    expect put_passage(ann, voyage, 2, safe_passage()).status() == 201
    expect verdict(ann, voyage) == ["stale"]
    advice = ann.get("{voyage}/advice")
    expect advice.json_at("is_stale") == "true"
      and advice.json_at("waypoints") == usual_waypoints(0)
  })
}

// Computing takes no simulated time, so test/advice.py tries a search that runs out of it.
test "advice that a slow database keeps past its time gets 503" {
  with_server(() => {
    ann = new_planner("ann")
    voyage = stormy_voyage(ann, new_feed())
    set_peer("sql", :slow(7s))
    late = ann.with_timeout(2m).get("{voyage}/advice")
    expect late.status() == 503 and late.body == `{"error":"it can't be done now"}`

    set_peer("sql", :ok)
    expect ann.get("{voyage}/advice").json_at("waypoints") == usual_waypoints(1)
  })
}
