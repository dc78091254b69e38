import tasks
import server/scenarios
import ./samples { plan_of, readme_plan, stack, two_stacks, with_lift_limit }
import ./scenes { answer_in, new_planner, new_voyage, put_stow, refused_field, with_server }

with scenarios

test "revisions come in order, and one may be sent again but not changed" {
  with_server(() => {
    ann = new_planner("ann")
    (voyage, first, second) = (new_voyage(ann, "Aurora"), two_stacks(), plan_of([]))
    for wrong in [-1, 0, 2] { expect put_stow(ann, voyage, wrong, first).status() == 409 }
    expect put_stow(ann, "/voyages/99", 1, first).status() == 404

    expect put_stow(ann, voyage, 1, first).status() == 201
    expect put_stow(ann, voyage, 1, second).status() == 409
    expect put_stow(ann, voyage, 2, second).status() == 201
    expect put_stow(ann, voyage, 1, first).status() == 204

    expect ann.get("{voyage}/stows/1").body == json.encode(first)
    expect ann.get("{voyage}/stows/2").body == json.encode(second)
    expect ann.get("{voyage}/stows/3").status() == 404
  })
}

test "when two planners save a revision at once, one is told that it's taken" {
  with_server(() => {
    planners = [new_planner("ann"), new_planner("bo")]
    voyage = new_voyage(planners[0], "Aurora")
    plans = [two_stacks(), plan_of([stack(5, [9_000])])]
    statuses = tasks.map_index(2, i => put_stow(planners[i], voyage, 1, plans[i]).status())
    expect statuses.sorted() == [201, 409]

    winner = statuses.find(201) else panic("one was saved")
    expect planners[0].get("{voyage}/stows/1").body == json.encode(plans[winner])
  })
}

test "a plan that makes no sense is refused" {
  with_server(() => {
    ann = new_planner("ann")
    (voyage, good) = (new_voyage(ann, "Aurora"), json.encode(two_stacks()))
    mistakes: [(Str, Str)] = [
      (`"bays":[`, `"bays":[{"number":14,"forward_m":0,"stacks":[]},`),
      (`"row":2`, `"row":1`),
      (`"tier":5`, `"tier":6`),
      (`"tier":5`, `"tier":4`),
      (`"tier":1,"angle_deg"`, `"tier":6,"angle_deg"`),
      (`"weight_kg":8000`, `"weight_kg":8`),
      (`"weight_kg":8000`, `"weight_kg":-8000`),
      (`"weight_kg":150000,`, ""),
      (`"gm_m":2.5`, `"gm_m":0`),
      (`"height_m":2.6`, `"height_m":2600`),
    ]

    for (right, wrong) in mistakes {
      expect ann.put("{voyage}/stows/1", good.replace(right, wrong)).status() == 400
    }

    expect ann.put("{voyage}/stows/1", good).status() == 201
  })
}

test "a stow that's past a limit is refused, by the name of its field" {
  with_server(() => {
    ann = new_planner("ann")
    (voyage, stow) = (new_voyage(ann, "Aurora"), json.encode(readme_plan()))
    parsed = json.parse(stow)
    bay = parsed.at("bays").item(0)
    tower = bay.at("stacks").item(0)
    lashing = tower.at("lashings").item(0)
    bays = List.filled_by(101, at => bay.json().replace(`"number":14`, "\"number\":{at}"))
    stacks = List.filled_by(41, at => tower.json().replace(`"row":2`, "\"row\":{at}"))
    mistakes: [(Text, Text, Text)] = [
      ("bays", bay.json(), bays.join(",")),
      ("bays[0].stacks", tower.json(), stacks.join(",")),
      ("bays[0].stacks[0].lashings", lashing.json(), List.filled(9, lashing.json()).join(",")),
      ("bays[0].stacks[0].base_m", `"base_m":18`, `"base_m":-5`),
    ]

    for (field, right, wrong) in mistakes {
      expect refused_field(ann.put("{voyage}/stows/1", stow.replace(right, wrong))) == field
    }

    expect ann.get("{voyage}/flags").text_at("standing") == "no_stow"
  })
}

test "a stow's request may be 16 MiB, and no more" {
  with_server(() => {
    ann = new_planner("ann")
    (voyage, stow) = (new_voyage(ann, "Aurora"), json.encode(readme_plan()))
    expect ann.put("{voyage}/stows/1", stow.pad_end(16_777_217)).status() == 413
    expect ann.put("{voyage}/stows/1", stow.pad_end(16_777_216)).status() == 201
  })
}

test "what's sent as null reads back as left out, and isn't the same as its usual value" {
  with_server(() => {
    ann = new_planner("ann")
    (voyage, stow) = (new_voyage(ann, "Aurora"), json.encode(readme_plan()))
    first = "{voyage}/stows/1"
    expect ann.put(first, with_lift_limit(stow, none)).status() == 201
    expect ann.get(first).body == stow and not stow.contains("lift_kn")
    expect ann.put(first, stow).status() == 204
    expect answer_in(ann.put(first, with_lift_limit(stow, 250))) == "409 revision_taken"

    second = "{voyage}/passages/2"
    expect ann.put(second, `{"passed": null}`).status() == 201
    expect ann.get("{voyage}/stows/2").json_at("passage") == `{}`
    expect ann.put(second, `{}`).status() == 204
    expect answer_in(ann.put(second, `{"passed": []}`)) == "409 revision_taken"
  })
}

fn stow_with(passage: Str) -> Text {
  "{json.encode(two_stacks()).trim_suffix("}")},\"passage\":{passage}}"
}

// A passage whose waypoints all differ.
fn long_passage(passed: Int, orders: Int) -> Text {
  names = List.filled_by(passed, at => json.quote("p{at}"))
  given = List.filled_by(orders, at => {
    json.object().put("waypoint", "o{at}").put("speed_knots", 9).put("turn_deg", 0).finish()
  })

  "\{\"passed\":[{names.join(",")}],\"orders\":[{given.join(",")}]}"
}

test "a stow's passage reads back as it was sent" {
  with_server(() => {
    ann = new_planner("ann")
    voyage = new_voyage(ann, "Aurora")
    passages: List<Text> = [
      `{}`,
      `{"passed":[]}`,
      `{"orders":[]}`,
      `{"passed":["kuril","Kuril"],"orders":[{"waypoint":"gulf","speed_knots":16.5,"turn_deg":45}]}`,
      `{"orders":[{"waypoint":"b","speed_knots":0,"turn_deg":-45},`
        + `{"waypoint":"a","speed_knots":50,"turn_deg":0}]}`,
      long_passage(200, 200),
    ]

    for at, passage in passages {
      stow = "{voyage}/stows/{at + 1}"
      expect ann.put(stow, stow_with(passage)).status() == 201
      expect ann.get(stow).body == stow_with(passage)
      expect ann.put(stow, stow_with(passage)).status() == 204
      expect put_stow(ann, voyage, at + 1, two_stacks()).status() == 409
    }
  })
}

test "a passage that makes no sense is refused, in a stow or alone" {
  with_server(() => {
    ann = new_planner("ann")
    voyage = new_voyage(ann, "Aurora")
    good = `{"passed":["kuril"],"orders":[{"waypoint":"gulf","speed_knots":16,"turn_deg":30}]}`
    mistakes: [(Str, Str)] = [
      (`"turn_deg":30`, `"turn_deg":46`),
      (`"turn_deg":30`, `"turn_deg":-46`),
      (`"turn_deg":30`, `"turn_deg":7.5`),
      (`,"turn_deg":30`, ""),
      (`"speed_knots":16`, `"speed_knots":50.1`),
      (`"speed_knots":16`, `"speed_knots":-1`),
      (`"speed_knots":16,`, ""),
      (`"waypoint":"gulf",`, ""),
      (`"gulf"`, `"kuril"`),
      (`"kuril"`, `"kuril","kuril"`),
      (`"kuril"`, `""`),
      (`"kuril"`, `"ku\u0000ril"`),
      (`"orders":[`, `"orders":[{"waypoint":"gulf","speed_knots":9,"turn_deg":0},`),
      (`"orders"`, `"order"`),
    ]

    refused = mistakes.map(((right, wrong)) => good.replace(right, wrong))
      + [long_passage(201, 0), long_passage(0, 201)]
    for passage in refused {
      expect ann.put("{voyage}/stows/1", stow_with(passage)).status() == 400
    }

    expect ann.put("{voyage}/stows/1", stow_with(good)).status() == 201
    for passage in refused {
      expect ann.put("{voyage}/passages/2", passage).status() == 400
    }

    expect ann.get("{voyage}/stows/2").status() == 404
    expect ann.put("{voyage}/passages/2", good).status() == 201
  })
}
