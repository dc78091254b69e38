import server/scenarios { anonymous }
import ./samples { beam_sea, two_stacks }
import ./scenes {
  answer_in, new_feed, new_planner, new_voyage, post_forecast, post_voyage, put_stow, refused_field,
  wait_for_rechecks, with_server,
}

with scenarios

test "a voyage needs a name of its own and a route in lower case" {
  with_server(() => {
    (ann, voyage) = (new_planner("ann"), `{"name":"Aurora 12W","route":"north-pacific"}`)
    expect anonymous().post("/voyages", voyage).status() == 401
    expect ann.post("/voyages", voyage).text_at("route") == "north-pacific"
    expect ann.post("/voyages", voyage).status() == 409
    expect ann.post("/voyages", `{"name":"Borealis 3E","route":"Suez"}`).status() == 400
    expect ann.post("/voyages", `{"name":" ","route":"suez"}`).status() == 400
  })
}

test "names are compared exactly, and a name or a route has at most 100 characters" {
  with_server(() => {
    ann = new_planner("ann")
    for name in ["Aurora", "aurora", "Aurora "] { expect post_voyage(ann, name).status() == 201 }
    expect answer_in(post_voyage(ann, "Aurora")) == "409 name_taken"

    expect post_voyage(ann, "é".repeat(100)).status() == 201
    expect refused_field(post_voyage(ann, "é".repeat(101))) == "name"
    expect post_voyage(ann, "Borealis", "a".repeat(100)).status() == 201
    expect refused_field(post_voyage(ann, "Corona", "a".repeat(101))) == "route"
  })
}

test "a closed voyage keeps its results, and gets no more stows or rechecks" {
  with_server(() => {
    (ann, feed) = (new_planner("ann"), new_feed())
    voyage = new_voyage(ann, "Aurora")
    _ = put_stow(ann, voyage, 1, two_stacks())
    _ = post_forecast(feed, 1, beam_sea(9.0))
    for _ in 0..2 { expect ann.post("{voyage}/close", "").status() == 204 }
    expect ann.post("/voyages/99/close", "").status() == 404

    expect post_forecast(feed, 2, beam_sea(1.0)).int_at("rechecks_scheduled") == 0
    expect put_stow(ann, voyage, 2, two_stacks()).status() == 409
    wait_for_rechecks()
    seen = ann.get("{voyage}/flags")
    expect seen.text_at("standing") == "closed" and seen.int_at("flags.forecast.version") == 1
  })
}

test "a closed voyage's name is free again, and the list can leave it out" {
  with_server(() => {
    ann = new_planner("ann")
    _ = ann.post("{new_voyage(ann, "Aurora")}/close", "")
    again = new_voyage(ann, "Aurora")

    first = ann.get("/voyages?limit=1")
    expect "/voyages/{first.int_at("items.0.voyage.id")}" == again
    expect ann.get("/voyages?after={first.text_at("next")}").text_at("items.0.standing") == "closed"

    open = ann.get("/voyages?is_open=true")
    expect open.int_at("items.size") == 1 and open.text_at("items.0.standing") == "no_stow"
  })
}
