import tasks
import server/scenarios { checkpoint, kill, set_peer, start, wait }
import server/test_db
import ./samples { beam_sea, plan_of, stack, two_stacks }
import ./scenes {
  new_feed, new_planner, new_voyage, post_forecast, put_route, put_stow, stored_rechecks,
  wait_for_rechecks, with_server,
}

with scenarios

test "a forecast has the latest stow of each voyage on its route rechecked, once" {
  with_server(() => {
    (ann, feed) = (new_planner("ann"), new_feed())
    (aurora, borealis) = (new_voyage(ann, "Aurora"), new_voyage(ann, "Borealis"))
    elsewhere = new_voyage(ann, "Corona", "suez")
    _ = new_voyage(ann, "Not stowed yet")
    for voyage in [aurora, borealis, elsewhere] { _ = put_stow(ann, voyage, 1, two_stacks()) }
    _ = put_stow(ann, borealis, 2, two_stacks())

    expect post_forecast(feed, 7, beam_sea(9.0)).int_at("rechecks_scheduled") == 2
    expect post_forecast(feed, 7, beam_sea(9.0)).int_at("rechecks_scheduled") == 0
    wait_for_rechecks()
    expect post_forecast(feed, 7, beam_sea(9.0)).int_at("rechecks_scheduled") == 0
    expect stored_rechecks() == ["1/1@7 on pacific", "2/2@7 on pacific"]
    expect test_db.rows("select 1 from recheck where flagged_count = 1").size == 2
  })
}

test "a new stow is checked under the newest forecast, once" {
  with_server(() => {
    (ann, feed) = (new_planner("ann"), new_feed())
    voyage = new_voyage(ann, "Aurora")
    for version in [9, 10, 8] { _ = post_forecast(feed, version, beam_sea(2.0)) }
    _ = post_forecast(feed, 11, beam_sea(2.0), "suez")
    for revision in [1, 1, 2] { _ = put_stow(ann, voyage, revision, two_stacks()) }
    wait_for_rechecks()
    expect stored_rechecks() == ["1/1@10 on pacific", "1/2@10 on pacific"]
  })
}

test "a stow and a forecast that arrive together still meet, once" {
  with_server(() => {
    (ann, feed) = (new_planner("ann"), new_feed())
    voyage = new_voyage(ann, "Aurora")
    statuses = simulate(only: [], () => tasks.map_index(4, i => {
      if i % 2 == 0 {
        put_stow(ann, voyage, 1, two_stacks()).status()
      } else {
        post_forecast(feed, 1, beam_sea(2.0)).status()
      }
    }))

    expect statuses.sorted() == [200, 201, 201, 204]
    expect stored_rechecks() == ["1/1@1 on pacific"]
  })
}

// The database refuses to change a saved result, so one row with a result means one was saved.
test "whatever fails, each version is rechecked once, and the newest is shown" {
  set_time_limit(10m)
  with_server(() => {
    (ann, feed) = (new_planner("ann"), new_feed())
    voyage = new_voyage(ann, "Aurora")
    _ = put_stow(ann, voyage, 1, two_stacks())
    heights_m = [1.0, 9.0]

    simulate(() => {
      _ = tasks.map_index(2, i => post_forecast(feed, i + 1, beam_sea(heights_m[i])))
      wait(1s)
    })

    // The feed may not have heard, so it sends both again.
    for i in 0..2 {
      expect post_forecast(feed, i + 1, beam_sea(heights_m[i])).status() is 200 | 201
    }

    wait_for_rechecks()
    expect stored_rechecks() == ["1/1@1 on pacific", "1/1@2 on pacific"]
    seen = ann.get("{voyage}/flags")
    expect seen.text_at("standing") == "flagged" and seen.int_at("flags.forecast.version") == 2
  })
}

test "whatever fails as a stow is replaced, the voyage never passes on the old one's result" {
  set_time_limit(10m)
  with_server(() => {
    (ann, feed) = (new_planner("ann"), new_feed())
    voyage = new_voyage(ann, "Aurora")
    _ = put_stow(ann, voyage, 1, two_stacks())
    _ = post_forecast(feed, 1, beam_sea(1.0))
    wait_for_rechecks()

    overweight = plan_of([stack(1, [90_000, 90_000])])
    simulate(() => {
      _ = put_stow(ann, voyage, 2, overweight)
      wait(1s)
    })

    before_retry = ann.get("{voyage}/flags")
    was_saved = before_retry.int_at("voyage.revision") == 2
    expect (before_retry.text_at("standing") == "passes") == not was_saved
    expect put_stow(ann, voyage, 2, overweight).status() == if was_saved { 204 } else { 201 }

    wait_for_rechecks()
    expect stored_rechecks() == ["1/1@1 on pacific", "1/2@1 on pacific"]
    expect ann.get("{voyage}/flags").text_at("standing") == "flagged"
  })
}

test "whatever fails as a route is changed, the voyage never passes on the old one's result" {
  set_time_limit(10m)
  with_server(() => {
    (ann, feed) = (new_planner("ann"), new_feed())
    voyage = new_voyage(ann, "Aurora")
    _ = put_stow(ann, voyage, 1, two_stacks())
    _ = (post_forecast(feed, 1, beam_sea(1.0)), post_forecast(feed, 1, beam_sea(9.0), "suez"))
    wait_for_rechecks()

    simulate(() => {
      _ = put_route(ann, voyage, "pacific", "suez")
      wait(1s)
    })

    before_retry = ann.get("{voyage}/flags")
    was_saved = before_retry.text_at("voyage.route") == "suez"
    expect (before_retry.text_at("standing") == "passes") == not was_saved
    expect put_route(ann, voyage, "pacific", "suez").status() == 204

    wait_for_rechecks()
    expect stored_rechecks() == ["1/1@1 on pacific", "1/1@1 on suez"]
    expect ann.get("{voyage}/flags").text_at("standing") == "flagged"
  })
}

test "a recheck that's due when the server dies is run after it starts again" {
  with_server(() => {
    (ann, feed) = (new_planner("ann"), new_feed())
    voyage = new_voyage(ann, "Aurora")
    _ = put_stow(ann, voyage, 1, two_stacks())
    expect post_forecast(feed, 1, beam_sea(9.0)).status() == 201
    kill()
    expect test_db.rows("select 1 from recheck where checked_at is null").size == 1

    start([])
    wait_for_rechecks()
    expect stored_rechecks() == ["1/1@1 on pacific"]
    expect ann.get("{voyage}/flags").text_at("standing") == "flagged"
  })
}

// The simulation above found this one, in which the server exited as it looked for its first admin.
test "a server comes back from a power loss though its connections are reset as it starts" {
  with_server(() => {
    (ann, feed) = (new_planner("ann"), new_feed())
    voyage = new_voyage(ann, "Aurora")
    _ = put_stow(ann, voyage, 1, two_stacks())
    heights_m = [1.0, 9.0]
    simulate(
      replay: "random_fault(step, 1), random_fault(step, 5), random_fault(step, 8), random_fault(step, 9), order(3837341824), dice(690900)",
      () => {
        _ = tasks.map_index(2, i => post_forecast(feed, i + 1, beam_sea(heights_m[i])))
        wait(1s)
      },
    )

    expect ann.get("{voyage}/flags").status() == 200
  })
}

// A replay's faults land elsewhere once a start takes more or fewer trips to the database, as it
// does after a new migration. So this one resets the connections at each point of a start in turn.
test "a server starts, at whatever moment its connections are reset" {
  last_trip = 70
  trip = each(1..=last_trip)
  with_server(() => {
    kill()
    set_peer("sql", :slow(10ms))
    (since, began) = (checkpoint(), Clock.monotonic())
    _ = tasks.map_index(2, i => if i == 0 {
      start([])

      // If this fails, the last reset came too early to cover all of a start, so raise `last_trip`.
      expect trip < last_trip or Clock.monotonic() - began < 10ms * last_trip
    } else {
      _ = tasks.sleep(10ms * trip)
      set_peer("sql", :down, optional: true)
      _ = tasks.sleep(1ms)
      set_peer("sql", :ok)
    })

    expect since.exit_codes().is_empty()
    _ = new_planner("ann")
  })
}
