// A load balancer asks `GET /healthz` whether to send a replica any requests.
import tasks
import server/scenarios { PeerResponse, anonymous, becomes_true, set_peer, wait }
import ./samples { beam_sea }
import ./scenes { new_feed, new_planner, post_forecast, stormy_voyage, with_server }

with scenarios

test "a replica that's cut off from its database says so, until the database is back" {
  with_server(() => {
    feed = new_feed()
    expect anonymous().get("/healthz").status() == 200

    set_peer("sql", :down)
    expect post_forecast(feed, 1, beam_sea(1.0)).status() == 503
    unwell = anonymous().get("/healthz")
    expect unwell.status() == 503 and unwell.body == `{"error":"it can't be done now"}`

    set_peer("sql", :ok)
    expect becomes_true(15s, () => anonymous().get("/healthz").status() == 200)
    expect post_forecast(feed, 1, beam_sea(1.0)).status() == 201
  })
}

table Link | peer: PeerResponse | status: Int {
  up       | :ok                | 200
  slow     | :slow(100ms)       | 200
  cut      | :down              | 503
  silent   | :stall             | 503
}

// How long it stays so, once the replica has noticed.
type Seconds = Int where 0 <= it <= 40
type Spells = List<(Link, Seconds)> where it.size <= 4

fn health() -> Int { anonymous().with_timeout(15s).get("/healthz").status() }

test "whatever becomes of the database, /healthz says so within 15 seconds" (spells: Spells) {
  set_time_limit(5m)
  with_server(
    () => for (link, seconds) in spells + [(:up, 0)] {
      set_peer("sql", link.peer, optional: true)
      began = Clock.monotonic()
      expect becomes_true(15s, () => health() == link.status) and Clock.monotonic() - began <= 15s

      // Each core reuses its last answer for 250 ms, so until then another may still give the old
      // one.
      wait(250ms + Duration.from_seconds(seconds))
      expect health() == link.status
    }
  )
}

test "a replica whose connections are all busy with advice is still well" {
  with_server(() => {
    ann = new_planner("ann")
    voyage = stormy_voyage(ann, new_feed())
    set_peer("sql", :slow(200ms))
    statuses = tasks.map_index(100, at => {
      if at % 10 != 0 { return ann.get("{voyage}/advice").status() }
      _ = tasks.sleep(50ms * at)
      health()
    })

    expect statuses.all(status => status == 200)
  })
}
