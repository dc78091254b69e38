// A client that gets no reply sends its write again, under the same idempotency-key. The write has
// to be done once, and the client has to be told that it was, and never that it was refused.
import tasks
import server/scenarios { kill, start }
import server/test_db
import ./samples { beam_sea, safe_passage, two_stacks }
import ./scenes {
  answer_in, key_body, logged_in, login_body, new_feed, new_planner, new_voyage, post_forecast,
  put_passage, put_route, put_stow, with_server,
}

with scenarios

// Every write, apart from those that begin or end the caller's own session. The library keeps no
// reply to a request that has a password, so its repeat gets 409 `already_done`.
table Write      | answer: Str | answer_to_repeat: Str | rows_added: Int {
  add_voyage     | "201"       | "201"                 | 1
  change_route   | "204"       | "204"                 | 0
  close_voyage   | "204"       | "204"                 | 0
  save_stow      | "201"       | "204"                 | 1
  save_passage   | "201"       | "204"                 | 1
  post_forecast  | "201"       | "200"                 | 1
  add_planner    | "201"       | "409 already_done"    | 1
  remove_planner | "204"       | "204"                 | -1
  add_key        | "201"       | "409 already_done"    | 1
  revoke_key     | "204"       | "204"                 | -1
}

type Timing = at_once | afterward | after_a_crash

fn row_count() -> Int {
  test_db.rows("""
    select 1 from voyage union all select 1 from stow union all select 1 from forecast
    union all select 1 from st_member union all select 1 from st_key
    """).size
}

test "a write that's sent twice is done once, and both replies say that it was" {
  (write, timing) = (each(Write.all), each(Timing.all))
  with_server(() => {
    voyage = new_voyage(new_planner("ann"), "Aurora")
    feed = new_feed().with_header("idempotency-key", "once")
    admin = logged_in("admin").with_header("idempotency-key", "once")
    ann_id = admin.get("/planners").text_at("items.1.id")
    key_id = admin.get("/feed-keys").text_at("items.0.id")
    if write == :save_passage { _ = put_stow(admin, voyage, 1, two_stacks()) }
    rows_before = row_count()

    answers = tasks.map_index(2, at => {
      if at == 1 and timing != :at_once { _ = tasks.sleep(10s) }
      if at == 1 and timing == :after_a_crash {
        kill()
        start([])
      }

      answer_in(match write {
        :add_voyage => admin.post("/voyages", `{"name":"Borealis","route":"suez"}`)
        :change_route => put_route(admin, voyage, "pacific", "suez")
        :close_voyage => admin.post("{voyage}/close", "")
        :save_stow => put_stow(admin, voyage, 1, two_stacks())
        :save_passage => put_passage(admin, voyage, 2, safe_passage())
        :post_forecast => post_forecast(feed, 1, beam_sea(2.0))
        :add_planner => admin.post("/planners", login_body("bo"))
        :remove_planner => admin.delete("/planners/{ann_id}")
        :add_key => admin.post("/feed-keys", key_body("admin"))
        :revoke_key => admin.delete("/feed-keys/{key_id}")
      })
    })

    // Of two that are sent at once, either may be the first.
    expected: List<Text> = [write.answer, write.answer_to_repeat]
    expect answers == expected or (timing == :at_once and answers.reversed() == expected)
    expect row_count() == rows_before + write.rows_added
  })
}

test "a keyed repeat of a change of route doesn't undo a later one, even one that went back" {
  later: Str = each("indian", "pacific")
  with_server(() => {
    ann = new_planner("ann")
    (voyage, keyed) = (new_voyage(ann, "Aurora"), ann.with_header("idempotency-key", "once"))
    expect put_route(keyed, voyage, "pacific", "suez").status() == 204
    expect put_route(ann, voyage, "suez", later).status() == 204
    expect put_route(keyed, voyage, "pacific", "suez").status() == 204
    expect ann.get("{voyage}/flags").text_at("voyage.route") == later
  })
}
