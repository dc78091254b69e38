import tasks
import server/scenarios { anonymous, as_user, set_peer, start }
import ./samples { beam_sea }
import ./scenes {
  logged_in, login_body, new_admin, new_feed, new_planner, post_forecast, with_server,
}

with scenarios

test "only an admin manages accounts, and a planner who is removed is signed out" {
  with_server(() => {
    (admin, ann) = (logged_in("admin"), new_planner("ann"))
    id = admin.get("/planners").text_at("items.1.id")
    expect ann.post("/planners", login_body("bo")).status() == 403
    expect ann.get("/planners").status() == 403
    expect ann.delete("/planners/{id}").status() == 403
    expect admin.post("/planners", login_body("ann")).status() == 409

    expect admin.delete("/planners/{id}").status() == 204
    expect ann.post("/logout", "").status() == 401
    expect anonymous().post("/login", login_body("ann")).status() == 401
  })
}

test "a new password ends the old one and its sessions" {
  with_server(() => {
    ann = new_planner("ann")
    change = `{"old_password":"the password of ann","new_password":"one that only she knows"}`
    renewed = as_user("ann").with_login(ann.post("/password", change))
    expect anonymous().post("/login", login_body("ann")).status() == 401
    expect ann.post("/logout", "").status() == 401

    expect renewed.post("/logout", "").status() == 204
    expect renewed.post("/logout", "").status() == 401
  })
}

test "the last admin can't be removed" {
  with_server(() => {
    admin = logged_in("admin")
    expect admin.delete("/planners/{admin.get("/planners").text_at("items.0.id")}").status() == 403
    expect admin.get("/planners").int_at("items.size") == 1
  })
}

fn path_of(name: Str) -> Text {
  id = anonymous().post("/login", login_body(name)).text_at("id")
  "/planners/{id}"
}

test "an admin whom another removes stays out, even after a start, but their feed key works" {
  with_server(() => {
    (first, feed, second) = (logged_in("admin"), new_feed(), new_admin("second"))
    first_path = path_of("admin")
    expect new_planner("ann").delete(first_path).status() == 403
    expect second.delete(path_of("second")).status() == 403
    expect second.delete(first_path).status() == 204
    expect second.delete(first_path).status() == 404

    for version, name in ["second", "admin", "Admin"] {
      start(["ADMIN_NAME={name}", "ADMIN_PASSWORD=the password of admin"])
      expect first.get("/voyages").status() == 401
      expect anonymous().post("/login", login_body("admin")).status() == 401
      expect post_forecast(feed, version + 1, beam_sea(2.0)).status() == 201
    }

    expect second.delete(path_of("second")).status() == 403
    keys = second.get("/feed-keys")
    expect "/planners/{keys.text_at("items.0.creator")}" == first_path
    expect second.delete("/feed-keys/{keys.text_at("items.0.id")}").status() == 204
    expect post_forecast(feed, 4, beam_sea(2.0)).status() == 401
  })
}

// As in races.tests, each trip to the database takes 10 ms, and the requests begin up to seven
// trips apart. With a third admin it's not the rule about the last one that stops the second
// removal.
test "of two admins who remove each other at once, just one succeeds, and is still an admin" {
  (gap, has_third) = (5ms * each(0..=14), each(false, true))
  with_server(() => {
    if has_third { _ = new_admin("third") }
    admins = [logged_in("admin"), new_admin("second")]
    paths = [path_of("admin"), path_of("second")]
    set_peer("sql", :slow(10ms))
    statuses = tasks.map_index(2, at => {
      _ = tasks.sleep(gap * at)
      admins[at].delete(paths[1 - at]).status()
    })

    set_peer("sql", :ok)
    expect statuses.sorted() == [204, 401]
    winner = statuses.find(204) else panic("one succeeded")
    expect admins[winner].get("/planners").int_at("items.size") == if has_third { 2 } else { 1 }
    expect admins[1 - winner].get("/planners").status() == 401
  })
}
