import server/scenarios
import ./scenes { key_body, logged_in, new_feed, new_planner, with_server }

with scenarios

test "only an admin who gives their password gets a key" {
  with_server(() => {
    (admin, ann) = (logged_in("admin"), new_planner("ann"))
    expect ann.post("/feed-keys", key_body("ann")).status() == 403
    expect admin.post("/feed-keys", key_body("ann")).status() == 403
    expect admin.get("/feed-keys").int_at("items.size") == 0

    key = admin.post("/feed-keys", key_body("admin"))
    listed = admin.get("/feed-keys")
    expect listed.text_at("items.0.id") == key.text_at("id")
    expect not listed.contains(key.text_at("key"))

    expect ann.get("/feed-keys").status() == 403
    expect ann.delete("/feed-keys/{key.text_at("id")}").status() == 403
    expect admin.delete("/feed-keys/{key.text_at("id")}").status() == 204
    expect admin.delete("/feed-keys/{key.text_at("id")}").status() == 404
  })
}

test "an admin who missed the reply to a revocation, and sends it again, is told that it worked" {
  with_server(() => {
    _ = new_feed()
    admin = logged_in("admin")
    key = "/feed-keys/{admin.get("/feed-keys").text_at("items.0.id")}"
    for _ in 0..2 {
      expect admin.with_header("idempotency-key", "revoke-1").delete(key).status() == 204
    }

    expect admin.with_header("idempotency-key", "revoke-2").delete(key).status() == 404
  })
}

test "a key can't do what a planner or an admin does" {
  with_server(() => {
    feed = new_feed()
    expect feed.post("/voyages", `{"name":"Aurora 12W","route":"suez"}`).status() == 401
    expect feed.post("/feed-keys", key_body("admin")).status() == 401
  })
}
