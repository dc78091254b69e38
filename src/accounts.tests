import server/scenarios { anonymous, as_user }
import ./scenes { new_planner, logged_in, login_body, with_server }

with scenarios

test "only an admin manages accounts, and a planner who is removed is signed out" {
  with_server(() => {
    (admin, ann) = (logged_in("admin"), new_planner("ann"))
    id = admin.get("/planners").text_at("items.1.id")
    expect ann.post("/planners", login_body("bo")).status() == 403
    expect ann.get("/planners").status() == 403
    expect ann.delete("/planners/{id}").status() == 403
    expect admin.post("/planners", login_body("ann")).status() == 409

    expect admin.delete("/planners/{id}").status() == 204
    expect ann.post("/logout", "").status() == 401
    expect anonymous().post("/login", login_body("ann")).status() == 401
  })
}

test "a new password ends the old one and its sessions" {
  with_server(() => {
    ann = new_planner("ann")
    change = `{"old_password":"the password of ann","new_password":"one that only she knows"}`
    renewed = as_user("ann").with_login(ann.post("/password", change))
    expect anonymous().post("/login", login_body("ann")).status() == 401
    expect ann.post("/logout", "").status() == 401

    expect renewed.post("/logout", "").status() == 204
    expect renewed.post("/logout", "").status() == 401
  })
}

test "the last admin can't be removed" {
  with_server(() => {
    admin = logged_in("admin")
    expect admin.delete("/planners/{admin.get("/planners").text_at("items.0.id")}").status() == 403
    expect admin.get("/planners").int_at("items.size") == 1
  })
}
