// A load balancer asks `GET /healthz` whether to send a replica any requests.
import server/scenarios { anonymous, set_peer }
import ./scenes { new_feed, post_forecast, with_server }

with scenarios

test "a replica that's cut off from its database says so, until the database is back" {
  with_server(() => {
    feed = new_feed()
    expect anonymous().get("/healthz").status() == 200

    set_peer("sql", :down)
    expect post_forecast(feed, 1, 1.0).status() == 503
    unwell = anonymous().get("/healthz")
    expect unwell.status() == 503 and unwell.body == `{"error":"it can't be done now"}`

    set_peer("sql", :ok)
    expect scenarios.becomes_true(15s, () => anonymous().get("/healthz").status() == 200)
    expect post_forecast(feed, 1, 1.0).status() == 201
  })
}
