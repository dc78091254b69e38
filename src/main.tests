// These tests run the real server beside an empty database, on a simulated network and clock.
import keys { FakeKeys }
import server/db { Schema }
import server/scenarios { TestClient, anonymous, as_user }
import server/test_db

with scenarios

const admin_token: Str = "the admin's token for tests"

// The test database accepts any client, so its password is empty.
with Keys, KeyChecks =
  FakeKeys.with_keys([("DATABASE_URL", "".bytes), ("ADMIN_TOKEN", admin_token.bytes)])

fn with_server(scene: fn()) { test_db.run(main, database.Migrations.steps, scene) }

fn admin() -> TestClient {
  as_user("admin").with_header("authorization", "Bearer {admin_token}")
}

test "a voyage needs a name of its own and a route in lower case" {
  with_server(() => {
    voyage = `{"name":"Aurora 12W","route":"north-pacific"}`
    expect anonymous().post("/voyages", voyage).status() == 401
    expect admin().post("/voyages", voyage).text_at("route") == "north-pacific"
    expect admin().post("/voyages", voyage).status() == 409
    expect admin().post("/voyages", `{"name":"Borealis 3E","route":"Suez"}`).status() == 400
    expect admin().post("/voyages", `{"name":" ","route":"suez"}`).status() == 400
  })
}
