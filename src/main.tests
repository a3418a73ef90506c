// These tests run the real server beside an empty database, on a simulated network and clock. The
// clock starts on Monday 2027-03-01.
import keys { FakeKeys }
import server/db { Schema }
import server/scenarios { TestClient, anonymous, as_user }
import server/test_db

with scenarios

const admin_token: Str = "the admin's token for tests"

// The test database accepts any client, so its password is empty.
with Keys, KeyChecks =
  FakeKeys.with_keys([("DATABASE_URL", "".bytes), ("ADMIN_TOKEN", admin_token.bytes)])

fn with_server(scene: fn()) { test_db.run(main, database.Migrations.steps, scene) }

fn with_token(name: Str, token: Str) -> TestClient {
  as_user(name).with_header("authorization", "Bearer {token}")
}

fn admin() -> TestClient { with_token("admin", admin_token) }

// Sends a PUT as head office, which has to be accepted.
fn record(path: Str, body: Str) { expect admin().put(path, body).status() == 204 }

test "head office names and renames a department" {
  with_server(() => {
    record("/departments/food", `{"name":"Grocery"}`)
    record("/departments/food", `{"name":"Food"}`)
    expect admin().put("/departments/Food", `{"name":"Food"}`).status() == 404
    expect anonymous().put("/departments/toys", `{"name":"Toys"}`).status() == 401
    expect test_db.rows("select name from department") == [["Food"]]
  })
}
