// These tests run the real server beside an empty database, on a simulated network and clock. The
// clock starts on Monday 2027-03-01.
import json
import keys { FakeKeys }
import server/db { Schema }
import server/scenarios { TestClient, anonymous, as_user }
import server/test_db

with scenarios

const admin_token: Str = "the admin's token for tests"

// The test database accepts any client, so its password is empty.
with Keys, KeyChecks =
  FakeKeys.with_keys([("DATABASE_URL", "".bytes), ("ADMIN_TOKEN", admin_token.bytes)])

fn with_server(scene: fn()) { test_db.run(main, database.Migrations.steps, scene) }

fn with_token(name: Str, token: Str) -> TestClient {
  as_user(name).with_header("authorization", "Bearer {token}")
}

fn admin() -> TestClient { with_token("admin", admin_token) }

// Sends a PUT as head office, which has to be accepted.
fn record(path: Str, body: Str) { expect admin().put(path, body).status() == 204 }

test "head office names and renames a department" {
  with_server(() => {
    record("/departments/food", `{"name":"Grocery"}`)
    record("/departments/food", `{"name":"Food"}`)
    expect admin().put("/departments/Food", `{"name":"Food"}`).status() == 404
    expect anonymous().put("/departments/toys", `{"name":"Toys"}`).status() == 401
    expect test_db.rows("select name from department") == [["Food"]]
  })
}

fn open_store(code: Str, region: Str = "north", opened_on: Str = "2020-01-01") {
  record("/regions/{region}", json.object().text("name", region).finish())
  body = json.object().text("name", code).text("region", region).text("opened_on", opened_on)
  record("/stores/{code}", body.finish())
}

test "head office opens a store, and moves it to another region" {
  with_server(() => {
    open_store("leeds")
    open_store("leeds", region: "east")
    expect admin().get("/stores/leeds").body
      == `{"code":"leeds","name":"leeds","region":"east","opened_on":"2020-01-01","settling_days":0}`
    expect admin().get("/stores").int_at("items.size") == 1
    expect admin().get("/regions").text_at("items.0.code") == "east"
    expect admin().get("/stores/york").status() == 404
  })
}

test "a store needs a known region and a real date" {
  with_server(() => {
    record("/regions/north", `{"name":"North"}`)
    for (body, field) in [
      (`{"name":"York","region":"nowhere","opened_on":"2020-01-01"}`, "region"),
      (`{"name":"York","region":"north","opened_on":"0000-01-01"}`, "opened_on"),
      (`{"name":"York","region":"north","opened_on":"2020-02-30"}`, "opened_on"),
      (
        `{"name":"York","region":"north","opened_on":"2020-01-01","settling_days":-1}`,
        "settling_days",
      ),
    ] {
      reply = admin().put("/stores/york", body)
      expect reply.status() == 400 and reply.text_at("field") == field
    }
  })
}
