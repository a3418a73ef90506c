// Runs the real server for the tests in scenes/, beside an empty database, on a simulated network
// and clock. The clock starts on Monday 2027-03-01.
import keys { FakeKeys }
import sql
import server/db { Schema }
import server/scenarios { TestClient, as_user }
import server/test_db

with scenarios

const admin_token: Str = "the admin's token for tests"

// The test database accepts any client, so its password is empty.
with Keys, KeyChecks =
  FakeKeys.with_keys([("DATABASE_URL", "".bytes), ("ADMIN_TOKEN", admin_token.bytes)])

pub fn with_server(scene: fn()) { test_db.run(main, database.Migrations.steps, scene) }

// How many of database.stet's migrations had been written before each of these changes.
pub table BuildBefore | migrations: Int {
  calendar_rules      | 9   // The next is check_trading_year.
  closes              | 13  // The next is create_close.
  no_trade            | 21  // The next is add_close_leaves_out_zeros.
  correction_account  | 22  // The next is add_correction_account.
}

// Starts today's server on a database that an earlier build made, and saved these rows in.
pub fn with_upgraded_server(before: BuildBefore, saved: [Sql], scene: fn()) {
  test_db.run(main, database.Migrations.steps[..before.migrations], inserts: saved, scene)
}

pub fn with_token(name: Str, token: Str) -> TestClient {
  as_user(name).with_header("authorization", "Bearer {token}")
}

pub fn admin() -> TestClient { with_token("admin", admin_token) }
