// Runs the real server beside a new database, on a simulated network and clock. A file of tests
// gets all this by `with main`.
import keys { FakeKeys }
import server/db { Schema }
import server/scenarios
import server/test_db

pub const admin_token: Str = "the director's token for tests"

with scenarios

// The test database accepts any client, so its password is empty.
with Keys, KeyChecks =
  FakeKeys.with_keys([("DATABASE_URL", "".bytes), ("ADMIN_TOKEN", admin_token.bytes)])

pub fn with_server(scene: fn()) { test_db.run(main, database.Migrations.steps, scene) }

// The same, on a database that an earlier release left, which had only the first `step_count`
// migrations. The server runs the rest when the scene starts it.
pub fn with_stopped_server(step_count: Size, scene: fn()) {
  test_db.run(main, database.Migrations.steps[..step_count], autostart: false, scene)
}
