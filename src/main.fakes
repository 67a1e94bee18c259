// Runs the real server for a test, on a simulated network and clock. A file of such tests begins
// with `with main`, which gives it the providers here.
import keys { FakeKeys }
import server/scenarios
import server/test_db
import ./database

pub const admin_token: Str = "the admin's token for tests"

with scenarios

// The test database accepts any client, so its password is empty.
with Keys, KeyChecks =
  FakeKeys.with_keys([("DATABASE_URL", "".bytes), ("ADMIN_TOKEN", admin_token.bytes)])

// Before the server starts, its database has had `steps`, and then `inserts`.
pub fn with_server(
  steps: [db.Step] = database.Migrations.steps,
  inserts: [Sql] = [],
  settings: [Str] = [],
  autostart: Bool = true,
  scene: fn(),
) {
  test_db.run(main, steps, autostart, settings, inserts: inserts, scene)
}
