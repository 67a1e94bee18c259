// How the program starts, and when it refuses to. The tests of its routes are in api_tests/.
import keys { FakeKeys }
import sql
import server/db { Schema }
import server/scenarios
import server/test_db
import ./api_tests/support/client { admin }
import ./api_tests/support/older_builds { before_recorded_cuts }

with main

// ## Arguments and settings

test "a misspelled after-restore is refused, and doesn't start a server" {
  with_server(autostart: false, () => {
    ran = scenarios.run_command(each("after_restore", "--after-restore", "after-restore now"))
    expect ran.exit_code == 2
    expect ran.stderr.contains("just after-restore")
  })
}

const table_names: Sql =
  "select relname from pg_class where relnamespace = 'public'::regnamespace order by 1"

test "the server creates no table if ADMIN_TOKEN is missing, or is under 16 bytes" {
  var secrets: List<(Str, [u8])> = [("DATABASE_URL", "".bytes)]
  if each(false, true) { secrets.push(("ADMIN_TOKEN", "only 15 bytes..".bytes)) }

  with Keys, KeyChecks = FakeKeys.with_keys(secrets) {
    with_server(steps: [], autostart: false, () => {
      ran = scenarios.run_command("")
      expect ran.exit_code == 2
      expect ran.stderr.contains("ADMIN_TOKEN")
      expect test_db.rows(table_names).is_empty()
    })
  }
}

// ## Postgres's version

// This hides Postgres's own current_setting, if public comes first in the search path.
const version_stand_in: Sql = """
  create function public.current_setting(name text) returns text language sql as $$
    select pg_catalog.current_setting(replace(name, 'server_version_num', 'stand_in.version'))
  $$
  """

// The database has had these steps, and reports this version. The server hasn't been started.
fn with_postgres(version: Int, steps: [db.Step], scene: fn()) {
  options = "-c%20search_path%3Dpublic,pg_catalog%20-c%20stand_in.version%3D{version}"
  url = "DATABASE_URL={test_db.url}&options={options}"
  with_server(steps, inserts: [version_stand_in], settings: [url], autostart: false, scene)
}

test "the server refuses to start on Postgres 14" {
  with_postgres(140_012, [], () => {
    server = scenarios.start_command("")
    scenarios.wait(1m)
    expect server.exit_code() == 2
    expect server.stderr().contains("Postgres 15 or later")
  })
}

test "no command changes a database that's older than 15, whether it's empty, old or up to date" {
  steps = each<[db.Step]>([], before_recorded_cuts, database.Migrations.steps)
  with_postgres(each(90_624, 149_999), steps, () => {
    before = (test_db.rows(table_names), test_db.read_rows())
    program = scenarios.start_command(each("", "after-restore"))
    scenarios.wait(1m)
    expect (test_db.rows(table_names), test_db.read_rows()) == before
    expect program.exit_code() == 2
    expect program.stderr().contains("Postgres 15 or later")
  })
}

test "the server starts on Postgres 15 or later, and waits for one that can't be reached" {
  with_postgres(each(150_000, 180_001), database.Migrations.steps, () => {
    scenarios.set_peer("sql", each(:down, :stall, :drop))
    scenarios.start([])
    scenarios.wait(10m)
    scenarios.set_peer("sql", :ok)
    expect scenarios.becomes_true(1m, () => admin().get("/jobs").end is :status(200))
  })
}
