// Refuses a Postgres that's too old, before the migrations change anything.
import settings
import server/config
import server/db { Db }
import server/row

// The checks at each commit call range_agg on multiranges, which no older version can.
const needed = 15

pub fn check(opened: db.Database) {
  version = major_version(opened) catch _ { major_version(open_when_ready()) }
  if version < needed {
    fail config.invalid(
      "DATABASE_URL",
      "it's Postgres {version}, and recut needs Postgres {needed} or later",
    )
  }
}

fn major_version(opened: db.Database) -> Int {
  with Db = opened {
    row.required(db.one<Int>("select current_setting('server_version_num')::int")) / 10_000
  }
}

type NoMigrations {}
NoMigrations is db.Schema { steps = [] }

// A read fails in the same way if Postgres is down, the password is wrong or the schema is still to
// be created. Only `migrate` tells them apart. With no steps it just waits, or fails if that's no
// use. It would create a schema that the address names, so it's given Postgres's own.
fn open_when_ready() -> db.Database {
  var url = settings.postgres("DATABASE_URL") else panic("connections.open has read it already")
  if url.options.any(option => option.0 == "schema") { url = url.with_schema("public") }

  var opened = db.open(url, db.all_serializable())
  opened.migrate<NoMigrations>()
  opened
}
