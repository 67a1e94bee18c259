// Opens the database, and shares out its connections.
import settings
import server/db
import server/http
import ./database
import ./postgres_version

// How long a request may compute between two statements.
pub const cpu_limit = 10s

// Opens the database that DATABASE_URL names, and brings its tables up to date.
pub fn open() -> db.Database {
  var opened = db.open_from_settings(db.all_read_committed())

  // Scheduling a large shot looks idle to Postgres. But so does a server that has crashed, whose
  // locks last this long, so the limit is little more than it has to be.
  opened.idle_transaction_timeout = cpu_limit + 5s
  postgres_version.check(opened)
  opened.migrate<database.Migrations>()
  opened
}

// ## The farm's share

// A transaction holds its connection while it waits for a sequence, and a whole farm may be
// waiting. So only some of the farm's requests may run at once, which takes both of these.
//
// The server counts a request as a long call if its route has a time limit of its own. So the
// farm's routes have this one, though it's the same as the default, and no other route may have
// any.
pub const farm_route_options = http.Options { time_limit: 30s }

// Returns the most long calls to run at once. That's half of the connections, after the two that
// the pool keeps for itself.
pub fn farm_share() -> Int {
  usable = (settings.int("SQL_POOL", 1) else 16) - 2
  max(usable / 2, 1)
}
