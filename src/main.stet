// A tracker that recuts animation shots and keeps their rendered frames. Any number of copies can
// share the database. NOTES.md lists the rules that must always hold.

import cores
import error
import keys
import settings
import server/config
import server/db { Db }
import server/http
import ./access { Role }
import ./accounts
import ./database
import ./notes
import ./postgres_version
import ./progress
import ./recut_routes
import ./render_routes
import ./restores
import ./sequences
import ./shot_routes
import ./work_routes

// How long a request may compute between two statements.
const cpu_limit = 10s

fn add_routes(edit router: http.Router<Text>) {
  sequences.add_routes(edit router)
  accounts.add_routes(edit router)
  progress.add_routes(edit router)
  work_routes.add_routes(edit router)
  notes.add_routes(edit router)
  render_routes.add_routes(edit router)
  router.health("/healthz", () => true)

  // These schedule a shot, which may have a render for every frame of every layer.
  router.with(http.Options { cpu: cpu_limit, memory: 1 << 30 }, group => {
    shot_routes.add_routes(edit group)
    recut_routes.add_routes(edit group)
    render_routes.add_supervisor_routes(edit group)

    // A time limit of their own makes these the long calls, which main limits.
    group.with(http.Options { time_limit: 30s }, farm => render_routes.add_farm_routes(edit farm))
  })
}

// The library's usual order of refusals, with one more. No POST reads its query, and ignoring a
// range or a limit that's put there would do more than the caller asked.
data NoQueryInPost {}

NoQueryInPost is http.Order<Text> {
  fn answer(self, edit arrived: http.Arrived<Text>, steps: http.OrderSteps<Text>) -> http.Response {
    arrived.require_path()
    route = arrived.require_route()
    if is_post_with_query(arrived.request()) {
      arrived.require_caller()
      fail error.bad_request("A POST takes no query parameters. Put them in its body.")
    }

    arrived.run(steps, route)
  }
}

fn is_post_with_query(request: http.Request) -> Bool {
  request.method == "POST" and request.target().cut('?').1 is some(query) and not query.is_empty()
}

// DATABASE_URL names the database.
fn main() {
  match Env.args() {
    [] => serve()
    [word] if word == "after-restore" => after_restore()
    else => fail config.invalid("arguments", "give none to serve, or just after-restore")
  }
}

fn open_database() -> db.Database {
  var opened = db.open_from_settings(db.all_read_committed())

  // Scheduling a large shot looks idle to Postgres. But so does a server that has crashed, whose
  // locks last this long, so the limit is little more than it has to be.
  opened.idle_transaction_timeout = cpu_limit + 5s
  postgres_version.check(opened)
  opened.migrate<database.Migrations>()
  opened
}

fn after_restore() {
  with Db = open_database() {
    next_id = db.transaction(tx => restores.skip_lost_ids(edit tx))
    Console.print("The next render will be {next_id}. You can start the server.")
  }
}

// HOSTS lists the names that the server answers to.
fn serve() {
  host = settings.host("HOST") else "127.0.0.1"
  port = settings.port("PORT") else 8080
  admin_token = Keys.get("ADMIN_TOKEN") else fail config.invalid("ADMIN_TOKEN", "it isn't set")
  if not keys.has_min_size(admin_token, 16) {
    fail config.invalid("ADMIN_TOKEN", "it's under 16 bytes, so it could be guessed")
  }

  // A transaction holds its connection while it waits for a sequence, and a whole farm may be
  // waiting. So the farm may use half of them, after the two that the pool keeps for itself.
  connections = (settings.int("SQL_POOL", 1) else 16) - 2
  http_config = http.Config {
    max_body: 256 * 1024,
    staff_role: Int(Role.supervisor),
    max_long_running: max(connections / 2, 1),
  }

  // Check the settings first, since a migration can't be undone.
  http_config.validate(host)

  opened = open_database()
  cores.each(config.core_count(port), _ => {
    with Db = opened {
      http.serve(
        host,
        port,
        http_config,
        request => accounts.sign_in(request, admin_token),
        http.json_errors,
        add_routes,
        order: NoQueryInPost {},
      )
    }
  })
}
