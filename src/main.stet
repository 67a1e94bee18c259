// A tracker that recuts animation shots and keeps their rendered frames. Any number of copies can
// share the database. NOTES.md lists the rules that must always hold.

import cores
import keys
import settings
import server/config
import server/db { Db }
import server/http
import ./access { Role }
import ./accounts
import ./connections
import ./post_queries { NoQueryInPost }
import ./restores
import ./routes

fn main() {
  match Env.args() {
    [] => serve()
    [word] if word == "after-restore" => after_restore()
    else => fail config.invalid("arguments", "give none to serve, or just after-restore")
  }
}

fn after_restore() {
  with Db = connections.open() {
    next_id = db.transaction(tx => restores.skip_lost_ids(edit tx))
    Console.print("The next render will be {next_id}. You can start the server.")
  }
}

// HOSTS lists the names that the server answers to.
fn serve() {
  host = settings.host("HOST") else "127.0.0.1"
  port = settings.port("PORT") else 8080
  admin_token = Keys.get("ADMIN_TOKEN") else fail config.invalid("ADMIN_TOKEN", "it isn't set")
  if not keys.has_min_size(admin_token, 16) {
    fail config.invalid("ADMIN_TOKEN", "it's under 16 bytes, so it could be guessed")
  }

  http_config = http.Config {
    max_body: 256 * 1024,
    staff_role: Int(Role.supervisor),
    max_long_running: connections.farm_share(),
  }

  // Check the settings first, since a migration can't be undone.
  http_config.validate(host)

  opened = connections.open()
  cores.each(config.core_count(port), _ => {
    with Db = opened {
      http.serve(
        host,
        port,
        http_config,
        request => accounts.sign_in(request, admin_token),
        http.json_errors,
        routes.add_all,
        order: NoQueryInPost {},
      )
    }
  })
}
