// The command after-restore. The scripts in test/ run it on real backups.
import server/scenarios { anonymous }
import /src/main { with_server }
import ./support/client { admin }
import ./support/older_builds { before_recorded_cuts, earlier_work }
import ./support/replies { used_in }
import ./support/setups { chase, with_shots }

with main

fn start_server() {
  scenarios.start([])
  expect scenarios.becomes_true(10s, () => anonymous().get("/healthz").end is :status(200))
}

test "after-restore works on a backup from an older build, whose renders keep their ids" {
  with_server(before_recorded_cuts, inserts: [earlier_work], autostart: false, () => {
    ran = scenarios.run_command("after-restore")
    expect ran.exit_code == 0

    start_server()
    expect admin().cancel(1).status() == 200
    id = admin().start().int_at("id")
    expect id > 10.pow(15)
    expect ran.stdout == "The next render will be {id}. You can start the server.\n"
    expect used_in(admin().finish(id)) == ["shot 1 1-10"]
    expect used_in(admin().withdraw(id, (1, 5))) == ["shot 1 6-10"]
  })
}

fn run_after_restore() -> scenarios.CommandResult {
  scenarios.send_sigterm()
  ran = scenarios.run_command("after-restore")
  start_server()
  ran
}

test "after-restore fails if the clock has gone back, or would give one of 2^53" {
  with_shots([chase], () => {
    expect run_after_restore().exit_code == 0
    id = admin().start().int_at("id")

    (wrong_by, reason) = each((-1h, "clock is behind"), (24h * 365 * 230, "a value is invalid"))
    scenarios.move_clock(wrong_by)
    ran = run_after_restore()
    expect ran.exit_code == 1
    expect ran.stderr.contains(reason)
    expect admin().start().int_at("id") == id + 2  // The command used one up.
  })
}
