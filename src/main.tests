// These tests run the real server beside an empty database, on a simulated network and clock.
import json
import sql
import tasks
import server/db { Schema }
import server/scenarios { Reply, TestClient, anonymous, as_user }
import server/test_db
import ./api_tests/support/older_builds { before_recorded_cuts }

with main

fn with_token(name: Str, token: Str) -> TestClient {
  as_user(name).with_header("authorization", "Bearer {token}")
}

fn admin() -> TestClient { with_token("admin", admin_token) }

// A fox is chased off by an owl, and there's dust while both are on screen.
const chase: Str = `
  {"name":"010","frame_count":100,"camera":{"name":"wide","version":1},
  "characters":[{"name":"fox","version":3,"frames":{"first":1,"last":60}},
    {"name":"owl","version":1,"frames":{"first":41,"last":100}}],
  "layers":[{"name":"beauty","seconds_per_frame":360},
    {"name":"dust","seconds_per_frame":90,"frames":{"first":41,"last":60}}]}
  `

// Starts with the chase as shot 1 of sequence 1.
fn with_chase(scene: fn()) {
  with_server(() => {
    expect admin().post("/sequences", `{"name":"forest"}`).status() == 201
    expect admin().post("/sequences/1/shots", chase).status() == 201
    scene()
  })
}

fn refusal(reply: Reply) -> Text { "{reply.status()} {reply.text_at("code")}" }

// ## The queue

// Returns a line for each range in a list of work.
fn listed(path: Str) -> List<Text> {
  reply = admin().get(path)
  List.filled_by(reply.int_at("items.size"), at => {
    (shot, layer) = (reply.text_at("items.{at}.shot"), reply.text_at("items.{at}.layer"))
    "{shot} {layer} {range_at(reply, "items.{at}.frames")} {reply.text_at("items.{at}.state")}"
  })
}

fn range_at(reply: Reply, path: Str) -> Text {
  "{reply.int_at("{path}.first")}-{reply.int_at("{path}.last")}"
}

// ## Recuts

const split_in_half: Str = `{"revision":1,"at":51,"name":"015"}`
const join_halves: Str = `{"revision":2,"next":{"id":2,"revision":1}}`

fn start_render(wanted: Str = `{}`) -> Reply { admin().post("/renders", wanted) }

fn finish_render(id: Int) -> Reply {
  admin().post("/renders/{id}/finish", json.object().put("output", "r{id}.####.exr").finish())
}

fn frames_body(first: Int, last: Int) -> Text {
  json.object().object("frames", json.object().put("first", first).put("last", last)).finish()
}

fn withdraw(id: Int, first: Int, last: Int) -> Reply {
  admin().post("/renders/{id}/withdraw", frames_body(first, last))
}

fn withdrawn(render: Reply) -> List<Text> {
  List.filled_by(render.int_at("withdrawn.size"), at => range_at(render, "withdrawn.{at}"))
}

fn places_at(reply: Reply, path: Str) -> List<Text> {
  List.filled_by(reply.int_at("{path}.size"), at => {
    "shot {reply.int_at("{path}.{at}.shot_id")} {range_at(reply, "{path}.{at}.frames")}"
  })
}

fn work_left() -> Text {
  totals = admin().get("/sequences/1")
  "{totals.int_at("missing_frames")} frames, {totals.json_at("machine_hours")} hours"
}

fn job_lines() -> List<Text> { listed("/jobs").map(job => job.replace(" queued", "")) }

fn cancel_render(id: Int) -> Reply { admin().post("/renders/{id}/cancel", "") }

// Starts a render, and returns its id and its frames.
fn take_frames(count: Int) -> Text {
  render = start_render(json.object().put("max_frames", count).finish())
  "#{render.int_at("id")} {range_at(render, "frames")}"
}

const background: Str = `
  {"name":"010","frame_count":100,"camera":{"name":"wide","version":1},
  "characters":[],"layers":[{"name":"bg","seconds_per_frame":360}]}
  `

// Render 1 took frames 1 to 40 of the background, and has been canceled.
fn with_quiet_machine(scene: fn()) {
  with_server(() => {
    _ = admin().post("/sequences", `{"name":"forest"}`)
    _ = admin().post("/sequences/1/shots", background)
    expect take_frames(40) == "#1 1-40"
    expect cancel_render(1).text_at("state") == "canceled"
    scene()
  })
}

const wing_note: Str = `{"revision":1,"frames":{"first":45,"last":55},"text":"The wing pops."}`

fn places_of_note() -> List<Text> {
  places_at(admin().get("/sequences/1/notes"), "items.0.now_on")
}

// ## Arguments

test "a misspelled after-restore is refused, and doesn't start a server" {
  with_server(autostart: false, () => {
    ran = scenarios.run_command(each("after_restore", "--after-restore", "after-restore now"))
    expect ran.exit_code == 2
    expect ran.stderr.contains("just after-restore")
  })
}

// ## Postgres's version

// This hides Postgres's own current_setting, if public comes first in the search path.
const version_stand_in: Sql = """
  create function public.current_setting(name text) returns text language sql as $$
    select pg_catalog.current_setting(replace(name, 'server_version_num', 'stand_in.version'))
  $$
  """

// The database has had these steps, and reports this version. The server hasn't been started.
fn with_postgres(version: Int, steps: [db.Step], scene: fn()) {
  options = "-c%20search_path%3Dpublic,pg_catalog%20-c%20stand_in.version%3D{version}"
  url = "DATABASE_URL={test_db.url}&options={options}"
  with_server(steps, inserts: [version_stand_in], settings: [url], autostart: false, scene)
}

test "the server refuses to start on Postgres 14" {
  with_postgres(140_012, [], () => {
    server = scenarios.start_command("")
    scenarios.wait(1m)
    expect server.exit_code() == 2
    expect server.stderr().contains("Postgres 15 or later")
  })
}

const table_names: Sql =
  "select relname from pg_class where relnamespace = 'public'::regnamespace order by 1"

test "no command changes a database that's older than 15, whether it's empty, old or up to date" {
  steps = each<[db.Step]>([], before_recorded_cuts, database.Migrations.steps)
  with_postgres(each(90_624, 149_999), steps, () => {
    before = (test_db.rows(table_names), test_db.read_rows())
    program = scenarios.start_command(each("", "after-restore"))
    scenarios.wait(1m)
    expect (test_db.rows(table_names), test_db.read_rows()) == before
    expect program.exit_code() == 2
    expect program.stderr().contains("Postgres 15 or later")
  })
}

test "the server starts on Postgres 15 or later, and waits for one that can't be reached" {
  with_postgres(each(150_000, 180_001), database.Migrations.steps, () => {
    scenarios.set_peer("sql", each(:down, :stall, :drop))
    scenarios.start([])
    scenarios.wait(10m)
    scenarios.set_peer("sql", :ok)
    expect scenarios.becomes_true(1m, () => admin().get("/jobs").end is :status(200))
  })
}

// ## Races, failures and roles

const readable_paths: List<Text> = [
  "/jobs", "/sequences", "/sequences/1", "/sequences/1/shots", "/sequences/1/missing",
  "/sequences/1/notes", "/shots/1", "/shots/1/frames", "/shots/1/notes", "/renders/1",
]

// Render 1 has finished all of the dust, which is 41-50 of shot 1 and 1-10 of shot 2.
fn with_dust_in_two_shots(scene: fn()) {
  with_chase(() => {
    _ = finish_render(start_render(`{"layer":"dust"}`).int_at("id"))
    _ = admin().post("/shots/1/split", split_in_half)
    scene()
  })
}

fn dust_jobs() -> List<Text> {
  listed("/jobs").filter(job => job.contains("dust")).map(job => job.replace(" queued", ""))
}

// Runs `f` while sequence 1 is locked, as it is all through a long recut.
fn with_sequence_locked(f: fn()) {
  var patient = test_db.of_scene()
  patient.idle_transaction_timeout = none
  with db.Pool = db.new_pool(), db.Db = patient {
    db.transaction_no_retry(tx => {
      expect tx.execute_one<Int>("select id from sequence where id = 1 for update") == 1
      f()
    })
  }
}

// The machines send a request that has to wait for a recut, and `meanwhile` mustn't wait with them.
// Returns the statuses that the machines get in the end.
fn while_machines_wait(count: Int, path: Str, body: Str, meanwhile: fn()) -> List<Int> {
  (_, statuses) = tasks.all(
    () => with_sequence_locked(() => {
      _ = tasks.sleep(2s)
      began = Clock.monotonic()
      meanwhile()
      expect Clock.monotonic() - began < 1s
    }),
    () => {
      _ = tasks.sleep(1s)
      tasks.map_index(count, _ => admin().post(path, body).status())
    },
  )

  statuses
}

test "a supervisor sees the totals while machines wait for a recut" {
  with_chase(() => {
    statuses = while_machines_wait(20, "/renders", `{"max_frames":1}`, () => {
      expect admin().get("/sequences/1").int_at("missing_frames") == 120
    })

    expect statuses == List.filled(20, 201)
  })
}

// The larger farm is more than the requests that a server runs at once.
test "however many machines wait, people can read anything and change other sequences" {
  set_time_limit(5m)
  with_chase(() => {
    _ = admin().post("/sequences", `{"name":"feast"}`)
    _ = admin().post("/sequences/2/shots", chase)
    _ = start_render()
    _ = finish_render(start_render(`{"shot_id":2}`).int_at("id"))
    count = each(20, 600)
    (path, body, successes, refused) = each(
      ("/renders", `{"shot_id":1}`, 3, 404),
      ("/renders/1/finish", `{"output":"r1"}`, 1, 409),
      ("/renders/1/cancel", "", 1, 409),
    )

    statuses = while_machines_wait(count, path, body, () => {
      for readable in readable_paths { expect admin().get(readable).status() == 200 }
      expect admin().post("/shots/2/notes", wing_note).status() == 201
      expect admin().post("/shots/2/split", split_in_half).status() == 200
      expect withdraw(2, 1, 1).status() == 200
    })

    expect statuses.count(status => status is 200 | 201) == successes
    expect statuses.count(status => status == refused) == count - successes
  })
}

test "whatever fails, a retried join and finish each happen once, and lose nothing" {
  set_time_limit(5m)
  with_chase(() => {
    _ = admin().post("/shots/1/notes", wing_note)
    _ = admin().post("/shots/1/split", split_in_half)
    _ = start_render(`{"shot_id":2}`)
    editor = admin().with_header("idempotency-key", "join")
    farm = admin().with_header("idempotency-key", "finish")
    simulate(() => {
      _ = editor.post("/shots/1/join", join_halves)
      _ = farm.post("/renders/1/finish", `{"output":"r1"}`)
    })

    expect editor.post("/shots/1/join", join_halves).int_at("revision") == 3
    expect farm.post("/renders/1/finish", `{"output":"r1"}`).status() == 200
    expect places_of_note() == ["shot 1 45-55"]
    expect listed("/shots/1/frames") == [
      "010 beauty 1-50 queued",
      "010 beauty 51-60 finished",
      "010 beauty 61-100 queued",
      "010 dust 41-60 queued",
    ]
  })
}

test "whatever fails, a retried start and split each happen once" {
  set_time_limit(5m)
  with_chase(() => {
    farm = admin().with_header("idempotency-key", "start")
    editor = admin().with_header("idempotency-key", "split")
    simulate(() => {
      _ = farm.post("/renders", `{}`)
      _ = editor.post("/shots/1/split", split_in_half)
    })

    expect farm.post("/renders", `{}`).status() == 201
    expect editor.post("/shots/1/split", split_in_half).status() == 200
    expect listed("/sequences/1/missing") == [
      "010 beauty 1-40 rendering",
      "010 beauty 41-50 queued",
      "010 dust 41-50 queued",
      "015 beauty 1-50 queued",
      "015 dust 1-10 queued",
    ]
  })
}

test "whatever fails, a withdrawal reaches both of its shots or neither, and can be sent again" {
  set_time_limit(5m)
  with_dust_in_two_shots(() => {
    simulate(() => { _ = withdraw(1, 49, 54) })

    jobs: List<Text> = ["010 dust 49-50", "015 dust 1-4"]
    was_saved = not withdrawn(admin().get("/renders/1")).is_empty()
    if was_saved { expect dust_jobs() == jobs } else { expect dust_jobs().is_empty() }

    expect withdrawn(withdraw(1, 49, 54)) == ["49-54"]
    expect dust_jobs() == jobs
  })
}

test "whatever fails, a late finish reaches both of its shots or neither, and happens once" {
  set_time_limit(5m)
  with_quiet_machine(() => {
    _ = admin().post("/shots/1/split", `{"revision":1,"at":21,"name":"015"}`)
    farm = admin().with_header("idempotency-key", "finish")
    simulate(() => { _ = farm.post("/renders/1/finish", `{"output":"r1"}`) })

    was_saved = admin().get("/renders/1").text_at("state") == "finished"
    expect job_lines().join(", ")
      == if was_saved { "015 bg 21-80" } else { "010 bg 1-20, 015 bg 1-80" }

    expect farm.post("/renders/1/finish", `{"output":"r1"}`).status() == 200
    expect job_lines() == ["015 bg 21-80"]
  })
}

// Postgres never hears of the crash, and ends the split's transaction only because it's idle.
// Several statements are tried, since a change to either route renumbers them.
test "a retry outwaits the locks of a server that crashed behind a stalled connection" {
  with_chase(() => {
    farm = admin().with_header("idempotency-key", "start")
    editor = admin().with_header("idempotency-key", "split")
    statement = each(39..48)
    simulate(replay: "stalled(sql_request, {statement}), crash(Net.connect, 3)", () => {
      _ = farm.post("/renders", `{}`)
      _ = editor.post("/shots/1/split", split_in_half)
    })

    expect farm.post("/renders", `{}`).status() == 201
    expect editor.post("/shots/1/split", split_in_half).status() == 200
  })
}
