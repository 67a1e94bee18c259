// These tests run the real server beside an empty database, on a simulated network and clock.
import json
import sql
import tasks
import server/db { Schema }
import server/scenarios { Reply, TestClient, anonymous, as_user }
import server/test_db
import ./api_tests/support/older_builds { before_recorded_cuts }

with main

fn with_token(name: Str, token: Str) -> TestClient {
  as_user(name).with_header("authorization", "Bearer {token}")
}

fn admin() -> TestClient { with_token("admin", admin_token) }

// A fox is chased off by an owl, and there's dust while both are on screen.
const chase: Str = `
  {"name":"010","frame_count":100,"camera":{"name":"wide","version":1},
  "characters":[{"name":"fox","version":3,"frames":{"first":1,"last":60}},
    {"name":"owl","version":1,"frames":{"first":41,"last":100}}],
  "layers":[{"name":"beauty","seconds_per_frame":360},
    {"name":"dust","seconds_per_frame":90,"frames":{"first":41,"last":60}}]}
  `

// Starts with the chase as shot 1 of sequence 1.
fn with_chase(scene: fn()) {
  with_server(() => {
    expect admin().post("/sequences", `{"name":"forest"}`).status() == 201
    expect admin().post("/sequences/1/shots", chase).status() == 201
    scene()
  })
}

fn refusal(reply: Reply) -> Text { "{reply.status()} {reply.text_at("code")}" }

// ## The queue

// Returns a line for each range in a list of work.
fn listed(path: Str) -> List<Text> {
  reply = admin().get(path)
  List.filled_by(reply.int_at("items.size"), at => {
    (shot, layer) = (reply.text_at("items.{at}.shot"), reply.text_at("items.{at}.layer"))
    "{shot} {layer} {range_at(reply, "items.{at}.frames")} {reply.text_at("items.{at}.state")}"
  })
}

fn range_at(reply: Reply, path: Str) -> Text {
  "{reply.int_at("{path}.first")}-{reply.int_at("{path}.last")}"
}

// ## Recuts

const split_in_half: Str = `{"revision":1,"at":51,"name":"015"}`
const join_halves: Str = `{"revision":2,"next":{"id":2,"revision":1}}`

test "when two editors cut one shot at once, only one does" {
  with_chase(() => {
    statuses = tasks.map_index(2, at => {
      admin().post("/shots/1/split", split_in_half.replace("015", "01{at + 1}")).status()
    })

    expect statuses.sorted() == [200, 409]
    expect admin().get("/sequences/1").int_at("missing_frames") == 120
  })
}

fn start_render(wanted: Str = `{}`) -> Reply { admin().post("/renders", wanted) }

fn finish_render(id: Int) -> Reply {
  admin().post("/renders/{id}/finish", json.object().put("output", "r{id}.####.exr").finish())
}

fn cut_of(render: Reply) -> Text {
  (sequence, shot) = (render.int_at("sequence_id"), render.int_at("shot_id"))
  "sequence {sequence} shot {shot} revision {render.int_at("revision")} {range_at(render, "frames")}"
}

fn frames_body(first: Int, last: Int) -> Text {
  json.object().object("frames", json.object().put("first", first).put("last", last)).finish()
}

fn withdraw(id: Int, first: Int, last: Int) -> Reply {
  admin().post("/renders/{id}/withdraw", frames_body(first, last))
}

fn withdrawn(render: Reply) -> List<Text> {
  List.filled_by(render.int_at("withdrawn.size"), at => range_at(render, "withdrawn.{at}"))
}

fn used_in(render: Reply) -> List<Text> { places_at(render, "used_in") }

fn places_at(reply: Reply, path: Str) -> List<Text> {
  List.filled_by(reply.int_at("{path}.size"), at => {
    "shot {reply.int_at("{path}.{at}.shot_id")} {range_at(reply, "{path}.{at}.frames")}"
  })
}

fn work_left() -> Text {
  totals = admin().get("/sequences/1")
  "{totals.int_at("missing_frames")} frames, {totals.json_at("machine_hours")} hours"
}

// The chase, with a background that shows nobody, the fox's fur, and everyone's shadow.
const layered: Str = `
  {"name":"010","frame_count":100,"camera":{"name":"wide","version":1},
  "characters":[{"name":"fox","version":3,"frames":{"first":1,"last":60}},
    {"name":"owl","version":1,"frames":{"first":41,"last":100}}],
  "layers":[{"name":"bg","seconds_per_frame":1800,"shows":[]},
    {"name":"fur","seconds_per_frame":360,"shows":["fox"]},
    {"name":"shadow","seconds_per_frame":36}]}
  `

fn with_layered(scene: fn()) {
  with_server(() => {
    expect admin().post("/sequences", `{"name":"forest"}`).status() == 201
    expect admin().post("/sequences/1/shots", layered).status() == 201
    scene()
  })
}

// Returns a line for each range of a shot's layers, with its list if it has one.
fn layers_of(shot: Reply) -> List<Text> {
  List.filled_by(shot.int_at("layers.size"), at => {
    range = "{shot.text_at("layers.{at}.name")} {range_at(shot, "layers.{at}.frames")}"
    if not shot.json_at("layers.{at}").contains("shows") { return range }
    "{range} {shot.json_at("layers.{at}.shows").replace(`"`, "")}"
  })
}

// Returns a render's layer, frames and characters.
fn drawing(render: Reply) -> Text {
  path = "ingredients.characters"
  characters = List.filled_by(render.int_at("{path}.size"), at => {
    "{render.text_at("{path}.{at}.name")} {render.int_at("{path}.{at}.version")}"
  })

  "{render.text_at("layer")} {range_at(render, "frames")} [{characters.join(", ")}]"
}

// `names` is JSON.
fn shows_body(revision: Int, layer: Str, names: Str, range: (Int, Int)? = none) -> Text {
  frames = range.map(((first, last)) => ",\"frames\":\{\"first\":{first},\"last\":{last}}") else ""
  "\{\"revision\":{revision},\"layer\":\"{layer}\",\"shows\":{names}{frames}}"
}

// Sets a list in shot 1, whatever its revision is.
fn set_shows(layer: Str, names: Str, range: (Int, Int)? = none) -> Reply {
  revision = admin().get("/shots/1").int_at("revision")
  admin().post("/shots/1/shows", shows_body(revision, layer, names, range))
}

fn job_lines() -> List<Text> { listed("/jobs").map(job => job.replace(" queued", "")) }

fn cancel_render(id: Int) -> Reply { admin().post("/renders/{id}/cancel", "") }

// Starts a render, and returns its id and its frames.
fn take_frames(count: Int) -> Text {
  render = start_render(json.object().put("max_frames", count).finish())
  "#{render.int_at("id")} {range_at(render, "frames")}"
}

// In "5-9 finished #2 45-49", a shot's frames 5 to 9 are render 2's frames 45 to 49.
fn sources(shot_id: Int = 1) -> List<Text> {
  work = admin().get("/shots/{shot_id}/frames")
  List.filled_by(work.int_at("items.size"), at => {
    item = "items.{at}"
    range = "{range_at(work, "{item}.frames")} {work.text_at("{item}.state")}"
    if range.ends_with("queued") { return range }
    "{range} #{work.int_at("{item}.render_id")} {range_at(work, "{item}.render_frames")}"
  })
}

const background: Str = `
  {"name":"010","frame_count":100,"camera":{"name":"wide","version":1},
  "characters":[],"layers":[{"name":"bg","seconds_per_frame":360}]}
  `

// Render 1 took frames 1 to 40 of the background, and has been canceled.
fn with_quiet_machine(scene: fn()) {
  with_server(() => {
    _ = admin().post("/sequences", `{"name":"forest"}`)
    _ = admin().post("/sequences/1/shots", background)
    expect take_frames(40) == "#1 1-40"
    expect cancel_render(1).text_at("state") == "canceled"
    scene()
  })
}

const wing_note: Str = `{"revision":1,"frames":{"first":45,"last":55},"text":"The wing pops."}`

fn places_of_note() -> List<Text> {
  places_at(admin().get("/sequences/1/notes"), "items.0.now_on")
}

// ## Arguments

test "a misspelled after-restore is refused, and doesn't start a server" {
  with_server(autostart: false, () => {
    ran = scenarios.run_command(each("after_restore", "--after-restore", "after-restore now"))
    expect ran.exit_code == 2
    expect ran.stderr.contains("just after-restore")
  })
}

// ## Postgres's version

// This hides Postgres's own current_setting, if public comes first in the search path.
const version_stand_in: Sql = """
  create function public.current_setting(name text) returns text language sql as $$
    select pg_catalog.current_setting(replace(name, 'server_version_num', 'stand_in.version'))
  $$
  """

// The database has had these steps, and reports this version. The server hasn't been started.
fn with_postgres(version: Int, steps: [db.Step], scene: fn()) {
  options = "-c%20search_path%3Dpublic,pg_catalog%20-c%20stand_in.version%3D{version}"
  url = "DATABASE_URL={test_db.url}&options={options}"
  with_server(steps, inserts: [version_stand_in], settings: [url], autostart: false, scene)
}

test "the server refuses to start on Postgres 14" {
  with_postgres(140_012, [], () => {
    server = scenarios.start_command("")
    scenarios.wait(1m)
    expect server.exit_code() == 2
    expect server.stderr().contains("Postgres 15 or later")
  })
}

const table_names: Sql =
  "select relname from pg_class where relnamespace = 'public'::regnamespace order by 1"

test "no command changes a database that's older than 15, whether it's empty, old or up to date" {
  steps = each<[db.Step]>([], before_recorded_cuts, database.Migrations.steps)
  with_postgres(each(90_624, 149_999), steps, () => {
    before = (test_db.rows(table_names), test_db.read_rows())
    program = scenarios.start_command(each("", "after-restore"))
    scenarios.wait(1m)
    expect (test_db.rows(table_names), test_db.read_rows()) == before
    expect program.exit_code() == 2
    expect program.stderr().contains("Postgres 15 or later")
  })
}

test "the server starts on Postgres 15 or later, and waits for one that can't be reached" {
  with_postgres(each(150_000, 180_001), database.Migrations.steps, () => {
    scenarios.set_peer("sql", each(:down, :stall, :drop))
    scenarios.start([])
    scenarios.wait(10m)
    scenarios.set_peer("sql", :ok)
    expect scenarios.becomes_true(1m, () => admin().get("/jobs").end is :status(200))
  })
}

// ## Races, failures and roles

const readable_paths: List<Text> = [
  "/jobs", "/sequences", "/sequences/1", "/sequences/1/shots", "/sequences/1/missing",
  "/sequences/1/notes", "/shots/1", "/shots/1/frames", "/shots/1/notes", "/renders/1",
]

test "machines that ask at once get different frames, even from the next sequence" {
  with_chase(() => {
    _ = admin().post("/sequences", `{"name":"feast"}`)
    _ = admin().post("/sequences/2/shots", chase.replace("010", "020"))
    given = tasks.map_index(5, _ => {
      render = start_render(`{"layer":"beauty"}`)
      "{render.text_at("shot")} {range_at(render, "frames")}"
    })

    expect given.sorted() == ["010 1-40", "010 41-60", "010 61-100", "020 1-40", "020 41-60"]
  })
}

test "a render that finishes while its shot is being joined isn't lost" {
  with_chase(() => {
    _ = admin().post("/shots/1/split", split_in_half)
    _ = start_render(`{"shot_id":2}`)
    joiner = each(0, 1)
    replies = tasks.map_index(2, at => {
      if at == joiner { admin().post("/shots/1/join", join_halves) } else { finish_render(1) }
    })

    expect replies.all(reply => reply.status() == 200)
    expect listed("/shots/1/frames") == [
      "010 beauty 1-50 queued",
      "010 beauty 51-60 finished",
      "010 beauty 61-100 queued",
      "010 dust 41-60 queued",
    ]
  })
}

// Sends two requests at once, with each of them in turn setting off first, and their tasks in many
// orders.
fn race(one: (Str, Str), other: (Str, Str)) -> (Reply, Reply) {
  is_swapped = each(false, true)
  requests = if is_swapped { [other, one] } else { [one, other] }
  replies = simulate(only: [], () => {
    tasks.map_index(2, at => admin().post(requests[at].0, requests[at].1))
  })

  if is_swapped { (replies[1], replies[0]) } else { (replies[0], replies[1]) }
}

test "a note that's written during a trim is on its own pictures, or is refused" {
  with_chase(() => {
    trim = `{"revision":1,"keep":{"first":41,"last":100}}`
    (noted, trimmed) = race(("/shots/1/notes", wing_note), ("/shots/1/trim", trim))
    expect trimmed.status() == 200
    if noted.status() == 201 {
      expect places_of_note() == ["shot 1 5-15"]
    } else {
      expect refusal(noted) == "409 stale_revision"
      expect admin().get("/sequences/1/notes").int_at("items.size") == 0
    }
  })
}

test "a render that's finished and canceled at once ends up finished, and its frames follow" {
  with_chase(() => {
    _ = start_render()
    (finished, canceled) = race(("/renders/1/finish", `{"output":"r1"}`), ("/renders/1/cancel", ""))
    expect finished.status() == 200
    if canceled.status() != 200 { expect refusal(canceled) == "409 already_finished" }
    expect admin().get("/renders/1").text_at("state") == "finished"
    expect listed("/shots/1/frames")[0] == "010 beauty 1-40 finished"
  })
}

test "a render that starts during a change of version counts only if it has the new one" {
  with_chase(() => {
    newer_fox = `{"revision":1,"versions":{"characters":{"fox":4}}}`
    (render, revised) = race(("/renders", `{}`), ("/shots/1/versions", newer_fox))
    expect (render.status(), revised.status()) == (201, 200)
    is_new = render.int_at("ingredients.characters.0.version") == 4
    expect listed("/shots/1/frames")[0]
      == if is_new { "010 beauty 1-40 rendering" } else { "010 beauty 1-100 queued" }
  })
}

test "a render that starts during a trim shows the revision that its frames are numbered in" {
  with_chase(() => {
    trim = `{"revision":1,"keep":{"first":11,"last":100}}`
    (render, trimmed) = race(("/renders", `{}`), ("/shots/1/trim", trim))
    expect trimmed.status() == 200
    expect cut_of(render) is "sequence 1 shot 1 revision 1 1-40"
      | "sequence 1 shot 1 revision 2 1-30"
    expect listed("/shots/1/frames")[0] == "010 beauty 1-30 rendering"
  })
}

test "a render that starts as its layer gets a new list counts only if it fits that list" {
  with_layered(() => {
    (render, shot) = race(("/renders", `{}`), ("/shots/1/shows", shows_body(1, "bg", `["owl"]`)))
    expect (render.status(), shot.status()) == (201, 200)
    expect drawing(render)
      == if render.int_at("revision") == 1 { "bg 1-100 []" } else { "bg 1-40 []" }
    expect listed("/shots/1/frames")[..2] == ["010 bg 1-40 rendering", "010 bg 41-100 queued"]
  })
}

test "a list that's set during a trim is on its own pictures, and one of the two is refused" {
  with_layered(() => {
    trim = `{"revision":1,"keep":{"first":41,"last":100}}`
    list = shows_body(1, "bg", `["fox"]`, (1, 50))
    (shot, trimmed) = race(("/shots/1/shows", list), ("/shots/1/trim", trim))
    layers = layers_of(admin().get("/shots/1"))
    if shot.status() == 200 {
      expect refusal(trimmed) == "409 stale_revision"
      expect layers == ["bg 1-50 [fox]", "bg 51-100 []", "fur 1-100 [fox]", "shadow 1-100"]
    } else {
      expect (refusal(shot), trimmed.status()) == ("409 stale_revision", 200)
      expect layers == ["bg 1-60 []", "fur 1-60 [fox]", "shadow 1-60"]
    }
  })
}

test "frames that are withdrawn as their layer goes back to their list stay out" {
  with_layered(() => {
    _ = finish_render(start_render().int_at("id"))
    _ = set_shows("bg", "null")
    back = shows_body(2, "bg", "[]")
    (bad, shot) = race(("/renders/1/withdraw", frames_body(53, 54)), ("/shots/1/shows", back))
    expect (bad.status(), shot.status()) == (200, 200)
    expect job_lines() == ["010 bg 53-54", "010 fur 1-100", "010 shadow 1-100"]
  })
}

// Render 1 has finished all of the dust, which is 41-50 of shot 1 and 1-10 of shot 2.
fn with_dust_in_two_shots(scene: fn()) {
  with_chase(() => {
    _ = finish_render(start_render(`{"layer":"dust"}`).int_at("id"))
    _ = admin().post("/shots/1/split", split_in_half)
    scene()
  })
}

fn dust_jobs() -> List<Text> {
  listed("/jobs").filter(job => job.contains("dust")).map(job => job.replace(" queued", ""))
}

test "frames that are withdrawn during a recut are queued once, wherever it puts them" {
  with_dust_in_two_shots(() => {
    (path, body, jobs, places) = each(
      ("/shots/1/join", join_halves, "010 dust 49-54", "shot 1 41-48, shot 1 55-60"),
      (
        "/shots/2/split",
        `{"revision":1,"at":3,"name":"017"}`,
        "010 dust 49-50, 015 dust 1-2, 017 dust 1-2",
        "shot 1 41-48, shot 3 3-8",
      ),
      (
        "/shots/2/trim",
        `{"revision":1,"keep":{"first":3,"last":50}}`,
        "010 dust 49-50, 015 dust 1-2",
        "shot 1 41-48, shot 2 3-8",
      ),
    )

    (bad, recut) = race(("/renders/1/withdraw", frames_body(49, 54)), (path, body))
    expect (bad.status(), recut.status()) == (200, 200)
    expect dust_jobs().join(", ") == jobs
    expect used_in(admin().get("/renders/1")).join(", ") == places
  })
}

test "frames that are withdrawn as their shot goes back to their version stay out" {
  with_dust_in_two_shots(() => {
    _ = admin().post("/shots/2/versions", `{"revision":1,"versions":{"characters":{"fox":4}}}`)
    back = `{"revision":2,"versions":{"characters":{"fox":3}}}`
    (bad, revised) = race(("/renders/1/withdraw", frames_body(53, 54)), ("/shots/2/versions", back))
    expect (bad.status(), revised.status()) == (200, 200)
    expect dust_jobs() == ["015 dust 3-4"]
  })
}

test "two withdrawals at once both count" {
  with_dust_in_two_shots(() => {
    path = "/renders/1/withdraw"
    (one, other) = race((path, frames_body(45, 51)), (path, frames_body(50, 55)))
    expect (one.status(), other.status()) == (200, 200)
    expect withdrawn(admin().get("/renders/1")) == ["45-55"]
    expect dust_jobs() == ["010 dust 45-50", "015 dust 1-5"]
  })
}

test "a render that's withdrawn as it finishes is queued again, unless the withdrawal is refused" {
  with_chase(() => {
    _ = start_render()
    (bad, finished) = race(("/renders/1/withdraw", `{}`), ("/renders/1/finish", `{"output":"r1"}`))
    expect finished.status() == 200
    if bad.status() == 200 {
      expect listed("/shots/1/frames")[0] == "010 beauty 1-100 queued"
    } else {
      expect refusal(bad) == "409 not_finished"
      expect listed("/shots/1/frames")[0] == "010 beauty 1-40 finished"
    }
  })
}

test "of two renders of the same frames that finish at once, one gets them and keeps them" {
  with_quiet_machine(() => {
    expect take_frames(40) == "#2 1-40"
    body = `{"output":"r"}`
    (late, other) = race(("/renders/1/finish", body), ("/renders/2/finish", body))
    expect (late.status(), other.status()) == (200, 200)
    expect used_in(late) + used_in(other) == ["shot 1 1-40"]
    winner = if used_in(late).is_empty() { 2 } else { 1 }
    expect sources() == ["1-40 finished #{winner} 1-40", "41-100 queued"]
  })
}

test "a render that starts during a late finish keeps only the frames that are still missing" {
  with_quiet_machine(() => {
    (late, render) = race(("/renders/1/finish", `{"output":"r1"}`), ("/renders", `{}`))
    expect (late.status(), render.status()) == (200, 201)
    expect sources() == ["1-40 finished #1 1-40", "41-100 rendering #2 41-100"]
  })
}

test "a late finish during a split lands in both halves" {
  with_quiet_machine(() => {
    split = `{"revision":1,"at":21,"name":"015"}`
    (late, halves) = race(("/renders/1/finish", `{"output":"r1"}`), ("/shots/1/split", split))
    expect (late.status(), halves.status()) == (200, 200)
    expect sources(1) == ["1-20 finished #1 1-20"]
    expect sources(2) == ["1-20 finished #1 21-40", "21-80 queued"]
  })
}

test "frames that are withdrawn as their render is finished late stay out, whichever comes first" {
  with_quiet_machine(() => {
    finish = `{"output":"r1"}`
    (bad, late) = race(("/renders/1/withdraw", frames_body(11, 40)), ("/renders/1/finish", finish))
    expect (bad.status(), late.status()) == (200, 200)
    expect sources() == ["1-10 finished #1 1-10", "11-100 queued"]
  })
}

test "a canceled render's frames that are withdrawn during a split stay out of both halves" {
  with_quiet_machine(() => {
    split = `{"revision":1,"at":21,"name":"015"}`
    (bad, halves) = race(("/renders/1/withdraw", frames_body(11, 30)), ("/shots/1/split", split))
    expect (bad.status(), halves.status()) == (200, 200)
    expect used_in(finish_render(1)) == ["shot 1 1-10", "shot 2 11-20"]
  })
}

// Runs `f` while sequence 1 is locked, as it is all through a long recut.
fn with_sequence_locked(f: fn()) {
  var patient = test_db.of_scene()
  patient.idle_transaction_timeout = none
  with db.Pool = db.new_pool(), db.Db = patient {
    db.transaction_no_retry(tx => {
      expect tx.execute_one<Int>("select id from sequence where id = 1 for update") == 1
      f()
    })
  }
}

// The machines send a request that has to wait for a recut, and `meanwhile` mustn't wait with them.
// Returns the statuses that the machines get in the end.
fn while_machines_wait(count: Int, path: Str, body: Str, meanwhile: fn()) -> List<Int> {
  (_, statuses) = tasks.all(
    () => with_sequence_locked(() => {
      _ = tasks.sleep(2s)
      began = Clock.monotonic()
      meanwhile()
      expect Clock.monotonic() - began < 1s
    }),
    () => {
      _ = tasks.sleep(1s)
      tasks.map_index(count, _ => admin().post(path, body).status())
    },
  )

  statuses
}

test "a supervisor sees the totals while machines wait for a recut" {
  with_chase(() => {
    statuses = while_machines_wait(20, "/renders", `{"max_frames":1}`, () => {
      expect admin().get("/sequences/1").int_at("missing_frames") == 120
    })

    expect statuses == List.filled(20, 201)
  })
}

// The larger farm is more than the requests that a server runs at once.
test "however many machines wait, people can read anything and change other sequences" {
  set_time_limit(5m)
  with_chase(() => {
    _ = admin().post("/sequences", `{"name":"feast"}`)
    _ = admin().post("/sequences/2/shots", chase)
    _ = start_render()
    _ = finish_render(start_render(`{"shot_id":2}`).int_at("id"))
    count = each(20, 600)
    (path, body, successes, refused) = each(
      ("/renders", `{"shot_id":1}`, 3, 404),
      ("/renders/1/finish", `{"output":"r1"}`, 1, 409),
      ("/renders/1/cancel", "", 1, 409),
    )

    statuses = while_machines_wait(count, path, body, () => {
      for readable in readable_paths { expect admin().get(readable).status() == 200 }
      expect admin().post("/shots/2/notes", wing_note).status() == 201
      expect admin().post("/shots/2/split", split_in_half).status() == 200
      expect withdraw(2, 1, 1).status() == 200
    })

    expect statuses.count(status => status is 200 | 201) == successes
    expect statuses.count(status => status == refused) == count - successes
  })
}

test "whatever fails, a retried join and finish each happen once, and lose nothing" {
  set_time_limit(5m)
  with_chase(() => {
    _ = admin().post("/shots/1/notes", wing_note)
    _ = admin().post("/shots/1/split", split_in_half)
    _ = start_render(`{"shot_id":2}`)
    editor = admin().with_header("idempotency-key", "join")
    farm = admin().with_header("idempotency-key", "finish")
    simulate(() => {
      _ = editor.post("/shots/1/join", join_halves)
      _ = farm.post("/renders/1/finish", `{"output":"r1"}`)
    })

    expect editor.post("/shots/1/join", join_halves).int_at("revision") == 3
    expect farm.post("/renders/1/finish", `{"output":"r1"}`).status() == 200
    expect places_of_note() == ["shot 1 45-55"]
    expect listed("/shots/1/frames") == [
      "010 beauty 1-50 queued",
      "010 beauty 51-60 finished",
      "010 beauty 61-100 queued",
      "010 dust 41-60 queued",
    ]
  })
}

test "whatever fails, a retried start and split each happen once" {
  set_time_limit(5m)
  with_chase(() => {
    farm = admin().with_header("idempotency-key", "start")
    editor = admin().with_header("idempotency-key", "split")
    simulate(() => {
      _ = farm.post("/renders", `{}`)
      _ = editor.post("/shots/1/split", split_in_half)
    })

    expect farm.post("/renders", `{}`).status() == 201
    expect editor.post("/shots/1/split", split_in_half).status() == 200
    expect listed("/sequences/1/missing") == [
      "010 beauty 1-40 rendering",
      "010 beauty 41-50 queued",
      "010 dust 41-50 queued",
      "015 beauty 1-50 queued",
      "015 dust 1-10 queued",
    ]
  })
}

test "whatever fails, a withdrawal reaches both of its shots or neither, and can be sent again" {
  set_time_limit(5m)
  with_dust_in_two_shots(() => {
    simulate(() => { _ = withdraw(1, 49, 54) })

    jobs: List<Text> = ["010 dust 49-50", "015 dust 1-4"]
    was_saved = not withdrawn(admin().get("/renders/1")).is_empty()
    if was_saved { expect dust_jobs() == jobs } else { expect dust_jobs().is_empty() }

    expect withdrawn(withdraw(1, 49, 54)) == ["49-54"]
    expect dust_jobs() == jobs
  })
}

test "whatever fails, a late finish reaches both of its shots or neither, and happens once" {
  set_time_limit(5m)
  with_quiet_machine(() => {
    _ = admin().post("/shots/1/split", `{"revision":1,"at":21,"name":"015"}`)
    farm = admin().with_header("idempotency-key", "finish")
    simulate(() => { _ = farm.post("/renders/1/finish", `{"output":"r1"}`) })

    was_saved = admin().get("/renders/1").text_at("state") == "finished"
    expect job_lines().join(", ")
      == if was_saved { "015 bg 21-80" } else { "010 bg 1-20, 015 bg 1-80" }

    expect farm.post("/renders/1/finish", `{"output":"r1"}`).status() == 200
    expect job_lines() == ["015 bg 21-80"]
  })
}

// Postgres never hears of the crash, and ends the split's transaction only because it's idle.
// Several statements are tried, since a change to either route renumbers them.
test "a retry outwaits the locks of a server that crashed behind a stalled connection" {
  with_chase(() => {
    farm = admin().with_header("idempotency-key", "start")
    editor = admin().with_header("idempotency-key", "split")
    statement = each(39..48)
    simulate(replay: "stalled(sql_request, {statement}), crash(Net.connect, 3)", () => {
      _ = farm.post("/renders", `{}`)
      _ = editor.post("/shots/1/split", split_in_half)
    })

    expect farm.post("/renders", `{}`).status() == 201
    expect editor.post("/shots/1/split", split_in_half).status() == 200
  })
}
