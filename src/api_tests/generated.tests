// Runs of generated requests, which are compared with the model or searched for a panic.
import server/access_test { Customer }
import server/request_search
import /src/film_strip
import /src/main { with_server }
import ./support/client { add_account, admin, shot }
import ./support/setups { chase }

with main

// ## Against the model

const model_steps = 66

test "the server agrees with a strip of pictures after every step" (seed: u64) {
  set_time_limit(5m)
  with_server(() => {
    var model = film_strip.Model(admin().http, seed)
    for _ in 0..model_steps {
      model.step()
      model.compare()
    }
  })
}

test "a paged reply's pages have each item once, unless it changes between them" (seed: u64) {
  set_time_limit(5m)
  with_server(() => {
    var model = film_strip.Model(admin().http, seed)
    for _ in 0..30 { model.step_between_pages() }
  })
}

// A change to the model's odds could otherwise leave it agreeing about very little.
test "the model's steps reach every kind of edit and refusal" {
  set_time_limit(5m)
  var outcomes = Set<Text>()
  for seed in 0..40 {
    with_server(() => {
      var model = film_strip.Model(admin().http, u64(seed))
      for _ in 0..model_steps { model.step() }
      outcomes.add_all(model.outcomes)
    })
  }

  expect outcomes.keys().sorted() == [
    "cancel",
    "cancel 409 already_canceled",
    "cancel 409 already_finished",
    "finish",
    "finish 409 already_finished",
    "finish late a moved frame",
    "finish late a spare frame",
    "finish late a trimmed frame",
    "finish late a withdrawn frame",
    "finish late an outdated frame",
    "finish late an unmoved frame",
    "finish late another rendering render's frame",
    "join",
    "join 409 not_next",
    "join 409 stale_revision",
    "join 422 camera_conflict",
    "join 422 not_in_cast",
    "join 422 version_conflict",
    "join with versions",
    "join without versions",
    "notes",
    "notes 409 stale_revision",
    "notes 422 outside_shot",
    "renders",
    "renders 404 no_job",
    "sequences",
    "shots",
    "shows",
    "shows 409 stale_revision",
    "shows 422 layer_not_needed",
    "shows 422 outside_shot",
    "shows 422 unknown_character",
    "shows that bring a frame back",
    "shows that spoil a frame",
    "split",
    "split 409 name_taken",
    "split 409 stale_revision",
    "split 422 empty_half",
    "split 422 not_in_cast",
    "split with versions",
    "trim",
    "trim 409 stale_revision",
    "trim 422 outside_shot",
    "trim off a note",
    "versions",
    "versions 409 stale_revision",
    "versions 422 not_in_cast",
    "withdraw",
    "withdraw 409 not_finished",
    "withdraw 422 outside_render",
    "withdraw a canceled frame",
    "withdraw a moved frame",
    "withdraw a spare frame",
    "withdraw a trimmed frame",
    "withdraw a withdrawn frame",
    "withdraw an outdated frame",
    "withdraw an unmoved frame",
    "withdraw another finished render's frame",
    "withdraw another rendering render's frame",
  ]
}

// ## Searching for a panic

// The search finds an id in a request by its value, so a shot's mustn't look like a revision.
fn with_long_shot_ids(scene: fn()) {
  with_server(inserts: ["select setval('shot_id_seq', 70000)"], scene)
}

// The search makes its requests by changing these.
fn set_up_studio(name: Str) -> Customer {
  supervisor = add_account("supervisor")
  sequence_id = supervisor.add_sequence(name).int_at("id")
  shot_id = supervisor.add_shot(chase, sequence_id).int_at("id")
  _ = supervisor.add_note(shot(shot_id), (45, 55), "The wing pops.")
  render_id = supervisor.start(max_frames: 5).int_at("id")
  _ = supervisor.finish(render_id, output: "r1")
  _ = supervisor.withdraw(render_id, (2, 3))
  _ = supervisor.start(max_frames: 5)
  tail_id = supervisor.split(shot(shot_id), at: 51, "015").int_at("tail.id")
  _ = supervisor.join(shot(shot_id, revision: 2), shot(tail_id))
  _ = supervisor.set_shows(shot(shot_id, revision: 3), "dust", ["fox"], (45, 50))
  Customer { people: [supervisor.http] }
}

test "no generated request panics or breaks one of the database's rules" (
  seed: request_search.Seed,
) {
  set_time_limit(5m)
  request_search.run(with_long_shot_ids, seed, set_up_studio, requests: 150)
}
