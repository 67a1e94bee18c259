// The server starts on rows that an older build saved, and upgrades them.
import sql
import /src/main { with_server }
import ./support/client { admin, character, shot, with_token }
import ./support/older_builds {
  before_character_lists, before_late_finishes, before_recorded_cuts, before_spaced_shots,
  earlier_work,
}
import ./support/replies {
  author_of, drawing, id_and_frames, layers_of, lines_at, refusal, used_in, withdrawn, work,
}
import ./support/setups { chase }
import ./support/statements { expect_refused }

with main

const numbered_shots: Sql = """
  insert into sequence (name) values ('forest'), ('feast');
  insert into shot (sequence_id, position, name, frame_count, camera_name, camera_version) values
    (1, 3, 'c', 5, 'wide', 1), (1, 1, 'a', 2, 'wide', 1), (1, 2, 'b', 1, 'wide', 1),
    (2, 1, 'a', 9, 'wide', 1)
  """

test "shots that were numbered 1, 2, 3 keep their order in an upgrade, and can be recut" {
  with_server(before_spaced_shots, inserts: [numbered_shots], () => {
    expect admin().split(shot(2), at: 2, "a2").status() == 200
    expect admin().add_shot(chase).status() == 201
    expect admin().join(shot(3), shot(1)).status() == 200

    shots = admin().get("/sequences/1/shots")
    expect lines_at(shots, "items", item => shots.text_at("{item}.name")) == ["a", "a2", "b", "010"]
  })
}

const stored_tokens: Sql = """
  update account set token_hash = sha256('second');
  insert into account (name, role, token_hash) values ('ann', 'editor', sha256('ann'))
  """

test "an upgrade ends a token that was stored for the admin, and no other can be stored" {
  with_server(before_spaced_shots, inserts: [stored_tokens], () => {
    expect with_token("second", "second").get("/jobs").status() == 401
    expect with_token("ann", "ann").get("/jobs").status() == 200
    expect admin().get("/jobs").status() == 200
    expect_refused("admin_has_no_stored_token", [
      "update account set token_hash = 'x' where id = 1",
    ])
  })
}

test "a render from before an upgrade shows its sequence, and no shot's id or revision" {
  with_server(before_recorded_cuts, inserts: [earlier_work], () => {
    for render in [admin().get("/renders/1"), admin().finish(1)] {
      expect render.body.starts_with(`{"id":1,"sequence_id":1,"shot":"010",`)
      expect not render.contains("revision")
    }
  })
}

test "a render from before an upgrade can be withdrawn" {
  with_server(before_recorded_cuts, inserts: [earlier_work], () => {
    expect withdrawn(admin().finish(1)).is_empty()
    expect withdrawn(admin().withdraw(1, (4, 5))) == ["4-5"]
    expect work("/jobs") == ["010 beauty 4-5 queued"]
  })
}

test "a note from before an upgrade shows its author" {
  with_server(before_recorded_cuts, inserts: [earlier_work], () => {
    expect author_of(admin().get("/sequences/1/notes"), "items.0.") == "2 ann"
  })
}

const earlier_fox: Sql = """
  insert into sequence (name) values ('forest');
  insert into shot (sequence_id, position, name, frame_count, camera_name, camera_version)
    values (1, 1, '010', 10, 'wide', 1);
  insert into appearance values (1, 'fox', 1, 10, 3);
  insert into recipe (ingredients) values
    ('\{"camera":\{"name":"wide","version":1},"characters":[\{"name":"fox","version":3}]}');
  insert into render
    (sequence_id, shot_name, layer, first_frame, last_frame, recipe_id, state, output)
    values (1, '010', 'bg', 1, 10, 1, 'finished', 'r1');
  insert into placement values (1, 1, 10, 1, 1);
  with needed as (insert into layer values (1, 'bg', 1, 10, 360))
    insert into work values (1, 'bg', 1, 10, 360, 'finished', 1, 1)
  """

test "a layer from before an upgrade shows everyone, and keeps its frames" {
  with_server(before_character_lists, inserts: [earlier_fox], () => {
    expect layers_of(admin().get("/shots/1")) == ["bg 1-10"]
    expect drawing(admin().get("/renders/1")) == "bg 1-10 [fox 3]"
    expect work("/jobs").is_empty()

    expect admin().split(shot(1), at: 6, "015", character("fox", 4)).status() == 200
    expect work("/jobs") == ["015 bg 1-5 queued"]
  })
}

// Render 2 has been canceled, by a build that then forgot its pictures.
const earlier_cancel: Sql = """
  insert into render (sequence_id, shot_name, layer, first_frame, last_frame, recipe_id, state)
    values (1, '010', 'beauty', 1, 10, 1, 'canceled')
  """

test "a render can be finished late only if it was canceled after the upgrade" {
  with_server(before_late_finishes, inserts: [earlier_work, earlier_cancel], () => {
    expect admin().cancel(1).status() == 200
    expect refusal(admin().finish(2)) == "409 already_canceled"
    expect refusal(admin().cancel(2)) == "409 already_canceled"
    expect_refused("a_render_only_moves_on", [
      "update render set state = 'finished', output = 'r2', end_turn = 9 where id = 2",
    ])

    expect work("/jobs") == ["010 beauty 1-10 queued"]
    expect used_in(admin().finish(1)) == ["shot 1 1-10"]
  })
}

test "a render that was canceled before the upgrade can be withdrawn, and still can't be finished" {
  with_server(before_late_finishes, inserts: [earlier_work, earlier_cancel], () => {
    expect withdrawn(admin().withdraw(2, (4, 5))) == ["4-5"]
    expect refusal(admin().finish(2)) == "409 already_canceled"
    expect work("/shots/1/frames") == ["010 beauty 1-10 rendering #1 1-10"]
  })
}

// This is the encrypted reply that an earlier build kept when the admin started render 1, with the
// idempotency key "start". It names the render's table by its type and that type's module.
const kept_reply: Sql = """
  insert into acted_once (who, key, sum, status, rank, response) values (
    '1', chr(10) || chr(10) || 'c11a4b79f3f94c437b6a7c35a162cd2686ad3bf256e9dd1626c02b0f4695ea58',
    decode('D/Sp7tLvqU5m3jejZlMpH/92rBkRFo2XpeU17z6o/V8=', 'base64'), 201, 3,
    decode('
      a2VwdDGpYIzP9FDsqfMJI03WbTEIOAgcXPzplpm5ykF1JqYJ+I5R2sPYsEmGTFFwHZ6eNyEPYoEg
      6x51no9jwA9yLLzxIJ5S2iPhtCzdqGWTyJ/mxdjPUollm5O3Mwb1m7v21GJL/dLDQbL66OyfvKkF
      2ntvmGyp0h/yZ8wrbACIgaT11t4/+2nwinrsdTgX92Nk3GR9z34qA+3Q5zO8DV6EWzMeTAbjktKZ
      t8/RNPlrD8GGjYcdtVSBEUxk7UUlURH3VTG5WfaanygidF+tFX4oQeegMAEPLceBlHlGxFW95z0R
      kfxTKD0h8oCvo/IoZjE5ocg8rORLnVzKUOAl8GUHUAEXH+uEnLiXO6+8okTJvLhgRfm/RfnMFEMu
      MTm9vf4SLXtKy88uUm9cD0DCIuE17A6i9WCzWCBvyJk9wVOtLjC0anuch3wAPp0K+i6CjNzCtDuT
      od7uu4dcqJ44dt6ajLyIfY9jl1JNUhEqO2gK7h5nWyuPR6DlrzetX2VwfbIJ9gu0pEnDrw56qPBx
      cF475Dtrd4v2zLuoBxxAsQyLM6CB684lfSmKvWzs6VHD5V7DsMeGtOMWBAOVFUc=
    ', 'base64'))
  """

test "a machine that repeats a start from before an upgrade is told of the render that it started" {
  with_server(before_late_finishes, inserts: [earlier_work, kept_reply], () => {
    render = admin().with_key("start").start()
    expect render.status() == 201
    expect id_and_frames(render) == "#1 1-10"
  })
}
