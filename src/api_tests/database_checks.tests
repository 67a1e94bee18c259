// Tries to break each of the checks that src/database.stet has Postgres make.
import /src/main
import ./support/client { admin, character, shot }
import ./support/replies { work }
import ./support/setups { chase, layered, with_shots }
import ./support/statements { execute, expect_refused }

with main

// ## The schedule

test "the database refuses a schedule that drops, repeats or invents a frame" {
  with_shots([chase], () => {
    expect execute("delete from work where layer = 'dust'") fails _
    expect execute("insert into work values (1, 'dust', 50, 50, 90, 'queued')") fails _
    expect execute("insert into work values (1, 'rain', 50, 50, 90, 'queued')") fails _
    expect execute("update work set first_frame = 42, last_frame = 61 where layer = 'dust'") fails _
    expect execute("update work set first_frame = 41, last_frame = 60 where layer = 'dust'") == 1
    expect work("/jobs") == ["010 beauty 1-100 queued", "010 dust 41-60 queued"]
  })
}

// ## Renders and their footage

// Render 1 has finished beauty 1-40, render 2 was canceled, and render 3 is on beauty 41-60.
fn with_renders(scene: fn()) {
  with_shots([chase], () => {
    _ = admin().start_and_finish()
    _ = admin().start()
    _ = admin().cancel(2)
    _ = admin().start()
    scene()
  })
}

test "the database refuses work by a render of another layer, or in another state" {
  with_renders(() => {
    key = "work_render_id_fkey"
    expect_refused(key, ["update work set state = 'finished' where render_id = 3"])
    expect_refused(key, ["update work set state = 'rendering' where render_id = 1"])
    expect_refused(key, ["update work set render_id = 2 where render_id = 3"])
    expect_refused(key, ["update work set render_id = 2, state = 'finished' where render_id = 3"])
    expect_refused(key, ["update render set state = 'canceled' where id = 3"])
    expect_refused(key, [
      "update work set render_id = 3, render_frame = 41, state = 'rendering' where layer = 'dust'",
    ])
    expect_refused("work_state_check", [
      "update work set render_id = 2, state = 'canceled' where render_id = 3",
    ])
  })
}

test "the database refuses to change what a machine was told to draw, or how it ended" {
  with_renders(() => {
    task = "a_render_keeps_its_task"
    expect_refused(task, ["update render set recipe_id = 1 where id = 3"])
    expect_refused(task, ["update render set last_frame = 61 where id = 3"])
    expect_refused(task, [
      "update render set state = 'finished', output = 'r2', end_turn = 9, recipe_id = 1 where id = 2",
    ])

    rule = "a_render_only_moves_on"
    expect_refused(rule, ["update render set state = 'rendering' where id = 2"])
    expect_refused(rule, ["update render set output = 'elsewhere' where id = 1"])
    expect_refused(rule, ["update render set end_turn = 9 where id = 1"])
    expect_refused(rule, ["update render set state = 'finished', output = 'r2' where id = 2"])

    // Once no work refers to them, only this rule stands in the way.
    expect admin().set_versions(shot(1), character("fox", 4)).status() == 200
    expect_refused(rule, ["update render set state = 'canceled', output = null where id = 1"])
    expect_refused(rule, ["update render set state = 'finished', output = 'r3' where id = 3"])

    cut = "a_render_keeps_its_cut"
    expect_refused(cut, ["update render set shot_id = null where id = 3"])
    expect_refused(cut, ["update render set revision = 2 where id = 3"])
    expect_refused(cut, ["update render set shot_name = '015' where id = 3"])
    expect_refused("a_recipe_is_final", ["update recipe set ingredients = 'null'"])
  })
}

test "the database refuses footage of another camera or another cast" {
  with_renders(() => {
    camera = "footage_has_the_camera"
    expect_refused(camera, ["update shot set camera_version = 2"])
    expect_refused(camera, ["update shot set camera_name = 'Wide'"])

    cast = "footage_has_the_characters"
    expect_refused(cast, ["update appearance set version = 4 where name = 'fox'"])
    expect_refused(cast, ["update appearance set name = 'hawk' where name = 'owl'"])
    expect_refused(cast, ["update appearance set first_frame = 40 where name = 'owl'"])
    expect_refused(cast, ["update appearance set first_frame = 61 where name = 'owl'"])
    expect_refused(cast, ["update appearance set last_frame = 59 where name = 'fox'"])
    expect_refused(cast, ["delete from appearance where name = 'owl'"])
    expect_refused(cast, ["insert into appearance values (1, 'cat', 20, 20, 1)"])
  })
}

test "the database refuses footage with other characters than its layer shows" {
  with_shots([layered], () => {
    for _ in 0..4 { _ = admin().start_and_finish() }
    cast = "footage_has_the_characters"
    expect_refused(cast, ["update layer set shows = null where name = 'bg'"])
    expect_refused(cast, ["update layer set shows = array['owl'] where name = 'bg'"])
    expect_refused(cast, ["update layer set shows = array['fox', 'owl'] where name = 'fur'"])
    expect_refused(cast, ["update layer set shows = array['Fox'] where name = 'fur'"])
    expect_refused(cast, ["update layer set shows = array[]::text[] where name = 'shadow'"])
    expect_refused(cast, ["update appearance set last_frame = 61 where name = 'fox'"])
    expect_refused(cast, [
      "update layer set last_frame = 99 where name = 'bg'",
      "insert into layer values (1, 'bg', 100, 100, 1800, array['owl'])",
    ])

    // No layer's footage shows the owl yet.
    expect execute("update appearance set version = 2 where name = 'owl'") == 1
  })
}

test "the database refuses to count footage that's only remembered" {
  with_renders(() => {
    _ = admin().trim(shot(1), keep: (1, 40))
    _ = admin().set_versions(shot(1, revision: 2), character("fox", 4))
    cast = "footage_has_the_characters"
    expect_refused(cast, ["update work set state = 'finished', render_id = 1, render_frame = 1"])
    expect_refused(cast, [
      "delete from work",
      "insert into work values (1, 'beauty', 1, 40, 360, 'finished', 1, 1)",
    ])
  })
}

test "the database refuses footage on other pictures than it drew" {
  with_renders(() => {
    placed = "footage_is_on_its_own_pictures"
    expect_refused(placed, ["update work set render_frame = 2 where render_id = 1"])
    expect_refused(placed, ["update work set render_frame = null where render_id = 1"])
    expect_refused(placed, ["update placement set last_frame = 39 where render_id = 1"])
    expect_refused(placed, ["delete from placement where render_id = 3"])

    bounds = "footage_is_in_bounds"
    expect_refused(bounds, ["insert into placement values (1, 101, 101, 1, 40)"])
    expect_refused(bounds, ["insert into placement values (1, 70, 71, 1, 40)"])
    expect_refused(bounds, ["insert into placement values (1, 70, 71, 3, 40)"])
    _ = admin().add_sequence("feast")
    expect_refused(bounds, ["update shot set sequence_id = 2"])
  })
}

// ## Withdrawals

test "the database refuses to put a withdrawn frame back, or to withdraw one that a shot still has" {
  with_renders(() => {
    rule = "withdrawn_frames_are_in_no_shot"
    expect_refused(rule, ["insert into withdrawal values (1, int4multirange(int4range(40, 41)))"])
    expect_refused(rule, ["insert into withdrawal values (2, int4multirange(int4range(41, 42)))"])

    _ = admin().trim(shot(1), keep: (6, 100))
    expect admin().withdraw(1, (11, 12)).status() == 200
    expect_refused(rule, ["insert into placement values (1, 7, 7, 1, 12)"])
    expect_refused(rule, ["update placement set last_frame = 6 where render_frame = 6"])
    expect_refused(rule, ["update withdrawal set frames = int4multirange(int4range(10, 13))"])
    expect_refused(rule, ["update withdrawal set frames = int4multirange(int4range(11, 14))"])
    expect_refused("footage_is_on_its_own_pictures", [
      "update work set state = 'finished', render_id = 1, render_frame = 11 where first_frame = 6",
    ])
  })
}

test "the database refuses to undo a withdrawal, or to record one outside an ended render" {
  with_renders(() => {
    expect admin().withdraw(1, (39, 40)).status() == 200
    expect_refused("a_withdrawal_is_final", ["delete from withdrawal"])
    expect_refused("a_withdrawal_only_grows", [
      "update withdrawal set frames = int4multirange(int4range(40, 41))",
    ])

    rule = "withdrawn_frames_have_ended"
    expect_refused(rule, ["update withdrawal set frames = int4multirange(int4range(39, 42))"])
    expect_refused(rule, ["insert into withdrawal values (2, int4multirange(int4range(40, 41)))"])
    expect_refused(rule, ["insert into withdrawal values (3, int4multirange(int4range(41, 42)))"])
  })
}

// ## Notes and shots

test "the database refuses a note, a layer or a character outside its shot" {
  with_shots([chase], () => {
    _ = admin().add_note(shot(1), (45, 55))
    rule = "ranges_are_in_their_shot"
    expect_refused(rule, ["update pin set first_frame = 91, last_frame = 101"])
    expect_refused(rule, ["update pin set first_frame = 0, last_frame = 10"])
    expect_refused(rule, ["update pin set last_frame = 44"])
    expect_refused(rule, ["update appearance set last_frame = 101 where name = 'owl'"])
    expect_refused(rule, ["delete from appearance", "update shot set frame_count = 99"])
  })
}

test "the database refuses a note on more frames than it was written on, or in another sequence" {
  with_shots([chase], () => {
    _ = admin().add_note(shot(1), (45, 55))
    _ = admin().split(shot(1), at: 51, "015")
    rule = "a_note_never_spreads"
    expect_refused(rule, ["update pin set last_frame = 6 where shot_id = 2"])
    expect_refused(rule, ["insert into pin values (1, 1, 1, 1)"])
    expect_refused(rule, [
      "update pin set shot_id = 1, first_frame = 41, last_frame = 45 where shot_id = 2",
    ])

    _ = admin().add_sequence("feast")
    _ = admin().add_shot(chase, sequence_id: 2)
    expect_refused(rule, ["update pin set shot_id = 3 where shot_id = 2"])
  })
}

test "the database refuses to move a shot, or to let it take up the next one's positions" {
  with_shots([chase], () => {
    _ = admin().split(shot(1), at: 51, "015")
    expect_refused("a_shot_keeps_its_position", ["update shot set position = 52 where id = 2"])
    expect_refused("shots_never_overlap", ["update shot set frame_count = 51 where id = 1"])
  })
}
