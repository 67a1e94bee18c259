// The databases that older builds left behind.
import sql
import server/db { Schema }
import /src/database { Migrations }

// Returns the migrations that come before the first one with this text in its SQL.
fn steps_before(change: Str) -> [db.Step] {
  at = Migrations.steps.find_where(step => {
    step.statement().text_if_constant() is some(text) and text.contains(change)
  })

  Migrations.steps[..at else panic("no step makes that change")]
}

// Shots' positions ran 1, 2, 3, and the admin could have a stored token.
pub const before_spaced_shots: [db.Step] = steps_before("add constraint shots_never_overlap")

// Renders didn't record their shots and revisions, and couldn't be withdrawn.
pub const before_recorded_cuts: [db.Step] = steps_before("add column shot_id")

// Every layer showed everyone.
pub const before_character_lists: [db.Step] = steps_before("add column shows")

// A cancel was final, and took the render off its pictures.
pub const before_late_finishes: [db.Step] = steps_before("add column end_turn")

// Render 1 is still working on all of shot 1, and Ann has written a note.
pub const earlier_work: Sql = """
  insert into sequence (name) values ('forest');
  insert into shot (sequence_id, position, name, frame_count, camera_name, camera_version)
    values (1, 1, '010', 10, 'wide', 1);
  insert into recipe (ingredients)
    values ('\{"camera":\{"name":"wide","version":1},"characters":[]}');
  insert into render (sequence_id, shot_name, layer, first_frame, last_frame, recipe_id, state)
    values (1, '010', 'beauty', 1, 10, 1, 'rendering');
  insert into placement values (1, 1, 10, 1, 1);
  with needed as (insert into layer values (1, 'beauty', 1, 10, 360))
    insert into work values (1, 'beauty', 1, 10, 360, 'rendering', 1, 1);
  insert into account (name, role) values ('ann', 'reviewer');
  insert into note (sequence_id, author_id, text, shot_name, first_frame, last_frame)
    values (1, 2, 'Too dark.', '010', 1, 1)
  """
