// The migrations, which create the tables and the checks that Postgres makes on them.
//
// They're a history, and a later step may replace a check that an earlier one made. A step that has
// run can't be edited, and even a comment in its .sql file counts. So the replaced checks are still
// here, and only this file can say which they are. Keep these two lists true when you add a step.
//
// Besides the tables' own keys and constraints, these are in force, by the names that errors give:
//
//   Table       Check                              Where it's written
//   work        each_frame_is_scheduled_once       its step
//               work_state_check                   the step tie_work_to_render
//               work_render_id_fkey                the step tie_work_to_render
//               footage_has_the_camera             check_shown_characters.sql
//               footage_has_the_characters         check_shown_characters.sql
//               footage_is_on_its_own_pictures     check_shown_characters.sql
//   placement   footage_is_in_bounds               check_shown_characters.sql
//               withdrawn_frames_are_in_no_shot    check_withdrawals.sql
//   withdrawal  withdrawn_frames_are_in_no_shot    check_ended_withdrawals.sql
//               withdrawn_frames_have_ended        check_ended_withdrawals.sql
//               a_withdrawal_only_grows            its step
//               a_withdrawal_is_final              its step
//   render      a_render_keeps_its_task            its step
//               a_render_keeps_its_cut             its step
//               a_render_only_moves_on             its step
//   recipe      a_recipe_is_final                  its step
//   shot        ranges_are_in_their_shot           its step
//               shots_never_overlap                the step space_out_shots
//               a_shot_keeps_its_position          its step
//   pin         a_note_never_spreads               check_pins.sql
//   account     admin_has_no_stored_token          its step
//
// These have been replaced, so an up-to-date database doesn't have them:
//
//   Check                                          What replaced it
//   broken_footage_rule in check_footage.sql       the one in check_shown_characters.sql
//   check_withdrawal in check_withdrawals.sql      the one in check_ended_withdrawals.sql
//   a_render_only_ends                             a_render_keeps_its_task, a_render_only_moves_on
//   create_render's foreign key on work.render_id  work_render_id_fkey
import sql
import server/db
import server/db_rules
import server/idempotency_sql

pub type Migrations {}

// All that's in these is in force.
const check_ended_withdrawals: Sql = embed "checks/check_ended_withdrawals.sql"
const check_pins: Sql = embed "checks/check_pins.sql"
const check_shown_characters: Sql = embed "checks/check_shown_characters.sql"

// One function in each of these has been replaced. The rest is in force, including the triggers
// that now lead to the new function.
const check_footage: Sql = embed "checks/partly_replaced/check_footage.sql"
const check_withdrawals: Sql = embed "checks/partly_replaced/check_withdrawals.sql"

// At startup the server runs any of these that it hasn't run before. To change a table, add a step
// at the end, and never edit one that has run.
pub Migrations is db.Schema {
  steps = [
    db.app_id("e6c1ccf60da53ac8"),
    idempotency_sql.create_table,
    db.step(
      "create_sequence",
      "create table sequence (id bigserial primary key, name text not null unique)",
    ),
    db.step(
      "create_account",
      """
        create table account (
          id bigserial primary key,
          name text not null,
          role text not null,
          token_hash bytea unique);
        insert into account (name, role) values ('admin', 'supervisor')
        """,
    ),
    db.step(
      "create_shot",
      """
        create table shot (
          id bigserial primary key,
          sequence_id bigint not null references sequence,
          position bigint not null,
          name text not null,
          revision bigint not null default 1,
          frame_count integer not null,
          camera_name text not null,
          camera_version bigint not null,
          unique (sequence_id, name),
          unique (sequence_id, position) deferrable);
        create table appearance (
          shot_id bigint not null references shot,
          name text not null,
          first_frame integer not null,
          last_frame integer not null,
          version bigint not null,
          primary key (shot_id, name, first_frame));
        create table layer (
          shot_id bigint not null references shot,
          name text not null,
          first_frame integer not null,
          last_frame integer not null,
          seconds_per_frame bigint not null,
          primary key (shot_id, name, first_frame));
        create table work (
          shot_id bigint not null references shot,
          layer text not null,
          first_frame integer not null,
          last_frame integer not null check (last_frame >= first_frame),
          seconds_per_frame bigint not null,
          state text not null,
          render_id bigint check ((render_id is null) = (state = 'queued')),
          render_frame integer,
          primary key (shot_id, layer, first_frame))
        """,
    ),
    db.step(
      "create_render",
      """
        create table recipe (id bigserial primary key, ingredients jsonb not null);
        create index on recipe using hash (ingredients);
        create table render (
          id bigserial primary key,
          sequence_id bigint not null references sequence,
          shot_name text not null,
          layer text not null,
          first_frame integer not null,
          last_frame integer not null,
          recipe_id bigint not null references recipe,
          started_at timestamptz not null default now(),
          state text not null,
          output text check ((output is not null) = (state = 'finished')));
        create table placement (
          shot_id bigint not null references shot,
          first_frame integer not null,
          last_frame integer not null,
          render_id bigint not null references render,
          render_frame integer not null,
          primary key (render_id, render_frame));
        create index on placement (shot_id);
        alter table work add foreign key (render_id) references render;
        create index on work (render_id);
        create index queue on work (shot_id, layer, first_frame) where state = 'queued'
        """,
    ),
    db.step(
      "create_note",
      """
        create table note (
          id bigserial primary key,
          sequence_id bigint not null references sequence,
          author_id bigint not null references account,
          text text not null,
          shot_name text not null,
          first_frame integer not null,
          last_frame integer not null);
        create index on note (sequence_id, id);
        create table pin (
          shot_id bigint not null references shot,
          first_frame integer not null,
          last_frame integer not null,
          note_id bigint not null references note,
          primary key (shot_id, note_id, first_frame));
        create index on pin (note_id)
        """,
    ),

    // The schedule is proved, but saving it isn't. So the database checks that each layer's work
    // covers just the frames that it needs, and that there's no more of it than that.
    db_rules.always(
      "each_frame_is_scheduled_once",
      "shot",
      """
        array(
          select (layer.name, range_agg(int4range(layer.first_frame, layer.last_frame + 1)),
            sum(layer.last_frame - layer.first_frame + 1))::text
          from layer where layer.shot_id = shot.id group by layer.name order by layer.name)
        = array(
          select (work.layer, range_agg(int4range(work.first_frame, work.last_frame + 1)),
            sum(work.last_frame - work.first_frame + 1))::text
          from work where work.shot_id = shot.id group by work.layer order by work.layer)
        """,
    ),

    // Work has its render's layer and state, and is never canceled. A render ends before its work
    // is rescheduled, so the key is checked at the commit.
    db.step(
      "index_render_state",
      "create unique index concurrently if not exists render_state on render (id, layer, state)",
    ),
    db.step(
      "tie_work_to_render",
      """
        alter table work
          add constraint work_state_check
            check (state in ('queued', 'rendering', 'finished')) not valid,
          drop constraint work_render_id_fkey,
          add constraint work_render_id_fkey foreign key (render_id, layer, state)
            references render (id, layer, state) deferrable initially deferred not valid
        """,
    ),
    db.step(
      "validate_work",
      """
        alter table work
          validate constraint work_state_check, validate constraint work_render_id_fkey
        """,
    ),

    // No longer in force. A later step drops it, since it let no canceled render be finished.
    db_rules.on_update(
      "a_render_only_ends",
      "render",
      """
        old.state = 'rendering'
        and new.sequence_id = old.sequence_id and new.layer = old.layer
        and new.first_frame = old.first_frame and new.last_frame = old.last_frame
        and new.recipe_id = old.recipe_id
        """,
    ),
    db_rules.on_update("a_recipe_is_final", "recipe", "false"),

    // The step check_shown_characters replaces this one's broken_footage_rule.
    db.step("check_footage", check_footage),
    db.step("check_stored_footage", "select check_later(id, null, null) from shot"),

    // A range that's left past a shot's end would be on no picture.
    db_rules.always(
      "ranges_are_in_their_shot",
      "shot",
      """
        not exists (select 1 from pin where pin.shot_id = shot.id
          and (pin.first_frame not between 1 and pin.last_frame
            or pin.last_frame > shot.frame_count))
        and not exists (select 1 from layer where layer.shot_id = shot.id
          and layer.last_frame > shot.frame_count)
        and not exists (select 1 from appearance where appearance.shot_id = shot.id
          and appearance.last_frame > shot.frame_count)
        """,
    ),
    db.step("check_pins", check_pins),

    // Gives a shot a position for each frame. An older build expects them to run 1, 2, 3.
    db.step(
      "space_out_shots",
      """
        lock table shot;
        update shot set position = spaced.position
        from (
          select id,
            1 + sum(frame_count) over (partition by sequence_id order by position) - frame_count
              as position
          from shot) spaced
        where spaced.id = shot.id;
        alter table shot add constraint shots_never_overlap exclude using gist (
          int8range(sequence_id, sequence_id, '[]') with &&,
          int8range(position, position + frame_count) with &&)
        """,
    ).block_rollback(),
    db_rules.on_update("a_shot_keeps_its_position", "shot", "new.position = old.position"),

    // A stored token would outlast a change of ADMIN_TOKEN.
    db.step(
      "admin_has_no_stored_token",
      """
        update account set token_hash = null where id = 1;
        alter table account add constraint admin_has_no_stored_token
          check (id <> 1 or token_hash is null)
        """,
    ),

    // Both are null in older renders. `shot_id` has no foreign key, since a join deletes a shot.
    db.step(
      "add_render_cut",
      "alter table render add column shot_id bigint, add column revision bigint",
    ),
    db_rules.on_update(
      "a_render_keeps_its_cut",
      "render",
      """
        new.shot_name = old.shot_name and new.shot_id is not distinct from old.shot_id
        and new.revision is not distinct from old.revision
        """,
    ),

    // All of a render's withdrawn frames, in its own numbers. A multirange keeps them in order, and
    // merges those that overlap or meet.
    db.step(
      "create_withdrawal",
      """
        create table withdrawal (
          render_id bigint primary key references render,
          frames int4multirange not null)
        """,
    ),

    // The step check_ended_withdrawals replaces this one's check_withdrawal.
    db.step("check_withdrawals", check_withdrawals),
    db_rules.on_update(
      "a_withdrawal_only_grows",
      "withdrawal",
      "new.render_id = old.render_id and new.frames @> old.frames",
    ),
    db_rules.on_delete("a_withdrawal_is_final", "withdrawal", "false"),

    // Null shows everyone. An older build would drop the lists in a recut.
    db.step("add_layer_shows", "alter table layer add column shows text[]").block_rollback(),

    // This has the broken_footage_rule that's in force.
    db.step("check_shown_characters", check_shown_characters),

    // Turns start at 1, and are null in renders that have already ended. Times could tie.
    //
    // A render that's canceled with a turn keeps its placements. An older build would take it to be
    // running.
    db.step(
      "add_render_end_turn",
      """
        alter table render add column end_turn bigint;
        create sequence render_end_turn owned by render.end_turn
        """,
    ).block_rollback(),

    // These two replace a_render_only_ends. A machine has been told what to draw, so that can't be
    // changed to fit a shot.
    db_rules.on_update(
      "a_render_keeps_its_task",
      "render",
      """
        new.sequence_id = old.sequence_id and new.layer = old.layer
        and new.first_frame = old.first_frame and new.last_frame = old.last_frame
        and new.recipe_id = old.recipe_id
        """,
    ),
    db_rules.on_update(
      "a_render_only_moves_on",
      "render",
      """
        (old.state = 'rendering' and (new.state <> 'finished' or new.end_turn is not null))
        or (old.state = 'canceled' and new.state = 'finished' and new.end_turn > old.end_turn)
        """,
    ),
    db_rules.drop("a_render_only_ends"),

    // A restore takes ids from the clock, and clients may round a number of 2^53 or more.
    db.step("limit_render_ids", "alter sequence render_id_seq maxvalue 9007199254740991"),

    // This has the check_withdrawal that's in force.
    db.step("check_ended_withdrawals", check_ended_withdrawals),
  ]
}
