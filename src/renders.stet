// Loads and saves renders. A render is a machine's run over the start of a job. Its layer, frame
// numbers and ingredients never change, so the machine needn't know of any recut meanwhile.
import error
import json { Json }
import sql { Row }
import server/db { Tx }
import server/row
import server/row_ids
import server/tables
import ./core/frames { AskedSpan, Frame, Span }
import ./names { Name }
import ./refusals { refused }
import ./sequences { LockedSequence }

pub type RenderState = rendering | finished | canceled
pub RenderState is Json
pub RenderState is Row

// Don't rename this type or its module. The replies that are kept for idempotency keys name their
// rows by both, so a machine that repeated a start across the upgrade would never learn its render.
//
// `shot_id` and `revision` are none if the render was saved before they were recorded.
//
// `end_turn` orders a sequence's renders by when they were last finished or canceled. It's none
// while the render runs, and if it ended before turns were recorded.
pub data RenderRow is Row {
  id: Int,
  sequence_id: Int,
  shot_id: Int?,
  revision: Int?,
  shot_name: Name,
  layer: Name,
  first_frame: Frame,
  last_frame: Frame,
  recipe_id: Int,
  started_at: Moment,
  state: RenderState,
  output: Text?,
  end_turn: Int?,
}

RenderRow is tables.Shared {
  name = "render"
  fixed = ["sequence_id", "shot_id", "revision", "layer", "first_frame", "last_frame", "recipe_id"]
}

pub RenderRow is row_ids.Table {
  Key = Int
  fn column() -> row_ids.Column { RenderRow.whole().ids_in("id") }
}

pub fn rows() -> sql.Rows<RenderRow> { RenderRow.rows().read_only() }

pub fn RenderRow.span(self) -> Span { Span { first: @first_frame, last: @last_frame } }

pub fn find(edit tx: Tx, id: Int) -> RenderRow { error.found(tx.find<RenderRow>(rows(), id)) }

// A render as it was read after its sequence was locked.
pub check LockedRender { pub sequence: LockedSequence, pub row: RenderRow }

pub fn lock(edit tx: Tx, id: Int) -> LockedRender {
  sequence_id = find(edit tx, id).sequence_id
  sequence = sequences.lock(edit tx, sequence_id)

  // It may have ended while we waited.
  LockedRender { sequence, row: find(edit tx, id) }
}

// ## Starting and ending

// A render that's about to start, and the cut that its frames are numbered in.
pub data NewRender {
  shot_id: Int,
  revision: Int,
  shot_name: Name,
  layer: Name,
  frames: Span,
  recipe_id: Int,
}

pub fn add(edit tx: Tx, sequence: LockedSequence, new: NewRender) -> RenderRow {
  row.required(tx.execute_one<RenderRow>("""
    insert into {RenderRow.rows()}
      (sequence_id, shot_id, revision, shot_name, layer, first_frame, last_frame, recipe_id, state)
    values ({sequence.id}, {new.shot_id}, {new.revision}, {new.shot_name},
      {new.layer}, {new.frames.first}, {new.frames.last}, {new.recipe_id}, {RenderState.rendering})
    returning *
    """))
}

// The caller has to reschedule the render's shots, in the same transaction.
pub fn end(edit tx: Tx, locked: LockedRender, state: RenderState, output: Str?) -> RenderRow {
  if not locked.row.can_end_as(state) {
    fail error.conflict("That render has already ended.", code: "already_{locked.row.state}")
  }

  // The turn is taken under the sequence's lock, so its renders' turns are in the order of commits.
  row.required(tx.execute_one<RenderRow>("""
    update {RenderRow.rows()}
    set state = {state}, output = {output}, end_turn = nextval('render_end_turn')
    where id = {locked.row.id} returning *
    """))
}

// One that was canceled with no turn was taken off its pictures, so they can't be found again.
fn RenderRow.can_end_as(self, state: RenderState) -> Bool {
  match @state {
    :rendering => true
    :canceled => state == :finished and @end_turn is not none
    :finished => false
  }
}

// ## Withdrawing

pub fn RenderRow.frames_to_withdraw(self, asked: AskedSpan?) -> Span {
  claim succeeds
    == (@state is :finished | :canceled
      and if asked is some(range) { @first_frame <= range.first and range.last <= @last_frame })

  claim if succeeds {
    result.first == (asked?.first else @first_frame)
      and result.last == (asked?.last else @last_frame)
  }

  if @state == :rendering {
    fail error.conflict("A running render can't be withdrawn.", code: "not_finished")
  }

  AskedSpan { first, last } = asked else return @span()
  if first < @first_frame or last > @last_frame { fail refused(:outside_render) }

  Span { first, last }
}
