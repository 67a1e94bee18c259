// The routes for renders. A render is a machine's run over the start of a job. Its layer, frame
// numbers and ingredients never change, so the machine needn't know of any recut meanwhile.
import error
import json { Json }
import sql { Row }
import server/db { Tx }
import server/http { Created, SignedIn, Staff }
import server/row
import server/row_ids { Id }
import server/tables
import server/verbs { Verbs }
import ./access { Farm }
import ./core/frames { AskedSpan, Frame, Span }
import ./core/shots { Ingredients }
import ./names { Name }
import ./recipes
import ./sequences { LockedSequence }
import ./places { Place, PlaceView }
import ./shot_store

pub fn add_routes(edit router: http.Router<Text>) { router.query("GET /renders/:id", show) }

pub fn add_farm_routes(edit router: http.Router<Text>) {
  router.change("POST /renders", start)
  router.change("POST /renders/:id/finish", finish)
  router.change("POST /renders/:id/cancel", cancel)
}

pub fn add_supervisor_routes(edit router: http.Router<Text>) {
  router.change("POST /renders/:id/withdraw", withdraw)
}

pub type RenderState = rendering | finished | canceled
pub RenderState is Json
pub RenderState is Row

// `shot_id` and `revision` are none if the render was saved before they were recorded.
//
// `end_turn` orders a sequence's renders by when they were last finished or canceled. It's none
// while the render runs, and if it ended before turns were recorded.
pub data RenderRow is Row {
  id: Int,
  sequence_id: Int,
  shot_id: Int?,
  revision: Int?,
  shot_name: Name,
  layer: Name,
  first_frame: Frame,
  last_frame: Frame,
  recipe_id: Int,
  started_at: Moment,
  state: RenderState,
  output: Text?,
  end_turn: Int?,
}

RenderRow is tables.Shared {
  name = "render"
  fixed = ["sequence_id", "shot_id", "revision", "layer", "first_frame", "last_frame", "recipe_id"]
}

pub RenderRow is row_ids.Table {
  Key = Int
  fn column() -> row_ids.Column { RenderRow.whole().ids_in("id") }
}

pub fn rows() -> sql.Rows<RenderRow> { RenderRow.rows().read_only() }

// ## Starting

data Wanted is Json { shot_id: Int?, layer: Name?, max_frames: Frame = frames.max_frames }
data Job is Row { sequence_id: Int, place: Place, layer: Name }

fn start(_: Farm, edit tx: Tx, wanted: Wanted) -> Created<RenderView> {
  job = lock_first_job(edit tx, wanted)
    else fail error.new(404, "No such job is queued.", code: "no_job")
  locked = shot_store.lock(edit tx, job.place.shot_id)
  shot = shot_store.load_outline(edit tx, locked.row)
  (span, ingredients) = shot.next_render(job.layer, job.place.span(), wanted.max_frames)
  recipe_id = recipes.find_or_add(edit tx, ingredients)

  render = row.required(tx.execute_one<RenderRow>("""
    insert into {RenderRow.rows()}
      (sequence_id, shot_id, revision, shot_name, layer, first_frame, last_frame, recipe_id, state)
    values ({job.sequence_id}, {locked.row.id}, {locked.row.revision}, {locked.row.name},
      {job.layer}, {span.first}, {span.last}, {recipe_id}, {RenderState.rendering})
    returning *
    """))

  shot_store.place_render(edit tx, locked, render)
  Created(render.view(edit tx))
}

// Returns the first job in the order of the cut, with its sequence locked. If other machines empty
// a sequence while we wait for it, we go on to a later one, so locks are always taken in order.
fn lock_first_job(edit tx: Tx, wanted: Wanted) -> Job? {
  var locked_id = 0
  loop {
    job = try first_job_from(edit tx, locked_id, wanted)
    if job.sequence_id == locked_id { return job }
    locked_id = sequences.lock(edit tx, job.sequence_id).id
  }
}

fn first_job_from(edit tx: Tx, sequence_id: Int, wanted: Wanted) -> Job? {
  var jobs = shot_store.work_rows().where("state = 'queued'")
  if wanted.shot_id is some(id) { jobs = jobs.where("shot_id = {id}") }
  if wanted.layer is some(layer) { jobs = jobs.where("layer = {layer}") }
  tx.one<Job>("""
    select shot.sequence_id, work.*
    from {shot_store.shot_rows()} join {jobs} on work.shot_id = shot.id
    where shot.sequence_id >= {sequence_id}
    order by shot.sequence_id, shot.position, work.layer, work.first_frame limit 1
    """)
}

// ## After a restore

// Moves the ids past any that a restore has lost, and returns the next one.
//
// A backup can't know what was given out after it, so ids go on from the time, in microseconds. A
// render takes far longer than that to start, so they never catch up with the clock.
pub fn skip_lost_ids(edit tx: Tx) -> Int {
  micros = row.required(tx.one<Moment>("select now()")).micros()
  if micros < row.required(tx.execute_one<Int>("select nextval('render_id_seq')")) {
    fail error.conflict("Postgres's clock is behind the time of an earlier restore.")
  }

  row.required(tx.execute_one<Int>("select setval('render_id_seq', {micros})")) + 1
}

// ## Ending

type Output = Text where 1 <= it.size <= 1000
data Finished is Json { output: Output }

// A render is accepted even if no shot can use it now, since one may go back to its versions.
fn finish(_: Farm, edit tx: Tx, id: Int, finished: Finished) -> RenderView {
  end(edit tx, id, :finished, finished.output)
}

fn cancel(_: Farm, edit tx: Tx, id: Int) -> RenderView { end(edit tx, id, :canceled, none) }

fn end(edit tx: Tx, id: Int, state: RenderState, output: Str?) -> RenderView {
  (sequence, render) = lock(edit tx, id)
  if not render.can_end_as(state) {
    fail error.conflict("That render has already ended.", code: "already_{render.state}")
  }

  // The turn is taken under the sequence's lock, so its renders' turns are in the order of commits.
  ended = row.required(tx.execute_one<RenderRow>("""
    update {RenderRow.rows()}
    set state = {state}, output = {output}, end_turn = nextval('render_end_turn')
    where id = {id} returning *
    """))

  shot_store.settle_render(edit tx, sequence, ended)
  ended.view(edit tx)
}

// One that was canceled with no turn was taken off its pictures, so they can't be found again.
fn RenderRow.can_end_as(self, state: RenderState) -> Bool {
  match @state {
    :rendering => true
    :canceled => state == :finished and @end_turn is not none
    :finished => false
  }
}

// Locks a render's sequence, and returns the render as it then is.
fn lock(edit tx: Tx, id: Int) -> (LockedSequence, RenderRow) {
  sequence_id = find(edit tx, id).sequence_id
  sequence = sequences.lock(edit tx, sequence_id)
  (sequence, find(edit tx, id))
}

// ## Withdrawing

type Withdrawals {}
Withdrawals is tables.Shared { name = "withdrawal" }

data Withdrawal is Json { frames: AskedSpan? }

fn withdraw(_: Staff<Text>, edit tx: Tx, id: Int, asked: Withdrawal) -> RenderView {
  (sequence, render) = lock(edit tx, id)
  bad = render.frames_to_withdraw(asked.frames)
  shot_store.withdraw(edit tx, sequence, render, bad)
  tx.execute("""
    insert into {Withdrawals.rows()} (render_id, frames)
    values ({id}, int4multirange(int4range({bad.first}::int, {bad.last}::int, '[]')))
    on conflict (render_id) do update set frames = withdrawal.frames + excluded.frames
    """)

  render.view(edit tx)
}

fn RenderRow.frames_to_withdraw(self, asked: AskedSpan?) -> Span {
  claim succeeds
    == (@state is :finished | :canceled
      and if asked is some(range) { @first_frame <= range.first and range.last <= @last_frame })

  claim if succeeds {
    result.first == (asked?.first else @first_frame)
      and result.last == (asked?.last else @last_frame)
  }

  if @state == :rendering {
    fail error.conflict("A running render can't be withdrawn.", code: "not_finished")
  }

  AskedSpan { first, last } = asked else return Span { first: @first_frame, last: @last_frame }
  if first < @first_frame or last > @last_frame {
    fail error.new(422, "Those frames aren't all in the render.", code: "outside_render")
  }

  Span { first, last }
}

data WithdrawnRange is Row { first_frame: Frame, last_frame: Frame }

fn withdrawn_frames(edit tx: Tx, id: Int) -> List<Span> {
  found = tx.all<WithdrawnRange>("""
    select lower(range) as first_frame, upper(range) - 1 as last_frame
    from {Withdrawals.rows()}, unnest(withdrawal.frames) range
    where withdrawal.render_id = {id} order by first_frame
    """)

  found.map(range => Span { first: range.first_frame, last: range.last_frame })
}

// ## Showing

// The shot, its revision and the frames are as they were at the start, and that shot may since have
// been joined away. `used_in` is where its frames count today.
data RenderView is Json {
  id: Id<RenderRow>,
  sequence_id: Int,
  shot_id: Int?,
  revision: Int?,
  shot: Name,
  layer: Name,
  frames: Span,
  ingredients: Ingredients,
  started_at: Moment,
  state: RenderState,
  output: Text?,
  withdrawn: List<Span>,
  used_in: List<PlaceView>,
}

RenderView is row_ids.Searchable { skip ingredients }

fn show(_: SignedIn<Text>, edit tx: Tx, id: Int) -> RenderView { find(edit tx, id).view(edit tx) }

fn find(edit tx: Tx, id: Int) -> RenderRow { error.found(tx.find<RenderRow>(rows(), id)) }

fn RenderRow.view(self, edit tx: Tx) -> RenderView {
  used_in = tx.all<Place>(
    "select * from {shot_store.work_rows()} where render_id = {@id} order by render_frame"
  )

  RenderView {
    id: Id(@id),
    sequence_id: @sequence_id,
    shot_id: @shot_id,
    revision: @revision,
    shot: @shot_name,
    layer: @layer,
    frames: Span { first: @first_frame, last: @last_frame },
    ingredients: recipes.load(edit tx, @recipe_id),
    started_at: @started_at,
    state: @state,
    output: @output,
    withdrawn: withdrawn_frames(edit tx, @id),
    used_in: used_in.map(place => place.view()),
  }
}
