// The routes that start, end, withdraw and show renders.
import error
import json { Json }
import sql { Row }
import server/db { Tx }
import server/http { Created, SignedIn, Staff }
import server/row_ids { Id }
import server/verbs { Verbs }
import ./access { Farm }
import ./core/frames { AskedSpan, Frame, Span }
import ./core/shots { Ingredients }
import ./names { Name }
import ./places { Place, PlaceView }
import ./recipes
import ./renders { NewRender, RenderRow, RenderState }
import ./schedule_store
import ./sequences
import ./shot_store
import ./withdrawal_store

pub fn add_routes(edit router: http.Router<Text>) { router.query("GET /renders/:id", show) }

pub fn add_farm_routes(edit router: http.Router<Text>) {
  router.change("POST /renders", start)
  router.change("POST /renders/:id/finish", finish)
  router.change("POST /renders/:id/cancel", cancel)
}

pub fn add_supervisor_routes(edit router: http.Router<Text>) {
  router.change("POST /renders/:id/withdraw", withdraw)
}

// ## Starting

data Wanted is Json { shot_id: Int?, layer: Name?, max_frames: Frame = frames.max_frames }
data Job is Row { sequence_id: Int, place: Place, layer: Name }

fn start(_: Farm, edit tx: Tx, wanted: Wanted) -> Created<RenderView> {
  job = lock_first_job(edit tx, wanted)
    else fail error.new(404, "No such job is queued.", code: "no_job")
  locked = shot_store.lock(edit tx, job.place.shot_id)
  outline = shot_store.load_outline(edit tx, locked.row)
  (span, ingredients) = outline.next_render(job.layer, job.place.span(), wanted.max_frames)
  recipe_id = recipes.find_or_add(edit tx, ingredients)

  render = renders.add(edit tx, locked.sequence, NewRender {
    shot_id: locked.row.id,
    revision: locked.row.revision,
    shot_name: locked.row.name,
    layer: job.layer,
    frames: span,
    recipe_id,
  })

  schedule_store.place(edit tx, locked.sequence, locked.row.id, outline, render)
  Created(view(edit tx, render))
}

// Returns the first job in the order of the cut, with its sequence locked. If other machines empty
// a sequence while we wait for it, we go on to a later one, so locks are always taken in order.
fn lock_first_job(edit tx: Tx, wanted: Wanted) -> Job? {
  var locked_id = 0
  loop {
    job = try first_job_from(edit tx, locked_id, wanted)
    if job.sequence_id == locked_id { return job }
    locked_id = sequences.lock(edit tx, job.sequence_id).id
  }
}

fn first_job_from(edit tx: Tx, sequence_id: Int, wanted: Wanted) -> Job? {
  var jobs = schedule_store.work_rows().where("state = 'queued'")
  if wanted.shot_id is some(id) { jobs = jobs.where("shot_id = {id}") }
  if wanted.layer is some(layer) { jobs = jobs.where("layer = {layer}") }
  tx.one<Job>("""
    select shot.sequence_id, work.*
    from {shot_store.shot_rows()} join {jobs} on work.shot_id = shot.id
    where shot.sequence_id >= {sequence_id}
    order by shot.sequence_id, shot.position, work.layer, work.first_frame limit 1
    """)
}

// ## Ending

type Output = Text where 1 <= it.size <= 1000
data Finished is Json { output: Output }

// A render is accepted even if no shot can use it now, since one may go back to its versions.
fn finish(_: Farm, edit tx: Tx, id: Int, finished: Finished) -> RenderView {
  end(edit tx, id, :finished, finished.output)
}

fn cancel(_: Farm, edit tx: Tx, id: Int) -> RenderView { end(edit tx, id, :canceled, none) }

fn end(edit tx: Tx, id: Int, state: RenderState, output: Str?) -> RenderView {
  locked = renders.lock(edit tx, id)
  ended = renders.end(edit tx, locked, state, output)

  // Recuts may have spread its pictures over several shots.
  for stored in shot_store.find_with(edit tx, locked.sequence, schedule_store.placements_of(id)) {
    outline = shot_store.load_outline(edit tx, stored)
    schedule_store.reschedule(edit tx, locked.sequence, stored.id, outline, ended.layer)
  }

  view(edit tx, ended)
}

// ## Withdrawing

data Withdrawal is Json { frames: AskedSpan? }

fn withdraw(_: Staff<Text>, edit tx: Tx, id: Int, asked: Withdrawal) -> RenderView {
  locked = renders.lock(edit tx, id)
  bad = locked.row.frames_to_withdraw(asked.frames)
  withdrawal_store.add(edit tx, locked, bad)
  view(edit tx, locked.row)
}

// ## Showing

// The shot, its revision and the frames are as they were at the start, and that shot may since have
// been joined away. `used_in` is where its frames count today.
data RenderView is Json {
  id: Id<RenderRow>,
  sequence_id: Int,
  shot_id: Int?,
  revision: Int?,
  shot: Name,
  layer: Name,
  frames: Span,
  ingredients: Ingredients,
  started_at: Moment,
  state: RenderState,
  output: Text?,
  withdrawn: List<Span>,
  used_in: List<PlaceView>,
}

RenderView is row_ids.Searchable { skip ingredients }

fn show(_: SignedIn<Text>, edit tx: Tx, id: Int) -> RenderView {
  render = renders.find(edit tx, id)
  view(edit tx, render)
}

fn view(edit tx: Tx, render: RenderRow) -> RenderView {
  used_in = tx.all<Place>(
    "select * from {schedule_store.work_rows()} where render_id = {render.id} order by render_frame"
  )

  RenderView {
    id: Id(render.id),
    sequence_id: render.sequence_id,
    shot_id: render.shot_id,
    revision: render.revision,
    shot: render.shot_name,
    layer: render.layer,
    frames: render.span(),
    ingredients: recipes.load(edit tx, render.recipe_id),
    started_at: render.started_at,
    state: render.state,
    output: render.output,
    withdrawn: withdrawal_store.frames_of(edit tx, render.id),
    used_in: used_in.map(place => place.view()),
  }
}
