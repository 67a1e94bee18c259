// Lists of the scheduled work, in the order of the cut.
import json { Json }
import sql { Row }
import server/db { Page, Tx }
import server/http { SignedIn }
import server/verbs { Verbs }
import ./core/frames { Span }
import ./paging { Paging }
import ./progress { Hours }
import ./renders
import ./schedule_store { WorkRow, WorkState }
import ./sequences
import ./shot_store

pub fn add_routes(edit router: http.Router<Text>) {
  router.query("GET /jobs", list_jobs)
  router.query("GET /sequences/:id/missing", list_missing)
  router.query("GET /shots/:id/frames", list_frames)
}

fn list_jobs(_: SignedIn<Text>, edit tx: Tx, wanted: Paging) -> Page<WorkView> {
  page_of(edit tx, all_work().where("state = 'queued'"), wanted)
}

fn list_missing(_: SignedIn<Text>, edit tx: Tx, id: Int, wanted: Paging) -> Page<WorkView> {
  sequences.check_exists(edit tx, id)
  page_of(edit tx, all_work().where("sequence_id = {id} and state <> 'finished'"), wanted)
}

fn list_frames(_: SignedIn<Text>, edit tx: Tx, id: Int, wanted: Paging) -> Page<WorkView> {
  stored = shot_store.find(edit tx, id)
  page_of(edit tx, all_work().where("shot_id = {stored.id}"), wanted)
}

data ShotWork is Row {
  sequence_id: Int,
  position: Int,
  shot_name: Text,
  work: WorkRow,
  output: Text?,
}

fn all_work() -> sql.Rows<ShotWork> {
  """
    select shot.sequence_id, shot.position, shot.name as shot_name, work.*,
      (select render.output from {renders.rows()} where render.id = work.render_id) as output
    from {shot_store.shot_rows()} join {schedule_store.work_rows()} on work.shot_id = shot.id
    """
}

// `render_frames` are the numbers that these frames have in the render, and so in its files.
data WorkView is Json {
  shot_id: Int,
  shot: Text,
  layer: Text,
  frames: Span,
  state: WorkState,
  machine_hours: Hours?,
  render_id: Int?,
  render_frames: Span?,
  output: Text?,
}

fn page_of(edit tx: Tx, rows: sql.Rows<ShotWork>, wanted: Paging) -> Page<WorkView> {
  page = tx.page<ShotWork>(rows, "sequence_id, position, layer, first_frame", wanted.page())
  paging.map(page, found => found.view())
}

fn ShotWork.view(self) -> WorkView {
  span = @work.place.span()
  seconds = span.count() * @work.seconds_per_frame
  WorkView {
    shot_id: @work.place.shot_id,
    shot: @shot_name,
    layer: @work.layer,
    frames: span,
    state: @work.state,
    machine_hours: if @work.state is :finished { none } else { progress.hours(seconds) },
    render_id: @work.render_id,
    render_frames: @work.render_frame.map(first => Span { first, last: first + span.count() - 1 }),
    output: @output,
  }
}
