// What supervisors watch: how many frames are missing, and how many machine hours they'll take.
import error
import format { Flat }
import json { Json }
import sql { Row }
import server/db { Page, Tx }
import server/http { SignedIn }
import server/verbs { Verbs }
import ./paging { Paging }
import ./schedule_store
import ./sequences
import ./shot_store

pub fn add_routes(edit router: http.Router<Text>) {
  router.query("GET /sequences", list_sequences)
  router.query("GET /sequences/:id", show_sequence)
  router.query("GET /sequences/:id/shots", list_shots)
}

pub type Hours = Decimal(2)

// Rounds up to a hundredth of an hour, which is 36 seconds, so work that's left never shows as
// none.
pub fn hours(seconds: Size) -> Hours {
  claim seconds <= result.units * 36 < seconds + 36

  Hours.units(seconds.ceil_div(36))
}

// A frame counts once for each layer that needs it, and is missing until it's finished.
data Totals is Row { needed_frames: Int, missing_frames: Int, missing_seconds: Size }
data Progress { needed_frames: Int, missing_frames: Int, machine_hours: Hours }

fn Totals.view(self) -> Flat<Progress> {
  Flat(Progress {
    needed_frames: @needed_frames,
    missing_frames: @missing_frames,
    machine_hours: hours(@missing_seconds),
  })
}

data ShotTotals is Row {
  id: Int,
  sequence_id: Int,
  position: Int,
  name: Text,
  revision: Int,
  frame_count: Int,
  totals: Totals,
}

fn shot_totals() -> sql.Rows<ShotTotals> {
  """
    select shot.id, shot.sequence_id, shot.position, shot.name, shot.revision, shot.frame_count, totals.*
    from {shot_store.shot_rows()}, lateral (
      select coalesce(sum(frames), 0)::bigint as needed_frames,
        coalesce(sum(frames) filter (where is_missing), 0)::bigint as missing_frames,
        coalesce(sum(frames * seconds) filter (where is_missing), 0)::bigint as missing_seconds
      from (
        select work.last_frame - work.first_frame + 1 as frames, work.seconds_per_frame as seconds,
          work.state <> 'finished' as is_missing
        from {schedule_store.work_rows()} where work.shot_id = shot.id) ranges) totals
    """
}

data SequenceTotals is Row { id: Int, name: Text, totals: Totals }

fn sequence_totals() -> sql.Rows<SequenceTotals> {
  """
    select sequence.id, sequence.name, totals.*
    from {sequences.rows()}, lateral (
      select coalesce(sum(needed_frames), 0)::bigint as needed_frames,
        coalesce(sum(missing_frames), 0)::bigint as missing_frames,
        coalesce(sum(missing_seconds), 0)::bigint as missing_seconds
      from {shot_totals()} shots where shots.sequence_id = sequence.id) totals
    """
}

data SequenceProgress is Json { id: Int, name: Text, progress: Flat<Progress> }

fn SequenceTotals.view(self) -> SequenceProgress {
  SequenceProgress { id: @id, name: @name, progress: @totals.view() }
}

fn list_sequences(_: SignedIn<Text>, edit tx: Tx, wanted: Paging) -> Page<SequenceProgress> {
  paging.map(tx.page<SequenceTotals>(sequence_totals(), "id", wanted.page()), found => found.view())
}

fn show_sequence(_: SignedIn<Text>, edit tx: Tx, id: Int) -> SequenceProgress {
  error.found(tx.find<SequenceTotals>(sequence_totals(), id)).view()
}

data ShotProgress is Json {
  id: Int,
  name: Text,
  revision: Int,
  frame_count: Int,
  progress: Flat<Progress>,
}

fn list_shots(_: SignedIn<Text>, edit tx: Tx, id: Int, wanted: Paging) -> Page<ShotProgress> {
  sequences.check_exists(edit tx, id)
  page =
    tx.page<ShotTotals>(shot_totals().where("sequence_id = {id}"), "position, id", wanted.page())
  paging.map(page, found => ShotProgress {
    id: found.id,
    name: found.name,
    revision: found.revision,
    frame_count: found.frame_count,
    progress: found.totals.view(),
  })
}
