// Loads and saves shots, with their characters, layers and notes' pins. Saving a shot also saves
// its placements and its schedule, through schedule_store.stet.
import error
import sql { Row }
import server/db { Tx }
import server/row
import server/row_ids
import server/tables
import ./core/frames { Frame, Span }
import ./core/shots { Asset, Layer, Seconds, Shot, Version }
import ./core/tracks { Clip }
import ./names { Name }
import ./places { Place }
import ./schedule_store { PlacementRow }
import ./sequences { LockedSequence }

// ## Tables

// `revision` goes up whenever the shot's frame numbers, versions or lists may have changed.
//
// `position` orders a sequence's shots, and never changes, since a page's `next` holds it. A shot
// takes up one position for each frame, which leaves room for any split.
pub data ShotRow is Row {
  id: Int,
  sequence_id: Int,
  position: Int,
  name: Name,
  revision: Int,
  frame_count: Frame,
  camera_name: Name,
  camera_version: Version,
}

ShotRow is tables.Shared {
  name = "shot"
  fixed = ["sequence_id", "position"]
}

pub ShotRow is row_ids.Table {
  Key = Int
  fn column() -> row_ids.Column { ShotRow.whole().ids_in("id") }
}

data CastRow is Row { place: Place, name: Name, version: Version }
CastRow is tables.Shared { name = "appearance" }

data LayerRow is Row { place: Place, name: Name, seconds_per_frame: Seconds, shows: Set<Name>? }
LayerRow is tables.Shared { name = "layer" }

pub data PinRow is Row { place: Place, note_id: Int }
PinRow is tables.Shared { name = "pin" }

pub fn shot_rows() -> sql.Rows<ShotRow> { ShotRow.rows().read_only() }

pub fn pin_rows() -> sql.Rows<PinRow> { PinRow.rows().read_only() }

// ## Reading

pub fn find(edit tx: Tx, id: Int) -> ShotRow { error.found(tx.find<ShotRow>(ShotRow.rows(), id)) }

// Returns each shot that has any of these placements.
pub fn find_with(
  edit tx: Tx,
  sequence: LockedSequence,
  placements: sql.Rows<PlacementRow>,
) -> List<ShotRow> {
  tx.all<ShotRow>("""
    select * from {ShotRow.rows()}
    where sequence_id = {sequence.id} and id in (select placement.shot_id from {placements})
    """)
}

// Loads a shot without its notes and its placements.
pub fn load_outline(edit tx: Tx, stored: ShotRow) -> Shot {
  cast = tx.all<CastRow>(
    "select * from {CastRow.rows()} where shot_id = {stored.id} order by name, first_frame"
  )
  layers = tx.all<LayerRow>(
    "select * from {LayerRow.rows()} where shot_id = {stored.id} order by name, first_frame"
  )

  Shot {
    frame_count: stored.frame_count,
    camera: Asset { name: stored.camera_name, version: stored.camera_version },
    cast: cast.map(found => Clip {
      frames: found.place.span(),
      value: Asset { name: found.name, version: found.version },
    }),
    layers: layers.map(found => Clip {
      frames: found.place.span(),
      value: Layer {
        name: found.name,
        seconds_per_frame: found.seconds_per_frame,
        shows: found.shows,
      },
    }),
  }
}

pub fn load(edit tx: Tx, stored: ShotRow) -> Shot {
  var shot = load_outline(edit tx, stored)
  pins = tx.all<PinRow>("select * from {PinRow.rows()} where shot_id = {stored.id}")
  shot.notes = pins.map(pin => Clip { frames: pin.place.span(), value: pin.note_id })
  shot.placements = schedule_store.load_placements(edit tx, stored.id)
  shot
}

// ## Locking

// A shot as it was read after its sequence was locked.
pub check LockedShot { pub sequence: LockedSequence, pub row: ShotRow }

pub fn lock(edit tx: Tx, id: Int) -> LockedShot {
  sequence_id = find(edit tx, id).sequence_id
  sequence = sequences.lock(edit tx, sequence_id)

  // It may have been recut while we waited.
  LockedShot { sequence, row: find(edit tx, id) }
}

pub fn lock_revision(edit tx: Tx, id: Int, revision: Int) -> LockedShot {
  locked = lock(edit tx, id)
  locked.check_revision(revision)
  locked
}

pub fn lock_next(edit tx: Tx, locked: LockedShot, id: Int) -> LockedShot {
  next = find(edit tx, id)
  following_id = tx.one<Int>("""
    select id from {ShotRow.rows()}
    where sequence_id = {locked.row.sequence_id} and position > {locked.row.position}
    order by position limit 1
    """)

  if following_id != next.id {
    fail error.conflict("That isn't the next shot in the sequence.", code: "not_next")
  }

  LockedShot { sequence: locked.sequence, row: next }
}

pub fn LockedShot.check_revision(self, revision: Int) {
  if @row.revision != revision {
    fail error.conflict("The shot has changed since that revision.", code: "stale_revision")
  }
}

// ## Writing

pub fn append(edit tx: Tx, sequence: LockedSequence, name: Name, shot: Shot) -> ShotRow {
  position = row.required(tx.one<Int>("""
    select coalesce(max(position + frame_count), 1) from {ShotRow.rows()}
    where sequence_id = {sequence.id}
    """))

  insert(edit tx, sequence, position, name, shot)
}

// Saves the two halves of the locked shot. `name` is the second's.
pub fn split(
  edit tx: Tx,
  locked: LockedShot,
  head: Shot,
  tail: Shot,
  name: Name,
) -> (ShotRow, ShotRow) {
  saved = replace(edit tx, locked, head)
  (saved, insert(edit tx, locked.sequence, saved.position + saved.frame_count, name, tail))
}

pub fn replace(edit tx: Tx, locked: LockedShot, shot: Shot) -> ShotRow {
  saved = ShotRow {
    ..locked.row,
    revision: locked.row.revision + 1,
    frame_count: shot.frame_count,
    camera_name: shot.camera.name,
    camera_version: shot.camera.version,
  }

  tx.save(ShotRow.rows(), locked.row, saved)
  delete_contents(edit tx, locked)
  insert_contents(edit tx, locked.sequence, saved.id, shot)
  saved
}

pub fn remove(edit tx: Tx, locked: LockedShot) {
  delete_contents(edit tx, locked)
  tx.delete(ShotRow.rows(), locked.row)
}

pub fn pin_note(edit tx: Tx, locked: LockedShot, note_id: Int, span: Span) {
  tx.insert(PinRow.rows(), PinRow { place: Place(locked.row.id, span), note_id })
}

fn delete_contents(edit tx: Tx, locked: LockedShot) {
  id = locked.row.id
  tx.execute("delete from {CastRow.rows()} where shot_id = {id}")
  tx.execute("delete from {LayerRow.rows()} where shot_id = {id}")
  tx.execute("delete from {PinRow.rows()} where shot_id = {id}")
  schedule_store.delete(edit tx, locked.sequence, id)
}

fn insert(edit tx: Tx, sequence: LockedSequence, position: Int, name: Name, shot: Shot) -> ShotRow {
  added = tx.execute_one<ShotRow>("""
    insert into {ShotRow.rows()}
      (sequence_id, position, name, frame_count, camera_name, camera_version)
    values ({sequence.id}, {position}, {name}, {shot.frame_count},
      {shot.camera.name}, {shot.camera.version})
    on conflict (sequence_id, name) do nothing returning *
    """)
    else fail error.conflict("Another shot in the sequence has that name.", code: "name_taken")

  insert_contents(edit tx, sequence, added.id, shot)
  added
}

fn insert_contents(edit tx: Tx, sequence: LockedSequence, id: Int, shot: Shot) {
  _ = tx.insert_all(
    CastRow.rows(),
    shot.cast.map(clip => CastRow {
      place: Place(id, clip.frames),
      name: clip.value.name,
      version: clip.value.version,
    }),
  )
  _ = tx.insert_all(
    LayerRow.rows(),
    shot.layers.map(clip => LayerRow {
      place: Place(id, clip.frames),
      name: clip.value.name,
      seconds_per_frame: clip.value.seconds_per_frame,
      shows: clip.value.shows,
    }),
  )
  _ = tx.insert_all(
    PinRow.rows(),
    shot.notes.map(clip => PinRow { place: Place(id, clip.frames), note_id: clip.value }),
  )

  schedule_store.insert(edit tx, sequence, id, shot)
}
