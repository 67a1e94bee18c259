// Loads and saves shots. Only this module writes their tables, and it saves a shot's schedule along
// with every change to it.
import error
import json { Json }
import sql { Row }
import server/db { Tx }
import server/row
import server/row_ids
import server/tables
import ./core/frames { Frame, Span }
import ./core/schedule
import ./core/shots { Asset, Footage, Ingredients, Layer, Placement, Seconds, Shot, Stage, Version }
import ./core/tracks { Clip }
import ./core/withdrawal
import ./names { Name }
import ./places { Place }
import ./recipes
import ./render_store { RenderRow, RenderState }
import ./sequences { LockedSequence }

// ## Tables

// `revision` goes up whenever the shot's frame numbers, versions or lists may have changed.
//
// `position` orders a sequence's shots, and never changes, since a page's `next` holds it. A shot
// takes up one position for each frame, which leaves room for any split.
pub data ShotRow is Row {
  id: Int,
  sequence_id: Int,
  position: Int,
  name: Name,
  revision: Int,
  frame_count: Frame,
  camera_name: Name,
  camera_version: Version,
}

ShotRow is tables.Shared {
  name = "shot"
  fixed = ["sequence_id", "position"]
}

pub ShotRow is row_ids.Table {
  Key = Int
  fn column() -> row_ids.Column { ShotRow.whole().ids_in("id") }
}

data CastRow is Row { place: Place, name: Name, version: Version }
CastRow is tables.Shared { name = "appearance" }

data LayerRow is Row { place: Place, name: Name, seconds_per_frame: Seconds, shows: Set<Name>? }
LayerRow is tables.Shared { name = "layer" }

pub data PinRow is Row { place: Place, note_id: Int }
PinRow is tables.Shared { name = "pin" }

// `render_frame` is the number that the first frame has in the render.
data PlacementRow is Row { place: Place, render_id: Int, render_frame: Int }
PlacementRow is tables.Shared { name = "placement" }

pub type WorkState = queued | rendering | finished
pub WorkState is Json
pub WorkState is Row

// The schedule. Its queued rows are the jobs.
pub data WorkRow is Row {
  place: Place,
  layer: Name,
  seconds_per_frame: Seconds,
  state: WorkState,
  render_id: Int?,
  render_frame: Int?,
}

WorkRow is tables.Shared { name = "work" }

pub fn shot_rows() -> sql.Rows<ShotRow> { ShotRow.rows().read_only() }

pub fn pin_rows() -> sql.Rows<PinRow> { PinRow.rows().read_only() }

pub fn work_rows() -> sql.Rows<WorkRow> { WorkRow.rows().read_only() }

// ## Reading

pub fn find(edit tx: Tx, id: Int) -> ShotRow { error.found(tx.find<ShotRow>(ShotRow.rows(), id)) }

// Loads a shot without its notes and its footage.
pub fn load_outline(edit tx: Tx, stored: ShotRow) -> Shot {
  cast = tx.all<CastRow>(
    "select * from {CastRow.rows()} where shot_id = {stored.id} order by name, first_frame"
  )
  layers = tx.all<LayerRow>(
    "select * from {LayerRow.rows()} where shot_id = {stored.id} order by name, first_frame"
  )

  Shot {
    frame_count: stored.frame_count,
    camera: Asset { name: stored.camera_name, version: stored.camera_version },
    cast: cast.map(found => Clip {
      frames: found.place.span(),
      value: Asset { name: found.name, version: found.version },
    }),
    layers: layers.map(found => Clip {
      frames: found.place.span(),
      value: Layer {
        name: found.name,
        seconds_per_frame: found.seconds_per_frame,
        shows: found.shows,
      },
    }),
  }
}

pub fn load(edit tx: Tx, stored: ShotRow) -> Shot {
  var shot = load_outline(edit tx, stored)
  pins = tx.all<PinRow>("select * from {PinRow.rows()} where shot_id = {stored.id}")
  shot.notes = pins.map(pin => Clip { frames: pin.place.span(), value: pin.note_id })
  shot.placements = load_placements(edit tx, stored.id, render_store.rows())
  shot
}

// Loads a shot without its notes, and with the footage of just this render, in any state, and the
// uncanceled renders of its layer.
fn load_layer_of(edit tx: Tx, stored: ShotRow, render: RenderRow) -> Shot {
  var shot = load_outline(edit tx, stored)
  among = render_store.rows()
    .where("layer = {render.layer} and (state <> 'canceled' or id = {render.id})")
  shot.placements = load_placements(edit tx, stored.id, among)
  shot
}

data PlacedRender is Row {
  placed: PlacementRow,
  layer: Name,
  recipe_id: Int,
  state: RenderState,
  end_turn: Int?,
}

fn PlacedRender.stage(self) -> Stage {
  match @state {
    :rendering => :rendering
    :finished => :finished(@end_turn else 0)  // One with no turn ended before any that has one.
    :canceled => :canceled
  }
}

fn load_placements(edit tx: Tx, id: Int, among: sql.Rows<RenderRow>) -> List<Placement> {
  found = tx.all<PlacedRender>("""
    select placement.*, render.layer, render.recipe_id, render.state, render.end_turn
    from {PlacementRow.rows()} join {among} on render.id = placement.render_id
    where placement.shot_id = {id} order by render.id, placement.first_frame
    """)

  ingredients = recipes.load_all(edit tx, Set.of(found.map(render => render.recipe_id)))
  found.map(render => Placement {
    frames: render.placed.place.span(),
    layer: render.layer,
    ingredients: ingredients.get(render.recipe_id) else panic("every render has a recipe"),
    footage: Footage {
      render_id: render.placed.render_id,
      offset: render.placed.render_frame - render.placed.place.first_frame,
      stage: render.stage(),
    },
  })
}

// ## Locking

// A shot as it was read after its sequence was locked.
pub check LockedShot { pub sequence: LockedSequence, pub row: ShotRow }

pub fn lock(edit tx: Tx, id: Int) -> LockedShot {
  sequence_id = find(edit tx, id).sequence_id
  sequence = sequences.lock(edit tx, sequence_id)

  // It may have been recut while we waited.
  LockedShot { sequence, row: find(edit tx, id) }
}

pub fn lock_revision(edit tx: Tx, id: Int, revision: Int) -> LockedShot {
  locked = lock(edit tx, id)
  locked.check_revision(revision)
  locked
}

pub fn lock_next(edit tx: Tx, locked: LockedShot, id: Int) -> LockedShot {
  next = find(edit tx, id)
  following_id = tx.one<Int>("""
    select id from {ShotRow.rows()}
    where sequence_id = {locked.row.sequence_id} and position > {locked.row.position}
    order by position limit 1
    """)

  if following_id != next.id {
    fail error.conflict("That isn't the next shot in the sequence.", code: "not_next")
  }

  LockedShot { sequence: locked.sequence, row: next }
}

pub fn LockedShot.check_revision(self, revision: Int) {
  if @row.revision != revision {
    fail error.conflict("The shot has changed since that revision.", code: "stale_revision")
  }
}

// ## Writing

pub fn append(edit tx: Tx, sequence: LockedSequence, name: Name, shot: Shot) -> ShotRow {
  position = row.required(tx.one<Int>("""
    select coalesce(max(position + frame_count), 1) from {ShotRow.rows()}
    where sequence_id = {sequence.id}
    """))

  insert(edit tx, sequence.id, position, name, shot)
}

// Saves the two halves of the locked shot. `name` is the second's.
pub fn split(
  edit tx: Tx,
  locked: LockedShot,
  head: Shot,
  tail: Shot,
  name: Name,
) -> (ShotRow, ShotRow) {
  saved = replace(edit tx, locked, head)
  (saved, insert(edit tx, saved.sequence_id, saved.position + saved.frame_count, name, tail))
}

pub fn replace(edit tx: Tx, locked: LockedShot, shot: Shot) -> ShotRow {
  saved = ShotRow {
    ..locked.row,
    revision: locked.row.revision + 1,
    frame_count: shot.frame_count,
    camera_name: shot.camera.name,
    camera_version: shot.camera.version,
  }

  tx.save(ShotRow.rows(), locked.row, saved)
  delete_contents(edit tx, saved.id)
  insert_contents(edit tx, saved.id, shot)
  saved
}

pub fn remove(edit tx: Tx, locked: LockedShot) {
  delete_contents(edit tx, locked.row.id)
  tx.delete(ShotRow.rows(), locked.row)
}

pub fn pin_note(edit tx: Tx, locked: LockedShot, note_id: Int, span: Span) {
  tx.insert(PinRow.rows(), PinRow { place: Place(locked.row.id, span), note_id })
}

pub fn place_render(edit tx: Tx, locked: LockedShot, render: RenderRow) {
  tx.insert(PlacementRow.rows(), PlacementRow {
    place: Place(locked.row.id, render.span()),
    render_id: render.id,
    render_frame: render.first_frame,
  })

  reschedule(edit tx, locked.row, render)
}

// Reschedules each shot that has some of the pictures of a render that has just ended.
pub fn settle_render(edit tx: Tx, sequence: LockedSequence, render: RenderRow) {
  holders = tx.all<ShotRow>("""
    select * from {ShotRow.rows()} where sequence_id = {sequence.id} and id in (
      select placement.shot_id from {PlacementRow.rows()} where placement.render_id = {render.id})
    """)

  for stored in holders { reschedule(edit tx, stored, render) }
}

// Takes the `bad` frames of a render out of each shot that has any of them, in use or not.
pub fn withdraw(edit tx: Tx, sequence: LockedSequence, render: RenderRow, bad: Span) {
  of_render = PlacementRow.rows().where("render_id = {render.id}")
  holders = tx.all<ShotRow>("""
    select * from {ShotRow.rows()} where sequence_id = {sequence.id} and id in (
      select placement.shot_id from {of_render}
      where placement.render_frame <= {bad.last}
        and placement.render_frame + placement.last_frame - placement.first_frame >= {bad.first})
    """)

  for stored in holders {
    shot = withdrawal.withdraw(load_layer_of(edit tx, stored, render), render.id, bad)
    remaining = shot.placements.filter(placed => placed.footage.render_id == render.id)
    tx.execute("delete from {of_render} where shot_id = {stored.id}")
    insert_placements(edit tx, stored.id, remaining)
    save_schedule(edit tx, stored.id, shot, render.layer)
  }
}

// This runs twice for every render, so it reads one layer, and writes only the rows that differ.
fn reschedule(edit tx: Tx, stored: ShotRow, render: RenderRow) {
  shot = load_layer_of(edit tx, stored, render)
  save_schedule(edit tx, stored.id, shot, render.layer)
}

fn save_schedule(edit tx: Tx, id: Int, shot: Shot, layer: Name) {
  of_layer = WorkRow.rows().where("shot_id = {id} and layer = {layer}")
  before = Set.of(tx.all<WorkRow>("select * from {of_layer}"))
  after = Set.of(work_of(id, shot, layer))

  outdated = before.difference(after).map(work => Int(work.place.first_frame))
  tx.execute("delete from {of_layer} where first_frame = any({outdated})")
  _ = tx.insert_all(WorkRow.rows(), after.difference(before).into_list())
}

fn delete_contents(edit tx: Tx, id: Int) {
  tx.execute("delete from {CastRow.rows()} where shot_id = {id}")
  tx.execute("delete from {LayerRow.rows()} where shot_id = {id}")
  tx.execute("delete from {PinRow.rows()} where shot_id = {id}")
  tx.execute("delete from {PlacementRow.rows()} where shot_id = {id}")
  tx.execute("delete from {WorkRow.rows()} where shot_id = {id}")
}

fn insert(edit tx: Tx, sequence_id: Int, position: Int, name: Name, shot: Shot) -> ShotRow {
  added = tx.execute_one<ShotRow>("""
    insert into {ShotRow.rows()}
      (sequence_id, position, name, frame_count, camera_name, camera_version)
    values ({sequence_id}, {position}, {name}, {shot.frame_count},
      {shot.camera.name}, {shot.camera.version})
    on conflict (sequence_id, name) do nothing returning *
    """)
    else fail error.conflict("Another shot in the sequence has that name.", code: "name_taken")

  insert_contents(edit tx, added.id, shot)
  added
}

fn insert_contents(edit tx: Tx, id: Int, shot: Shot) {
  _ = tx.insert_all(
    CastRow.rows(),
    shot.cast.map(clip => CastRow {
      place: Place(id, clip.frames),
      name: clip.value.name,
      version: clip.value.version,
    }),
  )
  _ = tx.insert_all(
    LayerRow.rows(),
    shot.layers.map(clip => LayerRow {
      place: Place(id, clip.frames),
      name: clip.value.name,
      seconds_per_frame: clip.value.seconds_per_frame,
      shows: clip.value.shows,
    }),
  )
  _ = tx.insert_all(
    PinRow.rows(),
    shot.notes.map(clip => PinRow { place: Place(id, clip.frames), note_id: clip.value }),
  )

  insert_placements(edit tx, id, shot.placements)
  for layer in shot.layer_names() { _ = tx.insert_all(WorkRow.rows(), work_of(id, shot, layer)) }
}

fn insert_placements(edit tx: Tx, id: Int, placements: [Placement]) {
  _ = tx.insert_all(
    PlacementRow.rows(),
    placements.map(placed => PlacementRow {
      place: Place(id, placed.frames),
      render_id: placed.footage.render_id,
      render_frame: placed.frames.first + placed.footage.offset,
    }),
  )
}

// The row's state, its render and its number in that render are those of this footage.
spec fn WorkRow.shows(self, footage: Footage) -> Bool {
  @state == (if footage.is_finished() { WorkState.finished } else { WorkState.rendering })
    and @render_id == some(footage.render_id)
    and @render_frame is some(number)
    and number == @place.first_frame + footage.offset
}

fn work_of(id: Int, shot: Shot, layer: Name) -> List<WorkRow> {
  claim every work in result { work.place.shot_id == id and work.layer == layer }
  claim every frame: Int {
    result.count(work => work.place.first_frame <= frame <= work.place.last_frame)
      == if schedule.is_needed(shot, layer, frame) { 1 } else { 0 }
  }

  claim every work in result {
    every frame in work.place.first_frame..=work.place.last_frame {
      schedule.has_cost(shot, layer, frame, work.seconds_per_frame)
        and (work.state is :finished) == schedule.is_rendered(shot, layer, frame)
        and (work.state is :queued) == not schedule.is_started(shot, layer, frame)
    }
  }

  // Nobody is pointed to the files of another picture, of other versions or of a later render.
  claim every work in result {
    every frame in work.place.first_frame..=work.place.last_frame {
      (work.state is :queued and work.render_id is none) or any placed in shot.placements {
        schedule.is_usable(shot, placed, layer, frame)
          and schedule.is_best(shot, layer, frame, placed.footage)
          and work.shows(placed.footage)
      }
    }
  }

  schedule.of_layer(shot, layer).map(clip => {
    footage = clip.value.footage
    WorkRow {
      place: Place(id, clip.frames),
      layer,
      seconds_per_frame: clip.value.seconds_per_frame,
      state: match footage?.stage {
        none => :queued
        some(:rendering) => :rendering
        some(:finished(_)) => :finished
        some(:canceled) => panic("no schedule uses a canceled render")
      },
      render_id: footage?.render_id,
      render_frame: footage.map(used => clip.frames.first + used.offset),
    }
  })
}
