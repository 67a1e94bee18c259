// Loads and saves a shot's placements, which say where each render's pictures are, and its
// schedule. Whatever changes the placements here saves the schedule that follows from them.
//
// An `outline` is a shot without its notes and its placements, as `shot_store.load_outline` gives.
import json { Json }
import sql { Row }
import server/db { Tx }
import server/tables
import ./core/frames { Span }
import ./core/schedule
import ./core/shots { Footage, Placement, Seconds, Shot, Stage }
import ./core/withdrawal
import ./names { Name }
import ./places { Place }
import ./recipes
import ./renders { RenderRow, RenderState }
import ./sequences { LockedSequence }

// ## Tables

// `render_frame` is the number that the first frame has in the render.
pub data PlacementRow is Row { place: Place, render_id: Int, render_frame: Int }
PlacementRow is tables.Shared { name = "placement" }

pub type WorkState = queued | rendering | finished
pub WorkState is Json
pub WorkState is Row

// The schedule. Its queued rows are the jobs.
pub data WorkRow is Row {
  place: Place,
  layer: Name,
  seconds_per_frame: Seconds,
  state: WorkState,
  render_id: Int?,
  render_frame: Int?,
}

WorkRow is tables.Shared { name = "work" }

pub fn work_rows() -> sql.Rows<WorkRow> { WorkRow.rows().read_only() }

pub fn placements_of(render_id: Int) -> sql.Rows<PlacementRow> {
  PlacementRow.rows().where("render_id = {render_id}").read_only()
}

// Those of a render's placements that have any of these frames, in the render's own numbers.
pub fn placements_with(render_id: Int, span: Span) -> sql.Rows<PlacementRow> {
  placements_of(render_id).where(
    "render_frame <= {span.last} and render_frame + last_frame - first_frame >= {span.first}"
  )
}

// ## Reading

pub fn load_placements(edit tx: Tx, shot_id: Int) -> List<Placement> {
  load_among(edit tx, shot_id, renders.rows())
}

data PlacedRender is Row {
  placed: PlacementRow,
  layer: Name,
  recipe_id: Int,
  state: RenderState,
  end_turn: Int?,
}

fn PlacedRender.stage(self) -> Stage {
  match @state {
    :rendering => :rendering
    :finished => :finished(@end_turn else 0)  // One with no turn ended before any that has one.
    :canceled => :canceled
  }
}

fn load_among(edit tx: Tx, shot_id: Int, among: sql.Rows<RenderRow>) -> List<Placement> {
  found = tx.all<PlacedRender>("""
    select placement.*, render.layer, render.recipe_id, render.state, render.end_turn
    from {PlacementRow.rows()} join {among} on render.id = placement.render_id
    where placement.shot_id = {shot_id} order by render.id, placement.first_frame
    """)

  ingredients = recipes.load_all(edit tx, Set.of(found.map(render => render.recipe_id)))
  found.map(render => Placement {
    frames: render.placed.place.span(),
    layer: render.layer,
    ingredients: ingredients.get(render.recipe_id) else panic("every render has a recipe"),
    footage: Footage {
      render_id: render.placed.render_id,
      offset: render.placed.render_frame - render.placed.place.first_frame,
      stage: render.stage(),
    },
  })
}

// ## Writing a whole shot's

pub fn insert(edit tx: Tx, _: LockedSequence, shot_id: Int, shot: Shot) {
  insert_placements(edit tx, shot_id, shot.placements)
  for layer in shot.layer_names() {
    _ = tx.insert_all(WorkRow.rows(), work_of(shot_id, shot, layer))
  }
}

pub fn delete(edit tx: Tx, _: LockedSequence, shot_id: Int) {
  tx.execute("delete from {PlacementRow.rows()} where shot_id = {shot_id}")
  tx.execute("delete from {WorkRow.rows()} where shot_id = {shot_id}")
}

fn insert_placements(edit tx: Tx, shot_id: Int, placements: [Placement]) {
  _ = tx.insert_all(
    PlacementRow.rows(),
    placements.map(placed => PlacementRow {
      place: Place(shot_id, placed.frames),
      render_id: placed.footage.render_id,
      render_frame: placed.frames.first + placed.footage.offset,
    }),
  )
}

// ## Writing one layer's

// Puts a render that has just started on its frames.
pub fn place(
  edit tx: Tx,
  sequence: LockedSequence,
  shot_id: Int,
  take outline: Shot,
  render: RenderRow,
) {
  tx.insert(PlacementRow.rows(), PlacementRow {
    place: Place(shot_id, render.span()),
    render_id: render.id,
    render_frame: render.first_frame,
  })

  reschedule(edit tx, sequence, shot_id, outline, render.layer)
}

// This runs twice for every render, so it reads one layer, and writes only the rows that differ. It
// leaves out canceled renders, which no schedule uses.
pub fn reschedule(edit tx: Tx, _: LockedSequence, shot_id: Int, take outline: Shot, layer: Name) {
  among = renders.rows().where("layer = {layer} and state <> 'canceled'")
  shot = Shot { ..outline, placements: load_among(edit tx, shot_id, among) }
  save_schedule(edit tx, shot_id, shot, layer)
}

// Takes the `bad` frames of a render out of a shot, in use or not.
pub fn take_out(
  edit tx: Tx,
  _: LockedSequence,
  shot_id: Int,
  take outline: Shot,
  render: RenderRow,
  bad: Span,
) {
  // This render is loaded even if it's canceled, since its placements are saved again from what's
  // loaded. Otherwise its good frames would be lost too, and a late finish couldn't use them.
  among =
    renders.rows().where("layer = {render.layer} and (state <> 'canceled' or id = {render.id})")
  before = Shot { ..outline, placements: load_among(edit tx, shot_id, among) }

  shot = withdrawal.withdraw(before, render.id, bad)
  remaining = shot.placements.filter(placed => placed.footage.render_id == render.id)
  tx.execute(
    "delete from {PlacementRow.rows()} where render_id = {render.id} and shot_id = {shot_id}"
  )
  insert_placements(edit tx, shot_id, remaining)
  save_schedule(edit tx, shot_id, shot, render.layer)
}

fn save_schedule(edit tx: Tx, shot_id: Int, shot: Shot, layer: Name) {
  of_layer = WorkRow.rows().where("shot_id = {shot_id} and layer = {layer}")
  before = Set.of(tx.all<WorkRow>("select * from {of_layer}"))
  after = Set.of(work_of(shot_id, shot, layer))

  outdated = before.difference(after).map(work => Int(work.place.first_frame))
  tx.execute("delete from {of_layer} where first_frame = any({outdated})")
  _ = tx.insert_all(WorkRow.rows(), after.difference(before).into_list())
}

// ## The schedule as rows

// The row's state, its render and its number in that render are those of this footage.
spec fn WorkRow.points_to(self, footage: Footage) -> Bool {
  @state == (if footage.is_finished() { WorkState.finished } else { WorkState.rendering })
    and @render_id == some(footage.render_id)
    and @render_frame is some(number)
    and number == @place.first_frame + footage.offset
}

fn work_of(id: Int, shot: Shot, layer: Name) -> List<WorkRow> {
  claim every work in result { work.place.shot_id == id and work.layer == layer }
  claim every frame: Int {
    result.count(work => work.place.first_frame <= frame <= work.place.last_frame)
      == if schedule.is_needed(shot, layer, frame) { 1 } else { 0 }
  }

  claim every work in result {
    every frame in work.place.first_frame..=work.place.last_frame {
      schedule.has_cost(shot, layer, frame, work.seconds_per_frame)
        and (work.state is :finished) == schedule.is_rendered(shot, layer, frame)
        and (work.state is :queued) == not schedule.is_started(shot, layer, frame)
    }
  }

  // Nobody is pointed to the files of another picture, of other versions or of a later render.
  claim every work in result {
    every frame in work.place.first_frame..=work.place.last_frame {
      (work.state is :queued and work.render_id is none) or any placed in shot.placements {
        schedule.is_usable(shot, placed, layer, frame)
          and schedule.is_best(shot, layer, frame, placed.footage)
          and work.points_to(placed.footage)
      }
    }
  }

  schedule.of_layer(shot, layer).map(clip => {
    footage = clip.value.footage
    WorkRow {
      place: Place(id, clip.frames),
      layer,
      seconds_per_frame: clip.value.seconds_per_frame,
      state: match footage?.stage {
        none => :queued
        some(:rendering) => :rendering
        some(:finished(_)) => :finished
        some(:canceled) => panic("no schedule uses a canceled render")
      },
      render_id: footage?.render_id,
      render_frame: footage.map(used => clip.frames.first + used.offset),
    }
  })
}
