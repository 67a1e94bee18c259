// What finishing or canceling a render does to a schedule. A route saves the render's new stage and
// loads its shots again, so these lemmas compare a shot as it's loaded before and after.
import /src/names { Name }
import ./frames { Frame, Span }
import ./schedule { is_best, is_finished, is_needed, is_queued, is_usable, of_layer }
import ./shots { Footage, Placement, Shot, Stage, matches }
import ./withdrawal { is_free_of }

// The two shots differ only in that this render is now at `stage`.
spec fn has_ended(after: Shot, before: Shot, render_id: Int, stage: Stage) -> Bool {
  identical(after, Shot { ..before, placements: after.placements })
    and identical(
      after.placements,
      before.placements.map(placed => ended(placed, render_id, stage)),
    )
}

spec fn ended(placed: Placement, render_id: Int, stage: Stage) -> Placement {
  if placed.footage.render_id != render_id { return placed }
  Placement { ..placed, footage: Footage { ..placed.footage, stage } }
}

// The render isn't finished yet, and every one that is had an earlier turn.
spec fn is_next_to_finish(shot: Shot, render_id: Int, turn: Int) -> Bool {
  every placed in shot.placements {
    if placed.footage.stage is :finished(earlier) {
      placed.footage.render_id != render_id and earlier < turn
    }
  }
}

// Compositors may already have a finished frame's files, so no later finish replaces them.
pub proof fn finish_replaces_nothing(
  after: Shot,
  before: Shot,
  render_id: Int,
  turn: Int,
  layer: Name,
  frame: Frame,
) {
  require has_ended(after, before, render_id, :finished(turn))
  require is_next_to_finish(before, render_id, turn)

  claim every was in of_layer(before, layer) {
    every now in of_layer(after, layer) {
      if was.frames.has(frame)
          and now.frames.has(frame)
          and was.value.footage is some(held)
          and held.is_finished() {
        now.value.footage is some(used) and used.render_id == held.render_id
      }
    }
  }

  schedule.uses_the_best(before, layer, frame)
  schedule.uses_the_best(after, layer, frame)  // The best is the same, since the new turn is last.
  prove every held: Footage {
    every chosen: Footage? {
      if held.is_finished()
          and is_best(before, layer, frame, held)
          and is_best(after, layer, frame, chosen) {
        chosen is some(used) and used.render_id == held.render_id
      }
    }
  }
}

// Whether it was running or canceled, a finish adds just the needed pictures that it fits.
pub proof fn finish_adds_its_frames(
  after: Shot,
  before: Shot,
  render_id: Int,
  turn: Int,
  layer: Name,
  frame: Frame,
) {
  require has_ended(after, before, render_id, :finished(turn))

  claim is_finished(of_layer(after, layer), frame)
    == (is_finished(of_layer(before, layer), frame)
      or (is_needed(before, layer, frame) and any placed in before.placements {
        placed.footage.render_id == render_id
          and placed.layer == layer
          and placed.frames.first <= frame <= placed.frames.last
          and matches(before, layer, placed.ingredients.value, frame)
      }))

  schedule.state_follows_footage(before, layer, frame)
  schedule.state_follows_footage(after, layer, frame)
}

// After a cancel, a needed frame is queued just if it has no other usable render.
pub proof fn cancel_queues_its_frames(
  after: Shot,
  before: Shot,
  render_id: Int,
  layer: Name,
  frame: Frame,
) {
  require has_ended(after, before, render_id, :canceled)

  claim is_queued(of_layer(after, layer), frame)
    == (is_needed(before, layer, frame) and every placed in before.placements {
      if is_usable(before, placed, layer, frame) { placed.footage.render_id == render_id }
    })

  schedule.state_follows_footage(after, layer, frame)
}

// No finish or cancel brings back a withdrawn frame, even the finish of that frame's own render.
pub proof fn withdrawn_frames_stay_out(
  after: Shot,
  before: Shot,
  ended_id: Int,
  stage: Stage,
  withdrawn_id: Int,
  bad: Span,
) {
  require has_ended(after, before, ended_id, stage), is_free_of(before, withdrawn_id, bad)

  claim is_free_of(after, withdrawn_id, bad)
}
