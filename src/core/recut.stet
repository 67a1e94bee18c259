// The edits that make new shots from old ones. They only move things along with their pictures.
// What can be reused afterward is for schedule.stet to decide.
import ./frames { Frame, Renumbering, Span }
import ./shots { Asset, Layer, Placement, Shot }
import ./tracks { is_on }

pub table Refusal | message: Literal {
  outside_shot    | "Those frames aren't all in the shot."
  empty_half      | "A split has to leave a frame on each side."
}

// Frame `frame` of `after` has just the notes, layers, characters and footage that frame `source`
// of `before` had.
pub spec fn is_same_picture(after: Shot, frame: Int, before: Shot, source: Int) -> Bool {
  (every note: Int {
    is_on(after.notes, note, frame) == is_on(before.notes, note, source)
  })
    and (every layer: Layer {
      is_on(after.layers, layer, frame) == is_on(before.layers, layer, source)
    })
    and (every character: Asset {
      is_on(after.cast, character, frame) == is_on(before.cast, character, source)
    })
    and has_footage_of(after.placements, frame, before.placements, source)
    and has_footage_of(before.placements, source, after.placements, frame)
}

// Each rendered picture that `theirs` has at `their_frame`, `ours` has at `frame`.
spec fn has_footage_of(
  ours: [Placement],
  frame: Int,
  theirs: [Placement],
  their_frame: Int,
) -> Bool {
  every other in theirs {
    if other.frames.first <= their_frame <= other.frames.last {
      any placed in ours {
        placed.frames.first <= frame <= placed.frames.last
          and placed.layer == other.layer
          and identical(placed.ingredients, other.ingredients)
          and placed.footage.render_id == other.footage.render_id
          and placed.footage.is_finished == other.footage.is_finished
          and frame + placed.footage.offset == their_frame + other.footage.offset
      }
    }
  }
}

pub fn trim(shot: Shot, kept: Span) -> Shot {
  claim fails == (kept.last > shot.frame_count)
  claim if succeeds {
    result.frame_count == kept.last - kept.first + 1
      and result.camera == shot.camera
      and every frame in 1..=result.frame_count {
        is_same_picture(result, frame, shot, frame + kept.first - 1)
      }
  }

  if kept.last > shot.frame_count { fail Refusal.outside_shot }
  renumbered(shot, Renumbering { kept, shift: 1 - kept.first })
}

// Frame `at` becomes the first of the second shot.
pub fn split(shot: Shot, at: Frame) -> (Shot, Shot) {
  claim succeeds == (1 < at <= shot.frame_count)
  claim if succeeds {
    result.0.frame_count == at - 1
      and result.0.camera == shot.camera
      and every frame in 1..at { is_same_picture(result.0, frame, shot, frame) }
  }

  claim if succeeds {
    result.0.frame_count + result.1.frame_count == shot.frame_count
      and result.1.camera == shot.camera
      and every frame in 1..=result.1.frame_count {
        is_same_picture(result.1, frame, shot, frame + at - 1)
      }
  }

  if at == 1 or at > shot.frame_count { fail Refusal.empty_half }
  head = trim(shot, Span { first: 1, last: at - 1 })
  tail = trim(shot, Span { first: at, last: shot.frame_count })
  (head, tail)
}

fn renumbered(shot: Shot, by: Renumbering) -> Shot {
  Shot {
    frame_count: by.kept.last + by.shift,
    camera: shot.camera,
    cast: tracks.renumbered(shot.cast, by),
    layers: tracks.renumbered(shot.layers, by),
    notes: tracks.renumbered(shot.notes, by),
    placements: shot.placements.filter_map(placed => Placement {
      ..placed,
      frames: try by.apply(placed.frames),
      footage: shots.Footage { ..placed.footage, offset: placed.footage.offset - by.shift },
    }),
  }
}
