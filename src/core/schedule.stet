// Decides which frames are reused and which are queued. A schedule is always worked out afresh from
// the shot, so no change has to patch a queue, and none can leave it wrong.
import /src/names { Name }
import ./frames { Frame }
import ./shots { Footage, Placement, Seconds, Shot, matches }
import ./tracks { Clip }

// A frame with no footage is waiting for a machine.
pub data Work { seconds_per_frame: Seconds, footage: Footage? }

pub spec fn is_needed(shot: Shot, layer: Name, frame: Int) -> Bool {
  frame <= shot.frame_count and any clip in shot.layers {
    clip.value.name == layer and clip.frames.first <= frame <= clip.frames.last
  }
}

pub spec fn has_cost(shot: Shot, name: Name, frame: Int, seconds_per_frame: Seconds) -> Bool {
  any clip in shot.layers {
    clip.value.name == name
      and clip.value.seconds_per_frame == seconds_per_frame
      and clip.frames.first <= frame <= clip.frames.last
  }
}

pub spec fn is_usable(shot: Shot, placed: Placement, layer: Name, frame: Int) -> Bool {
  placed.layer == layer
    and placed.footage.stage != :canceled
    and placed.frames.first <= frame <= placed.frames.last
    and matches(shot, placed.layer, placed.ingredients.value, frame)
}

spec fn is_sound(shot: Shot, layer: Name, frame: Int, chosen: Footage?) -> Bool {
  chosen is none or any placed in shot.placements {
    chosen == some(placed.footage) and is_usable(shot, placed, layer, frame)
  }
}

// Finished footage beats unfinished, and the first to be finished is best. Ids settle a tie.
spec fn is_as_good(chosen: Footage?, other: Footage) -> Bool {
  chosen is some(footage)
    and if other.stage is :finished(other_turn) {
      footage.stage is :finished(turn)
        and (turn < other_turn or (turn == other_turn and footage.render_id <= other.render_id))
    }
}

pub fn of_layer(shot: Shot, layer: Name) -> List<Clip<Work>> {
  // Each needed frame is in the schedule exactly once, and no other frame is.
  claim every frame: Int {
    result.count(clip => clip.frames.has(frame))
      == if is_needed(shot, layer, frame) { 1 } else { 0 }
  }

  // Footage is only used on its own pictures, and only if its ingredients match the layer's.
  claim every clip in result {
    every frame in clip.frames.first..=clip.frames.last {
      is_sound(shot, layer, frame, clip.value.footage)
    }
  }

  // No frame is queued if it has usable footage, or left unfinished if that footage is finished.
  // Nor does it come from a render that was finished later.
  claim every clip in result {
    every frame in clip.frames.first..=clip.frames.last {
      every placed in shot.placements {
        if is_usable(shot, placed, layer, frame) { is_as_good(clip.value.footage, placed.footage) }
      }
    }
  }

  // Nobody is left waiting for a render that has been canceled.
  claim every clip in result {
    if clip.value.footage is some(footage) { footage.stage != :canceled }
  }

  // A frame is estimated at the cost that its layer has there.
  claim every clip in result {
    every frame in clip.frames.first..=clip.frames.last {
      has_cost(shot, layer, frame, clip.value.seconds_per_frame)
    }
  }

  (costs, footage) = (cost_of_each_frame(shot, layer), footage_of_each_frame(shot, layer))
  tracks.of_frames(List.filled_by(shot.frame_count, at => {
    costs[at].map(seconds_per_frame => Work { seconds_per_frame, footage: footage[at] })
  }))
}

// A frame that the layer isn't needed for has no cost.
fn cost_of_each_frame(shot: Shot, layer: Name) -> List<Seconds?> {
  claim result.size == shot.frame_count
  claim every at, cost in result { (cost is not none) == is_needed(shot, layer, at + 1) }
  claim every at, cost in result {
    if cost is some(seconds) { has_cost(shot, layer, at + 1, seconds) }
  }

  needed = shot.layers.filter(clip => clip.value.name == layer)
  List.filled_by(shot.frame_count, at => {
    needed.first_where(clip => clip.frames.has(at + 1))?.value.seconds_per_frame
  })
}

fn footage_of_each_frame(shot: Shot, layer: Name) -> List<Footage?> {
  claim result.size == shot.frame_count
  claim every at, chosen in result { is_sound(shot, layer, at + 1, chosen) }
  claim every at, chosen in result {
    every placed in shot.placements {
      if is_usable(shot, placed, layer, at + 1) { is_as_good(chosen, placed.footage) }
    }
  }

  var best: List<Footage?> = List.filled(shot.frame_count, none)
  for placed in shot.placements {
    if placed.layer == layer and placed.footage.stage != :canceled {
      offer(edit best, placed.footage, matching_frames(shot, placed))
    }
  }

  best
}

// Of footage that's equally good, the first to be offered stays.
fn offer(edit best: [Footage?], footage: Footage, usable: [Frame]) {
  require best.size <= frames.max_frames
  claim every at, before in old best {
    best[at]
      == if usable.has(at + 1) and not is_as_good(before, footage) { some(footage) } else { before }
  }

  for frame in usable {
    if best[frame - 1] is some(held) and not replaces(footage, held) { continue }
    best[frame - 1] = footage
  }
}

fn replaces(offered: Footage, held: Footage) -> Bool {
  :finished(turn) = offered.stage else return false
  :finished(held_turn) = held.stage else return true
  if turn == held_turn { offered.render_id < held.render_id } else { turn < held_turn }
}

// Compares the ingredients once for each steady part, since they can't change within one.
fn matching_frames(shot: Shot, placed: Placement) -> List<Frame> {
  claim every frame: Frame {
    result.has(frame)
      == (frame <= shot.frame_count
        and placed.frames.has(frame)
        and matches(shot, placed.layer, placed.ingredients.value, frame))
  }

  var matching = List<Frame>(), next = Int(placed.frames.first)
  last = min(placed.frames.last, shot.frame_count)
  while next <= last {
    invariant placed.frames.first <= next
    invariant every frame: Frame {
      matching.has(frame)
        == (placed.frames.first <= frame < next
          and frame <= last
          and matches(shot, placed.layer, placed.ingredients.value, frame))
    }

    part = shot.steady_part(placed.layer, frames.Span { first: next, last })
    if shot.is_made_from(placed.layer, placed.ingredients.value, part.first) {
      matching.append(part.list())
    }

    next = part.last + 1
  }

  matching
}

pub spec fn is_finished(work: [Clip<Work>], frame: Int) -> Bool {
  any clip in work {
    clip.frames.has(frame) and clip.value.footage is some(footage) and footage.is_finished()
  }
}

pub spec fn is_rendering(work: [Clip<Work>], frame: Int) -> Bool {
  any clip in work {
    clip.frames.has(frame) and clip.value.footage is some(footage) and not footage.is_finished()
  }
}

pub spec fn is_queued(work: [Clip<Work>], frame: Int) -> Bool {
  any clip in work { clip.frames.has(frame) and clip.value.footage is none }
}

pub spec fn is_started(shot: Shot, layer: Name, frame: Int) -> Bool {
  is_needed(shot, layer, frame)
    and any placed in shot.placements { is_usable(shot, placed, layer, frame) }
}

pub spec fn is_rendered(shot: Shot, layer: Name, frame: Int) -> Bool {
  is_needed(shot, layer, frame) and any placed in shot.placements {
    placed.footage.is_finished() and is_usable(shot, placed, layer, frame)
  }
}

// `chosen` is usable on that frame, and no usable footage is better.
pub spec fn is_best(shot: Shot, layer: Name, frame: Int, chosen: Footage?) -> Bool {
  is_sound(shot, layer, frame, chosen) and every placed in shot.placements {
    if is_usable(shot, placed, layer, frame) { is_as_good(chosen, placed.footage) }
  }
}

pub proof fn uses_the_best(shot: Shot, layer: Name, frame: Frame) {
  claim every clip in of_layer(shot, layer) {
    if clip.frames.has(frame) { is_best(shot, layer, frame, clip.value.footage) }
  }
}

pub proof fn state_follows_footage(shot: Shot, layer: Name, frame: Frame) {
  claim is_finished(of_layer(shot, layer), frame) == is_rendered(shot, layer, frame)
  claim is_rendering(of_layer(shot, layer), frame)
    == (is_started(shot, layer, frame) and not is_rendered(shot, layer, frame))
  claim is_queued(of_layer(shot, layer), frame)
    == (is_needed(shot, layer, frame) and not is_started(shot, layer, frame))
}
