// What a recut does to the schedule. A frame whose ingredients don't change is finished, rendering
// or queued afterward, just as it was before. There's a lemma for each edit that a route makes.
import /src/names { Name }
import ./frames { Frame, Span }
import ./recut { Choices, has_same_attachments, is_revised_picture }
import ./schedule {
  Work, is_finished, is_needed, is_queued, is_rendered, is_rendering, is_started, of_layer,
}
import ./shots { Asset, Shot, is_shown }
import ./showing
import ./tracks { Clip }

pub spec fn has_same_state(
  after: [Clip<Work>],
  frame: Int,
  before: [Clip<Work>],
  source: Int,
) -> Bool {
  is_finished(after, frame) == is_finished(before, source)
    and is_rendering(after, frame) == is_rendering(before, source)
    and is_queued(after, frame) == is_queued(before, source)
}

// The editor may have chosen new versions, but none for the camera or for anyone whom the layer
// shows on this frame.
pub spec fn keeps_versions(shot: Shot, layer: Name, frame: Int, choices: Choices) -> Bool {
  (choices.camera else shot.camera) == shot.camera and every character: Asset {
    if is_shown(shot, layer, character, frame) {
      (choices.characters.get(character.name) else character.version) == character.version
    }
  }
}

// The layer has the same ingredients on both frames.
spec fn looks_the_same(after: Shot, frame: Int, before: Shot, source: Int, layer: Name) -> Bool {
  after.camera == before.camera and every character: Asset {
    is_shown(after, layer, character, frame) == is_shown(before, layer, character, source)
  }
}

pub proof fn trim_keeps_state(shot: Shot, kept: Span, layer: Name, frame: Frame) {
  require kept.first <= frame <= kept.last <= shot.frame_count

  claim has_same_state(
    of_layer(recut.trim(shot, kept), layer),
    frame - kept.first + 1,
    of_layer(shot, layer),
    frame,
  )

  moving_keeps_state(recut.trim(shot, kept), frame - kept.first + 1, shot, frame, layer)
}

pub proof fn split_keeps_state(shot: Shot, at: Frame, choices: Choices, layer: Name, frame: Frame) {
  require frame <= shot.frame_count

  claim if recut.split(shot, at, choices) returns (head, _) and frame < at {
    has_same_state(of_layer(head, layer), frame, of_layer(shot, layer), frame)
  }

  claim if recut.split(shot, at, choices) returns (_, tail)
      and at <= frame
      and keeps_versions(shot, layer, frame, choices) {
    has_same_state(of_layer(tail, layer), frame - at + 1, of_layer(shot, layer), frame)
  }

  if recut.split(shot, at, choices) returns (head, tail) {
    if frame < at {
      moving_keeps_state(head, frame, shot, frame, layer)
    } else {
      revising_keeps_state(tail, frame - at + 1, shot, frame, choices, layer)
    }
  }
}

pub proof fn join_keeps_state(head: Shot, tail: Shot, choices: Choices, layer: Name, frame: Frame) {
  claim if recut.join(head, tail, choices) returns joined
      and frame <= head.frame_count
      and keeps_versions(head, layer, frame, choices) {
    has_same_state(of_layer(joined, layer), frame, of_layer(head, layer), frame)
  }

  claim if recut.join(head, tail, choices) returns joined
      and frame <= tail.frame_count
      and keeps_versions(tail, layer, frame, choices) {
    has_same_state(of_layer(joined, layer), head.frame_count + frame, of_layer(tail, layer), frame)
  }

  if recut.join(head, tail, choices) returns joined {
    if frame <= head.frame_count {
      revising_keeps_state(joined, frame, head, frame, choices, layer)
    }

    if frame <= tail.frame_count {
      revising_keeps_state(joined, head.frame_count + frame, tail, frame, choices, layer)
    }
  }
}

pub proof fn revise_keeps_state(shot: Shot, choices: Choices, layer: Name, frame: Frame) {
  require frame <= shot.frame_count

  claim if recut.revise(shot, choices) returns revised
      and keeps_versions(shot, layer, frame, choices) {
    has_same_state(of_layer(revised, layer), frame, of_layer(shot, layer), frame)
  }

  if recut.revise(shot, choices) returns revised {
    revising_keeps_state(revised, frame, shot, frame, choices, layer)
  }
}

pub proof fn new_list_keeps_state(
  shot: Shot,
  name: Name,
  span: Span,
  shows: Set<Name>?,
  layer: Name,
  frame: Frame,
) {
  claim if showing.set(shot, name, span, shows) returns changed {
    is_needed(changed, layer, frame) == is_needed(shot, layer, frame)
  }

  // No other layer or frame gets other ingredients.
  claim if showing.set(shot, name, span, shows) returns changed
      and (layer != name or not span.has(frame)) {
    looks_the_same(changed, frame, shot, frame, layer)
  }

  claim if showing.set(shot, name, span, shows) returns changed
      and looks_the_same(changed, frame, shot, frame, layer) {
    has_same_state(of_layer(changed, layer), frame, of_layer(shot, layer), frame)
  }

  schedule.state_follows_footage(shot, layer, frame)
  if showing.set(shot, name, span, shows) returns changed {
    schedule.state_follows_footage(changed, layer, frame)
    prove every clip in shot.layers {
      if clip.frames.has(frame) {
        tracks.is_on(changed.layers, showing.relisted(clip.value, frame, name, span, shows), frame)
      }
    }

    prove every clip in changed.layers {
      if clip.frames.has(frame) { tracks.is_on(changed.layers, clip.value, frame) }
    }
  }
}

proof fn revising_keeps_state(
  after: Shot,
  frame: Frame,
  before: Shot,
  source: Frame,
  choices: Choices,
  layer: Name,
) {
  require frame <= after.frame_count, source <= before.frame_count
  require is_revised_picture(after, frame, before, source, choices)

  claim if keeps_versions(before, layer, source, choices) {
    has_same_state(of_layer(after, layer), frame, of_layer(before, layer), source)
  }

  if keeps_versions(before, layer, source, choices) {
    moving_keeps_state(after, frame, before, source, layer)
  }
}

proof fn moving_keeps_state(after: Shot, frame: Frame, before: Shot, source: Frame, layer: Name) {
  require frame <= after.frame_count, source <= before.frame_count
  require has_same_attachments(after, frame, before, source)
  require looks_the_same(after, frame, before, source, layer)

  claim has_same_state(of_layer(after, layer), frame, of_layer(before, layer), source)

  // Each schedule goes by the usable footage, and a move neither loses nor adds any of that.
  schedule.state_follows_footage(after, layer, frame)
  schedule.state_follows_footage(before, layer, source)
  footage_stays_usable(after, frame, before, source, layer)
  footage_stays_usable(before, source, after, frame, layer)
}

proof fn footage_stays_usable(after: Shot, frame: Frame, before: Shot, source: Frame, layer: Name) {
  require frame <= after.frame_count
  require has_same_attachments(after, frame, before, source)
  require looks_the_same(after, frame, before, source, layer)

  claim if is_needed(before, layer, source) { is_needed(after, layer, frame) }
  claim if is_started(before, layer, source) { is_started(after, layer, frame) }
  claim if is_rendered(before, layer, source) { is_rendered(after, layer, frame) }
}
