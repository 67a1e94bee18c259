// Takes a render's bad frames out of a shot. No recut adds footage, so they can't come back.
import /src/names { Name }
import ./continuity
import ./frames { Frame, Span }
import ./recut { Choices }
import ./schedule { is_needed, is_queued, is_usable, of_layer }
import ./shots { Placement, Shot }
import ./showing

// At `frame` of its shot, the placement has one of the `bad` frames of that render.
pub spec fn is_bad(placed: Placement, frame: Int, render_id: Int, bad: Span) -> Bool {
  placed.frames.first <= frame <= placed.frames.last
    and placed.footage.render_id == render_id
    and bad.first <= frame + placed.footage.offset <= bad.last
}

// None of the `bad` frames of that render is anywhere in the shot, in use or remembered.
pub spec fn is_free_of(shot: Shot, render_id: Int, bad: Span) -> Bool {
  every frame: Int { is_free_at(shot, frame, render_id, bad) }
}

spec fn is_free_at(shot: Shot, frame: Int, render_id: Int, bad: Span) -> Bool {
  every placed in shot.placements { not is_bad(placed, frame, render_id, bad) }
}

spec fn is_part_of(part: Placement, whole: Placement) -> Bool {
  identical(part, Placement { ..whole, frames: part.frames })
    and whole.frames.first <= part.frames.first
    and part.frames.last <= whole.frames.last
}

// `bad` is in the render's own numbers. Footage of an old version is withdrawn like any other.
pub fn withdraw(shot: Shot, render_id: Int, bad: Span) -> Shot {
  claim is_free_of(result, render_id, bad)

  // Every other rendered frame stays on its picture.
  claim every placed in shot.placements {
    every frame in placed.frames.first..=placed.frames.last {
      is_bad(placed, frame, render_id, bad) or any part in result.placements {
        is_part_of(part, placed) and part.frames.first <= frame <= part.frames.last
      }
    }
  }

  // No footage is added or moved, and the notes, layers and versions stay as they are.
  claim every part in result.placements {
    any placed in shot.placements { is_part_of(part, placed) }
  }

  claim identical(result, Shot { ..shot, placements: result.placements })

  Shot { ..shot, placements: shot.placements.flat_map(placed => remains(placed, render_id, bad)) }
}

// Returns the parts of a placement that come before and after the bad frames.
fn remains(placed: Placement, render_id: Int, bad: Span) -> List<Placement> {
  claim every part in result { is_part_of(part, placed) }
  claim every frame in placed.frames.first..=placed.frames.last {
    is_bad(placed, frame, render_id, bad)
      != any part in result { part.frames.first <= frame <= part.frames.last }
  }

  if placed.footage.render_id != render_id { return [placed] }
  Span { first, last } = placed.frames
  last_before = min(last, bad.first - placed.footage.offset - 1)
  first_after = max(first, bad.last - placed.footage.offset + 1)

  var parts = List<Placement>()
  if first <= last_before {
    parts.push(Placement { ..placed, frames: Span { first, last: last_before } })
  }

  if first_after <= last {
    parts.push(Placement { ..placed, frames: Span { first: first_after, last } })
  }

  parts
}

// ## What it does to the schedule

// A picture that had nothing else to use is queued, and one that had no bad frame is as it was.
pub proof fn queues_just_the_bad(shot: Shot, render_id: Int, bad: Span, layer: Name, frame: Frame) {
  claim is_queued(of_layer(withdraw(shot, render_id, bad), layer), frame)
    == (is_needed(shot, layer, frame) and every placed in shot.placements {
      if is_usable(shot, placed, layer, frame) { is_bad(placed, frame, render_id, bad) }
    })

  claim if every placed in shot.placements {
    not (is_usable(shot, placed, layer, frame) and is_bad(placed, frame, render_id, bad))
  } {
    continuity.has_same_state(
      of_layer(withdraw(shot, render_id, bad), layer),
      frame,
      of_layer(shot, layer),
      frame,
    )
  }

  schedule.state_follows_footage(shot, layer, frame)
  schedule.state_follows_footage(withdraw(shot, render_id, bad), layer, frame)
}

// A canceled render is used nowhere, so withdrawing it leaves every frame as it was.
pub proof fn canceled_changes_no_state(
  shot: Shot,
  render_id: Int,
  bad: Span,
  layer: Name,
  frame: Frame,
) {
  require every placed in shot.placements {
    if placed.footage.render_id == render_id { placed.footage.stage == :canceled }
  }

  claim continuity.has_same_state(
    of_layer(withdraw(shot, render_id, bad), layer),
    frame,
    of_layer(shot, layer),
    frame,
  )

  queues_just_the_bad(shot, render_id, bad, layer, frame)
}

// Nobody is pointed to a withdrawn file.
pub proof fn is_never_scheduled(shot: Shot, render_id: Int, bad: Span, layer: Name) {
  require is_free_of(shot, render_id, bad)

  claim every clip in of_layer(shot, layer) {
    every frame in clip.frames.first..=clip.frames.last {
      if clip.value.footage is some(footage) and footage.render_id == render_id {
        not (bad.first <= frame + footage.offset <= bad.last)
      }
    }
  }
}

// ## No edit brings a withdrawn frame back

pub proof fn stays_out_of_trim(shot: Shot, kept: Span, render_id: Int, bad: Span) {
  require is_free_of(shot, render_id, bad)

  claim if recut.trim(shot, kept) returns trimmed { is_free_of(trimmed, render_id, bad) }

  if recut.trim(shot, kept) returns trimmed {
    stays_out_of_part(trimmed, shot, kept.first - 1, render_id, bad)
  }
}

pub proof fn stays_out_of_split(
  shot: Shot,
  at: Frame,
  choices: Choices,
  render_id: Int,
  bad: Span,
) {
  require is_free_of(shot, render_id, bad)

  claim if recut.split(shot, at, choices) returns (head, tail) {
    is_free_of(head, render_id, bad) and is_free_of(tail, render_id, bad)
  }

  if recut.split(shot, at, choices) returns (head, tail) {
    stays_out_of_part(head, shot, 0, render_id, bad)
    stays_out_of_part(tail, shot, at - 1, render_id, bad)
  }
}

pub proof fn stays_out_of_join(
  head: Shot,
  tail: Shot,
  choices: Choices,
  render_id: Int,
  bad: Span,
) {
  require is_free_of(head, render_id, bad), is_free_of(tail, render_id, bad)

  claim if recut.join(head, tail, choices) returns joined { is_free_of(joined, render_id, bad) }

  if recut.join(head, tail, choices) returns joined {
    prove every frame: Int { is_free_at(joined, frame, render_id, bad) } by {
      if 1 <= frame <= head.frame_count {
        // The head's pictures keep their numbers, and the tail's come after them.
        stays_off_picture(joined, frame, head, frame, render_id, bad)
      } else if head.frame_count < frame <= joined.frame_count {
        stays_off_picture(joined, frame, tail, frame - head.frame_count, render_id, bad)
      }
    }
  }
}

pub proof fn stays_out_of_revise(shot: Shot, choices: Choices, render_id: Int, bad: Span) {
  require is_free_of(shot, render_id, bad)

  claim if recut.revise(shot, choices) returns revised { is_free_of(revised, render_id, bad) }
}

pub proof fn stays_out_of_new_list(
  shot: Shot,
  layer: Name,
  span: Span,
  shows: Set<Name>?,
  render_id: Int,
  bad: Span,
) {
  require is_free_of(shot, render_id, bad)

  claim if showing.set(shot, layer, span, shows) returns changed {
    is_free_of(changed, render_id, bad)
  }
}

// `part` has the pictures of `whole` that come after its first `skipped`.
proof fn stays_out_of_part(part: Shot, whole: Shot, skipped: Int, render_id: Int, bad: Span) {
  require is_free_of(whole, render_id, bad), shots.is_in_bounds(part)
  require every frame in 1..=part.frame_count {
    recut.has_same_attachments(part, frame, whole, frame + skipped)
  }

  claim is_free_of(part, render_id, bad)

  prove every frame: Int { is_free_at(part, frame, render_id, bad) } by {
    if 1 <= frame <= part.frame_count {
      stays_off_picture(part, frame, whole, frame + skipped, render_id, bad)
    }
  }
}

proof fn stays_off_picture(
  after: Shot,
  frame: Int,
  before: Shot,
  source: Int,
  render_id: Int,
  bad: Span,
) {
  require recut.has_same_attachments(after, frame, before, source)
  require is_free_at(before, source, render_id, bad)

  claim is_free_at(after, frame, render_id, bad)
}
