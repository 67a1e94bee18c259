// The edits that make new shots from old ones. They only move things along with their pictures.
// What can be reused afterward is for schedule.stet to decide.
import json { Json }
import /src/names { Name }
import /src/refusals { Refusal }
import ./frames { Frame, Renumbering, Span }
import ./shots { Asset, Footage, Layer, Placement, Shot, Version, is_in_bounds }
import ./tracks { Clip, has, is_on }

// The versions that an editor chooses for a shot. Whatever isn't named stays as it is.
pub data Choices { camera: Asset? = none, characters: Map<Name, Version> = Map() }
pub Choices is Json

// Frame `frame` of `after` has just the notes, layers, characters and footage that frame `source`
// of `before` had.
pub spec fn is_same_picture(after: Shot, frame: Int, before: Shot, source: Int) -> Bool {
  has_same_attachments(after, frame, before, source) and every character: Asset {
    is_on(after.cast, character, frame) == is_on(before.cast, character, source)
  }
}

// The same, but its camera and its characters are in the versions that the editor chose.
pub spec fn is_revised_picture(
  after: Shot,
  frame: Int,
  before: Shot,
  source: Int,
  choices: Choices,
) -> Bool {
  has_same_attachments(after, frame, before, source)
    and after.camera == (choices.camera else before.camera)
    and every character: Asset {
      is_on(after.cast, character, frame) == any clip in before.cast {
        clip.frames.first <= source <= clip.frames.last
          and character.name == clip.value.name
          and character.version == (choices.characters.get(clip.value.name) else clip.value.version)
      }
    }
}

pub spec fn has_same_attachments(after: Shot, frame: Int, before: Shot, source: Int) -> Bool {
  (every note: Int {
    is_on(after.notes, note, frame) == is_on(before.notes, note, source)
  })
    and (every layer: Layer {
      is_on(after.layers, layer, frame) == is_on(before.layers, layer, source)
    })
    and has_footage_of(after.placements, frame, before.placements, source)
    and has_footage_of(before.placements, source, after.placements, frame)
}

// Each rendered picture that `theirs` has at `their_frame`, `ours` has at `frame`.
spec fn has_footage_of(
  ours: [Placement],
  frame: Int,
  theirs: [Placement],
  their_frame: Int,
) -> Bool {
  every other in theirs {
    if other.frames.first <= their_frame <= other.frames.last {
      any placed in ours {
        placed.frames.first <= frame <= placed.frames.last
          and placed.layer == other.layer
          and identical(placed.ingredients, other.ingredients)
          and placed.footage.render_id == other.footage.render_id
          and placed.footage.stage == other.footage.stage
          and frame + placed.footage.offset == their_frame + other.footage.offset
      }
    }
  }
}

pub fn trim(shot: Shot, kept: Span) -> Shot {
  claim fails == (kept.last > shot.frame_count)
  claim if succeeds { is_in_bounds(result) }
  claim if succeeds {
    result.frame_count == kept.last - kept.first + 1
      and result.camera == shot.camera
      and every frame in 1..=result.frame_count {
        is_same_picture(result, frame, shot, frame + kept.first - 1)
      }
  }

  if kept.last > shot.frame_count { fail Refusal.outside_shot }
  renumbered(shot, Renumbering { kept, shift: 1 - kept.first })
}

// Frame `at` becomes the first of the second shot, and `choices` are that shot's.
pub fn split(shot: Shot, at: Frame, choices: Choices = Choices {}) -> (Shot, Shot) {
  claim succeeds
    == (1 < at <= shot.frame_count and every name, _ in choices.characters {
      any clip in shot.cast {
        clip.value.name == name and at <= clip.frames.last and clip.frames.first <= shot.frame_count
      }
    })

  claim if succeeds { is_in_bounds(result.0) and is_in_bounds(result.1) }
  claim if succeeds {
    result.0.frame_count == at - 1
      and result.0.camera == shot.camera
      and every frame in 1..at { is_same_picture(result.0, frame, shot, frame) }
  }

  claim if succeeds {
    result.0.frame_count + result.1.frame_count == shot.frame_count
      and every frame in 1..=result.1.frame_count {
        is_revised_picture(result.1, frame, shot, frame + at - 1, choices)
      }
  }

  if at == 1 or at > shot.frame_count { fail Refusal.empty_half }
  head = trim(shot, Span { first: 1, last: at - 1 })
  tail = trim(shot, Span { first: at, last: shot.frame_count })
  (head, revise(tail, choices))
}

pub fn revise(shot: Shot, choices: Choices) -> Shot {
  claim succeeds
    == every name, _ in choices.characters { shot.cast.any(clip => clip.value.name == name) }
  claim if succeeds and is_in_bounds(shot) { is_in_bounds(result) }
  claim if succeeds {
    identical(result, Shot { ..shot, camera: choices.camera else shot.camera, cast: result.cast })
  }

  claim if succeeds {
    every frame: Int { is_revised_picture(result, frame, shot, frame, choices) }
  }

  claim if succeeds {
    shots.has_one_version_each(result) == every one in shot.cast {
      every other in shot.cast {
        one.value.name != other.value.name
          or one.value == other.value
          or choices.characters.has(one.value.name)
      }
    }
  }

  for name, _ in choices.characters {
    if not shot.cast.any(clip => clip.value.name == name) { fail Refusal.not_in_cast }
  }

  cast = shot.cast.map(clip => {
    version = choices.characters.get(clip.value.name) else clip.value.version
    Clip { frames: clip.frames, value: Asset { name: clip.value.name, version } }
  })

  Shot { ..shot, camera: choices.camera else shot.camera, cast: tracks.healed(cast) }
}

spec fn is_in_either(head: Shot, tail: Shot, character: Asset) -> Bool {
  (any clip in head.cast {
    clip.value == character and clip.frames.first <= head.frame_count
  })
    or (any clip in tail.cast {
      clip.value == character and clip.frames.first <= tail.frame_count
    })
}

// The choices name only characters of the two shots, and all of those who are in two versions.
spec fn settles_cast(head: Shot, tail: Shot, choices: Choices) -> Bool {
  (every name, _ in choices.characters {
    any character: Asset {
      character.name == name and is_in_either(head, tail, character)
    }
  })
    and every one: Asset {
      every other: Asset {
        if is_in_either(head, tail, one) and is_in_either(head, tail, other) {
          one.name != other.name or one == other or choices.characters.has(one.name)
        }
      }
    }
}

// Where the two disagree about a version, `choices` has to settle it. A guess would throw away
// machine hours, and keeping both would change a character's looks in the middle of a shot.
pub fn join(head: Shot, tail: Shot, choices: Choices) -> Shot {
  claim succeeds
    == (head.frame_count + tail.frame_count <= frames.max_frames
      and (choices.camera is not none or head.camera == tail.camera)
      and settles_cast(head, tail, choices))

  claim if succeeds { is_in_bounds(result) }
  claim if succeeds {
    result.frame_count == head.frame_count + tail.frame_count
      and every frame in 1..=head.frame_count {
        is_revised_picture(result, frame, head, frame, choices)
      }
  }

  claim if succeeds {
    every frame in 1..=tail.frame_count {
      is_revised_picture(result, head.frame_count + frame, tail, frame, choices)
    }
  }

  // Nobody's looks change partway through the joined shot.
  claim if succeeds { shots.has_one_version_each(result) }

  if choices.camera is none and head.camera != tail.camera { fail Refusal.camera_conflict }
  both = end_to_end(head, tail)
  joined = revise(both, choices)
  if joined.mixes_versions() { fail Refusal.version_conflict }

  prove every frame in 1..=head.frame_count {
    is_revised_picture(joined, frame, head, frame, choices)
  } by {
    moved_then_revised(joined, both, frame, head, frame, choices)
  }

  prove every frame in 1..=tail.frame_count {
    is_revised_picture(joined, head.frame_count + frame, tail, frame, choices)
  } by {
    moved_then_revised(joined, both, head.frame_count + frame, tail, frame, choices)
  }

  joined
}

fn end_to_end(head: Shot, tail: Shot) -> Shot {
  claim succeeds == (head.frame_count + tail.frame_count <= frames.max_frames)
  claim if succeeds { is_in_bounds(result) }
  claim if succeeds {
    result.frame_count == head.frame_count + tail.frame_count and result.camera == head.camera
  }

  claim if succeeds {
    every frame in 1..=head.frame_count { is_same_picture(result, frame, head, frame) }
  }

  claim if succeeds {
    every frame in 1..=tail.frame_count {
      is_same_picture(result, head.frame_count + frame, tail, frame)
    }
  }

  claim if succeeds {
    every character: Asset {
      has(result.cast, character) == is_in_either(head, tail, character)
    }
  }

  frame_count = Frame.of(head.frame_count + tail.frame_count) else fail Refusal.too_long
  first = renumbered(head, Renumbering { kept: head.whole(), shift: 0 })
  second = renumbered(tail, Renumbering { kept: tail.whole(), shift: head.frame_count })
  Shot {
    frame_count,
    camera: head.camera,
    cast: tracks.healed(first.cast + second.cast),
    layers: tracks.healed(first.layers + second.layers),
    notes: tracks.healed(first.notes + second.notes),
    placements: first.placements + second.placements,
  }
}

fn renumbered(shot: Shot, by: Renumbering) -> Shot {
  Shot {
    frame_count: by.kept.last + by.shift,
    camera: shot.camera,
    cast: tracks.renumbered(shot.cast, by),
    layers: tracks.renumbered(shot.layers, by),
    notes: tracks.renumbered(shot.notes, by),
    placements: shot.placements.filter_map(placed => Placement {
      ..placed,
      frames: try by.apply(placed.frames),
      footage: Footage { ..placed.footage, offset: placed.footage.offset - by.shift },
    }),
  }
}

proof fn moved_then_revised(
  after: Shot,
  moved: Shot,
  frame: Int,
  before: Shot,
  source: Int,
  choices: Choices,
) {
  require is_same_picture(moved, frame, before, source)
  require is_revised_picture(after, frame, moved, frame, choices)
  require choices.camera is not none or moved.camera == before.camera

  claim is_revised_picture(after, frame, before, source, choices)
}
