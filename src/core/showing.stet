// Changes which characters a layer shows. All footage stays where it is, and counts wherever it
// fits.
import /src/names { Name }
import /src/refusals { Refusal }
import ./frames { Span }
import ./shots { Layer, Shot }
import ./tracks { Clip, is_on }

// What a range of a layer has on a frame, once `name` is given the list `shows` on `span`.
pub spec fn relisted(layer: Layer, frame: Int, name: Name, span: Span, shows: Set<Name>?) -> Layer {
  if layer.name == name and span.first <= frame <= span.last {
    Layer { ..layer, shows }
  } else {
    layer
  }
}

pub fn set(shot: Shot, name: Name, span: Span, shows: Set<Name>?) -> Shot {
  claim succeeds
    == (span.last <= shot.frame_count
      and shots.names_only_cast(shot, shows)
      and any clip in shot.layers {
        clip.value.name == name
          and clip.frames.first <= span.last
          and span.first <= clip.frames.last
      })

  // The notes, the versions and the footage stay as they are.
  claim if succeeds { identical(result, Shot { ..shot, layers: result.layers }) }
  claim if succeeds and shots.is_in_bounds(shot) { shots.is_in_bounds(result) }

  // So do each frame's layers and estimates, and all of the other lists.
  claim if succeeds {
    every layer: Layer {
      every frame: Int {
        is_on(result.layers, layer, frame) == any clip in shot.layers {
          clip.frames.first <= frame <= clip.frames.last
            and layer == relisted(clip.value, frame, name, span, shows)
        }
      }
    }
  }

  if span.last > shot.frame_count { fail Refusal.outside_shot }
  if not shot.layers.any(
    clip => clip.value.name == name and clip.frames.overlap(span) is not none
  ) {
    fail Refusal.layer_not_needed
  }

  if not shot.has_all_named(shows) { fail Refusal.unknown_character }
  layers = shot.layers.flat_map(clip => parts_of(clip, name, span, shows))
  Shot { ..shot, layers: tracks.healed(layers) }
}

// Returns the part of a range that gets the new list, and those before and after it.
fn parts_of(clip: Clip<Layer>, name: Name, span: Span, shows: Set<Name>?) -> List<Clip<Layer>> {
  if clip.value.name != name { return [clip] }
  inside = clip.frames.overlap(span) else return [clip]
  Span { first, last } = clip.frames

  var parts: List<Clip<Layer>> = [Clip { frames: inside, value: Layer { ..clip.value, shows } }]
  if first < inside.first {
    parts.push(Clip { frames: Span { first, last: inside.first - 1 }, value: clip.value })
  }

  if inside.last < last {
    parts.push(Clip { frames: Span { first: inside.last + 1, last }, value: clip.value })
  }

  parts
}
