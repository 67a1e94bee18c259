// The routes that add and show shots.
import json { Json }
import server/db { Tx }
import server/http { Created, SignedIn }
import server/row_ids { Id }
import server/verbs { Verbs }
import ./access { Editor }
import ./core/frames { Frame, Span }
import ./core/shots { Asset, Layer, Seconds, Shot, Version }
import ./core/tracks { Clip }
import ./names { Name }
import ./refusals { check_quotas, refused }
import ./sequences
import ./shot_store { ShotRow }

pub fn add_routes(edit router: http.Router<Text>) {
  router.change("POST /sequences/:id/shots", add_shot)
  router.query("GET /shots/:id", show_shot)
}

// In a request, `frames` may be left out to mean the whole shot. With no `shows`, a layer shows
// everyone.
pub data CharacterRange { name: Name, version: Version, frames: Span? }
pub data LayerRange { name: Name, seconds_per_frame: Seconds, frames: Span?, shows: List<Name>? }

pub data ShotView is Json {
  id: Id<ShotRow>,
  sequence_id: Int,
  name: Name,
  revision: Int,
  frame_count: Frame,
  camera: Asset,
  characters: List<CharacterRange>,
  layers: List<LayerRange>,
}

pub ShotView is row_ids.Searchable {
  skip camera
  skip characters
  skip layers
}

pub fn view(edit tx: Tx, stored: ShotRow) -> ShotView {
  shot = shot_store.load_outline(edit tx, stored)
  ShotView {
    id: Id(stored.id),
    sequence_id: stored.sequence_id,
    name: stored.name,
    revision: stored.revision,
    frame_count: shot.frame_count,
    camera: shot.camera,
    characters: shot.cast.map(clip => CharacterRange {
      name: clip.value.name,
      version: clip.value.version,
      frames: clip.frames,
    }),
    layers: shot.layers.map(clip => LayerRange {
      name: clip.value.name,
      seconds_per_frame: clip.value.seconds_per_frame,
      frames: clip.frames,
      shows: clip.value.shows.map(names => names.keys().sorted()),
    }),
  }
}

fn show_shot(_: SignedIn<Text>, edit tx: Tx, id: Int) -> ShotView {
  stored = shot_store.find(edit tx, id)
  view(edit tx, stored)
}

data NewShot is Json {
  name: Name,
  frame_count: Frame,
  camera: Asset,
  characters: List<CharacterRange> = [],
  layers: List<LayerRange>,
}

fn add_shot(_: Editor, edit tx: Tx, id: Int, new: NewShot) -> Created<ShotView> {
  shot = new.checked()
  sequence = sequences.lock(edit tx, id)
  added = shot_store.append(edit tx, sequence, new.name, shot)
  Created(view(edit tx, added))
}

spec fn covers(listed: Span?, frame_count: Frame, frame: Int) -> Bool {
  if listed is some(span) { span.first <= frame <= span.last } else { 1 <= frame <= frame_count }
}

spec fn LayerRange.describes(self, layer: Layer) -> Bool {
  layer.name == @name
    and layer.seconds_per_frame == @seconds_per_frame
    and (layer.shows is none) == (@shows is none)
    and if layer.shows is some(names) and @shows is some(listed) {
      every name: Name { names.has(name) == listed.has(name) }
    }
}

fn NewShot.checked(self) -> Shot {
  // Each frame has just the camera, the characters and the layers that the editor listed for it.
  claim if succeeds {
    result.frame_count == @frame_count and result.camera == @camera
  }

  claim if succeeds {
    every character: Asset {
      every frame: Int {
        tracks.is_on(result.cast, character, frame) == any range in @characters {
          character == Asset { name: range.name, version: range.version }
            and covers(range.frames, @frame_count, frame)
        }
      }
    }
  }

  claim if succeeds {
    every layer: Layer {
      every frame: Int {
        tracks.is_on(result.layers, layer, frame) == any range in @layers {
          range.describes(layer) and covers(range.frames, @frame_count, frame)
        }
      }
    }
  }

  claim if succeeds { shots.is_in_bounds(result) }
  claim if succeeds { shots.has_one_version_each(result) }

  whole = Span { first: 1, last: @frame_count }
  shot = Shot {
    frame_count: @frame_count,
    camera: @camera,
    cast: @characters.map(range => Clip {
      frames: range.frames else whole,
      value: Asset { name: range.name, version: range.version },
    }),
    layers: @layers.map(range => Clip {
      frames: range.frames else whole,
      value: Layer {
        name: range.name,
        seconds_per_frame: range.seconds_per_frame,
        shows: range.shows.map(names => Set.of(names)),
      },
    }),
  }

  check_quotas(shot)
  check_ranges(whole, shot.cast.map(clip => (clip.value.name, clip.frames)))
  check_ranges(whole, shot.layers.map(clip => (clip.value.name, clip.frames)))
  if shot.mixes_versions() { fail refused(:version_conflict) }
  if not shot.layers.all(clip => shot.has_all_named(clip.value.shows)) {
    fail refused(:unknown_character)
  }

  Shot { ..shot, cast: tracks.healed(shot.cast), layers: tracks.healed(shot.layers) }
}

fn check_ranges(whole: Span, ranges: [(Name, Span)]) {
  claim if succeeds {
    every range in ranges { range.1.last <= whole.last }
  }

  for at, (name, span) in ranges {
    if not whole.has(span.last) { fail refused(:outside_shot) }
    if ranges[..at].any(((other, earlier)) => other == name and earlier.overlap(span) is not none) {
      fail refused(:overlap)
    }
  }
}
