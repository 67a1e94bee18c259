// A shot, and the ingredients that each of its frames is to be rendered from.
import json { Json }
import /src/names { Name }
import ./frames { Frame, Span }
import ./tracks { Clip, is_on }

pub type Version = Int where 0 <= it

// A version of a camera or of a character.
pub data Asset { name: Name, version: Version }
pub Asset is Json

pub data Ingredients { camera: Asset, characters: Set<Asset> }
pub Ingredients is Json

// The estimated machine time for one frame, which is at most 30 days.
pub type Seconds = Int where 1 <= it <= 30 * 24 * 3600

// `shows` has the names of the characters that are drawn in it, or is none if everyone is.
pub data Layer { name: Name, seconds_per_frame: Seconds, shows: Set<Name>? = none }

fn Layer.would_show(self, character: Asset) -> Bool {
  if @shows is some(names) { names.has(character.name) } else { true }
}

// A render that was finished later has a later `turn`.
pub type Stage = rendering | finished(turn: Int) | canceled

// A render keeps the frame numbers that it was started with, since its files are named by them. Add
// `offset` to a frame's number in the shot to get its number in the render.
pub data Footage { render_id: Int, offset: Int, stage: Stage }

pub fn Footage.is_finished(self) -> Bool { @stage is :finished(_) }

// Where some of a render's pictures now are. It's kept even while its ingredients are out of date,
// since the shot may go back to them, and while the render is canceled, since it may be finished.
pub data Placement { frames: Span, layer: Name, ingredients: Frozen<Ingredients>, footage: Footage }

pub data Shot {
  frame_count: Frame,
  camera: Asset,
  cast: List<Clip<Asset>>,      // The frames that each character is on screen for.
  layers: List<Clip<Layer>>,    // The frames that each layer is needed for, and what it shows.
  notes: List<Clip<Int>> = [],  // The frames that each note is about, by its id.
  placements: List<Placement> = [],
}

pub fn Shot.whole(self) -> Span { Span { first: 1, last: @frame_count } }

// No character, layer, note or footage lies past the shot's last frame.
pub spec fn is_in_bounds(shot: Shot) -> Bool {
  tracks.ends_by(shot.cast, shot.frame_count)
    and tracks.ends_by(shot.layers, shot.frame_count)
    and tracks.ends_by(shot.notes, shot.frame_count)
    and every placed in shot.placements { placed.frames.last <= shot.frame_count }
}

pub fn Shot.layer_names(self) -> List<Name> {
  claim every name: Name {
    result.count(listed => listed == name)
      == if @layers.any(clip => clip.value.name == name) { 1 } else { 0 }
  }

  Set.of(@layers.map(clip => clip.value.name)).into_list()
}

pub spec fn has_one_version_each(shot: Shot) -> Bool {
  every one in shot.cast {
    every other in shot.cast {
      if one.value.name == other.value.name { one.value == other.value }
    }
  }
}

pub fn Shot.mixes_versions(self) -> Bool {
  claim result == not has_one_version_each(self)

  @cast.any(one => @cast.any(other => {
    one.value.name == other.value.name and one.value.version != other.value.version
  }))
}

pub spec fn names_only_cast(shot: Shot, shows: Set<Name>?) -> Bool {
  if shows is some(names) {
    every name in names {
      any clip in shot.cast { clip.value.name == name }
    }
  }
}

pub fn Shot.has_all_named(self, shows: Set<Name>?) -> Bool {
  claim result == names_only_cast(self, shows)

  names = shows else return true
  names.all(name => @cast.any(clip => clip.value.name == name))
}

// At that frame, the layer has no list, or has the character's name in its list.
pub spec fn is_listed(layers: [Clip<Layer>], layer: Name, character: Asset, frame: Int) -> Bool {
  any range in layers {
    range.value.name == layer
      and range.frames.first <= frame <= range.frames.last
      and if range.value.shows is some(names) { names.has(character.name) }
  }
}

// The character is on screen at that frame, in that version, and the layer shows them there.
pub spec fn is_shown(shot: Shot, layer: Name, character: Asset, frame: Int) -> Bool {
  is_on(shot.cast, character, frame) and is_listed(shot.layers, layer, character, frame)
}

// The camera is the shot's, and the characters are just those that the layer shows at that frame.
pub spec fn matches(shot: Shot, layer: Name, ingredients: Ingredients, frame: Int) -> Bool {
  ingredients.camera == shot.camera and every character: Asset {
    ingredients.characters.has(character) == is_shown(shot, layer, character, frame)
  }
}

pub fn Shot.ingredients_at(self, layer: Name, frame: Frame) -> Ingredients {
  claim matches(self, layer, result, frame)

  var shown = List<Asset>()
  for at, range in @layers {
    invariant every character: Asset {
      shown.has(character)
        == (is_on(@cast, character, frame) and is_listed(@layers[..at], layer, character, frame))
    }

    if not range.frames.has(frame) or range.value.name != layer { continue }
    spec before = shown
    for index, clip in @cast {
      invariant every character: Asset {
        shown.has(character)
          == (before.has(character)
            or (is_on(@cast[..index], character, frame) and range.value.would_show(character)))
      }

      if clip.frames.has(frame) and range.value.would_show(clip.value) { shown.push(clip.value) }
    }
  }

  Ingredients { camera: @camera, characters: Set.of(shown) }
}

pub fn Shot.is_made_from(self, layer: Name, ingredients: Ingredients, frame: Frame) -> Bool {
  claim result == matches(self, layer, ingredients, frame)

  ingredients == @ingredients_at(layer, frame)
}

// Returns the start of `span`, as far as it's in one range of the layer, and nobody whom that range
// shows enters or leaves the screen.
pub fn Shot.steady_part(self, layer: Name, span: Span) -> Span {
  claim result.first == span.first and result.last <= span.last
  claim every character: Asset {
    every frame in result.first..=result.last {
      is_shown(self, layer, character, frame) == is_shown(self, layer, character, span.first)
    }
  }

  var part = span
  for at, range in @layers {
    invariant every earlier in @layers[..at] {
      if earlier.value.name == layer {
        crosses_no_edge(part, earlier.frames) and every clip in @cast {
          if earlier.frames.has(span.first) and earlier.value.would_show(clip.value) {
            crosses_no_edge(part, clip.frames)
          }
        }
      }
    }

    if range.value.name != layer { continue }
    part = part.up_to_edge_of(range.frames)
    if range.frames.has(span.first) { part = @until_entrance_or_exit(range.value, part) }
  }

  part
}

spec fn crosses_no_edge(part: Span, other: Span) -> Bool {
  not (part.first < other.first <= part.last) and not (part.first <= other.last < part.last)
}

fn Shot.until_entrance_or_exit(self, layer: Layer, span: Span) -> Span {
  claim result.first == span.first and result.last <= span.last
  claim every clip in @cast {
    if layer.would_show(clip.value) { crosses_no_edge(result, clip.frames) }
  }

  var part = span
  for clip in @cast {
    shorter = part.up_to_edge_of(clip.frames)
    if shorter != part and layer.would_show(clip.value) { part = shorter }
  }

  part
}

// Returns the frames at the start of a job that one render can make, and what it makes them from.
pub fn Shot.next_render(self, layer: Name, job: Span, max_frames: Frame) -> (Span, Ingredients) {
  claim result.0.first == job.first and result.0.last <= job.last
  claim result.0.last - result.0.first < max_frames

  // No machine is sent to draw a frame that the shot couldn't use.
  claim every frame in result.0.first..=result.0.last { matches(self, layer, result.1, frame) }

  // Nor is a render cut short, unless the next frame has other ingredients.
  claim result.0.last == job.last
    or result.0.last - result.0.first + 1 == max_frames
    or not matches(self, layer, result.1, result.0.last + 1)

  wanted = Span { first: job.first, last: min(job.last, job.first + max_frames - 1) }
  ingredients = @ingredients_at(layer, job.first)

  // Two ranges may have different lists, and still show the same characters.
  var last = @steady_part(layer, wanted).last
  while last < wanted.last and @is_made_from(layer, ingredients, last + 1) {
    last = @steady_part(layer, Span { first: last + 1, last: wanted.last }).last
  }

  (Span { first: job.first, last }, ingredients)
}
