// A shot, and the ingredients that each of its frames is to be rendered from.
import json { Json }
import /src/names { Name }
import ./frames { Frame, Span }
import ./tracks { Clip, is_on }

pub type Version = Int where 0 <= it

// A version of a camera or of a character.
pub data Asset { name: Name, version: Version }
pub Asset is Json

pub data Ingredients { camera: Asset, characters: Set<Asset> }
pub Ingredients is Json

// The estimated machine time for one frame, which is at most 30 days.
pub type Seconds = Int where 1 <= it <= 30 * 24 * 3600

pub data Layer { name: Name, seconds_per_frame: Seconds }

// A render keeps the frame numbers that it was started with, since its files are named by them. Add
// `offset` to a frame's number in the shot to get its number in the render.
pub data Footage { render_id: Int, offset: Int, is_finished: Bool }

// Where some of a render's pictures now are. It's kept even while its ingredients are out of date,
// since the shot may go back to them.
pub data Placement { frames: Span, layer: Name, ingredients: Frozen<Ingredients>, footage: Footage }

pub data Shot {
  frame_count: Frame,
  camera: Asset,
  cast: List<Clip<Asset>>,      // The frames that each character is on screen for.
  layers: List<Clip<Layer>>,    // The frames that each layer is needed for.
  notes: List<Clip<Int>> = [],  // The frames that each note is about, by its id.
  placements: List<Placement> = [],
}

pub fn Shot.whole(self) -> Span { Span { first: 1, last: @frame_count } }

// No character, layer, note or footage lies past the shot's last frame.
pub spec fn is_in_bounds(shot: Shot) -> Bool {
  tracks.ends_by(shot.cast, shot.frame_count)
    and tracks.ends_by(shot.layers, shot.frame_count)
    and tracks.ends_by(shot.notes, shot.frame_count)
    and every placed in shot.placements { placed.frames.last <= shot.frame_count }
}

pub fn Shot.layer_names(self) -> List<Name> {
  claim every name: Name {
    result.count(listed => listed == name)
      == if @layers.any(clip => clip.value.name == name) { 1 } else { 0 }
  }

  Set.of(@layers.map(clip => clip.value.name)).into_list()
}

pub spec fn has_one_version_each(shot: Shot) -> Bool {
  every one in shot.cast {
    every other in shot.cast {
      if one.value.name == other.value.name { one.value == other.value }
    }
  }
}

pub fn Shot.mixes_versions(self) -> Bool {
  claim result == not has_one_version_each(self)

  @cast.any(one => @cast.any(other => {
    one.value.name == other.value.name and one.value.version != other.value.version
  }))
}

// The camera is the shot's, and the characters are just those on screen, each in its version.
pub spec fn matches(shot: Shot, ingredients: Ingredients, frame: Int) -> Bool {
  ingredients.camera == shot.camera and every character: Asset {
    ingredients.characters.has(character) == is_on(shot.cast, character, frame)
  }
}

pub fn Shot.ingredients_at(self, frame: Frame) -> Ingredients {
  claim matches(self, result, frame)

  on_screen = @cast.filter(clip => clip.frames.has(frame)).map(clip => clip.value)
  Ingredients { camera: @camera, characters: Set.of(on_screen) }
}

pub fn Shot.is_made_from(self, ingredients: Ingredients, frame: Frame) -> Bool {
  claim result == matches(self, ingredients, frame)

  ingredients == @ingredients_at(frame)
}

// Returns the start of `span`, as far as nobody enters or leaves the screen.
pub fn Shot.steady_part(self, span: Span) -> Span {
  claim result.first == span.first and result.last <= span.last
  claim every clip in @cast {
    every frame in result.first..=result.last {
      clip.frames.has(frame) == clip.frames.has(span.first)
    }
  }

  var last = span.last
  for clip in @cast {
    if span.first < clip.frames.first {
      last = min(last, clip.frames.first - 1)
    } else if span.first <= clip.frames.last {
      last = min(last, clip.frames.last)
    }
  }

  Span { first: span.first, last }
}

// Returns the frames at the start of a job that one render can make, and what it makes them from.
pub fn Shot.next_render(self, job: Span, max_frames: Frame) -> (Span, Ingredients) {
  claim result.0.first == job.first and result.0.last <= job.last
  claim result.0.last - result.0.first < max_frames

  // No machine is sent to draw a frame that the shot couldn't use.
  claim every frame in result.0.first..=result.0.last { matches(self, result.1, frame) }

  wanted = Span { first: job.first, last: min(job.last, job.first + max_frames - 1) }
  (@steady_part(wanted), @ingredients_at(job.first))
}
