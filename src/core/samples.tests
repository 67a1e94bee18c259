// Builders for the core's tests.
import /src/names { Name }
import ./frames { Frame, Span }
import ./schedule
import ./shots { Asset, Footage, Layer, Placement, Shot, Stage, Version }
import ./tracks { Clip }

pub fn span(first: Frame, last: Frame) -> Span { Span { first, last } }

pub fn asset(name: Name, version: Version) -> Asset { Asset { name, version } }

// A fox is chased off by an owl, and there's dust while both are on screen.
pub fn chase() -> Shot {
  Shot {
    frame_count: 100,
    camera: asset("wide", 1),
    cast: [
      Clip { frames: span(1, 60), value: asset("fox", 3) },
      Clip { frames: span(41, 100), value: asset("owl", 1) },
    ],
    layers: [
      Clip { frames: span(1, 100), value: Layer { name: "beauty", seconds_per_frame: 360 } },
      Clip { frames: span(41, 60), value: Layer { name: "dust", seconds_per_frame: 90 } },
    ],
  }
}

// The chase with only its beauty layer, which has a list for each of these ranges.
pub fn chase_showing(lists: [(Span, List<Name>)]) -> Shot {
  layers = lists.map(((frames, names)) => Clip {
    frames,
    value: Layer { name: "beauty", seconds_per_frame: 360, shows: Set.of(names) },
  })

  Shot { ..chase(), layers }
}

// Adds a render of the beauty layer, from the ingredients of its first frame.
pub fn render(edit shot: Shot, render_id: Int, drawn: Span, stage: Stage = :finished(0)) {
  shot.placements.push(Placement {
    frames: drawn,
    layer: "beauty",
    ingredients: Frozen.of(shot.ingredients_at("beauty", drawn.first)),
    footage: Footage { render_id, offset: 0, stage },
  })
}

// In "5-9 #2@45", frames 5 to 9 are render 2's from its frame 45. A "?" marks an unfinished one.
pub fn scheduled(shot: Shot, layer: Name = "beauty") -> Text {
  schedule.of_layer(shot, layer)
    .map(clip => {
      range = "{clip.frames.first}-{clip.frames.last}"
      footage = clip.value.footage else return "{range} queued"
      mark = if footage.is_finished() { "" } else { "?" }
      "{range} #{footage.render_id}@{clip.frames.first + footage.offset}{mark}"
    })
    .join(", ")
}
