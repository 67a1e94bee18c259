// Builders for the core's tests.
import /src/names { Name }
import ./frames { Frame, Span }
import ./shots { Asset, Footage, Layer, Placement, Shot, Version }
import ./tracks { Clip }

pub fn span(first: Frame, last: Frame) -> Span { Span { first, last } }

pub fn asset(name: Name, version: Version) -> Asset { Asset { name, version } }

// A fox is chased off by an owl, and there's dust while both are on screen.
pub fn chase() -> Shot {
  Shot {
    frame_count: 100,
    camera: asset("wide", 1),
    cast: [
      Clip { frames: span(1, 60), value: asset("fox", 3) },
      Clip { frames: span(41, 100), value: asset("owl", 1) },
    ],
    layers: [
      Clip { frames: span(1, 100), value: Layer { name: "beauty", seconds_per_frame: 360 } },
      Clip { frames: span(41, 60), value: Layer { name: "dust", seconds_per_frame: 90 } },
    ],
  }
}
