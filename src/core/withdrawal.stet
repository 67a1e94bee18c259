// Takes a render's bad frames out of a shot. No recut adds footage, so they can't come back.
import ./frames { Span }
import ./shots { Placement, Shot }

// `bad` is in the render's own numbers. Footage of an old version is withdrawn like any other.
pub fn withdraw(shot: Shot, render_id: Int, bad: Span) -> Shot {
  Shot { ..shot, placements: shot.placements.flat_map(placed => remains(placed, render_id, bad)) }
}

// Returns the parts of a placement that come before and after the bad frames.
fn remains(placed: Placement, render_id: Int, bad: Span) -> List<Placement> {
  if placed.footage.render_id != render_id { return [placed] }
  Span { first, last } = placed.frames
  last_before = min(last, bad.first - placed.footage.offset - 1)
  first_after = max(first, bad.last - placed.footage.offset + 1)

  var parts = List<Placement>()
  if first <= last_before {
    parts.push(Placement { ..placed, frames: Span { first, last: last_before } })
  }

  if first_after <= last {
    parts.push(Placement { ..placed, frames: Span { first: first_after, last } })
  }

  parts
}
