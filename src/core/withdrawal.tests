import ./recut { Choices }
import ./samples { asset, chase, render, scheduled, span }

fn two_renders() -> Shot {
  var shot = chase()
  render(edit shot, 1, span(1, 40))
  render(edit shot, 2, span(41, 60))
  shot
}

test "withdrawn frames are queued, from the middle of a render, from either end or from all of it" {
  (bad, expected) = each(
    (span(11, 12), "1-10 #1@1, 11-12 queued, 13-40 #1@13"),
    (span(1, 1), "1-1 queued, 2-40 #1@2"),
    (span(40, 40), "1-39 #1@1, 40-40 queued"),
    (span(1, 40), "1-40 queued"),
  )

  expect scheduled(withdraw(two_renders(), 1, bad)) == "{expected}, 41-60 #2@41, 61-100 queued"
}

test "a withdrawal goes by the render's numbers, and not the shot's" {
  trimmed = recut.trim(two_renders(), span(21, 45))
  expect scheduled(withdraw(trimmed, 1, span(5, 22))) == "1-2 queued, 3-20 #1@23, 21-25 #2@41"
  expect withdraw(trimmed, 1, span(1, 20)).placements == trimmed.placements
  expect withdraw(trimmed, 2, span(46, 60)).placements == trimmed.placements
}

test "another render of the same frames stays in use" {
  var shot = withdraw(two_renders(), 1, span(11, 12))
  render(edit shot, 3, span(11, 12))
  expect scheduled(withdraw(shot, 1, span(10, 12)))
    == "1-9 #1@1, 10-10 queued, 11-12 #3@11, 13-40 #1@13, 41-60 #2@41, 61-100 queued"
}

test "a frame that's withdrawn while it's out of date doesn't come back with its version" {
  changed = recut.revise(two_renders(), Choices { camera: asset("wide", 2) })
  withdrawn = withdraw(changed, 2, span(51, 60))
  expect scheduled(recut.revise(withdrawn, Choices { camera: asset("wide", 1) }))
    == "1-40 #1@1, 41-50 #2@41, 51-100 queued"
}
