import ./samples { asset, chase, chase_showing, render, scheduled, span }

test "a new shot has a job for the needed frames of each layer" {
  expect scheduled(chase()) == "1-100 queued"
  expect scheduled(chase(), "dust") == "41-60 queued"
  expect scheduled(chase(), "rain") == ""
}

test "a character's new version spoils only the frames that they're in" {
  var shot = chase()
  render(edit shot, 1, span(1, 40))
  render(edit shot, 2, span(41, 60))
  render(edit shot, 3, span(61, 90), stage: :rendering)
  expect scheduled(shot) == "1-40 #1@1, 41-60 #2@41, 61-90 #3@61?, 91-100 queued"

  shot.cast[0].value.version = 4
  expect scheduled(shot) == "1-60 queued, 61-90 #3@61?, 91-100 queued"
}

test "a character's new version spoils no frame whose layer doesn't show them" {
  var shot = chase_showing([(span(1, 20), ["fox"]), (span(21, 100), [])])
  expect scheduled(shot) == "1-100 queued"
  render(edit shot, 1, span(1, 20))
  render(edit shot, 2, span(21, 100))

  shot.cast[0].value.version = 4
  expect scheduled(shot) == "1-20 queued, 21-100 #2@21"
  shot.camera.version = 2
  expect scheduled(shot) == "1-100 queued"
}

test "a frame isn't reused if it has a character that its layer doesn't show" {
  var shot = chase_showing([(span(1, 10), ["fox"]), (span(11, 20), []), (span(21, 100), ["fox"])])
  render(edit shot, 1, span(1, 60))
  expect scheduled(shot) == "1-10 #1@1, 11-20 queued, 21-60 #1@21, 61-100 queued"
}

test "another camera, or another version of it, spoils every frame" {
  var shot = chase()
  render(edit shot, 1, span(1, 40))
  shot.camera = each(asset("wide", 2), asset("close", 1))
  expect scheduled(shot) == "1-100 queued"
}

test "a frame that lacks a character isn't reused" {
  var shot = chase()
  render(edit shot, 1, span(31, 50))
  expect scheduled(shot) == "1-30 queued, 31-40 #1@31, 41-100 queued"
}

test "of two usable renders, the finished one wins, and then the earlier" {
  var shot = chase()
  render(edit shot, 1, span(1, 20), stage: :rendering)
  render(edit shot, 2, span(11, 30))
  render(edit shot, 3, span(21, 40))
  expect scheduled(shot) == "1-10 #1@1?, 11-30 #2@11, 31-40 #3@31, 41-100 queued"
}

test "of two finished renders, the one that was finished first wins, wherever it's listed" {
  var shot = chase()
  render(edit shot, 1, span(1, 30), stage: :finished(9))
  render(edit shot, 2, span(11, 20), stage: :finished(8))
  if each(false, true) { shot.placements.reverse() }
  expect scheduled(shot) == "1-10 #1@1, 11-20 #2@11, 21-30 #1@21, 31-100 queued"
}

test "a canceled render counts for nothing, and hides no other" {
  var shot = chase()
  render(edit shot, 1, span(1, 40), stage: :canceled)
  render(edit shot, 2, span(11, 20), stage: :rendering)
  render(edit shot, 3, span(21, 30))
  expect scheduled(shot) == "1-10 queued, 11-20 #2@11?, 21-30 #3@21, 31-100 queued"
}
