import ./samples { asset, chase, render, scheduled, span }
import ./tracks { Clip }

fn half_rendered() -> Shot {
  var shot = chase()
  shot.notes.push(Clip { frames: span(45, 55), value: 7 })
  render(edit shot, 1, span(1, 40))
  render(edit shot, 2, span(41, 60))
  render(edit shot, 3, span(61, 70), is_finished: false)
  shot
}

test "a split shares out the footage, the jobs and a note that crosses the cut" {
  (head, tail) = split(half_rendered(), 51)
  expect scheduled(head) == "1-40 #1@1, 41-50 #2@41"
  expect scheduled(tail) == "1-10 #2@51, 11-20 #3@61?, 21-50 queued"
  expect scheduled(head, "dust") == "41-50 queued"
  expect scheduled(tail, "dust") == "1-10 queued"
  expect head.notes.map(clip => clip.frames) == [span(45, 50)]
  expect tail.notes.map(clip => clip.frames) == [span(1, 5)]
}

test "a trim drops the work and the notes of the frames that it cuts" {
  trimmed = trim(half_rendered(), span(66, 80))
  expect scheduled(trimmed) == "1-5 #3@66?, 6-15 queued"
  expect trimmed.layer_names() == ["beauty"]
  expect trimmed.notes.is_empty()
}

test "a cut has to fall inside the shot" {
  expect split(chase(), each(1, 101)) fails :empty_half
  expect trim(chase(), span(90, 101)) fails :outside_shot
}
