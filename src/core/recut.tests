import ./samples { asset, chase, chase_showing, render, scheduled, span }
import ./tracks { Clip }

fn half_rendered() -> Shot {
  var shot = chase()
  shot.notes.push(Clip { frames: span(45, 55), value: 7 })
  render(edit shot, 1, span(1, 40))
  render(edit shot, 2, span(41, 60))
  render(edit shot, 3, span(61, 70), stage: :rendering)
  shot
}

test "a split shares out the footage, the jobs and a note that crosses the cut" {
  (head, tail) = split(half_rendered(), 51)
  expect scheduled(head) == "1-40 #1@1, 41-50 #2@41"
  expect scheduled(tail) == "1-10 #2@51, 11-20 #3@61?, 21-50 queued"
  expect scheduled(head, "dust") == "41-50 queued"
  expect scheduled(tail, "dust") == "1-10 queued"
  expect head.notes.map(clip => clip.frames) == [span(45, 50)]
  expect tail.notes.map(clip => clip.frames) == [span(1, 5)]
}

test "a split's versions are the second shot's, and may only name someone who's in it" {
  newer_fox = Choices { characters: Map.of_pairs([("fox", 4)]) }
  (head, tail) = split(half_rendered(), 60, newer_fox)
  expect scheduled(head) == "1-40 #1@1, 41-59 #2@41"
  expect scheduled(tail) == "1-1 queued, 2-11 #3@61?, 12-41 queued"
  expect split(half_rendered(), 61, newer_fox) fails :not_in_cast
}

test "a trim drops the work and the notes of the frames that it cuts" {
  trimmed = trim(half_rendered(), span(66, 80))
  expect scheduled(trimmed) == "1-5 #3@66?, 6-15 queued"
  expect trimmed.layer_names() == ["beauty"]
  expect trimmed.notes.is_empty()
}

test "a cut has to fall inside the shot" {
  expect split(chase(), each(1, 101)) fails :empty_half
  expect trim(chase(), span(90, 101)) fails :outside_shot
}

test "joining the halves of a split gives the same work, notes and ranges back" {
  shot = half_rendered()
  (head, tail) = split(shot, each(2..101))
  joined = join(head, tail, Choices {})
  expect scheduled(joined) == "1-40 #1@1, 41-60 #2@41, 61-70 #3@61?, 71-100 queued"
  expect (joined.notes, joined.cast, joined.layers) == (shot.notes, shot.cast, shot.layers)
}

test "a join across two cameras keeps the footage of the one that's chosen" {
  var close = Shot { ..chase(), camera: asset("close", 1) }
  render(edit close, 4, span(1, 40))
  expect join(half_rendered(), close, Choices {}) fails :camera_conflict

  joined = join(half_rendered(), close, Choices { camera: close.camera })
  expect scheduled(joined) == "1-100 queued, 101-140 #4@1, 141-200 queued"
}

test "a join across two versions of a character keeps the frames that they aren't in" {
  newer_fox = Choices { characters: Map.of_pairs([("fox", 4)]) }
  var tail = revise(chase(), newer_fox)
  render(edit tail, 4, span(1, 40))
  expect join(half_rendered(), tail, Choices {}) fails :version_conflict
  expect scheduled(join(half_rendered(), tail, newer_fox))
    == "1-60 queued, 61-70 #3@61?, 71-100 queued, 101-140 #4@1, 141-200 queued"
}

test "going back to a camera brings its footage back" {
  changed = revise(half_rendered(), Choices { camera: asset("wide", 2) })
  expect scheduled(changed) == "1-100 queued"
  expect scheduled(revise(changed, Choices { camera: asset("wide", 1) }))
    == scheduled(half_rendered())
}

test "a misspelled character and an overlong join are refused" {
  expect revise(chase(), Choices { characters: Map.of_pairs([("Fox", 4)]) }) fails :not_in_cast
  expect join(Shot { ..chase(), frame_count: 19_901 }, chase(), Choices {}) fails :too_long
  expect join(Shot { ..chase(), frame_count: 19_900 }, chase(), Choices {}).frame_count == 20_000
}

test "a join that settles a character's version leaves no seam to stop a render" {
  (head, tail) = split(chase(), 21)
  newer_fox = Choices { characters: Map.of_pairs([("fox", 4)]) }
  joined = join(head, revise(tail, newer_fox), newer_fox)
  expect joined.next_render("beauty", span(1, 100), 100).0 == span(1, 40)
}

test "each picture keeps its list through a split and a join, even of someone who has left" {
  shot = chase_showing([(span(1, 30), []), (span(31, 100), ["fox", "owl"])])
  (head, tail) = split(shot, each(2..101))
  expect tail.layers.last()?.value == shot.layers[1].value
  expect join(head, tail, Choices {}).layers == shot.layers
}

test "a join has to settle the version of a character that no layer shows" {
  empty = chase_showing([(span(1, 100), [])])
  newer_fox = Choices { characters: Map.of_pairs([("fox", 4)]) }
  expect join(empty, revise(empty, newer_fox), Choices {}) fails :version_conflict
}
