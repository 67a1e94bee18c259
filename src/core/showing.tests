import ./samples { chase, chase_showing, render, scheduled, span }

fn only(names: [Name]) -> Set<Name>? { Set.of(names) }

test "a new list cuts a range where it begins and ends, and the old one heals it" {
  shot = chase_showing([(span(1, 100), [])])
  changed = set(shot, "beauty", span(51, 80), only(["fox"]))
  expect changed.layers
    == chase_showing([(span(1, 50), []), (span(51, 80), ["fox"]), (span(81, 100), [])]).layers
  expect set(changed, "beauty", each(span(51, 80), span(1, 100)), only([])).layers == shot.layers
}

test "a new list adds no frame to a layer, and leaves the other layers alone" {
  changed = set(chase(), "dust", span(1, 41), only([]))
  expect changed.layers.map(clip => (clip.frames, clip.value.shows))
    == [(span(1, 100), none), (span(41, 41), only([])), (span(42, 60), none)]
  expect scheduled(changed, "dust") == "41-60 queued"
}

test "a new list queues just the frames whose ingredients change, until they change back" {
  var shot = chase()
  render(edit shot, 1, span(1, 40))
  render(edit shot, 2, span(41, 60))
  render(edit shot, 3, span(61, 70), stage: :rendering)

  changed = set(shot, "beauty", span(31, 65), only(["fox"]))
  expect scheduled(changed) == "1-40 #1@1, 41-65 queued, 66-70 #3@66?, 71-100 queued"
  expect scheduled(set(changed, "beauty", span(1, 100), none)) == scheduled(shot)
}

test "a new list has to be for frames, a layer and characters that the shot has" {
  expect set(chase(), "beauty", span(100, 101), none) fails :outside_shot
  expect set(chase(), "dust", each(span(1, 40), span(61, 61)), none) fails :layer_not_needed
  expect set(chase(), "rain", span(1, 100), none) fails :layer_not_needed
  expect set(chase(), "beauty", span(1, 100), only(["fox", "Owl"])) fails :unknown_character
}
