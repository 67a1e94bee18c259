import ./samples { asset, chase, chase_showing, span }

test "a frame's ingredients have only the characters on screen" {
  expect chase().ingredients_at("beauty", 40).characters == Set.of([asset("fox", 3)])
  expect chase().ingredients_at("beauty", 60).characters
    == Set.of([asset("owl", 1), asset("fox", 3)])
  expect chase().ingredients_at("beauty", 61).characters == Set.of([asset("owl", 1)])
}

test "a steady part runs up to the next entrance or exit" {
  expect chase().steady_part("beauty", span(1, 100)) == span(1, 40)
  expect chase().steady_part("beauty", span(41, 100)) == span(41, 60)
  expect chase().steady_part("beauty", span(60, 100)) == span(60, 60)
  expect chase().steady_part("beauty", span(61, 70)) == span(61, 70)
}

test "a layer's ingredients have only the characters that it shows" {
  shot = chase_showing([(span(1, 45), []), (span(46, 100), ["fox", "cat"])])
  expect shot.ingredients_at("beauty", each(45, 61)).characters.is_empty()
  expect shot.ingredients_at("beauty", 46).characters == Set.of([asset("fox", 3)])
}

test "a render isn't cut short by a character that its layer doesn't show" {
  expect chase_showing([(span(1, 100), [])]).next_render("beauty", span(1, 100), 100).0
    == span(1, 100)
  expect chase_showing([(span(1, 100), ["fox"])]).next_render("beauty", span(1, 100), 100).0
    == span(1, 60)
}

test "a render runs on through other lists, until they show other characters" {
  shot = chase_showing([
    (span(1, 10), ["fox"]),
    (span(11, 40), ["fox", "owl"]),
    (span(41, 50), ["fox"]),
    (span(51, 60), ["owl"]),
  ])

  expect shot.next_render("beauty", span(1, 60), 100).0 == span(1, 50)
  expect shot.next_render("beauty", span(1, 60), 41).0 == span(1, 41)
  expect shot.next_render("beauty", span(5, 12), 100).0 == span(5, 12)
}
