import ./samples { asset, chase, span }

test "a frame's ingredients have only the characters on screen" {
  expect chase().ingredients_at(40).characters == Set.of([asset("fox", 3)])
  expect chase().ingredients_at(60).characters == Set.of([asset("owl", 1), asset("fox", 3)])
  expect chase().ingredients_at(61).characters == Set.of([asset("owl", 1)])
}

test "a steady part runs up to the next entrance or exit" {
  expect chase().steady_part(span(1, 100)) == span(1, 40)
  expect chase().steady_part(span(41, 100)) == span(41, 60)
  expect chase().steady_part(span(60, 100)) == span(60, 60)
  expect chase().steady_part(span(61, 70)) == span(61, 70)
}
