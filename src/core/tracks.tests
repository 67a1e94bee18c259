fn clip(value: Int, first: Frame, last: Frame) -> Clip<Int> {
  Clip { frames: Span { first, last }, value }
}

test "renumbering cuts the clips that cross an end, and drops those outside" {
  track = [clip(1, 1, 10), clip(2, 10, 11), clip(3, 12, 14), clip(4, 20, 30), clip(5, 21, 21)]
  by = Renumbering { kept: Span { first: 11, last: 20 }, shift: -10 }
  expect renumbered(track, by) == [clip(2, 1, 1), clip(3, 2, 4), clip(4, 10, 10)]
}

test "only the clips of one value that meet are healed, in whatever order they come" {
  track = healed([clip(1, 6, 9), clip(2, 1, 4), clip(2, 6, 7), clip(1, 3, 5)])
  expect track == [clip(2, 1, 4), clip(1, 3, 9), clip(2, 6, 7)]
}
