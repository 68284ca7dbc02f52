test portion {
  300, whole / 3         => 100
  5, whole / 2           => 3
  -5, whole / 2          => -3
  7, 0                   => 0
  Int.max_value(), whole => Int.max_value()
  Int.min_value(), whole => Int.min_value()
}

test "three equal shares of 100 add up to 100" {
  spans = [
    Span { from: 0, to: whole / 3 },
    Span { from: whole / 3, to: whole / 3 * 2 },
    Span { from: whole / 3 * 2, to: whole },
  ]

  expect spans.map(span => span.share_of(100)) == [33, 34, 33]
  expect spans.map(span => span.share_of(-100)) == [-33, -34, -33]
}
