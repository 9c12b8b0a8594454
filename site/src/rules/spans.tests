expect stretches([]) == []
expect stretches([false, false]) == []

test "a single minute is a stretch, even at either end" {
  found = stretches([true, false, true, true, false, true])
  expect found == [Span { from: 0, to: 1 }, Span { from: 2, to: 4 }, Span { from: 5, to: 6 }]
}

test "a span has its first minute and not its last" {
  span = Span { from: 10, to: 20 }
  expect [9, 10, 19, 20].map(minute => span.has(minute)) == [false, true, true, false]
  expect span.overlaps(Span { from: 19, to: 30 })
  expect not span.overlaps(Span { from: 20, to: 30 })
  expect not span.overlaps(Span { from: 5, to: 10 })
}
