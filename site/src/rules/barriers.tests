fn closed(spans: [(Time, Time)]) -> Barriers {
  Barriers { closures: [spans.map(((from, until)) => Closure { from, until })] }
}

test "a closure includes its first moment and not its last" {
  barriers = closed([(10, 20)])
  expect [9, 10, 19, 20].map(time => barriers.next_open(0, time)) == [9, 20, 20, 20]
}

test "closures that overlap or touch are one wait, in whatever order they're listed" {
  barriers = closed([(30, 40), (41, 50), (15, 30), (10, 20)])
  expect barriers.next_open(0, 12) == 40
}
