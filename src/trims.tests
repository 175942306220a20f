import ./test_support/helpers { case, during, open_day, session }

// Advises on 08:00-12:00. Each run is a number of sessions, and their empty start and end.
fn advice(runs: [(Int, Int, Int)], rule: TrimRule = TrimRule {}) -> Advice {
  history = runs.flat_map(((times, start, end)) => List.filled(times, EmptyEdges { start, end }))
  advise(during("08:00-12:00"), history, rule)
}

test "a trim needs the required number of sessions" {
  expect advice([(6, 0, 60), (2, 0, 0)]) == :shorten(during("08:00-11:00"), 6)
  expect advice([(5, 0, 60), (3, 0, 0)]) == :keep
  expect advice([(6, 30, 0)]) == :shorten(during("08:30-12:00"), 6)
  expect advice([(5, 30, 0)]) == :too_few_sessions
  expect advice([]) == :too_few_sessions
}

test "only the latest sessions count" {
  expect advice([(20, 0, 60), (3, 0, 0)]) == :keep
  expect advice([(20, 0, 0), (6, 0, 60)]) == :shorten(during("08:00-11:00"), 6)
}

test "a trim rounds down to whole steps" {
  expect advice([(8, 14, 14)]) == :keep
  expect advice([(8, 29, 44)]) == :shorten(during("08:15-11:30"), 8)
  expect advice([(8, 29, 44)], TrimRule { step: 1 }) == :shorten(during("08:29-11:16"), 8)
}

test "steps are counted from each edge, even if they don't divide the block" {
  expect advice([(8, 60, 110)], TrimRule { step: 50 }) == :shorten(during("08:50-10:20"), 8)
  expect advice([(8, 0, 239)], TrimRule { step: each(240, 1440) }) == :keep
}

test "the same sessions have to leave both edges empty" {
  expect advice([(2, 15, 0), (4, 15, 120), (2, 0, 120)]) == :shorten(during("08:00-10:00"), 6)
  expect advice([(4, 120, 0), (4, 0, 120)], TrimRule { required: 4 })
    == :shorten(during("08:00-10:00"), 4)
}

test "a block is dropped only if enough sessions were wholly empty" {
  expect advice([(6, 240, 240), (2, 0, 0)]) == :drop(6)
  expect advice([(5, 240, 240), (3, 60, 150)]) == :shorten(during("09:00-09:30"), 8)
}

test "calibration, turnover and anybody's case end an empty edge" {
  block = session("Amin", "08:00-12:00")
  day = open_day([block], [case("Amin", "09:00-10:00"), case("Amin", "13:00-13:30")])
  expect EmptyEdges.of_span(day, block.span, []) == EmptyEdges { start: 60, end: 110 }
  expect EmptyEdges.of_span(day, block.span, [during("08:10-08:30")]).start == 10

  borrowed = open_day([block], [case("Bell", "11:30-11:55")])
  expect EmptyEdges.of_span(borrowed, block.span, []) == EmptyEdges { start: 210, end: 5 }
  expect EmptyEdges.of_span(open_day([block], []), block.span, [])
    == EmptyEdges { start: 240, end: 240 }
}
