import ./test_support/helpers { on }

// Returns the days of March 2026, which has five Mondays and four Fridays.
fn days_in_march(recurrence: Recurrence) -> List<Int> {
  on("2026-03-01")
    .through(on("2026-03-31"))
    .filter(date => recurrence.has(date))
    .map(date => Int(date.day))
}

expect days_in_march(Recurrence { weekday: :monday }) == [2, 9, 16, 23, 30]
expect days_in_march(Recurrence { weekday: :sunday }) == [1, 8, 15, 22, 29]

test "weeks of the month count that weekday, and not the calendar's rows" {
  expect days_in_march(Recurrence { weekday: :monday, weeks: :of_month([:first, :third]) })
    == [2, 16]
  expect days_in_march(Recurrence { weekday: :saturday, weeks: :of_month([:first, :fourth]) })
    == [7, 28]
  expect days_in_march(Recurrence { weekday: :friday, weeks: :of_month([:fifth]) }).is_empty()
}

test "the last week may be the fourth or the fifth" {
  expect days_in_march(Recurrence { weekday: :friday, weeks: :of_month([:last]) }) == [27]
  expect days_in_march(Recurrence { weekday: :tuesday, weeks: :of_month([:last]) }) == [31]
}

test "alternate weeks begin on or after the anchor, and carry on over a new year" {
  anchor = on(each("2025-12-16", "2025-12-22", "2026-03-02"))
  expect days_in_march(Recurrence { weekday: :monday, weeks: :alternate(anchor) }) == [2, 16, 30]
  expect days_in_march(Recurrence { weekday: :monday, weeks: :alternate(on("2025-12-23")) })
    == [9, 23]
}

test "the first and last dates are included" {
  recurrence = Recurrence { weekday: :monday, first: on("2026-03-09"), last: on("2026-03-23") }
  expect days_in_march(recurrence) == [9, 16, 23]
  expect recurrence.has_ended_by(on("2026-03-23")) and not recurrence.has_ended_by(on("2026-03-22"))
}

expect "{Recurrence { weekday: :friday, weeks: :of_month([:second, :last]) }}" == "Fri (2nd, last)"
