expect parse_time("08:05") == 485
expect parse_time("8:05") == 485
expect parse_time("08:05:00") == 485
expect parse_time("24:00") == 1440

test "what isn't a whole minute of a day is refused" {
  text = each("", "8", ":05", "8:5", "08:60", "24:01", "-1:00", "08:05:30", "8:05 PM", "008:05")
  expect parse_time(text) is none
}

test "every time reads back" {
  for minute in 0..=minutes_per_day { expect parse_time(format_time(minute)) == minute }
}

test "a span has its start and not its end" {
  span = Span { start: 480, end: 720 }
  expect span.has(480) and span.has(719) and not span.has(479) and not span.has(720)
  expect "{span}" == "08:00-12:00"
  expect Span.between(480, 480) is none
}

test "an overlap is the minutes that both spans have" (a: Span, b: Span) {
  var shared_minutes = 0
  for minute in 0..minutes_per_day {
    if a.has(minute) and b.has(minute) { shared_minutes += 1 }
  }

  expect a.overlap(b) == shared_minutes
}
