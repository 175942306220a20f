// Short ways for tests to write dates and spans.
import time { Date }
import ./span { Span, parse_time }

pub fn on(text: Str) -> Date { Date.parse(text) else panic("not a date") }

// Reads a span such as "08:00-12:00".
pub fn during(text: Str) -> Span {
  (start, some(end)) = text.cut('-') else panic("not a span")
  Span {
    start: parse_time(start) else panic("not a time"),
    end: parse_time(end) else panic("not a time"),
  }
}
