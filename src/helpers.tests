// Short ways for tests to write dates, spans and days.
import time { Date }
import ./day { Case, RoomDay, Session }
import ./span { Span, parse_time }

pub fn on(text: Str) -> Date { Date.parse(text) else panic("not a date") }

// Reads a span such as "08:00-12:00".
pub fn during(text: Str) -> Span {
  (start, some(end)) = text.cut('-') else panic("not a span")
  Span {
    start: parse_time(start) else panic("not a time"),
    end: parse_time(end) else panic("not a time"),
  }
}

pub fn session(surgeon: Str, span: Str) -> Session { Session { surgeon, span: during(span) } }

pub fn case(surgeon: Text?, span: Str) -> Case { Case { surgeon, span: during(span) } }

// A day on which the room is open from 08:00 to 17:00, with a turnover allowance of 10 minutes.
pub fn open_day(sessions: [Session], cases: [Case]) -> RoomDay {
  RoomDay([during("08:00-17:00")], sessions, cases, 10)
}
