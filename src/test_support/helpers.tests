// Short ways for tests to write dates, spans, days and records.
import time { Date }
import ../clinic { Block, Clinic, Opening, Release, Visit }
import ../day { Case, RoomDay, Session }
import ../recurrence { Recurrence }
import ../span { Span, parse_time }

pub fn on(text: Str) -> Date { Date.parse(text) else panic("not a date") }

// Reads a span such as "08:00-12:00".
pub fn during(text: Str) -> Span {
  (start, some(end)) = text.cut('-') else panic("not a span")
  Span {
    start: parse_time(start) else panic("not a time"),
    end: parse_time(end) else panic("not a time"),
  }
}

pub fn session(surgeon: Str, span: Str) -> Session { Session { surgeon, span: during(span) } }

pub fn case(surgeon: Text?, span: Str) -> Case { Case { surgeon, span: during(span) } }

// A day on which the room is open from 08:00 to 17:00, with a turnover allowance of 10 minutes.
pub fn open_day(sessions: [Session], cases: [Case]) -> RoomDay {
  RoomDay([during("08:00-17:00")], sessions, cases, 10)
}

pub fn visit(surgeon: Text?, date: Str, span: Str) -> Visit {
  Visit { room: "Excimer", date: on(date), span: during(span), surgeon }
}

pub fn release(surgeon: Str, date: Str, span: Str, notified: Str) -> Release {
  Release { surgeon, room: "Excimer", date: on(date), span: during(span), notified: on(notified) }
}

// One room that's open on Mondays from 08:00 to 17:00, where Amin has the mornings.
pub fn monday_clinic() -> Clinic {
  when = Recurrence { weekday: :monday }
  Clinic {
    openings: [Opening { room: "Excimer", when, span: during("08:00-17:00") }],
    blocks: [Block { surgeon: "Amin", room: "Excimer", when, span: during("08:00-12:00") }],
  }
}
