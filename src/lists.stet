// How far a surgeon's list, which is their run of cases in and around a session, reached.
import ./day { Case, RoomDay, Session }
import ./span { Minute, Span }

fn begins_list(case: Case, session: Session) -> Bool {
  case.surgeon == session.surgeon and case.span.overlap(session.span) > 0
}

fn may_join(case: Case, session: Session) -> Bool {
  case.surgeon is none or case.surgeon == session.surgeon
}

fn wait_between(before: Case, after: Case) -> Int { after.span.start - before.span.end }

// Returns the reach of each session that has a list. `gap` is the longest wait for a case to join.
pub fn reaches(day: RoomDay, gap: Minute) -> Map<Session, Span> {
  cases = day.cases
  var found = Map<Session, Span>()
  var unlisted = 0  // the first case after all of the earlier sessions' lists
  for session in day.sessions {
    var first = cases.find_where(case => begins_list(case, session)) else continue
    var last = cases.find_last_where(case => begins_list(case, session)) else continue
    while last + 1 < cases.size
        and may_join(cases[last + 1], session)
        and wait_between(cases[last], cases[last + 1]) <= gap {
      last += 1
    }

    while first > unlisted
        and may_join(cases[first - 1], session)
        and wait_between(cases[first - 1], cases[first]) <= gap {
      first -= 1
    }

    unlisted = last + 1
    limits = furthest_reach(session, day.sessions)
    found[session] = Span {
      start: max(cases[first].span.start, limits.start),
      end: min(cases[last].span.end, limits.end),
    }
  }

  found
}

// Returns the time from the surgeon's previous session to their next, or else to midnight.
fn furthest_reach(session: Session, sessions: [Session]) -> Span {
  var limits = span.whole_day
  for other in sessions {
    if other.surgeon != session.surgeon { continue }
    if other.span.end <= session.span.start { limits.start = max(limits.start, other.span.end) }
    if other.span.start >= session.span.end { limits.end = min(limits.end, other.span.start) }
  }

  limits
}
