// How far a surgeon's list, which is their run of cases in and around a session, reached.
import ./day { Case, RoomDay, Session }
import ./span { Minute, Span }

fn begins_list(case: Case, session: Session) -> Bool {
  case.surgeon == session.surgeon and case.span.overlap(session.span) > 0
}

fn may_join(case: Case, session: Session) -> Bool {
  case.surgeon is none or case.surgeon == session.surgeon
}

fn wait_between(before: Case, after: Case) -> Int { after.span.start - before.span.end }

// Says whether the reach claims no time outside the session that its surgeon didn't work through.
pub spec fn is_earned(reach: Span, session: Session, day: RoomDay, gap: Int) -> Bool {
  reach.start < session.span.end
    and session.span.start < reach.end
    and (every other in day.sessions {
      if other.surgeon == session.surgeon and other != session {
        other.span.end <= reach.start or reach.end <= other.span.start
      }
    })
    and every minute in reach.start..reach.end {
      session.span.has(minute) or is_worked(minute, session.surgeon, day.cases, gap)
    }
}

// Says whether the minute is in a case that's the surgeon's or nobody's, or in a short wait for
// one.
spec fn is_worked(minute: Int, surgeon: Str, cases: [Case], gap: Int) -> Bool {
  any case in cases {
    (case.surgeon is none or case.surgeon == surgeon)
      and case.span.start - gap <= minute < case.span.end
  }
}

// Returns the reach of each session that has a list. `gap` is the longest wait for a case to join.
pub fn reaches(day: RoomDay, gap: Minute) -> Map<Session, Span> {
  claim every session in day.sessions {
    result.has(session) == any case in day.cases {
      case.surgeon == session.surgeon
        and case.span.start < session.span.end
        and session.span.start < case.span.end
    }
  }

  claim every session, reach in result { is_earned(reach, session, day, gap) }

  cases = day.cases
  var found = Map<Session, Span>()
  var unlisted = 0  // the first case after all of the earlier sessions' lists
  for at, session in day.sessions {
    invariant every done: Session {
      found.has(done)
        == (day.sessions[..at].has(done) and any case in cases { begins_list(case, done) })
    }

    invariant every done, reach in found { is_earned(reach, done, day, gap) }

    var first = cases.find_where(case => begins_list(case, session)) else continue
    var last = cases.find_last_where(case => begins_list(case, session)) else continue
    while last + 1 < cases.size
        and may_join(cases[last + 1], session)
        and wait_between(cases[last], cases[last + 1]) <= gap {
      invariant 0 <= last < cases.size and session.span.start < cases[last].span.end
      invariant every minute in session.span.end..cases[last].span.end {
        is_worked(minute, session.surgeon, cases, gap)
      }

      last += 1
    }

    while first > unlisted
        and may_join(cases[first - 1], session)
        and wait_between(cases[first - 1], cases[first]) <= gap {
      invariant 0 <= first < cases.size and cases[first].span.start < session.span.end
      invariant may_join(cases[first], session)
      invariant every minute in cases[first].span.start..session.span.start {
        is_worked(minute, session.surgeon, cases, gap)
      }

      first -= 1
    }

    unlisted = last + 1
    limits = furthest_reach(session, day.sessions)
    prove every other in day.sessions { other == session or other.span.overlap(session.span) == 0 }
    found[session] = Span {
      start: max(cases[first].span.start, limits.start),
      end: min(cases[last].span.end, limits.end),
    }
  }

  found
}

// Returns the time from the surgeon's previous session to their next, or else to midnight.
fn furthest_reach(session: Session, sessions: [Session]) -> Span {
  claim result.start <= session.span.start and session.span.end <= result.end
  claim every other in sessions {
    if other.surgeon == session.surgeon and other.span.overlap(session.span) == 0 {
      other.span.end <= result.start or result.end <= other.span.start
    }
  }

  var limits = span.whole_day
  for other in sessions {
    if other.surgeon != session.surgeon { continue }
    if other.span.end <= session.span.start { limits.start = max(limits.start, other.span.end) }
    if other.span.start >= session.span.end { limits.end = min(limits.end, other.span.start) }
  }

  limits
}
