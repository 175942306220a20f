// One room on one day: what each of its minutes went to.
//
// A RoomDay knows nothing of releases or calibration, so neither can take a minute's credit away.
import ./span { Minute, Span, covers }

// One occurrence of a surgeon's block.
pub data Session { surgeon: Text, span: Span }

// The time from a patient's entry to their exit, within one room's day. The log's record of it,
// which also has the room and the date, is a `clinic.Visit`.
pub data Case { surgeon: Text?, span: Span }

pub type Activity = in_block | spillover | turnover | idle

pub type Clash =
  | sessions_overlap(Span, Span)
  | cases_overlap(Span, Span)
  | session_while_closed(Span)

pub Clash is Shown {
  fn text(self) -> Text {
    match self {
      :sessions_overlap(a, b) => "the blocks {a} and {b} overlap"
      :cases_overlap(a, b) => "the cases {a} and {b} overlap"
      :session_while_closed(span) => "the block {span} runs outside the room's opening hours"
    }
  }
}

pub type RoomDay {
  pub readonly hours: List<Span>,
  pub readonly sessions: List<Session>,
  pub readonly cases: List<Case>,
  pub readonly turnover_allowance: Minute,
}
  claim every i in 0..@cases.size {
    every j in 0..i { @cases[j].span.end <= @cases[i].span.start }
  }
  claim every i in 0..@sessions.size {
    every j in 0..i { @sessions[j].span.end <= @sessions[i].span.start }
  }
  claim every session in @sessions { is_open_throughout(@hours, session.span) }

spec fn are_apart(spans: [Span]) -> Bool {
  every i in 0..spans.size {
    every j in 0..i {
      spans[j].end <= spans[i].start or spans[i].end <= spans[j].start
    }
  }
}

spec fn is_open_throughout(hours: [Span], span: Span) -> Bool {
  every minute in span.start..span.end {
    any open in hours { open.has(minute) }
  }
}

pub spec fn is_possible_day(hours: [Span], sessions: [Session], cases: [Case]) -> Bool {
  are_apart(sessions.map(session => session.span))
    and are_apart(cases.map(case => case.span))
    and every session in sessions { is_open_throughout(hours, session.span) }
}

// Says whether the surgeon has the session that overlaps the span most, or the earliest of those.
spec fn is_likeliest(surgeon: Text?, sessions: [Session], span: Span) -> Bool {
  if surgeon is none {
    return every session in sessions { session.span.overlap(span) == 0 }
  }

  any best in sessions {
    surgeon == best.surgeon and best.span.overlap(span) > 0 and every other in sessions {
      other.span.overlap(span) < best.span.overlap(span)
        or other.span.overlap(span) == best.span.overlap(span)
          and best.span.start <= other.span.start
    }
  }
}

spec fn is_kept_as(logged: Case, kept: Case, sessions: [Session]) -> Bool {
  kept.span == logged.span
    and if logged.surgeon is none {
      is_likeliest(kept.surgeon, sessions, logged.span)
    } else {
      kept.surgeon == logged.surgeon
    }
}

// Takes its lists in any order. A case with no surgeon goes to the one whose session it overlaps
// most, if there is one.
pub fn RoomDay.new(
  take hours: List<Span>,
  sessions: [Session],
  cases: [Case],
  turnover_allowance: Minute,
) -> RoomDay fails Clash {
  claim succeeds == is_possible_day(old hours, sessions, cases)
  claim if succeeds {
    result.hours == old hours
      and is_permutation(result.sessions, sessions)
      and result.turnover_allowance == turnover_allowance
  }

  // No case is lost, made up, moved or given to the wrong surgeon.
  claim if succeeds {
    (every logged in cases {
      any kept in result.cases { is_kept_as(logged, kept, sessions) }
    })
      and every kept in result.cases {
        any logged in cases { is_kept_as(logged, kept, sessions) }
      }
  }

  ordered_sessions = sessions.sorted_by(session => session.span.start)
  if first_overlap(ordered_sessions.map(session => session.span)) is some((a, b)) {
    fail Clash.sessions_overlap(a, b)
  }

  for session in ordered_sessions {
    for minute in session.span.start..session.span.end {
      if not covers(hours, minute) { fail Clash.session_while_closed(session.span) }
    }
  }

  prove every session in ordered_sessions { is_open_throughout(hours, session.span) }
  prove every session in sessions { ordered_sessions.has(session) }
  prove every session in sessions { is_open_throughout(hours, session.span) }

  ordered_cases = cases.sorted_by(case => case.span.start).map(case => Case {
    surgeon: case.surgeon else likeliest_surgeon(ordered_sessions, case.span),
    span: case.span,
  })

  if first_overlap(ordered_cases.map(case => case.span)) is some((a, b)) {
    fail Clash.cases_overlap(a, b)
  }

  RoomDay { hours, sessions: ordered_sessions, cases: ordered_cases, turnover_allowance }
}

// Returns the first two neighbors of which one starts before the other has ended.
fn first_overlap(spans: [Span]) -> (Span, Span)? {
  claim if result is none {
    every i in 0..spans.size {
      every j in 0..i { spans[j].end <= spans[i].start }
    }
  }

  claim if result is not none {
    any i in 1..spans.size { spans[i].start < spans[i - 1].end }
  }

  for next in 1..spans.size {
    if spans[next].start < spans[next - 1].end { return (spans[next - 1], spans[next]) }
  }

  none
}

// A tie goes to the earlier session, which is the one that the case began in.
fn likeliest_surgeon(sessions: [Session], span: Span) -> Text? {
  claim if every i in 0..sessions.size {
    every j in 0..i { sessions[j].span.start <= sessions[i].span.start }
  } {
    is_likeliest(result, sessions, span)
  }

  best = try sessions.max_by(session => session.span.overlap(span))
  if best.span.overlap(span) > 0 { best.surgeon } else { none }
}

// Says whether the minute is in a block of the case's own surgeon.
fn RoomDay.is_own_time(self, case: Case, minute: Int) -> Bool {
  @sessions.any(session => session.span.has(minute) and case.surgeon == session.surgeon)
}

// Says whether the minute is credited turnover between two cases that follow each other.
fn RoomDay.is_turnover(self, before: Case, after: Case, minute: Int) -> Bool {
  before.span.end <= minute < after.span.start
    and minute < before.span.end + @turnover_allowance
    and before.surgeon == after.surgeon
    and @is_own_time(before, minute)
}

spec fn RoomDay.is_held_by(self, surgeon: Text?, minute: Int) -> Bool {
  any held in @sessions {
    held.span.start <= minute < held.span.end and surgeon == held.surgeon
  }
}

// Says whether `next` is the room's first case after `finished`.
spec fn RoomDay.comes_next(self, finished: Case, next: Case) -> Bool {
  finished.span.end <= next.span.start and every other in @cases {
    other.span.end <= finished.span.end or next.span.start <= other.span.start
  }
}

pub fn RoomDay.activity(self, minute: Int) -> Activity {
  // A minute is in use exactly when a patient is in the room.
  claim (result is :in_block | :spillover) == any case in @cases { case.span.has(minute) }
  claim (result is :in_block)
    == any case in @cases { case.span.has(minute) and @is_held_by(case.surgeon, minute) }

  // All the turnover that's due is credited, and no more.
  claim (result is :turnover) == any finished in @cases {
    finished.span.end <= minute < finished.span.end + @turnover_allowance
      and @is_held_by(finished.surgeon, minute)
      and any next in @cases {
        @comes_next(finished, next)
          and minute < next.span.start
          and next.surgeon == finished.surgeon
      }
  }

  // Nobody is credited for an empty room, unless it's their block, they've just finished a case,
  // and they have another to come.
  claim if result is :turnover {
    any finished in @cases {
      finished.span.end <= minute < finished.span.end + @turnover_allowance
        and (any next in @cases {
          next.span.start > minute and next.surgeon == finished.surgeon
        })
        and any held in @sessions {
          held.span.start <= minute < held.span.end and finished.surgeon == held.surgeon
        }
    }
  }

  started = @cases.partition_point(case => case.span.start <= minute)
  if started == 0 { return :idle }
  latest = @cases[started - 1]
  if latest.span.has(minute) {
    return if @is_own_time(latest, minute) { :in_block } else { :spillover }
  }

  if started < @cases.size and @is_turnover(latest, @cases[started], minute) { return :turnover }
  :idle
}

pub spec fn spillover_minutes(day: RoomDay, case: Case) -> Int {
  range_list(case.span.start, case.span.end)
    .count(minute => not day.is_held_by(case.surgeon, minute))
}

// Sessions never overlap, so adding up their overlaps with a case counts no minute twice.
proof fn overlaps_add_up(sessions: [Session], case: Case) {
  require every i in 0..sessions.size {
    every j in 0..i { sessions[j].span.end <= sessions[i].span.start }
  }

  claim sessions
      .filter(session => case.surgeon == session.surgeon)
      .sum(session => Int(session.span.overlap(case.span)))
    == range_list(case.span.start, case.span.end).count(minute => any session in sessions {
      session.span.has(minute) and case.surgeon == session.surgeon
    })

  if sessions.last() is some(last) {
    overlaps_add_up(sessions[..sessions.size - 1], case)
    prove last.span.overlap(case.span)
      == range_list(case.span.start, case.span.end).count(minute => last.span.has(minute))
  }
}

// Returns how much of a case is outside its surgeon's blocks, whether or not the room is open.
pub fn RoomDay.spillover_of(self, case: Case) -> Int {
  claim result == spillover_minutes(self, case) by { overlaps_add_up(@sessions, case) }

  own_sessions = @sessions.filter(session => case.surgeon == session.surgeon)
  case.span.length() - own_sessions.sum(session => Int(session.span.overlap(case.span)))
}
