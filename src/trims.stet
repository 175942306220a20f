// Which starts and ends of a recurring block are regularly empty.
import ./day { RoomDay }
import ./span { Minute, Span, covers, minutes_per_day }

pub type Count = Int where it >= 1, "must be at least 1"
pub type Step = Int where 1 <= it <= minutes_per_day

// A trim is a multiple of `step` minutes that `required` of the last `lookback` sessions left
// empty.
pub data TrimRule { required: Count = 6, lookback: Count = 8, step: Step = 15 }
  where required <= lookback, "more sessions are required than are looked at"

// How many minutes were empty at each edge of a past session.
pub data EmptyEdges { start: Minute, end: Minute }

// Time that calibration or another surgeon took wasn't the holder's to leave empty.
fn is_empty(day: RoomDay, calibrations: [Span], minute: Int) -> Bool {
  claim if result {
    every case in day.cases { minute < case.span.start or case.span.end <= minute }
  }

  claim result
    == not ((any case in day.cases { case.span.has(minute) })
      or day.activity(minute) is :turnover
      or any span in calibrations { span.has(minute) })

  day.activity(minute) is :idle and not covers(calibrations, minute)
}

pub fn EmptyEdges.of_span(day: RoomDay, session: Span, calibrations: [Span]) -> EmptyEdges {
  claim result.start <= session.length() and result.end <= session.length()
  claim every minute in session.start..session.start + result.start {
    is_empty(day, calibrations, minute)
  }

  claim every minute in session.end - result.end..session.end {
    is_empty(day, calibrations, minute)
  }

  // Neither edge stops short.
  claim result.start == session.length()
    or not is_empty(day, calibrations, session.start + result.start)
  claim result.end == session.length()
    or not is_empty(day, calibrations, session.end - result.end - 1)

  var first_busy: Int = session.start, busy_until: Int = session.end
  while first_busy < session.end and is_empty(day, calibrations, first_busy) { first_busy += 1 }
  while busy_until > session.start and is_empty(day, calibrations, busy_until - 1) {
    busy_until -= 1
  }

  EmptyEdges { start: first_busy - session.start, end: session.end - busy_until }
}

// `empty_in` is how many of the sessions that were looked at left all of the trimmed time empty.
pub type Advice = too_few_sessions | keep | shorten(to: Span, empty_in: Int) | drop(empty_in: Int)

// Counts the sessions that left both of these edges empty. If each edge had its own count, a block
// that's used early in some weeks and late in others could be trimmed to nothing.
fn times_empty(sessions: [EmptyEdges], start: Int, end: Int) -> Int {
  sessions.count(edges => edges.start >= start and edges.end >= end)
}

// Says whether `kept` is the block less whole steps at each edge, which enough sessions left empty.
spec fn may_keep_only(kept: Span, block: Span, sessions: [EmptyEdges], rule: TrimRule) -> Bool {
  is_allowed_trim(kept.start - block.start, block.end - kept.end, sessions, rule)
}

spec fn is_allowed_trim(start: Int, end: Int, sessions: [EmptyEdges], rule: TrimRule) -> Bool {
  start >= 0
    and start % rule.step == 0
    and end >= 0
    and end % rule.step == 0
    and sessions.count(edges => edges.start >= start and edges.end >= end) >= rule.required
}

// `history` has the block's past sessions, oldest first.
pub fn advise(block: Span, history: [EmptyEdges], rule: TrimRule) -> Advice {
  spec latest = history[max(history.size - rule.lookback, 0)..]
  claim if result is :shorten(kept, empty_in) {
    block.start <= kept.start
      and kept.end <= block.end
      and kept != block
      and empty_in >= rule.required
      and empty_in == latest.count(edges => {
        kept.start <= block.start + edges.start and block.end - edges.end <= kept.end
      })
  }

  claim if result is :drop(empty_in) {
    empty_in >= rule.required and empty_in == latest.count(edges => edges.start >= block.length())
  }

  // Advice is never withheld from a block that has the sessions for it.
  claim (result is :too_few_sessions) == (history.size < rule.required)
  claim (result is :drop(_))
    == (latest.count(edges => edges.start >= block.length()) >= rule.required)
  claim if result is :keep {
    every other: Span {
      other == block or not may_keep_only(other, block, latest, rule)
    }
  }

  // A trim is in whole steps, and is the longest. Of two equal ones, it keeps the earlier hours.
  claim if result is :shorten(kept, _) {
    may_keep_only(kept, block, latest, rule) and every other: Span {
      if may_keep_only(other, block, latest, rule) {
        kept.length() < other.length()
          or kept.length() == other.length() and kept.start <= other.start
      }
    }
  }

  recent = history.last_items(rule.lookback)
  if recent.size < rule.required { return :too_few_sessions }
  wholly_empty = times_empty(recent, block.length(), 0)
  if wholly_empty >= rule.required { return :drop(wholly_empty) }

  (start, end) = longest_trim(block.length(), recent, rule)
  if start + end == 0 { return :keep }
  :shorten(
    Span { start: block.start + start, end: block.end - end },
    times_empty(recent, start, end),
  )
}

// Says whether no allowed trim that takes less than `below` from the start is better than `trim`.
spec fn is_best(
  trim: (Int, Int),
  below: Int,
  length: Int,
  sessions: [EmptyEdges],
  rule: TrimRule,
) -> Bool {
  every start in 0..below {
    every end in 0..length - start {
      if is_allowed_trim(start, end, sessions, rule) {
        start + end < trim.0 + trim.1 or start + end == trim.0 + trim.1 and trim.0 <= start
      }
    }
  }
}

// Returns the minutes to take from each edge. Of two equal trims, it prefers the one at the end.
fn longest_trim(length: Minute, sessions: [EmptyEdges], rule: TrimRule) -> (Int, Int) {
  claim result.0 >= 0 and result.1 >= 0
  claim result.0 + result.1 == 0
    or result.0 + result.1 < length and times_empty(sessions, result.0, result.1) >= rule.required
  claim result.0 % rule.step == 0 and result.1 % rule.step == 0
  claim is_best(result, length, length, sessions, rule)

  var best_start = 0, best_end = 0
  for start in 0..length by rule.step {
    invariant best_start % rule.step == 0 and best_end % rule.step == 0 and best_start <= start
    invariant is_best((best_start, best_end), start, length, sessions, rule)

    for end in 0..length - start by rule.step {
      invariant best_start % rule.step == 0 and best_end % rule.step == 0 and best_start <= start
      invariant is_best((best_start, best_end), start, length, sessions, rule)
      invariant end == 0 or start + end - rule.step <= best_start + best_end

      if times_empty(sessions, start, end) < rule.required { break }
      if start + end > best_start + best_end {
        best_start = start
        best_end = end
      }
    }
  }

  (best_start, best_end)
}
