// The hours that a block needs, going by its advice and by how far its lists reached.
import ./span { Span, minutes_per_day }
import ./trims { Advice, Step, TrimRule }

pub fn kept_hours(block: Span, advice: Advice) -> Span? {
  match advice {
    :too_few_sessions | :keep => block
    :shorten(kept, _) => kept
    :drop(_) => none
  }
}

fn is_needed(step: Span, reaches: [Span?], rule: TrimRule) -> Bool {
  reaches.count(reach => reach is some(list) and list.overlap(step) > 0) >= rule.required
}

// Returns where the step that has this minute starts, counting steps outward from `hours`.
pub spec fn step_start(minute: Int, hours: Span, step: Step) -> Int {
  if minute < hours.start {
    minute + (hours.start - 1 - minute) % step + 1 - step
  } else {
    minute - (minute - hours.end) % step
  }
}

// Says whether enough lists reached into the step that starts at `start`.
pub spec fn is_often_reached(start: Int, reaches: [Span?], rule: TrimRule) -> Bool {
  reaches.count(
    reach => reach is some(list) and list.start < start + rule.step and start < list.end
  ) >= rule.required
}

// `reaches` has an item for each of the latest sessions that count, which is none if it had no
// list.
pub fn needed_hours(block: Span, kept: Span, reaches: [Span?], rule: TrimRule) -> Span {
  // An edge only moves outward, in whole steps, and not at all if it was trimmed.
  claim result.start <= kept.start and (kept.start - result.start) % rule.step == 0
  claim kept.end <= result.end and (result.end - kept.end) % rule.step == 0
  claim kept.start == block.start or result.start == kept.start
  claim kept.end == block.end or result.end == kept.end

  // Enough lists reached each of those steps.
  claim every minute in result.start..result.end {
    kept.has(minute) or is_often_reached(step_start(minute, kept, rule.step), reaches, rule)
  }

  // An edge that may move stops only at midnight, or at a step that too few reached.
  claim if kept.start == block.start and result.start >= rule.step {
    not is_often_reached(result.start - rule.step, reaches, rule)
  }

  claim if kept.end == block.end and result.end + rule.step <= 1440 {
    not is_often_reached(result.end, reaches, rule)
  }

  var start = kept.start, end = kept.end
  if kept.start == block.start {
    while start >= rule.step
        and is_needed(Span { start: start - rule.step, end: start }, reaches, rule) {
      invariant start <= kept.start and (kept.start - start) % rule.step == 0
      invariant every minute in start..kept.start {
        is_often_reached(step_start(minute, kept, rule.step), reaches, rule)
      }

      start -= rule.step
    }
  }

  if kept.end == block.end {
    while end + rule.step <= minutes_per_day
        and is_needed(Span { start: end, end: end + rule.step }, reaches, rule) {
      invariant kept.end <= end and (end - kept.end) % rule.step == 0
      invariant every minute in kept.end..end {
        is_often_reached(step_start(minute, kept, rule.step), reaches, rule)
      }

      end += rule.step
    }
  }

  Span { start, end }
}
