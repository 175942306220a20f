// The hours that a block needs, going by its advice and by how far its lists reached.
import ./span { Span, minutes_per_day }
import ./trims { Advice, TrimRule }

pub fn kept_hours(block: Span, advice: Advice) -> Span? {
  match advice {
    :too_few_sessions | :keep => block
    :shorten(kept, _) => kept
    :drop(_) => none
  }
}

fn is_needed(step: Span, reaches: [Span?], rule: TrimRule) -> Bool {
  reaches.count(reach => reach is some(list) and list.overlap(step) > 0) >= rule.required
}

// `reaches` has an item for each of the latest sessions that count, which is none if it had no
// list.
pub fn needed_hours(block: Span, kept: Span, reaches: [Span?], rule: TrimRule) -> Span {
  var start = kept.start, end = kept.end
  if kept.start == block.start {
    while start >= rule.step
        and is_needed(Span { start: start - rule.step, end: start }, reaches, rule) {
      start -= rule.step
    }
  }

  if kept.end == block.end {
    while end + rule.step <= minutes_per_day
        and is_needed(Span { start: end, end: end + rule.step }, reaches, rule) {
      end += rule.step
    }
  }

  Span { start, end }
}
