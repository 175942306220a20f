// Times of day and stretches of one day, in whole minutes on the clinic's wall clock.

pub const minutes_per_day = 1440

// Minutes since midnight, or a length of time within one day. 1440 is the midnight that ends it.
pub type Minute = Int where 0 <= it <= minutes_per_day

// The minutes from `start` up to, but not including, `end`.
pub data Span { start: Minute, end: Minute } where start < end

pub const whole_day = Span { start: 0, end: minutes_per_day }

pub fn Span.between(start: Minute, end: Minute) -> Span? {
  if start < end { Span { start, end } } else { none }
}

pub fn Span.length(self) -> Minute { @end - @start }

pub fn Span.has(self, minute: Int) -> Bool { @start <= minute < @end }

// Returns how many minutes are in both spans.
pub fn Span.overlap(self, other: Span) -> Minute {
  claim result == range_list(other.start, other.end).count(minute => @has(minute))

  prove every end in other.start..=other.end {
    range_list(other.start, end).count(minute => @has(minute))
      == max(min(@end, end) - max(@start, other.start), 0)
  }

  max(min(@end, other.end) - max(@start, other.start), 0)
}

pub Span is Shown {
  fn text(self) -> Text { "{format_time(@start)}-{format_time(@end)}" }
}

pub fn covers(spans: [Span], minute: Int) -> Bool { spans.any(span => span.has(minute)) }

pub fn format_time(minute: Minute) -> Text {
  "{(minute / 60).zero_pad(2)}:{(minute % 60).zero_pad(2)}"
}

// Reads a time from 00:00 to 24:00. Spreadsheets may save 08:05 as 8:05 or as 08:05:00.
pub fn parse_time(text: Str) -> Minute? {
  (hour_digits, rest) = text.cut(':')
  (minute_digits, seconds) = (try rest).cut(':')
  if hour_digits.size > 2 or minute_digits.size != 2 or (seconds else "00") != "00" { return none }
  hours = try hour_digits.parse_digits(10)
  minutes = try minute_digits.parse_digits(10)
  if hours > 24 or minutes > 59 { return none }
  Minute.of(hours * 60 + minutes)
}
