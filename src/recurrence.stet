// The dates on which something weekly, such as a block, takes place.
import time { Date }

pub table Weekday | label: Str {
  monday          | "Mon"
  tuesday         | "Tue"
  wednesday       | "Wed"
  thursday        | "Thu"
  friday          | "Fri"
  saturday        | "Sat"
  sunday          | "Sun"
}

pub fn Weekday.of_date(date: Date) -> Weekday { Weekday.all[date.weekday() - 1] }

// Which of a month's Mondays, say, a date is. A fourth or a fifth may also be the last.
pub table WeekOfMonth | label: Str | ordinal: Str {
  first               | "1"        | "1st"
  second              | "2"        | "2nd"
  third               | "3"        | "3rd"
  fourth              | "4"        | "4th"
  fifth               | "5"        | "5th"
  last                | "last"     | "last"
}

fn WeekOfMonth.has(self, date: Date) -> Bool {
  if self is :last {
    return date.day + 7 > time.days_in_month(date.year, date.month)
  }

  (date.day - 1) / 7 == Int(self)
}

pub type Weeks =
  | all
  | of_month(List<WeekOfMonth>)
  | alternate(anchor: Date)  // every other week, from the first such weekday on or after the anchor

fn Weeks.has(self, date: Date) -> Bool {
  match self {
    :all => true
    :of_month(weeks) => weeks.any(week => week.has(date))
    :alternate(anchor) => time.days_between(anchor, date).floor_mod(14) < 7
  }
}

// `first` and `last` are inclusive, and none means that there's no such limit.
pub data Recurrence {
  weekday: Weekday,
  weeks: Weeks = :all,
  first: Date? = none,
  last: Date? = none,
}

// Says whether the date's month also has the day that's this many weeks later.
spec fn month_has(date: Date, weeks_later: Int) -> Bool {
  1 <= date.day + 7 * weeks_later <= time.month_length(date.year, date.month)
}

pub spec fn Recurrence.falls_on(self, date: Date) -> Bool {
  opaque
  if time.weekday_of(date) != Int(@weekday) + 1 { return false }
  if @first is some(first) and date < first { return false }
  if @last is some(last) and last < date { return false }
  match @weeks {
    :all => true
    :of_month(weeks) => any week in weeks {
      if week is :last {
        not month_has(date, 1)
      } else {
        month_has(date, -Int(week)) and not month_has(date, -Int(week) - 1)
      }
    }
    :alternate(anchor) => (time.epoch_day(date) - time.epoch_day(anchor)).floor_div(7) % 2 == 0
  }
}

pub fn Recurrence.has(self, date: Date) -> Bool {
  claim result == @falls_on(date)

  Weekday.of_date(date) == @weekday
    and (@first else date) <= date <= (@last else date)
    and @weeks.has(date)
}

pub fn Recurrence.has_ended_by(self, date: Date) -> Bool { @last is some(last) and last <= date }

pub Recurrence is Shown {
  fn text(self) -> Text {
    match @weeks {
      :all => "{@weekday.label}"
      :of_month(weeks) => "{@weekday.label} ({weeks.map(week => week.ordinal).join(", ")})"
      :alternate(_) => "{@weekday.label} (alternate)"
    }
  }
}
