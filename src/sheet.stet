// Reads the cells of one CSV file as names, dates, spans and recurrences.
import csv
import time { Date }
import unicode
import ./recurrence { Recurrence, WeekOfMonth, Weekday, Weeks }
import ./span { Minute, Span, parse_time }

// The problem never quotes a cell, since a column that's out of place may identify a patient.
pub data BadLine { file: Text, line: Int, problem: Text }

pub BadLine is Shown {
  fn text(self) -> Text { "{@file}, line {@line}: {@problem}" }
}

pub type Row { file: Str, reader: csv.Reader }

// Reads each row that isn't blank. The header needs these columns, in any order, and may have more.
pub fn read_rows<T: Owned>(
  file: Str,
  text: Str,
  columns: [Str],
  read: fn(Row) -> T fails BadLine,
) -> List<T> {
  var items = List<T>()
  {
    var row = Row { file, reader: csv.named_reader(text, ',') }
    row.reader.rename_columns(name => trimmed(name).lower_ascii())
    for column in columns {
      if not row.reader.names.any(name => name == column) {
        fail BadLine { file, line: 1, problem: "there's no column called {column}" }
      }
    }

    while row.reader.next() {
      if not row.reader.row.all(cell => trimmed(cell).is_empty()) { items.push(read(row)) }
    }
  } catch csv.ParseError(e) {
    fail BadLine { file, line: e.line, problem: "{e.kind.message()}" }
  }

  items
}

// Pasted text may bring zero-width spaces and direction marks, which nobody can see to remove.
fn trimmed(text: Str) -> Str {
  unicode.trim_where(text, c => c.is_space() or unicode.category(c) is :format)
}

fn Row.bad(self, problem: Str) -> BadLine { BadLine { file: @file, line: @reader.line, problem } }

// A column that the file doesn't have is blank.
fn Row.cell(self, column: Str) -> Str { trimmed(@reader.get(column) else "") }

pub fn Row.is_blank(self, column: Str) -> Bool { @cell(column).is_empty() }

pub fn Row.name(self, column: Str) -> Str {
  if @is_blank(column) { fail @bad("{column} is blank") }
  @cell(column)
}

pub fn Row.date(self, column: Str) -> Date {
  Date.parse(@cell(column)) else fail @bad("{column} must be a date such as 2026-03-02")
}

fn Row.optional_date(self, column: Str) -> Date? {
  if @is_blank(column) { none } else { @date(column) }
}

fn Row.time(self, column: Str) -> Minute {
  parse_time(@cell(column))
    else fail @bad("{column} must be a time from 00:00 to 24:00, in whole minutes")
}

pub fn Row.span(self, start: Str, end: Str) -> Span {
  Span.between(@time(start), @time(end)) else fail @bad("{end} must be later than {start}")
}

// Reads the columns weekday, weeks, from and until.
pub fn Row.recurrence(self) -> Recurrence {
  word = @cell("weekday")
  weekday = Weekday.all.first_where(
    day => word.equals_no_case_ascii(day.label) or word.equals_no_case_ascii(day.name)
  ) else fail @bad("weekday must be a day such as Mon or Monday")
  first = @optional_date("from")
  last = @optional_date("until")
  if first is some(start) and last is some(end) and end < start {
    fail @bad("until is before from")
  }

  Recurrence { weekday, weeks: @weeks(first), first, last }
}

fn Row.weeks(self, first: Date?) -> Weeks {
  text = @cell("weeks").lower_ascii()
  if text == "" or text == "all" { return :all }
  if text == "alternate" {
    return :alternate(first else fail @bad("alternate weeks need a from date"))
  }

  var weeks = List<WeekOfMonth>()
  for word in text.words() {
    weeks.push_unique(
      WeekOfMonth.all.first_where(week => week.label == word)
        else fail @bad("weeks must be all, alternate, or some of 1 2 3 4 5 last")
    )
  }

  :of_month(weeks)
}
