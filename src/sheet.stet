// Reads the cells of one CSV file as names, dates, spans and recurrences.
import csv
import time { Date }
import ./names
import ./recurrence { Recurrence, WeekOfMonth, Weekday, Weeks }
import ./span { Minute, Span, parse_time }

// The problem never quotes a cell, since a column that's out of place may identify a patient.
pub data BadLine { file: Text, line: Int, problem: Text }

pub BadLine is Shown {
  fn text(self) -> Text { "{@file}, line {@line}: {@problem}" }
}

pub type Row {
  file: Str,
  lines: List<Str>,
  lines_read: Size = 0,
  line: Int = 1,
  reader: csv.LineReader,
  positions: Map<Text, Int?> = Map(),  // none for an optional column that the file doesn't have
}

// Reads each row that isn't blank. The header needs `columns`, in any order. Any others are
// ignored, unless they're among the `optional` ones.
pub fn read_rows<T: Owned>(
  file: Str,
  text: Str,
  columns: [Str],
  read: fn(Row) -> T fails BadLine,
  optional: [Str] = [],
) -> List<T> {
  // csv.named_line_reader would refuse a repeated heading even among the ignored columns. The
  // text is already in memory, so a row may be as long as all of it.
  reader = csv.line_reader_with(csv.Options {
    leniency: csv.Leniency { trim_around_quotes: true },
    max_row_bytes: Size.largest(),
  })

  var row = Row { file, lines: text.lines(), reader }, items = List<T>()
  row.read_header(columns, optional)
  width = row.reader.row.size
  while row.next() {
    if row.reader.row.size != width {
      fail row.bad("a row has a different number of cells than the header")
    }

    if not row.reader.row.all(cell => names.is_blank(cell)) { items.push(read(row)) }
  }

  items
}

// Moves to the next line that isn't blank, or returns false if there's none. A row is always one
// line. CSV lets a quoted cell run on, but then two stray quotes swallow the rows between them.
fn Row.next(edit self) -> Bool {
  while @lines_read < @lines.size {
    text = @lines[@lines_read]
    @lines_read += 1
    if text.bytes.all(byte => byte is ' ' | '\t') { continue }
    @line = @lines_read
    match @reader.add_line(text) {
      :invalid(kind) => fail @bad("{kind.message()}")
      // A lone CR can only be inside quotes here, and an editor shows it as the end of a line.
      :row if not text.has('\r') => return true
      else => fail @bad("{csv.ErrorKind.unclosed_quote.message()}")
    }
  }

  false
}

fn Row.read_header(edit self, required: [Str], optional: [Str]) {
  headings: List<Text> = if @next() {
    @reader.row.map(cell => names.trimmed(cell).lower_ascii())
  } else {
    []
  }

  for column in required + optional {
    copies = headings.count(heading => heading == column)
    if copies > 1 { fail @bad("two columns have the same name") }
    if copies == 0 and required.has(column) { fail @bad("there's no column called {column}") }

    @positions[column] = headings.find_where(heading => heading == column)
  }
}

fn Row.bad(self, problem: Str) -> BadLine { BadLine { file: @file, line: @line, problem } }

fn Row.cell(self, column: Str) -> Str {
  if @positions[column] is some(at) { names.trimmed(@reader.row[at]) } else { "" }
}

pub fn Row.is_blank(self, column: Str) -> Bool { names.is_blank(@cell(column)) }

pub fn Row.name(self, column: Str) -> Str {
  if @is_blank(column) { fail @bad("{column} is blank") }
  @cell(column)
}

pub fn Row.date(self, column: Str) -> Date {
  Date.parse(@cell(column)) else fail @bad("{column} must be a date such as 2026-03-02")
}

fn Row.optional_date(self, column: Str) -> Date? {
  if @is_blank(column) { none } else { @date(column) }
}

fn Row.time(self, column: Str) -> Minute {
  parse_time(@cell(column))
    else fail @bad("{column} must be a time from 00:00 to 24:00, in whole minutes")
}

pub fn Row.span(self, start: Str, end: Str) -> Span {
  Span.between(@time(start), @time(end)) else fail @bad("{end} must be later than {start}")
}

// Reads the columns weekday, weeks, from and until.
pub fn Row.recurrence(self) -> Recurrence {
  word = @cell("weekday")
  weekday = Weekday.all.first_where(
    day => word.equals_no_case_ascii(day.label) or word.equals_no_case_ascii(day.name)
  ) else fail @bad("weekday must be a day such as Mon or Monday")
  first = @optional_date("from")
  last = @optional_date("until")
  if first is some(start) and last is some(end) and end < start {
    fail @bad("until is before from")
  }

  Recurrence { weekday, weeks: @weeks(first), first, last }
}

fn Row.weeks(self, first: Date?) -> Weeks {
  text = @cell("weeks").lower_ascii()
  if text == "" or text == "all" { return :all }
  if text == "alternate" {
    return :alternate(first else fail @bad("alternate weeks need a from date"))
  }

  var weeks = List<WeekOfMonth>()
  for word in text.words() {
    weeks.push_unique(
      WeekOfMonth.all.first_where(week => week.label == word)
        else fail @bad("weeks must be all, alternate, or some of 1 2 3 4 5 last")
    )
  }

  :of_month(weeks)
}
