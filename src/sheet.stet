// Reads the cells of one CSV file as names, dates, spans and recurrences.
import csv
import time { Date }
import ./names
import ./recurrence { Recurrence, WeekOfMonth, Weekday, Weeks }
import ./span { Minute, Span, parse_time }

// The problem never quotes a cell, since a column that's out of place may identify a patient.
pub data BadLine { file: Text, line: Int, problem: Text }

pub BadLine is Shown {
  fn text(self) -> Text { "{@file}, line {@line}: {@problem}" }
}

// Lines are numbered from 1, and blank ones count.
data Place { file: Str, line: Int }

fn Place.bad(self, problem: Str) -> BadLine { BadLine { file: @file, line: @line, problem } }

fn Place.lacks(self, column: Str) -> BadLine { @bad("there's no column called {column}") }

data Header {
  width: Int,
  positions: Map<Text, Int?>,  // none for an optional column that the file doesn't have
}

// The cells of one line below the header.
pub type Row { place: Place, header: read Header, cells: [Text] }

// Reads each row that isn't blank. The header needs `columns`, in any order. Any others are
// ignored, unless they're among the `optional` ones.
pub fn read_rows<T: Owned>(
  file: Str,
  text: Str,
  columns: [Str],
  read: fn(Row) -> T fails BadLine,
  optional: [Str] = [],
) -> List<T> {
  // csv.named_line_reader would refuse a repeated heading even among the ignored columns. The
  // text is already in memory, so a row may be as long as all of it.
  var reader = csv.line_reader_with(csv.Options {
    leniency: csv.Leniency { trim_around_quotes: true },
    max_row_bytes: Size.largest(),
  })

  lines = text.lines()
  top = lines.find_where(line => not is_blank_line(line))
    else fail Place { file, line: 1 }.lacks(columns[0])
  header_place = Place { file, line: top + 1 }
  split_line(edit reader, lines[top], header_place)
  header = Header(reader.row, columns, optional, header_place)

  var items = List<T>()
  for at in top + 1..lines.size {
    if is_blank_line(lines[at]) { continue }
    place = Place { file, line: at + 1 }
    split_line(edit reader, lines[at], place)
    cells = reader.row
    if cells.size != header.width {
      fail place.bad("a row has a different number of cells than the header")
    }

    if not cells.all(cell => names.is_blank(cell)) {
      items.push(read(Row { place, header, cells }))
    }
  }

  items
}

fn is_blank_line(line: Str) -> Bool { line.bytes.all(byte => byte is ' ' | '\t') }

// Leaves the line's cells in `reader.row`. A row is always one line. CSV lets a quoted cell run on,
// but then two stray quotes swallow the rows between them.
fn split_line(edit reader: csv.LineReader, line: Str, place: Place) {
  match reader.add_line(line) {
    :invalid(kind) => fail place.bad("{kind.message()}")
    // A lone CR can only be inside quotes here, and an editor shows it as the end of a line.
    :row if not line.has('\r') => {}
    else => fail place.bad("{csv.ErrorKind.unclosed_quote.message()}")
  }
}

fn Header.new(cells: [Text], required: [Str], optional: [Str], place: Place) -> Header {
  headings = cells.map(cell => names.trimmed(cell).lower_ascii())
  var positions = Map<Text, Int?>()
  for column in required + optional {
    copies = headings.count(heading => heading == column)
    if copies > 1 { fail place.bad("two columns have the same name") }
    if copies == 0 and required.has(column) { fail place.lacks(column) }

    positions[column] = headings.find_where(heading => heading == column)
  }

  Header { width: cells.size, positions }
}

fn Row.bad(self, problem: Str) -> BadLine { @place.bad(problem) }

fn Row.cell(self, column: Str) -> Str {
  if @header.positions[column] is some(at) { names.trimmed(@cells[at]) } else { "" }
}

pub fn Row.is_blank(self, column: Str) -> Bool { names.is_blank(@cell(column)) }

pub fn Row.name(self, column: Str) -> Str {
  if @is_blank(column) { fail @bad("{column} is blank") }
  @cell(column)
}

pub fn Row.date(self, column: Str) -> Date {
  Date.parse(@cell(column)) else fail @bad("{column} must be a date such as 2026-03-02")
}

fn Row.optional_date(self, column: Str) -> Date? {
  if @is_blank(column) { none } else { @date(column) }
}

fn Row.time(self, column: Str) -> Minute {
  parse_time(@cell(column))
    else fail @bad("{column} must be a time from 00:00 to 24:00, in whole minutes")
}

pub fn Row.span(self, start: Str, end: Str) -> Span {
  Span.between(@time(start), @time(end)) else fail @bad("{end} must be later than {start}")
}

// Reads the columns weekday, weeks, from and until.
pub fn Row.recurrence(self) -> Recurrence {
  word = @cell("weekday")
  weekday = Weekday.all.first_where(
    day => word.equals_no_case_ascii(day.label) or word.equals_no_case_ascii(day.name)
  ) else fail @bad("weekday must be a day such as Mon or Monday")
  first = @optional_date("from")
  last = @optional_date("until")
  if first is some(start) and last is some(end) and end < start {
    fail @bad("until is before from")
  }

  Recurrence { weekday, weeks: @weeks(first), first, last }
}

fn Row.weeks(self, first: Date?) -> Weeks {
  text = @cell("weeks").lower_ascii()
  if text == "" or text == "all" { return :all }
  if text == "alternate" {
    return :alternate(first else fail @bad("alternate weeks need a from date"))
  }

  var weeks = List<WeekOfMonth>()
  for word in text.words() {
    weeks.push_unique(
      WeekOfMonth.all.first_where(week => week.label == word)
        else fail @bad("weeks must be all, alternate, or some of 1 2 3 4 5 last")
    )
  }

  :of_month(weeks)
}
