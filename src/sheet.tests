// How a file is split into lines, columns and cells, whatever quotes and spaces it has.
import random
import server/scenarios
import ./records { Files, read_clinic }
import ./test_support/command { expect_output, expect_refusal }
import ./test_support/csv_files {
  FileName, as_files, files_with, monday_files, problem, room_x, text_of, with_cases,
}
import ./test_support/helpers { on }
import ./test_support/mistyping { padding }
import ./test_support/random_clinic { random_question }

// Returns the line that each row was on, which its first cell says.
fn numbers_read(lines: [Text]) -> List<Text> {
  read_rows("a.csv", lines.join("\n"), ["line"], row => "{row.name("line")}")
}

table Note | text: Str           | is_valid: Bool {
  empty    | ""                  | true
  plain    | "late start"        | true
  comma    | `"late, again"`     | true
  doubled  | `"pad 2"", left"`   | true
  padded   | "\t \"late\" "      | true
  opening  | `"late start`       | false
  spaced   | ` "late start`      | false
  closing  | `pad 2"`            | false
  ditto    | `"`                 | false
  unclosed | `"pad 2""`          | false
  old_mac  | "\"late\r9,pad 2\"" | false
}

// A note that's none stands for an empty line.
test "each line that isn't blank is one record, or the first that isn't is refused" (
  notes: List<Note?>,
) {
  var lines: List<Text> = ["line,note"], expected = List<Text>()
  for note in notes {
    number = lines.size + 1
    lines.push(note.map(typed => "{number},{typed.text}") else "")
    if note is not none { expected.push("{number}") }
  }

  if notes.find_where(note => note?.is_valid == false) is some(at) {
    _ = numbers_read(lines) catch refusal {
      expect refusal.line == at + 2
      return
    }

    panic("a bad line wasn't refused")
  }

  expect numbers_read(lines) == expected
}

test "a line may be of any length" {
  expect numbers_read(["line,note", "2,\"{"a".repeat(2_000_000)}\"", "3,"]) == ["2", "3"]
}

test "a row that's partly blank, short or long is refused, and isn't skipped" {
  row = each(
    ",2026-03-02,08:30,11:00",
    "Excimer,,,",
    ",,,11:00",
    "Excimer,2026-03-02,08:30",
    "Excimer,2026-03-02,08:30,11:00,Amin",
  )
  expect problem(with_cases("room,date,entry,exit\n,,,\n{row}\n"))
    .starts_with("cases.csv, line 3: ")
}

test "a no-break space after the surgeon's heading doesn't lose the column" {
  cases = "room,date,entry,exit,surgeon\u{a0}\nExcimer,2026-03-02,08:30,11:00,Bell\n"
  expect read_clinic(with_cases(cases)).visits[0].surgeon == "Bell"
}

// Applies `change` to the rows of each file, of which the first is its header.
fn rewritten(take files: Files, change: fn(List<List<Text>>) -> List<List<Text>>) -> Files {
  for file in FileName.all {
    edit text = text_of(edit files, file)
    text = change(csv.rows(text, ',')).map(row => row.join(",")).join("\n")
  }

  files
}

test "what can't be seen around a heading or a cell, or in a blank row, changes no record" (
  seed: u64,
) {
  clinic = random_question(seed).clinic
  var rng = random.new(seed)
  padded = rewritten(as_files(clinic), rows => {
    blank_row = List<Text>.filled(rows[0].size, "")
    (rows + [blank_row]).map(row => row.map(cell => padding(edit rng) + cell + padding(edit rng)))
  })

  expect read_clinic(padded) == clinic
}

test "two columns that aren't read may have the same heading" {
  holidays = "date,Note,note\n2026-03-09,Closed,Boiler\n"
  expect read_clinic(Files { ..monday_files(), holidays }).holidays == [on("2026-03-09")]
}

test "other columns change no record, wherever they are and whatever they hold" (seed: u64) {
  clinic = random_question(seed).clinic
  others: List<Text> = ["", " ", "note", "Note", "start time", "2028-01-03", "08:00", "Amin"]
  var rng = random.new(seed)
  widened = rewritten(as_files(clinic), rows => {
    var wider = rows
    for _ in 0..rng.below(5) {
      at = rng.between(0, wider[0].size)
      for edit row in wider { row.insert(at, others[rng.below(others.size)]) }
    }

    wider
  })

  expect read_clinic(widened) == clinic
}

test "a column that's read can't be there twice, even if it's optional" {
  again = each("room", "Date", " entry", "exit", "surgeon")
  expect problem(with_cases("room,date,entry,exit,surgeon,{again}\n"))
    == "cases.csv, line 1: two columns have the same name"
}

test "a missing column is reported on the header's line" {
  expect problem(with_cases("\n\nroom,date,in,exit\n"))
    == "cases.csv, line 3: there's no column called entry"
}

test "a file of nothing but blank lines is refused at its first" {
  expect problem(with_cases("\n \n\n")) == "cases.csv, line 1: there's no column called room"
}

test "every kind of refusal counts the blank lines above it" {
  (cases, line) = each(
    ("room,date,entry", 1),
    ("room,date,entry,exit,exit", 1),
    ("room,date,entry,exit\nExcimer", 2),
    ("room,date,entry,exit\n\"Excimer", 2),
    ("room,date,entry,exit\n\nExcimer,today,08:30,11:00", 3),
  )
  above = each(0..3)
  expect problem(with_cases(each("\n", " \n", "\t \r\n").repeat(above) + cases))
    .starts_with("cases.csv, line {line + above}: ")
}

test "a quoted cell that runs past its line is refused there, in any file, column or heading" (
  seed: u64,
) {
  var files = as_files(random_question(seed).clinic), rng = random.new(seed)
  file = each(FileName.all)
  edit text = text_of(edit files, file)
  var rows = csv.rows(text, ',').map(row => row + ["note"])
  opens = rng.below(rows.size)
  closes = rng.between(opens + 1, rows.size)
  column = rng.below(rows[0].size)
  rows[opens][column].insert(0, "\"")
  if closes < rows.size { rows[closes][column] += "\"" }

  text = rows.map(row => row.join(",")).join(if rng.chance(0.5) { "\n" } else { "\r\n" })
  expect problem(files) == "{file.name}.csv, line {opens + 1}: a quote isn't closed"
}

test "spaces and tabs around quoted cells, or on lines of their own, change no record" (seed: u64) {
  clinic = random_question(seed).clinic
  var rng = random.new(seed)
  padded = rewritten(as_files(clinic), rows => {
    var lines = List<List<Text>>()
    for row in rows {
      while rng.chance(0.2) { lines.push([padding(edit rng, " \t")]) }
      lines.push((row + ["pad 2\"\", left"]).map(cell => {
        "{padding(edit rng, " \t")}\"{cell}\"{padding(edit rng, " \t")}"
      }))
    }

    lines + [[padding(edit rng, " \t")]]
  })

  expect read_clinic(padded) == clinic
}

// The rest are the owner's examples of files that were typed by hand, through the real main.
fn amin_in_room_x() -> Files {
  files_with(rooms: room_x, blocks: "Amin,X,Mon,,08:00,12:00,,")
}

fn expect_open_quote(files: Files, place: Str) {
  expect_refusal(files, "", "{place}: a quote isn't closed")
}

test "quote marks in two notes don't swallow the cases between them" with scenarios {
  cases = """
    room,date,entry,exit,surgeon,note
    X,2026-10-05,08:00,12:00,Amin,
    X,2026-10-12,08:00,12:00,Amin,
    X,2026-10-19,08:00,12:00,Amin,
    X,2026-10-26,08:00,12:00,Amin,
    X,2026-11-02,08:00,12:00,Amin,
    X,2026-11-09,08:00,12:00,Amin,"late start
    X,2026-11-16,08:00,12:00,Amin,
    X,2026-11-23,08:00,12:00,Amin,
    X,2026-11-30,08:00,12:00,Amin,
    X,2026-12-07,08:00,12:00,Amin,
    X,2026-12-14,08:00,12:00,Amin,
    X,2026-12-21,08:00,12:00,Amin,pad 2"
    X,2026-12-28,08:00,12:00,Amin,
    """
  expect_open_quote(Files { ..amin_in_room_x(), cases }, "cases.csv, line 7")
}

test "ditto marks are refused, and no patient's name is printed" with scenarios {
  cases = """
    patient,room,date,entry,exit,surgeon
    Ann Lee,X,2026-10-05,08:00,09:00,Amin
    Bo Ray,X,2026-10-05,09:00,10:00,"
    Cy Fox,X,2026-10-05,10:00,12:00,"
    """
  expect_open_quote(Files { ..amin_in_room_x(), cases }, "cases.csv, line 3")
}

test "a note of two lines is refused, even in a column that's ignored" with scenarios {
  var files = amin_in_room_x()
  for day in ["07", "14", "21", "28"] { files.cases += "X,2026-12-{day},08:00,12:00,Amin\n" }
  files.holidays = """
    date,note
    2026-12-25,"Closed, all day"

    2026-12-26,"Closed.
    Phones are diverted"
    """
  expect_open_quote(files, "holidays.csv, line 4")
}

test "spaces around a quoted cell or heading, or alone on a line, are ignored" with scenarios {
  var files = files_with(rooms: room_x)
  files.blocks += "\"Amin, R\" , \"X\",Mon,,08:00,12:00,,\n \n"
  files.cases = "room, \"date\" ,entry,exit,surgeon,note\n"
  files.cases += "X,2026-12-07,08:00,10:00,\t\"Amin, R\", \"pad 2\"\", left\" \n\t \n"
  files.cases += "X,2026-12-07,10:10,11:00, \"Amin, R\" ,\n"
  expected = """
    Laser room block use, 2026-12-07 to 2026-12-07

    Scores
    Surgeon  2026-12  Overall
    Amin, R    75.0%    75.0%

    Surgeons' minutes
    Surgeon  Allocated  Used  Turnover  Unused  Released  Calibration  Spillover
    Amin, R        240   170        10      60         0            0          0

    Rooms' minutes (calibration is part of idle)
    Room  Open  In block  Spillover  Turnover  Idle  (Calibration)  After hours
    X      600       170          0        10   420              0            0

    Recommendations
    Surgeon  Room  Block            Advice
    Amin, R  X     Mon 08:00-12:00  too few sessions to judge (1)
    """
  expect_output(files, "--months 1", expected)
}

test "a quote that opens after a space has to close on its line too" with scenarios {
  var files = amin_in_room_x()
  files.cases = "room,date,entry,exit,surgeon,note\n \n"
  files.cases += "X,2026-12-07,08:00,12:00,Amin, \"late start\n"
  files.cases += "X,2026-12-14,08:00,12:00,Amin,\n"
  files.cases += "X,2026-12-21,08:00,12:00,Amin,pad 2\" \n"
  expect_open_quote(files, "cases.csv, line 3")
}
