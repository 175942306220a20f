import csv
import random
import ./recurrence { Recurrence }
import ./test_support/csv_files { FileName, as_files, headers, monday_files, text_of }
import ./test_support/helpers { during, monday_clinic, on, release, visit }
import ./test_support/mistyping { padding }
import ./test_support/random_clinic { random_question }

fn with_block(row: Str) -> Files {
  Files { ..monday_files(), blocks: "{headers.blocks}{row}\n" }
}

fn with_cases(cases: Str) -> Files { Files { ..monday_files(), cases } }

fn problem(files: Files) -> Text {
  _ = read_clinic(files) catch e { return "{e}" }
  "no problem"
}

test "every file is read" {
  expect read_clinic(monday_files()) == Clinic {
    ..monday_clinic(),
    holidays: [on("2026-03-09")],
    visits: [visit("Amin", "2026-03-02", "08:30-11:00")],
    calibrations: [
      Calibration { room: "Excimer", date: on("2026-03-02"), span: during("08:00-08:30") },
    ],
    releases: [release("Amin", "2026-03-16", "00:00-24:00", "2026-03-02")],
  }
}

test "block patterns are read" {
  expect read_clinic(
    with_block("Amin,Excimer,friday,1 3 Last,8:00,12:00,,2026-06-30")
  ).blocks[0].when
    == Recurrence {
      weekday: :friday,
      weeks: :of_month([:first, :third, :last]),
      last: on("2026-06-30"),
    }

  start = on("2026-01-06")
  expect read_clinic(with_block("Amin,Excimer,TUE,alternate,8:00,12:00,2026-01-06,")).blocks[0].when
    == Recurrence { weekday: :tuesday, weeks: :alternate(start), first: start }
}

// March 2026 begins on a Sunday.
test "each weekday's and week's word means those dates, and is printed as that" {
  (pattern, days, printed) = each(
    ("Mon,1", "2", "Mon (1st)"),
    ("Tue,5", "31", "Tue (5th)"),
    ("Wed,2", "11", "Wed (2nd)"),
    ("Thu,3", "19", "Thu (3rd)"),
    ("Fri,last", "27", "Fri (last)"),
    ("Sat,all", "7 14 21 28", "Sat"),
    ("Sun,4", "22", "Sun (4th)"),
  )
  when = read_clinic(with_block("Amin,Excimer,{pattern},08:00,12:00,,")).blocks[0].when
  dates = on("2026-03-01").through(on("2026-03-31")).filter(date => when.has(date))
  expect dates.map(date => "{date.day}").join(" ") == days
  expect "{when}" == printed
}

test "a spreadsheet's capitals, spaces, blank rows and extra columns make no difference" {
  saved = "\u{feff}Date, Room ,Eye,Surgeon,Entry,Exit\r\n,,,,,\r\n2026-03-02, excimer,left,AMIN ,8:30,11:00:00\r\n"
  expect read_clinic(with_cases(saved)) == read_clinic(monday_files())
}

test "a case needn't name its surgeon" {
  cases = each(
    "room,date,entry,exit\nExcimer,2026-03-02,08:30,11:00",
    "room,date,entry,exit,surgeon\nExcimer,2026-03-02,08:30,11:00,",
  )
  expect read_clinic(with_cases(cases)).visits == [visit(none, "2026-03-02", "08:30-11:00")]
}

test "a bad block is refused, with its line" {
  (row, expected) = each(
    (",Excimer,Mon,,08:00,12:00,,", "surgeon is blank"),
    ("Amin,Excimer,Mo,,08:00,12:00,,", "weekday must be a day such as Mon or Monday"),
    (
      "Amin,Excimer,Mon,1 6,08:00,12:00,,",
      "weeks must be all, alternate, or some of 1 2 3 4 5 last",
    ),
    ("Amin,Excimer,Mon,alternate,08:00,12:00,,", "alternate weeks need a from date"),
    ("Amin,Excimer,Mon,,8am,12:00,,", "start must be a time from 00:00 to 24:00, in whole minutes"),
    ("Amin,Excimer,Mon,,12:00,12:00,,", "end must be later than start"),
    ("Amin,Excimer,Mon,,08:00,12:00,2026-02-30,", "from must be a date such as 2026-03-02"),
    ("Amin,Excimer,Mon,,08:00,12:00,2026-03-02,2026-03-01", "until is before from"),
    ("Amin,\"Excimer,Mon,,08:00,12:00,,", "a quote isn't closed"),
  )
  expect problem(with_block(row)) == "blocks.csv, line 2: {expected}"
}

test "a missing column, an empty file and half of a release's span are refused" {
  expect problem(with_cases("room,date,in,exit\n"))
    == "cases.csv, line 1: there's no column called entry"
  expect problem(with_cases("")) == "cases.csv, line 1: there's no column called room"
  releases = headers.releases + "Amin,Excimer,2026-03-16,11:00,,2026-03-02\n"
  expect problem(Files { ..monday_files(), releases })
    == "releases.csv, line 2: end must be a time from 00:00 to 24:00, in whole minutes"
}

test "every record of a whole clinic reads back from its files" (seed: u64) {
  clinic = random_question(seed).clinic
  expect read_clinic(as_files(clinic)) == clinic
}

test "a row that's partly blank, short or long is refused, and isn't skipped" {
  row = each(
    ",2026-03-02,08:30,11:00",
    "Excimer,,,",
    ",,,11:00",
    "Excimer,2026-03-02,08:30",
    "Excimer,2026-03-02,08:30,11:00,Amin",
  )
  expect problem(with_cases("room,date,entry,exit\n,,,\n{row}\n"))
    .starts_with("cases.csv, line 3: ")
}

test "a no-break space after the surgeon's heading doesn't lose the column" {
  cases = "room,date,entry,exit,surgeon\u{a0}\nExcimer,2026-03-02,08:30,11:00,Bell\n"
  expect read_clinic(with_cases(cases)).visits[0].surgeon == "Bell"
}

// Applies `change` to the rows of each file, of which the first is its header.
fn rewritten(take files: Files, change: fn(List<List<Text>>) -> List<List<Text>>) -> Files {
  for file in FileName.all {
    edit text = text_of(edit files, file)
    text = change(csv.rows(text, ',')).map(row => row.join(",")).join("\n")
  }

  files
}

test "what can't be seen around a heading or a cell, or in a blank row, changes no record" (
  seed: u64,
) {
  clinic = random_question(seed).clinic
  var rng = random.new(seed)
  padded = rewritten(as_files(clinic), rows => {
    blank_row = List<Text>.filled(rows[0].size, "")
    (rows + [blank_row]).map(row => row.map(cell => padding(edit rng) + cell + padding(edit rng)))
  })

  expect read_clinic(padded) == clinic
}

test "two columns that aren't read may have the same heading" {
  holidays = "date,Note,note\n2026-03-09,Closed,Boiler\n"
  expect read_clinic(Files { ..monday_files(), holidays }).holidays == [on("2026-03-09")]
}

test "other columns change no record, wherever they are and whatever they hold" (seed: u64) {
  clinic = random_question(seed).clinic
  others: List<Text> = ["", " ", "note", "Note", "start time", "2028-01-03", "08:00", "Amin"]
  var rng = random.new(seed)
  widened = rewritten(as_files(clinic), rows => {
    var wider = rows
    for _ in 0..rng.below(5) {
      at = rng.between(0, wider[0].size)
      for edit row in wider { row.insert(at, others[rng.below(others.size)]) }
    }

    wider
  })

  expect read_clinic(widened) == clinic
}

test "a column that's read can't be there twice, even if it's optional" {
  again = each("room", "Date", " entry", "exit", "surgeon")
  expect problem(with_cases("room,date,entry,exit,surgeon,{again}\n"))
    == "cases.csv, line 1: two columns have the same name"
}

test "a missing column is reported on the header's line" {
  expect problem(with_cases("\n\nroom,date,in,exit\n"))
    == "cases.csv, line 3: there's no column called entry"
}

test "every kind of refusal counts the blank lines above it" {
  (cases, line) = each(
    ("room,date,entry", 1),
    ("room,date,entry,exit,exit", 1),
    ("room,date,entry,exit\nExcimer", 2),
    ("room,date,entry,exit\n\"Excimer", 2),
    ("room,date,entry,exit\n\nExcimer,today,08:30,11:00", 3),
  )
  above = each(0..3)
  expect problem(with_cases(each("\n", " \n", "\t \r\n").repeat(above) + cases))
    .starts_with("cases.csv, line {line + above}: ")
}

test "a quoted cell that runs past its line is refused there, in any file, column or heading" (
  seed: u64,
) {
  var files = as_files(random_question(seed).clinic), rng = random.new(seed)
  file = each(FileName.all)
  edit text = text_of(edit files, file)
  var rows = csv.rows(text, ',').map(row => row + ["note"])
  opens = rng.below(rows.size)
  closes = rng.between(opens + 1, rows.size)
  column = rng.below(rows[0].size)
  rows[opens][column].insert(0, "\"")
  if closes < rows.size { rows[closes][column] += "\"" }

  text = rows.map(row => row.join(",")).join(if rng.chance(0.5) { "\n" } else { "\r\n" })
  expect problem(files) == "{file.name}.csv, line {opens + 1}: a quote isn't closed"
}

test "spaces and tabs around quoted cells, or on lines of their own, change no record" (seed: u64) {
  clinic = random_question(seed).clinic
  var rng = random.new(seed)
  padded = rewritten(as_files(clinic), rows => {
    var lines = List<List<Text>>()
    for row in rows {
      while rng.chance(0.2) { lines.push([padding(edit rng, " \t")]) }
      lines.push((row + ["pad 2\"\", left"]).map(cell => {
        "{padding(edit rng, " \t")}\"{cell}\"{padding(edit rng, " \t")}"
      }))
    }

    lines + [[padding(edit rng, " \t")]]
  })

  expect read_clinic(padded) == clinic
}
