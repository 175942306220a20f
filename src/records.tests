// What each file's cells mean, and which are refused.
import ./recurrence { Recurrence }
import ./test_support/csv_files { as_files, headers, monday_files, problem, with_cases }
import ./test_support/helpers { during, monday_clinic, on, release, visit }
import ./test_support/random_clinic { random_question }

fn with_block(row: Str) -> Files {
  Files { ..monday_files(), blocks: "{headers.blocks}{row}\n" }
}

test "every file is read" {
  expect read_clinic(monday_files()) == Clinic {
    ..monday_clinic(),
    holidays: [on("2026-03-09")],
    visits: [visit("Amin", "2026-03-02", "08:30-11:00")],
    calibrations: [
      Calibration { room: "Excimer", date: on("2026-03-02"), span: during("08:00-08:30") },
    ],
    releases: [release("Amin", "2026-03-16", "00:00-24:00", "2026-03-02")],
  }
}

test "block patterns are read" {
  expect read_clinic(
    with_block("Amin,Excimer,friday,1 3 Last,8:00,12:00,,2026-06-30")
  ).blocks[0].when
    == Recurrence {
      weekday: :friday,
      weeks: :of_month([:first, :third, :last]),
      last: on("2026-06-30"),
    }

  start = on("2026-01-06")
  expect read_clinic(with_block("Amin,Excimer,TUE,alternate,8:00,12:00,2026-01-06,")).blocks[0].when
    == Recurrence { weekday: :tuesday, weeks: :alternate(start), first: start }
}

// March 2026 begins on a Sunday.
test "each weekday's and week's word means those dates, and is printed as that" {
  (pattern, days, printed) = each(
    ("Mon,1", "2", "Mon (1st)"),
    ("Tue,5", "31", "Tue (5th)"),
    ("Wed,2", "11", "Wed (2nd)"),
    ("Thu,3", "19", "Thu (3rd)"),
    ("Fri,last", "27", "Fri (last)"),
    ("Sat,all", "7 14 21 28", "Sat"),
    ("Sun,4", "22", "Sun (4th)"),
  )
  when = read_clinic(with_block("Amin,Excimer,{pattern},08:00,12:00,,")).blocks[0].when
  dates = on("2026-03-01").through(on("2026-03-31")).filter(date => when.has(date))
  expect dates.map(date => "{date.day}").join(" ") == days
  expect "{when}" == printed
}

test "a spreadsheet's capitals, spaces, blank rows and extra columns make no difference" {
  saved = "\u{feff}Date, Room ,Eye,Surgeon,Entry,Exit\r\n,,,,,\r\n2026-03-02, excimer,left,AMIN ,8:30,11:00:00\r\n"
  expect read_clinic(with_cases(saved)) == read_clinic(monday_files())
}

test "a case needn't name its surgeon" {
  cases = each(
    "room,date,entry,exit\nExcimer,2026-03-02,08:30,11:00",
    "room,date,entry,exit,surgeon\nExcimer,2026-03-02,08:30,11:00,",
  )
  expect read_clinic(with_cases(cases)).visits == [visit(none, "2026-03-02", "08:30-11:00")]
}

test "a bad block is refused, with its line" {
  (row, expected) = each(
    (",Excimer,Mon,,08:00,12:00,,", "surgeon is blank"),
    ("Amin,Excimer,Mo,,08:00,12:00,,", "weekday must be a day such as Mon or Monday"),
    (
      "Amin,Excimer,Mon,1 6,08:00,12:00,,",
      "weeks must be all, alternate, or some of 1 2 3 4 5 last",
    ),
    ("Amin,Excimer,Mon,alternate,08:00,12:00,,", "alternate weeks need a from date"),
    ("Amin,Excimer,Mon,,8am,12:00,,", "start must be a time from 00:00 to 24:00, in whole minutes"),
    ("Amin,Excimer,Mon,,12:00,12:00,,", "end must be later than start"),
    ("Amin,Excimer,Mon,,08:00,12:00,2026-02-30,", "from must be a date such as 2026-03-02"),
    ("Amin,Excimer,Mon,,08:00,12:00,2026-03-02,2026-03-01", "until is before from"),
    ("Amin,\"Excimer,Mon,,08:00,12:00,,", "a quote isn't closed"),
  )
  expect problem(with_block(row)) == "blocks.csv, line 2: {expected}"
}

test "a missing column, an empty file and half of a release's span are refused" {
  expect problem(with_cases("room,date,in,exit\n"))
    == "cases.csv, line 1: there's no column called entry"
  expect problem(with_cases("")) == "cases.csv, line 1: there's no column called room"
  releases = headers.releases + "Amin,Excimer,2026-03-16,11:00,,2026-03-02\n"
  expect problem(Files { ..monday_files(), releases })
    == "releases.csv, line 2: end must be a time from 00:00 to 24:00, in whole minutes"
}

test "every record of a whole clinic reads back from its files" (seed: u64) {
  clinic = random_question(seed).clinic
  expect read_clinic(as_files(clinic)) == clinic
}
