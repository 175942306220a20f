// The owner's examples of files that were typed or pasted by hand, through the real main.
import server/scenarios { CommandResult, run_command }
import ./helpers { yag_files }
import ./main
import ./records { Files }

// Room X is open on Mondays. These rows of blocks.csv and cases.csv follow the usual headers.
fn clinic_with(blocks: Str = "Amin,X,Mon,,08:00,12:00,,\n", cases: Str = "") -> Files {
  var files = yag_files()
  files.rooms = "room,weekday,weeks,start,end,from,until\nX,Mon,,08:00,18:00,,\n"
  files.blocks += blocks
  files.cases += cases
  files
}

fn expect_result(clinic: Files, options: Str, expected: CommandResult) {
  files: [(Str, [u8])] = [
    ("clinic/rooms.csv", clinic.rooms),
    ("clinic/blocks.csv", clinic.blocks),
    ("clinic/holidays.csv", clinic.holidays),
    ("clinic/cases.csv", clinic.cases),
    ("clinic/calibrations.csv", clinic.calibrations),
    ("clinic/releases.csv", clinic.releases),
  ]
  scenarios.run(main.main, autostart: false, files: files, () => {
    expect run_command("clinic --through 2026-12-31 {options}") == expected
  })
}

fn expect_open_quote(clinic: Files, place: Str) {
  stderr = "block-use: {place}: a quote isn't closed\n"
  expect_result(clinic, "", CommandResult { exit_code: 1, stderr })
}

test "quote marks in two notes don't swallow the cases between them" with scenarios {
  cases = """
    room,date,entry,exit,surgeon,note
    X,2026-10-05,08:00,12:00,Amin,
    X,2026-10-12,08:00,12:00,Amin,
    X,2026-10-19,08:00,12:00,Amin,
    X,2026-10-26,08:00,12:00,Amin,
    X,2026-11-02,08:00,12:00,Amin,
    X,2026-11-09,08:00,12:00,Amin,"late start
    X,2026-11-16,08:00,12:00,Amin,
    X,2026-11-23,08:00,12:00,Amin,
    X,2026-11-30,08:00,12:00,Amin,
    X,2026-12-07,08:00,12:00,Amin,
    X,2026-12-14,08:00,12:00,Amin,
    X,2026-12-21,08:00,12:00,Amin,pad 2"
    X,2026-12-28,08:00,12:00,Amin,
    """
  expect_open_quote(Files { ..clinic_with(), cases }, "cases.csv, line 7")
}

test "ditto marks are refused, and no patient's name is printed" with scenarios {
  cases = """
    patient,room,date,entry,exit,surgeon
    Ann Lee,X,2026-10-05,08:00,09:00,Amin
    Bo Ray,X,2026-10-05,09:00,10:00,"
    Cy Fox,X,2026-10-05,10:00,12:00,"
    """
  expect_open_quote(Files { ..clinic_with(), cases }, "cases.csv, line 3")
}

test "a note of two lines is refused, even in a column that's ignored" with scenarios {
  cases = ["07", "14", "21", "28"].map(day => "X,2026-12-{day},08:00,12:00,Amin\n").join("")
  holidays = """
    date,note
    2026-12-25,"Closed, all day"

    2026-12-26,"Closed.
    Phones are diverted"
    """
  expect_open_quote(Files { ..clinic_with(cases: cases), holidays }, "holidays.csv, line 4")
}
