// The owner's examples of files that were typed or pasted by hand, through the real main.
import server/scenarios
import ./records { Files }
import ./test_support/command { expect_output, expect_refusal }
import ./test_support/csv_files { files_with, room_x }

fn amin_in_room_x() -> Files {
  files_with(rooms: room_x, blocks: "Amin,X,Mon,,08:00,12:00,,")
}

fn expect_open_quote(files: Files, place: Str) {
  expect_refusal(files, "", "{place}: a quote isn't closed")
}

test "quote marks in two notes don't swallow the cases between them" with scenarios {
  cases = """
    room,date,entry,exit,surgeon,note
    X,2026-10-05,08:00,12:00,Amin,
    X,2026-10-12,08:00,12:00,Amin,
    X,2026-10-19,08:00,12:00,Amin,
    X,2026-10-26,08:00,12:00,Amin,
    X,2026-11-02,08:00,12:00,Amin,
    X,2026-11-09,08:00,12:00,Amin,"late start
    X,2026-11-16,08:00,12:00,Amin,
    X,2026-11-23,08:00,12:00,Amin,
    X,2026-11-30,08:00,12:00,Amin,
    X,2026-12-07,08:00,12:00,Amin,
    X,2026-12-14,08:00,12:00,Amin,
    X,2026-12-21,08:00,12:00,Amin,pad 2"
    X,2026-12-28,08:00,12:00,Amin,
    """
  expect_open_quote(Files { ..amin_in_room_x(), cases }, "cases.csv, line 7")
}

test "ditto marks are refused, and no patient's name is printed" with scenarios {
  cases = """
    patient,room,date,entry,exit,surgeon
    Ann Lee,X,2026-10-05,08:00,09:00,Amin
    Bo Ray,X,2026-10-05,09:00,10:00,"
    Cy Fox,X,2026-10-05,10:00,12:00,"
    """
  expect_open_quote(Files { ..amin_in_room_x(), cases }, "cases.csv, line 3")
}

test "a note of two lines is refused, even in a column that's ignored" with scenarios {
  var files = amin_in_room_x()
  for day in ["07", "14", "21", "28"] { files.cases += "X,2026-12-{day},08:00,12:00,Amin\n" }
  files.holidays = """
    date,note
    2026-12-25,"Closed, all day"

    2026-12-26,"Closed.
    Phones are diverted"
    """
  expect_open_quote(files, "holidays.csv, line 4")
}

test "spaces around a quoted cell or heading, or alone on a line, are ignored" with scenarios {
  var files = files_with(rooms: room_x)
  files.blocks += "\"Amin, R\" , \"X\",Mon,,08:00,12:00,,\n \n"
  files.cases = "room, \"date\" ,entry,exit,surgeon,note\n"
  files.cases += "X,2026-12-07,08:00,10:00,\t\"Amin, R\", \"pad 2\"\", left\" \n\t \n"
  files.cases += "X,2026-12-07,10:10,11:00, \"Amin, R\" ,\n"
  expected = """
    Laser room block use, 2026-12-07 to 2026-12-07

    Scores
    Surgeon  2026-12  Overall
    Amin, R    75.0%    75.0%

    Surgeons' minutes
    Surgeon  Allocated  Used  Turnover  Unused  Released  Calibration  Spillover
    Amin, R        240   170        10      60         0            0          0

    Rooms' minutes (calibration is part of idle)
    Room  Open  In block  Spillover  Turnover  Idle  (Calibration)  After hours
    X      600       170          0        10   420              0            0

    Recommendations
    Surgeon  Room  Block            Advice
    Amin, R  X     Mon 08:00-12:00  too few sessions to judge (1)
    """
  expect_output(files, "--months 1", expected)
}

test "a quote that opens after a space has to close on its line too" with scenarios {
  var files = amin_in_room_x()
  files.cases = "room,date,entry,exit,surgeon,note\n \n"
  files.cases += "X,2026-12-07,08:00,12:00,Amin, \"late start\n"
  files.cases += "X,2026-12-14,08:00,12:00,Amin,\n"
  files.cases += "X,2026-12-21,08:00,12:00,Amin,pad 2\" \n"
  expect_open_quote(files, "cases.csv, line 3")
}
