// The owner's examples of files that were typed or pasted by hand, through the real main.
import server/scenarios
import ./records { Files }
import ./test_support/command { expect_output, expect_refusal }
import ./test_support/csv_files { files_with, headers }

const room_x = "X,Mon,,08:00,18:00,,"

fn amin_in_room_x() -> Files {
  files_with(rooms: room_x, blocks: "Amin,X,Mon,,08:00,12:00,,")
}

fn expect_open_quote(files: Files, place: Str) {
  expect_refusal(files, "", "{place}: a quote isn't closed")
}

test "quote marks in two notes don't swallow the cases between them" with scenarios {
  cases = """
    room,date,entry,exit,surgeon,note
    X,2026-10-05,08:00,12:00,Amin,
    X,2026-10-12,08:00,12:00,Amin,
    X,2026-10-19,08:00,12:00,Amin,
    X,2026-10-26,08:00,12:00,Amin,
    X,2026-11-02,08:00,12:00,Amin,
    X,2026-11-09,08:00,12:00,Amin,"late start
    X,2026-11-16,08:00,12:00,Amin,
    X,2026-11-23,08:00,12:00,Amin,
    X,2026-11-30,08:00,12:00,Amin,
    X,2026-12-07,08:00,12:00,Amin,
    X,2026-12-14,08:00,12:00,Amin,
    X,2026-12-21,08:00,12:00,Amin,pad 2"
    X,2026-12-28,08:00,12:00,Amin,
    """
  expect_open_quote(Files { ..amin_in_room_x(), cases }, "cases.csv, line 7")
}

test "ditto marks are refused, and no patient's name is printed" with scenarios {
  cases = """
    patient,room,date,entry,exit,surgeon
    Ann Lee,X,2026-10-05,08:00,09:00,Amin
    Bo Ray,X,2026-10-05,09:00,10:00,"
    Cy Fox,X,2026-10-05,10:00,12:00,"
    """
  expect_open_quote(Files { ..amin_in_room_x(), cases }, "cases.csv, line 3")
}

test "a note of two lines is refused, even in a column that's ignored" with scenarios {
  var files = amin_in_room_x()
  for day in ["07", "14", "21", "28"] { files.cases += "X,2026-12-{day},08:00,12:00,Amin\n" }
  files.holidays = """
    date,note
    2026-12-25,"Closed, all day"

    2026-12-26,"Closed.
    Phones are diverted"
    """
  expect_open_quote(files, "holidays.csv, line 4")
}

test "spaces and marks that can't be seen split no surgeon and no room" with scenarios {
  var files = headers
  files.rooms += "Room 1,Mon,,08:00,18:00,,"
  files.blocks += "Dr Cho,Room 1,Mon,,08:00,12:00,,"
  files.cases += """
    Room\u{a0}1,2026-12-07,08:00,13:00,Dr\u{a0}Cho
    Room 1,2026-12-14,08:00,13:00,Dr \u{200e}Cho
    Room 1,2026-12-28,08:00,13:00,Dr  Cho
    Room 1,2026-12-28,15:00,15:20,Amin
    """
  files.calibrations += "Room \u{200b} 1,2026-12-14,17:00,17:30"
  files.releases += "Dr C\u{ad}ho,Room\t1,2026-12-21,,,2026-11-02"
  expected = """
    Laser room block use, 2026-12-07 to 2026-12-28

    Scores
    Surgeon  2026-12  Overall
    Amin           -        -
    Dr Cho    100.0%   100.0%

    Surgeons' minutes
    Surgeon  Allocated  Used  Turnover  Unused  Released  Calibration  Spillover
    Amin             0     0         0       0         0            0         20
    Dr Cho         960   720         0       0       240            0        180

    Rooms' minutes (calibration is part of idle)
    Room     Open  In block  Spillover  Turnover   Idle  (Calibration)  After hours
    Room 1  2,400       720        200         0  1,480             30            0

    Recommendations
    Surgeon  Room    Block            Advice
    Dr Cho   Room 1  Mon 08:00-12:00  keep

    Plan for the next 52 weeks
    Surgeon  Room    Block            Needs        Planned      Stopped by
    Dr Cho   Room 1  Mon 08:00-12:00  08:00-13:00  08:00-13:00
    Minutes freed: 0. Minutes added: 3,120.
    """
  expect_output(files, "--months 1 --required 2 --lookback 3 --plan", expected)
}

test "Turkish capitals split no surgeon" with scenarios {
  var files = files_with(rooms: room_x)
  files.blocks += """
    Dr Yılmaz,X,Mon,,08:00,12:00,,
    Dr A Çelik,X,Mon,,14:00,16:00,,
    """
  files.cases += """
    X,2026-12-07,08:00,13:00,DR YILMAZ
    X,2026-12-14,08:00,13:00,DR YILMAZ
    X,2026-12-21,08:00,13:00,Dr Yilmaz
    X,2026-12-28,08:00,13:00,Dr Yilmaz
    X,2026-12-07,14:00,16:00,DR A ÇELİK
    X,2026-12-14,14:00,16:00,DR A ÇELİK
    X,2026-12-21,14:00,16:00,DR A ÇELIK
    X,2026-12-28,14:00,16:00,DR A ÇELIK
    """
  expected = """
    Laser room block use, 2026-12-07 to 2026-12-28

    Scores
    Surgeon     2026-12  Overall
    Dr A Çelik   100.0%   100.0%
    Dr Yılmaz    100.0%   100.0%

    Surgeons' minutes
    Surgeon     Allocated  Used  Turnover  Unused  Released  Calibration  Spillover
    Dr A Çelik        480   480         0       0         0            0          0
    Dr Yılmaz         960   960         0       0         0            0        240

    Rooms' minutes (calibration is part of idle)
    Room   Open  In block  Spillover  Turnover  Idle  (Calibration)  After hours
    X     2,400     1,440        240         0   720              0            0

    Recommendations
    Surgeon     Room  Block            Advice
    Dr A Çelik  X     Mon 14:00-16:00  keep
    Dr Yılmaz   X     Mon 08:00-12:00  keep

    Plan for the next 52 weeks
    Surgeon     Room  Block            Needs        Planned      Stopped by
    Dr A Çelik  X     Mon 14:00-16:00  14:00-16:00  14:00-16:00
    Dr Yılmaz   X     Mon 08:00-12:00  08:00-13:00  08:00-13:00
    Minutes freed: 0. Minutes added: 3,120.
    """
  expect_output(files, "--months 1 --required 2 --lookback 3 --plan", expected)
}

test "another accent or a missing space makes a guest, who has their first spelling"
    with scenarios {
  var files = files_with(rooms: room_x)
  files.blocks += "Dr José,X,Mon,,08:00,12:00,,"
  files.cases += """
    X,2026-11-30,14:00,14:10,ILGIN\u{a0}AK
    X,2026-12-07,08:00,11:00,Dr José
    X,2026-12-07,11:00,11:30,Dr Jose
    X,2026-12-07,11:30,11:45,DrJosé
    X,2026-12-07,14:00,14:20,Ilgın Ak
    X,2026-12-14,14:00,14:40,ilgin  ak
    """
  expected = """
    Laser room block use, 2026-12-07 to 2026-12-14

    Scores
    Surgeon   2026-12  Overall
    Dr Jose         -        -
    Dr José     37.5%    37.5%
    DrJosé          -        -
    Ilgın Ak        -        -

    Surgeons' minutes
    Surgeon   Allocated  Used  Turnover  Unused  Released  Calibration  Spillover
    Dr Jose           0     0         0       0         0            0         30
    Dr José         480   180         0     300         0            0          0
    DrJosé            0     0         0       0         0            0         15
    Ilgın Ak          0     0         0       0         0            0         60

    Rooms' minutes (calibration is part of idle)
    Room   Open  In block  Spillover  Turnover  Idle  (Calibration)  After hours
    X     1,200       180        105         0   915              0            0

    Recommendations
    Surgeon  Room  Block            Advice
    Dr José  X     Mon 08:00-12:00  too few sessions to judge (2)
    """
  expect_output(files, "--months 1", expected)
}

test "spaces around a quoted cell or heading, or alone on a line, are ignored" with scenarios {
  var files = files_with(rooms: room_x)
  files.blocks += "\"Amin, R\" , \"X\",Mon,,08:00,12:00,,\n \n"
  files.cases = "room, \"date\" ,entry,exit,surgeon,note\n"
  files.cases += "X,2026-12-07,08:00,10:00,\t\"Amin, R\", \"pad 2\"\", left\" \n\t \n"
  files.cases += "X,2026-12-07,10:10,11:00, \"Amin, R\" ,\n"
  expected = """
    Laser room block use, 2026-12-07 to 2026-12-07

    Scores
    Surgeon  2026-12  Overall
    Amin, R    75.0%    75.0%

    Surgeons' minutes
    Surgeon  Allocated  Used  Turnover  Unused  Released  Calibration  Spillover
    Amin, R        240   170        10      60         0            0          0

    Rooms' minutes (calibration is part of idle)
    Room  Open  In block  Spillover  Turnover  Idle  (Calibration)  After hours
    X      600       170          0        10   420              0            0

    Recommendations
    Surgeon  Room  Block            Advice
    Amin, R  X     Mon 08:00-12:00  too few sessions to judge (1)
    """
  expect_output(files, "--months 1", expected)
}

test "a quote that opens after a space has to close on its line too" with scenarios {
  var files = amin_in_room_x()
  files.cases = "room,date,entry,exit,surgeon,note\n \n"
  files.cases += "X,2026-12-07,08:00,12:00,Amin, \"late start\n"
  files.cases += "X,2026-12-14,08:00,12:00,Amin,\n"
  files.cases += "X,2026-12-21,08:00,12:00,Amin,pad 2\" \n"
  expect_open_quote(files, "cases.csv, line 3")
}
