// The owner's examples of --plan, through the real main.
import server/scenarios { CommandResult, run_command }
import ./records { Files }
import ./test_support/command { expect_output, with_files }
import ./test_support/csv_files { headers }

// Logs the same entries, exits and surgeons on each of these days of 2026.
fn cases(days: Str, rows: [Str], room: Str = "Excimer") -> Text {
  days.words().list().flat_map(day => rows.map(row => "{room},2026-{day},{row}\n")).join("")
}

// The plan has to follow the very report that's printed without it, which no gap or changeover
// changes.
fn expect_plan(files: Files, options: Str, expected: Str, plan_options: Str = "") {
  with_files(files, () => {
    command = "clinic --through 2026-12-31 {options}"
    report = run_command(command).stdout
    expect run_command("{command} --gap 5") == CommandResult { stdout: report }
    expect run_command("{command} --changeover 15") == CommandResult { stdout: report }
    expect run_command("{command} {plan_options} --plan")
      == CommandResult { stdout: "{report}\n{expected}\n" }
  })
}

test "a block that starts late and runs over is moved" with scenarios {
  var files = headers
  files.rooms += "Excimer,Mon,,08:00,17:00,,"
  files.blocks += "Amin,Excimer,Mon,,08:00,12:00,,"
  files.holidays += "2027-05-31"
  files.cases += cases("11-09 11-16 11-23 11-30 12-07 12-14 12-21 12-28", [
    "09:00,10:20,", "10:30,11:50,",
  ])
  files.cases += cases("11-09 11-16 11-23 11-30 12-07 12-14", ["12:00,12:50,"])
  files.cases += cases("11-09 11-16 11-23 11-30 12-07", ["13:00,13:40,"])
  expected = """
    Plan for the next 52 weeks
    Surgeon  Room     Block            Needs        Planned      Stopped by
    Amin     Excimer  Mon 08:00-12:00  09:00-13:00  09:00-13:00
    Minutes freed: 3,060. Minutes added: 3,060.
    """
  expect_plan(files, "", expected)
}

test "a block is stopped by closing time, and by a colleague's new end" with scenarios {
  var files = headers
  files.rooms += "Excimer,Mon,,08:00,16:30,,"
  files.blocks += """
    Bell,Excimer,Mon,,13:00,16:00,,
    Amin,Excimer,Mon,,08:00,12:00,,
    """
  files.cases += cases("12-14 12-21 12-28", ["08:00,11:55,", "12:05,12:20,"])
  files.cases += cases("12-14 12-21 12-28", ["12:25,12:55,Bell", "13:00,15:50,", "16:00,16:50,"])
  expected = """
    Plan for the next 52 weeks
    Surgeon  Room     Block            Needs        Planned      Stopped by
    Amin     Excimer  Mon 08:00-12:00  08:00-12:30  08:00-12:30
    Bell     Excimer  Mon 13:00-16:00  12:15-17:00  12:30-16:30  closed, Amin
    Minutes freed: 0. Minutes added: 4,680.
    """
  expect_plan(files, "--required 2 --lookback 3", expected)
}

test "a list stops at a long wait, a guest's case or an earlier list" with scenarios {
  var files = headers
  files.rooms += "Excimer,Mon,,07:00,18:00,,"
  files.blocks += """
    Amin,Excimer,Mon,,08:00,10:00,,
    Bell,Excimer,Mon,,14:00,16:00,,
    Diaz,Excimer,Mon,,12:30,13:30,,
    """
  files.cases += cases("12-14 12-21 12-28", ["07:45,09:55,", "10:15,10:30,", "10:51,11:20,Amin"])
  files.cases += cases("12-14 12-21 12-28", ["12:30,13:25,", "13:35,13:45,"])
  files.cases += cases("12-14 12-21 12-28", ["14:00,16:01,", "16:05,16:15,Cho", "16:20,17:00,Bell"])
  expected = """
    Plan for the next 52 weeks
    Surgeon  Room     Block            Needs        Planned      Stopped by
    Amin     Excimer  Mon 08:00-10:00  07:45-10:30  07:45-10:30
    Bell     Excimer  Mon 14:00-16:00  14:00-16:15  14:00-16:15
    Diaz     Excimer  Mon 12:30-13:30  12:30-13:45  12:30-13:45
    Minutes freed: 0. Minutes added: 3,900.
    """
  expect_plan(files, "--required 2 --lookback 3", expected, plan_options: "--gap 20")
}

test "hours and blocks that are still to begin are in the way, but opposite weeks aren't"
    with scenarios {
  var files = headers
  files.rooms += """
    Excimer,Mon,,07:00,17:00,,2027-06-30
    Excimer,Mon,,07:45,17:00,2027-07-01,
    """
  files.blocks += """
    Amin,Excimer,Mon,alternate,08:00,10:00,2026-11-09,
    Bell,Excimer,Mon,alternate,10:00,12:00,2026-11-16,
    Cho,Excimer,Mon,last,12:30,14:00,2027-03-01,
    """
  files.cases += cases("12-07 12-21", ["07:20,09:50,", "10:00,11:00,"])
  files.cases += cases("12-14 12-28", ["10:00,11:50,", "12:00,13:00,"])
  expected = """
    Plan for the next 52 weeks
    Surgeon  Room     Block                        Needs        Planned      Stopped by
    Amin     Excimer  Mon (alternate) 08:00-10:00  07:15-11:00  07:45-11:00  closed
    Bell     Excimer  Mon (alternate) 10:00-12:00  10:00-13:00  10:00-12:30  Cho
    Cho      Excimer  Mon (last) 12:30-14:00       12:30-14:00  12:30-14:00
    Minutes freed: 0. Minutes added: 2,730.
    """
  expect_plan(files, "--required 2 --lookback 3", expected)
}

test "released sessions and a surgeon's own next block show no need" with scenarios {
  var files = headers
  files.rooms += "Excimer,Mon,,08:00,17:00,,"
  files.blocks += """
    Amin,Excimer,Mon,,08:00,10:00,,
    Bell,Excimer,Mon,,12:00,13:00,,
    Bell,Excimer,Mon,,13:00,14:00,,
    Cho,Excimer,Mon,,14:00,16:00,,2026-12-31
    """
  files.releases += """
    Amin,Excimer,2026-12-21,,,2026-11-02
    Amin,Excimer,2026-12-28,,,2026-11-02
    """
  files.cases += cases("12-07 12-14", ["08:00,10:00,Amin"])
  files.cases += cases("12-21 12-28", ["08:00,11:00,Amin"])
  files.cases += cases("12-07 12-14 12-21 12-28", ["12:00,13:20,Bell", "13:30,14:40,Bell"])
  expected = """
    Plan for the next 52 weeks
    Surgeon  Room     Block            Needs        Planned      Stopped by
    Amin     Excimer  Mon 08:00-10:00  08:00-10:00  08:00-10:00
    Bell     Excimer  Mon 12:00-13:00  12:00-13:00  12:00-13:00
    Bell     Excimer  Mon 13:00-14:00  13:00-14:45  13:00-14:45
    Minutes freed: 0. Minutes added: 2,340.
    """
  expect_plan(files, "--required 2 --lookback 3", expected)
}

test "dropped time is free, and a trimmed edge doesn't grow" with scenarios {
  var files = headers
  files.rooms += "Excimer,Mon,,08:00,17:00,,"
  files.blocks += """
    Amin,Excimer,Mon,,08:00,10:00,,
    Bell,Excimer,Mon,,10:00,12:00,,
    Cho,Excimer,Mon,,13:00,15:00,,
    """
  files.cases += cases("12-07 12-14", ["08:00,10:40,Amin", "13:00,15:30,Cho"])
  files.cases += cases("12-21 12-28", ["08:00,10:00,Amin", "13:00,14:00,Cho"])
  expected = """
    Plan for the next 52 weeks
    Surgeon  Room     Block            Needs        Planned      Stopped by
    Amin     Excimer  Mon 08:00-10:00  08:00-10:45  08:00-10:45
    Bell     Excimer  Mon 10:00-12:00  none         none
    Cho      Excimer  Mon 13:00-15:00  13:00-14:00  13:00-14:00
    Minutes freed: 9,360. Minutes added: 2,340.
    """
  expect_plan(files, "--required 2 --lookback 4", expected)
}

test "a block ends a changeover before a colleague's begins" with scenarios {
  var files = headers
  files.rooms += "Excimer,Mon,,08:00,18:00,,"
  files.blocks += """
    Amin,Excimer,Mon,,08:00,12:00,,
    Bell,Excimer,Mon,,13:00,16:00,,
    """
  files.cases += cases("12-07 12-14 12-21 12-28", ["08:00,13:00,Amin", "13:00,16:00,Bell"])
  expected = """
    Plan for the next 52 weeks
    Surgeon  Room     Block            Needs        Planned      Stopped by
    Amin     Excimer  Mon 08:00-12:00  08:00-13:00  08:00-12:45  Bell
    Bell     Excimer  Mon 13:00-16:00  13:00-16:00  13:00-16:00
    Minutes freed: 0. Minutes added: 2,340.
    """
  expect_plan(files, "--months 1 --required 2 --lookback 2", expected, "--changeover 15")
}

test "an end gives up whole steps for a changeover" with scenarios {
  var files = headers
  files.rooms += "Excimer,Mon,,08:00,18:00,,"
  files.blocks += """
    Amin,Excimer,Mon,,08:00,12:00,,
    Bell,Excimer,Mon,,13:10,16:00,,
    """
  files.holidays += "2027-05-31"
  files.cases += cases("12-07 12-14 12-21 12-28", ["08:00,13:00,Amin", "13:10,16:00,Bell"])
  expected = """
    Plan for the next 52 weeks
    Surgeon  Room     Block            Needs        Planned      Stopped by
    Amin     Excimer  Mon 08:00-12:00  08:00-13:00  08:00-12:30  Bell
    Bell     Excimer  Mon 13:10-16:00  13:10-16:00  13:10-16:00
    Minutes freed: 0. Minutes added: 1,530.
    """
  expect_plan(files, "--months 1 --required 2 --lookback 2", expected, "--changeover 26")
}

test "a block starts a changeover after a colleague's new end" with scenarios {
  var files = headers
  files.rooms += "Excimer,Mon,,08:00,18:00,,"
  files.blocks += """
    Bell,Excimer,Mon,,13:00,16:00,,
    Amin,Excimer,Mon,,08:00,12:00,,
    """
  files.cases += cases("12-07 12-14 12-21 12-28", ["12:30,16:00,Bell", "08:00,12:30,Amin"])
  expected = """
    Plan for the next 52 weeks
    Surgeon  Room     Block            Needs        Planned      Stopped by
    Amin     Excimer  Mon 08:00-12:00  08:00-12:30  08:00-12:30
    Bell     Excimer  Mon 13:00-16:00  12:30-16:00  12:45-16:00  Amin
    Minutes freed: 0. Minutes added: 2,340.
    """
  expect_plan(files, "--months 1 --required 2 --lookback 2", expected, "--changeover 15")
}

test "own blocks, opposite weeks, other rooms and opening hours need no changeover" with scenarios {
  var files = headers
  files.rooms += """
    Excimer,Mon,,08:00,17:00,,
    YAG,Mon,,08:00,17:00,,
    """
  files.blocks += """
    Amin,Excimer,Mon,,08:30,11:00,,
    Amin,Excimer,Mon,,12:00,13:00,,
    Bell,Excimer,Mon,alternate,14:00,15:00,2026-12-07,
    Cho,Excimer,Mon,alternate,16:00,16:30,2026-12-14,
    Diaz,YAG,Mon,,12:00,14:00,,
    """
  files.cases += cases("12-07 12-14 12-21 12-28", ["08:00,12:00,Amin", "12:00,13:00,Amin"])
  files.cases += cases("12-07 12-21", ["14:00,16:00,Bell"])
  files.cases += cases("12-14 12-28", ["15:30,17:00,Cho"])
  files.cases += cases("12-07 12-14 12-21 12-28", ["12:00,14:00,Diaz"], room: "YAG")
  expected = """
    Plan for the next 52 weeks
    Surgeon  Room     Block                        Needs        Planned      Stopped by
    Amin     Excimer  Mon 08:30-11:00              08:00-12:00  08:00-12:00
    Amin     Excimer  Mon 12:00-13:00              12:00-13:00  12:00-13:00
    Bell     Excimer  Mon (alternate) 14:00-15:00  14:00-16:00  14:00-16:00
    Cho      Excimer  Mon (alternate) 16:00-16:30  15:30-17:00  15:30-17:00
    Diaz     YAG      Mon 12:00-14:00              12:00-14:00  12:00-14:00
    Minutes freed: 0. Minutes added: 7,800.
    """
  expect_plan(files, "--months 1 --required 2 --lookback 2", expected, "--changeover 30")
}

test "a changeover goes by the hours that advice leaves" with scenarios {
  var files = headers
  files.rooms += "Excimer,Mon,,08:00,18:00,,"
  files.blocks += """
    Amin,Excimer,Mon,,08:00,11:00,,
    Cho,Excimer,Mon,,11:00,12:00,,
    Bell,Excimer,Mon,,12:00,16:00,,
    """
  files.cases += cases("12-07 12-14 12-21 12-28", ["13:00,16:00,Bell"])
  files.cases += cases("12-07 12-21", ["08:00,11:00,Amin"])
  files.cases += cases("12-14 12-28", ["08:00,13:00,Amin"])
  expected = """
    Plan for the next 52 weeks
    Surgeon  Room     Block            Needs        Planned      Stopped by
    Amin     Excimer  Mon 08:00-11:00  08:00-13:00  08:00-12:30  Bell
    Bell     Excimer  Mon 12:00-16:00  13:00-16:00  13:00-16:00
    Cho      Excimer  Mon 11:00-12:00  none         none
    Minutes freed: 6,240. Minutes added: 4,680.
    """
  expect_plan(files, "--months 1 --required 2 --lookback 4", expected, "--changeover 30")
}

test "each colleague less than a changeover beyond the step is named" with scenarios {
  var files = headers
  files.rooms += "Excimer,Mon,,08:00,18:00,,"
  files.blocks += """
    Amin,Excimer,Mon,,09:00,12:00,,
    Diaz,Excimer,Mon,,13:00,15:00,2027-11-08,2027-11-08
    Cho,Excimer,Mon,,13:10,15:00,2027-06-07,2027-06-07
    Bell,Excimer,Mon,,13:15,15:00,2027-03-01,2027-03-01
    """
  files.cases += cases("12-07 12-14 12-21 12-28", ["07:30,13:00,Amin"])
  expected = """
    Plan for the next 52 weeks
    Surgeon  Room     Block            Needs        Planned      Stopped by
    Amin     Excimer  Mon 09:00-12:00  07:30-13:00  08:00-12:30  closed, Cho, Diaz
    Bell     Excimer  Mon 13:15-15:00  13:15-15:00  13:15-15:00
    Cho      Excimer  Mon 13:10-15:00  13:10-15:00  13:10-15:00
    Diaz     Excimer  Mon 13:00-15:00  13:00-15:00  13:00-15:00
    Minutes freed: 0. Minutes added: 4,680.
    """
  expect_plan(files, "--months 1 --required 2 --lookback 2", expected, "--changeover 30")
}

test "no step crosses midnight, and a block with no coming date gains nothing" with scenarios {
  var files = headers
  files.rooms += "X,Mon,,00:00,24:00,,"
  files.blocks += """
    Amin,X,Mon,,00:20,02:00,,
    Bell,X,Mon,,22:00,23:30,,
    Cho,X,Mon,,10:00,11:00,,2027-01-03
    """
  files.cases += """
    X,2026-12-21,00:00,02:00,Amin
    X,2026-12-21,10:00,11:30,Cho
    X,2026-12-21,22:00,24:00,Bell
    X,2026-12-28,00:00,02:00,Amin
    X,2026-12-28,10:00,11:30,Cho
    X,2026-12-28,22:00,24:00,Bell
    """
  expected = """
    Laser room block use, 2026-12-21 to 2026-12-28

    Scores
    Surgeon  2026-12  Overall
    Amin      100.0%   100.0%
    Bell      100.0%   100.0%
    Cho       100.0%   100.0%

    Surgeons' minutes
    Surgeon  Allocated  Used  Turnover  Unused  Released  Calibration  Spillover
    Amin           200   200         0       0         0            0         40
    Bell           180   180         0       0         0            0         60
    Cho            120   120         0       0         0            0         60

    Rooms' minutes (calibration is part of idle)
    Room   Open  In block  Spillover  Turnover   Idle  (Calibration)  After hours
    X     2,880       500        160         0  2,220              0            0

    Recommendations
    Surgeon  Room  Block            Advice
    Amin     X     Mon 00:20-02:00  keep
    Bell     X     Mon 22:00-23:30  keep
    Cho      X     Mon 10:00-11:00  keep

    Plan for the next 52 weeks
    Surgeon  Room  Block            Needs        Planned      Stopped by
    Amin     X     Mon 00:20-02:00  00:05-02:00  00:05-02:00
    Bell     X     Mon 22:00-23:30  22:00-24:00  22:00-24:00
    Cho      X     Mon 10:00-11:00  10:00-11:30  10:00-11:00
    Minutes freed: 0. Minutes added: 2,340.
    """
  expect_output(files, "--required 2 --lookback 2 --plan", expected)
}

test "the advice and the plan look back over the same sessions, room by room" with scenarios {
  var files = headers
  files.rooms += """
    X,Mon,,08:00,18:00,,
    Y,Mon,,08:00,18:00,,
    """
  files.blocks += """
    Amin,X,Mon,,08:00,10:00,,
    Bell,X,Mon,,11:00,12:00,,
    Bell,Y,Mon,,11:00,12:00,,
    """
  files.cases += """
    X,2026-12-07,08:00,10:20,Amin
    X,2026-12-07,11:00,12:00,Bell
    X,2026-12-14,08:00,10:20,Amin
    X,2026-12-14,11:00,12:00,Bell
    X,2026-12-21,08:00,10:00,Amin
    X,2026-12-21,10:10,10:50,
    X,2026-12-21,11:00,12:00,Bell
    X,2026-12-28,08:00,10:00,Amin
    X,2026-12-28,10:10,10:50,
    X,2026-12-28,11:00,12:00,Bell
    Y,2026-12-07,11:00,12:30,Bell
    Y,2026-12-14,11:00,12:30,Bell
    Y,2026-12-21,11:00,12:30,Bell
    """
  files.calibrations += "X,2026-12-28,08:00,10:00"
  files.releases += "Amin,X,2026-12-21,,,2026-11-02"
  expected = """
    Laser room block use, 2026-12-07 to 2026-12-28

    Scores
    Surgeon  2026-12  Overall
    Amin      100.0%   100.0%
    Bell       87.5%    87.5%

    Surgeons' minutes
    Surgeon  Allocated  Used  Turnover  Unused  Released  Calibration  Spillover
    Amin           480   480         0       0         0            0         40
    Bell           480   420         0      60         0            0         90

    Rooms' minutes (calibration is part of idle)
    Room   Open  In block  Spillover  Turnover   Idle  (Calibration)  After hours
    X     2,400       720        120         0  1,560              0            0
    Y     2,400       180         90         0  2,130              0            0

    Recommendations
    Surgeon  Room  Block            Advice
    Amin     X     Mon 08:00-10:00  keep
    Bell     X     Mon 11:00-12:00  keep
    Bell     Y     Mon 11:00-12:00  keep

    Plan for the next 52 weeks
    Surgeon  Room  Block            Needs        Planned      Stopped by
    Amin     X     Mon 08:00-10:00  08:00-10:30  08:00-10:30
    Bell     X     Mon 11:00-12:00  11:00-12:00  11:00-12:00
    Bell     Y     Mon 11:00-12:00  11:00-12:00  11:00-12:00
    Minutes freed: 0. Minutes added: 1,560.
    """
  expect_output(files, "--required 2 --lookback 2 --plan", expected)
}

test "surgeons in the way are named in the order of the rows, whatever their capitals"
    with scenarios {
  var files = headers
  files.rooms += """
    Yag,Mon,,08:00,12:00,,
    YAG,Mon,,12:00,18:00,,
    """
  files.blocks += """
    Evans,yag,Mon,,10:00,11:00,,
    EVANS,YAG,Mon,,11:20,12:00,2027-03-01,
    de Silva,yag,Mon,,08:00,09:20,,
    """
  files.cases += """
    yAG,2026-12-21,08:00,09:20,DE SILVA
    yAG,2026-12-21,09:20,11:40,evans
    yAG,2026-12-28,08:00,09:20,DE SILVA
    yAG,2026-12-28,09:20,11:40,evans
    """
  expected = """
    Laser room block use, 2026-12-21 to 2026-12-28

    Scores
    Surgeon   2026-12  Overall
    de Silva   100.0%   100.0%
    Evans      100.0%   100.0%

    Surgeons' minutes
    Surgeon   Allocated  Used  Turnover  Unused  Released  Calibration  Spillover
    de Silva        160   160         0       0         0            0          0
    Evans           120   120         0       0         0            0        160

    Rooms' minutes (calibration is part of idle)
    Room   Open  In block  Spillover  Turnover  Idle  (Calibration)  After hours
    Yag   1,200       280        160         0   760              0            0

    Recommendations
    Surgeon   Room  Block            Advice
    de Silva  Yag   Mon 08:00-09:20  keep
    Evans     Yag   Mon 10:00-11:00  keep
    Evans     Yag   Mon 11:20-12:00  too few sessions to judge (0)

    Plan for the next 52 weeks
    Surgeon   Room  Block            Needs        Planned      Stopped by
    de Silva  Yag   Mon 08:00-09:20  08:00-09:20  08:00-09:20
    Evans     Yag   Mon 10:00-11:00  09:15-11:45  09:45-11:15  de Silva, Evans
    Evans     Yag   Mon 11:20-12:00  11:20-12:00  11:20-12:00
    Minutes freed: 0. Minutes added: 1,560.
    """
  expect_output(files, "--required 2 --lookback 2 --plan --changeover 15", expected)
}

test "a plan may put a surgeon in two rooms, and calibration alone keeps a block alive"
    with scenarios {
  var files = headers
  files.rooms += """
    X,Mon,,08:00,18:00,,
    Y,Mon,,08:00,18:00,,
    """
  files.blocks += """
    Amin,X,Mon,,08:00,12:00,,
    Amin,Y,Mon,,12:00,14:00,2027-01-04,
    Bell,Y,Mon,,08:00,10:00,,
    """
  files.cases += """
    X,2026-12-21,08:00,13:00,Amin
    X,2026-12-28,08:00,13:00,Amin
    """
  files.calibrations += """
    Y,2026-12-21,08:00,08:15
    Y,2026-12-28,08:00,08:15
    X,2026-12-21,09:00,09:30
    """
  files.releases += "Bell,Y,2062-12-28,,,2026-11-02"
  expected = """
    Laser room block use, 2026-12-21 to 2026-12-28

    Scores
    Surgeon  2026-12  Overall
    Amin      100.0%   100.0%
    Bell        0.0%     0.0%

    Surgeons' minutes
    Surgeon  Allocated  Used  Turnover  Unused  Released  Calibration  Spillover
    Amin           480   480         0       0         0            0        120
    Bell           240     0         0     210         0           30          0

    Rooms' minutes (calibration is part of idle)
    Room   Open  In block  Spillover  Turnover   Idle  (Calibration)  After hours
    X     1,200       480        120         0    600              0            0
    Y     1,200         0          0         0  1,200             30            0

    Recommendations
    Surgeon  Room  Block            Advice
    Amin     X     Mon 08:00-12:00  keep
    Amin     Y     Mon 12:00-14:00  too few sessions to judge (0)
    Bell     Y     Mon 08:00-10:00  shorten to 08:00-08:15 (empty in 2 of 2)

    Plan for the next 52 weeks
    Surgeon  Room  Block            Needs        Planned      Stopped by
    Amin     X     Mon 08:00-12:00  08:00-13:00  08:00-13:00
    Amin     Y     Mon 12:00-14:00  12:00-14:00  12:00-14:00
    Bell     Y     Mon 08:00-10:00  08:00-08:15  08:00-08:15
    Minutes freed: 5,460. Minutes added: 3,120.
    """
  expect_output(files, "--required 2 --lookback 2 --plan", expected)
}
