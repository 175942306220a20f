// The owner's examples of --plan, through the real main.
import server/scenarios { CommandResult, run_command }
import ./records { Files }
import ./test_support/command { with_files }
import ./test_support/csv_files { headers }

// Logs the same entries, exits and surgeons on each of these days of 2026.
fn cases(days: Str, rows: [Str], room: Str = "Excimer") -> Text {
  days.words().list().flat_map(day => rows.map(row => "{room},2026-{day},{row}\n")).join("")
}

// The plan has to follow the very report that's printed without it, which no gap or changeover
// changes.
fn expect_plan(files: Files, options: Str, expected: Str, plan_options: Str = "") {
  with_files(files, () => {
    command = "clinic --through 2026-12-31 {options}"
    report = run_command(command).stdout
    expect run_command("{command} --gap 5") == CommandResult { stdout: report }
    expect run_command("{command} --changeover 15") == CommandResult { stdout: report }
    expect run_command("{command} {plan_options} --plan")
      == CommandResult { stdout: "{report}\n{expected}\n" }
  })
}

test "a block that starts late and runs over is moved" with scenarios {
  var files = headers
  files.rooms += "Excimer,Mon,,08:00,17:00,,"
  files.blocks += "Amin,Excimer,Mon,,08:00,12:00,,"
  files.holidays += "2027-05-31"
  files.cases += cases("11-09 11-16 11-23 11-30 12-07 12-14 12-21 12-28", [
    "09:00,10:20,", "10:30,11:50,",
  ])
  files.cases += cases("11-09 11-16 11-23 11-30 12-07 12-14", ["12:00,12:50,"])
  files.cases += cases("11-09 11-16 11-23 11-30 12-07", ["13:00,13:40,"])
  expected = """
    Plan for the next 52 weeks
    Surgeon  Room     Block            Needs        Planned      Stopped by
    Amin     Excimer  Mon 08:00-12:00  09:00-13:00  09:00-13:00
    Minutes freed: 3,060. Minutes added: 3,060.
    """
  expect_plan(files, "", expected)
}

test "a block is stopped by closing time, and by a colleague's new end" with scenarios {
  var files = headers
  files.rooms += "Excimer,Mon,,08:00,16:30,,"
  files.blocks += """
    Bell,Excimer,Mon,,13:00,16:00,,
    Amin,Excimer,Mon,,08:00,12:00,,
    """
  files.cases += cases("12-14 12-21 12-28", ["08:00,11:55,", "12:05,12:20,"])
  files.cases += cases("12-14 12-21 12-28", ["12:25,12:55,Bell", "13:00,15:50,", "16:00,16:50,"])
  expected = """
    Plan for the next 52 weeks
    Surgeon  Room     Block            Needs        Planned      Stopped by
    Amin     Excimer  Mon 08:00-12:00  08:00-12:30  08:00-12:30
    Bell     Excimer  Mon 13:00-16:00  12:15-17:00  12:30-16:30  closed, Amin
    Minutes freed: 0. Minutes added: 4,680.
    """
  expect_plan(files, "--required 2 --lookback 3", expected)
}

test "a list stops at a long wait, a guest's case or an earlier list" with scenarios {
  var files = headers
  files.rooms += "Excimer,Mon,,07:00,18:00,,"
  files.blocks += """
    Amin,Excimer,Mon,,08:00,10:00,,
    Bell,Excimer,Mon,,14:00,16:00,,
    Diaz,Excimer,Mon,,12:30,13:30,,
    """
  files.cases += cases("12-14 12-21 12-28", ["07:45,09:55,", "10:15,10:30,", "10:51,11:20,Amin"])
  files.cases += cases("12-14 12-21 12-28", ["12:30,13:25,", "13:35,13:45,"])
  files.cases += cases("12-14 12-21 12-28", ["14:00,16:01,", "16:05,16:15,Cho", "16:20,17:00,Bell"])
  expected = """
    Plan for the next 52 weeks
    Surgeon  Room     Block            Needs        Planned      Stopped by
    Amin     Excimer  Mon 08:00-10:00  07:45-10:30  07:45-10:30
    Bell     Excimer  Mon 14:00-16:00  14:00-16:15  14:00-16:15
    Diaz     Excimer  Mon 12:30-13:30  12:30-13:45  12:30-13:45
    Minutes freed: 0. Minutes added: 3,900.
    """
  expect_plan(files, "--required 2 --lookback 3", expected, plan_options: "--gap 20")
}

test "hours and blocks that are still to begin are in the way, but opposite weeks aren't"
    with scenarios {
  var files = headers
  files.rooms += """
    Excimer,Mon,,07:00,17:00,,2027-06-30
    Excimer,Mon,,07:45,17:00,2027-07-01,
    """
  files.blocks += """
    Amin,Excimer,Mon,alternate,08:00,10:00,2026-11-09,
    Bell,Excimer,Mon,alternate,10:00,12:00,2026-11-16,
    Cho,Excimer,Mon,last,12:30,14:00,2027-03-01,
    """
  files.cases += cases("12-07 12-21", ["07:20,09:50,", "10:00,11:00,"])
  files.cases += cases("12-14 12-28", ["10:00,11:50,", "12:00,13:00,"])
  expected = """
    Plan for the next 52 weeks
    Surgeon  Room     Block                        Needs        Planned      Stopped by
    Amin     Excimer  Mon (alternate) 08:00-10:00  07:15-11:00  07:45-11:00  closed
    Bell     Excimer  Mon (alternate) 10:00-12:00  10:00-13:00  10:00-12:30  Cho
    Cho      Excimer  Mon (last) 12:30-14:00       12:30-14:00  12:30-14:00
    Minutes freed: 0. Minutes added: 2,730.
    """
  expect_plan(files, "--required 2 --lookback 3", expected)
}

test "released sessions and a surgeon's own next block show no need" with scenarios {
  var files = headers
  files.rooms += "Excimer,Mon,,08:00,17:00,,"
  files.blocks += """
    Amin,Excimer,Mon,,08:00,10:00,,
    Bell,Excimer,Mon,,12:00,13:00,,
    Bell,Excimer,Mon,,13:00,14:00,,
    Cho,Excimer,Mon,,14:00,16:00,,2026-12-31
    """
  files.releases += """
    Amin,Excimer,2026-12-21,,,2026-11-02
    Amin,Excimer,2026-12-28,,,2026-11-02
    """
  files.cases += cases("12-07 12-14", ["08:00,10:00,Amin"])
  files.cases += cases("12-21 12-28", ["08:00,11:00,Amin"])
  files.cases += cases("12-07 12-14 12-21 12-28", ["12:00,13:20,Bell", "13:30,14:40,Bell"])
  expected = """
    Plan for the next 52 weeks
    Surgeon  Room     Block            Needs        Planned      Stopped by
    Amin     Excimer  Mon 08:00-10:00  08:00-10:00  08:00-10:00
    Bell     Excimer  Mon 12:00-13:00  12:00-13:00  12:00-13:00
    Bell     Excimer  Mon 13:00-14:00  13:00-14:45  13:00-14:45
    Minutes freed: 0. Minutes added: 2,340.
    """
  expect_plan(files, "--required 2 --lookback 3", expected)
}

test "dropped time is free, and a trimmed edge doesn't grow" with scenarios {
  var files = headers
  files.rooms += "Excimer,Mon,,08:00,17:00,,"
  files.blocks += """
    Amin,Excimer,Mon,,08:00,10:00,,
    Bell,Excimer,Mon,,10:00,12:00,,
    Cho,Excimer,Mon,,13:00,15:00,,
    """
  files.cases += cases("12-07 12-14", ["08:00,10:40,Amin", "13:00,15:30,Cho"])
  files.cases += cases("12-21 12-28", ["08:00,10:00,Amin", "13:00,14:00,Cho"])
  expected = """
    Plan for the next 52 weeks
    Surgeon  Room     Block            Needs        Planned      Stopped by
    Amin     Excimer  Mon 08:00-10:00  08:00-10:45  08:00-10:45
    Bell     Excimer  Mon 10:00-12:00  none         none
    Cho      Excimer  Mon 13:00-15:00  13:00-14:00  13:00-14:00
    Minutes freed: 9,360. Minutes added: 2,340.
    """
  expect_plan(files, "--required 2 --lookback 4", expected)
}

test "a block ends a changeover before a colleague's begins" with scenarios {
  var files = headers
  files.rooms += "Excimer,Mon,,08:00,18:00,,"
  files.blocks += """
    Amin,Excimer,Mon,,08:00,12:00,,
    Bell,Excimer,Mon,,13:00,16:00,,
    """
  files.cases += cases("12-07 12-14 12-21 12-28", ["08:00,13:00,Amin", "13:00,16:00,Bell"])
  expected = """
    Plan for the next 52 weeks
    Surgeon  Room     Block            Needs        Planned      Stopped by
    Amin     Excimer  Mon 08:00-12:00  08:00-13:00  08:00-12:45  Bell
    Bell     Excimer  Mon 13:00-16:00  13:00-16:00  13:00-16:00
    Minutes freed: 0. Minutes added: 2,340.
    """
  expect_plan(files, "--months 1 --required 2 --lookback 2", expected, "--changeover 15")
}

test "an end gives up whole steps for a changeover" with scenarios {
  var files = headers
  files.rooms += "Excimer,Mon,,08:00,18:00,,"
  files.blocks += """
    Amin,Excimer,Mon,,08:00,12:00,,
    Bell,Excimer,Mon,,13:10,16:00,,
    """
  files.holidays += "2027-05-31"
  files.cases += cases("12-07 12-14 12-21 12-28", ["08:00,13:00,Amin", "13:10,16:00,Bell"])
  expected = """
    Plan for the next 52 weeks
    Surgeon  Room     Block            Needs        Planned      Stopped by
    Amin     Excimer  Mon 08:00-12:00  08:00-13:00  08:00-12:30  Bell
    Bell     Excimer  Mon 13:10-16:00  13:10-16:00  13:10-16:00
    Minutes freed: 0. Minutes added: 1,530.
    """
  expect_plan(files, "--months 1 --required 2 --lookback 2", expected, "--changeover 26")
}

test "a block starts a changeover after a colleague's new end" with scenarios {
  var files = headers
  files.rooms += "Excimer,Mon,,08:00,18:00,,"
  files.blocks += """
    Bell,Excimer,Mon,,13:00,16:00,,
    Amin,Excimer,Mon,,08:00,12:00,,
    """
  files.cases += cases("12-07 12-14 12-21 12-28", ["12:30,16:00,Bell", "08:00,12:30,Amin"])
  expected = """
    Plan for the next 52 weeks
    Surgeon  Room     Block            Needs        Planned      Stopped by
    Amin     Excimer  Mon 08:00-12:00  08:00-12:30  08:00-12:30
    Bell     Excimer  Mon 13:00-16:00  12:30-16:00  12:45-16:00  Amin
    Minutes freed: 0. Minutes added: 2,340.
    """
  expect_plan(files, "--months 1 --required 2 --lookback 2", expected, "--changeover 15")
}

test "own blocks, opposite weeks, other rooms and opening hours need no changeover" with scenarios {
  var files = headers
  files.rooms += """
    Excimer,Mon,,08:00,17:00,,
    YAG,Mon,,08:00,17:00,,
    """
  files.blocks += """
    Amin,Excimer,Mon,,08:30,11:00,,
    Amin,Excimer,Mon,,12:00,13:00,,
    Bell,Excimer,Mon,alternate,14:00,15:00,2026-12-07,
    Cho,Excimer,Mon,alternate,16:00,16:30,2026-12-14,
    Diaz,YAG,Mon,,12:00,14:00,,
    """
  files.cases += cases("12-07 12-14 12-21 12-28", ["08:00,12:00,Amin", "12:00,13:00,Amin"])
  files.cases += cases("12-07 12-21", ["14:00,16:00,Bell"])
  files.cases += cases("12-14 12-28", ["15:30,17:00,Cho"])
  files.cases += cases("12-07 12-14 12-21 12-28", ["12:00,14:00,Diaz"], room: "YAG")
  expected = """
    Plan for the next 52 weeks
    Surgeon  Room     Block                        Needs        Planned      Stopped by
    Amin     Excimer  Mon 08:30-11:00              08:00-12:00  08:00-12:00
    Amin     Excimer  Mon 12:00-13:00              12:00-13:00  12:00-13:00
    Bell     Excimer  Mon (alternate) 14:00-15:00  14:00-16:00  14:00-16:00
    Cho      Excimer  Mon (alternate) 16:00-16:30  15:30-17:00  15:30-17:00
    Diaz     YAG      Mon 12:00-14:00              12:00-14:00  12:00-14:00
    Minutes freed: 0. Minutes added: 7,800.
    """
  expect_plan(files, "--months 1 --required 2 --lookback 2", expected, "--changeover 30")
}

test "a changeover goes by the hours that advice leaves" with scenarios {
  var files = headers
  files.rooms += "Excimer,Mon,,08:00,18:00,,"
  files.blocks += """
    Amin,Excimer,Mon,,08:00,11:00,,
    Cho,Excimer,Mon,,11:00,12:00,,
    Bell,Excimer,Mon,,12:00,16:00,,
    """
  files.cases += cases("12-07 12-14 12-21 12-28", ["13:00,16:00,Bell"])
  files.cases += cases("12-07 12-21", ["08:00,11:00,Amin"])
  files.cases += cases("12-14 12-28", ["08:00,13:00,Amin"])
  expected = """
    Plan for the next 52 weeks
    Surgeon  Room     Block            Needs        Planned      Stopped by
    Amin     Excimer  Mon 08:00-11:00  08:00-13:00  08:00-12:30  Bell
    Bell     Excimer  Mon 12:00-16:00  13:00-16:00  13:00-16:00
    Cho      Excimer  Mon 11:00-12:00  none         none
    Minutes freed: 6,240. Minutes added: 4,680.
    """
  expect_plan(files, "--months 1 --required 2 --lookback 4", expected, "--changeover 30")
}

test "each colleague less than a changeover beyond the step is named" with scenarios {
  var files = headers
  files.rooms += "Excimer,Mon,,08:00,18:00,,"
  files.blocks += """
    Amin,Excimer,Mon,,09:00,12:00,,
    Diaz,Excimer,Mon,,13:00,15:00,2027-11-08,2027-11-08
    Cho,Excimer,Mon,,13:10,15:00,2027-06-07,2027-06-07
    Bell,Excimer,Mon,,13:15,15:00,2027-03-01,2027-03-01
    """
  files.cases += cases("12-07 12-14 12-21 12-28", ["07:30,13:00,Amin"])
  expected = """
    Plan for the next 52 weeks
    Surgeon  Room     Block            Needs        Planned      Stopped by
    Amin     Excimer  Mon 09:00-12:00  07:30-13:00  08:00-12:30  closed, Cho, Diaz
    Bell     Excimer  Mon 13:15-15:00  13:15-15:00  13:15-15:00
    Cho      Excimer  Mon 13:10-15:00  13:10-15:00  13:10-15:00
    Diaz     Excimer  Mon 13:00-15:00  13:00-15:00  13:00-15:00
    Minutes freed: 0. Minutes added: 4,680.
    """
  expect_plan(files, "--months 1 --required 2 --lookback 2", expected, "--changeover 30")
}
