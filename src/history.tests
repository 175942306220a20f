// Which sessions are passed over for advice, from the CSV files to the printed report. Bell holds
// Mondays from 12:00 to 16:00.
import ./layout
import ./records { Files, read_clinic }
import ./report { Policy, analyze }
import ./test_support/csv_files { files_with }
import ./test_support/helpers { on }
import ./trims { Count, TrimRule }

fn bell_files() -> Files {
  files_with(rooms: "Excimer,Mon,,08:00,17:00,,", blocks: "Bell,Excimer,Mon,all,12:00,16:00,,")
}

test "six weeks of leave don't cost the block, though the morning list runs over into it" {
  var files = bell_files()
  files.blocks += "Amin,Excimer,Mon,all,08:00,12:00,,\n"
  for date in on("2026-10-05").through(on("2026-12-28")).filter(day => day.weekday() == 1) {
    for times in ["08:00,09:50", "10:00,11:50", "12:00,12:20"] {
      files.cases += "Excimer,{date},{times},\n"
    }

    if date < on("2026-11-23") {
      files.cases += "Excimer,{date},12:30,14:10,\nExcimer,{date},14:20,15:50,\n"
    } else {
      notified = date.plus_days(-30) else panic("it's in 2026")
      files.releases += "Bell,Excimer,{date},,,{notified}\n"
    }
  }

  expected = """
    Laser room block use, 2026-10-05 to 2026-12-28

    Scores
    Surgeon  2026-10  2026-11  2026-12  Overall
    Amin       95.8%    95.8%    95.8%    95.8%
    Bell       95.8%    96.0%   100.0%    96.1%

    Surgeons' minutes
    Surgeon  Allocated   Used  Turnover  Unused  Released  Calibration  Spillover
    Amin         3,120  2,860       130     130         0            0          0
    Bell         3,120  1,590       140      70     1,320            0          0

    Rooms' minutes (calibration is part of idle)
    Room      Open  In block  Spillover  Turnover   Idle  (Calibration)  After hours
    Excimer  7,020     4,450          0       270  2,300              0            0

    Recommendations
    Surgeon  Room     Block            Advice
    Amin     Excimer  Mon 08:00-12:00  keep
    Bell     Excimer  Mon 12:00-16:00  keep
    """
  expect layout.as_text(analyze(read_clinic(files), on("2026-12-31"))) == expected + "\n"
}

// Bell leaves the last hour empty twice. The third session's only case is in that hour.
fn three_sessions(last_surgeon: Str) -> Files {
  var files = bell_files()
  files.cases += "Excimer,2026-10-05,12:00,15:00,Bell\nExcimer,2026-10-12,12:00,15:00,Bell\n"
  files.cases += "Excimer,2026-10-19,15:30,16:00,{last_surgeon}\n"
  files
}

// Returns the one row of each table, with single spaces: the scores, Bell's minutes, the room's
// minutes and the advice. A trim needs all of the sessions that are looked at.
fn printed_rows(files: Files, lookback: Count) -> List<Text> {
  policy = Policy { trims: TrimRule { required: lookback, lookback } }
  printed = layout.as_text(analyze(read_clinic(files), on("2026-10-19"), policy))
  rows = printed.lines().filter(line => line.starts_with("Bell") or line.starts_with("Excimer"))
  rows.map(row => row.words().list().join(" "))
}

test "a wholly released session is passed over, even if its holder works in it" {
  var files = three_sessions("Bell")
  files.releases += "Bell,Excimer,2026-10-19,12:00,16:00,2026-10-12\n"
  expect printed_rows(files, lookback: 2) == [
    "Bell 76.4% 76.4%",
    "Bell 720 390 0 120 210 0 0",
    "Excimer 1,620 390 0 0 1,230 0 0",
    "Bell Excimer Mon 12:00-16:00 shorten to 12:00-15:00 (empty in 2 of 2)",
  ]
}

test "releases and calibration can cover a session together" {
  var files = three_sessions("")
  files.calibrations += "Excimer,2026-10-19,11:40,12:30\n"
  files.releases += "Bell,Excimer,2026-10-19,12:30,14:00,2026-10-12\n"
  files.releases += "Bell,Excimer,2026-10-19,14:00,16:00,2026-09-29\n"
  expect printed_rows(files, lookback: 2) == [
    "Bell 76.4% 76.4%",
    "Bell 720 390 0 120 180 30 0",
    "Excimer 1,620 390 0 0 1,230 50 0",
    "Bell Excimer Mon 12:00-16:00 shorten to 12:00-15:00 (empty in 2 of 2)",
  ]
}

test "a wholly calibrated session isn't in the printed count, even with a case in it" {
  var files = three_sessions("")
  files.calibrations += "Excimer,2026-10-19,12:00,16:00\n"
  expect printed_rows(files, lookback: 3) == [
    "Bell 76.4% 76.4%",
    "Bell 720 390 0 120 0 210 0",
    "Excimer 1,620 390 0 0 1,230 210 0",
    "Bell Excimer Mon 12:00-16:00 too few sessions to judge (2)",
  ]
}

test "a session counts if part of it was released a day late" {
  var files = three_sessions("Bell")
  files.releases += "Bell,Excimer,2026-10-19,12:00,14:00,2026-10-12\n"
  files.releases += "Bell,Excimer,2026-10-19,14:00,16:00,2026-10-13\n"
  expect printed_rows(files, lookback: 2) == [
    "Bell 65.0% 65.0%",
    "Bell 720 390 0 210 120 0 0",
    "Excimer 1,620 390 0 0 1,230 0 0",
    "Bell Excimer Mon 12:00-16:00 keep",
  ]
}

test "a session counts if one minute of it wasn't released" {
  var files = three_sessions("Bell")
  files.releases += "Bell,Excimer,2026-10-19,12:00,15:59,2026-09-19\n"
  expect printed_rows(files, lookback: 2) == [
    "Bell 76.4% 76.4%",
    "Bell 720 390 0 120 210 0 0",
    "Excimer 1,620 390 0 0 1,230 0 0",
    "Bell Excimer Mon 12:00-16:00 keep",
  ]
}

test "a release that's notified after its date is just late" {
  var files = three_sessions("Bell")
  files.releases += "Bell,Excimer,2026-10-19,,,2026-10-26\n"
  expect printed_rows(files, lookback: 2) == printed_rows(three_sessions("Bell"), lookback: 2)
}

test "a case in a passed-over session can earn turnover in its surgeon's earlier block that day" {
  var files = bell_files()
  files.blocks += "Bell,Excimer,Mon,all,08:00,12:00,,\n"
  files.cases += "Excimer,2026-10-19,08:00,11:00,Bell\nExcimer,2026-10-19,13:00,14:00,Bell\n"
  files.releases += "Bell,Excimer,2026-10-19,12:00,16:00,2026-10-12\n"
  expect printed_rows(files, lookback: 1) == [
    "Bell 83.3% 83.3%",
    "Bell 480 240 10 50 180 0 0",
    "Excimer 540 240 0 10 290 0 0",
    "Bell Excimer Mon 12:00-16:00 too few sessions to judge (0)",
    "Bell Excimer Mon 08:00-12:00 shorten to 08:00-11:15 (empty in 1 of 1)",
  ]
}
