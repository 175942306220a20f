// Which cases set the period, from the CSV files to the printed report. Amin holds Mondays from
// 08:00 to 12:00.
import laser_blocks {
  BadLine, BadRecord, Files, NoCases, Policy, TrimRule, analyze, as_text, read_clinic,
}
import ./test_support/csv_files { files_with }
import ./test_support/helpers { on }

fn with_log(rows: [Text]) -> Files {
  files_with(
    rooms: "YAG,Mon,,08:00,12:00,,",
    blocks: "Amin,YAG,Mon,,08:00,12:00,,",
    cases: rows.join("\n"),
  )
}

fn full_mornings(month: Str, days: [Int]) -> List<Text> {
  days.map(day => "YAG,{month}-{day.zero_pad(2)},08:00,11:50,Amin")
}

fn printed(files: Files, through: Str, policy: Policy = Policy {}) -> Text {
  as_text(analyze(read_clinic(files), on(through), policy))
}

test "a case mistyped as 2062 adds no empty weeks after the log stops" {
  files = with_log(full_mornings("2026-10", [5, 12, 19, 26]) + ["YAG,2062-10-26,11:50,12:00,Amin"])
  expected = """
    Laser room block use, 2026-10-05 to 2026-10-26

    Scores
    Surgeon  2026-10  Overall
    Amin       95.8%    95.8%

    Surgeons' minutes
    Surgeon  Allocated  Used  Turnover  Unused  Released  Calibration  Spillover
    Amin           960   920         0      40         0            0          0

    Rooms' minutes (calibration is part of idle)
    Room  Open  In block  Spillover  Turnover  Idle  (Calibration)  After hours
    YAG    960       920          0         0    40              0            0

    Recommendations
    Surgeon  Room  Block            Advice
    Amin     YAG   Mon 08:00-12:00  too few sessions to judge (4)
    """
  expect printed(files, "2026-12-31") == expected + "\n"
}

test "a case mistyped as 2025 adds no empty weeks before the log begins" {
  files = with_log(["YAG,2025-12-07,11:50,12:00,Amin"] + full_mornings("2026-12", [7, 14, 21, 28]))
  expected = """
    Laser room block use, 2026-12-07 to 2026-12-28

    Scores
    Surgeon  2026-12  Overall
    Amin       95.8%    95.8%

    Surgeons' minutes
    Surgeon  Allocated  Used  Turnover  Unused  Released  Calibration  Spillover
    Amin           960   920         0      40         0            0          0

    Rooms' minutes (calibration is part of idle)
    Room  Open  In block  Spillover  Turnover  Idle  (Calibration)  After hours
    YAG    960       920          0         0    40              0            0

    Recommendations
    Surgeon  Room  Block            Advice
    Amin     YAG   Mon 08:00-12:00  too few sessions to judge (4)
    """
  expect printed(files, "2026-12-31") == expected + "\n"
}

test "months with no case are refused, even with cases on both sides of them" {
  files = with_log(["YAG,2026-09-30,08:00,11:50,Amin", "YAG,2027-01-01,08:00,11:50,Amin"])
  expect printed(files, "2026-12-31") fails NoCases { .. }
}

test "any case on the months' first or last day sets the period, even unnamed or after hours" {
  var files = with_log(
    ["Excimer,2026-10-01,18:00,18:20,"]
      + full_mornings("2026-10", [12, 19])
      + ["Excimer,2026-10-31,10:00,10:30,Bell"]
  )
  files.rooms += "Excimer,Tue,,08:00,12:00,,\n"
  expected = """
    Laser room block use, 2026-10-01 to 2026-10-31

    Scores
    Surgeon  2026-10  Overall
    Amin       47.9%    47.9%
    Bell           -        -

    Surgeons' minutes
    Surgeon  Allocated  Used  Turnover  Unused  Released  Calibration  Spillover
    Amin           960   460         0     500         0            0          0
    Bell             0     0         0       0         0            0         30

    Rooms' minutes (calibration is part of idle)
    Room     Open  In block  Spillover  Turnover  Idle  (Calibration)  After hours
    YAG       960       460          0         0   500              0            0
    Excimer   960         0          0         0   960              0           50

    Recommendations
    Surgeon  Room  Block            Advice
    Amin     YAG   Mon 08:00-12:00  too few sessions to judge (4)
    """
  expect printed(files, "2026-10-31", Policy { months: 1 }) == expected + "\n"
}

test "a case after the last day asked for is outside the months, even in that day's month" {
  files = with_log(["09-28", "10-12", "10-26"].map(day => "YAG,2026-{day},08:00,11:00,Amin"))
  policy = Policy { months: 1, trims: TrimRule { required: 1, lookback: 1 } }
  expected = """
    Laser room block use, 2026-10-12 to 2026-10-12

    Scores
    Surgeon  2026-10  Overall
    Amin       75.0%    75.0%

    Surgeons' minutes
    Surgeon  Allocated  Used  Turnover  Unused  Released  Calibration  Spillover
    Amin           240   180         0      60         0            0          0

    Rooms' minutes (calibration is part of idle)
    Room  Open  In block  Spillover  Turnover  Idle  (Calibration)  After hours
    YAG    240       180          0         0    60              0            0

    Recommendations
    Surgeon  Room  Block            Advice
    Amin     YAG   Mon 08:00-12:00  shorten to 08:00-11:00 (empty in 1 of 1)
    """
  expect printed(files, "2026-10-25", policy) == expected + "\n"
}

test "a case outside the months is still refused for an unreadable cell or an unknown room" {
  rows = full_mornings("2026-10", [5])
  expect printed(with_log(rows + ["YAG,2062-10-26,noon,13:00,"]), "2026-12-31") fails BadLine {
    line: 3,
    ..,
  }

  expect printed(with_log(rows + ["Femto,2062-10-26,12:00,13:00,"]), "2026-12-31") fails BadRecord(
    :unknown_room("Femto")
  )
}
