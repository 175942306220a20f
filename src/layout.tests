import ./helpers { on, yag_files }
import ./records { read_clinic }
import ./report { analyze }

test "two alternate-week blocks with the same hours each show their from date, as given" {
  var files = yag_files()
  files.blocks += "Amin,YAG,Mon,alternate,08:00,12:00,2026-10-12,\n"
  files.blocks += "Amin,YAG,Mon,alternate,08:00,12:00,2026-10-01,\n"
  for day in ["10-05", "10-19", "11-02", "11-16", "11-30", "12-14", "12-28"] {
    files.cases += "YAG,2026-{day},08:00,11:50,Amin\n"
  }

  expected = """
    Laser room block use, 2026-10-05 to 2026-12-28

    Scores
    Surgeon  2026-10  2026-11  2026-12  Overall
    Amin       47.9%    57.5%    47.9%    51.6%

    Surgeons' minutes
    Surgeon  Allocated   Used  Turnover  Unused  Released  Calibration  Spillover
    Amin         3,120  1,610         0   1,510         0            0          0

    Rooms' minutes (calibration is part of idle)
    Room   Open  In block  Spillover  Turnover   Idle  (Calibration)  After hours
    YAG   3,120     1,610          0         0  1,510              0            0

    Recommendations
    Surgeon  Room  Block                                        Advice
    Amin     YAG   Mon (alternate) 08:00-12:00 from 2026-10-12  drop (wholly empty in 6 of 6)
    Amin     YAG   Mon (alternate) 08:00-12:00 from 2026-10-01  keep
    """
  expect as_text(analyze(read_clinic(files), on("2026-12-31"))) == expected + "\n"
}

test "no date is added for a blank from, an ended block, or another surgeon's or room's" {
  var files = yag_files()
  files.rooms = """
    room,weekday,weeks,start,end,from,until
    YAG,Mon,,08:00,16:00,,
    Excimer,Mon,,08:00,16:00,,
    """
  files.blocks += """
    Amin,Excimer,Mon,,08:00,12:00,2026-10-05,
    Amin,YAG,Mon,,08:00,12:00,,2027-01-31
    Amin,YAG,Mon,,08:00,12:00,2027-03-01,
    Bell,YAG,Mon,alternate,13:00,16:00,2026-10-05,
    Cho,YAG,Mon,alternate,13:00,16:00,2026-10-12,
    Bell,YAG,Mon,alternate,13:00,16:00,2026-01-05,2026-09-30
    """
  for date in ["2026-10-05", "2026-10-12"] {
    files.cases += "YAG,{date},08:00,11:50,Amin\nYAG,{date},13:00,15:00,\n"
  }

  expected = """
    Laser room block use, 2026-10-05 to 2026-10-12

    Scores
    Surgeon  2026-10  Overall
    Amin       47.9%    47.9%
    Bell       66.6%    66.6%
    Cho        66.6%    66.6%

    Surgeons' minutes
    Surgeon  Allocated  Used  Turnover  Unused  Released  Calibration  Spillover
    Amin           960   460         0     500         0            0          0
    Bell           180   120         0      60         0            0          0
    Cho            180   120         0      60         0            0          0

    Rooms' minutes (calibration is part of idle)
    Room     Open  In block  Spillover  Turnover  Idle  (Calibration)  After hours
    YAG       960       700          0         0   260              0            0
    Excimer   960         0          0         0   960              0            0

    Recommendations
    Surgeon  Room     Block                            Advice
    Amin     YAG      Mon 08:00-12:00                  too few sessions to judge (2)
    Amin     YAG      Mon 08:00-12:00 from 2027-03-01  too few sessions to judge (0)
    Amin     Excimer  Mon 08:00-12:00                  too few sessions to judge (2)
    Bell     YAG      Mon (alternate) 13:00-16:00      too few sessions to judge (1)
    Cho      YAG      Mon (alternate) 13:00-16:00      too few sessions to judge (1)
    """
  expect as_text(analyze(read_clinic(files), on("2026-12-31"))) == expected + "\n"
}
