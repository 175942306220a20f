import server/scenarios
import ./clinic { Calibration, Visit }
import ./recurrence { Recurrence }
import ./test_support/command { expect_output, expect_refusal }
import ./test_support/csv_files { headers, room_x }
import ./test_support/helpers { during, monday_clinic, on, release, visit }

// Amin has one case on each Monday from January 5 to the date given.
fn weekly_cases(span: Str, last: Str) -> List<Visit> {
  mondays = on("2026-01-05").through(on(last)).filter(date => date.weekday() == 1)
  mondays.map(date => visit("Amin", "{date}", span))
}

fn Report.surgeon(self, name: Str) -> SurgeonUse {
  @surgeons.get(name) else panic("no such surgeon")
}

test "use is reported by month and in total, and a regularly empty end is trimmed" {
  clinic = Clinic {
    ..monday_clinic(),
    holidays: [on("2026-02-16")],
    visits: weekly_cases("08:00-11:00", "2026-04-06"),
    releases: [release("Amin", "2026-03-09", "11:00-12:00", "2026-03-02")],
  }

  report = analyze(clinic, on("2026-03-31"), Policy { months: 2 })
  expect report.period == Period { first: on("2026-02-02"), last: on("2026-03-30") }

  amin = report.surgeon("Amin")
  expect amin.months.values()
    == [BlockUse { used: 540, unused: 180 }, BlockUse { used: 900, released: 60, unused: 240 }]
  expect amin.total == BlockUse { used: 1440, released: 60, unused: 420 }
  expect amin.spillover == 180  // the case on the holiday

  room = report.rooms.values()[0]
  expect (room.open, room.in_block, room.idle, room.after_hours) == (8 * 540, 1440, 2880, 180)
  expect report.blocks == [
    BlockAdvice {
      block: clinic.blocks[0],
      advice: :shorten(during("08:00-11:00"), 8),
      sessions_looked_at: 8,
    },
  ]
}

test "the weeks before the log began don't count as empty" {
  clinic = Clinic { ..monday_clinic(), visits: [visit("Amin", "2026-03-30", "08:00-12:00")] }
  report = analyze(clinic, on("2026-03-31"), Policy { months: each(1, 3, Int.max_value()) })
  expect report.period.first == on("2026-03-30")
  expect report.surgeon("Amin").total.score() == 100.0
  expect report.blocks[0].advice == :too_few_sessions
  expect analyze(clinic, on("2026-03-29")) fails NoCases { .. }
}

test "nor do the weeks after a log that's out of date" {
  clinic = Clinic { ..monday_clinic(), visits: weekly_cases("08:00-12:00", "2026-02-09") }
  report = analyze(clinic, on("2026-03-31"))
  expect report.period.last == on("2026-02-09")
  expect report.surgeon("Amin").total.score() == 100.0
  expect report.blocks[0].advice == :keep
  expect analyze(clinic, on("2026-05-01")) fails NoCases { .. }
  expect analyze(monday_clinic(), on("2026-03-31")) fails NoCases { .. }
}

test "weeks of leave or calibration cost neither the score nor the block, unless notice was late" {
  away = weekly_cases("08:00-12:00", "2026-03-30")[6..].map(missed => missed.date)
  absent = Clinic {
    ..monday_clinic(),
    visits: weekly_cases("08:00-12:00", "2026-02-09")
      + [visit("Bell", "2026-03-30", "14:00-14:20")],
  }

  excused = each(
    Clinic {
      ..absent,
      releases: away.map(date => release("Amin", "{date}", "00:00-24:00", "2026-01-05")),
    },
    Clinic {
      ..absent,
      calibrations: away.map(date => Calibration {
        room: "Excimer",
        date,
        span: during("08:00-17:00"),
      }),
    },
  )
  report = analyze(excused, on("2026-03-31"))
  expect report.surgeon("Amin").total.score() == 100.0
  expect report.blocks[0].advice == :keep

  late = Clinic {
    ..absent,
    releases: away.map(date => release("Amin", "{date}", "00:00-24:00", "{date}")),
  }

  expect analyze(late, on("2026-03-31")).blocks[0].advice == :drop(7)
}

test "a block that has ended is scored, but gets no advice" {
  var clinic = Clinic { ..monday_clinic(), visits: weekly_cases("08:00-10:00", "2026-03-30") }
  clinic.blocks[0].when = Recurrence { weekday: :monday, last: on("2026-03-23") }
  report = analyze(clinic, on("2026-03-31"))
  expect report.surgeon("Amin").total.score() == 50.0
  expect report.blocks.is_empty()
}

test "the calendar's first and last days can be reported on" {
  date = each("0000-01-01", "9999-12-31")
  report =
    analyze(Clinic { ..monday_clinic(), visits: [visit("Bell", date, "23:00-24:00")] }, on(date))
  expect report.surgeon("Bell") == SurgeonUse { spillover: 60 }
}

test "turnover, calibration, a timely release, a late one and a guest all meet in one block"
    with scenarios {
  var files = headers
  files.rooms += room_x
  files.blocks += "Amin,X,Mon,,08:00,12:00,,"
  files.cases += """
    X,2026-12-07,08:00,09:00,Amin
    X,2026-12-07,09:30,10:00,Amin
    X,2026-12-14,08:00,09:00,Amin
    X,2026-12-14,09:30,10:00,Amin
    X,2026-12-14,11:00,11:30,Bell
    """
  files.calibrations += "X,2026-12-07,10:45,11:15"
  files.releases += """
    Amin,X,2026-12-07,11:00,13:00,2026-12-04
    Amin,X,2026-12-14,11:00,12:00,2026-12-12
    """
  expected = """
    Laser room block use, 2026-12-07 to 2026-12-14

    Scores
    Surgeon  2026-12  Overall
    Amin       54.3%    54.3%
    Bell           -        -

    Surgeons' minutes
    Surgeon  Allocated  Used  Turnover  Unused  Released  Calibration  Spillover
    Amin           480   180        40     185        45           30          0
    Bell             0     0         0       0         0            0         30

    Rooms' minutes (calibration is part of idle)
    Room   Open  In block  Spillover  Turnover  Idle  (Calibration)  After hours
    X     1,200       180         30        40   950             30            0

    Recommendations
    Surgeon  Room  Block            Advice
    Amin     X     Mon 08:00-12:00  shorten to 08:00-11:30 (empty in 2 of 2)
    """
  expect_output(files, "--turnover 20 --notice-days 3 --required 2 --lookback 2", expected)
}

test "an unnamed case goes to the earlier of two blocks, or to nobody, and a holiday is closed"
    with scenarios {
  var files = headers
  files.rooms += room_x
  files.blocks += """
    Bell,X,Mon,1 3 last,10:00,12:00,,
    Amin,X,Mon,,08:00,10:00,,
    """
  files.holidays += "2026-11-16"
  files.cases += """
    X,2026-11-02,09:40,10:20,
    X,2026-11-16,08:00,09:00,Amin
    X,2026-11-23,10:00,11:00,
    X,2026-11-30,10:00,11:00,
    """
  expected = """
    Laser room block use, 2026-11-02 to 2026-11-30

    Scores
    Surgeon  2026-11  Overall
    Amin        4.1%     4.1%
    Bell       25.0%    25.0%

    Surgeons' minutes
    Surgeon  Allocated  Used  Turnover  Unused  Released  Calibration  Spillover
    Amin           480    20         0     460         0            0         80
    Bell           240    60         0     180         0            0          0

    Rooms' minutes (calibration is part of idle)
    Room   Open  In block  Spillover  Turnover   Idle  (Calibration)  After hours
    X     2,400        80         80         0  2,240              0           60

    Recommendations
    Surgeon  Room  Block                             Advice
    Amin     X     Mon 08:00-10:00                   too few sessions to judge (4)
    Bell     X     Mon (1st, 3rd, last) 10:00-12:00  too few sessions to judge (2)
    """
  expect_output(files, "", expected)
}

test "of several bad records, the first room's is named, and its cases before its releases"
    with scenarios {
  var files = headers
  files.rooms += """
    YAG,Mon,,08:00,18:00,,
    Excimer,Mon,,08:00,18:00,,
    """
  files.blocks += """
    Bell,Excimer,Mon,,07:00,12:00,,
    Amin,YAG,Mon,,08:00,12:00,,
    """
  files.cases += """
    Excimer,2026-12-07,08:00,09:00,Bell
    yag,2026-12-14,08:59,09:30,Amin
    yag,2026-12-14,08:00,09:00,Amin
    """
  files.releases += "Amin,YAG,2026-12-14,13:00,14:00,2026-11-02"
  expect_refusal(
    files,
    each("", "--plan"),
    "YAG, 2026-12-14: the cases 08:00-09:00 and 08:59-09:30 overlap",
  )
}
