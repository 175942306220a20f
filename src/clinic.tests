import ./test_support/helpers { case, during, monday_clinic, on, release, session, visit }

fn room_of(clinic: Clinic) -> Room { clinic.rooms()[0] }

test "a day has its own hours, sessions and cases" {
  room = room_of(Clinic {
    ..monday_clinic(),
    visits: [visit(none, "2026-03-02", "09:00-09:20"), visit("Bell", "2026-03-03", "10:00-10:20")],
  })

  monday = room.day(on("2026-03-02"), 10)
  expect monday.hours == [during("08:00-17:00")]
  expect monday.sessions == [session("Amin", "08:00-12:00")]
  expect monday.cases == [case("Amin", "09:00-09:20")]

  tuesday = room.day(on("2026-03-03"), 10)
  expect tuesday.hours.is_empty() and tuesday.sessions.is_empty()
  expect tuesday.cases == [case("Bell", "10:00-10:20")]
}

test "a holiday closes the room and cancels its sessions, even one that was released" {
  room = room_of(Clinic {
    ..monday_clinic(),
    holidays: [on("2026-03-02")],
    releases: [release("Amin", "2026-03-02", "08:00-12:00", "2026-01-05")],
  })

  holiday = room.day(on("2026-03-02"), 10)
  expect holiday.hours.is_empty() and holiday.sessions.is_empty()
  expect room.excuses(on("2026-03-02"), 7).notices.size == 1
}

test "notice is counted in calendar days" {
  room = room_of(Clinic {
    ..monday_clinic(),
    releases: [release("Amin", "2026-03-02", "11:00-13:00", "2026-02-23")],
  })

  expect room.excuses(on("2026-03-02"), 7).notices
    == [Notice { surgeon: "Amin", span: during("11:00-13:00"), days_ahead: 7 }]
  expect room.excuses(on("2026-03-09"), 7).notices.is_empty()
}

test "a release of time that the surgeon doesn't hold is refused" {
  mistaken = each(
    release("Bell", "2026-03-02", "08:00-12:00", "2026-01-05"),
    release("Amin", "2026-03-03", "08:00-12:00", "2026-01-05"),
    release("Amin", "2026-03-02", "12:00-13:00", "2026-01-05"),
  )
  room = room_of(Clinic { ..monday_clinic(), releases: [mistaken] })
  expect room.excuses(mistaken.date, 7) fails :nothing_to_release(_)
}

test "a record for a room with no hours is refused" {
  known = monday_clinic()
  clinic = each(
    Clinic { ..known, blocks: [Block { ..known.blocks[0], room: "YAG" }] },
    Clinic { ..known, visits: [Visit { ..visit(none, "2026-03-02", "09:00-09:20"), room: "YAG" }] },
    Clinic {
      ..known,
      calibrations: [
        Calibration { room: "YAG", date: on("2026-03-02"), span: during("08:00-08:30") },
      ],
    },
    Clinic {
      ..known,
      releases: [
        Release { ..release("Amin", "2026-03-02", "08:00-12:00", "2026-01-05"), room: "YAG" },
      ],
    },
  )
  expect clinic.rooms() fails :unknown_room("YAG")
}

test "a clash says where and when it is" {
  room = room_of(Clinic {
    ..monday_clinic(),
    visits: [visit(none, "2026-03-02", "09:10-09:30"), visit(none, "2026-03-02", "09:00-09:20")],
  })

  var message = ""
  _ = room.day(on("2026-03-02"), 10) catch e { message = "{e}" }
  expect message == "Excimer, 2026-03-02: the cases 09:00-09:20 and 09:10-09:30 overlap"
}
