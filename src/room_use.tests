import ./test_support/helpers { case, during, open_day, session }

test "open minutes go to one category each, and the rest of a late case is after hours" {
  day = open_day(
    [session("Amin", "08:00-12:00")],
    [case("Amin", "08:30-09:00"), case("Amin", "09:30-10:00"), case("Amin", "16:45-17:20")],
  )
  var room = RoomUse()

  // The first 10 minutes of this calibration are turnover, and the last 5 are in a case.
  room.add_day(day, [during("09:00-09:35")])
  expect room == RoomUse {
    open: 540,
    in_block: 60,
    spillover: 15,
    turnover: 20,
    idle: 445,
    calibration: 20,
    after_hours: 20,
  }
}

test "opening hours that overlap are counted once, and days add up" {
  day = RoomDay([during("08:00-12:00"), during("11:00-13:00"), during("23:00-24:00")], [], [], 10)
  var room = RoomUse()
  room.add_day(day, [during("06:00-08:10"), during("08:05-08:15")])
  room.add_day(day, [])
  expect room == RoomUse { open: 720, idle: 720, calibration: 15 }
}
