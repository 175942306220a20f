import ./test_support/helpers { case, during, open_day, session }

fn notice(surgeon: Str, span: Str, days_ahead: Int) -> Notice {
  Notice { surgeon, span: during(span), days_ahead }
}

// Amin has 08:00-12:00, and uses 110 minutes and 10 of turnover. Bell has a case in the last hour.
fn morning(calibrations: [Span] = [], notices: [Notice] = []) -> BlockUse {
  block = session("Amin", "08:00-12:00")
  day = open_day(
    [block],
    [case("Amin", "08:00-09:00"), case("Amin", "09:30-10:20"), case("Bell", "11:00-11:30")],
  )
  BlockUse.of_session(day, block, Excuses { calibrations, notices, days_required: 7 })
}

test "the score is use and turnover over the minutes that count" {
  expect morning() == BlockUse { used: 110, turnover: 10, unused: 120 }
  expect morning().score() == 50.0
}

test "time released with enough notice is left out, even if another surgeon uses it" {
  use = morning(notices: [notice("Amin", "11:00-13:00", 7)])
  expect use == BlockUse { used: 110, turnover: 10, released: 60, unused: 60 }
  expect use.score() == 66.6
}

test "a late notice, or another surgeon's, changes nothing" {
  expect morning(notices: [notice("Amin", "11:00-12:00", each(6, 0, -1))]) == morning()
  expect morning(notices: [notice("Bell", "11:00-12:00", 30)]) == morning()
}

test "calibrating between cases, or working in released time, loses no credit" {
  expect morning(calibrations: [during("09:00-09:10")]) == morning()
  expect morning(notices: [notice("Amin", "08:00-09:10", 7)]) == morning()
}

test "a minute that's excused twice is left out once" {
  twice = notice("Amin", "10:30-11:00", 7)
  expect morning([during("10:20-10:40")], [twice, twice])
    == BlockUse { used: 110, turnover: 10, calibration: 20, released: 20, unused: 80 }
}

expect BlockUse { released: 240 }.score() is none
expect BlockUse { unused: 240 }.score() == 0.0
expect BlockUse { used: 99_999, unused: 1 }.score() == 99.9
