import ./clinic { Calibration }
import ./test_support/helpers { during, monday_clinic, on, release, visit }
import ./timetable { Obstacles }
import ./trims { TrimRule }

const two_of_three = Policy { trims: TrimRule { required: 2, lookback: 3 } }
const last_monday = on("2026-12-28")

// Amin holds 08:00-12:00, and has twice worked from 09:00 to 13:00.
fn late_clinic() -> Clinic {
  visits = ["2026-12-21", "2026-12-28"].map(date => visit("Amin", date, "09:00-13:00"))
  Clinic { ..monday_clinic(), visits }
}

test "a block that's always an hour late moves, on each coming date" {
  clinic = Clinic { ..late_clinic(), holidays: [on("2027-05-31")] }
  plan = make_plan(clinic, last_monday, two_of_three)
  amin = plan.blocks[0]
  expect amin.kept == during("09:00-12:00")
  expect amin.needs == during("09:00-13:00") and amin.planned == amin.needs
  expect amin.coming_dates.first() == on("2027-01-04")
  expect amin.coming_dates.last() == on("2027-12-27")
  expect plan.minutes_freed() == 51 * 60 and plan.minutes_added() == 51 * 60
}

test "a block that begins on the 364th day is in the way, and one on the 365th isn't" {
  var clinic = late_clinic()
  var bell = Block { ..clinic.blocks[0], surgeon: "Bell", span: during("12:30-14:00") }
  bell.when.first = on("2027-12-27")
  clinic.blocks.push(bell)
  expect make_plan(clinic, last_monday, two_of_three).blocks[0].planned == during("09:00-12:30")

  clinic.blocks[1].when.first = on("2028-01-03")
  expect make_plan(clinic, on("2027-01-03"), two_of_three).blocks[0].planned
    == during("09:00-13:00")
}

test "a block with no coming date gains nothing, and nothing stops it" {
  var clinic = late_clinic()
  clinic.openings[0].span = during(each("08:00-12:00", "08:00-17:00"))
  clinic.blocks[0].when.last = on("2027-01-03")
  plan = make_plan(clinic, last_monday, two_of_three)
  amin = plan.blocks[0]
  expect amin.needs == during("09:00-13:00") and amin.planned == during("09:00-12:00")
  expect amin.stopped_by == Obstacles {}
  expect plan.minutes_freed() == 0 and plan.minutes_added() == 0
}

test "a clash that's still to come isn't refused, and both blocks keep their hours" {
  var clinic = late_clinic()
  var bell = Block { ..clinic.blocks[0], surgeon: "Bell", span: during("11:00-18:00") }
  bell.when.first = on("2027-03-01")
  clinic.blocks.push(bell)
  plan = make_plan(clinic, last_monday, two_of_three)
  expect plan.blocks[0].planned == during("09:00-12:00") and plan.blocks[1].planned == bell.span
}

test "a session with no list takes a place in the lookback, unless it's passed over" {
  var clinic = late_clinic()
  clinic.visits.push(visit("Bell", "2027-01-11", "16:00-17:00"))
  through = on("2027-01-11")
  policy = Policy { trims: TrimRule { required: 2, lookback: 2 } }
  clinic.releases.push(release("Amin", "2027-01-04", "08:00-12:00", "2026-12-01"))
  expect make_plan(clinic, through, policy).blocks[0].needs == during("09:00-12:00")

  clinic.calibrations.push(Calibration { room: "Excimer", date: through, span: span.whole_day })
  expect make_plan(clinic, through, policy).blocks[0].needs == during("09:00-13:00")
}

test "a passed-over session's list shows no need, but keeps its cases from a later list" {
  var clinic = late_clinic()
  clinic.blocks.push(Block { ..clinic.blocks[0], surgeon: "Bell", span: during("14:00-16:00") })
  for date in ["2026-12-21", "2026-12-28"] {
    clinic.visits += [visit(none, date, "13:10-13:50"), visit(none, date, "14:00-16:00")]
    clinic.releases.push(release("Amin", date, "08:00-12:00", "2026-12-01"))
  }

  plan = make_plan(clinic, last_monday, two_of_three)
  expect plan.blocks.size == 2 and plan.blocks.all(entry => entry.needs == entry.block.span)
}

test "the coming dates stop where the calendar does" {
  clinic = Clinic { ..monday_clinic(), visits: [visit("Amin", "9999-12-20", "08:00-12:00")] }
  expect make_plan(clinic, on("9999-12-20")).blocks[0].coming_dates == [on("9999-12-27")]
  expect make_plan(clinic, on("9999-12-31")).blocks[0].coming_dates.is_empty()
}

test "a changeover holds back growth, but frees only what the advice takes" {
  (bell_hours, planned, added) =
    each(("13:00-14:00", "09:00-12:30", 30), ("12:00-14:00", "09:00-12:00", 0))
  var clinic = late_clinic()
  var bell = Block { ..clinic.blocks[0], surgeon: "Bell", span: during(bell_hours) }
  bell.when.first = on("2027-03-01")
  clinic.blocks.push(bell)
  plan = make_plan(clinic, last_monday, Policy { ..two_of_three, changeover: 30 })
  amin = plan.blocks[0]
  expect amin.needs == during("09:00-13:00") and amin.planned == during(planned)
  expect amin.stopped_by == Obstacles { surgeons: ["Bell"] }
  expect plan.minutes_freed() == 52 * 60 and plan.minutes_added() == 52 * added
}
