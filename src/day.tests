import ./span { minutes_per_day }
import ./test_support/helpers { case, during, open_day, session }

fn two_blocks(cases: [Case]) -> RoomDay {
  open_day([session("Bell", "12:00-16:00"), session("Amin", "08:00-12:00")], cases)
}

// Lists the stretches of the day that went to an activity.
fn RoomDay.stretches(self, activity: Activity) -> Text {
  var spans = List<Span>()
  for minute in 0..minutes_per_day {
    if @activity(minute) != activity { continue }
    if edit spans.last() is some(last) and last.end == minute {
      last.end = minute + 1
    } else {
      spans.push(Span { start: minute, end: minute + 1 })
    }
  }

  spans.map(span => "{span}").join(" ")
}

test "a case that overruns its block spills over" {
  overrun = case("Amin", "11:50-12:15")
  day = two_blocks([overrun])
  expect day.stretches(:in_block) == "11:50-12:00"
  expect day.stretches(:spillover) == "12:00-12:15"
  expect day.spillover_of(overrun) == 15
}

test "turnover is the gap between cases, up to the allowance" {
  day = two_blocks([
    case("Amin", "10:00-10:20"),
    case("Amin", "08:30-08:50"),
    case("Amin", "08:54-09:10"),
    case("Amin", "10:20-10:30"),
  ])
  expect day.stretches(:turnover) == "08:50-08:54 09:10-09:20"
}

test "there's no turnover between two surgeons, or outside the surgeon's block" {
  day = two_blocks([case("Amin", "11:30-11:50"), case("Bell", "11:55-12:20")])
  expect day.stretches(:turnover) == ""
  overrun = two_blocks([
    case("Amin", "11:30-11:57"),
    case("Amin", "12:05-12:20"),
    case("Amin", "12:25-12:40"),
  ])
  expect overrun.stretches(:turnover) == "11:57-12:00"
}

test "a case with no surgeon goes to the block that it overlaps most, or the earlier of two" {
  expect two_blocks([case(none, "11:55-12:15")]).cases[0].surgeon == "Bell"
  expect two_blocks([case(none, "11:50-12:10")]).cases[0].surgeon == "Amin"
  outside = two_blocks([case(none, "16:00-16:20"), case(none, "16:25-16:40")])
  expect outside.cases[0].surgeon is none
  expect outside.stretches(:spillover) == "16:00-16:20 16:25-16:40"
  expect outside.stretches(:turnover) == ""
}

test "a room can't hold two cases or two blocks at once" {
  expect two_blocks([
    case("Amin", "09:10-09:15"),
    case("Bell", "09:00-09:30"),
  ]) fails :cases_overlap(_, _)
  expect two_blocks([
    case("Amin", "09:00-09:30"),
    case("Amin", "09:00-09:30"),
  ]) fails :cases_overlap(_, _)
  expect open_day(
    [session("Amin", "08:00-12:01"), session("Bell", "12:00-16:00")],
    [],
  ) fails :sessions_overlap(_, _)
}

test "a block has to be within opening hours" {
  expect open_day([session("Amin", "07:59-12:00")], []) fails :session_while_closed(_)
  with_lunch = [during("08:00-12:00"), during("13:00-17:00")]
  expect RoomDay(with_lunch, [session("Amin", "11:00-14:00")], [], 10) fails :session_while_closed(
    _
  )
}
