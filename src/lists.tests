import ./test_support/helpers { case, open_day, session }

// Returns each session's reach, with a gap of 20 minutes.
fn reached(sessions: [Session], cases: [Case]) -> List<Text> {
  found = reaches(open_day(sessions, cases), 20)
  sessions.map(held => if found.get(held) is some(reach) { "{reach}" } else { "no list" })
}

fn amin_reached(cases: [Case]) -> Text { reached([session("Amin", "10:00-12:00")], cases)[0] }

test "a session has no list unless one of its surgeon's cases overlaps it" {
  beside = [case("Amin", "09:00-10:00"), case("Bell", "10:00-12:00"), case("Amin", "12:00-13:00")]
  expect amin_reached(beside) == "no list"
  expect amin_reached([case(none, "11:59-13:00")]) == "11:59-13:00"
}

test "inside the session, neither a long wait nor a colleague's case breaks a list" {
  cases = [case("Amin", "09:50-10:10"), case("Bell", "11:00-11:10"), case(none, "11:50-12:10")]
  expect amin_reached(cases) == "09:50-12:10"
}

test "cases join at both ends until a wait is longer than the gap, even after hours" {
  cases = [
    case("Amin", "07:00-07:09"),
    case(none, "07:30-09:00"),
    case("Amin", "09:20-09:40"),
    case("Amin", "10:00-11:50"),
    case(none, "12:10-12:30"),
    case("Amin", "12:50-13:00"),
    case("Amin", "13:21-14:00"),
  ]
  expect amin_reached(cases) == "07:30-13:00"
}

test "a list doesn't skip over a colleague's case" {
  cases = [
    case("Amin", "09:00-09:55"),
    case("Bell", "09:55-10:00"),
    case("Amin", "10:00-12:00"),
    case("Bell", "12:00-12:05"),
    case("Amin", "12:05-13:00"),
  ]
  expect amin_reached(cases) == "10:00-12:00"
}

test "nobody's case between two sessions goes to the earlier list, if that reaches it" {
  sessions = [session("Bell", "11:00-12:00"), session("Amin", "08:00-10:00")]
  later: List<Case> = [case(none, "10:10-10:50"), case(none, "11:00-12:00")]
  expect reached(sessions, later + [case(none, "08:00-09:50")]) == ["11:00-12:00", "08:00-10:50"]
  expect reached(sessions, later + [case(none, "08:00-09:49")]) == ["10:10-12:00", "08:00-09:49"]
}

test "a list runs through a colleague's session, but not into its surgeon's other one" {
  sessions = [
    session("Amin", "08:00-09:00"),
    session("Bell", "09:30-10:00"),
    session("Amin", "11:00-12:00"),
  ]
  expect reached(sessions, [case("Amin", "07:30-12:30")])
    == ["07:30-11:00", "no list", "09:00-12:30"]
}

test "an unnamed case that's mostly in a colleague's session is in the colleague's list" {
  sessions = [session("Amin", "08:00-10:00"), session("Bell", "10:00-12:00")]
  expect reached(sessions, [case(none, "08:00-09:45"), case(none, "09:50-10:30")])
    == ["08:00-09:45", "09:50-10:30"]
}
