import ./clinic { Clinic, Opening }
import ./recurrence { Recurrence }
import ./test_support/helpers { during, monday_clinic, on }

const mondays: List<Date> = [on("2027-01-04"), on("2027-01-11")]

fn asking(surgeon: Str, kept: Str, needs: Str, dates: [Date] = mondays) -> PlannedBlock {
  PlannedBlock {
    block: Block { ..monday_clinic().blocks[0], surgeon, span: during(kept) },
    coming_dates: dates,
    kept: during(kept),
    needs: during(needs),
    planned: during(kept),
  }
}

// Returns each block's planned hours and obstacles. The usual room is open from 08:00 to 17:00.
fn served(
  take blocks: List<PlannedBlock>,
  clinic: Clinic = monday_clinic(),
  changeover: Minute = 0,
) -> List<Text> {
  share_out(edit blocks, Rules(clinic.rooms()[0], mondays, 15, changeover, proof_only(clinic)))
  blocks.map(entry => {
    var words: List<Text> = ["{entry.planned else panic("none is dropped")}"]
    if entry.stopped_by.is_closed { words.push("closed") }
    (words + entry.stopped_by.surgeons).join(" ")
  })
}

test "a block gets what it needs, in whole steps, while the room is open" {
  expect served([asking("Amin", "09:00-12:00", "08:00-17:00")]) == ["08:00-17:00"]
  expect served([asking("Amin", "09:14-12:01", "07:59-17:01")]) == ["08:14-16:46 closed"]
}

test "a step may lie across two openings, but the room has to be open on every date" {
  var clinic = monday_clinic()
  when = Recurrence { weekday: :monday, last: mondays[0] }
  clinic.openings.push(Opening { room: "Excimer", when, span: during("17:00-18:00") })
  expect served([asking("Amin", "16:00-16:50", "16:00-17:05", mondays[..1])], clinic)
    == ["16:00-17:05"]
  expect served([asking("Amin", "16:00-16:50", "16:00-17:05")], clinic) == ["16:00-16:50 closed"]
}

test "ends are served before starts, whatever the order of the rows" {
  expect served([
    asking("Bell", "11:00-12:00", "10:00-12:00"),
    asking("Amin", "08:00-10:00", "08:00-10:30"),
  ]) == ["10:30-12:00 Amin", "08:00-10:30"]
}

test "of two blocks that already clash, the first row is served first" {
  expect served([
    asking("Bell", "09:00-10:00", "08:45-10:15"),
    asking("Amin", "09:00-10:00", "08:00-11:00"),
  ]) == ["08:45-10:15", "09:00-10:00 Bell"]
}

test "a block is only in the way on a date that both have, and may be the surgeon's own" {
  early = asking("Amin", "08:00-10:00", "08:00-11:00", mondays[..1])
  expect served([early, asking("Amin", "10:29-10:30", "10:29-10:30")])[0] == "08:00-10:15 Amin"
  expect served([early, asking("Amin", "10:29-10:30", "10:29-10:30", mondays[1..])])[0]
    == "08:00-11:00"
}

test "the surgeons in the way are named once each, in order, by their final hours" {
  expect served([
    asking("Amin", "10:00-11:00", "09:00-12:00"),
    asking("Evans", "09:00-10:00", "09:00-10:00"),
    asking("Evans", "11:00-12:00", "11:00-12:00", mondays[..1]),
    asking("de Silva", "11:15-12:00", "11:00-12:00", mondays[1..]),
  ])[0] == "10:00-11:00 de Silva Evans"
}

test "an end stops in whole steps, and exactly the changeover is enough" {
  (changeover, expected) = each(
    (0, "08:00-13:00"),
    (1, "08:00-12:45 Bell"),
    (15, "08:00-12:45 Bell"),
    (16, "08:00-12:30 Bell"),
    (1440, "08:00-12:00 Bell"),
  )
  amin = asking("Amin", "08:00-12:00", "08:00-13:00")
  bell = asking("Bell", "13:00-16:00", "13:00-16:00")
  expect served([amin, bell], changeover: changeover) == [expected, "13:00-16:00"]
}

test "a start leaves the changeover after a colleague's new end" {
  (changeover, expected) =
    each((0, "10:30-12:00"), (15, "10:45-12:00 Amin"), (16, "11:00-12:00 Amin"))
  bell = asking("Bell", "11:00-12:00", "10:30-12:00")
  amin = asking("Amin", "08:00-10:00", "08:00-10:30")
  expect served([bell, amin], changeover: changeover) == [expected, "08:00-10:30"]
}

test "blocks that are already too close keep their hours, and may grow apart" {
  amin = asking("Amin", "09:00-12:00", "08:00-12:00")
  bell = asking("Bell", "12:00-13:00", "12:00-14:00")
  expect served([amin, bell], changeover: each(15, 1440)) == ["08:00-12:00", "12:00-14:00"]
}

test "an end gives up only what it would gain, even if that leaves less than the changeover" {
  amin = asking("Amin", "08:00-12:00", "08:00-12:15")
  bell = asking("Bell", "12:20-13:00", "12:20-13:00")
  expect served([amin, bell], changeover: 30) == ["08:00-12:00 Bell", "12:20-13:00"]
}

test "a surgeon's own block, other dates, opening and closing need no changeover" {
  early = asking("Amin", "09:00-10:00", "08:00-11:00", mondays[..1])
  late = each(
    asking("Amin", "11:00-16:00", "11:00-17:00"),
    asking("Bell", "11:00-16:00", "11:00-17:00", mondays[1..]),
  )
  expect served([early, late], changeover: 60) == ["08:00-11:00", "11:00-17:00"]
}

test "a surgeon's own block in between doesn't excuse the changeover, and isn't named for it" {
  expect served(
    [
      asking("Amin", "08:00-10:00", "08:00-10:30"),
      asking("Amin", "10:30-10:45", "10:30-10:45"),
      asking("Bell", "10:45-12:00", "10:45-12:00"),
    ],
    changeover: 30,
  )[0] == "08:00-10:15 Bell"
}

test "a colleague is named if their final hours are just beyond a refused step, not behind it" {
  expect served(
    [
      asking("Cho", "09:00-10:00", "09:00-10:00"),
      asking("Amin", "10:00-10:15", "10:00-10:30"),
      asking("Amin", "10:15-10:20", "10:15-10:20"),
      asking("Bell", "11:00-12:00", "10:45-12:00"),
    ],
    changeover: 25,
  )[1] == "10:00-10:15 Amin Bell"
}
