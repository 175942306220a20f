import ./clinic { Clinic, Opening }
import ./helpers { during, monday_clinic, on }
import ./recurrence { Recurrence }

const mondays: List<Date> = [on("2027-01-04"), on("2027-01-11")]

fn asking(surgeon: Str, kept: Str, needs: Str, dates: [Date] = mondays) -> PlannedBlock {
  PlannedBlock {
    block: Block { ..monday_clinic().blocks[0], surgeon, span: during(kept) },
    coming_dates: dates,
    kept: during(kept),
    needs: during(needs),
    planned: during(kept),
  }
}

// Returns each block's planned hours and obstacles. The usual room is open from 08:00 to 17:00.
fn served(take blocks: List<PlannedBlock>, clinic: Clinic = monday_clinic()) -> List<Text> {
  room = clinic.rooms()[0]
  share_out(edit blocks, Map.of(mondays, date => (date, room.hours(date))), 15)
  blocks.map(entry => {
    var words: List<Text> = ["{entry.planned else panic("none is dropped")}"]
    if entry.stopped_by.is_closed { words.push("closed") }
    (words + entry.stopped_by.surgeons).join(" ")
  })
}

test "a block gets what it needs, in whole steps, while the room is open" {
  expect served([asking("Amin", "09:00-12:00", "08:00-17:00")]) == ["08:00-17:00"]
  expect served([asking("Amin", "09:14-12:01", "07:59-17:01")]) == ["08:14-16:46 closed"]
}

test "a step may lie across two openings, but the room has to be open on every date" {
  var clinic = monday_clinic()
  when = Recurrence { weekday: :monday, last: mondays[0] }
  clinic.openings.push(Opening { room: "Excimer", when, span: during("17:00-18:00") })
  expect served([asking("Amin", "16:00-16:50", "16:00-17:05", mondays[..1])], clinic)
    == ["16:00-17:05"]
  expect served([asking("Amin", "16:00-16:50", "16:00-17:05")], clinic) == ["16:00-16:50 closed"]
}

test "ends are served before starts, whatever the order of the rows" {
  expect served([
    asking("Bell", "11:00-12:00", "10:00-12:00"),
    asking("Amin", "08:00-10:00", "08:00-10:30"),
  ]) == ["10:30-12:00 Amin", "08:00-10:30"]
}

test "of two blocks that already clash, the first row is served first" {
  expect served([
    asking("Bell", "09:00-10:00", "08:45-10:15"),
    asking("Amin", "09:00-10:00", "08:00-11:00"),
  ]) == ["08:45-10:15", "09:00-10:00 Bell"]
}

test "a block is only in the way on a date that both have, and may be the surgeon's own" {
  early = asking("Amin", "08:00-10:00", "08:00-11:00", mondays[..1])
  expect served([early, asking("Amin", "10:29-10:30", "10:29-10:30")])[0] == "08:00-10:15 Amin"
  expect served([early, asking("Amin", "10:29-10:30", "10:29-10:30", mondays[1..])])[0]
    == "08:00-11:00"
}

test "the surgeons in the way are named once each, in order, by their final hours" {
  expect served([
    asking("Amin", "10:00-11:00", "09:00-12:00"),
    asking("Evans", "09:00-10:00", "09:00-10:00"),
    asking("Evans", "11:00-12:00", "11:00-12:00", mondays[..1]),
    asking("de Silva", "11:15-12:00", "11:00-12:00", mondays[1..]),
  ])[0] == "10:00-11:00 de Silva Evans"
}
