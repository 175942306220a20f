// Gives each surgeon and each room one spelling, since the report compares names exactly.
import ./clinic { Block, Calibration, Clinic, Opening, Release, Visit }
import ./names { Spellings, key_of }
import ./report { Period }

spec fn is_same_name(a: Str, b: Str) -> Bool { key_of(a) == key_of(b) }

spec fn is_same_opening(now: Opening, was: Opening) -> Bool {
  now == Opening { ..was, room: now.room } and is_same_name(now.room, was.room)
}

spec fn is_same_block(now: Block, was: Block) -> Bool {
  now == Block { ..was, room: now.room, surgeon: now.surgeon }
    and is_same_name(now.room, was.room)
    and is_same_name(now.surgeon, was.surgeon)
}

spec fn is_same_case(now: Visit, was: Visit) -> Bool {
  now == Visit { ..was, room: now.room, surgeon: now.surgeon }
    and is_same_name(now.room, was.room)
    and now.surgeon.map(name => key_of(name)) == was.surgeon.map(name => key_of(name))
}

spec fn is_same_calibration(now: Calibration, was: Calibration) -> Bool {
  now == Calibration { ..was, room: now.room } and is_same_name(now.room, was.room)
}

spec fn is_same_release(now: Release, was: Release) -> Bool {
  now == Release { ..was, room: now.room, surgeon: now.surgeon }
    and is_same_name(now.room, was.room)
    and is_same_name(now.surgeon, was.surgeon)
}

spec fn names_room(clinic: Clinic, name: Str) -> Bool {
  (any opening in clinic.openings { opening.room == name })
    or (any block in clinic.blocks { block.room == name })
    or (any visit in clinic.visits { visit.room == name })
    or (any calibration in clinic.calibrations { calibration.room == name })
    or any release in clinic.releases { release.room == name }
}

spec fn holds_a_block(clinic: Clinic, name: Str) -> Bool {
  any block in clinic.blocks { block.surgeon == name }
}

spec fn is_in_report(clinic: Clinic, asked: Period, name: Str) -> Bool {
  holds_a_block(clinic, name)
    or any visit in clinic.visits { asked.has(visit.date) and visit.surgeon == name }
}

// A guest, who is a surgeon with no block, is spelled as the first of their cases within `asked`
// has it. The reader can't settle this. It doesn't know which months will be asked for, and a
// caller may change any name afterward.
pub fn respelled(take clinic: Clinic, asked: Period) -> Clinic {
  // Nothing changes but spellings, so no record passes to another surgeon or room.
  spec given = old clinic
  claim result.holidays == given.holidays
  claim result.openings.size == given.openings.size
    and every at, was in given.openings { is_same_opening(result.openings[at], was) }
  claim result.blocks.size == given.blocks.size
    and every at, was in given.blocks { is_same_block(result.blocks[at], was) }
  claim result.visits.size == given.visits.size
    and every at, was in given.visits { is_same_case(result.visits[at], was) }
  claim result.calibrations.size == given.calibrations.size
    and every at, was in given.calibrations { is_same_calibration(result.calibrations[at], was) }
  claim result.releases.size == given.releases.size
    and every at, was in given.releases { is_same_release(result.releases[at], was) }

  // No room that has opening hours, and no surgeon in the report, is taken for two.
  claim every opening in result.openings {
    every name: Text {
      if names_room(result, name) and is_same_name(name, opening.room) { name == opening.room }
    }
  }

  claim every a: Text {
    every b: Text {
      if is_same_name(a, b) and is_in_report(result, asked, a) and is_in_report(result, asked, b) {
        a == b
      }
    }
  }

  claim every release in result.releases {
    every block in result.blocks {
      if is_same_name(release.surgeon, block.surgeon) { release.surgeon == block.surgeon }
    }
  }

  var rooms = Spellings(), surgeons = Spellings()
  for at, edit opening in clinic.openings {
    invariant every done in clinic.openings[..at] { rooms.is_usual(done.room) }

    opening.room = rooms.usual(opening.room)
  }

  for at, edit block in clinic.blocks {
    invariant every done in clinic.blocks[..at] {
      rooms.agrees_with(done.room) and surgeons.is_usual(done.surgeon)
    }

    block.room = rooms.usual_if_known(block.room)
    block.surgeon = surgeons.usual(block.surgeon)
  }

  for at, edit release in clinic.releases {
    invariant every done in clinic.releases[..at] { rooms.agrees_with(done.room) }

    release.room = rooms.usual_if_known(release.room)
    release.surgeon = surgeons.usual_if_known(release.surgeon)
  }

  for at, edit visit in clinic.visits {
    invariant every block in clinic.blocks { surgeons.is_usual(block.surgeon) }
    invariant every done in clinic.visits[..at] {
      rooms.agrees_with(done.room)
        and if asked.has(done.date) and done.surgeon is some(name) { surgeons.is_usual(name) }
    }

    visit.room = rooms.usual_if_known(visit.room)
    if asked.has(visit.date) and visit.surgeon is some(name) {
      visit.surgeon = surgeons.usual(name)
    }
  }

  for at, edit calibration in clinic.calibrations {
    invariant every done in clinic.calibrations[..at] { rooms.agrees_with(done.room) }

    calibration.room = rooms.usual_if_known(calibration.room)
  }

  prove every name: Text {
    if names_room(clinic, name) { rooms.agrees_with(name) }
  }

  clinic
}
