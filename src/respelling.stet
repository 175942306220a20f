// Gives each surgeon and each room one spelling, since the report compares names exactly.
//
// This is done twice. `after_reading` lets a caller of `read_clinic` find a room's or a surgeon's
// records with `==`. That's too early to be final, since the caller may then edit any name or build
// a clinic by hand, and nobody has said which months to cover. So `before_reporting` has the last
// word. The two differ only over guests, who are the surgeons with no block.
import ./clinic { Block, Calibration, Clinic, Opening, Release, Visit }
import ./names { Spellings, key_of }
import ./report { Period }

spec fn is_same_name(a: Str, b: Str) -> Bool { key_of(a) == key_of(b) }

spec fn is_same_opening(now: Opening, was: Opening) -> Bool {
  now == Opening { ..was, room: now.room } and is_same_name(now.room, was.room)
}

spec fn is_same_block(now: Block, was: Block) -> Bool {
  now == Block { ..was, room: now.room, surgeon: now.surgeon }
    and is_same_name(now.room, was.room)
    and is_same_name(now.surgeon, was.surgeon)
}

spec fn is_same_visit(now: Visit, was: Visit) -> Bool {
  now == Visit { ..was, room: now.room, surgeon: now.surgeon }
    and is_same_name(now.room, was.room)
    and now.surgeon.map(name => key_of(name)) == was.surgeon.map(name => key_of(name))
}

spec fn is_same_calibration(now: Calibration, was: Calibration) -> Bool {
  now == Calibration { ..was, room: now.room } and is_same_name(now.room, was.room)
}

spec fn is_same_release(now: Release, was: Release) -> Bool {
  now == Release { ..was, room: now.room, surgeon: now.surgeon }
    and is_same_name(now.room, was.room)
    and is_same_name(now.surgeon, was.surgeon)
}

// If so, no record has been lost, or has passed to another surgeon or room.
spec fn differs_only_in_spelling(now: Clinic, given: Clinic) -> Bool {
  now.holidays == given.holidays
    and now.openings.size == given.openings.size
    and (every at, was in given.openings { is_same_opening(now.openings[at], was) })
    and now.blocks.size == given.blocks.size
    and (every at, was in given.blocks { is_same_block(now.blocks[at], was) })
    and now.visits.size == given.visits.size
    and (every at, was in given.visits { is_same_visit(now.visits[at], was) })
    and now.calibrations.size == given.calibrations.size
    and (every at, was in given.calibrations { is_same_calibration(now.calibrations[at], was) })
    and now.releases.size == given.releases.size
    and every at, was in given.releases { is_same_release(now.releases[at], was) }
}

spec fn names_room(clinic: Clinic, name: Str) -> Bool {
  (any opening in clinic.openings { opening.room == name })
    or (any block in clinic.blocks { block.room == name })
    or (any visit in clinic.visits { visit.room == name })
    or (any calibration in clinic.calibrations { calibration.room == name })
    or any release in clinic.releases { release.room == name }
}

spec fn holds_a_block(clinic: Clinic, name: Str) -> Bool {
  any block in clinic.blocks { block.surgeon == name }
}

spec fn is_in_report(clinic: Clinic, asked: Period, name: Str) -> Bool {
  holds_a_block(clinic, name)
    or any visit in clinic.visits { asked.has(visit.date) and visit.surgeon == name }
}

// A guest's cases stay as they're written, so that one outside the months asked for has no say in
// how the name is printed. A guest's release gets the first spelling, which its refusal shows.
pub fn after_reading(take clinic: Clinic) -> Clinic {
  claim differs_only_in_spelling(result, old clinic)

  spell_rooms(edit clinic)
  var surgeons = spell_holders(edit clinic.blocks)
  holders = Set.of(clinic.blocks.map(block => block.surgeon))
  for edit visit in clinic.visits {
    first = surgeons.usual(visit.surgeon else continue)
    if holders.has(first) { visit.surgeon = first }
  }

  for edit release in clinic.releases { surgeons.respell(edit release.surgeon) }

  clinic
}

// A guest is spelled as the first of their cases within `asked` has it.
pub fn before_reporting(take clinic: Clinic, asked: Period) -> Clinic {
  claim differs_only_in_spelling(result, old clinic)

  // No room that has opening hours, and no surgeon in the report, is taken for two.
  claim every opening in result.openings {
    every name: Text {
      if names_room(result, name) and is_same_name(name, opening.room) { name == opening.room }
    }
  }

  claim every a: Text {
    every b: Text {
      if is_same_name(a, b) and is_in_report(result, asked, a) and is_in_report(result, asked, b) {
        a == b
      }
    }
  }

  claim every release in result.releases {
    every block in result.blocks {
      if is_same_name(release.surgeon, block.surgeon) { release.surgeon == block.surgeon }
    }
  }

  spell_rooms(edit clinic)
  var surgeons = spell_holders(edit clinic.blocks)
  for edit release in clinic.releases { release.surgeon = surgeons.usual_if_known(release.surgeon) }

  for at, edit visit in clinic.visits {
    invariant every block in clinic.blocks { surgeons.is_usual(block.surgeon) }
    invariant every done in clinic.visits[..at] {
      if asked.has(done.date) and done.surgeon is some(name) { surgeons.is_usual(name) }
    }

    if asked.has(visit.date) and edit visit.surgeon is some(name) { surgeons.respell(edit name) }
  }

  clinic
}

// Gives each room its first spelling, which is that of its opening hours if it has any.
fn spell_rooms(edit clinic: Clinic) {
  claim differs_only_in_spelling(clinic, old clinic)
  claim every a: Text {
    every b: Text {
      if names_room(clinic, a) and names_room(clinic, b) and is_same_name(a, b) { a == b }
    }
  }

  var rooms = Spellings()
  for edit opening in clinic.openings { rooms.respell(edit opening.room) }

  spec after_openings = rooms
  for at, edit block in clinic.blocks {
    invariant rooms.keeps_all_of(after_openings)
    invariant every done in clinic.blocks[..at] { rooms.is_usual(done.room) }

    rooms.respell(edit block.room)
  }

  spec after_blocks = rooms
  for at, edit visit in clinic.visits {
    invariant rooms.keeps_all_of(after_blocks)
    invariant every done in clinic.visits[..at] { rooms.is_usual(done.room) }

    rooms.respell(edit visit.room)
  }

  spec after_visits = rooms
  for at, edit calibration in clinic.calibrations {
    invariant rooms.keeps_all_of(after_visits)
    invariant every done in clinic.calibrations[..at] { rooms.is_usual(done.room) }

    rooms.respell(edit calibration.room)
  }

  spec after_calibrations = rooms
  for at, edit release in clinic.releases {
    invariant rooms.keeps_all_of(after_calibrations)
    invariant every done in clinic.releases[..at] { rooms.is_usual(done.room) }

    rooms.respell(edit release.room)
  }

  prove every name: Text {
    if names_room(clinic, name) { rooms.is_usual(name) }
  }
}

// Gives each surgeon who holds a block the spelling of their first, and returns those spellings.
fn spell_holders(edit blocks: [Block]) -> Spellings {
  claim every at, was in old blocks {
    blocks[at] == Block { ..was, surgeon: blocks[at].surgeon }
      and is_same_name(blocks[at].surgeon, was.surgeon)
  }

  claim every block in blocks { result.is_usual(block.surgeon) }

  var surgeons = Spellings()
  for edit block in blocks { surgeons.respell(edit block.surgeon) }

  surgeons
}
