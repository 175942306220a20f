// The records that the manager supplies, and how to look up one room's day in them.
part clinic_spec

import time { Date }
import ./block_use { Excuses, Notice, is_excused }
import ./day { Case, Clash, RoomDay, Session, is_possible_day }
import ./recurrence { Recurrence }
import ./span { Minute, Span }

// A room is open whenever any of its openings says so, except on holidays.
pub data Opening { room: Text, when: Recurrence, span: Span }

pub data Block { surgeon: Text, room: Text, when: Recurrence, span: Span }

// A case as it's logged, in a row of cases.csv. Nothing here says who the patient was. Within its
// room's day it becomes a `Case`, which needs no room or date, and may gain a surgeon.
pub data Visit { room: Text, date: Date, span: Span, surgeon: Text? = none }

pub data Calibration { room: Text, date: Date, span: Span }

// Gives back whatever block time the surgeon has within `span`.
pub data Release { surgeon: Text, room: Text, date: Date, span: Span, notified: Date }

// The lists may be in any order. Names are compared exactly from here on, so the library's
// `analyze` and `make_plan` first give each one a single spelling.
pub data Clinic {
  openings: List<Opening> = [],
  blocks: List<Block> = [],
  holidays: List<Date> = [],
  visits: List<Visit> = [],
  calibrations: List<Calibration> = [],
  releases: List<Release> = [],
}

pub type BadRecord =
  | unknown_room(Text)
  | clash(room: Text, date: Date, Clash)
  | nothing_to_release(Release)

pub BadRecord is Shown {
  fn text(self) -> Text {
    match self {
      :unknown_room(room) => "the room \"{room}\" has no opening hours"
      :clash(room, date, clash) => "{room}, {date}: {clash}"
      :nothing_to_release(release) => "{release.room}, {release.date}: {release.surgeon} released {release.span}, but has no block then"
    }
  }
}

pub fn Block.session(self) -> Session { Session { surgeon: @surgeon, span: @span } }

// One room's share of a clinic's records, arranged by date.
pub type Room {
  pub readonly name: Text,
  pub readonly blocks: List<Block> = [],
  holidays: Set<Date>,
  openings: List<Opening> = [],
  cases: Map<Date, List<Case>> = Map(),
  calibrations: Map<Date, List<Span>> = Map(),
  releases: Map<Date, List<Release>> = Map(),
}

// Returns the rooms in the order of their first openings.
internal fn Clinic.rooms(self) -> List<Room> {
  claim succeeds == @has_every_room()
  claim if succeeds {
    result.all_distinct(room => room.name)
      and (every opening in @openings {
        any room in result { room.name == opening.room }
      })
      and every room in result { @has_room(room.name) and room.is_share_of(self) }
  }

  var rooms = Map<Text, Room>()
  for at, opening in @openings {
    invariant every name, room in rooms {
      room.name == name and room.holds(@holidays, @openings[..at], [], [], [], [])
    }

    invariant every name: Text {
      rooms.has(name) == any done in @openings[..at] { done.room == name }
    }

    edit room = rooms.get_or_insert_by(opening.room, () => Room {
      name: opening.room,
      holidays: Set.of(@holidays),
    })

    room.openings.push(opening)
  }

  for at, block in @blocks {
    invariant every done in @blocks[..at] { @has_room(done.room) }
    invariant every name, room in rooms {
      room.name == name and room.holds(@holidays, @openings, @blocks[..at], [], [], [])
    }

    invariant every name: Text { rooms.has(name) == @has_room(name) }

    edit room = rooms.get(block.room) else fail BadRecord.unknown_room(block.room)
    room.blocks.push(block)
  }

  for at, visit in @visits {
    invariant every done in @visits[..at] { @has_room(done.room) }
    invariant every name, room in rooms {
      room.name == name and room.holds(@holidays, @openings, @blocks, @visits[..at], [], [])
    }

    invariant every name: Text { rooms.has(name) == @has_room(name) }

    edit room = rooms.get(visit.room) else fail BadRecord.unknown_room(visit.room)
    room.cases.get_or_insert(visit.date, []).push(Case { surgeon: visit.surgeon, span: visit.span })
  }

  for at, calibration in @calibrations {
    invariant every done in @calibrations[..at] { @has_room(done.room) }
    invariant every name, room in rooms {
      room.name == name
        and room.holds(@holidays, @openings, @blocks, @visits, @calibrations[..at], [])
    }

    invariant every name: Text { rooms.has(name) == @has_room(name) }

    edit room = rooms.get(calibration.room) else fail BadRecord.unknown_room(calibration.room)
    room.calibrations.get_or_insert(calibration.date, []).push(calibration.span)
  }

  for at, release in @releases {
    invariant every done in @releases[..at] { @has_room(done.room) }
    invariant every name, room in rooms {
      room.name == name
        and room.holds(@holidays, @openings, @blocks, @visits, @calibrations, @releases[..at])
    }

    invariant every name: Text { rooms.has(name) == @has_room(name) }

    edit room = rooms.get(release.room) else fail BadRecord.unknown_room(release.room)
    room.releases.get_or_insert(release.date, []).push(release)
  }

  prove @has_every_room()
  prove every opening in @openings { rooms.has(opening.room) }
  prove every name, _ in rooms {
    any room in rooms.values() { room.name == name }
  }

  // `rooms.values()` would copy every case.
  spec values = rooms.values()
  var ordered = List<Room>()
  for (_, room) in rooms.into_list() { ordered.push(room) }

  prove identical(ordered, values)
  ordered
}

pub fn Room.has_session(self, block: Block, date: Date) -> Bool {
  claim every clinic: Clinic {
    if @is_share_of(clinic) { result == clinic.takes_place(block.when, date) }
  }

  block.when.has(date) and not @holidays.has(date)
}

internal fn Room.hours(self, date: Date) -> List<Span> {
  claim every clinic: Clinic {
    if @is_share_of(clinic) { result == clinic.hours_on(@name, date) }
  }

  openings = @openings.filter(opening => opening.when.has(date) and not @holidays.has(date))
  openings.map(opening => opening.span)
}

pub fn Room.day(self, date: Date, turnover_allowance: Minute) -> RoomDay {
  claim every clinic: Clinic {
    if @is_share_of(clinic) { succeeds == clinic.has_no_clash(@name, date) }
  }

  claim every clinic: Clinic {
    if succeeds and @is_share_of(clinic) {
      result == clinic.day_of(@name, date, turnover_allowance)
    }
  }

  sessions = @blocks.filter(block => @has_session(block, date)).map(block => block.session())
  RoomDay(@hours(date), sessions, @cases.get(date) else [], turnover_allowance) catch clash {
    fail BadRecord.clash(@name, date, clash)
  }
}

pub fn Room.excuses(self, date: Date, days_required: Int) -> Excuses {
  claim every clinic: Clinic {
    if @is_share_of(clinic) { succeeds == clinic.releases_are_held(@name, date) }
  }

  claim every clinic: Clinic {
    if succeeds and @is_share_of(clinic) { result == clinic.excuses_on(@name, date, days_required) }
  }

  var notices = List<Notice>()
  for release in @releases.get(date) else [] {
    // Passing over a mistyped release would cost the surgeon their credit for it.
    if not @blocks.any(block => release.applies_to(block)) {
      fail BadRecord.nothing_to_release(release)
    }

    notices.push(Notice {
      surgeon: release.surgeon,
      span: release.span,
      days_ahead: time.days_between(release.notified, date),
    })
  }

  Excuses { calibrations: @calibrations.get(date) else [], notices, days_required }
}

// This ignores holidays, since a surgeon may release a session before the holiday is announced.
fn Release.applies_to(self, block: Block) -> Bool {
  block.surgeon == @surgeon and block.when.has(@date) and block.span.overlap(@span) > 0
}
