// The records that the manager supplies, and how to look up one room's day in them.
import time { Date }
import ./block_use { Excuses, Notice }
import ./day { Case, Clash, RoomDay, Session }
import ./recurrence { Recurrence }
import ./span { Minute, Span }

// A room is open whenever any of its openings says so, except on holidays.
pub data Opening { room: Text, when: Recurrence, span: Span }

pub data Block { surgeon: Text, room: Text, when: Recurrence, span: Span }

// One patient's time in a room. Nothing here says who the patient was.
pub data Visit { room: Text, date: Date, span: Span, surgeon: Text? = none }

pub data Calibration { room: Text, date: Date, span: Span }

// Gives back whatever block time the surgeon has within `span`.
pub data Release { surgeon: Text, room: Text, date: Date, span: Span, notified: Date }

// The lists may be in any order. Names are compared exactly.
pub data Clinic {
  openings: List<Opening> = [],
  blocks: List<Block> = [],
  holidays: List<Date> = [],
  visits: List<Visit> = [],
  calibrations: List<Calibration> = [],
  releases: List<Release> = [],
}

pub type BadRecord =
  | unknown_room(Text)
  | clash(room: Text, date: Date, Clash)
  | nothing_to_release(Release)

pub BadRecord is Shown {
  fn text(self) -> Text {
    match self {
      :unknown_room(room) => "the room \"{room}\" has no opening hours"
      :clash(room, date, clash) => "{room}, {date}: {clash}"
      :nothing_to_release(release) => "{release.room}, {release.date}: {release.surgeon} released {release.span}, but has no block then"
    }
  }
}

pub fn Block.session(self) -> Session { Session { surgeon: @surgeon, span: @span } }

// One room's share of a clinic's records, arranged by date.
pub type Room {
  pub readonly name: Text,
  pub readonly blocks: List<Block> = [],
  holidays: Set<Date>,
  openings: List<Opening> = [],
  cases: Map<Date, List<Case>> = Map(),
  calibrations: Map<Date, List<Span>> = Map(),
  releases: Map<Date, List<Release>> = Map(),
}

// Returns the rooms in the order of their first openings.
pub fn Clinic.rooms(self) -> List<Room> {
  var rooms = Map<Text, Room>()
  for opening in @openings {
    edit room = rooms.get_or_insert_by(opening.room, () => Room {
      name: opening.room,
      holidays: Set.of(@holidays),
    })

    room.openings.push(opening)
  }

  for block in @blocks {
    edit room = rooms.get(block.room) else fail BadRecord.unknown_room(block.room)
    room.blocks.push(block)
  }

  for visit in @visits {
    edit room = rooms.get(visit.room) else fail BadRecord.unknown_room(visit.room)
    room.cases.get_or_insert(visit.date, []).push(Case { surgeon: visit.surgeon, span: visit.span })
  }

  for calibration in @calibrations {
    edit room = rooms.get(calibration.room) else fail BadRecord.unknown_room(calibration.room)
    room.calibrations.get_or_insert(calibration.date, []).push(calibration.span)
  }

  for release in @releases {
    edit room = rooms.get(release.room) else fail BadRecord.unknown_room(release.room)
    room.releases.get_or_insert(release.date, []).push(release)
  }

  rooms.values()
}

pub fn Room.has_session(self, block: Block, date: Date) -> Bool {
  block.when.has(date) and not @holidays.has(date)
}

pub fn Room.day(self, date: Date, turnover_allowance: Minute) -> RoomDay {
  openings = @openings.filter(opening => opening.when.has(date) and not @holidays.has(date))
  sessions = @blocks.filter(block => @has_session(block, date)).map(block => block.session())
  RoomDay(
    openings.map(opening => opening.span),
    sessions,
    @cases.get(date) else [],
    turnover_allowance,
  ) catch clash {
    fail BadRecord.clash(@name, date, clash)
  }
}

pub fn Room.excuses(self, date: Date, days_required: Int) -> Excuses {
  var notices = List<Notice>()
  for release in @releases.get(date) else [] {
    // Passing over a mistyped release would cost the surgeon their credit for it.
    if not @blocks.any(block => release.applies_to(block)) {
      fail BadRecord.nothing_to_release(release)
    }

    notices.push(Notice {
      surgeon: release.surgeon,
      span: release.span,
      days_ahead: time.days_between(release.notified, date),
    })
  }

  Excuses { calibrations: @calibrations.get(date) else [], notices, days_required }
}

// This ignores holidays, since a surgeon may release a session before the holiday is announced.
fn Release.applies_to(self, block: Block) -> Bool {
  block.surgeon == @surgeon and block.when.has(@date) and block.span.overlap(@span) > 0
}
