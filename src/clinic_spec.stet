// What a clinic's records say of one room's day, read straight from their lists, for claims to use.
part of clinic

pub spec fn Clinic.has_room(self, room: Str) -> Bool {
  any opening in @openings { opening.room == room }
}

pub spec fn Clinic.has_every_room(self) -> Bool {
  (every block in @blocks { @has_room(block.room) })
    and (every visit in @visits { @has_room(visit.room) })
    and (every calibration in @calibrations { @has_room(calibration.room) })
    and every release in @releases { @has_room(release.room) }
}

pub spec fn Clinic.takes_place(self, when: Recurrence, date: Date) -> Bool {
  when.falls_on(date) and not @holidays.has(date)
}

pub spec fn Clinic.hours_on(self, room: Str, date: Date) -> [Span] {
  @openings
    .filter(opening => opening.room == room)
    .filter(opening => @takes_place(opening.when, date))
    .map(opening => opening.span)
}

internal spec fn Clinic.is_open(self, room: Str, date: Date, minute: Int) -> Bool {
  any hours in @hours_on(room, date) { hours.start <= minute < hours.end }
}

pub spec fn Clinic.sessions_on(self, room: Str, date: Date) -> [Session] {
  @blocks
    .filter(block => block.room == room)
    .filter(block => @takes_place(block.when, date))
    .map(block => Session { surgeon: block.surgeon, span: block.span })
}

pub spec fn cases_on(visits: [Visit], room: Str, date: Date) -> [Case] {
  visits
    .filter(visit => visit.room == room and visit.date == date)
    .map(visit => Case { surgeon: visit.surgeon, span: visit.span })
}

pub spec fn calibrations_on(calibrations: [Calibration], room: Str, date: Date) -> [Span] {
  calibrations.filter(work => work.room == room and work.date == date).map(work => work.span)
}

spec fn releases_on(releases: [Release], room: Str, date: Date) -> [Release] {
  releases.filter(release => release.room == room and release.date == date)
}

// Says whether the room has all of the clinic's records about it, and no others.
pub spec fn Room.is_share_of(self, clinic: Clinic) -> Bool {
  @holds(
    clinic.holidays, clinic.openings, clinic.blocks, clinic.visits, clinic.calibrations,
    clinic.releases,
  )
}

spec fn Room.holds(
  self,
  holidays: [Date],
  openings: [Opening],
  blocks: [Block],
  visits: [Visit],
  calibrations: [Calibration],
  releases: [Release],
) -> Bool {
  @openings == openings.filter(opening => opening.room == @name)
    and @blocks == blocks.filter(block => block.room == @name)
    and every date: Date {
      @holidays.has(date) == holidays.has(date)
        and (@cases.get(date) else []) == cases_on(visits, @name, date)
        and (@calibrations.get(date) else []) == calibrations_on(calibrations, @name, date)
        and (@releases.get(date) else []) == releases_on(releases, @name, date)
    }
}

// Unlike the constructor, this has a value for every input, so a claim can add up over days.
fn day_if_possible(
  hours: [Span],
  sessions: [Session],
  cases: [Case],
  allowance: Minute,
) -> RoomDay? {
  RoomDay(hours, sessions, cases, allowance) catch _ { return none }
}

pub spec fn Clinic.day_of(self, room: Str, date: Date, allowance: Minute) -> RoomDay? {
  day_if_possible(
    @hours_on(room, date),
    @sessions_on(room, date),
    cases_on(@visits, room, date),
    allowance,
  )
}

pub spec fn Clinic.has_no_clash(self, room: Str, date: Date) -> Bool {
  is_possible_day(@hours_on(room, date), @sessions_on(room, date), cases_on(@visits, room, date))
}

spec fn Release.notice(self) -> Notice {
  Notice { surgeon: @surgeon, span: @span, days_ahead: @date.day_number() - @notified.day_number() }
}

pub spec fn Clinic.is_calibrating(self, room: Str, date: Date, minute: Int) -> Bool {
  any work in @calibrations {
    work.room == room and work.date == date and work.span.has(minute)
  }
}

internal spec fn Clinic.excuses_on(self, room: Str, date: Date, days_required: Int) -> Excuses {
  // A minute is excused by just that room's calibration, and its surgeon's timely releases.
  claim every surgeon: Text {
    every minute: Int {
      is_excused(result, surgeon, minute)
        == (@is_calibrating(room, date, minute) or any release in @releases {
          release.surgeon == surgeon
            and release.room == room
            and release.date == date
            and release.span.has(minute)
            and time.epoch_day(release.notified) + days_required <= time.epoch_day(date)
        })
    }
  }

  Excuses {
    calibrations: calibrations_on(@calibrations, room, date),
    notices: releases_on(@releases, room, date).map(release => release.notice()),
    days_required,
  }
}

pub spec fn Clinic.releases_are_held(self, room: Str, date: Date) -> Bool {
  every release in releases_on(@releases, room, date) {
    any block in @blocks {
      block.room == room
        and block.surgeon == release.surgeon
        and block.when.falls_on(date)
        and block.span.start < release.span.end
        and release.span.start < block.span.end
    }
  }
}
