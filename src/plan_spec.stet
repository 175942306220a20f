// What a plan has to say, in terms of the clinic's records, for the claims on `make_plan`.
part of plan

spec fn is_in_coming_year(date: Date, through: Date) -> Bool {
  1 <= time.epoch_day(date) - time.epoch_day(through) <= 364
}

// Unlike `lists.reaches`, this has a value for every input, so a claim can list it over days.
fn reaches_if_possible(day: RoomDay, gap: Minute) -> Map<Session, Span>? { lists.reaches(day, gap) }

spec fn reach_on(clinic: Clinic, policy: Policy, room: Str, date: Date, session: Session) -> Span? {
  day = clinic.day_of(room, date, policy.turnover_allowance) else return none
  reaches = reaches_if_possible(day, policy.gap) else return none
  reaches.get(session)
}

spec fn are_daily_reaches(reaches_by_day: [Map<Session, Span>], history: History) -> Bool {
  reaches_by_day.size == history.days.size and every at, past in history.days {
    every session: Session {
      reaches_by_day[at].get(session)
        == reach_on(history.clinic, history.policy, history.room.name, past.date, session)
    }
  }
}

spec fn reach_history(clinic: Clinic, policy: Policy, block: Block, dates: [Date]) -> [Span?] {
  dates
    .filter(date => counts_for_advice(clinic, policy, block, date))
    .map(date => reach_on(clinic, policy, block.room, date, block.session()))
}

spec fn is_planned(block: Block, entries: [PlannedBlock]) -> Bool {
  any entry in entries { entry.block == block }
}

spec fn is_from_records(
  entry: PlannedBlock,
  findings: Report,
  clinic: Clinic,
  through: Date,
  policy: Policy,
) -> Bool {
  block = entry.block
  latest =
    reach_history(clinic, policy, block, findings.period.dates()).last_items(policy.trims.lookback)
  (every date: Date {
    entry.coming_dates.has(date)
      == (is_in_coming_year(date, through) and clinic.takes_place(block.when, date))
  })
    and (any advised in findings.blocks {
      advised.block == block and entry.kept == kept_hours(block.span, advised.advice)
    })
    and entry.is_within_needs()
    and if entry.kept is some(kept) {
      entry.needs == needed_hours(block.span, kept, latest, policy.trims)
    }
}

// Says whether each of the room's blocks in `advice` has an entry, and every entry is the room's.
spec fn are_room_entries(
  entries: [PlannedBlock],
  advice: [BlockAdvice],
  history: History,
  findings: Report,
  through: Date,
) -> Bool {
  room = history.room.name
  (every advised in advice {
    if advised.block.room == room { is_planned(advised.block, entries) }
  })
    and every entry in entries {
      entry.block.room == room
        and is_from_records(entry, findings, history.clinic, through, history.policy)
    }
}
