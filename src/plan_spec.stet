// What a plan has to say, in terms of the clinic's records, for the claims on `make_plan`.
part of plan

spec fn is_in_coming_year(date: Date, through: Date) -> Bool {
  1 <= time.epoch_day(date) - time.epoch_day(through) <= 364
}

// Unlike `lists.reaches`, this has a value for every input, so a claim can list it over days.
fn reaches_if_possible(day: RoomDay, gap: Minute) -> Map<Session, Span>? { lists.reaches(day, gap) }

spec fn reach_on(clinic: Clinic, policy: Policy, room: Str, date: Date, session: Session) -> Span? {
  day = clinic.day_of(room, date, policy.turnover_allowance) else return none
  reaches = reaches_if_possible(day, policy.gap) else return none
  reaches.get(session)
}

spec fn are_past_days(
  past: [PastDay],
  clinic: Clinic,
  policy: Policy,
  room: Str,
  dates: [Date],
) -> Bool {
  past.size == dates.size and every at, day in past {
    day.date == dates[at]
      and day.excuses == clinic.excuses_on(room, day.date, policy.notice_days)
      and every session: Session {
        day.reaches.get(session) == reach_on(clinic, policy, room, day.date, session)
      }
  }
}

spec fn reach_history(clinic: Clinic, policy: Policy, block: Block, dates: [Date]) -> [Span?] {
  dates
    .filter(date => counts_for_advice(clinic, policy, block, date))
    .map(date => reach_on(clinic, policy, block.room, date, block.session()))
}

spec fn is_planned(block: Block, entries: [PlannedBlock]) -> Bool {
  any entry in entries { entry.block == block }
}

spec fn is_from_records(
  entry: PlannedBlock,
  findings: Report,
  clinic: Clinic,
  through: Date,
  policy: Policy,
) -> Bool {
  block = entry.block
  latest =
    reach_history(clinic, policy, block, findings.period.dates()).last_items(policy.trims.lookback)
  (every date: Date {
    entry.coming_dates.has(date)
      == (is_in_coming_year(date, through) and clinic.takes_place(block.when, date))
  })
    and (any advised in findings.blocks {
      advised.block == block and entry.kept == kept_hours(block.span, advised.advice)
    })
    and entry.is_within_needs()
    and if entry.kept is some(kept) {
      entry.needs == needed_hours(block.span, kept, latest, policy.trims)
    }
}

spec fn is_open(clinic: Clinic, room: Str, date: Date, minute: Int) -> Bool {
  any hours in clinic.hours_on(room, date) { hours.start <= minute < hours.end }
}

// Says whether each minute that a block gains is open, and no other block's, on all of its dates.
spec fn adds_only_free_time(blocks: [PlannedBlock], clinic: Clinic) -> Bool {
  every at, entry in blocks {
    every date in entry.coming_dates {
      every minute: Int {
        if entry.gains(minute) {
          is_open(clinic, entry.block.room, date, minute) and every other_at, other in blocks {
            other_at == at or not is_held_by(other, entry.block.room, date, minute)
          }
        }
      }
    }
  }
}

spec fn is_held_by(entry: PlannedBlock, room: Str, date: Date, minute: Int) -> Bool {
  entry.block.room == room and entry.coming_dates.has(date) and entry.holds(minute)
}

// Says whether any minute from `start` to `end` is closed or taken, on one of the block's dates.
spec fn is_refused(
  start: Int,
  end: Int,
  entry: PlannedBlock,
  blocks: [PlannedBlock],
  clinic: Clinic,
) -> Bool {
  (any date in entry.coming_dates {
    any minute in start..end { not is_open(clinic, entry.block.room, date, minute) }
  })
    or any other in blocks {
      other.block.room == entry.block.room
        and other.planned is some(hours)
        and hours.start < end
        and start < hours.end
        and any date in entry.coming_dates { other.coming_dates.has(date) }
    }
}

// Says whether another surgeon has any minute from `start` to `end`, on one of the block's dates.
spec fn has_colleague(start: Int, end: Int, entry: PlannedBlock, blocks: [PlannedBlock]) -> Bool {
  any other in blocks {
    are_colleagues(entry, other)
      and other.planned is some(hours)
      and hours.start < end
      and start < hours.end
  }
}

// Says whether two blocks are different surgeons', in one room, and share a coming date.
spec fn are_colleagues(entry: PlannedBlock, other: PlannedBlock) -> Bool {
  other.block.surgeon != entry.block.surgeon
    and other.block.room == entry.block.room
    and any date in entry.coming_dates { other.coming_dates.has(date) }
}

spec fn leaves_changeovers(blocks: [PlannedBlock], changeover: Int) -> Bool {
  every entry in blocks {
    every other in blocks {
      if are_colleagues(entry, other) { entry.keeps_clear_of(other, changeover) }
    }
  }
}

// Says whether each edge that needs another step has to be refused it.
spec fn withholds_no_step(
  blocks: [PlannedBlock],
  clinic: Clinic,
  step: Int,
  changeover: Int,
) -> Bool {
  every entry in blocks {
    if entry.coming_dates.size > 0 and entry.planned is some(hours) and entry.needs is some(needs) {
      (needs.start > hours.start - step
          or is_refused(hours.start - step, hours.start, entry, blocks, clinic)
          or has_colleague(hours.start - step - changeover, hours.start, entry, blocks))
        and (needs.end < hours.end + step
          or is_refused(hours.end, hours.end + step, entry, blocks, clinic)
          or has_colleague(hours.end, hours.end + step + changeover, entry, blocks))
    }
  }
}
