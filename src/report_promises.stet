// What must never happen to a surgeon, stated from the clinic's records to the finished report.
part of report

spec fn has_more_excuses(after: Clinic, before: Clinic) -> Bool {
  after.openings == before.openings
    and after.blocks == before.blocks
    and after.holidays == before.holidays
    and after.visits == before.visits
    and (every release in before.releases { after.releases.has(release) })
    and every calibration in before.calibrations { after.calibrations.has(calibration) }
}

// With no month, this is for the whole period.
spec fn Report.use_by(self, surgeon: Str, month: YearMonth?) -> BlockUse {
  use = @surgeons.get(surgeon) else return BlockUse {}
  if month is some(only) { use.months.get(only) else BlockUse {} } else { use.total }
}

// Adding releases or calibration to the records lowers nobody's score, for a month or overall.
pub proof fn excuses_never_lower_a_score(
  before: Clinic,
  after: Clinic,
  through: Date,
  policy: Policy,
  surgeon: Text,
  month: YearMonth?,
) {
  require has_more_excuses(after, before)

  claim if analyze(before, through, policy) returns was
      and analyze(after, through, policy) returns now {
    if was.use_by(surgeon, month).score() is some(earlier) {
      if now.use_by(surgeon, month).score() is some(later) {
        later >= earlier
      } else {
        earlier == 0
      }
    }
  }

  if analyze(before, through, policy) returns was and analyze(after, through, policy) returns now {
    prove was.period == now.period
    dates = was.period.dates()
    prove every kind: Mark {
      is_no_loss(
        kind,
        now.use_by(surgeon, month).minutes(kind),
        was.use_by(surgeon, month).minutes(kind),
      )
    } by {
      excuses_cost_no_minutes(Cell { surgeon, month, kind }, before, after, policy, dates)
    }

    block_use.no_worse_never_scores_lower(now.use_by(surgeon, month), was.use_by(surgeon, month))
  }
}

// Says whether the records have a patient or calibration in the room.
spec fn is_occupied(clinic: Clinic, room: Str, date: Date, minute: Int) -> Bool {
  clinic.is_calibrating(room, date, minute) or any visit in clinic.visits {
    visit.room == room and visit.date == date and visit.span.has(minute)
  }
}

internal spec fn BlockAdvice.takes_away(self, minute: Int) -> Bool {
  @block.span.has(minute) and match @advice {
    :too_few_sessions | :keep => false
    :shorten(kept, _) => not kept.has(minute)
    :drop(_) => true
  }
}

spec fn BlockAdvice.takes_only_spare_time(self, clinic: Clinic, date: Date) -> Bool {
  every minute in 0..minutes_per_day {
    if @takes_away(minute) { not is_occupied(clinic, @block.room, date, minute) }
  }
}

// A block loses time only if the records show nothing in any of it, in the required number of its
// latest sessions that count.
pub proof fn only_spare_time_is_taken(
  clinic: Clinic,
  through: Date,
  policy: Policy,
  entry: BlockAdvice,
) {
  require entry.advice is :shorten(_, _) | :drop(_)

  claim if analyze(clinic, through, policy) returns report and report.blocks.has(entry) {
    report.period.dates()
        .filter(date => counts_for_advice(clinic, policy, entry.block, date))
        .last_items(policy.trims.lookback)
        .count(date => entry.takes_only_spare_time(clinic, date))
      >= policy.trims.required
  }

  if analyze(clinic, through, policy) returns report and report.blocks.has(entry) {
    dates = report.period.dates()
    latest = dates
      .filter(date => counts_for_advice(clinic, policy, entry.block, date))
      .last_items(policy.trims.lookback)
    history = history_of(clinic, policy, entry.block, dates)
    recent = history.last_items(policy.trims.lookback)
    prove entry.advice == trims.advise(entry.block.span, history, policy.trims)
    prove recent.count(edges => entry.is_within(edges)) >= policy.trims.required
    prove recent == latest.map(date => edges_on(clinic, policy, entry.block, date))
    prove every date: Date {
      if entry.is_within(edges_on(clinic, policy, entry.block, date)) {
        entry.takes_only_spare_time(clinic, date)
      }
    } by {
      edges_are_unoccupied(clinic, policy, entry.block, date)
    }
  }
}

spec fn differs_only_in_other_months(
  after: Clinic,
  before: Clinic,
  through: Date,
  months: Int,
) -> Bool {
  after == Clinic { ..before, visits: after.visits }
    and after.visits.filter(visit => is_asked_for(visit.date, through, months))
      == before.visits.filter(visit => is_asked_for(visit.date, through, months))
}

// Cases outside the months asked for change neither the period, nor the minutes that anyone's
// score comes from, nor any block's advice.
pub proof fn other_months_cost_nothing(
  before: Clinic,
  after: Clinic,
  through: Date,
  policy: Policy,
) {
  require differs_only_in_other_months(after, before, through, policy.months)

  claim if analyze(before, through, policy) returns was
      and analyze(after, through, policy) returns now {
    now.period == was.period
      and (every cell: Cell { reported(cell, now.surgeons) == reported(cell, was.surgeons) })
      and every entry: BlockAdvice { now.blocks.has(entry) == was.blocks.has(entry) }
  }

  prove every date: Date {
    is_reported(date, after, through, policy.months)
      == is_reported(date, before, through, policy.months)
  }

  if analyze(before, through, policy) returns was and analyze(after, through, policy) returns now {
    dates = was.period.dates()
    prove dates.has(was.period.first) and dates.has(was.period.last)
    prove now.period.dates().has(now.period.first) and now.period.dates().has(now.period.last)
    prove now.period == was.period
    other_months_change_no_session(before, after, through, policy, dates)
  }
}
