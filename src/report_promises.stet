// What must never happen to a surgeon, stated from the clinic's records to the finished report.
part of report

spec fn has_more_excuses(after: Clinic, before: Clinic) -> Bool {
  after.openings == before.openings
    and after.blocks == before.blocks
    and after.holidays == before.holidays
    and after.visits == before.visits
    and (every release in before.releases { after.releases.has(release) })
    and every calibration in before.calibrations { after.calibrations.has(calibration) }
}

// With no month, this is for the whole period.
spec fn Report.use_by(self, surgeon: Str, month: YearMonth?) -> BlockUse {
  use = @surgeons.get(surgeon) else return BlockUse {}
  if month is some(only) { use.months.get(only) else BlockUse {} } else { use.total }
}

// Adding releases or calibration to the records lowers nobody's score, for a month or overall.
pub proof fn excuses_never_lower_a_score(
  before: Clinic,
  after: Clinic,
  through: Date,
  policy: Policy,
  surgeon: Text,
  month: YearMonth?,
) {
  require has_more_excuses(after, before)

  claim if analyze(before, through, policy) returns was
      and analyze(after, through, policy) returns now {
    if was.use_by(surgeon, month).score() is some(earlier) {
      if now.use_by(surgeon, month).score() is some(later) {
        later >= earlier
      } else {
        earlier == 0
      }
    }
  }

  if analyze(before, through, policy) returns was and analyze(after, through, policy) returns now {
    prove was.period == now.period
    dates = was.period.dates()
    prove every kind: Mark {
      is_no_loss(
        kind,
        now.use_by(surgeon, month).minutes(kind),
        was.use_by(surgeon, month).minutes(kind),
      )
    } by {
      excuses_cost_no_minutes(Cell { surgeon, month, kind }, before, after, policy, dates)
    }

    block_use.no_worse_never_scores_lower(now.use_by(surgeon, month), was.use_by(surgeon, month))
  }
}
