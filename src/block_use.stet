// How well block time was used, and the score for it.
import ./day { RoomDay, Session }
import ./span { Span, covers }

// A surgeon gave back their block time within `span`, this many days ahead.
pub data Notice { surgeon: Text, span: Span, days_ahead: Int }

// What may keep a room's unused minutes on one day from counting against its surgeons.
pub data Excuses { calibrations: List<Span>, notices: List<Notice>, days_required: Int }

fn Excuses.is_released(self, surgeon: Str, minute: Int) -> Bool {
  @notices.any(notice => {
    notice.surgeon == surgeon and notice.span.has(minute) and notice.days_ahead >= @days_required
  })
}

// Says whether every minute of the session was calibrated, or released by its surgeon in time.
pub fn Excuses.covers_all_of(self, session: Session) -> Bool {
  for minute in session.span.start..session.span.end {
    if not covers(@calibrations, minute) and not @is_released(session.surgeon, minute) {
      return false
    }
  }

  true
}

pub type Mark = used | turnover | calibration | released | unused

// Credit comes before excuses. If an excuse could take a credited minute out of both sides of the
// score, as by calibrating between two cases, it would lower that score.
fn mark(day: RoomDay, session: Session, excuses: Excuses, minute: Int) -> Mark {
  match day.activity(minute) {
    :in_block => :used
    :turnover => :turnover
    :spillover | :idle if covers(excuses.calibrations, minute) => :calibration
    :spillover | :idle if excuses.is_released(session.surgeon, minute) => :released
    :spillover | :idle => :unused
  }
}

// The minutes of any number of sessions. Each is in just one field.
pub data BlockUse {
  used: Size = 0,
  turnover: Size = 0,
  calibration: Size = 0,
  released: Size = 0,
  unused: Size = 0,
}

internal fn BlockUse.of_session(day: RoomDay, session: Session, excuses: Excuses) -> BlockUse {
  require day.sessions.has(session)

  claim result.allocated() == session.span.length()
  claim every kind: Mark {
    result.minutes(kind) == marked_minutes(kind, day, session, excuses, session.span.end)
  }

  var use = BlockUse {}
  for minute in session.span.start..session.span.end {
    invariant use.used + use.turnover + use.calibration + use.released + use.unused
      == minute - session.span.start

    match mark(day, session, excuses, minute) {
      :used => use.used += 1
      :turnover => use.turnover += 1
      :calibration => use.calibration += 1
      :released => use.released += 1
      :unused => use.unused += 1
    }
  }

  use
}

pub fn BlockUse.plus(self, other: BlockUse) -> BlockUse {
  BlockUse {
    used: @used + other.used,
    turnover: @turnover + other.turnover,
    calibration: @calibration + other.calibration,
    released: @released + other.released,
    unused: @unused + other.unused,
  }
}

pub fn BlockUse.credited(self) -> Int { @used + @turnover }

// The minutes that the surgeon answers for.
pub fn BlockUse.counted(self) -> Int { @credited() + @unused }

pub fn BlockUse.allocated(self) -> Int { @counted() + @calibration + @released }

pub type Percent = Decimal(1)

// Rounds down, so that 100% means that no minute was unused. It's none if no minute counts.
pub fn BlockUse.score(self) -> Percent? {
  spec answerable = @used + @turnover + @unused
  claim (result is none) == (answerable == 0)
  claim if result is some(score) { score.units == (@used + @turnover) * 1000 / answerable }

  if @counted() == 0 { return none }
  Percent.units(@credited() * 1000 / @counted())
}

spec fn is_credited(day: RoomDay, minute: Int) -> Bool {
  day.activity(minute) is :in_block | :turnover
}

pub spec fn is_excused(excuses: Excuses, surgeon: Str, minute: Int) -> Bool {
  (any span in excuses.calibrations { span.has(minute) }) or any notice in excuses.notices {
    notice.surgeon == surgeon
      and notice.span.has(minute)
      and notice.days_ahead >= excuses.days_required
  }
}

internal spec fn BlockUse.minutes(self, kind: Mark) -> Int {
  match kind {
    :used => @used
    :turnover => @turnover
    :calibration => @calibration
    :released => @released
    :unused => @unused
  }
}

// `minute` is one of the session's.
spec fn is_marked(
  kind: Mark,
  day: RoomDay,
  session: Session,
  excuses: Excuses,
  minute: Int,
) -> Bool {
  is_spare = not is_credited(day, minute)
  is_calibrating = any span in excuses.calibrations { span.has(minute) }
  match kind {
    :used => any case in day.cases { case.span.has(minute) and case.surgeon == session.surgeon }
    :turnover => day.activity(minute) is :turnover
    :calibration => is_spare and is_calibrating
    :released => is_spare and not is_calibrating and is_excused(excuses, session.surgeon, minute)
    :unused => is_spare and not is_excused(excuses, session.surgeon, minute)
  }
}

// Counts the session's minutes before `end` that are of this kind.
pub spec fn marked_minutes(
  kind: Mark,
  day: RoomDay,
  session: Session,
  excuses: Excuses,
  end: Int,
) -> Int {
  range_list(session.span.start, end)
    .count(minute => is_marked(kind, day, session, excuses, minute))
}

// With the same credit and no more unused time, a score is no lower. This is the last step of
// `excuses_never_lower_a_score`, in report_promises.stet.
pub proof fn no_worse_never_scores_lower(after: BlockUse, before: BlockUse) {
  require after.used + after.turnover == before.used + before.turnover
  require after.unused <= before.unused

  claim if before.score() is some(earlier) {
    // A score can only vanish, by having all of its time excused, if it was zero.
    if after.score() is some(later) { later >= earlier } else { earlier == 0 }
  }
}
