// A room's days in the period, and which sessions on them count. The report and the plan both work
// from these, so they always judge a block by the same sessions.
import time { Date }
import ./block_use { Excuses, is_excused }
import ./clinic { Block, Clinic, Room }
import ./day { RoomDay }
import ./report { Period, Policy }

pub data PastDay { date: Date, day: RoomDay, excuses: Excuses }

// `days` has each date of the period, and the other fields say what they were made from.
pub type History {
  pub readonly days: List<PastDay>,
  pub readonly room: read Room,
  pub readonly period: Period,
  pub readonly policy: Policy,
  pub readonly clinic: ProofOnly<Clinic>,
}
  claim @room.is_share_of(@clinic)
  claim are_past_days(@days, @clinic, @policy, @room.name, @period.dates())

internal spec fn is_sound_day(clinic: Clinic, room: Str, date: Date) -> Bool {
  clinic.has_no_clash(room, date) and clinic.releases_are_held(room, date)
}

spec fn are_past_days(
  days: [PastDay],
  clinic: Clinic,
  policy: Policy,
  room: Str,
  dates: [Date],
) -> Bool {
  days.size == dates.size and every at, past in days {
    past.date == dates[at]
      and past.day == clinic.day_of(room, past.date, policy.turnover_allowance)
      and past.excuses == clinic.excuses_on(room, past.date, policy.notice_days)
  }
}

// Says whether the block has a session on this date, and some of it isn't excused.
internal spec fn counts_for_advice(
  clinic: Clinic,
  policy: Policy,
  block: Block,
  date: Date,
) -> Bool {
  excuses = clinic.excuses_on(block.room, date, policy.notice_days)
  clinic.takes_place(block.when, date) and any minute in block.span.start..block.span.end {
    not is_excused(excuses, block.surgeon, minute)
  }
}

// A refusal names the earliest day that has a bad record, and a clash on it before a release.
internal fn History.new(
  room: Room,
  period: Period,
  policy: Policy,
  clinic: ProofOnly<Clinic>,
) -> History {
  proved require room.is_share_of(clinic)

  claim succeeds == every date in period.dates() { is_sound_day(clinic, room.name, date) }
  claim if succeeds {
    result.room == room
      and result.period == period
      and result.policy == policy
      and result.clinic == clinic
  }

  var days = List<PastDay>()
  for at, date in period.first.through(period.last) {
    invariant every done in period.dates()[..at] { is_sound_day(clinic, room.name, done) }
    invariant are_past_days(days, clinic, policy, room.name, period.dates()[..at])

    day = room.day(date, policy.turnover_allowance)
    days.push(PastDay { date, day, excuses: room.excuses(date, policy.notice_days) })
  }

  History { days, room, period, policy, clinic }
}

// Says whether the positions are those of just the `dates` on which the block's session counts.
spec fn History.are_counted(self, positions: [Size], block: Block, dates: [Date]) -> Bool {
  counting = dates.filter(date => counts_for_advice(@clinic, @policy, block, date))
  positions.size == counting.size
    and every index, at in positions { at < @days.size and @days[at].date == counting[index] }
}

// Returns the position in `days` of each of the block's sessions that count, oldest first. Whatever
// cases took place, a session is passed over exactly when all of it is excused.
internal fn History.sessions_that_count(self, block: Block) -> List<Size> {
  proved require block.room == @room.name

  claim @are_counted(result, block, @period.dates())

  session = block.session()
  var counted = List<Size>()
  for at, past in @days {
    invariant @are_counted(counted, block, @period.dates()[..at])

    counts = @room.has_session(block, past.date) and not past.excuses.covers_all_of(session)
    prove counts == counts_for_advice(@clinic, @policy, block, @period.dates()[at])
    if counts { counted.push(at) }
  }

  counted
}
