// Turns a clinic's records into a report. Each name has to have one spelling by now.
part report_spec, report_promises, report_lemmas

import time { Date, YearMonth }
import ./block_use { BlockUse, Mark, is_excused, marked_minutes }
import ./clinic { Block, Clinic, Room, Visit, calibrations_on, cases_on }
import ./day { Case, RoomDay, spillover_minutes }
import ./history { History, PastDay, counts_for_advice, is_sound_day }
import ./room_use { Figure, RoomUse, figure_minutes }
import ./span { Minute, minutes_per_day }
import ./trims { Advice, Count, EmptyEdges, TrimRule }

pub type Days = Int where it >= 0, "can't be negative"

pub data Policy {
  months: Count = 3,  // calendar months to cover, the last of which may be partial
  notice_days: Days = 7,
  turnover_allowance: Minute = 10,
  trims: TrimRule = TrimRule {},
  gap: Minute = 30,        // the longest wait for a case to join a list, which only a plan uses
  changeover: Minute = 0,  // the time that a plan leaves as it grows a block toward a colleague's
}

// Both dates are included.
pub data Period { first: Date, last: Date }

pub fn Period.has(self, date: Date) -> Bool { @first <= date <= @last }

pub data SurgeonUse {
  months: Map<YearMonth, BlockUse> = Map(),  // only those in which the surgeon had a session
  total: BlockUse = BlockUse {},
  spillover: Int = 0,  // minutes of cases outside the surgeon's blocks, in or after hours
}

pub data BlockAdvice { block: Block, advice: Advice, sessions_looked_at: Int }

pub data Report {
  period: Period,
  rooms: Map<Text, RoomUse> = Map(),
  surgeons: Map<Text, SurgeonUse> = Map(),
  blocks: List<BlockAdvice> = [],  // those that haven't ended by the date that was asked for
}

pub data NoCases {}

pub NoCases is Shown {
  fn text(self) -> Text {
    "the log of cases doesn't reach the months that were asked for"
  }
}

// Reports on the `policy.months` that end with `through`, as far as the log of cases covers them.
pub fn analyze(clinic: Clinic, through: Date, policy: Policy = Policy {}) -> Report {
  // There's a report exactly when the period has a day, and no record has to be refused.
  claim succeeds
    == ((any date: Date { is_reported(date, clinic, through, policy.months) })
      and clinic.has_every_room()
      and every date: Date {
        if is_reported(date, clinic, through, policy.months) {
          every opening in clinic.openings { is_sound_day(clinic, opening.room, date) }
        }
      })

  // The period runs from the first case in those months to the last.
  claim if succeeds {
    every date: Date {
      result.period.dates().has(date) == is_reported(date, clinic, through, policy.months)
    }
  }

  // Each room's figures are those of its own days in the period.
  claim if succeeds {
    (every name: Text { result.rooms.has(name) == clinic.has_room(name) })
      and every name, use in result.rooms {
        is_use_of_room(use, clinic, policy, name, result.period.dates())
      }
  }

  // Every session in the period is scored once, for its own surgeon, in its month and in total.
  claim if succeeds {
    every cell: Cell {
      reported(cell, result.surgeons)
        == block_minutes(cell, clinic, policy, clinic.blocks, result.period.dates())
    }
  }

  // A surgeon's spillover is that of their own cases in the period, in every room.
  claim if succeeds {
    every name: Text {
      reported_spillover(name, result.surgeons) == clinic.rooms()
        .sum(room => spillover_in(name, clinic, policy, room.name, result.period.dates()))
    }
  }

  // Each block that hasn't ended gets advice, from just its own sessions that count, oldest first.
  claim if succeeds {
    (every block: Block {
      is_advised(block, result.blocks) == (clinic.blocks.has(block) and is_current(block, through))
    }) and every entry in result.blocks { is_from_history(entry, clinic, policy, result.period) }
  }

  period = logged_period(clinic, through, policy.months) else fail NoCases {}
  prove period.dates().has(period.first)

  rooms = clinic.rooms()
  var report = Report { period }
  for at, room in rooms {
    invariant report.period == period and report.is_about(rooms[..at], clinic, through, policy)

    report.add_room(room, through, policy, proof_only(clinic))
  }

  proof rooms_have_every_block(clinic, rooms, policy, period.dates())
  report
}

pub fn months_asked_for(through: Date, months: Count) -> Period {
  // They can't start before the calendar does.
  first_month = through.year_month().plus_months(1 - months) else YearMonth { year: 0, month: 1 }
  Period { first: first_month.first_day(), last: through }
}

// Days before the months' first case or after their last are left out. Otherwise a log that's new
// or out of date would make every block look empty. A case outside the months is no sign that the
// log covers them, since its date may be mistyped.
fn logged_period(clinic: Clinic, through: Date, months: Count) -> Period? {
  claim every date: Date {
    (result is some(period) and period.first <= date <= period.last)
      == is_reported(date, clinic, through, months)
  }

  claim if result is some(period) { period.first <= period.last }

  asked = months_asked_for(through, months)
  dates = clinic.visits.map(visit => visit.date).filter(date => asked.has(date))
  Period { first: try dates.min(), last: try dates.max() }
}

fn Report.add_room(
  edit self,
  room: Room,
  through: Date,
  policy: Policy,
  clinic: ProofOnly<Clinic>,
) {
  proved require room.is_share_of(clinic)

  spec dates = (old @period).dates()
  claim @period == old @period
  claim succeeds == every date in dates { is_sound_day(clinic, room.name, date) }
  claim if succeeds {
    (@rooms.get(room.name) is some(use) and is_use_of_room(use, clinic, policy, room.name, dates))
      and every other: Text {
        other == room.name or @rooms.get(other) == (old @rooms).get(other)
      }
  }

  claim if succeeds {
    has_added_days(@surgeons, old @surgeons, dates, room, clinic, policy)
      and @has_added_advice(old @blocks, room.blocks, clinic, through, policy)
  }

  history = History(room, @period, policy, clinic)
  var room_use = RoomUse()
  for at, past in history.days {
    invariant is_use_of_room(room_use, clinic, policy, room.name, dates[..at])
    invariant has_added_days(@surgeons, old @surgeons, dates[..at], room, clinic, policy)

    room_use.add_day(past.day, past.excuses.calibrations)
    add_spillover(edit @surgeons, past.day)
    score_sessions(edit @surgeons, room, past)
    proof one_more_day(clinic, policy, room, dates, at, past)
  }

  @rooms[room.name] = room_use
  for index, block in room.blocks {
    invariant @has_added_advice(old @blocks, room.blocks[..index], clinic, through, policy)

    if block.when.has_ended_by(through) { continue }
    @blocks.push(advice_for(block, history))
  }
}

fn advice_for(block: Block, history: History) -> BlockAdvice {
  proved require block.room == history.room.name

  claim result.block == block
  claim is_from_history(result, history.clinic, history.policy, history.period)

  rule = history.policy.trims
  counted = history.sessions_that_count(block)
  latest = counted.last_items(rule.lookback).map(at => {
    past = history.days[at]
    EmptyEdges.of_span(past.day, block.span, past.excuses.calibrations)
  })

  spec whole = history_of(history.clinic, history.policy, block, history.period.dates())
  prove latest == whole.last_items(rule.lookback)
  BlockAdvice {
    block,
    advice: trims.advise(block.span, latest, rule),
    sessions_looked_at: latest.size,
  }
}

fn add_spillover(edit surgeons: Map<Text, SurgeonUse>, day: RoomDay) {
  claim has_added_cases(surgeons, old surgeons, day.cases, day)

  for at, case in day.cases {
    invariant has_added_cases(surgeons, old surgeons, day.cases[..at], day)

    if case.surgeon is some(name) {
      surgeons.get_or_insert(name, SurgeonUse {}).spillover += day.spillover_of(case)
    }
  }
}

fn score_sessions(edit surgeons: Map<Text, SurgeonUse>, room: Room, past: PastDay) {
  claim has_added_sessions(surgeons, old surgeons, room.blocks, room, past)

  for at, block in room.blocks {
    invariant has_added_sessions(surgeons, old surgeons, room.blocks[..at], room, past)

    if not room.has_session(block, past.date) { continue }
    use = BlockUse.of_session(past.day, block.session(), past.excuses)
    surgeons.get_or_insert(block.surgeon, SurgeonUse {}).add(past.date.year_month(), use)
  }
}

fn SurgeonUse.add(edit self, month: YearMonth, use: BlockUse) {
  claim every asked: YearMonth? {
    every kind: Mark {
      @minutes(asked, kind)
        == (old self).minutes(asked, kind)
          + if (asked else month) == month { use.minutes(kind) } else { 0 }
    }
  }

  edit month_use = @months.get_or_insert(month, BlockUse {})
  month_use = month_use.plus(use)
  @total = @total.plus(use)
}
