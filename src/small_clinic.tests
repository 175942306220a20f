// Generated tests on a clinic that's small enough for a failure to shrink well: one room that's
// open 08:00-10:00 on four Mondays, with Amin's block and then Bell's.
import time { Date }
import ./clinic { Block, Calibration, Clinic, Opening, Release, Visit }
import ./recurrence { Recurrence }
import ./report { Policy, analyze }
import ./span { Span }
import ./test_support/helpers { during, on, visit }
import ./test_support/model { expect_as_modeled, shared_minutes }
import ./trims { TrimRule }

const mondays = ["2026-02-16", "2026-02-23", "2026-03-02", "2026-03-09"]

const policy = Policy {
  notice_days: 2,
  turnover_allowance: 7,
  trims: TrimRule { required: 2, lookback: 3, step: 10 },
}

type Who = amin | bell
type Week = Int where 0 <= it <= 3
type Slot = Int where 0 <= it <= 27
type Slots = Int where 1 <= it <= 14
type DaysAhead = Int where 0 <= it <= 3
data When { week: Week, slot: Slot, slots: Slots }
type Excuse = calibration(When) | release(When, Who, DaysAhead)

fn When.date(self) -> Date { on(mondays[@week]) }

// Slots are five minutes long, and start at 07:50.
fn When.span(self) -> Span {
  Span { start: 470 + 5 * @slot, end: 470 + 5 * (@slot + @slots) }
}

fn block_span(who: Who) -> Span {
  during(if who is :amin { "08:00-09:00" } else { "09:00-09:50" })
}

// Leaves out the records that a clinic is refused for, which the other tests cover.
fn small_clinic(cases: [(When, Who?)], excuses: [Excuse]) -> Clinic {
  weekly = Recurrence { weekday: :monday }
  var clinic = Clinic {
    openings: [Opening { room: "Excimer", when: weekly, span: during("08:00-10:00") }],
    blocks: Who.all.map(who => Block {
      surgeon: who.name,
      room: "Excimer",
      when: weekly,
      span: block_span(who),
    }),
    // the log's ends
    visits: [visit(none, mondays[0], "06:00-06:01"), visit(none, mondays[3], "06:00-06:01")],
  }

  for (when, who) in cases {
    if clinic.visits.any(
      other => other.date == when.date() and shared_minutes(other.span, when.span()) > 0
    ) {
      continue
    }

    clinic.visits.push(Visit {
      room: "Excimer",
      date: when.date(),
      span: when.span(),
      surgeon: who.map(named => "{named.name}"),
    })
  }

  for excuse in excuses {
    match excuse {
      :calibration(when) => clinic.calibrations.push(Calibration {
        room: "Excimer",
        date: when.date(),
        span: when.span(),
      })
      :release(when, who, days) => if shared_minutes(block_span(who), when.span()) > 0 {
        notified = when.date().plus_days(-days) else panic("it's in 2026")
        clinic.releases.push(Release {
          surgeon: who.name,
          room: "Excimer",
          date: when.date(),
          span: when.span(),
          notified,
        })
      }
    }
  }

  clinic
}

test "the report matches the model" (cases: List<(When, Who?)>, excuses: List<Excuse>) {
  expect_as_modeled(small_clinic(cases, excuses), on("2026-03-10"), policy)
}

test "one more release or calibration lowers nobody's score for any month" (
  cases: List<(When, Who?)>,
  excuses: List<Excuse>,
  extra: Excuse,
) {
  before = analyze(small_clinic(cases, excuses), on("2026-03-10"), policy)
  after = analyze(small_clinic(cases, excuses + [extra]), on("2026-03-10"), policy)
  for name, earlier in before.surgeons {
    later = after.surgeons.get(name) else panic("both have blocks")
    later_uses = later.months.values() + [later.total]
    for index, use in earlier.months.values() + [earlier.total] {
      expect (later_uses[index].score() else 0.0) >= (use.score() else 0.0)
    }
  }
}

type Cover = calibration | release

// Covers a whole session with these pieces, end to end, and a release of whatever they leave. Each
// release gives just enough notice.
fn whole_cover(week: Week, who: Who, pieces: [(Cover, Slots)]) -> List<Excuse> {
  var excuses = List<Excuse>(), slot = (block_span(who).start - 470) / 5
  for (cover, slots) in pieces + [(:release, 14)] {
    if 470 + 5 * slot >= block_span(who).end { break }
    when = When { week, slot, slots }
    excuses.push(if cover is :release { :release(when, who, 2) } else { :calibration(when) })
    slot += slots
  }

  excuses
}

test "whatever happens in a wholly covered session, the advice is as if it had been a holiday" (
  cases: List<(When, Who?)>,
  excuses: List<Excuse>,
  pieces: List<(Cover, Slots)>,
) {
  for week in 0..mondays.size {
    holiday = Clinic { ..small_clinic(cases, excuses), holidays: [on(mondays[week])] }
    expected = analyze(holiday, on("2026-03-10"), policy)
    for index, who in Who.all {
      covered = small_clinic(cases, excuses + whole_cover(week, who, pieces))
      expect analyze(covered, on("2026-03-10"), policy).blocks[index] == expected.blocks[index]
    }
  }
}
