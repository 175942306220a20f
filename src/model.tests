// Compares `analyze` with a slow model that's written from the README's rules, in a small clinic:
// one room that's open 08:00-10:00 on four Mondays, with Amin's block and then Bell's.
import time { Date }
import ./block_use { BlockUse }
import ./clinic { Block, Calibration, Clinic, Opening, Release, Visit }
import ./helpers { during, on, visit }
import ./recurrence { Recurrence }
import ./report { Policy, analyze }
import ./span { Span }
import ./trims { Advice, TrimRule }

const mondays = ["2026-02-16", "2026-02-23", "2026-03-02", "2026-03-09"]

const policy = Policy {
  notice_days: 2,
  turnover_allowance: 7,
  trims: TrimRule { required: 2, lookback: 3, step: 10 },
}

type Who = amin | bell
type Week = Int where 0 <= it <= 3
type Slot = Int where 0 <= it <= 27
type Slots = Int where 1 <= it <= 14
type DaysAhead = Int where 0 <= it <= 3
data When { week: Week, slot: Slot, slots: Slots }
type Excuse = calibration(When) | release(When, Who, DaysAhead)

fn When.date(self) -> Date { on(mondays[@week]) }

// Slots are five minutes long, and start at 07:50.
fn When.span(self) -> Span {
  Span { start: 470 + 5 * @slot, end: 470 + 5 * (@slot + @slots) }
}

fn has(span: Span, minute: Int) -> Bool { span.start <= minute and minute < span.end }

fn shared_minutes(a: Span, b: Span) -> Int { max(0, min(a.end, b.end) - max(a.start, b.start)) }

fn block_span(who: Who) -> Span {
  during(if who is :amin { "08:00-09:00" } else { "09:00-09:50" })
}

// Leaves out the records that a clinic is refused for, which the other tests cover.
fn small_clinic(cases: [(When, Who?)], excuses: [Excuse]) -> Clinic {
  weekly = Recurrence { weekday: :monday }
  var clinic = Clinic {
    openings: [Opening { room: "Excimer", when: weekly, span: during("08:00-10:00") }],
    blocks: Who.all.map(who => Block {
      surgeon: who.name,
      room: "Excimer",
      when: weekly,
      span: block_span(who),
    }),
    // the log's ends
    visits: [visit(none, mondays[0], "06:00-06:01"), visit(none, mondays[3], "06:00-06:01")],
  }

  for (when, who) in cases {
    if clinic.visits.any(
      other => other.date == when.date() and shared_minutes(other.span, when.span()) > 0
    ) {
      continue
    }

    clinic.visits.push(Visit {
      room: "Excimer",
      date: when.date(),
      span: when.span(),
      surgeon: who.map(named => "{named.name}"),
    })
  }

  for excuse in excuses {
    match excuse {
      :calibration(when) => clinic.calibrations.push(Calibration {
        room: "Excimer",
        date: when.date(),
        span: when.span(),
      })
      :release(when, who, days) => if shared_minutes(block_span(who), when.span()) > 0 {
        notified = when.date().plus_days(-days) else panic("it's in 2026")
        clinic.releases.push(Release {
          surgeon: who.name,
          room: "Excimer",
          date: when.date(),
          span: when.span(),
          notified,
        })
      }
    }
  }

  clinic
}

fn surgeon_of(visit: Visit) -> Who? {
  if visit.surgeon is some(name) { return Who.from_name(name) }
  amin = shared_minutes(visit.span, block_span(:amin))
  bell = shared_minutes(visit.span, block_span(:bell))
  if bell > amin { :bell } else if amin > 0 { :amin } else { none }
}

fn holder_at(minute: Int) -> Who? { Who.all.first_where(who => has(block_span(who), minute)) }

type Kind = own_case | other_case | turnover | idle
data Fact { minute: Int, kind: Kind, is_calibrating: Bool, is_released: Bool }

// Describes each minute of a span of one day.
fn facts(clinic: Clinic, date: Date, span: Span) -> List<Fact> {
  visits = clinic.visits.filter(visit => visit.date == date)
  List.filled_by(span.end - span.start, offset => {
    minute = span.start + offset
    holder = holder_at(minute)
    var kind = Kind.idle
    if visits.first_where(visit => has(visit.span, minute)) is some(current) {
      kind = if holder is not none and surgeon_of(current) == holder {
        :own_case
      } else {
        :other_case
      }
    } else {
      earlier = visits.filter(visit => visit.span.end <= minute).sorted_by(visit => visit.span.end)
      later = visits.filter(visit => visit.span.start > minute).sorted_by(visit => visit.span.end)
      if earlier.last() is some(before)
          and later.first() is some(after)
          and holder is not none
          and surgeon_of(before) == holder
          and surgeon_of(after) == holder
          and minute - before.span.end < 7 {
        kind = :turnover
      }
    }

    Fact {
      minute,
      kind,
      is_calibrating: clinic.calibrations.any(work => work.date == date and has(work.span, minute)),
      is_released: clinic.releases.any(release => {
        release.date == date
          and has(release.span, minute)
          and Who.from_name(release.surgeon) == holder
          and date.day_number() - release.notified.day_number() >= 2
      }),
    }
  })
}

fn model_use(minutes: [Fact]) -> BlockUse {
  spare = minutes.filter(fact => fact.kind is :other_case | :idle)
  BlockUse {
    used: minutes.count(fact => fact.kind is :own_case),
    turnover: minutes.count(fact => fact.kind is :turnover),
    calibration: spare.count(fact => fact.is_calibrating),
    released: spare.count(fact => fact.is_released and not fact.is_calibrating),
    unused: spare.count(fact => not fact.is_released and not fact.is_calibrating),
  }
}

// A session counts if even one minute is covered by neither a timely release nor calibration.
fn latest_that_count(sessions: [List<Fact>]) -> List<List<Fact>> {
  counting = sessions.filter(minutes => {
    minutes.any(fact => not fact.is_released and not fact.is_calibrating)
  })

  counting.last_items(3)
}

// Tries every span that the block could be cut down to, and keeps the shortest and then earliest.
fn model_advice(block: Span, sessions: [List<Fact>]) -> Advice {
  busy = latest_that_count(sessions)
    .map(minutes => minutes.filter(fact => fact.kind is not :idle or fact.is_calibrating))
  if busy.size < 2 { return :too_few_sessions }
  wholly_empty = busy.count(minutes => minutes.is_empty())
  if wholly_empty >= 2 { return :drop(wholly_empty) }

  for length in 10..block.end - block.start by 10 {
    for start in block.start..=block.end - length by 10 {
      kept = Span { start, end: start + length }
      fits = busy.count(minutes => minutes.all(fact => has(kept, fact.minute)))
      if fits >= 2 { return :shorten(kept, fits) }
    }
  }

  :keep
}

test "the report matches the model" (cases: List<(When, Who?)>, excuses: List<Excuse>) {
  clinic = small_clinic(cases, excuses)
  actual = analyze(clinic, on("2026-03-10"), policy)

  open = mondays.flat_map(date => facts(clinic, on(date), during("08:00-10:00")))
  room = actual.rooms.values()[0]
  expect room.open == 480
  expect room.in_block == open.count(fact => fact.kind is :own_case)
  expect room.spillover == open.count(fact => fact.kind is :other_case)
  expect room.turnover == open.count(fact => fact.kind is :turnover)
  expect room.idle == open.count(fact => fact.kind is :idle)
  expect room.calibration == open.count(fact => fact.kind is :idle and fact.is_calibrating)
  expect room.in_block + room.spillover + room.after_hours
    == clinic.visits.sum(visit => visit.span.end - visit.span.start)

  for index, who in Who.all {
    sessions = mondays.map(date => facts(clinic, on(date), block_span(who)))
    surgeon = actual.surgeons.get(who.name) else panic("both have blocks")
    expect surgeon.months.values()
      == [model_use(sessions[0] + sessions[1]), model_use(sessions[2] + sessions[3])]
    expect surgeon.total == model_use(sessions.flat_map(minutes => minutes))
    own_visits = clinic.visits.filter(visit => surgeon_of(visit) == who)
    expect surgeon.total.used + surgeon.spillover
      == own_visits.sum(visit => visit.span.end - visit.span.start)
    expect actual.blocks[index].advice == model_advice(block_span(who), sessions)
    expect actual.blocks[index].sessions_looked_at == latest_that_count(sessions).size
  }
}

test "one more release or calibration lowers nobody's score for any month" (
  cases: List<(When, Who?)>,
  excuses: List<Excuse>,
  extra: Excuse,
) {
  before = analyze(small_clinic(cases, excuses), on("2026-03-10"), policy)
  after = analyze(small_clinic(cases, excuses + [extra]), on("2026-03-10"), policy)
  for name, earlier in before.surgeons {
    later = after.surgeons.get(name) else panic("both have blocks")
    later_uses = later.months.values() + [later.total]
    for index, use in earlier.months.values() + [earlier.total] {
      expect (later_uses[index].score() else 0.0) >= (use.score() else 0.0)
    }
  }
}

type Cover = calibration | release

// Covers a whole session with these pieces, end to end, and a release of whatever they leave. Each
// release gives just enough notice.
fn whole_cover(week: Week, who: Who, pieces: [(Cover, Slots)]) -> List<Excuse> {
  var excuses = List<Excuse>(), slot = (block_span(who).start - 470) / 5
  for (cover, slots) in pieces + [(:release, 14)] {
    if 470 + 5 * slot >= block_span(who).end { break }
    when = When { week, slot, slots }
    excuses.push(if cover is :release { :release(when, who, 2) } else { :calibration(when) })
    slot += slots
  }

  excuses
}

test "whatever happens in a wholly covered session, the advice is as if it had been a holiday" (
  cases: List<(When, Who?)>,
  excuses: List<Excuse>,
  pieces: List<(Cover, Slots)>,
) {
  for week in 0..mondays.size {
    holiday = Clinic { ..small_clinic(cases, excuses), holidays: [on(mondays[week])] }
    expected = analyze(holiday, on("2026-03-10"), policy)
    for index, who in Who.all {
      covered = small_clinic(cases, excuses + whole_cover(week, who, pieces))
      expect analyze(covered, on("2026-03-10"), policy).blocks[index] == expected.blocks[index]
    }
  }
}
