// Makes valid clinics from a seed, with several rooms and surgeons, holidays and every kind of
// recurrence. Generated lists would be too sparse to fill weeks of sessions with cases.
import random { Rng }
import time { Date }
import ../clinic { Block, Calibration, Clinic, Opening, Release, Visit }
import ../recurrence { Recurrence, WeekOfMonth, Weekday, Weeks }
import ../report { Policy }
import ../span { Span, whole_day }
import ../trims { TrimRule }
import ./helpers { on }
import ./model { falls_on, shared_minutes }

const rooms: List<Text> = ["Excimer", "YAG"]
const surgeons: List<Text> = ["Amin", "Bell", "Cho"]

// Every room is open for at least these hours, on each of the clinic's weekdays.
const usual_hours = Span { start: 480, end: 570 }

// These run over a new year and a leap day.
const calendar: List<Date> = on("2027-12-20").through(on("2028-03-08"))

pub data Question { clinic: Clinic, through: Date, policy: Policy }

pub fn random_question(seed: u64) -> Question {
  var rng = random.new(seed)
  required = rng.between(1, 4)
  Question {
    clinic: random_clinic(edit rng),
    through: shifted(on("2028-02-10"), rng.below(35)),
    policy: Policy {
      months: rng.between(1, 4),
      notice_days: rng.below(4),
      turnover_allowance: pick(edit rng, [0, 3, 7, 30]),
      trims: TrimRule {
        required,
        lookback: required + rng.below(3),
        step: pick(edit rng, [1, 5, 7, 15]),
      },
    },
  }
}

// In this clinic lists often overrun, and the coming year has changes, which may clash.
pub fn question_to_plan(seed: u64) -> Question {
  var question = random_question(seed), rng = random.new(~seed)
  question.policy.gap = pick(edit rng, [0, 2, 5, 30, 1440])
  edit clinic = question.clinic
  for block in copy clinic.blocks {
    for entry in [block.span.start - 14, block.span.end - 4] {
      if rng.chance(0.6) { add_overruns(edit rng, edit clinic, block, entry) }
    }

    var when = random_recurrence(edit rng, block.when.weekday)
    first = shifted(question.through, rng.between(1, 400))
    when.first = first
    when.last = if rng.chance(0.3) { shifted(first, rng.below(30)) } else { none }
    (room, span) = (block.room, random_span(edit rng))
    match rng.below(4) {
      0 => clinic.blocks.push(Block { surgeon: pick(edit rng, surgeons), room, when, span })
      1 => clinic.holidays.append(first.through(shifted(first, 20)))
      else => {
        until_then = Recurrence { weekday: when.weekday, last: when.last }
        clinic.openings.push(Opening { room, when: until_then, span })
      }
    }
  }

  rng.shuffle(edit clinic.blocks)
  question
}

// Here short blocks also begin in the coming year, just beyond where others' lists overrun.
pub fn question_with_changeover(seed: u64) -> Question {
  var question = question_to_plan(seed), rng = random.new(seed +% 1)
  question.policy.changeover = pick(edit rng, [1, 5, 6, 10, 15, 26, 1440])

  // An edge has to need several steps for a changeover to leave it only some.
  question.policy.trims.step = pick(edit rng, [1, 2, 3, 5, 7])
  for block in copy question.clinic.blocks {
    start = pick(edit rng, [block.span.start - 25, block.span.end + 5]) + rng.below(15)
    when = Recurrence { ..block.when, first: shifted(question.through, rng.between(1, 400)) }
    if when.last is none and rng.chance(0.5) {
      (surgeon, span) = (pick(edit rng, surgeons), Span { start, end: start + 5 })
      question.clinic.blocks.push(Block { surgeon, room: block.room, when, span })
    }
  }

  question
}

// Gives each of the block's dates a run of cases that begins at `entry`.
fn add_overruns(edit rng: Rng, edit clinic: Clinic, block: Block, entry: Int) {
  for date in calendar.filter(date => falls_on(block.when, date)) {
    var start = entry
    for _ in 0..3 {
      span = Span { start, end: start + rng.between(2, 9) }
      surgeon: Text? = if rng.chance(0.6) { block.surgeon } else { anyone(edit rng) }
      add_visit(edit clinic, Visit { room: block.room, date, span, surgeon })
      start = span.end + rng.below(4)
    }
  }
}

fn pick<T: Copy>(edit rng: Rng, items: [T]) -> T {
  rng.choice(items) else panic("no list is empty")
}

fn shifted(date: Date, days: Int) -> Date { date.plus_days(days) else panic("it's near 2028") }

fn random_clinic(edit rng: Rng) -> Clinic {
  weekdays = rng.sample(Weekday.all, 2)
  workdays =
    calendar.filter(date => weekdays.any(weekday => falls_on(Recurrence { weekday }, date)))
  var clinic = Clinic { holidays: rng.sample(workdays, rng.below(4)) }
  for room in rooms {
    for weekday in weekdays { add_timetable(edit rng, edit clinic, room, weekday) }

    // These fall anywhere, even outside the blocks and on a day when the room is closed.
    for date in workdays + rng.sample(calendar, 2) {
      if rng.chance(0.4) {
        add_visit(edit clinic, Visit {
          room,
          date,
          span: random_span(edit rng),
          surgeon: anyone(edit rng),
        })
      }

      while rng.chance(0.2) {
        clinic.calibrations.push(Calibration { room, date, span: random_span(edit rng) })
      }
    }
  }

  for block in copy clinic.blocks { fill_sessions(edit rng, edit clinic, block) }

  rng.shuffle(edit clinic.openings)
  rng.shuffle(edit clinic.blocks)
  rng.shuffle(edit clinic.visits)
  rng.shuffle(edit clinic.calibrations)
  rng.shuffle(edit clinic.releases)
  clinic
}

fn add_timetable(edit rng: Rng, edit clinic: Clinic, room: Str, weekday: Weekday) {
  weekly = Recurrence { weekday }
  middle = rng.between(usual_hours.start + 1, usual_hours.end - 1)
  clinic.openings += [
    Opening { room, when: weekly, span: Span { start: usual_hours.start, end: middle } },
    Opening { room, when: weekly, span: Span { start: middle, end: usual_hours.end } },
    Opening { room, when: random_recurrence(edit rng, weekday), span: random_span(edit rng) },
  ]

  // Two blocks may have the same hours, as long as they never fall on the same date.
  for _ in 0..4 {
    block = Block {
      surgeon: pick(edit rng, surgeons),
      room,
      when: random_recurrence(edit rng, weekday),
      span: part_of(edit rng, usual_hours, grain: 10),
    }

    if not clinic.blocks.any(other => ever_overlap(block, other)) { clinic.blocks.push(block) }
  }
}

fn ever_overlap(a: Block, b: Block) -> Bool {
  a.room == b.room
    and shared_minutes(a.span, b.span) > 0
    and calendar.any(date => falls_on(a.when, date) and falls_on(b.when, date))
}

// Gives each of the block's dates some cases and releases, even if it's a holiday.
fn fill_sessions(edit rng: Rng, edit clinic: Clinic, block: Block) {
  most_cases = rng.below(7)
  for date in calendar.filter(date => falls_on(block.when, date)) {
    for _ in 0..rng.between(0, most_cases) {
      start = rng.between(block.span.start - 5, block.span.end)
      add_visit(edit clinic, Visit {
        room: block.room,
        date,
        span: Span { start, end: start + rng.between(1, 12) },
        surgeon: if rng.chance(0.6) { block.surgeon } else { anyone(edit rng) },
      })
    }

    while rng.chance(0.3) {
      clinic.releases.push(Release {
        surgeon: block.surgeon,
        room: block.room,
        date,
        span: if rng.chance(0.4) { whole_day } else { part_of(edit rng, block.span, grain: 5) },
        notified: shifted(date, rng.between(-4, 1)),
      })
    }
  }
}

fn add_visit(edit clinic: Clinic, visit: Visit) {
  is_taken = clinic.visits.any(other => {
    other.date == visit.date
      and other.room == visit.room
      and shared_minutes(other.span, visit.span) > 0
  })

  if not is_taken { clinic.visits.push(visit) }
}

// Diaz holds no block.
fn anyone(edit rng: Rng) -> Text? {
  if rng.chance(0.5) { none } else { pick(edit rng, surgeons + ["Diaz"]) }
}

fn random_recurrence(edit rng: Rng, weekday: Weekday) -> Recurrence {
  start = pick(edit rng, calendar[..50])
  weeks: Weeks = match rng.below(4) {
    0 => :alternate(start)
    1 => :of_month(rng.sample(WeekOfMonth.all, rng.between(1, 3)))
    else => :all
  }

  Recurrence {
    weekday,
    weeks,
    first: if weeks is :alternate(_) or rng.chance(0.3) { start } else { none },
    last: if rng.chance(0.3) { shifted(start, rng.below(60)) } else { none },
  }
}

// It's in or near the usual hours.
fn random_span(edit rng: Rng) -> Span {
  start = usual_hours.start + 5 * rng.between(-4, 20)
  Span { start, end: start + 5 * rng.between(1, 8) }
}

fn part_of(edit rng: Rng, span: Span, grain: Int) -> Span {
  parts = (span.end - span.start) / grain
  first = rng.below(parts)
  Span {
    start: span.start + grain * first,
    end: span.start + grain * rng.between(first + 1, parts),
  }
}

pub type Mistake = block | visit | calibration | release | short_log

// Adds a record that has no regard for the others, and so may or may not be valid, or else loses
// nearly all of the log.
pub fn make_mistake(edit rng: Rng, edit clinic: Clinic, mistake: Mistake) {
  near = pick(edit rng, clinic.visits)
  room: Text = if rng.chance(0.1) { "Femto" } else { pick(edit rng, rooms) }
  (surgeon, date, span) = (pick(edit rng, surgeons), near.date, random_span(edit rng))
  match mistake {
    :block => {
      when = random_recurrence(edit rng, Weekday.of_date(date))
      clinic.blocks.push(Block { surgeon, room, when, span })
    }
    :visit => clinic.visits.push(Visit { room, date, span })
    :calibration => clinic.calibrations.push(Calibration { room, date, span })
    :release => clinic.releases.push(Release { surgeon, room, date, span, notified: date })
    :short_log => clinic.visits.truncate(rng.below(3))
  }
}
