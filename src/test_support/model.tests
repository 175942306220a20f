// A slow model of the report and the plan. It's written from the README's rules, and shares only
// types with the code that it checks.
import time { Date, YearMonth }
import ../block_use { BlockUse }
import ../clinic { BadRecord, Block, Clinic, Visit }
import ../plan { Plan }
import ../recurrence { Recurrence }
import ../report { BlockAdvice, NoCases, Period, Policy, SurgeonUse, analyze }
import ../span { Span }
import ../timetable { Obstacles, PlannedBlock }
import ../trims { Advice, TrimRule }

fn has(span: Span, minute: Int) -> Bool { span.start <= minute and minute < span.end }

pub fn shared_minutes(a: Span, b: Span) -> Int { max(0, min(a.end, b.end) - max(a.start, b.start)) }

fn minutes_of(span: Span) -> List<Int> {
  List.filled_by(span.end - span.start, offset => span.start + offset)
}

fn is_same_month(date: Date, weeks_later: Int) -> Bool {
  date.plus_days(7 * weeks_later)?.month == date.month
}

pub fn falls_on(when: Recurrence, date: Date) -> Bool {
  // Day 4, which is 1970-01-05, was a Monday.
  if (date.day_number() - 4).floor_mod(7) != Int(when.weekday) { return false }
  if when.first is some(first) and date < first { return false }
  if when.last is some(last) and date > last { return false }
  match when.weeks {
    :all => true
    :alternate(anchor) => (date.day_number() - anchor.day_number()).floor_div(7) % 2 == 0
    :of_month(weeks) => weeks.any(week => {
      if week is :last { return not is_same_month(date, 1) }
      is_same_month(date, -Int(week)) and not is_same_month(date, -Int(week) - 1)
    })
  }
}

pub fn is_in_months(date: Date, through: Date, months: Int) -> Bool {
  date <= through and date.year_month().months_until(through.year_month()) < months
}

fn period_dates(clinic: Clinic, through: Date, months: Int) -> List<Date> {
  logged = clinic.visits
    .map(visit => visit.date)
    .filter(date => is_in_months(date, through, months))
    .sorted()
  if logged.is_empty() { return [] }
  logged[0].through(logged[logged.size - 1])
}

fn open_minutes(clinic: Clinic, room: Str, date: Date) -> Set<Int> {
  openings = clinic.openings.filter(opening => {
    opening.room == room and falls_on(opening.when, date) and not clinic.holidays.has(date)
  })

  Set.of(openings.flat_map(opening => minutes_of(opening.span)))
}

fn blocks_on(clinic: Clinic, room: Str, date: Date) -> List<Block> {
  clinic.blocks.filter(block => {
    block.room == room and falls_on(block.when, date) and not clinic.holidays.has(date)
  })
}

fn surgeon_of(clinic: Clinic, visit: Visit) -> Text? {
  if visit.surgeon is not none { return visit.surgeon }
  blocks_on(clinic, visit.room, visit.date)
    .filter(block => shared_minutes(block.span, visit.span) > 0)
    .sorted_by(block => (-shared_minutes(block.span, visit.span), block.span.start))
    .first()?.surgeon
}

type Kind = own_case | other_case | turnover | idle
data Fact { minute: Int, kind: Kind, is_calibrating: Bool, is_released: Bool }

// `visits` are one room's on one day, and `holder` has the block that the minute is in.
fn kind_of(minute: Int, visits: [Visit], holder: Text?, allowance: Int) -> Kind {
  if visits.first_where(visit => has(visit.span, minute)) is some(current) {
    return if holder is not none and current.surgeon == holder { :own_case } else { :other_case }
  }

  earlier = visits.filter(visit => visit.span.end <= minute).sorted_by(visit => visit.span.end)
  later = visits.filter(visit => visit.span.start > minute).sorted_by(visit => visit.span.end)
  if earlier.last() is some(before)
      and later.first() is some(after)
      and holder is not none
      and before.surgeon == holder
      and after.surgeon == holder
      and minute - before.span.end < allowance {
    return :turnover
  }

  :idle
}

// The clinic's unnamed cases have been given their surgeons, and `dates` are the period's.
data Model { clinic: Clinic, policy: Policy, dates: List<Date> }

fn Model.new(clinic: Clinic, policy: Policy, dates: [Date]) -> Model {
  visits = clinic.visits.map(visit => Visit { ..visit, surgeon: surgeon_of(clinic, visit) })
  Model { clinic: Clinic { ..clinic, visits }, policy, dates }
}

// Describes some minutes of one room's day.
fn Model.facts(self, room: Str, date: Date, minutes: [Int]) -> List<Fact> {
  blocks = blocks_on(@clinic, room, date)
  visits = @clinic.visits.filter(visit => visit.room == room and visit.date == date)
  calibrations = @clinic.calibrations.filter(work => work.room == room and work.date == date)
  releases = @clinic.releases.filter(release => release.room == room and release.date == date)
  minutes.map(minute => {
    holder: Text? = blocks.first_where(block => has(block.span, minute))?.surgeon
    Fact {
      minute,
      kind: kind_of(minute, visits, holder, @policy.turnover_allowance),
      is_calibrating: calibrations.any(work => has(work.span, minute)),
      is_released: releases.any(release => {
        has(release.span, minute)
          and holder == release.surgeon
          and date.day_number() - release.notified.day_number() >= @policy.notice_days
      }),
    }
  })
}

data PastSession { date: Date, month: YearMonth, minutes: List<Fact> }

fn Model.sessions(self, block: Block) -> List<PastSession> {
  held = @dates.filter(date => falls_on(block.when, date) and not @clinic.holidays.has(date))
  held.map(date => PastSession {
    date,
    month: YearMonth { year: date.year, month: date.month },
    minutes: @facts(block.room, date, minutes_of(block.span)),
  })
}

fn model_use(sessions: [PastSession]) -> BlockUse {
  minutes = sessions.flat_map(session => session.minutes)
  spare = minutes.filter(fact => fact.kind is :other_case | :idle)
  BlockUse {
    used: minutes.count(fact => fact.kind is :own_case),
    turnover: minutes.count(fact => fact.kind is :turnover),
    calibration: spare.count(fact => fact.is_calibrating),
    released: spare.count(fact => fact.is_released and not fact.is_calibrating),
    unused: spare.count(fact => not fact.is_released and not fact.is_calibrating),
  }
}

// A surgeon is in the report if they had a session or a case in the period.
fn Model.surgeons(self) -> Map<Text, SurgeonUse> {
  names =
    @clinic.blocks.map(block => block.surgeon) + @clinic.visits.filter_map(visit => visit.surgeon)
  var surgeons = Map<Text, SurgeonUse>()
  for name in Set.of(names) {
    sessions =
      @clinic.blocks.filter(block => block.surgeon == name).flat_map(block => @sessions(block))
    visits = @clinic.visits.filter(visit => visit.surgeon == name and @dates.has(visit.date))
    if sessions.is_empty() and visits.is_empty() { continue }

    by_month = sessions.group_by(session => session.month)
    total = model_use(sessions)
    surgeons[name] = SurgeonUse {
      months: Map.of_pairs(by_month.map((month, held) => (month, model_use(held)))),
      total,
      spillover: visits.sum(visit => visit.span.end - visit.span.start) - total.used,
    }
  }

  surgeons
}

// A session counts if even one minute is covered by neither a timely release nor calibration.
fn Model.latest_sessions(self, block: Block) -> List<PastSession> {
  counting = @sessions(block).filter(session => {
    session.minutes.any(fact => not fact.is_released and not fact.is_calibrating)
  })

  counting.last_items(@policy.trims.lookback)
}

fn Model.advice(self, block: Block) -> BlockAdvice {
  latest = @latest_sessions(block)
  BlockAdvice {
    block,
    advice: model_advice(block.span, latest, @policy.trims),
    sessions_looked_at: latest.size,
  }
}

// Tries every span that the block could be cut down to, and keeps the shortest and then earliest.
fn model_advice(block: Span, latest: [PastSession], rule: TrimRule) -> Advice {
  busy = latest.map(
    session => session.minutes.filter(fact => fact.kind is not :idle or fact.is_calibrating)
  )
  if busy.size < rule.required { return :too_few_sessions }
  wholly_empty = busy.count(minutes => minutes.is_empty())
  if wholly_empty >= rule.required { return :drop(wholly_empty) }

  for length in 1..block.end - block.start {
    for start in block.start..=block.end - length by rule.step {
      kept = Span { start, end: start + length }
      if (block.end - kept.end) % rule.step != 0 { continue }
      fits = busy.count(minutes => minutes.all(fact => has(kept, fact.minute)))
      if fits >= rule.required { return :shorten(kept, fits) }
    }
  }

  :keep
}

fn has_overlap(spans: [Span]) -> Bool {
  minutes = spans.flat_map(span => minutes_of(span))
  Set.of(minutes).size < minutes.size
}

// `dates` are the period's. An unknown room is refused on any date.
fn has_bad_record(clinic: Clinic, dates: [Date]) -> Bool {
  rooms = Set.of(clinic.openings.map(opening => opening.room))
  named_rooms = clinic.blocks.map(block => block.room)
    + clinic.visits.map(visit => visit.room)
    + clinic.calibrations.map(work => work.room)
    + clinic.releases.map(release => release.room)
  if named_rooms.any(room => not rooms.has(room)) { return true }

  for room in rooms {
    for date in dates {
      blocks = blocks_on(clinic, room, date).map(block => block.span)
      visits = clinic.visits.filter(visit => visit.room == room and visit.date == date)
      if has_overlap(blocks) or has_overlap(visits.map(visit => visit.span)) { return true }
      open = open_minutes(clinic, room, date)
      if blocks.any(span => minutes_of(span).any(minute => not open.has(minute))) { return true }
    }
  }

  clinic.releases.any(release => {
    dates.has(release.date) and not clinic.blocks.any(block => {
      block.surgeon == release.surgeon
        and block.room == release.room
        and falls_on(block.when, release.date)
        and shared_minutes(block.span, release.span) > 0
    })
  })
}

fn current_blocks(clinic: Clinic, through: Date) -> List<Block> {
  clinic.blocks.filter(block => not (block.when.last is some(last) and last <= through))
}

pub fn expect_as_modeled(clinic: Clinic, through: Date, policy: Policy) {
  dates = period_dates(clinic, through, policy.months)
  if dates.is_empty() {
    expect analyze(clinic, through, policy) fails NoCases { .. }
    return
  }

  if has_bad_record(clinic, dates) {
    expect analyze(clinic, through, policy) fails BadRecord(_)
    return
  }

  model = Model(clinic, policy, dates)
  actual = analyze(clinic, through, policy)
  expect actual.period == Period { first: dates[0], last: dates[dates.size - 1] }
  expect actual.surgeons == model.surgeons()

  rooms = Set.of(clinic.openings.map(opening => opening.room)).keys()
  current = current_blocks(clinic, through)
  by_room = rooms.flat_map(room => current.filter(block => block.room == room))
  expect actual.blocks == by_room.map(block => model.advice(block))

  expect actual.rooms.keys() == rooms
  for name, room in actual.rooms {
    open = dates.flat_map(date => model.facts(name, date, open_minutes(clinic, name, date).keys()))
    expect room.open == open.size
    expect room.in_block == open.count(fact => fact.kind is :own_case)
    expect room.spillover == open.count(fact => fact.kind is :other_case)
    expect room.turnover == open.count(fact => fact.kind is :turnover)
    expect room.idle == open.count(fact => fact.kind is :idle)
    expect room.calibration == open.count(fact => fact.kind is :idle and fact.is_calibrating)
    in_room = clinic.visits.filter(visit => visit.room == name and dates.has(visit.date))
    expect room.in_block + room.spillover + room.after_hours
      == in_room.sum(visit => visit.span.end - visit.span.start)
  }
}

fn Model.visits_on(self, room: Str, date: Date) -> List<Visit> {
  @clinic.visits
    .filter(visit => visit.room == room and visit.date == date)
    .sorted_by(visit => visit.span.start)
}

// Returns the cases in the list of the block's session, in order.
fn Model.list(self, block: Block, date: Date) -> List<Visit> {
  visits = @visits_on(block.room, date)
  var list = visits.filter(visit => {
    visit.surgeon == block.surgeon and shared_minutes(visit.span, block.span) > 0
  })

  while list.last()?.span is some(last)
      and visits.first_where(visit => visit.span.start >= last.end) is some(next)
      and (next.surgeon else block.surgeon) == block.surgeon
      and next.span.start <= last.end + @policy.gap {
    list.push(next)
  }

  taken = blocks_on(@clinic, block.room, date)
    .filter(other => other.span.start < block.span.start)
    .flat_map(other => @list(other, date))
  while list.first()?.span is some(first)
      and visits.last_where(visit => visit.span.end <= first.start) is some(previous)
      and (previous.surgeon else block.surgeon) == block.surgeon
      and first.start <= previous.span.end + @policy.gap
      and not taken.has(previous) {
    list.insert(0, previous)
  }

  list
}

// Returns the minutes that the list reached.
fn Model.reach(self, block: Block, date: Date) -> List<Int> {
  list = @list(block, date)
  if list.is_empty() { return [] }
  own = blocks_on(@clinic, block.room, date).filter(other => other.surgeon == block.surgeon)
  minutes = minutes_of(Span { start: list[0].span.start, end: list[list.size - 1].span.end })
  minutes.filter(minute => not own.any(other => {
    block.span.start < other.span.start <= minute or minute < other.span.end < block.span.end
  }))
}

// Lists the whole steps beyond an edge, going outward.
fn steps_from(hours: Span, is_end: Bool, step: Int) -> List<Span> {
  to_midnight = if is_end { 1440 - hours.end } else { hours.start }
  List.filled_by(to_midnight / step, at => {
    start = if is_end { hours.end + at * step } else { hours.start - (at + 1) * step }
    Span { start, end: start + step }
  })
}

fn with_step(hours: Span?, step: Span) -> Span? {
  hours.map(held => Span { start: min(held.start, step.start), end: max(held.end, step.end) })
}

fn Model.needed_steps(self, entry: PlannedBlock, is_end: Bool) -> List<Span> {
  (block, rule) = (entry.block, @policy.trims)
  kept = entry.kept else return []
  if not has(kept, if is_end { block.span.end - 1 } else { block.span.start }) { return [] }
  reaches = @latest_sessions(block).map(session => @reach(block, session.date))
  steps_from(kept, is_end, rule.step).filter(step => {
    reaches.count(minutes => minutes.any(minute => has(step, minute))) >= rule.required
  })
}

fn Model.before_growth(self, block: Block, through: Date) -> PlannedBlock {
  kept: Span? = match @advice(block).advice {
    :drop(_) => none
    :shorten(hours, _) => hours
    else => block.span
  }

  coming_dates = List
    .filled_by(364, at => Date.from_day_number(through.day_number() + at + 1))
    .filter(date => falls_on(block.when, date) and not @clinic.holidays.has(date))
  PlannedBlock { block, coming_dates, kept, needs: kept, planned: kept }
}

fn Model.obstacles(self, entry: PlannedBlock, steps: [Span], plan: [PlannedBlock]) -> Obstacles {
  var found = Obstacles {}
  for step in steps {
    holders = plan.filter(other => {
      other.block.room == entry.block.room
        and other.planned is some(hours)
        and shared_minutes(hours, step) > 0
    })

    for date in entry.coming_dates {
      open = @clinic.openings.filter(opening => {
        opening.room == entry.block.room and falls_on(opening.when, date)
      })

      if minutes_of(step).any(minute => not open.any(opening => has(opening.span, minute))) {
        found.is_closed = true
      }

      for other in holders {
        if falls_on(other.block.when, date) { found.surgeons.push_unique(other.block.surgeon) }
      }
    }
  }

  found
}

// Names the other surgeons whose hours lie less than a changeover after `hours`, or else before.
fn Model.too_close(
  self,
  entry: PlannedBlock,
  hours: Span,
  is_end: Bool,
  plan: [PlannedBlock],
) -> List<Text> {
  plan.filter_map(other => {
    theirs = try other.planned
    (earlier, later) = if is_end { (hours, theirs) } else { (theirs, hours) }
    is_near = other.block.surgeon != entry.block.surgeon
      and other.block.room == entry.block.room
      and earlier.end <= later.start < earlier.end + @policy.changeover
      and entry.coming_dates.any(date => falls_on(other.block.when, date))
    if is_near { other.block.surgeon } else { none }
  })
}

// Returns how many of the steps that an edge needs it gets.
fn Model.steps_served(
  self,
  entry: PlannedBlock,
  steps: [Span],
  is_end: Bool,
  plan: [PlannedBlock],
) -> Int {
  var served = steps.find_where(step => {
    @obstacles(entry, [step], plan) != Obstacles {}
      or (not is_end and not @too_close(entry, step, is_end, plan).is_empty())
  }) else steps.size

  // An end gives steps back, but only advice takes a block's own time.
  while is_end
      and served > 0
      and not @too_close(entry, steps[served - 1], is_end, plan).is_empty() {
    served -= 1
  }

  served
}

// Serves every room's blocks together, in the order of their rows.
fn Model.plan(self, through: Date) -> List<PlannedBlock> {
  var plan = current_blocks(@clinic, through).map(block => @before_growth(block, through))
  var refused = List.filled(plan.size, List<(Span, Bool)>())
  for is_end in [true, false] {
    for at in 0..plan.size {
      steps = @needed_steps(plan[at], is_end)
      for step in steps { plan[at].needs = with_step(plan[at].needs, step) }
      if plan[at].coming_dates.is_empty() { continue }
      served = @steps_served(plan[at], steps, is_end, plan)
      for step in steps[..served] { plan[at].planned = with_step(plan[at].planned, step) }
      if steps.get(served) is some(step) { refused[at].push((step, is_end)) }
    }
  }

  for at in 0..plan.size {
    var found = @obstacles(plan[at], refused[at].map(((step, _)) => step), plan)
    for (step, is_end) in refused[at] {
      for name in @too_close(plan[at], step, is_end, plan) { found.surgeons.push_unique(name) }
    }

    found.surgeons.sort_by(name => name.lower_ascii())
    plan[at].stopped_by = found
  }

  plan
}

// Counts the minutes that `hours` has and `other` doesn't.
fn minutes_beyond(hours: Span?, other: Span?) -> Int {
  minutes_of(hours else return 0).count(minute => not (other is some(span) and has(span, minute)))
}

// The clinic has to be one that gets a report.
pub fn expect_plan_as_modeled(actual: Plan, clinic: Clinic, through: Date, policy: Policy) {
  plan = Model(clinic, policy, period_dates(clinic, through, policy.months)).plan(through)
  expect actual.blocks
    == actual.report.rooms.keys().flat_map(room => plan.filter(entry => entry.block.room == room))
  expect actual.minutes_freed()
    == plan.sum(entry => minutes_beyond(entry.block.span, entry.planned) * entry.coming_dates.size)
  expect actual.minutes_added()
    == plan.sum(entry => minutes_beyond(entry.planned, entry.block.span) * entry.coming_dates.size)
}
