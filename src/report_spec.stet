// What a report has to say, in terms of the clinic's records, for the claims on `analyze`.
part of report

spec fn is_asked_for(date: Date, through: Date, months: Int) -> Bool {
  date <= through and 12 * (through.year - date.year) + through.month - date.month < months
}

spec fn is_reported(date: Date, clinic: Clinic, through: Date, months: Int) -> Bool {
  (any visit in clinic.visits {
    is_asked_for(visit.date, through, months) and visit.date <= date
  })
    and any visit in clinic.visits {
      is_asked_for(visit.date, through, months) and date <= visit.date
    }
}

internal spec fn Period.dates(self) -> [Date] {
  claim every date: Date { result.has(date) == (@first <= date <= @last) } by {
    time.epoch_day_is_monotonic(date, @first)
    time.epoch_day_is_monotonic(@last, date)
  }

  @first.through(@last)
}

spec fn room_minutes(figure: Figure, clinic: Clinic, policy: Policy, room: Str, date: Date) -> Int {
  day = clinic.day_of(room, date, policy.turnover_allowance) else return 0
  figure_minutes(figure, day, calibrations_on(clinic.calibrations, room, date), minutes_per_day)
}

spec fn is_use_of_room(
  use: RoomUse,
  clinic: Clinic,
  policy: Policy,
  room: Str,
  dates: [Date],
) -> Bool {
  every figure: Figure {
    use.minutes(figure) == dates.sum(date => room_minutes(figure, clinic, policy, room, date))
  }
}

// One of a surgeon's figures, for one month or, if that's none, for the whole period.
data Cell { surgeon: Text, month: YearMonth?, kind: Mark }

spec fn SurgeonUse.minutes(self, month: YearMonth?, kind: Mark) -> Int {
  if month is some(only) {
    (@months.get(only) else BlockUse {}).minutes(kind)
  } else {
    @total.minutes(kind)
  }
}

spec fn reported(cell: Cell, surgeons: Map<Text, SurgeonUse>) -> Int {
  use = surgeons.get(cell.surgeon) else return 0
  use.minutes(cell.month, cell.kind)
}

// What the block's session on this date, if it has one, adds to the cell.
spec fn session_minutes(
  cell: Cell,
  clinic: Clinic,
  policy: Policy,
  block: Block,
  date: Date,
) -> Int {
  if block.surgeon != cell.surgeon or not clinic.takes_place(block.when, date) { return 0 }
  if cell.month is some(only) and (only.year != date.year or only.month != date.month) { return 0 }
  day = clinic.day_of(block.room, date, policy.turnover_allowance) else return 0
  excuses = clinic.excuses_on(block.room, date, policy.notice_days)
  marked_minutes(cell.kind, day, block.session(), excuses, block.span.end)
}

spec fn block_minutes(
  cell: Cell,
  clinic: Clinic,
  policy: Policy,
  blocks: [Block],
  dates: [Date],
) -> Int {
  blocks.sum(block => dates.sum(date => session_minutes(cell, clinic, policy, block, date)))
}

spec fn reported_spillover(surgeon: Str, surgeons: Map<Text, SurgeonUse>) -> Int {
  surgeons.get(surgeon)?.spillover else 0
}

spec fn spillover_among(surgeon: Str, day: RoomDay, cases: [Case]) -> Int {
  cases.sum(case => if case.surgeon == surgeon { spillover_minutes(day, case) } else { 0 })
}

spec fn spillover_in(
  surgeon: Str,
  clinic: Clinic,
  policy: Policy,
  room: Str,
  dates: [Date],
) -> Int {
  dates.sum(date => {
    if clinic.day_of(room, date, policy.turnover_allowance) is some(day) {
      spillover_among(surgeon, day, day.cases)
    } else {
      0
    }
  })
}

spec fn edges_on(clinic: Clinic, policy: Policy, block: Block, date: Date) -> EmptyEdges {
  // A session that counts, in a clinic that isn't refused, never falls back on this.
  nothing = EmptyEdges { start: 0, end: 0 }
  day = clinic.day_of(block.room, date, policy.turnover_allowance) else return nothing
  excuses = clinic.excuses_on(block.room, date, policy.notice_days)
  EmptyEdges.of_span(day, block.span, excuses.calibrations)
}

spec fn history_of(clinic: Clinic, policy: Policy, block: Block, dates: [Date]) -> [EmptyEdges] {
  dates
    .filter(date => counts_for_advice(clinic, policy, block, date))
    .map(date => edges_on(clinic, policy, block, date))
}

spec fn is_from_history(
  entry: BlockAdvice,
  clinic: Clinic,
  policy: Policy,
  period: Period,
) -> Bool {
  history = history_of(clinic, policy, entry.block, period.dates())
  entry.advice == trims.advise(entry.block.span, history, policy.trims)
    and entry.sessions_looked_at == min(history.size, policy.trims.lookback)
}

spec fn is_current(block: Block, through: Date) -> Bool {
  if block.when.last is some(last) { through < last } else { true }
}

spec fn is_advised(block: Block, entries: [BlockAdvice]) -> Bool {
  any entry in entries { entry.block == block }
}
