// The next timetable: each block has what its advice leaves, and grows where its lists need it to.
import time { Date }
import ./block_use { Excuses }
import ./clinic { Block, Clinic, Room }
import ./day { Session }
import ./lists
import ./needs { kept_hours, needed_hours }
import ./report { BlockAdvice, Period, Policy, Report, analyze }
import ./span { Span }
import ./timetable { PlannedBlock }

pub const weeks_planned = 52

// `blocks` has an item for each of `report.blocks`, in the same order.
pub data Plan { report: Report, blocks: List<PlannedBlock> }

pub fn Plan.minutes_freed(self) -> Int {
  @blocks.sum(entry => (entry.block.span.length() - length(entry.kept)) * entry.coming_dates.size)
}

pub fn Plan.minutes_added(self) -> Int {
  @blocks.sum(entry => (length(entry.planned) - length(entry.kept)) * entry.coming_dates.size)
}

fn length(hours: Span?) -> Int { hours?.length() else 0 }

// Plans the weeks after `through`, from the report on the months that end with it.
pub fn make_plan(clinic: Clinic, through: Date, policy: Policy = Policy {}) -> Plan {
  findings = analyze(clinic, through, policy)
  coming = dates_after(through)
  var blocks = List<PlannedBlock>()
  for room in clinic.rooms() { blocks.append(plan_room(room, findings, coming, policy)) }
  Plan { report: findings, blocks }
}

// There are fewer if the calendar ends first.
fn dates_after(through: Date) -> List<Date> {
  var dates = List<Date>()
  for days in 1..=7 * weeks_planned { dates.push(through.plus_days(days) else break) }
  dates
}

// One room on one day of the period.
data PastDay { date: Date, excuses: Excuses, reaches: Map<Session, Span> }

fn past_days(room: Room, period: Period, policy: Policy) -> List<PastDay> {
  period.first.through(period.last).map(date => PastDay {
    date,
    excuses: room.excuses(date, policy.notice_days),
    reaches: lists.reaches(room.day(date, policy.turnover_allowance), policy.gap),
  })
}

fn plan_room(room: Room, findings: Report, coming: [Date], policy: Policy) -> List<PlannedBlock> {
  past = past_days(room, findings.period, policy)
  var blocks = findings.blocks
    .filter(entry => entry.block.room == room.name)
    .map(entry => before_growth(entry, room, past, coming, policy))
  open = Map.of(coming, date => (date, room.hours(date)))
  timetable.share_out(edit blocks, open, policy.trims.step)
  blocks
}

fn before_growth(
  entry: BlockAdvice,
  room: Room,
  past: [PastDay],
  coming: [Date],
  policy: Policy,
) -> PlannedBlock {
  block = entry.block
  kept = kept_hours(block.span, entry.advice)
  history = reaches_of(block, room, past)
  latest = history.last_items(policy.trims.lookback)
  PlannedBlock {
    block,
    coming_dates: coming.filter(date => room.has_session(block, date)),
    kept,
    needs: kept.map(hours => needed_hours(block.span, hours, latest, policy.trims)),
    planned: kept,
  }
}

// Returns an item for each of the block's sessions that count, oldest first.
fn reaches_of(block: Block, room: Room, past: [PastDay]) -> List<Span?> {
  session = block.session()
  var reaches = List<Span?>()
  for day in past {
    if room.has_session(block, day.date) and not day.excuses.covers_all_of(session) {
      reaches.push(day.reaches.get(session))
    }
  }

  reaches
}
