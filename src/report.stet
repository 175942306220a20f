// The library's entry point: `analyze` turns a clinic's records into a report.
import time { Date, YearMonth }
import ./block_use { BlockUse }
import ./clinic { Block, Clinic, Room }
import ./room_use { RoomUse }
import ./span { Minute }
import ./trims { Advice, Count, EmptyEdges, TrimRule }

pub type Days = Int where it >= 0, "can't be negative"

pub data Policy {
  months: Count = 3,  // calendar months to cover, the last of which may be partial
  notice_days: Days = 7,
  turnover_allowance: Minute = 10,
  trims: TrimRule = TrimRule {},
}

// Both dates are included.
pub data Period { first: Date, last: Date }

pub data SurgeonUse {
  months: Map<YearMonth, BlockUse> = Map(),  // only those in which the surgeon had a session
  total: BlockUse = BlockUse {},
  spillover: Int = 0,  // minutes of cases outside the surgeon's blocks, in or after hours
}

pub data BlockAdvice { block: Block, advice: Advice, sessions_looked_at: Int }

pub data Report {
  period: Period,
  latest_case: Date,  // If this is well before the period's end, the log may be out of date.
  rooms: Map<Text, RoomUse> = Map(),
  surgeons: Map<Text, SurgeonUse> = Map(),
  blocks: List<BlockAdvice> = [],  // those that haven't ended by the period's last day
}

pub data NoCases { through: Date }

pub NoCases is Shown {
  fn text(self) -> Text { "no case is on record on or before {@through}" }
}

// The log of cases has to be complete through that date, or its missing days will count as idle.
pub fn analyze(clinic: Clinic, through: Date, policy: Policy = Policy {}) -> Report {
  case_dates = clinic.visits.map(visit => visit.date).filter(date => date <= through)
  (some(earliest_case), some(latest_case)) = (case_dates.min(), case_dates.max())
    else fail NoCases { through }

  var report = Report { period: recent_period(earliest_case, through, policy.months), latest_case }
  for room in clinic.rooms() { report.add_room(room, policy) }
  report
}

// A period never starts before the log does, or every block would look empty until then.
fn recent_period(log_start: Date, through: Date, months: Count) -> Period {
  last_month = through.year_month()
  if log_start.year_month().months_until(last_month) < months {
    return Period { first: log_start, last: through }
  }

  first_month = last_month.plus_months(1 - months) else panic("it's later than the log's start")
  Period { first: first_month.first_day(), last: through }
}

fn Report.add_room(edit self, room: Room, policy: Policy) {
  var room_use = RoomUse(), histories = List.filled(room.blocks.size, List<EmptyEdges>())
  for date in @period.first.through(@period.last) {
    day = room.day(date, policy.turnover_allowance)
    excuses = room.excuses(date, policy.notice_days)
    room_use.add_day(day, excuses.calibrations)
    for case in day.cases {
      if case.surgeon is some(name) {
        @surgeons.get_or_insert(name, SurgeonUse {}).spillover += day.spillover_of(case)
      }
    }

    for index, block in room.blocks {
      if not room.has_session(block, date) { continue }
      use = BlockUse.of_session(day, block.session(), excuses)
      @surgeons.get_or_insert(block.surgeon, SurgeonUse {}).add(date.year_month(), use)

      // A session that was wholly excused, as for leave, says nothing about the block's length.
      if use.counted() > 0 {
        histories[index].push(EmptyEdges.of_session(day, block.span, excuses.calibrations))
      }
    }
  }

  @rooms[room.name] = room_use
  for index, block in room.blocks {
    if block.when.has_ended_by(@period.last) { continue }
    @blocks.push(BlockAdvice {
      block,
      advice: trims.advise(block.span, histories[index], policy.trims),
      sessions_looked_at: min(histories[index].size, policy.trims.lookback),
    })
  }
}

fn SurgeonUse.add(edit self, month: YearMonth, use: BlockUse) {
  edit month_use = @months.get_or_insert(month, BlockUse {})
  month_use = month_use.plus(use)
  @total = @total.plus(use)
}
