// Steps in the proofs about reports. No caller needs these.
part of report

// Each of the next three says how the surgeons' figures have grown, and that none has otherwise.
spec fn has_added_cases(
  now: Map<Text, SurgeonUse>,
  was: Map<Text, SurgeonUse>,
  cases: [Case],
  day: RoomDay,
) -> Bool {
  (every cell: Cell { reported(cell, now) == reported(cell, was) }) and every name: Text {
    reported_spillover(name, now)
      == reported_spillover(name, was) + spillover_among(name, day, cases)
  }
}

spec fn has_added_sessions(
  now: Map<Text, SurgeonUse>,
  was: Map<Text, SurgeonUse>,
  blocks: [Block],
  room: Room,
  past: PastDay,
) -> Bool {
  (every name: Text {
    reported_spillover(name, now) == reported_spillover(name, was)
  })
    and every cell: Cell {
      reported(cell, now)
        == reported(cell, was) + blocks.sum(block => added_to(cell, room, block, past))
    }
}

spec fn has_added_days(
  now: Map<Text, SurgeonUse>,
  was: Map<Text, SurgeonUse>,
  dates: [Date],
  room: Room,
  clinic: Clinic,
  policy: Policy,
) -> Bool {
  (every cell: Cell {
    reported(cell, now)
      == reported(cell, was) + block_minutes(cell, clinic, policy, room.blocks, dates)
  })
    and every name: Text {
      reported_spillover(name, now)
        == reported_spillover(name, was) + spillover_in(name, clinic, policy, room.name, dates)
    }
}

spec fn added_to(cell: Cell, room: Room, block: Block, past: PastDay) -> Int {
  if block.surgeon != cell.surgeon or not room.has_session(block, past.date) { return 0 }
  if cell.month is some(only) and only != past.date.year_month() { return 0 }
  marked_minutes(cell.kind, past.day, block.session(), past.excuses, block.span.end)
}

spec fn Report.has_added_advice(
  self,
  was: [BlockAdvice],
  blocks: [Block],
  clinic: Clinic,
  through: Date,
  policy: Policy,
) -> Bool {
  (every entry in @blocks {
    was.has(entry) or is_from_history(entry, clinic, policy, @period)
  })
    and every block: Block {
      is_advised(block, @blocks)
        == (is_advised(block, was) or blocks.has(block) and is_current(block, through))
    }
}

// Says whether the report is complete for these rooms, and has nothing from any other.
spec fn Report.is_about(
  self,
  rooms: [Room],
  clinic: Clinic,
  through: Date,
  policy: Policy,
) -> Bool {
  dates = @period.dates()
  (every room in rooms {
    every date in dates { is_sound_day(clinic, room.name, date) }
  })
    and (every name: Text {
      @rooms.has(name) == any room in rooms { room.name == name }
    })
    and (every name, use in @rooms { is_use_of_room(use, clinic, policy, name, dates) })
    and (every cell: Cell {
      reported(cell, @surgeons)
        == rooms.sum(room => block_minutes(cell, clinic, policy, room.blocks, dates))
    })
    and (every name: Text {
      reported_spillover(name, @surgeons)
        == rooms.sum(room => spillover_in(name, clinic, policy, room.name, dates))
    })
    and (every entry in @blocks { is_from_history(entry, clinic, policy, @period) })
    and every block: Block {
      is_advised(block, @blocks)
        == (is_current(block, through) and any room in rooms { room.blocks.has(block) })
    }
}

// The code goes day by day, and the claims go block by block.
proof fn one_more_day(
  clinic: Clinic,
  policy: Policy,
  room: Room,
  dates: [Date],
  at: Int,
  past: PastDay,
) {
  require room.is_share_of(clinic), 0 <= at < dates.size, past.date == dates[at]
  require past.day == clinic.day_of(room.name, dates[at], policy.turnover_allowance)
  require past.excuses == clinic.excuses_on(room.name, dates[at], policy.notice_days)

  claim every cell: Cell {
    block_minutes(cell, clinic, policy, room.blocks, dates[..at + 1])
      == block_minutes(cell, clinic, policy, room.blocks, dates[..at])
        + room.blocks.sum(block => added_to(cell, room, block, past))
  } by {
    prove every block in room.blocks {
      added_to(cell, room, block, past) == session_minutes(cell, clinic, policy, block, dates[at])
    }
  }
}

proof fn rooms_have_every_block(clinic: Clinic, rooms: [Room], policy: Policy, dates: [Date]) {
  require rooms.all_distinct(room => room.name)
  require every room in rooms { room.is_share_of(clinic) }
  require every block in clinic.blocks {
    any room in rooms { room.name == block.room }
  }

  claim every cell: Cell {
    rooms.sum(room => block_minutes(cell, clinic, policy, room.blocks, dates))
      == block_minutes(cell, clinic, policy, clinic.blocks, dates)
  } by {
    sum_by_room(
      clinic,
      rooms,
      block => dates.sum(date => session_minutes(cell, clinic, policy, block, date)),
    )
  }
}

// Adding up room by room counts each of those rooms' blocks once.
proof fn sum_by_room(clinic: Clinic, rooms: [Room], amount: fn(Block) -> Int) {
  require rooms.all_distinct(room => room.name)
  require every room in rooms {
    room.blocks == clinic.blocks.filter(block => block.room == room.name)
  }

  claim rooms.sum(room => room.blocks.sum(amount))
    == clinic.blocks.sum(block => if any room in rooms { room.name == block.room } {
      amount(block)
    } else {
      0
    })

  if rooms.size > 0 { sum_by_room(clinic, rooms[..rooms.size - 1], amount) }
}

spec fn is_no_loss(kind: Mark, after: Int, before: Int) -> Bool {
  match kind {
    :used | :turnover => after == before
    :unused => after <= before
    :calibration | :released => true
  }
}

proof fn excuses_cost_no_minutes(
  cell: Cell,
  before: Clinic,
  after: Clinic,
  policy: Policy,
  dates: [Date],
) {
  require has_more_excuses(after, before)

  claim is_no_loss(
    cell.kind,
    block_minutes(cell, after, policy, after.blocks, dates),
    block_minutes(cell, before, policy, before.blocks, dates),
  )

  prove every block: Block {
    is_no_loss(
      cell.kind,
      dates.sum(date => session_minutes(cell, after, policy, block, date)),
      dates.sum(date => session_minutes(cell, before, policy, block, date)),
    )
  } by {
    prove every date: Date {
      is_no_loss(
        cell.kind,
        session_minutes(cell, after, policy, block, date),
        session_minutes(cell, before, policy, block, date),
      )
    } by {
      excuses_cost_a_session_nothing(cell, before, after, policy, block, date)
    }
  }
}

proof fn excuses_cost_a_session_nothing(
  cell: Cell,
  before: Clinic,
  after: Clinic,
  policy: Policy,
  block: Block,
  date: Date,
) {
  require has_more_excuses(after, before)

  claim is_no_loss(
    cell.kind,
    session_minutes(cell, after, policy, block, date),
    session_minutes(cell, before, policy, block, date),
  )

  fewer = before.excuses_on(block.room, date, policy.notice_days)
  more = after.excuses_on(block.room, date, policy.notice_days)
  prove every minute in block.span.start..block.span.end {
    if is_excused(fewer, block.surgeon, minute) { is_excused(more, block.surgeon, minute) }
  }

  prove after.hours_on(block.room, date) == before.hours_on(block.room, date)
  prove after.sessions_on(block.room, date) == before.sessions_on(block.room, date)
  prove after.day_of(block.room, date, policy.turnover_allowance)
    == before.day_of(block.room, date, policy.turnover_allowance)
}

// Says whether all that the advice takes away lies in these edges.
spec fn BlockAdvice.is_within(self, edges: EmptyEdges) -> Bool {
  match @advice {
    :too_few_sessions | :keep => true
    :shorten(kept, _) =>
      kept.start <= @block.span.start + edges.start and @block.span.end - edges.end <= kept.end
    :drop(_) => edges.start >= @block.span.length()
  }
}

proof fn edges_are_unoccupied(clinic: Clinic, policy: Policy, block: Block, date: Date) {
  spec edges = edges_on(clinic, policy, block, date)
  claim every minute in block.span.start..block.span.end {
    if is_occupied(clinic, block.room, date, minute) {
      block.span.start + edges.start <= minute < block.span.end - edges.end
    }
  }
}

proof fn other_months_change_no_session(
  before: Clinic,
  after: Clinic,
  through: Date,
  policy: Policy,
  dates: [Date],
) {
  require differs_only_in_other_months(after, before, through, policy.months)
  require every date in dates { is_asked_for(date, through, policy.months) }

  claim every cell: Cell {
    block_minutes(cell, after, policy, after.blocks, dates)
      == block_minutes(cell, before, policy, before.blocks, dates)
  }

  claim every block: Block {
    history_of(after, policy, block, dates) == history_of(before, policy, block, dates)
  }

  prove every block: Block {
    every date in dates {
      counts_for_advice(after, policy, block, date)
          == counts_for_advice(before, policy, block, date)
        and edges_on(after, policy, block, date) == edges_on(before, policy, block, date)
        and every cell: Cell {
          session_minutes(cell, after, policy, block, date)
            == session_minutes(cell, before, policy, block, date)
        }
    }
  } by {
    // Both logs have the same cases on this date, and so the room's whole day is the same.
    other_months_add_no_case(after.visits, through, policy.months, block.room, date)
    other_months_add_no_case(before.visits, through, policy.months, block.room, date)
  }
}

proof fn other_months_add_no_case(
  visits: [Visit],
  through: Date,
  months: Int,
  room: Str,
  date: Date,
) {
  require is_asked_for(date, through, months)

  claim cases_on(visits, room, date)
    == cases_on(visits.filter(visit => is_asked_for(visit.date, through, months)), room, date)
}
