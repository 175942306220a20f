// Steps in the proofs about reports. No caller needs these.
part of report

// Adding up room by room counts each of those rooms' blocks once.
proof fn sum_by_room(clinic: Clinic, rooms: [Room], amount: fn(Block) -> Int) {
  require rooms.all_distinct(room => room.name)
  require every room in rooms {
    room.blocks == clinic.blocks.filter(block => block.room == room.name)
  }

  claim rooms.sum(room => room.blocks.sum(amount))
    == clinic.blocks.sum(block => if any room in rooms { room.name == block.room } {
      amount(block)
    } else {
      0
    })

  if rooms.size > 0 { sum_by_room(clinic, rooms[..rooms.size - 1], amount) }
}

spec fn is_no_loss(kind: Mark, after: Int, before: Int) -> Bool {
  match kind {
    :used | :turnover => after == before
    :unused => after <= before
    :calibration | :released => true
  }
}

proof fn excuses_cost_no_minutes(
  cell: Cell,
  before: Clinic,
  after: Clinic,
  policy: Policy,
  dates: [Date],
) {
  require has_more_excuses(after, before)

  claim is_no_loss(
    cell.kind,
    block_minutes(cell, after, policy, after.blocks, dates),
    block_minutes(cell, before, policy, before.blocks, dates),
  )

  prove every block: Block {
    is_no_loss(
      cell.kind,
      dates.sum(date => session_minutes(cell, after, policy, block, date)),
      dates.sum(date => session_minutes(cell, before, policy, block, date)),
    )
  } by {
    prove every date: Date {
      is_no_loss(
        cell.kind,
        session_minutes(cell, after, policy, block, date),
        session_minutes(cell, before, policy, block, date),
      )
    } by {
      excuses_cost_a_session_nothing(cell, before, after, policy, block, date)
    }
  }
}

proof fn excuses_cost_a_session_nothing(
  cell: Cell,
  before: Clinic,
  after: Clinic,
  policy: Policy,
  block: Block,
  date: Date,
) {
  require has_more_excuses(after, before)

  claim is_no_loss(
    cell.kind,
    session_minutes(cell, after, policy, block, date),
    session_minutes(cell, before, policy, block, date),
  )

  fewer = before.excuses_on(block.room, date, policy.notice_days)
  more = after.excuses_on(block.room, date, policy.notice_days)
  prove every minute in block.span.start..block.span.end {
    if is_excused(fewer, block.surgeon, minute) { is_excused(more, block.surgeon, minute) }
  }

  prove after.hours_on(block.room, date) == before.hours_on(block.room, date)
  prove after.sessions_on(block.room, date) == before.sessions_on(block.room, date)
  prove after.day_of(block.room, date, policy.turnover_allowance)
    == before.day_of(block.room, date, policy.turnover_allowance)
}

// Says whether all that the advice takes away lies in these edges.
spec fn BlockAdvice.is_within(self, edges: EmptyEdges) -> Bool {
  match @advice {
    :too_few_sessions | :keep => true
    :shorten(kept, _) =>
      kept.start <= @block.span.start + edges.start and @block.span.end - edges.end <= kept.end
    :drop(_) => edges.start >= @block.span.length()
  }
}

proof fn edges_are_unoccupied(clinic: Clinic, policy: Policy, block: Block, date: Date) {
  spec edges = edges_on(clinic, policy, block, date)
  claim every minute in block.span.start..block.span.end {
    if is_occupied(clinic, block.room, date, minute) {
      block.span.start + edges.start <= minute < block.span.end - edges.end
    }
  }
}
