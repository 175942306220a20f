// Steps in the proofs about plans. No caller needs these.
part of plan

spec fn counted_reaches(block: Block, room: Room, past: [PastDay]) -> [Span?] {
  past
    .filter(
      day => room.has_session(block, day.date) and not day.excuses.covers_all_of(block.session())
    )
    .map(day => day.reaches.get(block.session()))
}

proof fn history_is_from_records(
  block: Block,
  room: Room,
  past: [PastDay],
  clinic: Clinic,
  policy: Policy,
  dates: [Date],
) {
  require room.is_share_of(clinic), are_past_days(past, clinic, policy, block.room, dates)

  claim counted_reaches(block, room, past) == reach_history(clinic, policy, block, dates)

  if past.last() is some(day) {
    history_is_from_records(
      block,
      room,
      past[..past.size - 1],
      clinic,
      policy,
      dates[..dates.size - 1],
    )
    prove counts_for_advice(clinic, policy, block, day.date)
      == (room.has_session(block, day.date) and not day.excuses.covers_all_of(block.session()))
  }
}
