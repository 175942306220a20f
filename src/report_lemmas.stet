// Steps in the proofs about reports. No caller needs these.
part of report

// Adding up room by room counts each of those rooms' blocks once.
proof fn sum_by_room(clinic: Clinic, rooms: [Room], amount: fn(Block) -> Int) {
  require rooms.all_distinct(room => room.name)
  require every room in rooms {
    room.blocks == clinic.blocks.filter(block => block.room == room.name)
  }

  claim rooms.sum(room => room.blocks.sum(amount))
    == clinic.blocks.sum(block => if any room in rooms { room.name == block.room } {
      amount(block)
    } else {
      0
    })

  if rooms.size > 0 { sum_by_room(clinic, rooms[..rooms.size - 1], amount) }
}
