// Chooses the name that a report gives each guest, who is a surgeon with no block.
import ./clinic { Block, Clinic, Visit }
import ./names { key_of }
import ./report { Period }

spec fn holds_a_block(surgeon: Str, blocks: [Block]) -> Bool {
  any block in blocks { block.surgeon == surgeon }
}

spec fn is_same_case(now: Visit, was: Visit, blocks: [Block]) -> Bool {
  if was.surgeon is some(name) and not holds_a_block(name, blocks) {
    now.surgeon is not none and now == Visit { ..was, surgeon: now.surgeon }
  } else {
    now == was
  }
}

// Names each guest as the first of their cases within `asked` spells it. The reader can't do that,
// since it doesn't know which months will be asked for.
pub fn respelled(take clinic: Clinic, asked: Period) -> Clinic {
  // Nothing changes but the names on guests' cases.
  spec logged = (old clinic).visits
  claim result == Clinic { ..old clinic, visits: result.visits }
  claim result.visits.size == logged.size
    and every at, was in logged { is_same_case(result.visits[at], was, result.blocks) }

  // No case passes to another surgeon.
  claim every at, was in logged {
    result.visits[at].surgeon.map(name => key_of(name)) == was.surgeon.map(name => key_of(name))
  }

  // A caller may have given a guest a block since the files were read.
  var usual = Map.of(clinic.blocks, block => (block.surgeon, block.surgeon))
  for edit visit in clinic.visits {
    invariant every block in clinic.blocks { usual.get(block.surgeon) == block.surgeon }

    if asked.has(visit.date) and visit.surgeon is some(name) {
      visit.surgeon = usual.get_or_insert(name, visit.spelling else name)
    }
  }

  clinic
}
