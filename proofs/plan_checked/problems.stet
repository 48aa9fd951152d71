// The invariant of the loop in `transfer_problems`, and the lemmas behind a checked plan's refusal.

part of moveplan

// Whether these are just the missing sources before one transfer and the lost values before
// another, in order.
spec fn lists_problems<Place: Key>(
  problems: [Problem],
  batch: [Transfer<Place>],
  held: [Place],
  missing_end: Int,
  lost_end: Int,
) -> Bool {
  opaque
  are_in_order(problems) and every problem: Problem {
    problems.has(problem) == match problem {
      :missing_source(at) => at < missing_end and is_first_missing(at, batch, held)
      :lost_value(at) => at < lost_end and is_first_lost(at, batch, held)
      :spare_in_use => false
    }
  }
}

proof fn source_is_checked<Place: Key + Copy>(
  before: [Problem],
  after: [Problem],
  batch: [Transfer<Place>],
  held: [Place],
  at: Size,
) {
  require lists_problems(before, batch, held, at, at)
  require after
    == if is_first_missing(at, batch, held) {
      before + [Problem.missing_source(at)]
    } else {
      before
    }

  claim lists_problems(after, batch, held, at + 1, at)
}

proof fn destination_is_checked<Place: Key + Copy>(
  before: [Problem],
  after: [Problem],
  batch: [Transfer<Place>],
  held: [Place],
  at: Size,
) {
  require lists_problems(before, batch, held, at + 1, at)
  require after
    == if is_first_lost(at, batch, held) { before + [Problem.lost_value(at)] } else { before }
  claim lists_problems(after, batch, held, at + 1, at + 1)
}

// If any transfer has a problem with a place, one is the first to have it.
proof fn some_transfer_is_first<Place: Key + Copy>(
  problems: [Problem],
  batch: [Transfer<Place>],
  held: [Place],
) {
  require batch.size <= 1 << 48  // So that each index fits in a Problem.
  require lists_problems(problems, batch, held, batch.size, batch.size)
  claim problems.is_empty() == transfers_are_safe(batch, held)

  missing = batch.find_where(transfer => not held.has(transfer.from))
  lost = batch.find_where(transfer => held.has(transfer.to) and not is_source(batch, transfer.to))
  if missing is some(at) { prove problems.has(:missing_source(at)) }
  if lost is some(at) { prove problems.has(:lost_value(at)) }
}
