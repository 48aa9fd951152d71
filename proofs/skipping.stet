// The lemmas behind a checked plan that skips.

part of moveplan

// If any source is missing, one transfer is the first to have it.
proof fn other_problems_decide<Place: Key + Copy>(
  others: [Problem],
  batch: [Transfer<Place>],
  spare: Place,
  held: [Place],
) {
  require batch.size <= 1 << 48  // So that each index fits in a Problem.
  require every problem: Problem {
    others.has(problem)
      == (problem is not :lost_value(_) and has_problem(problem, batch, spare, held))
  }

  claim others.is_empty() == can_skip(batch, spare, held)

  missing = batch.find_where(transfer => not held.has(transfer.from))
  if missing is some(at) { prove others.has(:missing_source(at)) }
  prove others.has(:spare_in_use) == (held.has(spare) and has_cycle(batch))
}

proof fn last_comes_last(problems: [Problem]) {
  require are_in_order(problems)
  claim every at in 0..problems.size - 1 { comes_before(problems[at], problems[problems.size - 1]) }

  if problems.size > 1 { last_comes_last(problems[..problems.size - 1]) }
}

proof fn others_are_in_order(problems: [Problem]) {
  require are_in_order(problems)
  claim are_in_order(problems.filter(problem => problem is not :lost_value(_)))

  if problems.size > 0 {
    others_are_in_order(problems[..problems.size - 1])
    last_comes_last(problems)
  }
}
