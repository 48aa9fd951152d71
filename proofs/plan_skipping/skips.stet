// The lemmas behind a checked plan that skips.

part of moveplan

// If any source is missing, one transfer is the first to have it.
proof fn other_problems_decide<Place: Key + Copy>(
  others: [Problem],
  batch: [Transfer<Place>],
  spare: Place,
  held: [Place],
) {
  require batch.size <= 1 << 48  // So that each index fits in a Problem.
  require every problem: Problem {
    others.has(problem)
      == (problem is not :lost_value(_) and has_problem(problem, batch, spare, held))
  }

  claim others.is_empty() == can_skip(batch, spare, held)

  missing = batch.find_where(transfer => not held.has(transfer.from))
  if missing is some(at) { prove others.has(:missing_source(at)) }
  prove others.has(:spare_in_use) == (held.has(spare) and has_cycle(batch))
}

// Whether `going` has some of the entries of `source_of`, and each destination that it lacks holds
// something and isn't a source in it.
spec fn drops_only_taken<Place: Key>(
  going: Map<Place, Place>,
  source_of: Map<Place, Place>,
  held: [Place],
) -> Bool {
  (every to, from in going { source_of.get(to) == some(from) })
    and every to, _ in source_of { going.has(to) or is_taken(to, going, held) }
}

spec fn is_taken<Place: Key>(place: Place, going: Map<Place, Place>, held: [Place]) -> Bool {
  held.has(place) and every _, from in going { from != place }
}

// Whether `going` still has every choice of transfers from `source_of` that's safe.
spec fn has_safe_choices<Place: Key>(
  going: Map<Place, Place>,
  source_of: Map<Place, Place>,
  held: [Place],
) -> Bool {
  every choice: List<Transfer<Place>> {
    if transfers_are_safe(choice, held) and has_all(source_of, choice) { has_all(going, choice) }
  }
}

spec fn has_all<Place: Key>(source_of: Map<Place, Place>, transfers: [Transfer<Place>]) -> Bool {
  every transfer in transfers { source_of.get(transfer.to) == some(transfer.from) }
}

spec fn counts_exits<Place: Key>(exits: Map<Place, Int>, going: Map<Place, Place>) -> Bool {
  every place: Place {
    (exits.get(place) else 0) == going.count((_, from) => from == place)
  }
}

proof fn later_skips_are_ignored<Place: Key + Copy>(
  batch: [Transfer<Place>],
  skipped: [Int],
  later: Int,
) {
  require later >= batch.size
  claim remaining(batch, skipped + [later]) == remaining(batch, skipped)

  if batch.size > 0 {
    later_skips_are_ignored(batch[..batch.size - 1], skipped, later)
  }
}

proof fn all_remain<Place: Key + Copy>(batch: [Transfer<Place>], skipped: [Int]) {
  require skipped.is_empty()
  claim remaining(batch, skipped) == batch

  if batch.size > 0 { all_remain(batch[..batch.size - 1], skipped) }
}

proof fn no_exit_is_no_source<Place: Key + Copy>(
  exits: Map<Place, Int>,
  going: Map<Place, Place>,
  place: Place,
) {
  require counts_exits(exits, going)
  claim ((exits.get(place) else 0) == 0) == every _, from in going { from != place }
  claim 0 <= (exits.get(place) else 0)
}

// Dropping a taken destination spoils no safe choice, and can only make its source taken.
proof fn taken_is_dropped<Place: Key + Copy>(
  before: Map<Place, Place>,
  after: Map<Place, Place>,
  source_of: Map<Place, Place>,
  held: [Place],
  dropped: Place,
) {
  require drops_only_taken(before, source_of, held), has_safe_choices(before, source_of, held)
  require is_taken(dropped, before, held)
  require every to: Place {
    after.get(to) == if to == dropped { none } else { before.get(to) }
  }

  claim drops_only_taken(after, source_of, held), has_safe_choices(after, source_of, held)
  claim every place: Place {
    if is_taken(place, after, held) {
      is_taken(place, before, held) or before.get(dropped) == some(place)
    }
  }
}

// What `without_taken` says about destinations holds for the transfers that go to them.
proof fn skips_are_right<Place: Key + Copy>(
  batch: [Transfer<Place>],
  held: [Place],
  source_of: Map<Place, Place>,
  going: Map<Place, Place>,
  skipped: [Int],
) {
  require lists_sources(source_of, batch), drops_only_taken(going, source_of, held)
  require has_safe_choices(going, source_of, held)
  require every to, _ in going { not is_taken(to, going, held) }
  require every at, transfer in batch { skipped.has(at) == not going.has(transfer.to) }
  claim skips_taken(skipped, batch, held), skips_fewest(skipped, batch, held)

  kept = remaining(batch, skipped)
  what_remains(batch, skipped)
  prove every _, from in going { is_source(kept, from) }
}

proof fn what_remains<Place: Key + Copy>(batch: [Transfer<Place>], skipped: [Int]) {
  claim every at, transfer in batch { skipped.has(at) or remaining(batch, skipped).has(transfer) }
  claim every transfer in remaining(batch, skipped) {
    any at in 0..batch.size { batch[at] == transfer and not skipped.has(at) }
  }

  if batch.size > 0 { what_remains(batch[..batch.size - 1], skipped) }
}

// A checked plan would accept the transfers that remain.
proof fn rest_has_no_problems<Place: Key + Copy>(
  batch: [Transfer<Place>],
  spare: Place,
  held: [Place],
  skipped: [Int],
) {
  require is_allowed(batch, spare), can_skip(batch, spare, held), skips_taken(skipped, batch, held)

  spec kept = remaining(batch, skipped)
  claim is_allowed(kept, spare), has_no_problems(kept, spare, held)

  what_remains(batch, skipped)
}

// No transfer that remains reads or writes a skipped transfer's destination.
proof fn skipped_are_left_alone<Place: Key + Copy>(
  steps: [Transfer<Place>],
  batch: [Transfer<Place>],
  spare: Place,
  held: [Place],
  skipped: [Int],
) {
  require is_allowed(batch, spare), can_skip(batch, spare, held)
  require skips_taken(skipped, batch, held), skips_fewest(skipped, batch, held)
  require has_outcome(steps, remaining(batch, skipped), spare, true)
  claim is_done_or_skipped(steps, skipped, batch, held)

  what_remains(batch, skipped)
  prove every at, transfer in batch { transfer.from != transfer.to or not skipped.has(at) } by {
    prove transfer.from != transfer.to or is_safe_choice([transfer], batch, held)
  }
}
