// Leaves out the transfers whose destinations are taken, so that the rest of a batch can go ahead.

part of moveplan

// The steps for the transfers that go ahead, and the index in the batch of each one that doesn't,
// in rising order.
pub data SkippingPlan<Place> { steps: List<Transfer<Place>>, skipped: List<Int> }

// Like `plan_checked`, but skips a transfer that would lose the value at its destination, and
// doesn't refuse the batch for it. If that leaves a source's value with nowhere to go, any transfer
// to that source is skipped too.
pub fn plan_skipping<Place: Key + Copy>(
  batch: [Transfer<Place>],
  spare: Place,
  held: [Place],
) -> SkippingPlan<Place> fails Clash | Problems {
  claim succeeds == (is_allowed(batch, spare) and can_skip(batch, spare, held))
  claim if fails Clash(clash) {
    is_real(clash, batch, spare) and is_earliest(clash, batch, spare)
  }

  claim if fails Problems(refusal) {
    is_allowed(batch, spare)
      and not refusal.all.is_empty()
      and are_in_order(refusal.all)
      and every problem: Problem {
        refusal.all.has(problem)
          == (problem is not :lost_value(_) and has_problem(problem, batch, spare, held))
      }
  }

  steps = plan_checked(batch, spare, held) catch Problems(found) {
    others = found.all.filter(problem => problem is not :lost_value(_))
    proof other_problems_decide(others, batch, spare, held)
    proof others_are_in_order(found.all)
    if not others.is_empty() { fail Problems { all: others } }
    return skip_taken(batch, spare, held)
  }

  SkippingPlan { steps, skipped: [] }
}

// Plans a batch whose only problems are lost values.
fn skip_taken<Place: Key + Copy>(
  batch: [Transfer<Place>],
  spare: Place,
  held: [Place],
) -> SkippingPlan<Place> fails Clash {
  proved require is_allowed(batch, spare) and can_skip(batch, spare, held)
  claim succeeds

  going = without_taken(check_batch(batch, spare), held)
  var kept = List<Transfer<Place>>(), skipped = List<Int>()
  for at, transfer in batch {
    invariant every done in kept { batch.has(done) }

    if going.has(transfer.to) { kept.push(transfer) } else { skipped.push(at) }
  }

  SkippingPlan { steps: plan(kept, spare), skipped }
}

// Given the source of each destination, drops the destinations whose values have nowhere to go.
fn without_taken<Place: Key + Copy>(
  source_of: Map<Place, Place>,
  held: [Place],
) -> Map<Place, Place> {
  full = Set.of(held)

  // `exits` counts the destinations in `going` that each source has.
  var going = copy source_of, exits = Map<Place, Int>()
  for _, from in source_of { exits.increment(from) }

  for start, _ in source_of {
    // Dropping a destination may leave its source with no exit, and so on back along a chain.
    var place = start
    while full.has(place) and (exits.get(place) else 0) == 0 {
      place = going.swap_remove(place) else break
      exits[place] -= 1
    }
  }

  going
}
