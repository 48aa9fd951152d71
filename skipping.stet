// Leaves out the transfers whose destinations are taken, so that the rest of a batch can go ahead.

part of moveplan

// The steps for the transfers that go ahead, and the index in the batch of each one that doesn't,
// in rising order.
pub data SkippingPlan<Place> { steps: List<Transfer<Place>>, skipped: List<Int> }

// Like `plan_checked`, but skips a transfer that would lose the value at its destination, and
// doesn't refuse the batch for it. If that leaves a source's value with nowhere to go, any transfer
// to that source is skipped too.
pub fn plan_skipping<Place: Key + Copy>(
  batch: [Transfer<Place>],
  spare: Place,
  held: [Place],
) -> SkippingPlan<Place> fails Clash | Problems {
  claim terminates
  claim never panics except ["deep values"]  // As for `plan`.

  claim succeeds == (is_allowed(batch, spare) and can_skip(batch, spare, held))
  claim if succeeds {
    are_rising(result.skipped, batch.size)
      and skips_taken(result.skipped, batch, held)
      and skips_fewest(result.skipped, batch, held)
  }

  claim if succeeds {
    rest = remaining(batch, result.skipped)
    is_allowed(rest, spare)
      and has_no_problems(rest, spare, held)
      and result.steps == plan(rest, spare)
  }

  claim if succeeds {
    is_done_or_skipped(result.steps, result.skipped, batch, held)
  }

  claim if succeeds {
    loses_nothing(result.steps, held) and is_reversible(result.steps, held)
  }

  claim if succeeds and has_no_problems(batch, spare, held) {
    result.skipped.is_empty() and result.steps == plan(batch, spare)
  }

  claim if fails Clash(clash) {
    is_real(clash, batch, spare) and is_earliest(clash, batch, spare)
  }

  claim if fails Problems(refusal) {
    is_allowed(batch, spare)
      and not refusal.all.is_empty()
      and are_in_order(refusal.all)
      and every problem: Problem {
        refusal.all.has(problem)
          == (problem is not :lost_value(_) and has_problem(problem, batch, spare, held))
      }
  }

  steps = plan_checked(batch, spare, held) catch Problems(found) {
    others = found.all.filter(problem => problem is not :lost_value(_))
    proof other_problems_decide(others, batch, spare, held)
    if not others.is_empty() { fail Problems { all: others } }

    // The transfers that are kept have no problems, so they needn't be checked again.
    (kept, skipped) = skip_taken(batch, check_batch(batch, spare), held)
    proof rest_has_no_problems(batch, spare, held, skipped)
    kept_steps = plan(kept, spare)

    proof skipped_are_left_alone(kept_steps, batch, spare, held, skipped)
    proof checked_plan_is_safe(kept_steps, kept, spare, held)
    return SkippingPlan { steps: kept_steps, skipped }
  }

  proof all_remain(batch, [])
  SkippingPlan { steps, skipped: [] }
}

// Returns the transfers that go ahead, and the indexes of the others. `source_of` has the source of
// each of the batch's destinations.
fn skip_taken<Place: Key + Copy>(
  batch: [Transfer<Place>],
  source_of: Map<Place, Place>,
  held: [Place],
) -> (List<Transfer<Place>>, List<Int>) {
  proved require lists_sources(source_of, batch)
  claim result.0 == remaining(batch, result.1) and are_rising(result.1, batch.size)
  claim skips_taken(result.1, batch, held) and skips_fewest(result.1, batch, held)

  going = without_taken(source_of, held)
  var kept = List<Transfer<Place>>(), skipped = List<Int>()
  for at, transfer in batch {
    invariant are_rising(skipped, at)

    // A transfer is skipped just when its destination was dropped, so its repeats are too.
    invariant every i in 0..at { skipped.has(i) == not going.has(batch[i].to) }

    proof later_skips_are_ignored(batch[..at], skipped, at)
    if going.has(transfer.to) { kept.push(transfer) } else { skipped.push(at) }
  }

  proof skips_are_right(batch, held, source_of, going, skipped)
  (kept, skipped)
}

// Given the source of each destination, drops the destinations whose values have nowhere to go.
fn without_taken<Place: Key + Copy>(
  source_of: Map<Place, Place>,
  held: [Place],
) -> Map<Place, Place> {
  claim drops_only_taken(result, source_of, held)
  claim every to, _ in result { not is_taken(to, result, held) }
  claim has_safe_choices(result, source_of, held)

  full = Set.of(held)

  // `exits` counts the destinations in `going` that each source has.
  var going = Map<Place, Place>(), exits = Map<Place, Int>()
  for to, from in source_of {
    invariant counts_exits(exits, going)
    invariant every place: Place {
      going.get(place) == if _rest.has(place) { none } else { source_of.get(place) }
    }

    going[to] = from
    exits.increment(from)
  }

  for first, _ in source_of {
    invariant counts_exits(exits, going) and drops_only_taken(going, source_of, held)
    invariant has_safe_choices(going, source_of, held)
    invariant every to, _ in going { _rest.has(to) or not is_taken(to, going, held) }

    // Dropping a destination may leave its source with no exit, and so on back along a chain.
    var place = first
    while full.has(place) and (exits.get(place) else 0) == 0 {
      invariant counts_exits(exits, going) and drops_only_taken(going, source_of, held)
      invariant has_safe_choices(going, source_of, held)
      invariant every to, _ in going {
        to == place or (to != first and _rest.has(to)) or not is_taken(to, going, held)
      }

      decreases going.size

      spec (before, dropped) = (going, place)
      proof no_exit_is_no_source(exits, going, place)
      place = going.swap_remove(place) else break
      proof no_exit_is_no_source(exits, before, place)
      proof taken_is_dropped(before, going, source_of, held, dropped)
      exits[place] -= 1
    }

    proof no_exit_is_no_source(exits, going, place)
  }

  going
}
