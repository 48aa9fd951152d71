// Compares `plan_checked` with a slow model, and performs and undoes each plan that it gives.

import moveplan { Clash, Problem, Problems, Transfer, plan, plan_checked }
import ./batches {
  AllowedBatch, AnyPlace, AnyTransfers, choices_of_held, each_small_batch, small_place_count,
  sources, spare,
}
import ./plan_model { cycle_count }
import ./row { perform_and_undo }

pub fn expected_problems(batch: [Transfer<Int>], held: [Int]) -> List<Problem> {
  var problems = List<Problem>()
  for at, transfer in batch {
    if not held.has(transfer.from) and batch[..at].all(earlier => earlier.from != transfer.from) {
      problems.push(:missing_source(at))
    }

    is_lost = held.has(transfer.to) and batch.all(other => other.from != transfer.to)
    if is_lost and batch[..at].all(earlier => earlier.to != transfer.to) {
      problems.push(:lost_value(at))
    }
  }

  if held.has(spare) and cycle_count(batch) > 0 { problems.push(:spare_in_use) }
  problems
}

// Returns whether a checked plan should be refused, for `plan`'s clash or else for these problems.
// If so, it also checks that `make_plan` fails with just that.
pub fn check_refusal<Answer>(
  batch: [Transfer<Int>],
  problems: [Problem],
  make_plan: fn() -> Answer fails Clash | Problems,
) -> Bool {
  _ = plan(batch, spare) catch expected {
    expect make_plan() fails Clash(clash) and clash == expected
    return true
  }

  if problems.is_empty() { return false }
  expect make_plan() fails Problems(found) and found.all == problems
  true
}

fn check_checked_plan(batch: [Transfer<Int>], held: [Int]) {
  problems = expected_problems(batch, held)
  if check_refusal(batch, problems, () => plan_checked(batch, spare, held)) { return }

  steps = plan_checked(batch, spare, held)
  expect steps == plan(batch, spare)
  _ = perform_and_undo(steps, held)
}

test "every batch on four places is checked against every choice of held places" {
  batch = each_small_batch()
  for held in choices_of_held(small_place_count) { check_checked_plan(batch, held) }
}

test "batches with repeated transfers are checked against any held places" (
  allowed: AllowedBatch,
  held: List<AnyPlace>,
) {
  batch = allowed.list()
  check_checked_plan(batch, held.map(place => Int(place)))

  // Most of those are refused, so also try holding just the sources, which is always accepted.
  check_checked_plan(batch, sources(batch))
}

test "a checked plan is refused for the same clash as a plain one" (
  transfers: AnyTransfers,
  held: List<AnyPlace>,
) {
  batch = transfers.list()
  check_checked_plan(batch, held.map(place => Int(place)))
}
