// Compares `plan_skipping` with a slow model, and performs and undoes each plan that it gives.

import moveplan { Transfer, plan_checked, plan_skipping }
import ./batches {
  AllowedBatch, AnyPlace, AnyTransfers, choices_of_held, each_small_batch, numbers_below,
  small_place_count, sources, spare,
}
import ./checked_model { check_refusal, expected_problems }
import ./row { perform_and_undo }

// Leaves out each transfer whose destination is held and isn't a source, until there are none.
fn going_ahead(batch: [Transfer<Int>], held: [Int]) -> List<Transfer<Int>> {
  kept = batch.filter(a => not held.has(a.to) or batch.any(b => b.from == a.to))
  if kept.size == batch.size { kept } else { going_ahead(kept, held) }
}

fn check_skipping_plan(batch: [Transfer<Int>], held: [Int]) {
  problems = expected_problems(batch, held).filter(problem => problem is not :lost_value(_))
  if check_refusal(batch, problems, () => plan_skipping(batch, spare, held)) { return }

  answer = plan_skipping(batch, spare, held)
  kept = going_ahead(batch, held)
  expect answer.steps == plan_checked(kept, spare, held)
  expect answer.skipped == numbers_below(batch.size).filter(at => not kept.has(batch[at]))

  places = perform_and_undo(answer.steps, held)
  for at, transfer in batch {
    if answer.skipped.has(at) {
      expect places[transfer.to] == transfer.to and transfer.to != transfer.from
    } else {
      expect places[transfer.to] == transfer.from
    }
  }
}

test "every batch on four places skips what it should for every choice of held places" {
  batch = each_small_batch()
  for held in choices_of_held(small_place_count) { check_skipping_plan(batch, held) }
}

test "batches with repeated transfers skip what they should, in any order" (
  allowed: AllowedBatch,
  any_places: List<AnyPlace>,
) {
  batch = allowed.list()
  held = any_places.map(place => Int(place))
  check_skipping_plan(batch, held)

  // Most of those have a missing source, so also try holding the sources as well.
  check_skipping_plan(batch, held + sources(batch))
}

test "a plan that skips is refused for the same clash as a plain one" (
  transfers: AnyTransfers,
  held: List<AnyPlace>,
) {
  batch = transfers.list()
  check_skipping_plan(batch, held.map(place => Int(place)))
}
