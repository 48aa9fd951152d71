// Tries both ways back on any steps, count and held places, and compares `way_back_checked` with a
// slow model. Undoing steps that were really done is tested by `perform_and_undo`, in row.tests.

import moveplan { Mismatch, Mismatches, Side, Transfer, plan_checked, way_back, way_back_checked }
import ./batches {
  AllowedBatch, AnyPlace, AnyTransfers, choices_of_held, each_small_batch, place_count,
  small_place_count, sources, spare,
}
import ./row { go_back, holding }

// Tries a checked plan's steps with every count, and every choice of held places below `end`.
fn check_any_undo(batch: [Transfer<Int>], end: Int) {
  steps = plan_checked(batch, spare, sources(batch))
  for held in choices_of_held(end) {
    for done in 0..=steps.size {
      back = way_back_checked(steps, done, held) catch Mismatches(_) { continue }
      var places = holding(held)
      for step in back { go_back(edit places, step) }
    }
  }
}

test "a way back that's accepted fits the held places, for every batch on four places" {
  check_any_undo(each_small_batch(), small_place_count)
}

test "a way back that's accepted fits the held places, for batches in any order" (
  allowed: AllowedBatch,
) {
  batch = allowed.list()
  check_any_undo(batch, place_count)
}

test "there's a way back from any steps at all, for each count that's in range" (
  transfers: AnyTransfers,
) {
  steps = transfers.list()
  for done in 0..=steps.size { expect way_back(steps, done).size <= done }
}

// Each place that the steps name, with the step and the side that first name it.
fn first_names(steps: [Transfer<Int>]) -> List<(Int, Int, Side)> {
  var names = List<(Int, Int, Side)>()
  for at, step in steps {
    if names.all(name => name.0 != step.from) { names.push((step.from, at, :source)) }
    if names.all(name => name.0 != step.to) { names.push((step.to, at, :destination)) }
  }

  names
}

fn should_be_held(steps: [Transfer<Int>], done: Int) -> List<Int> {
  var held = first_names(steps).filter(name => name.2 == :source).map(name => name.0)
  for step in steps[..done] {
    if step.kind == :move { held.retain(place => place != step.from) }
    held.push(step.to)
  }

  held
}

fn expected_mismatches(steps: [Transfer<Int>], done: Int, held: [Int]) -> List<Mismatch> {
  expected = should_be_held(steps, done)
  first_names(steps)
    .filter(name => held.has(name.0) != expected.has(name.0))
    .map(((place, at, side)) => Mismatch { at, side, is_held: held.has(place) })
}

fn check_checked_way_back(steps: [Transfer<Int>], done: Int, held: [Int]) {
  mismatches = expected_mismatches(steps, done, held)
  if done < steps.size and expected_mismatches(steps, done + 1, held).is_empty() {
    expect way_back_checked(steps, done, held) == way_back(steps, done + 1)
  } else if mismatches.is_empty() {
    expect way_back_checked(steps, done, held) == way_back(steps, done)
  } else {
    expect way_back_checked(steps, done, held) fails Mismatches(found) and found.all == mismatches
  }
}

test "any steps at all get the checked way back, or the refusal, that the held places call for" (
  transfers: AnyTransfers,
  any_places: List<AnyPlace>,
) {
  steps = transfers.list()
  for done in 0..=steps.size {
    check_checked_way_back(steps, done, any_places.map(place => Int(place)))

    // Most of those are refused, so also try the places as the counts near this one leave them.
    for reached in max(done - 1, 0)..=min(done + 2, steps.size) {
      check_checked_way_back(steps, done, should_be_held(steps, reached))
    }
  }
}
