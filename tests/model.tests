// Performs plans on a row of numbered places, and compares them with doing the batch all at once.

import moveplan {
  Clash, Mismatch, Mismatches, Problem, Problems, StepBack, Transfer, plan, plan_checked,
  plan_skipping, way_back, way_back_checked,
}
import ./batches {
  AllowedBatch, AnyPlace, AnyTransfers, choices_of_held, each_small_batch, numbers_below,
  place_count, small_place_count, sources, spare,
}

// Each place starts with its own number as its value. The spare starts empty.
fn start() -> List<Int?> {
  List.filled_by(place_count, place => if place == spare { none } else { some(place) })
}

fn all_at_once(batch: [Transfer<Int>], moves_empty: Bool) -> List<Int?> {
  before = start()
  var after = start()
  for transfer in batch {
    if moves_empty and transfer.kind == :move { after[transfer.from] = none }
  }

  for transfer in batch { after[transfer.to] = before[transfer.from] }
  after
}

fn one_at_a_time(steps: [Transfer<Int>], moves_empty: Bool) -> List<Int?> {
  var places = start()
  for step in steps {
    expect step.from != step.to and places[step.from] is not none
    places[step.to] = places[step.from]
    if moves_empty and step.kind == :move { places[step.from] = none }
  }

  places
}

// The place whose value replaces this one's, if there is one.
fn overwriter(batch: [Transfer<Int>], place: Int) -> Int? {
  batch.first_where(transfer => transfer.to == place and transfer.from != place)?.from
}

// Counts each cycle at its lowest place.
fn cycle_count(batch: [Transfer<Int>]) -> Int {
  var count = 0
  for lowest in 0..place_count {
    var place = lowest
    for _ in 0..place_count {
      place = overwriter(batch, place) else break
      if place == lowest { count += 1 }
      if place <= lowest { break }
    }
  }

  count
}

fn check_plan(batch: [Transfer<Int>]) {
  steps = plan(batch, spare)
  expect one_at_a_time(steps, true) == all_at_once(batch, true)

  // Registers are never emptied, so the spare keeps a value that nobody needs.
  expect one_at_a_time(steps, false)[1..] == all_at_once(batch, false)[1..]

  expect steps.count(step => step.to == spare) == cycle_count(batch)
  for place in 1..place_count {
    expect steps.count(step => step.to == place) == Int(overwriter(batch, place) is not none)
  }

  for at, step in steps {
    // A step between two of the user's places is one that they asked for. It may be a copy where
    // they asked for a move, but never the other way around.
    if step.from != spare and step.to != spare {
      expect batch.has(step) or batch.has(Transfer.move(step.from, step.to))
    }

    // A place is moved away before it's written to, so a rename never has to replace a file that's
    // itself being renamed.
    expect not steps[at..].any(later => later.kind == :move and later.from == step.to)
      or step.to == spare
    if batch.any(transfer => transfer.kind == :move and transfer.from == step.to) {
      expect one_at_a_time(steps[..at], true)[step.to] is none
    }

    // The spare is empty again before the next cycle is saved to it.
    if step.to == spare { expect one_at_a_time(steps[..at], true)[spare] is none }
  }
}

test "every batch on four places that has one transfer for each destination" {
  check_plan(each_small_batch())
}

test "batches with repeated transfers, in any order" (allowed: AllowedBatch) {
  check_plan(allowed.list())
}

fn is_allowed(batch: [Transfer<Int>]) -> Bool {
  batch.all(
    a => a.from != spare and a.to != spare and batch.all(b => a.to != b.to or a.from == b.from)
  )
}

test "any batch is planned, or else refused for its earliest clash" (transfers: AnyTransfers) {
  batch = transfers.list()
  for at, transfer in batch {
    if is_allowed(batch[..=at]) { continue }
    if transfer.from == spare or transfer.to == spare {
      expect plan(batch, spare) fails :mentions_spare(index) and index == at
    } else {
      expect plan(batch, spare) fails :same_destination(first, second)
        and first < second
        and second == at
        and batch[first].to == transfer.to
        and batch[first].from != transfer.from
        and batch[..first].all(earlier => earlier.to != transfer.to)
    }

    check_plan(batch[..at])
    return
  }

  check_plan(batch)
}

fn expected_problems(batch: [Transfer<Int>], held: [Int]) -> List<Problem> {
  var problems = List<Problem>()
  for at, transfer in batch {
    if not held.has(transfer.from) and batch[..at].all(earlier => earlier.from != transfer.from) {
      problems.push(:missing_source(at))
    }

    is_lost = held.has(transfer.to) and batch.all(other => other.from != transfer.to)
    if is_lost and batch[..at].all(earlier => earlier.to != transfer.to) {
      problems.push(:lost_value(at))
    }
  }

  if held.has(spare) and cycle_count(batch) > 0 { problems.push(:spare_in_use) }
  problems
}

// Each held place starts with its own number as its value.
fn holding(held: [Int]) -> List<Int?> {
  List.filled_by(place_count, place => if held.has(place) { some(place) } else { none })
}

fn held_in(places: [Int?]) -> List<Int> {
  numbers_below(place_count).filter(place => places[place] is not none)
}

fn keeps_every_value(places: [Int?], held: [Int]) -> Bool { held.all(value => places.has(value)) }

fn check_checked_plan(batch: [Transfer<Int>], held: [Int]) {
  steps = plan(batch, spare) catch expected {
    expect plan_checked(batch, spare, held) fails Clash(clash) and clash == expected
    return
  }

  problems = expected_problems(batch, held)
  if not problems.is_empty() {
    expect plan_checked(batch, spare, held) fails Problems(found) and found.all == problems
    return
  }

  expect plan_checked(batch, spare, held) == steps
  _ = perform_and_undo(steps, held)
}

// What a copy that was cut short leaves at its destination. It's no place's value.
const junk = -1

// Returns what the places hold after the steps, having tried the way back from each of them, and
// from a crash before, during and after each.
fn perform_and_undo(steps: [Transfer<Int>], held: [Int]) -> List<Int?> {
  var places = holding(held)
  for at, step in steps {
    check_way_back(steps, at, places, held)
    check_crash(steps, at, places, held)
    if step.kind == :copy {
      places[step.to] = junk
      check_crash(steps, at, places, held)
    }

    expect places[step.from] is not none
    places[step.to] = places[step.from]
    if step.kind == :move { places[step.from] = none }
    expect keeps_every_value(places, held)
    check_crash(steps, at, places, held)
  }

  check_way_back(steps, steps.size, places, held)
  check_crash(steps, steps.size, places, held)
  places
}

fn was_changed(done: [Transfer<Int>], place: Int) -> Bool {
  done.any(step => step.to == place or (step.kind == :move and step.from == place))
}

// `reached` is what the places hold after the steps that were done.
fn check_way_back(steps: [Transfer<Int>], done: Int, reached: [Int?], held: [Int]) {
  back = way_back(steps, done)
  expect back.size <= done

  var places = copy reached
  for step in back {
    match step {
      :move(from, to) => {
        expect places[from] is not none and places[to] is none
        expect was_changed(steps[..done], from) and was_changed(steps[..done], to)
        places.swap(from, to)
      }
      :remove(place) => {
        expect places[place] is not none and was_changed(steps[..done], place)
        places[place] = none
      }
    }

    expect keeps_every_value(places, held)
  }

  expect places == holding(held)
}

// Performs a step back, which has to find a value to move or remove, and mustn't replace one.
fn go_back(edit places: List<Int?>, step: StepBack<Int>) {
  match step {
    :move(from, to) => {
      expect places[from] is not none and places[to] is none
      places.swap(from, to)
    }
    :remove(place) => {
      expect places[place] is not none
      places[place] = none
    }
  }
}

// `saved` is the last count that was saved before a crash, and `left` is what the places then hold.
fn check_crash(steps: [Transfer<Int>], saved: Int, left: [Int?], held: [Int]) {
  var places = copy left
  for step in way_back_checked(steps, saved, held_in(left)) {
    go_back(edit places, step)
    expect keeps_every_value(places, held)
  }

  expect places == holding(held)
}

test "every batch on four places is checked against every choice of held places" {
  batch = each_small_batch()
  for held in choices_of_held(small_place_count) { check_checked_plan(batch, held) }
}

test "batches with repeated transfers are checked against any held places" (
  allowed: AllowedBatch,
  held: List<AnyPlace>,
) {
  batch = allowed.list()
  check_checked_plan(batch, held.map(place => Int(place)))

  // Most of those are refused, so also try holding just the sources, which is always accepted.
  check_checked_plan(batch, sources(batch))
}

test "a checked plan is refused for the same clash as a plain one" (
  transfers: AnyTransfers,
  held: List<AnyPlace>,
) {
  batch = transfers.list()
  check_checked_plan(batch, held.map(place => Int(place)))
}

// Tries a checked plan's steps with every count, and every choice of held places below `end`.
fn check_any_undo(batch: [Transfer<Int>], end: Int) {
  steps = plan_checked(batch, spare, sources(batch))
  for held in choices_of_held(end) {
    for done in 0..=steps.size {
      back = way_back_checked(steps, done, held) catch Mismatches(_) { continue }
      var places = holding(held)
      for step in back { go_back(edit places, step) }
    }
  }
}

test "a way back that's accepted fits the held places, for every batch on four places" {
  check_any_undo(each_small_batch(), small_place_count)
}

test "a way back that's accepted fits the held places, for batches in any order" (
  allowed: AllowedBatch,
) {
  batch = allowed.list()
  check_any_undo(batch, place_count)
}

test "there's a way back from any steps at all, for each count that's in range" (
  transfers: AnyTransfers,
) {
  steps = transfers.list()
  for done in 0..=steps.size { expect way_back(steps, done).size <= done }
}

// Each place that the steps name, with the step and the side that first name it.
fn first_names(steps: [Transfer<Int>]) -> List<(Int, Int, moveplan.Side)> {
  var names = List<(Int, Int, moveplan.Side)>()
  for at, step in steps {
    if names.all(name => name.0 != step.from) { names.push((step.from, at, :source)) }
    if names.all(name => name.0 != step.to) { names.push((step.to, at, :destination)) }
  }

  names
}

fn should_be_held(steps: [Transfer<Int>], done: Int) -> List<Int> {
  var held = first_names(steps).filter(name => name.2 == :source).map(name => name.0)
  for step in steps[..done] {
    if step.kind == :move { held.retain(place => place != step.from) }
    held.push(step.to)
  }

  held
}

fn expected_mismatches(steps: [Transfer<Int>], done: Int, held: [Int]) -> List<Mismatch> {
  expected = should_be_held(steps, done)
  first_names(steps)
    .filter(name => held.has(name.0) != expected.has(name.0))
    .map(((place, at, side)) => Mismatch { at, side, is_held: held.has(place) })
}

fn check_checked_way_back(steps: [Transfer<Int>], done: Int, held: [Int]) {
  mismatches = expected_mismatches(steps, done, held)
  if done < steps.size and expected_mismatches(steps, done + 1, held).is_empty() {
    expect way_back_checked(steps, done, held) == way_back(steps, done + 1)
  } else if mismatches.is_empty() {
    expect way_back_checked(steps, done, held) == way_back(steps, done)
  } else {
    expect way_back_checked(steps, done, held) fails Mismatches(found) and found.all == mismatches
  }
}

test "any steps at all get the checked way back, or the refusal, that the held places call for" (
  transfers: AnyTransfers,
  any_places: List<AnyPlace>,
) {
  steps = transfers.list()
  for done in 0..=steps.size {
    check_checked_way_back(steps, done, any_places.map(place => Int(place)))

    // Most of those are refused, so also try the places as the counts near this one leave them.
    for reached in max(done - 1, 0)..=min(done + 2, steps.size) {
      check_checked_way_back(steps, done, should_be_held(steps, reached))
    }
  }
}

// Leaves out each transfer whose destination is held and isn't a source, until there are none.
fn going_ahead(batch: [Transfer<Int>], held: [Int]) -> List<Transfer<Int>> {
  kept = batch.filter(a => not held.has(a.to) or batch.any(b => b.from == a.to))
  if kept.size == batch.size { kept } else { going_ahead(kept, held) }
}

fn check_skipping_plan(batch: [Transfer<Int>], held: [Int]) {
  _ = plan(batch, spare) catch expected {
    expect plan_skipping(batch, spare, held) fails Clash(clash) and clash == expected
    return
  }

  problems = expected_problems(batch, held).filter(problem => problem is not :lost_value(_))
  if not problems.is_empty() {
    expect plan_skipping(batch, spare, held) fails Problems(found) and found.all == problems
    return
  }

  answer = plan_skipping(batch, spare, held)
  kept = going_ahead(batch, held)
  expect answer.steps == plan_checked(kept, spare, held)
  expect answer.skipped == numbers_below(batch.size).filter(at => not kept.has(batch[at]))

  places = perform_and_undo(answer.steps, held)
  for at, transfer in batch {
    if answer.skipped.has(at) {
      expect places[transfer.to] == transfer.to and transfer.to != transfer.from
    } else {
      expect places[transfer.to] == transfer.from
    }
  }
}

test "every batch on four places skips what it should for every choice of held places" {
  batch = each_small_batch()
  for held in choices_of_held(small_place_count) { check_skipping_plan(batch, held) }
}

test "batches with repeated transfers skip what they should, in any order" (
  allowed: AllowedBatch,
  any_places: List<AnyPlace>,
) {
  batch = allowed.list()
  held = any_places.map(place => Int(place))
  check_skipping_plan(batch, held)

  // Most of those have a missing source, so also try holding the sources as well.
  check_skipping_plan(batch, held + sources(batch))
}

test "a plan that skips is refused for the same clash as a plain one" (
  transfers: AnyTransfers,
  held: List<AnyPlace>,
) {
  batch = transfers.list()
  check_skipping_plan(batch, held.map(place => Int(place)))
}
