// Performs plans on a row of numbered places, and compares them with doing the batch all at once.

import moveplan {
  Clash, Mismatch, Mismatches, Problem, Problems, StepBack, Transfer, plan, plan_checked,
  plan_skipping, way_back, way_back_checked,
}
import ./batches {
  AllowedBatch, AnyPlace, AnyTransfers, choices_of_held, each_small_batch, numbers_below,
  place_count, small_place_count, sources, spare,
}

// Each held place starts with its own number as its value.
fn holding(held: [Int]) -> List<Int?> {
  List.filled_by(place_count, place => if held.has(place) { some(place) } else { none })
}

// Performs a step, which has to send a value to another place. Without `moves_empty`, it's
// performed as a copy.
fn perform(edit places: List<Int?>, step: Transfer<Int>, moves_empty: Bool = true) {
  expect step.from != step.to and places[step.from] is not none
  places[step.to] = places[step.from]
  if moves_empty and step.kind == :move { places[step.from] = none }
}

// `plan` isn't told what's held, so its steps are tried with a value in every place but the spare.
const all_but_spare: List<Int> = numbers_below(place_count).filter(place => place != spare)

fn all_at_once(batch: [Transfer<Int>], moves_empty: Bool = true) -> List<Int?> {
  before = holding(all_but_spare)
  var after = holding(all_but_spare)
  for transfer in batch {
    if moves_empty and transfer.kind == :move { after[transfer.from] = none }
  }

  for transfer in batch { after[transfer.to] = before[transfer.from] }
  after
}

fn one_at_a_time(steps: [Transfer<Int>], moves_empty: Bool = true) -> List<Int?> {
  var places = holding(all_but_spare)
  for step in steps { perform(edit places, step, moves_empty) }
  places
}

// The place whose value replaces this one's, if there is one.
fn overwriter(batch: [Transfer<Int>], place: Int) -> Int? {
  batch.first_where(transfer => transfer.to == place and transfer.from != place)?.from
}

// Counts each cycle at its lowest place.
fn cycle_count(batch: [Transfer<Int>]) -> Int {
  var count = 0
  for lowest in 0..place_count {
    var place = lowest
    for _ in 0..place_count {
      place = overwriter(batch, place) else break
      if place == lowest { count += 1 }
      if place <= lowest { break }
    }
  }

  count
}

fn check_plan(batch: [Transfer<Int>]) {
  steps = plan(batch, spare)
  expect one_at_a_time(steps) == all_at_once(batch)

  // Registers are never emptied, so the spare keeps a value that nobody needs.
  expect one_at_a_time(steps, moves_empty: false)[1..]
    == all_at_once(batch, moves_empty: false)[1..]

  expect steps.count(step => step.to == spare) == cycle_count(batch)
  for place in 1..place_count {
    expect steps.count(step => step.to == place) == Int(overwriter(batch, place) is not none)
  }

  for at, step in steps {
    // A step between two of the user's places is one that they asked for. It may be a copy where
    // they asked for a move, but never the other way around.
    if step.from != spare and step.to != spare {
      expect batch.has(step) or batch.has(Transfer.move(step.from, step.to))
    }

    // A place is moved away before it's written to, so a rename never has to replace a file that's
    // itself being renamed.
    expect not steps[at..].any(later => later.kind == :move and later.from == step.to)
      or step.to == spare
    if batch.any(transfer => transfer.kind == :move and transfer.from == step.to) {
      expect one_at_a_time(steps[..at])[step.to] is none
    }

    // The spare is empty again before the next cycle is saved to it.
    if step.to == spare { expect one_at_a_time(steps[..at])[spare] is none }
  }
}

test "every batch on four places that has one transfer for each destination" {
  check_plan(each_small_batch())
}

test "batches with repeated transfers, in any order" (allowed: AllowedBatch) {
  check_plan(allowed.list())
}

fn is_allowed(batch: [Transfer<Int>]) -> Bool {
  batch.all(
    a => a.from != spare and a.to != spare and batch.all(b => a.to != b.to or a.from == b.from)
  )
}

test "any batch is planned, or else refused for its earliest clash" (transfers: AnyTransfers) {
  batch = transfers.list()
  for at, transfer in batch {
    if is_allowed(batch[..=at]) { continue }
    if transfer.from == spare or transfer.to == spare {
      expect plan(batch, spare) fails :mentions_spare(index) and index == at
    } else {
      expect plan(batch, spare) fails :same_destination(first, second)
        and first < second
        and second == at
        and batch[first].to == transfer.to
        and batch[first].from != transfer.from
        and batch[..first].all(earlier => earlier.to != transfer.to)
    }

    check_plan(batch[..at])
    return
  }

  check_plan(batch)
}

fn expected_problems(batch: [Transfer<Int>], held: [Int]) -> List<Problem> {
  var problems = List<Problem>()
  for at, transfer in batch {
    if not held.has(transfer.from) and batch[..at].all(earlier => earlier.from != transfer.from) {
      problems.push(:missing_source(at))
    }

    is_lost = held.has(transfer.to) and batch.all(other => other.from != transfer.to)
    if is_lost and batch[..at].all(earlier => earlier.to != transfer.to) {
      problems.push(:lost_value(at))
    }
  }

  if held.has(spare) and cycle_count(batch) > 0 { problems.push(:spare_in_use) }
  problems
}

fn held_in(places: [Int?]) -> List<Int> {
  numbers_below(place_count).filter(place => places[place] is not none)
}

fn keeps_every_value(places: [Int?], start: [Int]) -> Bool { start.all(value => places.has(value)) }

// Returns whether a checked plan should be refused, for `plan`'s clash or else for these problems.
// If so, it also checks that `make_plan` fails with just that.
fn check_refusal<Answer>(
  batch: [Transfer<Int>],
  problems: [Problem],
  make_plan: fn() -> Answer fails Clash | Problems,
) -> Bool {
  _ = plan(batch, spare) catch expected {
    expect make_plan() fails Clash(clash) and clash == expected
    return true
  }

  if problems.is_empty() { return false }
  expect make_plan() fails Problems(found) and found.all == problems
  true
}

fn check_checked_plan(batch: [Transfer<Int>], held: [Int]) {
  problems = expected_problems(batch, held)
  if check_refusal(batch, problems, () => plan_checked(batch, spare, held)) { return }

  steps = plan_checked(batch, spare, held)
  expect steps == plan(batch, spare)
  _ = perform_and_undo(steps, held)
}

// What a copy that was cut short leaves at its destination. It's no place's value.
const junk = -1

// Returns what the places hold after the steps, if those in `start` are held at first. On the way,
// it tries the way back from each step, and from a crash before, during and after each.
fn perform_and_undo(steps: [Transfer<Int>], start: [Int]) -> List<Int?> {
  var places = holding(start)
  for at, step in steps {
    check_way_back(steps, at, places, start)
    check_crash(steps, at, places, start)
    if step.kind == :copy {
      places[step.to] = junk
      check_crash(steps, at, places, start)
    }

    perform(edit places, step)
    expect keeps_every_value(places, start)
    check_crash(steps, at, places, start)
  }

  check_way_back(steps, steps.size, places, start)
  check_crash(steps, steps.size, places, start)
  places
}

// `reached` is what the places hold after exactly `done` steps.
fn check_way_back(steps: [Transfer<Int>], done: Int, reached: [Int?], start: [Int]) {
  back = way_back(steps, done)
  expect_restores(back, reached, start)
  expect back.size <= done
  for step in back {
    expect match step {
      :move(from, to) => was_changed(steps[..done], from) and was_changed(steps[..done], to)
      :remove(place) => was_changed(steps[..done], place)
    }
  }
}

fn was_changed(steps: [Transfer<Int>], place: Int) -> Bool {
  steps.any(step => step.to == place or (step.kind == :move and step.from == place))
}

// `done` is the last count that was saved before a crash, and `reached` is what the places hold.
fn check_crash(steps: [Transfer<Int>], done: Int, reached: [Int?], start: [Int]) {
  expect_restores(way_back_checked(steps, done, held_in(reached)), reached, start)
}

// Performs a way back, which has to lose no value, and leave the places as they started.
fn expect_restores(back: [StepBack<Int>], reached: [Int?], start: [Int]) {
  var places = copy reached
  for step in back {
    go_back(edit places, step)
    expect keeps_every_value(places, start)
  }

  expect places == holding(start)
}

// Performs a step back, which has to find a value to move or remove, and mustn't replace one.
fn go_back(edit places: List<Int?>, step: StepBack<Int>) {
  match step {
    :move(from, to) => {
      expect places[from] is not none and places[to] is none
      places.swap(from, to)
    }
    :remove(place) => {
      expect places[place] is not none
      places[place] = none
    }
  }
}

test "every batch on four places is checked against every choice of held places" {
  batch = each_small_batch()
  for held in choices_of_held(small_place_count) { check_checked_plan(batch, held) }
}

test "batches with repeated transfers are checked against any held places" (
  allowed: AllowedBatch,
  held: List<AnyPlace>,
) {
  batch = allowed.list()
  check_checked_plan(batch, held.map(place => Int(place)))

  // Most of those are refused, so also try holding just the sources, which is always accepted.
  check_checked_plan(batch, sources(batch))
}

test "a checked plan is refused for the same clash as a plain one" (
  transfers: AnyTransfers,
  held: List<AnyPlace>,
) {
  batch = transfers.list()
  check_checked_plan(batch, held.map(place => Int(place)))
}

// Tries a checked plan's steps with every count, and every choice of held places below `end`.
fn check_any_undo(batch: [Transfer<Int>], end: Int) {
  steps = plan_checked(batch, spare, sources(batch))
  for held in choices_of_held(end) {
    for done in 0..=steps.size {
      back = way_back_checked(steps, done, held) catch Mismatches(_) { continue }
      var places = holding(held)
      for step in back { go_back(edit places, step) }
    }
  }
}

test "a way back that's accepted fits the held places, for every batch on four places" {
  check_any_undo(each_small_batch(), small_place_count)
}

test "a way back that's accepted fits the held places, for batches in any order" (
  allowed: AllowedBatch,
) {
  batch = allowed.list()
  check_any_undo(batch, place_count)
}

test "there's a way back from any steps at all, for each count that's in range" (
  transfers: AnyTransfers,
) {
  steps = transfers.list()
  for done in 0..=steps.size { expect way_back(steps, done).size <= done }
}

// Each place that the steps name, with the step and the side that first name it.
fn first_names(steps: [Transfer<Int>]) -> List<(Int, Int, moveplan.Side)> {
  var names = List<(Int, Int, moveplan.Side)>()
  for at, step in steps {
    if names.all(name => name.0 != step.from) { names.push((step.from, at, :source)) }
    if names.all(name => name.0 != step.to) { names.push((step.to, at, :destination)) }
  }

  names
}

fn should_be_held(steps: [Transfer<Int>], done: Int) -> List<Int> {
  var held = first_names(steps).filter(name => name.2 == :source).map(name => name.0)
  for step in steps[..done] {
    if step.kind == :move { held.retain(place => place != step.from) }
    held.push(step.to)
  }

  held
}

fn expected_mismatches(steps: [Transfer<Int>], done: Int, held: [Int]) -> List<Mismatch> {
  expected = should_be_held(steps, done)
  first_names(steps)
    .filter(name => held.has(name.0) != expected.has(name.0))
    .map(((place, at, side)) => Mismatch { at, side, is_held: held.has(place) })
}

fn check_checked_way_back(steps: [Transfer<Int>], done: Int, held: [Int]) {
  mismatches = expected_mismatches(steps, done, held)
  if done < steps.size and expected_mismatches(steps, done + 1, held).is_empty() {
    expect way_back_checked(steps, done, held) == way_back(steps, done + 1)
  } else if mismatches.is_empty() {
    expect way_back_checked(steps, done, held) == way_back(steps, done)
  } else {
    expect way_back_checked(steps, done, held) fails Mismatches(found) and found.all == mismatches
  }
}

test "any steps at all get the checked way back, or the refusal, that the held places call for" (
  transfers: AnyTransfers,
  any_places: List<AnyPlace>,
) {
  steps = transfers.list()
  for done in 0..=steps.size {
    check_checked_way_back(steps, done, any_places.map(place => Int(place)))

    // Most of those are refused, so also try the places as the counts near this one leave them.
    for reached in max(done - 1, 0)..=min(done + 2, steps.size) {
      check_checked_way_back(steps, done, should_be_held(steps, reached))
    }
  }
}

// Leaves out each transfer whose destination is held and isn't a source, until there are none.
fn going_ahead(batch: [Transfer<Int>], held: [Int]) -> List<Transfer<Int>> {
  kept = batch.filter(a => not held.has(a.to) or batch.any(b => b.from == a.to))
  if kept.size == batch.size { kept } else { going_ahead(kept, held) }
}

fn check_skipping_plan(batch: [Transfer<Int>], held: [Int]) {
  problems = expected_problems(batch, held).filter(problem => problem is not :lost_value(_))
  if check_refusal(batch, problems, () => plan_skipping(batch, spare, held)) { return }

  answer = plan_skipping(batch, spare, held)
  kept = going_ahead(batch, held)
  expect answer.steps == plan_checked(kept, spare, held)
  expect answer.skipped == numbers_below(batch.size).filter(at => not kept.has(batch[at]))

  places = perform_and_undo(answer.steps, held)
  for at, transfer in batch {
    if answer.skipped.has(at) {
      expect places[transfer.to] == transfer.to and transfer.to != transfer.from
    } else {
      expect places[transfer.to] == transfer.from
    }
  }
}

test "every batch on four places skips what it should for every choice of held places" {
  batch = each_small_batch()
  for held in choices_of_held(small_place_count) { check_skipping_plan(batch, held) }
}

test "batches with repeated transfers skip what they should, in any order" (
  allowed: AllowedBatch,
  any_places: List<AnyPlace>,
) {
  batch = allowed.list()
  held = any_places.map(place => Int(place))
  check_skipping_plan(batch, held)

  // Most of those have a missing source, so also try holding the sources as well.
  check_skipping_plan(batch, held + sources(batch))
}

test "a plan that skips is refused for the same clash as a plain one" (
  transfers: AnyTransfers,
  held: List<AnyPlace>,
) {
  batch = transfers.list()
  check_skipping_plan(batch, held.map(place => Int(place)))
}
