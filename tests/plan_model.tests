// Performs the steps that `plan` gives, and compares them with doing the batch all at once.

import moveplan { Transfer, plan }
import ./batches { AllowedBatch, AnyTransfers, each_small_batch, numbers_below, place_count, spare }
import ./row { holding, perform }

// `plan` isn't told what's held, so its steps are tried with a value in every place but the spare.
const all_but_spare: List<Int> = numbers_below(place_count).filter(place => place != spare)

fn all_at_once(batch: [Transfer<Int>], moves_empty: Bool = true) -> List<Int?> {
  before = holding(all_but_spare)
  var after = holding(all_but_spare)
  for transfer in batch {
    if moves_empty and transfer.kind == :move { after[transfer.from] = none }
  }

  for transfer in batch { after[transfer.to] = before[transfer.from] }
  after
}

fn one_at_a_time(steps: [Transfer<Int>], moves_empty: Bool = true) -> List<Int?> {
  var places = holding(all_but_spare)
  for step in steps { perform(edit places, step, moves_empty) }
  places
}

// The place whose value replaces this one's, if there is one.
fn overwriter(batch: [Transfer<Int>], place: Int) -> Int? {
  batch.first_where(transfer => transfer.to == place and transfer.from != place)?.from
}

// Counts each cycle at its lowest place.
pub fn cycle_count(batch: [Transfer<Int>]) -> Int {
  var count = 0
  for lowest in 0..place_count {
    var place = lowest
    for _ in 0..place_count {
      place = overwriter(batch, place) else break
      if place == lowest { count += 1 }
      if place <= lowest { break }
    }
  }

  count
}

fn check_plan(batch: [Transfer<Int>]) {
  steps = plan(batch, spare)
  expect one_at_a_time(steps) == all_at_once(batch)

  // Registers are never emptied, so the spare keeps a value that nobody needs.
  expect one_at_a_time(steps, moves_empty: false)[1..]
    == all_at_once(batch, moves_empty: false)[1..]

  expect steps.count(step => step.to == spare) == cycle_count(batch)
  for place in 1..place_count {
    expect steps.count(step => step.to == place) == Int(overwriter(batch, place) is not none)
  }

  for at, step in steps {
    // A step between two of the user's places is one that they asked for. It may be a copy where
    // they asked for a move, but never the other way around.
    if step.from != spare and step.to != spare {
      expect batch.has(step) or batch.has(Transfer.move(step.from, step.to))
    }

    // A place is moved away before it's written to, so a rename never has to replace a file that's
    // itself being renamed.
    expect not steps[at..].any(later => later.kind == :move and later.from == step.to)
      or step.to == spare
    if batch.any(transfer => transfer.kind == :move and transfer.from == step.to) {
      expect one_at_a_time(steps[..at])[step.to] is none
    }

    // The spare is empty again before the next cycle is saved to it.
    if step.to == spare { expect one_at_a_time(steps[..at])[spare] is none }
  }
}

test "every batch on four places that has one transfer for each destination" {
  check_plan(each_small_batch())
}

test "batches with repeated transfers, in any order" (allowed: AllowedBatch) {
  check_plan(allowed.list())
}

fn is_allowed(batch: [Transfer<Int>]) -> Bool {
  batch.all(
    a => a.from != spare and a.to != spare and batch.all(b => a.to != b.to or a.from == b.from)
  )
}

test "any batch is planned, or else refused for its earliest clash" (transfers: AnyTransfers) {
  batch = transfers.list()
  for at, transfer in batch {
    if is_allowed(batch[..=at]) { continue }
    if transfer.from == spare or transfer.to == spare {
      expect plan(batch, spare) fails :mentions_spare(index) and index == at
    } else {
      expect plan(batch, spare) fails :same_destination(first, second)
        and first < second
        and second == at
        and batch[first].to == transfer.to
        and batch[first].from != transfer.from
        and batch[..first].all(earlier => earlier.to != transfer.to)
    }

    check_plan(batch[..at])
    return
  }

  check_plan(batch)
}
