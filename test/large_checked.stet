// Checks batches of a million transfers, and performs their steps and their ways back. An answer
// that goes over a limit is stopped, and the script fails.

import moveplan {
  Kind, Mismatch, Mismatches, Problem, Problems, Transfer, plan_checked, plan_skipping, way_back,
  way_back_checked,
}
import tasks
import ./support { WrongAnswer, places_after, size, spare, timed }

const limits = tasks.Limits { cpu: :total(10s), memory: 1 << 30 }

// Every place but the spare is held, and `next` says where its value goes.
fn check(shape: Str, kind: Kind, step_count: Int, next: fn(Int) -> Int) {
  batch = List.filled_by(size, from => Transfer { kind, from, to: next(from) })
  held = List.filled_by(size, place => place)
  steps = timed(shape, limits, () => plan_checked(batch, spare, held))
  if steps.size != step_count { fail WrongAnswer { name: shape } }

  for done in [size / 2, steps.size] { check_way_back("{shape}, back from {done}", steps, done) }
}

fn check_way_back(name: Str, steps: [Transfer<Int>], done: Int) {
  var places = places_after(steps[..done])
  for step in timed(name, limits, () => way_back(steps, done)) {
    match step {
      :move(from, to) => places[to] = places[from].take()
      :remove(place) => places[place] = none
    }
  }

  if places != places_after([]) { fail WrongAnswer { name } }
}

fn problems_if_nothing_is_held(batch: [Transfer<Int>]) -> List<Problem> {
  _ = plan_checked(batch, spare, []) catch Problems(problems) { return problems.all }
  []
}

fn check_refusal() {
  name = "a million missing sources"
  batch = List.filled_by(size, from => Transfer.move(from, (from + 1) % size))
  problems = timed(name, limits, () => problems_if_nothing_is_held(batch))
  if problems != List.filled_by(size, Problem.missing_source) { fail WrongAnswer { name } }
}

fn mismatches_if_nothing_is_held(steps: [Transfer<Int>], done: Int) -> List<Mismatch> {
  _ = way_back_checked(steps, done, []) catch Mismatches(mismatches) { return mismatches.all }
  []
}

// One cycle of moves is stopped just over halfway.
fn check_crash() {
  batch = List.filled_by(size, from => Transfer.move(from, (from + 1) % size))
  steps = plan_checked(batch, spare, List.filled_by(size, place => place))
  finished = size / 2 + 1

  // The spare is held, and only the source of the last step that finished is empty.
  held = List.filled_by(size + 1, place => place).filter(place => place != steps[finished - 1].from)
  for saved in [finished - 1, finished] {
    name = "a crash after {finished} steps, with a count of {saved}"
    back = timed(name, limits, () => way_back_checked(steps, saved, held))
    if back != way_back(steps, finished) { fail WrongAnswer { name } }
  }

  refusal = "a million places that should be held"
  mismatches = timed(refusal, limits, () => mismatches_if_nothing_is_held(steps, finished))
  if mismatches.map(it => it.place(steps)).sorted() != held { fail WrongAnswer { name: refusal } }
}

fn check_skipping_half() {
  name = "every other destination taken"
  batch = List.filled_by(size, from => Transfer.move(from, size + from))
  evens = List.filled_by(size / 2, half => 2 * half)
  held = List.filled_by(size, place => place) + evens.map(even => size + even)
  answer = timed(name, limits, () => plan_skipping(batch, -1, held))
  if answer.skipped != evens or answer.steps != evens.map(even => batch[even + 1]) {
    fail WrongAnswer { name }
  }
}

// Every place is held, so the skip at the chain's far end spreads back to its start.
fn check_skipping_chain(name: Str, link: fn(Int) -> Transfer<Int>) {
  batch = List.filled_by(size, link)
  held = List.filled_by(size + 1, place => place)
  answer = timed(name, limits, () => plan_skipping(batch, -1, held))
  if answer.skipped != held[..size] or not answer.steps.is_empty() { fail WrongAnswer { name } }
}

fn main() {
  check("one cycle", :move, size + 1, from => (from + 1) % size)
  check("one cycle of copies", :copy, size + 1, from => (from + 1) % size)
  check("swaps", :move, size + size / 2, from => from ^ 1)
  check_refusal()
  check_crash()
  check_skipping_half()
  check_skipping_chain("a skipped chain going up", at => Transfer.move(at, at + 1))
  check_skipping_chain("a skipped chain going down", at => Transfer.move(at + 1, at))
}
