// Plans batches of a million transfers, in shapes that would show up quadratic work or deep
// recursion, and performs the steps to check them.

import moveplan { Transfer, plan }

const size = 1_000_000
const spare = size

data WrongPlan { shape: Text }

// The batch has one move to each place, and `source_of` says where it comes from.
fn check(shape: Str, step_count: Int, source_of: fn(Int) -> Int) {
  batch = List.filled_by(size, to => Transfer.move(source_of(to), to))
  started = Clock.monotonic()
  steps = plan(batch, spare)
  Console.print("{shape}: {steps.size} steps in {(Clock.monotonic() - started).ms()} ms")

  var places = List.filled_by(size, place => some(place))
  places.push(none)
  for step in steps {
    places[step.to] = places[step.from]
    if step.kind == :move { places[step.from] = none }
  }

  is_right = batch.all(transfer => places[transfer.to] == transfer.from) and places[spare] is none
  if not is_right or steps.size != step_count { fail WrongPlan { shape } }
}

fn main() {
  check("one cycle", size + 1, to => (to + 1) % size)
  check("swaps", size + size / 2, to => to ^ 1)
  check("a chain going up", size - 1, to => max(to - 1, 0))
  check("a chain going down", size - 1, to => min(to + 1, size - 1))
  check("one source", size - 1, _ => 0)
  check("a tree", size - 1, to => to / 2)
}
