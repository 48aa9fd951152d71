// Plans batches of a million transfers, in shapes that would show up quadratic work or deep
// recursion, and performs the steps to check them. It also uses places that a weak hash would
// confuse. A plan that goes over a limit is stopped, and the script fails.

import moveplan { Transfer, plan }
import tasks
import ./support { WrongAnswer, places_after, size, spare, timed }

// The time is over ten times what it should take, and quadratic work would take far longer.
const limits = tasks.Limits { cpu: :total(20s), memory: 1 << 30 }

data Cell { row: Int, column: Int }
type Location = register(Int) | stack(Int)

// The batch has one move to each place, and `source_of` says where it comes from.
fn check(shape: Str, step_count: Int, source_of: fn(Int) -> Int) {
  batch = List.filled_by(size, to => Transfer.move(source_of(to), to))
  steps = timed(shape, limits, () => plan(batch, spare))
  places = places_after(steps)
  is_right = batch.all(transfer => places[transfer.to] == transfer.from) and places[spare] is none
  if not is_right or steps.size != step_count { fail WrongAnswer { name: shape } }
}

// The batch is one cycle, between the places that `name` gives for the numbers.
fn check_names<Place: Key + Copy + Owned>(shape: Str, name: fn(Int) -> Place) {
  batch = List.filled_by(size, to => Transfer.move(name((to + 1) % size), name(to)))
  spare_place = name(spare)
  steps = timed(shape, limits, () => plan(batch, spare_place))
  if steps.size != size + 1 { fail WrongAnswer { name: shape } }
}

fn main() {
  check("one cycle", size + 1, to => (to + 1) % size)
  check("swaps", size + size / 2, to => to ^ 1)
  check("a chain going up", size - 1, to => max(to - 1, 0))
  check("a chain going down", size - 1, to => min(to + 1, size - 1))
  check("one source", size - 1, _ => 0)
  check("a tree", size - 1, to => to / 2)
  check_names("numbers that only differ in their high bits", number => number << 32)
  check_names<Text>("file names", number => "photos/holiday/{number.zero_pad(7)}.jpg")
  check_names("records", number => Cell { row: number / 1000, column: number % 1000 })
  check_names<Location>("variants", number => if number % 2 == 0 {
    :register(number / 2)
  } else {
    :stack(number / 2)
  })
}
