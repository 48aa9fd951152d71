// What the scripts in this folder share: their size, a timer and a row of places to perform steps
// on.

import moveplan { Transfer }
import tasks

pub const size = 1_000_000
pub const spare = size

pub data WrongAnswer { name: Text }

// Returns the answer of `work`, and prints how long it took. It fails if that goes over a limit.
pub fn timed<Answer: Copy + Owned, E: Copy>(
  name: Str,
  limits: tasks.Limits,
  work: fn() -> Answer fails E,
) -> Answer {
  started = Clock.monotonic()
  answer = tasks.isolated(limits, () => work())
  Console.print("{name}: {(Clock.monotonic() - started).ms()} ms")
  answer
}

// What the places hold after these steps. Each starts with its own number, and the spare is empty.
pub fn places_after(steps: [Transfer<Int>]) -> List<Int?> {
  var places = List.filled_by(size + 1, place => if place == spare { none } else { some(place) })
  for step in steps {
    places[step.to] = places[step.from]
    if step.kind == :move { places[step.from] = none }
  }

  places
}
