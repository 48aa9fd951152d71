// Performs steps and steps back on a row of numbered places, for the tests against slow models.

import moveplan { StepBack, Transfer, way_back, way_back_checked }
import ./batches { numbers_below, place_count }

// Each held place starts with its own number as its value.
pub fn holding(held: [Int]) -> List<Int?> {
  List.filled_by(place_count, place => if held.has(place) { some(place) } else { none })
}

fn held_in(places: [Int?]) -> List<Int> {
  numbers_below(place_count).filter(place => places[place] is not none)
}

fn keeps_every_value(places: [Int?], start: [Int]) -> Bool { start.all(value => places.has(value)) }

// Performs a step, which has to send a value to another place. Without `moves_empty`, it's
// performed as a copy.
pub fn perform(edit places: List<Int?>, step: Transfer<Int>, moves_empty: Bool = true) {
  expect step.from != step.to and places[step.from] is not none
  places[step.to] = places[step.from]
  if moves_empty and step.kind == :move { places[step.from] = none }
}

// Performs a step back, which has to find a value to move or remove, and mustn't replace one.
pub fn go_back(edit places: List<Int?>, step: StepBack<Int>) {
  match step {
    :move(from, to) => {
      expect places[from] is not none and places[to] is none
      places.swap(from, to)
    }
    :remove(place) => {
      expect places[place] is not none
      places[place] = none
    }
  }
}

// What a copy that was cut short leaves at its destination. It's no place's value.
const junk = -1

// Returns what the places hold after the steps, if those in `start` are held at first. On the way,
// it tries the way back from each step, and from a crash before, during and after each.
pub fn perform_and_undo(steps: [Transfer<Int>], start: [Int]) -> List<Int?> {
  var places = holding(start)
  for at, step in steps {
    check_way_back(steps, at, places, start)
    check_crash(steps, at, places, start)
    if step.kind == :copy {
      places[step.to] = junk
      check_crash(steps, at, places, start)
    }

    perform(edit places, step)
    expect keeps_every_value(places, start)
    check_crash(steps, at, places, start)
  }

  check_way_back(steps, steps.size, places, start)
  check_crash(steps, steps.size, places, start)
  places
}

// `reached` is what the places hold after exactly `done` steps.
fn check_way_back(steps: [Transfer<Int>], done: Int, reached: [Int?], start: [Int]) {
  back = way_back(steps, done)
  expect_restores(back, reached, start)
  expect back.size <= done
  for step in back {
    expect match step {
      :move(from, to) => was_changed(steps[..done], from) and was_changed(steps[..done], to)
      :remove(place) => was_changed(steps[..done], place)
    }
  }
}

fn was_changed(steps: [Transfer<Int>], place: Int) -> Bool {
  steps.any(step => step.to == place or (step.kind == :move and step.from == place))
}

// `done` is the last count that was saved before a crash, and `reached` is what the places hold.
fn check_crash(steps: [Transfer<Int>], done: Int, reached: [Int?], start: [Int]) {
  expect_restores(way_back_checked(steps, done, held_in(reached)), reached, start)
}

// Performs a way back, which has to lose no value, and leave the places as they started.
fn expect_restores(back: [StepBack<Int>], reached: [Int?], start: [Int]) {
  var places = copy reached
  for step in back {
    go_back(edit places, step)
    expect keeps_every_value(places, start)
  }

  expect places == holding(start)
}
