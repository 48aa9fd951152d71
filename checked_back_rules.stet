// The definitions that the claims of `way_back_checked` are written in, along with those in
// checked_rules.stet and back_rules.stet. None of them is compiled.

part of moveplan

pub spec fn is_named<Place: Key>(steps: [Transfer<Place>], place: Place) -> Bool {
  any step in steps { step.from == place or step.to == place }
}

// Whether the first step to name this place has it as its source.
pub spec fn starts_held<Place: Key>(steps: [Transfer<Place>], place: Place) -> Bool {
  any at, step in steps { step.from == place and not is_named(steps[..at], place) }
}

// Whether the steps say that this place is held once the first `done` of them are done.
pub spec fn should_be_held<Place: Key>(steps: [Transfer<Place>], done: Int, place: Place) -> Bool {
  if done <= 0 or done > steps.size { return starts_held(steps, place) }
  last = steps[done - 1]
  if place == last.to { return true }
  if place == last.from and last.kind == :move { return false }
  should_be_held(steps, done - 1, place)
}

// Whether there are `done` steps, and each place that any step names is as those leave it.
pub spec fn is_as_left<Place: Key>(steps: [Transfer<Place>], done: Int, held: [Place]) -> Bool {
  0 <= done <= steps.size and every step in steps {
    held.has(step.from) == should_be_held(steps, done, step.from)
      and held.has(step.to) == should_be_held(steps, done, step.to)
  }
}

// Whether this is where the steps first name a place that isn't as the first `done` leave it.
pub spec fn is_mismatch<Place: Key>(
  mismatch: Mismatch,
  steps: [Transfer<Place>],
  done: Int,
  held: [Place],
) -> Bool {
  step = steps.get(mismatch.at) else return false
  place = if mismatch.side == :source { step.from } else { step.to }
  not is_named(steps[..mismatch.at], place)
    and (mismatch.side == :source or place != step.from)
    and mismatch.is_held == held.has(place)
    and mismatch.is_held != should_be_held(steps, done, place)
}

// Whether each mismatch comes strictly before the next, so that none is given twice.
pub spec fn are_in_step_order(mismatches: [Mismatch]) -> Bool {
  every i in 1..mismatches.size {
    turn_to_be_named(mismatches[i - 1]) < turn_to_be_named(mismatches[i])
  }
}

// How many sources and destinations the steps name before this one.
pub spec fn turn_to_be_named(mismatch: Mismatch) -> Int {
  2 * mismatch.at + Int(mismatch.side == :destination)
}

// Whether `held` is right about each place that the steps name, once exactly `finished` of them
// have been performed. `start` has the places that were held before the first.
pub spec fn is_held_after<Place: Key + Copy>(
  held: [Place],
  steps: [Transfer<Place>],
  finished: Int,
  start: [Place],
) -> Bool {
  0 <= finished <= steps.size and every place: Place {
    if is_named(steps, place) {
      held.has(place) == (value_after(steps[..finished], start, place) is not none)
    }
  }
}

// Whether no step back writes to a held place, or reads or removes an empty one, if these places
// are held before the first.
pub spec fn fits_held<Place: Key>(back: [StepBack<Place>], held: [Place]) -> Bool {
  last = back.last() else return true
  earlier = back[..back.size - 1]
  fits_held(earlier, held) and match last {
    :move(from, to) =>
      is_held_after_back(earlier, held, from) and not is_held_after_back(earlier, held, to)
    :remove(place) => is_held_after_back(earlier, held, place)
  }
}

pub spec fn is_held_after_back<Place: Key>(
  back: [StepBack<Place>],
  held: [Place],
  place: Place,
) -> Bool {
  last = back.last() else return held.has(place)
  match last {
    :move(_, to) if place == to => true
    :move(emptied, _) | :remove(emptied) if place == emptied => false
    else => is_held_after_back(back[..back.size - 1], held, place)
  }
}
