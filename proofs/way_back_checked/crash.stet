// The lemmas that show that the checked way back fits the held places, and restores every place
// after a crash.

part of moveplan

// A checked plan's steps are enough to tell which of their places are held.
proof fn steps_tell_what_is_held<Place: Key + Copy>(
  steps: [Transfer<Place>],
  done: Int,
  held: [Place],
) {
  claim every start: List<Place> {
    if is_reversible(steps, start) {
      is_as_left(steps, done, held) == is_held_after(held, steps, done, start)
    }
  }

  if done < 0 or done > steps.size { return }
  prove every start: List<Place> {
    every place: Place {
      if is_reversible(steps, start) and is_named(steps, place) {
        should_be_held(steps, done, place) == (value_after(steps[..done], start, place) is not none)
      }
    }
  } by {
    place_is_as_told(steps, done, start, place)
  }
}

proof fn place_is_as_told<Place: Key + Copy>(
  steps: [Transfer<Place>],
  done: Int,
  start: [Place],
  place: Place,
) {
  require is_reversible(steps, start), 0 <= done <= steps.size, is_named(steps, place)
  decreases done
  claim should_be_held(steps, done, place) == (value_after(steps[..done], start, place) is not none)

  if done > 0 {
    place_is_as_told(steps, done - 1, start, place)
  } else if steps.find_where(step => step.from == place or step.to == place) is some(first) {
    unnamed_place_is_untouched(steps[..first], place)

    // That step reads a place that's held, and writes to one that's empty, as none has copied it.
    prove can_follow(steps[..first], steps[first], start)
  }
}

proof fn unnamed_place_is_untouched<Place: Key + Copy>(steps: [Transfer<Place>], place: Place) {
  require not is_named(steps, place)
  claim origin(steps, place, true) == some(place), not is_copied(steps, place)

  if steps.size > 0 { unnamed_place_is_untouched(steps[..steps.size - 1], place) }
}

proof fn checked_way_back_fits<Place: Key + Copy>(
  back: [StepBack<Place>],
  steps: [Transfer<Place>],
  done: Int,
  held: [Place],
) {
  require is_as_left(steps, done, held), keeps_to_changes(back, steps[..done])
  require every start: List<Place> {
    if is_reversible(steps, start) { undoes(back, steps[..done], start) }
  }

  claim every start: List<Place> {
    if is_reversible(steps, start) { fits_held(back, held) }
  }

  steps_tell_what_is_held(steps, done, held)
  prove every start: List<Place> {
    if is_reversible(steps, start) { fits_held(back, held) }
  } by {
    way_back_fits(back, steps, done, held, start)
  }
}

proof fn way_back_fits<Place: Key + Copy>(
  back: [StepBack<Place>],
  steps: [Transfer<Place>],
  done: Int,
  held: [Place],
  start: [Place],
) {
  require is_held_after(held, steps, done, start)
  require goes_back_safely(steps[..done], back, start), keeps_to_changes(back, steps[..done])
  claim fits_held(back, held)
  claim every place: Place {
    if is_named(steps, place) {
      is_held_after_back(back, held, place)
        == (value_after_back(steps[..done], back, start, place) is not none)
    }
  }

  if back.size > 0 {
    way_back_fits(back[..back.size - 1], steps, done, held, start)
  }
}

// If a step leaves the same places held, it's a copy onto a held place. Its way back starts by
// removing that place, so it also works if the step was never begun.
proof fn unseen_step_is_harmless<Place: Key + Copy>(
  back: [StepBack<Place>],
  steps: [Transfer<Place>],
  done: Int,
  held: [Place],
  start: [Place],
) {
  require is_reversible(steps, start)
  require is_held_after(held, steps, done, start), is_held_after(held, steps, done + 1, start)
  require undoes(back, steps[..done + 1], start), removes_last_copy(back, steps[..done + 1])
  claim undoes(back, steps[..done], start)

  removed_value_is_ignored(back, steps[..done + 1], steps[..done], start, steps[done].to)
}

proof fn removed_value_is_ignored<Place: Key + Copy>(
  back: [StepBack<Place>],
  performed: [Transfer<Place>],
  other_performed: [Transfer<Place>],
  start: [Place],
  removed: Place,
) {
  require back.size > 0, back[0] == :remove(removed), goes_back_safely(performed, back, start)
  require value_after(other_performed, start, removed) is not none
  require every place: Place {
    place == removed
      or value_after(other_performed, start, place) == value_after(performed, start, place)
  }

  claim every place: Place {
    value_after_back(other_performed, back, start, place)
      == value_after_back(performed, back, start, place)
  }

  claim goes_back_safely(other_performed, back, start)

  if back.size > 1 {
    removed_value_is_ignored(back[..back.size - 1], performed, other_performed, start, removed)
  }
}
