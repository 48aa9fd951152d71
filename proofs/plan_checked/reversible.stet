// The lemmas that show that a checked plan only overwrites a value that it has copied, and so loses
// nothing.

part of moveplan

// The plan for a batch with no problems loses nothing, and can be undone.
proof fn checked_plan_is_safe<Place: Key + Copy>(
  steps: [Transfer<Place>],
  batch: [Transfer<Place>],
  spare: Place,
  held: [Place],
) {
  require is_plan_for(steps, batch, spare), has_no_problems(batch, spare, held)
  claim is_reversible(steps, held), loses_nothing(steps, held)

  // If the spare is held, the batch has no cycle, so no step writes to the spare.
  spare_is_for_cycles(steps, batch, spare)
  checked_plan_is_reversible(steps, batch, spare, held)
  reversible_steps_lose_nothing(steps, held)
}

proof fn checked_plan_is_reversible<Place: Key + Copy>(
  steps: [Transfer<Place>],
  batch: [Transfer<Place>],
  spare: Place,
  held: [Place],
) {
  require is_plan_for(steps, batch, spare), transfers_are_safe(batch, held)
  require not (held.has(spare) and is_written(steps, spare))
  claim is_reversible(steps, held)

  sources_are_held(steps, batch, spare, held)
  prove every at, step in steps { can_follow(steps[..at], step, held) } by {
    step_reads_a_value(steps, spare, held, at)
    if step.to == spare {
      spare_is_free(steps, spare, held, at)
    } else {
      destination_is_free(steps, batch, spare, held, at)
    }
  }
}

proof fn sources_are_held<Place: Key + Copy>(
  steps: [Transfer<Place>],
  batch: [Transfer<Place>],
  spare: Place,
  held: [Place],
) {
  require is_allowed(batch, spare), transfers_are_safe(batch, held)
  require keeps_to_batch(steps, batch, spare), breaks_only_cycles(saved_places(steps, spare), batch)
  claim every step in steps { step.from == spare or held.has(step.from) }

  saves_are_listed(steps, spare)
  prove every cycle: List<Place> {
    every place in cycle { not is_cycle(cycle, batch) or held.has(place) }
  } by {
    cycle_is_closed(batch, spare, cycle, place)
  }
}

proof fn step_reads_a_value<Place: Key + Copy>(
  steps: [Transfer<Place>],
  spare: Place,
  held: [Place],
  at: Int,
) {
  require 0 <= at < steps.size, reads_only_values(steps, spare)
  require every step in steps { step.from == spare or held.has(step.from) }
  claim value_after(steps[..at], held, steps[at].from) is not none

  origin_was_read(steps[..at], steps[at].from)
}

proof fn origin_was_read<Place: Key + Copy>(steps: [Transfer<Place>], place: Place) {
  claim if origin(steps, place, true) is some(first) {
    first == place or (is_written(steps, place) and any step in steps { step.from == first })
  }

  if steps.last() is some(last) {
    origin_was_read(steps[..steps.size - 1], if place == last.to { last.from } else { place })
  }
}

// Only the first write finds the spare full, in `origin`'s terms, and then it isn't held.
proof fn spare_is_free<Place: Key + Copy>(
  steps: [Transfer<Place>],
  spare: Place,
  held: [Place],
  at: Int,
) {
  require 0 <= at < steps.size, steps[at].to == spare, not held.has(spare)
  require reads_only_values(steps, spare), empties_spare(steps, spare)
  claim value_after(steps[..at], held, spare) is none

  first_write_overwrites(steps[..at], spare)
  overwrites_add_up(steps, spare, at + 1)
}

proof fn first_write_overwrites<Place: Key + Copy>(steps: [Transfer<Place>], spare: Place) {
  require reads_only_values(steps, spare)
  claim times_overwritten(steps, spare) >= Int(is_written(steps, spare))
  claim is_written(steps, spare) or origin(steps, spare, true) == some(spare)

  if steps.size > 0 { first_write_overwrites(steps[..steps.size - 1], spare) }
}

proof fn overwrites_add_up<Place: Key + Copy>(steps: [Transfer<Place>], place: Place, size: Int) {
  require 0 <= size <= steps.size
  claim times_overwritten(steps[..size], place) <= times_overwritten(steps, place)

  if size < steps.size { overwrites_add_up(steps[..steps.size - 1], place, size) }
}

// A held destination is a source, whose value ends up elsewhere. So an earlier step has read it.
proof fn destination_is_free<Place: Key + Copy>(
  steps: [Transfer<Place>],
  batch: [Transfer<Place>],
  spare: Place,
  held: [Place],
  at: Int,
) {
  require 0 <= at < steps.size, steps[at].to != spare
  require is_allowed(batch, spare), transfers_are_safe(batch, held)
  require has_outcome(steps, batch, spare, true), keeps_to_batch(steps, batch, spare)
  require writes_each_change_once(steps, batch, spare)

  spec place = steps[at].to
  claim steps[at].from != place
  claim value_after(steps[..at], held, place) is none or is_copied(steps[..at], place)

  earlier = steps[..at]
  prove times_written(steps, place) > times_written(earlier, place)
  origin_was_read(earlier, place)
  if held.has(place) and not is_empty(earlier, place) and not is_copied(earlier, place) {
    unread_value_stays_put(earlier, place)
    lost_value_stays_lost(steps, place, at + 1)
  }
}

proof fn unread_value_stays_put<Place: Key + Copy>(steps: [Transfer<Place>], place: Place) {
  require not is_written(steps, place), not is_empty(steps, place), not is_copied(steps, place)
  claim every other: Place { other == place or origin(steps, other, true) != some(place) }

  if steps.size > 0 { unread_value_stays_put(steps[..steps.size - 1], place) }
}

proof fn lost_value_stays_lost<Place: Key + Copy>(
  steps: [Transfer<Place>],
  value: Place,
  size: Int,
) {
  require 0 <= size <= steps.size
  require every place: Place { origin(steps[..size], place, true) != some(value) }
  claim every place: Place { origin(steps, place, true) != some(value) }

  if size < steps.size { lost_value_stays_lost(steps[..steps.size - 1], value, size) }
}

// The place that a value was last sent to, following it from where it started.
spec fn whereabouts<Place: Key + Copy>(steps: [Transfer<Place>], value: Place) -> Place {
  last = steps.last() else return value
  place = whereabouts(steps[..steps.size - 1], value)
  if place == last.from { last.to } else { place }
}

proof fn value_is_kept<Place: Key + Copy>(
  steps: [Transfer<Place>],
  start: [Place],
  value: Place,
  done: Int,
) {
  require is_reversible(steps, start), start.has(value), 0 <= done <= steps.size
  decreases done

  spec place = whereabouts(steps[..done], value)
  claim value_after(steps[..done], start, place) == some(value), not is_copied(steps[..done], place)

  if done > 0 { value_is_kept(steps, start, value, done - 1) }
}

proof fn reversible_steps_lose_nothing<Place: Key + Copy>(
  steps: [Transfer<Place>],
  start: [Place],
) {
  require is_reversible(steps, start)
  claim loses_nothing(steps, start)

  prove every done in 0..=steps.size {
    every value in start {
      any place: Place { value_after(steps[..done], start, place) == some(value) }
    }
  } by {
    value_is_kept(steps, start, value, done)
  }
}
