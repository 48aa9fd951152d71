// The lemmas that let `plan_checked` find out whether a batch has a cycle: it does exactly when its
// plan writes to the spare.

part of moveplan

// What the claims of `plan` say about its steps.
spec fn is_plan_for<Place: Key + Copy>(
  steps: [Transfer<Place>],
  batch: [Transfer<Place>],
  spare: Place,
) -> Bool {
  is_allowed(batch, spare)
    and has_outcome(steps, batch, spare, true)
    and reads_only_values(steps, spare)
    and writes_each_change_once(steps, batch, spare)
    and breaks_only_cycles(saved_places(steps, spare), batch)
    and keeps_to_batch(steps, batch, spare)
    and empties_spare(steps, spare)
}

spec fn is_written<Place: Key>(steps: [Transfer<Place>], place: Place) -> Bool {
  any step in steps { step.to == place }
}

proof fn spare_is_for_cycles<Place: Key + Copy>(
  steps: [Transfer<Place>],
  batch: [Transfer<Place>],
  spare: Place,
) {
  require is_plan_for(steps, batch, spare)
  claim is_written(steps, spare) == has_cycle(batch)

  if not is_written(steps, spare) {
    prove every cycle: List<Place> { cycle.size == 0 or not is_cycle(cycle, batch) } by {
      cycle_needs_spare(steps, batch, spare, cycle)
    }
  }
}

proof fn saves_are_listed<Place: Key + Copy>(steps: [Transfer<Place>], spare: Place) {
  claim every step in steps {
    step.to != spare or saved_places(steps, spare).has(step.from)
  }
}

proof fn unwritten_spare_is_unread<Place: Key + Copy>(steps: [Transfer<Place>], spare: Place) {
  require reads_only_values(steps, spare), not is_written(steps, spare)
  claim not has_value(steps, spare, spare)
  claim every step in steps { step.from != spare }

  if steps.size > 0 { unwritten_spare_is_unread(steps[..steps.size - 1], spare) }
}

// Without the spare, a cycle's places are only written from each other. So the first write loses a
// value that the cycle can't get back, though one of its places has to end up with it.
proof fn cycle_needs_spare<Place: Key + Copy>(
  steps: [Transfer<Place>],
  batch: [Transfer<Place>],
  spare: Place,
  cycle: [Place],
) {
  require is_allowed(batch, spare), has_outcome(steps, batch, spare, true)
  require reads_only_values(steps, spare), keeps_to_batch(steps, batch, spare)
  require cycle.size > 0, is_cycle(cycle, batch)
  claim is_written(steps, spare)

  if not is_written(steps, spare) {
    unwritten_spare_is_unread(steps, spare)
    first_write_loses_a_value(steps, cycle)
    prove every lost in cycle {
      any place in cycle { place != lost and origin(steps, place, true) == some(lost) }
    } by {
      cycle_is_closed(batch, spare, cycle, lost)
    }
  }
}

// A place in a cycle is written only from within it, and is the source of another place in it.
proof fn cycle_is_closed<Place: Key + Copy>(
  batch: [Transfer<Place>],
  spare: Place,
  cycle: [Place],
  place: Place,
) {
  require is_allowed(batch, spare), is_cycle(cycle, batch), cycle.has(place)
  claim every transfer in batch {
    if transfer.to == place { cycle.has(transfer.from) and transfer.from != place }
  }

  claim any transfer in batch {
    transfer.from == place and transfer.to != place and cycle.has(transfer.to)
  }

  if cycle.find(place) is some(at) {
    previous = cycle[if at > 0 { at - 1 } else { cycle.size - 1 }]
    prove previous != place
      and any transfer in batch { transfer.from == place and transfer.to == previous }
  }
}

proof fn first_write_loses_a_value<Place: Key + Copy>(steps: [Transfer<Place>], group: [Place]) {
  require every step in steps {
    if group.has(step.to) { group.has(step.from) and step.from != step.to }
  }

  claim (every place in group { (origin(steps, place, true) else place) == place })
    or any lost in group {
      every place in group { origin(steps, place, true) != some(lost) }
    }

  if steps.size > 0 { first_write_loses_a_value(steps[..steps.size - 1], group) }
}
