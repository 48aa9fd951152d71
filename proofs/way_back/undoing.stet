// The invariant of the loop in `way_back`, and the lemma that each step back keeps it.

part of moveplan

// Whether `back` has undone the steps from `at` on. Every place is then as it was before that step,
// apart from those in `emptied`. If one of those had a value, an earlier step has copied it, and
// undoing that step will bring it back.
spec fn is_back_at<Place: Key + Copy>(
  performed: [Transfer<Place>],
  at: Int,
  back: [StepBack<Place>],
  emptied: Set<Place>,
  start: [Place],
) -> Bool {
  opaque
  0 <= at <= performed.size and goes_back_safely(performed, back, start) and every place: Place {
    value = value_after(performed[..at], start, place)
    if emptied.has(place) {
      value_after_back(performed, back, start, place) is none
        and (value is none or is_copied(performed[..at], place))
    } else {
      value_after_back(performed, back, start, place) == value
    }
  }
}

proof fn step_is_undone<Place: Key + Copy>(
  performed: [Transfer<Place>],
  at: Int,
  back: [StepBack<Place>],
  next: StepBack<Place>,
  emptied: Set<Place>,
  now_emptied: Set<Place>,
  start: [Place],
) {
  require 0 <= at < performed.size,
    is_reversible(performed, start),
    is_back_at(performed, at + 1, back, emptied, start)

  spec step = performed[at]

  require if step.kind == :move or emptied.has(step.from) {
    next == :move(step.to, step.from)
  } else {
    next == :remove(step.to)
  }

  require every place: Place {
    now_emptied.has(place) == (place == step.to or (emptied.has(place) and place != step.from))
  }

  claim is_back_at(performed, at, back + [next], now_emptied, start)

  after = back + [next]
  prove performed[..at + 1][..at] == performed[..at], after[..back.size] == back
  prove can_follow(performed[..at], step, start)
  prove not emptied.has(step.to)
  prove every place: Place {
    value_after_back(performed, after, start, place)
      == if now_emptied.has(place) { none } else { value_after(performed[..at], start, place) }
  }

  prove every value in start {
    any place: Place {
      value_after_back(performed, after, start, place) == some(value)
    }
  } by {
    value_is_kept(performed, start, value, at)

    // The place that the value was last sent to hasn't been copied, so it's never in `now_emptied`.
    prove value_after_back(performed, after, start, whereabouts(performed[..at], value))
      == some(value)
  }
}
