// The invariant of the loop in `way_back`, and the lemma that each step back keeps it.

part of moveplan

// Whether `back` has undone the steps from `at` on. Every place is then as it was before that step,
// apart from those in `emptied`. If one of those had a value, an earlier step has copied it, and
// undoing that step will bring it back.
spec fn is_back_at<Place: Key + Copy>(
  done: [Transfer<Place>],
  at: Int,
  back: [StepBack<Place>],
  emptied: Set<Place>,
  held: [Place],
) -> Bool {
  opaque
  0 <= at <= done.size and goes_back_safely(done, back, held) and every place: Place {
    value = value_after(done[..at], held, place)
    if emptied.has(place) {
      value_after_back(done, back, held, place) is none
        and (value is none or is_copied(done[..at], place))
    } else {
      value_after_back(done, back, held, place) == value
    }
  }
}

proof fn step_is_undone<Place: Key + Copy>(
  done: [Transfer<Place>],
  at: Int,
  back: [StepBack<Place>],
  next: StepBack<Place>,
  emptied: Set<Place>,
  now_emptied: Set<Place>,
  held: [Place],
) {
  require 0 <= at < done.size,
    is_reversible(done, held),
    is_back_at(done, at + 1, back, emptied, held)

  spec step = done[at]

  require if step.kind == :move or emptied.has(step.from) {
    next == :move(step.to, step.from)
  } else {
    next == :remove(step.to)
  }

  require every place: Place {
    now_emptied.has(place) == (place == step.to or (emptied.has(place) and place != step.from))
  }

  claim is_back_at(done, at, back + [next], now_emptied, held)

  after = back + [next]
  prove done[..at + 1][..at] == done[..at], after[..back.size] == back
  prove can_follow(done[..at], step, held)
  prove not emptied.has(step.to)
  prove every place: Place {
    value_after_back(done, after, held, place)
      == if now_emptied.has(place) { none } else { value_after(done[..at], held, place) }
  }

  prove every value in held {
    any place: Place { value_after_back(done, after, held, place) == some(value) }
  } by {
    value_is_kept(done, held, value, at)

    // The place that the value was last sent to hasn't been copied, so it's never in `now_emptied`.
    prove value_after_back(done, after, held, whereabouts(done[..at], value)) == some(value)
  }
}
