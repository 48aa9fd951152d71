// The definitions that the claims of `way_back` are written in, along with `value_after` and
// `is_reversible` in checked_rules.stet. None of them is compiled.
//
// Here `done` has the steps that were performed, and `held` the places that were held before the
// first. Importers can pass these by label, so they can't be renamed to `performed` and `start`.

part of moveplan

// What a place holds after the steps that were done, and then these steps back.
pub spec fn value_after_back<Place: Key + Copy>(
  done: [Transfer<Place>],
  back: [StepBack<Place>],
  held: [Place],
  place: Place,
) -> Place? {
  last = back.last() else return value_after(done, held, place)
  earlier = back[..back.size - 1]
  match last {
    :move(from, to) if place == to => value_after_back(done, earlier, held, from)
    :move(emptied, _) | :remove(emptied) if place == emptied => none
    else => value_after_back(done, earlier, held, place)
  }
}

// Whether the steps back are safe, and leave every place as it was before any step was done.
pub spec fn undoes<Place: Key + Copy>(
  back: [StepBack<Place>],
  done: [Transfer<Place>],
  held: [Place],
) -> Bool {
  goes_back_safely(done, back, held) and every place: Place {
    value_after_back(done, back, held, place) == if held.has(place) { some(place) } else { none }
  }
}

// Whether each step back reads or removes a place that holds something, writes only to an empty
// one, and leaves everything that was held at the start still held somewhere.
pub spec fn goes_back_safely<Place: Key + Copy>(
  done: [Transfer<Place>],
  back: [StepBack<Place>],
  held: [Place],
) -> Bool {
  last = back.last() else return true
  earlier = back[..back.size - 1]
  fits = match last {
    :move(from, to) => value_after_back(done, earlier, held, from) is not none
      and value_after_back(done, earlier, held, to) is none
    :remove(place) => value_after_back(done, earlier, held, place) is not none
  }

  goes_back_safely(done, earlier, held) and fits and holds_every_value(done, back, held)
}

pub spec fn holds_every_value<Place: Key + Copy>(
  done: [Transfer<Place>],
  back: [StepBack<Place>],
  held: [Place],
) -> Bool {
  every value in held {
    any place: Place { value_after_back(done, back, held, place) == some(value) }
  }
}

// Whether, if the last step that was done is a copy, the way back starts by removing it. Then it
// makes no difference what the copy left at its destination.
pub spec fn removes_last_copy<Place: Key + Copy>(
  back: [StepBack<Place>],
  done: [Transfer<Place>],
) -> Bool {
  last = done.last() else return true
  last.kind == :move or (back.size > 0 and back[0] == :remove(last.to))
}

// Whether the steps back touch only places that the done steps wrote to or emptied.
pub spec fn keeps_to_changes<Place: Key>(back: [StepBack<Place>], done: [Transfer<Place>]) -> Bool {
  every step in back {
    match step {
      :move(from, to) => is_changed(done, from) and is_changed(done, to)
      :remove(place) => is_changed(done, place)
    }
  }
}

pub spec fn is_changed<Place: Key>(steps: [Transfer<Place>], place: Place) -> Bool {
  any step in steps {
    step.to == place or (step.kind == :move and step.from == place)
  }
}
