// The definitions that the claims of `plan` are written in. None of them is compiled.

part of moveplan

// Whether the batch leaves out the spare, and has only one source for each destination.
pub spec fn is_allowed<Place: Key>(batch: [Transfer<Place>], spare: Place) -> Bool {
  every a in batch {
    a.from != spare and a.to != spare and every b in batch { a.to != b.to or a.from == b.from }
  }
}

// Whether the transfers that a clash points to really do what it says.
pub spec fn is_real<Place: Key>(clash: Clash, batch: [Transfer<Place>], spare: Place) -> Bool {
  match clash {
    :same_destination(a, b) =>
      0 <= a < b < batch.size and batch[a].to == batch[b].to and batch[a].from != batch[b].from
    :mentions_spare(at) =>
      0 <= at < batch.size and (batch[at].from == spare or batch[at].to == spare)
  }
}

// Whether the batch has no clash before the transfer that completes this one. Mentioning the spare
// goes before sharing a destination, and a pair starts at the first transfer to its destination.
pub spec fn is_earliest<Place: Key>(clash: Clash, batch: [Transfer<Place>], spare: Place) -> Bool {
  match clash {
    :same_destination(a, b) => 0 <= a < b < batch.size
      and is_allowed(batch[..b], spare)
      and batch[b].from != spare
      and batch[b].to != spare
      and every earlier in batch[..a] { earlier.to != batch[b].to }
    :mentions_spare(at) => 0 <= at < batch.size and is_allowed(batch[..at], spare)
  }
}

// Where the value that's in `place` after these steps was at the start, or none if it's now empty.
// Without `moves_empty`, each step is performed as a copy.
pub spec fn origin<Place: Key + Copy>(
  steps: [Transfer<Place>],
  place: Place,
  moves_empty: Bool,
) -> Place? {
  last = steps.last() else return place
  earlier = steps[..steps.size - 1]
  if place == last.to { return origin(earlier, last.from, moves_empty) }
  if place == last.from and last.kind == :move and moves_empty { return none }
  origin(earlier, place, moves_empty)
}

// Whether the steps leave every place but the spare as doing the whole batch at once would.
pub spec fn has_outcome<Place: Key + Copy>(
  steps: [Transfer<Place>],
  batch: [Transfer<Place>],
  spare: Place,
  moves_empty: Bool,
) -> Bool {
  (every transfer in batch {
    origin(steps, transfer.to, moves_empty) == some(transfer.from)
  })
    and every place: Place {
      if place != spare and every transfer in batch { transfer.to != place } {
        origin(steps, place, moves_empty)
          == if moves_empty and is_moved(batch, place) { none } else { some(place) }
      }
    }
}

// Whether no step reads a place that has been emptied, or what the spare held at the start.
pub spec fn reads_only_values<Place: Key + Copy>(steps: [Transfer<Place>], spare: Place) -> Bool {
  last = steps.last() else return true
  earlier = steps[..steps.size - 1]
  reads_only_values(earlier, spare) and has_value(earlier, last.from, spare)
}

// Whether `place` now holds a value that started somewhere other than the spare.
pub spec fn has_value<Place: Key + Copy>(
  steps: [Transfer<Place>],
  place: Place,
  spare: Place,
) -> Bool {
  origin(steps, place, true) is some(first) and first != spare
}

// Whether one step writes to each place that the batch replaces, and none to any other but the
// spare.
pub spec fn writes_each_change_once<Place: Key>(
  steps: [Transfer<Place>],
  batch: [Transfer<Place>],
  spare: Place,
) -> Bool {
  every place: Place {
    place == spare or times_written(steps, place) == Int(is_replaced(batch, place))
  }
}

pub spec fn times_written<Place: Key>(steps: [Transfer<Place>], place: Place) -> Int {
  steps.count(step => step.to == place)
}

pub spec fn is_replaced<Place: Key>(batch: [Transfer<Place>], place: Place) -> Bool {
  any transfer in batch { transfer.to == place and transfer.from != place }
}

// The source of each step that writes to the spare.
pub spec fn saved_places<Place: Key + Copy>(steps: [Transfer<Place>], spare: Place) -> [Place] {
  last = steps.last() else return []
  earlier = saved_places(steps[..steps.size - 1], spare)
  if last.to == spare { earlier + [last.from] } else { earlier }
}

// Whether each of these places is in a cycle, and no two are in the same one.
pub spec fn breaks_only_cycles<Place: Key + Copy>(
  saved: [Place],
  batch: [Transfer<Place>],
) -> Bool {
  (every place in saved {
    any cycle: List<Place> { is_cycle(cycle, batch) and cycle.has(place) }
  })
    and every cycle: List<Place> {
      every j in 0..saved.size {
        every i in 0..j {
          not (is_cycle(cycle, batch) and cycle.has(saved[i]) and cycle.has(saved[j]))
        }
      }
    }
}

// Whether the batch replaces each of these places with the next, and the last with the first.
pub spec fn is_cycle<Place: Key>(places: [Place], batch: [Transfer<Place>]) -> Bool {
  every at, to in places {
    from = places[if at + 1 < places.size { at + 1 } else { 0 }]
    from != to and any transfer in batch { transfer.from == from and transfer.to == to }
  }
}

pub spec fn is_moved<Place: Key>(batch: [Transfer<Place>], place: Place) -> Bool {
  any transfer in batch { transfer.kind == :move and transfer.from == place }
}

// Whether each step that leaves out the spare has the source and the destination of a transfer.
pub spec fn keeps_to_batch<Place: Key>(
  steps: [Transfer<Place>],
  batch: [Transfer<Place>],
  spare: Place,
) -> Bool {
  every step in steps {
    step.from == spare
      or step.to == spare
      or any transfer in batch { transfer.from == step.from and transfer.to == step.to }
  }
}

// Whether each move is the last that the batch asks for from its source, or is half of that move by
// way of the spare. The spare is also emptied by a move when its value is only to be copied.
pub spec fn moves_only_as_asked<Place: Key + Copy>(
  steps: [Transfer<Place>],
  batch: [Transfer<Place>],
  spare: Place,
) -> Bool {
  every step in steps { step.kind == :copy or is_asked_for(step, batch, spare) }
}

pub spec fn is_asked_for<Place: Key + Copy>(
  step: Transfer<Place>,
  batch: [Transfer<Place>],
  spare: Place,
) -> Bool {
  if step.to == spare { return is_moved(batch, step.from) }
  if step.from != spare {
    return batch.has(step) and last_move(batch, step.from) == some(step.to)
  }

  every transfer in batch {
    if transfer.to == step.to and last_move(batch, transfer.from) is some(to) { to == step.to }
  }
}

// Where the batch last moves a place to, other than to itself.
pub spec fn last_move<Place: Key + Copy>(batch: [Transfer<Place>], from: Place) -> Place? {
  claim if result is some(to) { batch.has(Transfer { kind: :move, from, to }) }
  claim if result is none {
    every transfer in batch {
      transfer.kind == :copy or transfer.from != from or transfer.to == from
    }
  }

  last = batch.last() else return none
  if last.kind == :move and last.from == from and last.to != from { return last.to }
  last_move(batch[..batch.size - 1], from)
}

// Whether each place that the batch moves is empty whenever a step writes to it.
pub spec fn moves_away_first<Place: Key + Copy>(
  steps: [Transfer<Place>],
  batch: [Transfer<Place>],
) -> Bool {
  every transfer in batch {
    transfer.kind == :copy or times_overwritten(steps, transfer.from) == 0
  }
}

// Whether the spare is emptied after each use, so that only the first finds anything in it.
pub spec fn empties_spare<Place: Key + Copy>(steps: [Transfer<Place>], spare: Place) -> Bool {
  times_written(steps, spare) == 0
    or (times_overwritten(steps, spare) == 1 and is_empty(steps, spare))
}

// How many steps write to a place while it isn't empty. Every place starts out with a value.
pub spec fn times_overwritten<Place: Key + Copy>(steps: [Transfer<Place>], place: Place) -> Int {
  last = steps.last() else return 0
  earlier = steps[..steps.size - 1]
  times_overwritten(earlier, place) + Int(last.to == place and not is_empty(earlier, place))
}

pub spec fn is_empty<Place: Key + Copy>(steps: [Transfer<Place>], place: Place) -> Bool {
  origin(steps, place, true) is none
}
