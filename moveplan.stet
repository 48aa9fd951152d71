// Turns a batch of simultaneous renames, moves and copies into safe single steps, using one spare
// place to break cycles.

pub module

part proofs/plan, proofs/cycles

import ./order { Turn }
import ./sources { Source, goes_to, group, is_grouped, is_moved, lists_sources }

// A move leaves its source empty, and a copy leaves it as it was. A rename is a move.
pub type Kind = move | copy

// Sends the value in one place to another, replacing whatever is there. A batch is a list of these
// that are meant to happen at once, and a plan is a list to perform one at a time.
pub data Transfer<Place> { kind: Kind, from: Place, to: Place }

pub fn Transfer.move(take from: Place, take to: Place) -> Transfer<Place> {
  Transfer { kind: :move, from, to }
}

pub fn Transfer.copy(take from: Place, take to: Place) -> Transfer<Place> {
  Transfer { kind: :copy, from, to }
}

// Why a batch was refused. Each number is the index of a transfer in the batch.
pub type Clash =
  | same_destination(Int, Int)  // Their sources differ. The earlier transfer comes first.
  | mentions_spare(Int)

Clash is Shown {
  fn text(self) -> Text {
    match self {
      :same_destination(first, second) =>
        "transfers {first} and {second} send different sources to one destination"
      :mentions_spare(at) => "transfer {at} mentions the spare place"
    }
  }
}

// Returns steps that, performed in order, have the same outcome as reading every source in the
// batch and then writing every destination. A place that's moved away, and isn't a destination,
// ends up empty. The steps may overwrite `spare`, and leave nothing in it.
//
// Places that differ have to be independent, so that writing to one never changes another.
pub fn plan<Place: Key + Copy>(batch: [Transfer<Place>], spare: Place) -> List<Transfer<Place>>
    fails Clash {
  claim terminates
  claim never panics
  claim succeeds == is_allowed(batch, spare)
  claim if fails Clash(clash) { is_real(clash, batch, spare) }
  claim if succeeds {
    has_outcome(result, batch, spare, true) and has_outcome(result, batch, spare, false)
  }

  claim if succeeds { reads_only_values(result, spare) }
  claim if succeeds {
    origin(result, spare, true) is none or origin(result, spare, true) == some(spare)
  }

  claim if succeeds {
    every place: Place {
      place == spare or times_written(result, place) == Int(is_replaced(batch, place))
    }
  }

  claim if succeeds { breaks_only_cycles(saved_places(result, spare), batch) }

  source_of = check_batch(batch, spare)
  sources = group(batch, source_of)
  writers = sources.map((place, _) => writer(sources, source_of, place))
  turns = order.turns(writers)
  prove is_setting(sources, source_of, spare)

  var steps = List<Transfer<Place>>(), saved: Int? = none
  spec var sent = SpecSet<Place>(), held: Place? = none, cycle_start = 0, cycle_end = 0
  spec var starts = List<Int>()
  for at, turn in turns {
    invariant every k, other in turns { sent.has(sources.key_at(other.source)) == (k < at) }
    invariant every start in starts { start < at }
    invariant are_cycle_ends(saved_places(steps, spare), starts, sources, turns)
    invariant is_partway(steps, sources, source_of, spare, sent, held)
    invariant if saved is some(source) {
      0 <= cycle_start < at < cycle_end <= turns.size
        and cycle_end == cycle_start + turns[cycle_start].cycle_size
        and source == turns[cycle_end - 1].source
        and held == some(sources.key_at(source))
    } else {
      held is none
    }

    invariant every k in 0..at {
      k + turns[k].cycle_size <= at or (saved is not none and k == cycle_start)
    }

    if turn.cycle_size > 0 {
      last = turns[at + turn.cycle_size - 1].source
      prove saved is none
      spec unsaved = steps
      steps.push(Transfer {
        kind: sources.value_at(last).kind,
        from: sources.key_at(last),
        to: spare,
      })

      saved = last
      spec held = some(sources.key_at(last))
      spec cycle_start = at
      spec starts = starts + [at]
      prove saved_places(steps, spare) == saved_places(unsaved, spare) + [sources.key_at(last)]
      prove are_cycle_ends(saved_places(steps, spare), starts, sources, turns)
      spec cycle_end = at + turn.cycle_size
      proof saving_is_safe(unsaved, steps, sources, source_of, spare, sent, sources.key_at(last))
    }

    source = sources.value_at(turn.source)
    spec place = sources.key_at(turn.source)
    spec before = steps
    prove every k, other in turns {
      if goes_to(source_of, place, sources.key_at(other.source)) { k < at or saved == other.source }
    } by {
      prove writers[other.source] == some(turn.source)
    }

    prove every to, _ in sources {
      if goes_to(source_of, place, to) { sent.has(to) or held == some(to) }
    } by {
      prove order.has_turn(turns, sources.position(to) else 0)
    }

    if saved == turn.source {
      send(edit steps, source, spare, :move)
      proof sending_is_safe(before, steps, sources, source_of, spare, sent, held, place)
      saved = none
      spec held = none
    } else {
      send(edit steps, source, sources.key_at(turn.source), source.kind)
      proof sending_is_safe(before, steps, sources, source_of, spare, sent, held, place)
    }

    prove saved_places(steps, spare) == saved_places(before, spare)
    spec sent = sent.with_key(place)
  }

  prove every place, _ in sources { sent.has(place) } by {
    prove order.has_turn(turns, sources.position(place) else 0)
  }

  proof one_save_for_each_cycle(
    saved_places(steps, spare),
    starts,
    batch,
    sources,
    source_of,
    writers,
    turns,
  )
  proof all_sent(steps, batch, sources, source_of, spare, sent)
  steps
}

// Returns the position of the other source, if there is one, whose value is going to `place`.
fn writer<Place: Key + Copy>(
  sources: Map<Place, Source<Place>>,
  source_of: Map<Place, Place>,
  place: Place,
) -> Int? {
  from = try source_of.get(place)
  if from == place { none } else { sources.position(from) }
}

// Adds the steps that send a source's value, which is now in `holder`, to all of its destinations.
fn send<Place: Key + Copy>(
  edit steps: List<Transfer<Place>>,
  source: Source<Place>,
  holder: Place,
  kind: Kind,
) {
  from source, holder
  proved require source.times_sent(holder) == 0
  claim is_sent(old steps, steps, source, holder, kind)
  claim every spare: Place {
    if source.times_sent(spare) == 0 {
      saved_places(steps, spare) == saved_places(old steps, spare)
    }
  }

  for at, to in source.copies {
    invariant every spare: Place {
      if source.times_sent(spare) == 0 {
        saved_places(steps, spare) == saved_places(old steps, spare)
      }
    }

    invariant every place: Place {
      every moves_empty: Bool {
        origin(steps, place, moves_empty) == origin(
          old steps,
          if source.copies[..at].has(place) { holder } else { place },
          moves_empty,
        )
      }
    }

    invariant every place: Place {
      times_written(steps, place)
        == times_written(old steps, place) + source.copies[..at].count_of(place)
    }

    invariant every spare: Place {
      if reads_only_values(old steps, spare) and has_value(old steps, holder, spare) {
        reads_only_values(steps, spare)
      }
    }

    steps.push(Transfer.copy(holder, to))
  }

  steps.push(Transfer { kind, from: holder, to: source.last })
}

// Returns the source of each destination, or fails with the first clash in the batch.
fn check_batch<Place: Key + Copy>(batch: [Transfer<Place>], spare: Place) -> Map<Place, Place>
    fails Clash {
  claim succeeds == is_allowed(batch, spare)
  claim if fails Clash(clash) { is_real(clash, batch, spare) }
  claim if succeeds { lists_sources(result, batch) }

  var source_of = Map<Place, Place>()
  for at, transfer in batch {
    invariant lists_sources(source_of, batch[..at])

    if transfer.from == spare or transfer.to == spare { fail :mentions_spare(at) }
    if source_of.get_or_insert(transfer.to, transfer.from) != transfer.from {
      first = batch.find_where(other => other.to == transfer.to) else panic("it's in the batch")
      fail :same_destination(first, at)
    }
  }

  source_of
}

// The claims above are written in terms of these definitions, which are never compiled.

pub spec fn is_allowed<Place: Key>(batch: [Transfer<Place>], spare: Place) -> Bool {
  every a in batch {
    a.from != spare and a.to != spare and every b in batch { a.to != b.to or a.from == b.from }
  }
}

pub spec fn is_real<Place: Key>(clash: Clash, batch: [Transfer<Place>], spare: Place) -> Bool {
  match clash {
    :same_destination(a, b) =>
      0 <= a < b < batch.size and batch[a].to == batch[b].to and batch[a].from != batch[b].from
    :mentions_spare(at) =>
      0 <= at < batch.size and (batch[at].from == spare or batch[at].to == spare)
  }
}

// Where the value that's in `place` after these steps was at the start, or none if it's now empty.
// Without `moves_empty`, each step is performed as a copy.
pub spec fn origin<Place: Key + Copy>(
  steps: [Transfer<Place>],
  place: Place,
  moves_empty: Bool,
) -> Place? {
  last = steps.last() else return place
  earlier = steps[..steps.size - 1]
  if place == last.to { return origin(earlier, last.from, moves_empty) }
  if place == last.from and last.kind == :move and moves_empty { return none }
  origin(earlier, place, moves_empty)
}

// Whether the steps leave every place but the spare as doing the whole batch at once would.
pub spec fn has_outcome<Place: Key + Copy>(
  steps: [Transfer<Place>],
  batch: [Transfer<Place>],
  spare: Place,
  moves_empty: Bool,
) -> Bool {
  (every transfer in batch {
    origin(steps, transfer.to, moves_empty) == some(transfer.from)
  })
    and every place: Place {
      if place != spare and every transfer in batch { transfer.to != place } {
        origin(steps, place, moves_empty)
          == if moves_empty and is_moved(batch, place) { none } else { some(place) }
      }
    }
}

// Whether no step reads a place that has been emptied, or what the spare held at the start.
pub spec fn reads_only_values<Place: Key + Copy>(steps: [Transfer<Place>], spare: Place) -> Bool {
  last = steps.last() else return true
  earlier = steps[..steps.size - 1]
  reads_only_values(earlier, spare) and has_value(earlier, last.from, spare)
}

pub spec fn has_value<Place: Key + Copy>(
  steps: [Transfer<Place>],
  place: Place,
  spare: Place,
) -> Bool {
  origin(steps, place, true) is some(first) and first != spare
}

pub spec fn times_written<Place: Key>(steps: [Transfer<Place>], place: Place) -> Int {
  steps.count(step => step.to == place)
}

pub spec fn is_replaced<Place: Key>(batch: [Transfer<Place>], place: Place) -> Bool {
  any transfer in batch { transfer.to == place and transfer.from != place }
}

// The source of each step that writes to the spare.
pub spec fn saved_places<Place: Key + Copy>(steps: [Transfer<Place>], spare: Place) -> [Place] {
  last = steps.last() else return []
  earlier = saved_places(steps[..steps.size - 1], spare)
  if last.to == spare { earlier + [last.from] } else { earlier }
}

// Whether each of these places is in a cycle, and no two are in the same one.
pub spec fn breaks_only_cycles<Place: Key + Copy>(
  saved: [Place],
  batch: [Transfer<Place>],
) -> Bool {
  (every place in saved {
    any cycle: List<Place> { is_cycle(cycle, batch) and cycle.has(place) }
  })
    and every cycle: List<Place> {
      every j in 0..saved.size {
        every i in 0..j {
          not (is_cycle(cycle, batch) and cycle.has(saved[i]) and cycle.has(saved[j]))
        }
      }
    }
}

// Whether the batch replaces each of these places with the next, and the last with the first.
pub spec fn is_cycle<Place: Key>(places: [Place], batch: [Transfer<Place>]) -> Bool {
  every at, to in places {
    from = places[if at + 1 < places.size { at + 1 } else { 0 }]
    from != to and any transfer in batch { transfer.from == from and transfer.to == to }
  }
}
