// Groups a batch by source, so that a plan can send each value everywhere that it's going in one
// go.

import ./moveplan { Kind, Transfer, is_moved, last_move }

// Where one place's value is going. It's copied to each of `copies`, and then it's sent to `last`,
// since only the last step that reads a place can be a move.
pub data Source<Place> { copies: List<Place>, last: Place, kind: Kind }

// Returns the places whose values are going elsewhere, in the order that the batch first sends
// them. `source_of` has the source of each of the batch's destinations.
pub fn group<Place: Key + Copy>(
  batch: [Transfer<Place>],
  source_of: Map<Place, Place>,
) -> Map<Place, Source<Place>> {
  proved require lists_sources(source_of, batch)
  claim is_grouped(result, source_of)
  claim has_kinds(result, source_of, batch)
  claim ends_with_moves(result, batch)

  var sources = Map<Place, Source<Place>>()
  for at, transfer in batch {
    invariant every other in batch[..at] { other.from == other.to or sources.has(other.from) }
    invariant ends_with_moves(sources, batch[..at])
    invariant every from, source in sources {
      source.copies.is_empty() and goes_to(source_of, from, source.last)
    }

    invariant every from, source in sources {
      (source.kind == :move) == any other in batch[..at] {
        other.kind == :move and other.from == from and other.to != from
      }
    }

    if transfer.from == transfer.to { continue }
    source = Source { copies: [], last: transfer.to, kind: transfer.kind }
    if transfer.kind == :move or not sources.has(transfer.from) { sources[transfer.from] = source }
  }

  spec chosen = sources
  for to, from in source_of {
    invariant every place: Place { sources.has(place) == chosen.has(place) }
    invariant every place, source in sources {
      source.last == chosen[place].last
        and (source.kind == :move)
          == (chosen[place].kind == :move
            and (source_of.get(place) != some(place) or _rest.has(place)))
    }

    invariant every place, source in sources {
      every other: Place {
        source.copies.count_of(other)
          == Int(goes_to(source_of, place, other) and other != source.last and not _rest.has(other))
      }
    }

    edit source = sources.get(from) else continue
    if to == from {
      source.kind = :copy  // It's also its own destination, so it has to keep its value.
    } else if to != source.last {
      source.copies.push(to)
    }
  }

  sources
}

// The claims above are written in terms of these definitions, which are never compiled.

// Whether `source_of` has the source of each destination in the batch, and nothing else.
pub spec fn lists_sources<Place: Key>(
  source_of: Map<Place, Place>,
  batch: [Transfer<Place>],
) -> Bool {
  (every transfer in batch { source_of.get(transfer.to) == some(transfer.from) })
    and every to, _ in source_of {
      any transfer in batch { transfer.to == to }
    }
}

// Whether a source ends with a move exactly when the batch moves it and doesn't send it to itself.
pub spec fn has_kinds<Place: Key>(
  sources: Map<Place, Source<Place>>,
  source_of: Map<Place, Place>,
  batch: [Transfer<Place>],
) -> Bool {
  every from, source in sources {
    (source.kind == :move) == (is_moved(batch, from) and source_of.get(from) != some(from))
  }
}

// Whether each source that the batch moves ends by going where it's last moved to.
pub spec fn ends_with_moves<Place: Key + Copy>(
  sources: Map<Place, Source<Place>>,
  batch: [Transfer<Place>],
) -> Bool {
  every from, source in sources {
    if last_move(batch, from) is some(to) { source.last == to }
  }
}

// How many times this source sends its value to a place.
pub spec fn Source.times_sent<Place: Key>(self, to: Place) -> Int {
  @copies.count_of(to) + Int(@last == to)
}

// Whether each source sends its value once to each of its other destinations, and nowhere else.
pub spec fn is_grouped<Place: Key>(
  sources: Map<Place, Source<Place>>,
  source_of: Map<Place, Place>,
) -> Bool {
  (every to, from in source_of { to == from or sources.has(from) })
    and every from, source in sources {
      every to: Place { source.times_sent(to) == Int(goes_to(source_of, from, to)) }
    }
}

// Whether the value in one place is going to a different one.
pub spec fn goes_to<Place: Key>(source_of: Map<Place, Place>, from: Place, to: Place) -> Bool {
  to != from and source_of.get(to) == some(from)
}
