// Groups a batch by source, so that a plan can send each value everywhere that it's going in one
// go.

import ./moveplan { Kind, Transfer }

// Where one place's value is going. It's copied to each of `copies`, and then it's sent to `last`,
// since only the last step that reads a place can be a move.
pub data Source<Place> { copies: List<Place>, last: Place, kind: Kind }

// Returns the places whose values are going elsewhere, in the order that the batch first sends
// them. `source_of` has the source of each of the batch's destinations.
pub fn group<Place: Key + Copy>(
  batch: [Transfer<Place>],
  source_of: Map<Place, Place>,
) -> Map<Place, Source<Place>> {
  var sources = Map<Place, Source<Place>>()
  for transfer in batch {
    if transfer.from == transfer.to { continue }
    source = Source { copies: [], last: transfer.to, kind: transfer.kind }
    if transfer.kind == :move or not sources.has(transfer.from) { sources[transfer.from] = source }
  }

  for to, from in source_of {
    edit source = sources.get(from) else continue
    if to == from {
      source.kind = :copy  // It's also its own destination, so it has to keep its value.
    } else if to != source.last {
      source.copies.push(to)
    }
  }

  sources
}

// Whether `source_of` has the source of each destination in the batch, and nothing else.
pub spec fn lists_sources<Place: Key>(
  source_of: Map<Place, Place>,
  batch: [Transfer<Place>],
) -> Bool {
  (every transfer in batch { source_of.get(transfer.to) == some(transfer.from) })
    and every to, _ in source_of {
      any transfer in batch { transfer.to == to }
    }
}
