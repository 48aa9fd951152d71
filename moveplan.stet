// Turns a batch of simultaneous renames, moves and copies into safe single steps, using one spare
// place to break cycles.

pub module

import ./order
import ./sources { Source, group, lists_sources }

// A move leaves its source empty, and a copy leaves it as it was. A rename is a move.
pub type Kind = move | copy

// Sends the value in one place to another, replacing whatever is there. A batch is a list of these
// that are meant to happen at once, and a plan is a list to perform one at a time.
pub data Transfer<Place> { kind: Kind, from: Place, to: Place }

pub fn Transfer.move(take from: Place, take to: Place) -> Transfer<Place> {
  Transfer { kind: :move, from, to }
}

pub fn Transfer.copy(take from: Place, take to: Place) -> Transfer<Place> {
  Transfer { kind: :copy, from, to }
}

// Why a batch was refused. Each number is the index of a transfer in the batch.
pub type Clash =
  | same_destination(Int, Int)  // Their sources differ. The earlier transfer comes first.
  | mentions_spare(Int)

Clash is Shown {
  fn text(self) -> Text {
    match self {
      :same_destination(first, second) =>
        "transfers {first} and {second} send different sources to one destination"
      :mentions_spare(at) => "transfer {at} mentions the spare place"
    }
  }
}

// Returns steps that, performed in order, have the same outcome as reading every source in the
// batch and then writing every destination. A place that's moved away, and isn't a destination,
// ends up empty. The steps may overwrite `spare`, and leave nothing in it.
//
// Places that differ have to be independent, so that writing to one never changes another.
pub fn plan<Place: Key + Copy>(batch: [Transfer<Place>], spare: Place) -> List<Transfer<Place>>
    fails Clash {
  claim succeeds == is_allowed(batch, spare)
  claim if fails Clash(clash) { is_real(clash, batch, spare) }

  source_of = check_batch(batch, spare)
  sources = group(batch, source_of)
  turns = order.turns(sources.map((place, _) => writer(sources, source_of, place)))

  var steps = List<Transfer<Place>>(), saved: Int? = none
  for at, turn in turns {
    if turn.cycle_size > 0 {
      last = turns[at + turn.cycle_size - 1].source
      steps.push(Transfer {
        kind: sources.value_at(last).kind,
        from: sources.key_at(last),
        to: spare,
      })

      saved = last
    }

    source = sources.value_at(turn.source)
    if saved == turn.source {
      send(edit steps, source, spare, :move)
      saved = none
    } else {
      send(edit steps, source, sources.key_at(turn.source), source.kind)
    }
  }

  steps
}

// Returns the position of the other source, if there is one, whose value is going to `place`.
fn writer<Place: Key + Copy>(
  sources: Map<Place, Source<Place>>,
  source_of: Map<Place, Place>,
  place: Place,
) -> Int? {
  from = try source_of.get(place)
  if from == place { none } else { sources.position(from) }
}

// Adds the steps that send a source's value, which is now in `holder`, to all of its destinations.
fn send<Place: Key + Copy>(
  edit steps: List<Transfer<Place>>,
  source: Source<Place>,
  holder: Place,
  kind: Kind,
) {
  from source, holder

  for to in source.copies { steps.push(Transfer.copy(holder, to)) }
  steps.push(Transfer { kind, from: holder, to: source.last })
}

// Returns the source of each destination, or fails with the first clash in the batch.
fn check_batch<Place: Key + Copy>(batch: [Transfer<Place>], spare: Place) -> Map<Place, Place>
    fails Clash {
  claim succeeds == is_allowed(batch, spare)
  claim if fails Clash(clash) { is_real(clash, batch, spare) }
  claim if succeeds { lists_sources(result, batch) }

  var source_of = Map<Place, Place>()
  for at, transfer in batch {
    invariant lists_sources(source_of, batch[..at])

    if transfer.from == spare or transfer.to == spare { fail :mentions_spare(at) }
    if source_of.get_or_insert(transfer.to, transfer.from) != transfer.from {
      first = batch.find_where(other => other.to == transfer.to) else panic("it's in the batch")
      fail :same_destination(first, at)
    }
  }

  source_of
}

// The claims above are written in terms of these definitions, which are never compiled.

pub spec fn is_allowed<Place: Key>(batch: [Transfer<Place>], spare: Place) -> Bool {
  every a in batch {
    a.from != spare and a.to != spare and every b in batch { a.to != b.to or a.from == b.from }
  }
}

pub spec fn is_real<Place: Key>(clash: Clash, batch: [Transfer<Place>], spare: Place) -> Bool {
  match clash {
    :same_destination(a, b) =>
      0 <= a < b < batch.size and batch[a].to == batch[b].to and batch[a].from != batch[b].from
    :mentions_spare(at) =>
      0 <= at < batch.size and (batch[at].from == spare or batch[at].to == spare)
  }
}
