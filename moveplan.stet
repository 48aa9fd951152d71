// Turns a batch of simultaneous renames, moves and copies into safe single steps, using one spare
// place to break cycles.

pub module

// Each call has its code, then the rules that its claims are written in, and then a folder of
// proofs. The code of `plan` is in this file, with the modules `sources` and `order`.
part rules
part proofs/plan/job, proofs/plan/places, proofs/plan/cycles, proofs/plan/moves
part proofs/plan/room, proofs/plan/spare

part checked, checked_rules
part proofs/plan_checked/problems, proofs/plan_checked/finding_cycles
part proofs/plan_checked/reversible

part skipping, skipping_rules
part proofs/plan_skipping/skips

part back, back_rules
part proofs/way_back/undoing

part checked_back, checked_back_rules
part proofs/way_back_checked/mismatches, proofs/way_back_checked/crash

import ./order { Turn }
import ./sources { Source, ends_with_moves, goes_to, group, has_kinds, is_grouped, lists_sources }

// A move leaves its source empty, and a copy leaves it as it was. A rename is a move.
pub type Kind = move | copy

// Sends the value in one place to another, replacing whatever is there. A batch is a list of these
// that are meant to happen at once, and a plan is a list to perform one at a time.
pub data Transfer<Place> { kind: Kind, from: Place, to: Place }

pub fn Transfer.move(take from: Place, take to: Place) -> Transfer<Place> {
  Transfer { kind: :move, from, to }
}

pub fn Transfer.copy(take from: Place, take to: Place) -> Transfer<Place> {
  Transfer { kind: :copy, from, to }
}

// Why a batch was refused. Each number is the index of a transfer in the batch. Of several clashes,
// it's the one that's complete earliest.
pub type Clash =
  | same_destination(Int, Int)  // The first transfer to a place, and a later one from elsewhere.
  | mentions_spare(Int)

Clash is Shown {
  fn text(self) -> Text {
    match self {
      :same_destination(first, second) =>
        "transfers {first} and {second} send different sources to one destination"
      :mentions_spare(at) => "transfer {at} mentions the spare place"
    }
  }
}

// Returns steps that, performed in order, have the same outcome as reading every source in the
// batch and then writing every destination. A place that's moved away, and isn't a destination,
// ends up empty. If the steps use `spare`, they overwrite what it held, and leave it empty.
//
// Places that differ have to be independent, so that writing to one never changes another.
pub fn plan<Place: Key + Copy>(batch: [Transfer<Place>], spare: Place) -> List<Transfer<Place>>
    fails Clash {
  claim terminates

  // The exception is only needed for a type that contains itself, such as Access in proved.stet.
  claim never panics except ["deep values"]

  claim succeeds == is_allowed(batch, spare)
  claim if fails Clash(clash) { is_real(clash, batch, spare) }
  claim if fails Clash(clash) { is_earliest(clash, batch, spare) }
  claim if succeeds {
    every moves_empty: Bool { has_outcome(result, batch, spare, moves_empty) }
  }

  claim if succeeds {
    reads_only_values(result, spare) and not has_value(result, spare, spare)
  }

  claim if succeeds { writes_each_change_once(result, batch, spare) }
  claim if succeeds { breaks_only_cycles(saved_places(result, spare), batch) }
  claim if succeeds { keeps_to_batch(result, batch, spare) }
  claim if succeeds { moves_only_as_asked(result, batch, spare) }
  claim if succeeds { moves_away_first(result, batch) }
  claim if succeeds { empties_spare(result, spare) }

  source_of = check_batch(batch, spare)
  sources = group(batch, source_of)
  writers = sources.map((place, _) => writer(sources, source_of, place))
  turns = order.turns(writers)

  spec job = Job { batch, spare, source_of, sources, writers, turns }
  proof start_is_safe(job)
  prove job.is_ready()
  prove job.knows_moves()

  // `saved` is the source whose value is in the spare.
  var steps = List<Transfer<Place>>(), saved: Int? = none
  for at, turn in turns {
    invariant job.has_reached(steps, at, at, saved)
    invariant keeps_to_batch(steps, batch, spare)
    invariant moves_only_as_asked(steps, batch, spare)

    spec unsaved = steps
    if turn.cycle_size > 0 {
      last = turns[at + turn.cycle_size - 1].source
      kind = sources.value_at(last).kind
      steps.push(Transfer { kind, from: sources.key_at(last), to: spare })
      proof cycle_can_start(job, unsaved, steps, at, saved)
      proof saving_is_asked_for(job, unsaved, steps, last)
      saved = last
    }

    prove job.has_reached(steps, at, at + 1, saved)
    spec unsent = steps
    source = sources.value_at(turn.source)
    if saved == turn.source {
      send(edit steps, source, spare, :move)
      proof turn_is_safe(job, unsent, steps, at, saved)
      saved = none
    } else {
      send(edit steps, source, sources.key_at(turn.source), source.kind)
      proof turn_is_safe(job, unsent, steps, at, saved)
    }

    proof sending_keeps_to_batch(job, unsent, steps, turn.source)
    proof sending_is_asked_for(job, unsent, steps, turn.source)
  }

  proof end_is_right(job, steps, saved)
  steps
}

// Returns the position of the other source, if there is one, whose value is going to `place`.
fn writer<Place: Key + Copy>(
  sources: Map<Place, Source<Place>>,
  source_of: Map<Place, Place>,
  place: Place,
) -> Int? {
  from = try source_of.get(place)
  if from == place { none } else { sources.position(from) }
}

// Adds the steps that send a source's value, which is now in `holder`, to all of its destinations.
fn send<Place: Key + Copy>(
  edit steps: List<Transfer<Place>>,
  source: Source<Place>,
  holder: Place,
  kind: Kind,
) {
  from source, holder
  claim if source.times_sent(holder) == 0 {
    is_sent(old steps, steps, holder, source.copies + [source.last], kind)
  }

  claim if source.times_sent(holder) == 0 {
    overwrites_only(old steps, steps, source.copies + [source.last])
  }

  claim adds_only_from(old steps, steps, holder, source)
  claim adds_copies_and(old steps, steps, Transfer { kind, from: holder, to: source.last })

  for at, to in source.copies {
    invariant if source.times_sent(holder) == 0 {
      is_sent(old steps, steps, holder, source.copies[..at], :copy)
    }

    // The copies so far have overwritten their own destinations, and nothing else.
    invariant if source.times_sent(holder) == 0 {
      overwrites_only(old steps, steps, source.copies[..at])
    }

    proof overwrites_one_more(old steps, steps, source.copies[..at], Transfer.copy(holder, to))
    prove source.copies[..at + 1] == source.copies[..at] + [to]
    steps.push(Transfer.copy(holder, to))
  }

  spec last = Transfer<Place> { kind, from: holder, to: source.last }
  proof overwrites_one_more(old steps, steps, source.copies, last)
  steps.push(Transfer { kind, from: holder, to: source.last })
}

// Returns the source of each destination, or fails with the first clash in the batch.
fn check_batch<Place: Key + Copy>(batch: [Transfer<Place>], spare: Place) -> Map<Place, Place>
    fails Clash {
  claim succeeds == is_allowed(batch, spare)
  claim if fails Clash(clash) { is_real(clash, batch, spare) }
  claim if fails Clash(clash) { is_earliest(clash, batch, spare) }
  claim if succeeds { lists_sources(result, batch) }

  var source_of = Map<Place, Place>()
  for at, transfer in batch {
    invariant lists_sources(source_of, batch[..at])

    if transfer.from == spare or transfer.to == spare { fail :mentions_spare(at) }
    if source_of.get_or_insert(transfer.to, transfer.from) != transfer.from {
      first = batch.find_where(other => other.to == transfer.to) else panic("it's in the batch")
      fail :same_destination(first, at)
    }
  }

  source_of
}
