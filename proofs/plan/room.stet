// The lemmas behind the claim that `plan` empties a moved place before it writes to it.

part of moveplan

// Whether no step has written over a value that was still to be moved away.
spec fn Job.has_made_room(self, steps: [Transfer<Place>]) -> Bool {
  opaque
  every place: Place {
    if @is_moved_away(place) { times_overwritten(steps, place) == 0 }
  }
}

// Whether `after` goes on from `before` to overwrite just those destinations that aren't empty.
spec fn overwrites_only<Place: Key + Copy>(
  before: [Transfer<Place>],
  after: [Transfer<Place>],
  destinations: [Place],
) -> Bool {
  opaque
  every place: Place {
    times = destinations.count_of(place)
    times > 1
      or times_overwritten(after, place)
        == times_overwritten(before, place) + Int(times == 1 and not is_empty(before, place))
  }
}

// Copies to other places don't change whether the next step's destination is empty.
proof fn overwrites_one_more<Place: Key + Copy>(
  before: [Transfer<Place>],
  steps: [Transfer<Place>],
  copies: [Place],
  next: Transfer<Place>,
) {
  claim if is_sent(before, steps, next.from, copies, :copy)
      and overwrites_only(before, steps, copies) {
    overwrites_only(before, steps + [next], copies + [next.to])
  }

  prove copies.has(next.to) == (copies.count_of(next.to) > 0)
}

proof fn saving_has_room<Place: Key + Copy>(
  job: Job<Place>,
  before: [Transfer<Place>],
  after: [Transfer<Place>],
  step: Transfer<Place>,
) {
  require job.is_grouped(),
    job.has_made_room(before),
    step.to == job.spare,
    after == before + [step]
  claim job.has_made_room(after)
}

// A destination that has sent or saved its own value is empty, if that was a move.
proof fn sending_has_room<Place: Key + Copy>(
  job: Job<Place>,
  before: [Transfer<Place>],
  after: [Transfer<Place>],
  sent: SpecSet<Place>,
  in_spare: Place?,
  place: Place,
) {
  require job.is_grouped(), not sent.has(place), job.has_made_room(before)
  require job.is_partway(before, sent, in_spare), job.is_turn_of(place, before, after, in_spare)
  require every to, _ in job.sources {
    if goes_to(job.source_of, place, to) { sent.has(to) or in_spare == some(to) }
  }

  claim job.has_made_room(after)

  destinations = job.sources[place].copies + [job.sources[place].last]
  prove every to: Place {
    destinations.count_of(to) == Int(goes_to(job.source_of, place, to))
  }

  prove overwrites_only(before, after, destinations)
  prove every to: Place {
    if goes_to(job.source_of, place, to) and job.is_moved_away(to) { is_empty(before, to) }
  }
}

// A place that's sent to itself isn't moved away, but then no step writes to it.
proof fn room_was_made<Place: Key + Copy>(job: Job<Place>, steps: [Transfer<Place>]) {
  require job.has_batch(), job.is_grouped(), job.has_made_room(steps)
  require writes_each_change_once(steps, job.batch, job.spare)
  claim moves_away_first(steps, job.batch)

  prove every transfer in job.batch {
    transfer.kind == :copy or times_overwritten(steps, transfer.from) == 0
  } by {
    overwriting_is_writing(steps, transfer.from)
  }
}

proof fn overwriting_is_writing<Place: Key + Copy>(steps: [Transfer<Place>], place: Place) {
  claim 0 <= times_overwritten(steps, place) <= times_written(steps, place)
}
