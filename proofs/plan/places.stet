// What each place holds partway through a plan, and how saving or sending a value changes that.

part of moveplan

// Whether one of the sources in `sent` has written to this place.
spec fn Job.has_received(self, sent: SpecSet<Place>, place: Place) -> Bool {
  @source_of.get(place) is some(from) and from != place and sent.has(from)
}

// Describes every place once the sources in `sent` have had their turns, and the value of
// `in_spare` has been saved in the spare.
spec fn Job.is_partway(
  self,
  steps: [Transfer<Place>],
  sent: SpecSet<Place>,
  in_spare: Place?,
) -> Bool {
  opaque
  spare_is_right = if in_spare is none {
    not has_value(steps, @spare, @spare)
  } else {
    origin(steps, @spare, true) == in_spare and origin(steps, @spare, false) == in_spare
  }

  nothing_is_lost = every place, _ in @sources {
    not @has_received(sent, place) or sent.has(place) or in_spare == some(place)
  }

  writes_are_right = every place: Place {
    place == @spare or times_written(steps, place) == Int(@has_received(sent, place))
  }

  values_are_right = every place: Place {
    every moves_empty: Bool {
      is_emptied =
        moves_empty and (sent.has(place) or in_spare == some(place)) and @is_moved_away(place)
      own = if is_emptied { none } else { some(place) }
      expected = if @has_received(sent, place) { @source_of.get(place) } else { own }
      place == @spare or origin(steps, place, moves_empty) == expected
    }
  }

  reads_only_values(steps, @spare)
    and spare_is_right
    and nothing_is_lost
    and writes_are_right
    and values_are_right
}

spec fn Job.is_moved_away(self, place: Place) -> Bool {
  @sources.get(place) is some(source) and source.kind == :move
}

// Whether `after` goes on from `before` to send the value in `holder` to these destinations.
spec fn is_sent<Place: Key + Copy>(
  before: [Transfer<Place>],
  after: [Transfer<Place>],
  holder: Place,
  destinations: [Place],
  kind: Kind,
) -> Bool {
  writes_are_right = every place: Place {
    times_written(after, place) == times_written(before, place) + destinations.count_of(place)
  }

  reads_are_right = every spare: Place {
    if reads_only_values(before, spare) and has_value(before, holder, spare) {
      reads_only_values(after, spare)
    }
  }

  nothing_is_saved = every spare: Place {
    destinations.has(spare) or saved_places(after, spare) == saved_places(before, spare)
  }

  values_are_right = every place: Place {
    every moves_empty: Bool {
      is_emptied = place == holder and kind == :move and moves_empty
      own = if is_emptied { none } else { origin(before, place, moves_empty) }
      origin(after, place, moves_empty)
        == if destinations.has(place) { origin(before, holder, moves_empty) } else { own }
    }
  }

  writes_are_right and reads_are_right and nothing_is_saved and values_are_right
}

// Whether `after` goes on from `before` to send this source's value, from the spare if it's there.
spec fn Job.is_turn_of(
  self,
  place: Place,
  before: [Transfer<Place>],
  after: [Transfer<Place>],
  in_spare: Place?,
) -> Bool {
  source = @sources.get(place) else return false
  (holder, kind) = if in_spare == some(place) { (@spare, Kind.move) } else { (place, source.kind) }
  if source.times_sent(holder) == 0 {
    is_sent(before, after, holder, source.copies + [source.last], kind)
      and overwrites_only(before, after, source.copies + [source.last])
  } else {
    true
  }
}

proof fn saving_is_safe<Place: Key + Copy>(
  job: Job<Place>,
  before: [Transfer<Place>],
  after: [Transfer<Place>],
  sent: SpecSet<Place>,
  place: Place,
) {
  require job.is_grouped(), job.sources.has(place), not sent.has(place)
  require job.is_partway(before, sent, none)
  require after == before + [Transfer { kind: job.sources[place].kind, from: place, to: job.spare }]
  claim job.is_partway(after, sent, some(place))
}

// A source can send its value once each of its destinations has sent or saved its own.
proof fn sending_is_safe<Place: Key + Copy>(
  job: Job<Place>,
  before: [Transfer<Place>],
  after: [Transfer<Place>],
  sent: SpecSet<Place>,
  in_spare: Place?,
  place: Place,
) {
  require job.is_grouped(), not sent.has(place)
  require job.is_partway(before, sent, in_spare), job.is_turn_of(place, before, after, in_spare)
  require every to, _ in job.sources {
    if goes_to(job.source_of, place, to) { sent.has(to) or in_spare == some(to) }
  }

  claim job.is_partway(
    after,
    sent.with_key(place),
    if in_spare == some(place) { none } else { in_spare },
  )
  claim saved_places(after, job.spare) == saved_places(before, job.spare)

  destinations = job.sources[place].copies + [job.sources[place].last]
  prove every to: Place {
    destinations.count_of(to) == Int(goes_to(job.source_of, place, to))
  }

  prove every to: Place { destinations.has(to) == goes_to(job.source_of, place, to) } by {
    prove destinations.has(to) == (destinations.count_of(to) > 0)
  }
}

proof fn all_sent<Place: Key + Copy>(
  job: Job<Place>,
  steps: [Transfer<Place>],
  sent: SpecSet<Place>,
) {
  require job.is_grouped(), job.has_batch(), job.is_partway(steps, sent, none)
  require every place, _ in job.sources { sent.has(place) }
  claim every moves_empty: Bool { has_outcome(steps, job.batch, job.spare, moves_empty) }
  claim reads_only_values(steps, job.spare), not has_value(steps, job.spare, job.spare)
  claim writes_each_change_once(steps, job.batch, job.spare)
}
