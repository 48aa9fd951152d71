// The lemmas behind the claims of `plan`.

part of moveplan

spec fn is_setting<Place: Key + Copy>(
  sources: Map<Place, Source<Place>>,
  source_of: Map<Place, Place>,
  spare: Place,
) -> Bool {
  is_grouped(sources, source_of) and not sources.has(spare) and not source_of.has(spare)
}

// Whether one of the sources in `sent` has written to this place.
spec fn has_received<Place: Key + Copy>(
  source_of: Map<Place, Place>,
  sent: SpecSet<Place>,
  place: Place,
) -> Bool {
  source_of.get(place) is some(from) and from != place and sent.has(from)
}

// Describes every place once the sources in `sent` have had their turns, and the value of `held`
// has been saved in the spare.
spec fn is_partway<Place: Key + Copy>(
  steps: [Transfer<Place>],
  sources: Map<Place, Source<Place>>,
  source_of: Map<Place, Place>,
  spare: Place,
  sent: SpecSet<Place>,
  held: Place?,
) -> Bool {
  opaque
  reads_only_values(steps, spare)
    and (if held is none {
      not has_value(steps, spare, spare)
    } else {
      origin(steps, spare, true) == held and origin(steps, spare, false) == held
    })
    and (every place, _ in sources {
      not has_received(source_of, sent, place) or sent.has(place) or held == some(place)
    })
    and (every place: Place {
      place == spare or times_written(steps, place) == Int(has_received(source_of, sent, place))
    })
    and every place: Place {
      every moves_empty: Bool {
        place == spare
          or origin(steps, place, moves_empty)
            == if has_received(source_of, sent, place) {
              source_of.get(place)
            } else if moves_empty
                and (sent.has(place) or held == some(place))
                and sources.get(place) is some(source)
                and source.kind == :move {
                  none
                } else {
                  some(place)
                }
      }
    }
}

// Whether `after` goes on from `before` to send the value in `holder` to the source's destinations.
spec fn is_sent<Place: Key + Copy>(
  before: [Transfer<Place>],
  after: [Transfer<Place>],
  source: Source<Place>,
  holder: Place,
  kind: Kind,
) -> Bool {
  (every place: Place {
    times_written(after, place) == times_written(before, place) + source.times_sent(place)
  })
    and (every spare: Place {
      if reads_only_values(before, spare) and has_value(before, holder, spare) {
        reads_only_values(after, spare)
      }
    })
    and every place: Place {
      every moves_empty: Bool {
        origin(after, place, moves_empty)
          == if source.times_sent(place) > 0 {
            origin(before, holder, moves_empty)
          } else if place == holder and kind == :move and moves_empty {
            none
          } else {
            origin(before, place, moves_empty)
          }
      }
    }
}

proof fn saving_is_safe<Place: Key + Copy>(
  before: [Transfer<Place>],
  after: [Transfer<Place>],
  sources: Map<Place, Source<Place>>,
  source_of: Map<Place, Place>,
  spare: Place,
  sent: SpecSet<Place>,
  place: Place,
) {
  require is_setting(sources, source_of, spare), sources.has(place), not sent.has(place)
  require is_partway(before, sources, source_of, spare, sent, none)
  require after == before + [Transfer { kind: sources[place].kind, from: place, to: spare }]
  claim is_partway(after, sources, source_of, spare, sent, some(place))
}

// A source can send its value once each of its destinations has sent or saved its own.
proof fn sending_is_safe<Place: Key + Copy>(
  before: [Transfer<Place>],
  after: [Transfer<Place>],
  sources: Map<Place, Source<Place>>,
  source_of: Map<Place, Place>,
  spare: Place,
  sent: SpecSet<Place>,
  held: Place?,
  place: Place,
) {
  require is_setting(sources, source_of, spare), sources.has(place), not sent.has(place)
  require is_partway(before, sources, source_of, spare, sent, held)
  require every to, _ in sources {
    if goes_to(source_of, place, to) { sent.has(to) or held == some(to) }
  }

  require if held == some(place) {
    is_sent(before, after, sources[place], spare, :move)
  } else {
    is_sent(before, after, sources[place], place, sources[place].kind)
  }

  claim is_partway(
    after,
    sources,
    source_of,
    spare,
    sent.with_key(place),
    if held == some(place) { none } else { held },
  )
}

proof fn all_sent<Place: Key + Copy>(
  steps: [Transfer<Place>],
  batch: [Transfer<Place>],
  sources: Map<Place, Source<Place>>,
  source_of: Map<Place, Place>,
  spare: Place,
  sent: SpecSet<Place>,
) {
  require is_setting(sources, source_of, spare), lists_sources(source_of, batch)
  require every from, source in sources {
    (source.kind == :move) == (is_moved(batch, from) and source_of.get(from) != some(from))
  }

  require every place, _ in sources { sent.has(place) }
  require is_partway(steps, sources, source_of, spare, sent, none)
  claim has_outcome(steps, batch, spare, true), has_outcome(steps, batch, spare, false)
  claim reads_only_values(steps, spare), not has_value(steps, spare, spare)
  claim every place: Place {
    place == spare or times_written(steps, place) == Int(is_replaced(batch, place))
  }
}
