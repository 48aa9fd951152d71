// The lemmas behind the claim that `plan` uses the spare only for cycles, and once for each.

part of moveplan

// Whether `saved` has the last place of the cycle that begins at each of these turns.
spec fn are_cycle_ends<Place: Key + Copy>(
  saved: [Place],
  starts: [Int],
  sources: Map<Place, Source<Place>>,
  turns: [Turn],
) -> Bool {
  saved.size == starts.size and every i, start in starts {
    0 <= start < turns.size
      and 0 < turns[start].cycle_size <= turns.size - start
      and 0 <= turns[start + turns[start].cycle_size - 1].source < sources.size
      and saved[i] == sources.key_at(turns[start + turns[start].cycle_size - 1].source)
      and every earlier in 0..i { starts[earlier] < start }
  }
}

// Whether `writers` has, for each source, the position of the one whose value is going there.
spec fn are_writers<Place: Key + Copy>(
  writers: [Int?],
  sources: Map<Place, Source<Place>>,
  source_of: Map<Place, Place>,
) -> Bool {
  writers.size == sources.size and every at, found in writers {
    if found is some(from) {
      0 <= from < sources.size and goes_to(source_of, sources.key_at(from), sources.key_at(at))
    }
  }
}

// The places of the cycle that begins at this turn.
spec fn cycle_at<Place: Key + Copy>(
  sources: Map<Place, Source<Place>>,
  turns: [Turn],
  start: Int,
) -> [Place] {
  require 0 <= start < turns.size, 0 <= turns[start].cycle_size <= turns.size - start
  require every turn in turns { 0 <= turn.source < sources.size }
  claim result.size == turns[start].cycle_size
  claim every at, place in result { place == sources.key_at(turns[start + at].source) }

  places = sources.keys()
  turns[start..start + turns[start].cycle_size].map(turn => places[turn.source])
}

proof fn marked_cycle_is_real<Place: Key + Copy>(
  start: Int,
  batch: [Transfer<Place>],
  sources: Map<Place, Source<Place>>,
  source_of: Map<Place, Place>,
  writers: [Int?],
  turns: [Turn],
) {
  require lists_sources(source_of, batch), are_writers(writers, sources, source_of)
  require order.is_schedule(turns, writers), 0 <= start < turns.size
  claim is_cycle(cycle_at(sources, turns, start), batch)

  cycle = cycle_at(sources, turns, start)
  prove every at, to in cycle {
    goes_to(source_of, cycle[if at + 1 < cycle.size { at + 1 } else { 0 }], to)
  }
}

// A place has only one source, so two cycles that share a place share all that follow it.
proof fn cycles_run_together<Place: Key + Copy>(
  a: [Place],
  b: [Place],
  from: Int,
  to: Int,
  batch: [Transfer<Place>],
  source_of: Map<Place, Place>,
) {
  require lists_sources(source_of, batch), is_cycle(a, batch), is_cycle(b, batch)
  require 0 <= from < a.size, 0 <= to < a.size, b.has(a[from])
  decreases if from <= to { to - from } else { to - from + a.size }
  claim b.has(a[to])

  if from != to {
    next = if from + 1 < a.size { from + 1 } else { 0 }
    cycles_run_together(a, b, next, to, batch, source_of)
  }
}

proof fn cycle_has_one_end<Place: Key + Copy>(
  cycle: [Place],
  first: Int,
  second: Int,
  batch: [Transfer<Place>],
  sources: Map<Place, Source<Place>>,
  source_of: Map<Place, Place>,
  writers: [Int?],
  turns: [Turn],
) {
  require lists_sources(source_of, batch), are_writers(writers, sources, source_of)
  require order.is_schedule(turns, writers), is_cycle(cycle, batch)
  require 0 <= first < second < turns.size,
    turns[first].cycle_size > 0,
    turns[second].cycle_size > 0
  require cycle.has(sources.key_at(turns[first + turns[first].cycle_size - 1].source))
  claim not cycle.has(sources.key_at(turns[second + turns[second].cycle_size - 1].source))

  marked = cycle_at(sources, turns, first)
  other_end = sources.key_at(turns[second + turns[second].cycle_size - 1].source)
  marked_cycle_is_real(first, batch, sources, source_of, writers, turns)
  if cycle.find(marked[marked.size - 1]) is some(from) and cycle.find(other_end) is some(to) {
    cycles_run_together(cycle, marked, from, to, batch, source_of)
  }
}

proof fn one_save_for_each_cycle<Place: Key + Copy>(
  saved: [Place],
  starts: [Int],
  batch: [Transfer<Place>],
  sources: Map<Place, Source<Place>>,
  source_of: Map<Place, Place>,
  writers: [Int?],
  turns: [Turn],
) {
  require lists_sources(source_of, batch), are_writers(writers, sources, source_of)
  require order.is_schedule(turns, writers),
    are_cycle_ends(saved, starts, sources, turns),
    turns.size <= 1 << 48
  claim breaks_only_cycles(saved, batch)

  prove every i, place in saved {
    any cycle: List<Place> { is_cycle(cycle, batch) and cycle.has(place) }
  } by {
    marked_cycle_is_real(starts[i], batch, sources, source_of, writers, turns)
  }

  prove every cycle: List<Place> {
    every j in 0..saved.size {
      every i in 0..j {
        if is_cycle(cycle, batch) and cycle.has(saved[i]) { not cycle.has(saved[j]) }
      }
    }
  } by {
    cycle_has_one_end(cycle, starts[i], starts[j], batch, sources, source_of, writers, turns)
  }
}
