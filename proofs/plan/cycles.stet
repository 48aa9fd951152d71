// The lemmas behind the claim that `plan` uses the spare only for cycles, and once for each.

part of moveplan

// Whether `saved` has the last place of the cycle that starts at each of these turns.
spec fn Job.are_cycle_ends(self, saved: [Place], starts: [Int]) -> Bool {
  saved.size == starts.size
    and every i, first in starts { saved[i] == @place_at(@cycle_end(first)) }
}

// The places whose turns are from `first` to `last`.
spec fn Job.places_between(self, first: Int, last: Int) -> [Place] {
  decreases max(last - first + 1, 0)
  claim result.size == max(last - first + 1, 0)
  claim every at, place in result { place == @place_at(first + at) }

  if last < first { [] } else { @places_between(first, last - 1) + [@place_at(last)] }
}

proof fn marked_cycle_is_real<Place: Key + Copy>(job: Job<Place>, first: Int) {
  require job.has_batch(), job.is_ordered(), 0 <= first <= job.cycle_end(first)

  spec cycle = job.places_between(first, job.cycle_end(first))
  claim is_cycle(cycle, job.batch), cycle.has(job.place_at(job.cycle_end(first)))

  prove every at, to in cycle {
    goes_to(job.source_of, cycle[if at + 1 < cycle.size { at + 1 } else { 0 }], to)
  }
}

// A place has only one source, so two cycles that share a place share all that follow it.
proof fn cycles_run_together<Place: Key + Copy>(
  job: Job<Place>,
  a: [Place],
  b: [Place],
  from: Int,
  to: Int,
) {
  require lists_sources(job.source_of, job.batch), is_cycle(a, job.batch), is_cycle(b, job.batch)
  require 0 <= from < a.size, 0 <= to < a.size, b.has(a[from])
  decreases if from <= to { to - from } else { to - from + a.size }
  claim b.has(a[to])

  if from != to {
    cycles_run_together(job, a, b, if from + 1 < a.size { from + 1 } else { 0 }, to)
  }
}

proof fn cycle_has_one_end<Place: Key + Copy>(
  job: Job<Place>,
  cycle: [Place],
  first: Int,
  second: Int,
) {
  require job.has_batch(), job.is_ordered(), is_cycle(cycle, job.batch)
  require 0 <= first < second, first <= job.cycle_end(first), second <= job.cycle_end(second)

  spec first_end = job.place_at(job.cycle_end(first))
  spec second_end = job.place_at(job.cycle_end(second))
  claim not (cycle.has(first_end) and cycle.has(second_end))

  marked = job.places_between(first, job.cycle_end(first))
  marked_cycle_is_real(job, first)
  prove not marked.has(second_end)
  if cycle.find(first_end) is some(from) and cycle.find(second_end) is some(to) {
    cycles_run_together(job, cycle, marked, from, to)
  }
}

proof fn one_save_for_each_cycle<Place: Key + Copy>(
  job: Job<Place>,
  saved: [Place],
  starts: [Int],
) {
  require job.has_batch(), job.is_ordered(), job.are_cycle_ends(saved, starts)
  require starts == job.starts_before(job.turns.size)
  claim breaks_only_cycles(saved, job.batch)

  prove every i, place in saved {
    any cycle: List<Place> { is_cycle(cycle, job.batch) and cycle.has(place) }
  } by {
    marked_cycle_is_real(job, starts[i])
  }

  prove every cycle: List<Place> {
    every j in 0..saved.size {
      every i in 0..j {
        if is_cycle(cycle, job.batch) and cycle.has(saved[i]) { not cycle.has(saved[j]) }
      }
    }
  } by {
    cycle_has_one_end(job, cycle, starts[i], starts[j])
  }
}
