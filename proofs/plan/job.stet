// The invariant of the loop in `plan`, and a lemma for each thing that the loop does.

part of moveplan

// All that `plan` works out before it writes any steps.
spec data Job<Place: Key + Copy> {
  batch: [Transfer<Place>],
  spare: Place,
  source_of: Map<Place, Place>,
  sources: Map<Place, Source<Place>>,
  writers: [Int?],
  turns: [Turn],
}

spec fn Job.has_batch(self) -> Bool {
  lists_sources(@source_of, @batch) and has_kinds(@sources, @source_of, @batch)
}

spec fn Job.is_grouped(self) -> Bool {
  is_grouped(@sources, @source_of) and not @sources.has(@spare) and not @source_of.has(@spare)
}

// Whether `writers` is right about each source, and `turns` is a schedule for them all.
//
// A List has at most 2^48 items, but a spec's list has no limit. The bound on `turns` shows that a
// cycle's places, and the saved places, fit in a List. It's true of any real turns, so it doesn't
// limit a batch.
spec fn Job.is_ordered(self) -> Bool {
  @writers.size == @sources.size
    and @turns.size <= 1 << 48
    and order.is_schedule(@turns, @writers)
    and (every source in 0..@sources.size { order.has_turn(@turns, source) })
    and every to in 0..@sources.size {
      every from in 0..@sources.size {
        (@writers[to] == some(from))
          == goes_to(@source_of, @sources.key_at(from), @sources.key_at(to))
      }
    }
}

spec fn Job.is_ready(self) -> Bool { @has_batch() and @is_grouped() and @is_ordered() }

// The place whose turn this is.
spec fn Job.place_at(self, at: Int) -> Place {
  source = @turns.get(at)?.source else return @spare
  if 0 <= source < @sources.size { @sources.key_at(source) } else { @spare }
}

// The last turn of the cycle that starts at this one.
spec fn Job.cycle_end(self, first: Int) -> Int {
  first + (@turns.get(first)?.cycle_size else 0) - 1
}

spec fn Job.sent_before(self, at: Int) -> SpecSet<Place> {
  claim every place: Place {
    result.has(place) == any earlier in 0..at { @place_at(earlier) == place }
  }

  if at <= 0 { SpecSet<Place>() } else { @sent_before(at - 1).with_key(@place_at(at - 1)) }
}

// The first turn of each cycle that starts before this turn.
spec fn Job.starts_before(self, at: Int) -> [Int] {
  claim every first in result { 0 <= first < at and first <= @cycle_end(first) }
  claim every j in 0..result.size {
    every i in 0..j { result[i] < result[j] }
  }

  if at <= 0 { return [] }
  if at - 1 <= @cycle_end(at - 1) {
    @starts_before(at - 1) + [at - 1]
  } else {
    @starts_before(at - 1)
  }
}

// The place whose value is in the spare, given its position among the sources.
spec fn Job.in_spare(self, saved: Int?) -> Place? {
  if saved is some(source) and 0 <= source < @sources.size { @sources.key_at(source) } else { none }
}

// Whether these steps take the turns before `at`, and save a value for each cycle that starts
// before `opened`. Only the value for a cycle that hasn't ended is still in the spare.
spec fn Job.has_reached(self, steps: [Transfer<Place>], at: Int, opened: Int, saved: Int?) -> Bool {
  @is_partway(steps, @sent_before(at), @in_spare(saved))
    and @has_made_room(steps)
    and @has_freed_spare(steps, @in_spare(saved))
    and @are_cycle_ends(saved_places(steps, @spare), @starts_before(opened))
    and (saved is none or any first in 0..opened {
      at <= @cycle_end(first) and saved == @turns.get(@cycle_end(first))?.source
    })
    and every first in 0..opened {
      @cycle_end(first) < at or saved == @turns.get(@cycle_end(first))?.source
    }
}

proof fn start_is_safe<Place: Key + Copy>(job: Job<Place>) {
  require job.has_batch(), is_grouped(job.sources, job.source_of), is_allowed(job.batch, job.spare)
  claim job.is_grouped(), job.has_reached([], 0, 0, none)

  if job.sources.get(job.spare) is some(source) { prove source.times_sent(source.last) > 0 }
}

// Cycles don't overlap, so the spare is free when one starts.
proof fn cycle_can_start<Place: Key + Copy>(
  job: Job<Place>,
  before: [Transfer<Place>],
  after: [Transfer<Place>],
  at: Int,
  saved: Int?,
) {
  require job.is_ready(), 0 <= at < job.turns.size, job.turns[at].cycle_size > 0
  require job.has_reached(before, at, at, saved)

  spec last = job.turns[job.cycle_end(at)].source

  require after
    == before + [
      Transfer {
        kind: job.sources.value_at(last).kind,
        from: job.sources.key_at(last),
        to: job.spare,
      },
    ]

  claim job.has_reached(after, at, at + 1, some(last))

  prove saved is none
  saving_is_safe(job, before, after, job.sent_before(at), job.sources.key_at(last))
  saving_has_room(job, before, after, after[before.size])
}

// When a source's turn comes, each of its destinations has had its own turn or been saved.
proof fn turn_is_safe<Place: Key + Copy>(
  job: Job<Place>,
  before: [Transfer<Place>],
  after: [Transfer<Place>],
  at: Int,
  saved: Int?,
) {
  require job.is_ready(), 0 <= at < job.turns.size, job.has_reached(before, at, at + 1, saved)
  require job.is_turn_of(job.place_at(at), before, after, job.in_spare(saved))
  claim job.has_reached(
    after,
    at + 1,
    at + 1,
    if saved == job.turns[at].source { none } else { saved },
  )

  place = job.place_at(at)
  sent = job.sent_before(at)
  prove every k, other in job.turns {
    if goes_to(job.source_of, place, job.place_at(k)) { k < at or saved == other.source }
  } by {
    prove job.writers[other.source] == some(job.turns[at].source)
  }

  prove every to, _ in job.sources {
    if goes_to(job.source_of, place, to) { sent.has(to) or job.in_spare(saved) == some(to) }
  } by {
    every_source_has_turn(job, to)
  }

  sending_is_safe(job, before, after, sent, job.in_spare(saved), place)
  sending_has_room(job, before, after, sent, job.in_spare(saved), place)
  sending_frees_spare(job, before, after, job.in_spare(saved), place)
}

proof fn every_source_has_turn<Place: Key + Copy>(job: Job<Place>, place: Place) {
  require job.is_ordered(), job.sources.has(place)
  claim any at in 0..job.turns.size { job.place_at(at) == place }
}

proof fn end_is_right<Place: Key + Copy>(job: Job<Place>, steps: [Transfer<Place>], saved: Int?) {
  require job.is_ready(), job.has_reached(steps, job.turns.size, job.turns.size, saved)
  claim every moves_empty: Bool { has_outcome(steps, job.batch, job.spare, moves_empty) }
  claim reads_only_values(steps, job.spare), not has_value(steps, job.spare, job.spare)
  claim writes_each_change_once(steps, job.batch, job.spare)
  claim breaks_only_cycles(saved_places(steps, job.spare), job.batch)
  claim moves_away_first(steps, job.batch), empties_spare(steps, job.spare)

  sent = job.sent_before(job.turns.size)
  all_sent(job, steps, sent)
  room_was_made(job, steps)
  one_save_for_each_cycle(job, saved_places(steps, job.spare), job.starts_before(job.turns.size))
}
