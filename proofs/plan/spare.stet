// The lemma behind the claim that `plan` empties the spare after each use.

part of moveplan

// Whether the spare is untouched, or has been emptied after each use but the one for `in_spare`.
spec fn Job.has_freed_spare(self, steps: [Transfer<Place>], in_spare: Place?) -> Bool {
  opaque
  if times_written(steps, @spare) == 0 {
    in_spare is none and times_overwritten(steps, @spare) == 0 and not is_empty(steps, @spare)
  } else {
    times_overwritten(steps, @spare) == 1 and (in_spare is not none or is_empty(steps, @spare))
  }
}

// No source sends its value to the spare, and the one that's saved there is moved out.
proof fn sending_frees_spare<Place: Key + Copy>(
  job: Job<Place>,
  before: [Transfer<Place>],
  after: [Transfer<Place>],
  in_spare: Place?,
  place: Place,
) {
  require job.is_grouped(), job.has_freed_spare(before, in_spare)
  require job.is_turn_of(place, before, after, in_spare)
  claim job.has_freed_spare(after, if in_spare == some(place) { none } else { in_spare })

  destinations = job.sources[place].copies + [job.sources[place].last]
  prove job.sources[place].times_sent(job.spare) == 0
  prove not destinations.has(job.spare)
  prove is_empty(after, job.spare) == (in_spare == some(place) or is_empty(before, job.spare))
}
