// The invariant of the loop that finds the places which aren't as the steps leave them, and the
// lemmas that keep it.

part of moveplan

// Whether these are the mismatches at the steps before `end`, in order.
spec fn lists_mismatches<Place: Key>(
  mismatches: [Mismatch],
  steps: [Transfer<Place>],
  done: Int,
  held: [Place],
  end: Int,
) -> Bool {
  are_in_step_order(mismatches) and every mismatch: Mismatch {
    mismatches.has(mismatch) == (mismatch.at < end and is_mismatch(mismatch, steps, done, held))
  }
}

// Each named place is named first somewhere, so it's a mismatch if it isn't as it should be.
proof fn no_mismatch_is_missed<Place: Key + Copy>(
  mismatches: [Mismatch],
  steps: [Transfer<Place>],
  done: Int,
  held: [Place],
) {
  require steps.size <= 1 << 48  // So that each index fits in a Mismatch.
  require 0 <= done <= steps.size, lists_mismatches(mismatches, steps, done, held, steps.size)
  claim mismatches.is_empty() == is_as_left(steps, done, held)

  if mismatches.first() is none {
    prove every place: Place {
      if is_named(steps, place) { held.has(place) == should_be_held(steps, done, place) }
    } by {
      if steps.find_where(step => step.from == place or step.to == place) is some(at) {
        side: Side = if steps[at].from == place { :source } else { :destination }
        prove not is_mismatch(Mismatch { at, side, is_held: held.has(place) }, steps, done, held)
      }
    }
  }
}
