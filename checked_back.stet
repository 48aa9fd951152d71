// Checks a saved count against the places that hold something, so that it's safe to undo after a
// crash, or some time later.

part of moveplan

pub type Side = source | destination

// A place that's held when the counted steps leave it empty, or the other way around. It's given by
// the first step that names it, since a failure can't hold a place that borrows, such as a Str.
pub data Mismatch { at: Int, side: Side, is_held: Bool }

// The place itself. `steps` are those whose way back was refused.
pub fn Mismatch.place<Place: Copy>(self, steps: [Transfer<Place>]) -> Place {
  require 0 <= @at < steps.size

  match @side {
    :source => steps[@at].from
    :destination => steps[@at].to
  }
}

Mismatch is Shown {
  fn text(self) -> Text {
    state = if @is_held { "held, but should be empty" } else { "empty, but should be held" }
    "the {@side} of step {@at} is {state}"
  }
}

// Each place that isn't as the counted steps leave it, in the order that the steps first name them.
// A step names its source before its destination.
pub data Mismatches { all: List<Mismatch> }

Mismatches is Shown {
  fn text(self) -> Text { @all.map(mismatch => "{mismatch}").join("; ") }
}

// Like `way_back`, but `done` only counts the steps that are known to have finished, and the next
// may have finished too, or be a copy that was cut short. `held` has the places that hold something
// now, in any order. It refuses unless those fit the counted steps, with or without the next.
pub fn way_back_checked<Place: Key + Copy>(
  steps: [Transfer<Place>],
  done: Int,
  held: [Place],
) -> List<StepBack<Place>> fails BadCount | Mismatches {
  claim terminates
  claim never panics except ["deep values"]  // As for `plan`.

  spec is_in_range = 0 <= done <= steps.size
  spec fits_next = is_as_left(steps, done + 1, held)
  claim succeeds == (is_in_range and (fits_next or is_as_left(steps, done, held)))
  claim if succeeds {
    result == way_back(steps, if fits_next { done + 1 } else { done })
  }

  claim if fails BadCount(_) { not is_in_range }
  claim if fails Mismatches(found) {
    is_in_range
      and not found.all.is_empty()
      and are_in_step_order(found.all)
      and every mismatch: Mismatch {
        found.all.has(mismatch) == is_mismatch(mismatch, steps, done, held)
      }
  }

  // `plan_checked` claims that its steps are reversible, from the places that were held at the
  // start.
  claim every start: List<Place> {
    if is_reversible(steps, start) and succeeds { fits_held(result, held) }
  }

  // The count is exact.
  claim every start: List<Place> {
    if is_reversible(steps, start) and is_held_after(held, steps, done, start) {
      succeeds and undoes(result, steps[..done], start)
    }
  }

  // The count is one short, or the next step is a copy that left junk, with the same places held.
  claim every start: List<Place> {
    if is_reversible(steps, start) and done >= 0 and is_held_after(held, steps, done + 1, start) {
      succeeds
        and undoes(result, steps[..done + 1], start)
        and removes_last_copy(result, steps[..done + 1])
    }
  }

  if done < 0 or done > steps.size { fail BadCount { done, step_count: steps.size } }

  proof steps_tell_what_is_held(steps, done, held)
  proof steps_tell_what_is_held(steps, done + 1, held)

  // A copy onto a held place looks the same before, during and after. Undoing it is right in each
  // case, since that place's old value is held elsewhere, so the next step has to be tried first.
  if done < steps.size and mismatches_after(steps, done + 1, held).is_empty() {
    back = way_back(steps, done + 1)
    proof checked_way_back_fits(back, steps, done + 1, held)
    prove every start: List<Place> {
      if is_reversible(steps, start) and is_held_after(held, steps, done, start) {
        undoes(back, steps[..done], start)
      }
    } by {
      unseen_step_is_harmless(back, steps, done, held, start)
    }

    return back
  }

  mismatches = mismatches_after(steps, done, held)
  if not mismatches.is_empty() { fail Mismatches { all: mismatches } }
  back = way_back(steps, done)
  proof checked_way_back_fits(back, steps, done, held)
  back
}

// Returns the places that any step names, and that aren't as the first `done` steps leave them.
fn mismatches_after<Place: Key + Copy>(
  steps: [Transfer<Place>],
  done: Int,
  held: [Place],
) -> List<Mismatch> {
  proved require 0 <= done <= steps.size
  claim lists_mismatches(result, steps, done, held, steps.size)
  claim result.is_empty() == is_as_left(steps, done, held)

  // Whether each place that those steps have filled or emptied is left held.
  var changed = Map<Place, Bool>()
  for at, step in steps[..done] {
    invariant every place: Place {
      should_be_held(steps, at, place) == (changed.get(place) else starts_held(steps, place))
    }

    if step.kind == :move { changed[step.from] = false }
    changed[step.to] = true
  }

  // Any other place is as it started, which is held if it's first named as a source.
  full = Set.of(held)
  var mismatches = List<Mismatch>(), named = Set<Place>()
  for at, step in steps {
    invariant every place: Place { named.has(place) == is_named(steps[..at], place) }
    invariant lists_mismatches(mismatches, steps, done, held, at)

    if named.add(step.from) and full.has(step.from) != (changed.get(step.from) else true) {
      mismatches.push(Mismatch { at, side: :source, is_held: full.has(step.from) })
    }

    if named.add(step.to) and full.has(step.to) != (changed.get(step.to) else false) {
      mismatches.push(Mismatch { at, side: :destination, is_held: full.has(step.to) })
    }
  }

  proof no_mismatch_is_missed(mismatches, steps, done, held)
  mismatches
}
