// Checks a saved count against the places that hold something, so that it's safe to undo after a
// crash.

part of moveplan

// Like `way_back`, but `done` only counts the steps that are known to have finished, and the next
// may have finished too, or be a copy that was cut short. `held` has the places that hold something
// now, in any order.
pub fn way_back_checked<Place: Key + Copy>(
  steps: [Transfer<Place>],
  done: Int,
  held: [Place],
) -> List<StepBack<Place>> fails BadCount {
  if done < 0 or done > steps.size { fail BadCount { done, step_count: steps.size } }

  // A copy onto a held place looks the same before, during and after. Undoing it is right in each
  // case, since that place's old value is held elsewhere, so the next step has to be tried first.
  full = Set.of(held)
  if done < steps.size and is_as_left(steps, done + 1, full) { return way_back(steps, done + 1) }
  way_back(steps, done)
}

// Whether each place that the steps name is held or empty as the first `done` of them leave it.
fn is_as_left<Place: Key + Copy>(steps: [Transfer<Place>], done: Int, full: Set<Place>) -> Bool {
  // Whether each place that those steps have filled or emptied is left held.
  var changed = Map<Place, Bool>()
  for step in steps[..done] {
    if step.kind == :move { changed[step.from] = false }
    changed[step.to] = true
  }

  // Any other place is as it started, which is held if it's first named as a source.
  var named = Set<Place>()
  for step in steps {
    if named.add(step.from) and full.has(step.from) != (changed.get(step.from) else true) {
      return false
    }

    if named.add(step.to) and full.has(step.to) != (changed.get(step.to) else false) {
      return false
    }
  }

  true
}
