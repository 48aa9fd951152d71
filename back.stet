// Works out how to undo some or all of a checked plan's steps.

part of moveplan

// One step of a way back. It's never a copy, and never replaces a value.
pub type StepBack<Place> =
  | move(Place, Place)  // Moves the value in the first place to the second.
  | remove(Place)       // Empties a place whose value is also held elsewhere.

// The number of steps that were said to be done is below zero, or more than the plan has.
pub data BadCount { done: Int, step_count: Int }

BadCount is Shown {
  fn text(self) -> Text {
    "can't undo {@done} of {@step_count.with_noun("step", "steps")}"
  }
}

// Returns the steps that put every place back as it started, once the first `done` of these steps
// have been performed. That's only promised for a checked plan's steps, skipping or not.
pub fn way_back<Place: Key + Copy>(steps: [Transfer<Place>], done: Int) -> List<StepBack<Place>>
    fails BadCount {
  claim terminates
  claim never panics except ["deep values"]  // As for `plan`.

  claim succeeds == (0 <= done <= steps.size)
  claim if succeeds {
    result.size <= done and keeps_to_changes(result, steps[..done])
  }

  claim if succeeds { removes_last_copy(result, steps[..done]) }

  // `plan_checked` claims that its steps are reversible.
  claim if succeeds {
    every start: List<Place> {
      if is_reversible(steps, start) { undoes(result, steps[..done], start) }
    }
  }

  if done < 0 or done > steps.size { fail BadCount { done, step_count: steps.size } }

  // `emptied` has the places that the steps back have emptied, and haven't filled again.
  var back = List<StepBack<Place>>(), emptied = Set<Place>()
  for at, step in reverse steps[..done] {
    invariant if at == done {
      back.is_empty() and emptied.is_empty()
    } else {
      removes_last_copy(back, steps[..done])
    }

    invariant every place in emptied { is_changed(steps[..done], place) }
    invariant every start: List<Place> {
      if is_reversible(steps, start) { is_back_at(steps[..done], at, back, emptied, start) }
    }

    spec (earlier, were_emptied) = (back, emptied)

    // If a copy's source was overwritten later, its value has to come back from the copy.
    was_overwritten = emptied.swap_remove(step.from)
    if step.kind == :move or was_overwritten {
      back.push(:move(step.to, step.from))
    } else {
      back.push(:remove(step.to))
    }

    emptied.add(step.to)
    prove every start: List<Place> {
      if is_reversible(steps, start) { is_back_at(steps[..done], at, back, emptied, start) }
    } by {
      step_is_undone(steps[..done], at, earlier, back[earlier.size], were_emptied, emptied, start)
    }
  }

  back
}
